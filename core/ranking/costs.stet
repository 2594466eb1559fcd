// Estimates what each way of searching would cost, and chooses among them. A poor choice takes
// longer, but changes no answer.
import cpu/simd512
import ../intersect { Node, each_shared }
import ../rows { Rows }
import ./routing { count_within, total_weight, window_of }
import ./tally { Route, Window }

// A tally of this many ends stays in the cache.
const cached_ends = 4096
const first_window_size = 256

// Returns a window four times as far out as the last, or less if its tally would be large.
pub fn next_window(neighbors: Rows, start: Size, routes: [Route]) -> Window {
  require start < neighbors.count()

  claim start == result.start < result.end <= neighbors.count()

  ends = routes.sum(route => route.ends.size)

  // Each window has a cost for each route, so many routes need large ones.
  ends_per_window = max(cached_ends, 32 * routes.size)
  most = max(4 * cached_ends, (neighbors.count() - start) / (ends / ends_per_window + 1))
  window_of(
    neighbors,
    start,
    min(start + (3 * start).clamp(first_window_size, most), neighbors.count()),
  )
}

// These are roughly in the time that it takes to tally one end.
const route_cost = 24.0
const merge_cost = 0.75  // For each item of two rows.
const hopeful_cost = 100.0

// Returns how many of the first hopefuls to score by following all of a node's routes again, as far
// as those. For the best connected, that's quicker than a merge of two rows for each.
pub fn count_to_follow_again(
  neighbors: Rows,
  node: Node,
  routes: [Route],
  hopefuls: [(Node, F64)],
) -> Size {
  claim result <= hopefuls.size

  for (other, _) in hopefuls { neighbors.starts.prefetch(other) }

  var merging = 0.0, best_saving = 0.0, count: Size = 0
  all_ends = F64(neighbors.row(node).sum(neighbor => neighbors.size_of(neighbor)))
  for at, (other, _) in hopefuls {
    merging += hopeful_cost + merge_cost * F64(routes.size + neighbors.size_of(other))
    window = window_of(neighbors, 0, Int(other) + 1)
    following = route_cost * F64(routes.size)
      + min(all_ends * window.share, F64(routes.size) * F64(window.size()))
    if merging - following > best_saving { (best_saving, count) = (merging - following, at + 1) }
  }

  count
}

// This is the weight of a dozen ordinary routes or so.
const spared_weight = 4.0

// Unless skipping more routes would leave this many times fewer ends, it isn't worth looking into.
const least_saving = 4.0

// The first routes go through hubs, so they weigh least and lead to the most nodes. Those that
// weigh no more than `to_beat` together needn't be followed, since a winner has to be on some other
// route too. Without that, a hub would take time in the square of its degree.
//
// But the more weight is skipped, the more nodes seem to have a chance, and need an exact score. So
// some of the weight is spared, unless skipping that too saves a great deal. A high score is made
// of many routes, and few nodes come near it by chance, so it needs a smaller share spared.
pub fn routes_to_skip(
  neighbors: Rows,
  node: Node,
  routes: [Route],
  window: Window,
  to_beat: F64,
) -> Size {
  claim result <= routes.size

  spared = spared_weight.clamp(to_beat / 3.0, to_beat / 2.0)
  (fewer, most) = (count_within(routes, to_beat - spared), count_within(routes, to_beat))
  (budget, ends) = (window.likely_ends(routes[fewer..]), window.likely_ends(routes[most..]))
  if hopeful_cost * ends < budget { return most }
  if least_saving * ends >= budget { return fewer }

  // That took every end to need a score. But one that's linked to the node doesn't, and in a tight
  // group that's nearly all of them.
  var hopefuls = 0.0
  for at in most..routes.size {
    unlinked = unlinked_share(neighbors, node, neighbors.row(node)[at])
    hopefuls += unlinked * window.likely_ends(routes[at..at + 1])
    if hopeful_cost * hopefuls >= budget { return fewer }
  }

  most
}

// Returns the share of a neighbor's links that lead to neither the node nor its other neighbors.
simd fn unlinked_share(neighbors: Rows, node: Node, neighbor: Node) -> F64 {
  simd512.enable()
  theirs = neighbors.run(neighbor)
  var linked = 1
  each_shared(neighbors.run(node), theirs, (_, _) => { linked += 1 })
  1.0 - F64(linked) / F64(theirs.size)
}

// When to put off some of a node's search. The tests lower these.
pub data Patience {
  many_ends: Size = 128,  // A node is costly if its routes have more ends than this, on average.
  few_ends: Size = 8,     // It can still follow this many for each route.

  // Until something is put off, each job may follow this many for its costly nodes, for each of the
  // network's links.
  ends_per_link: Size = 4,
}

// Returns a bound on the ends of the routes that aren't skipped, if those make their node costly.
pub inline fn Patience.costly_ends(self, routes: [Route], skipped: Size, window: Window) -> Int? {
  longest = try routes.get(skipped)
  if longest.ends.size <= @many_ends { return none }
  ends = routes[skipped..].sum(route => window.most_ends(route))
  if ends > @many_ends * routes.size { ends } else { none }
}

// Returns a score above which a node's links can be found by following no more than `ends`. It's
// well above the weight of the routes that this leaves out, so that few nodes seem to have a
// chance.
pub fn score_beyond_hubs(routes: [Route], window: Window, ends: Size) -> F64 {
  var hub_count = routes.size, ends_left: Int = ends
  for route in reverse routes {
    ends_left -= window.most_ends(route)
    if ends_left < 0 { break }
    hub_count -= 1
  }

  min(1.5 * total_weight(routes[..hub_count]), total_weight(routes))
}
