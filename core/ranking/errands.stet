// Scores a node's missing links, and offers them to a shortlist. Both searches are made of this.
import cpu/simd512
import ../intersect { Node, each_shared, is_ascending }
import ../rows { Rows }
import ./costs
import ./routing { routes_from, total_weight, window_of }
import ./shortlist { Candidate, Shortlist, is_missing }
import ./tally { Route, Tally, Window, is_by_node, start_at }

// A search for those of a node's missing links whose scores are in a range. A node may have two
// errands, whose ranges don't overlap, so that they can't find the same link.
pub data Errand { node: Node, above: F64 = 0.0, at_most: F64 = F64.infinity() }

pub inline fn Errand.score_to_beat(self, shortlist: Shortlist) -> F64 {
  max(shortlist.score_to_beat(@node), @above)
}

inline fn Errand.offer(self, other: Node, score: F64, edit shortlist: Shortlist) {
  if @above < score <= @at_most { shortlist.add(Candidate { score, node: @node, other }) }
}

// Offers the node's links to the nodes of a window, without following the first `skipped` routes.
pub fn Errand.run(
  self,
  neighbors: Rows,
  edit routes: [Route],
  skipped: Size,
  window: Window,
  edit tally: Tally,
  edit shortlist: Shortlist,
) {
  require skipped <= routes.size
  proved require start_at(routes[skipped..], window.start)

  claim shortlist.gains_only_missing(old shortlist, neighbors, @node)
  claim start_at(routes[skipped..], window.end)

  if skipped == routes.size { return }

  // Supposing that a node is at the end of all the skipped routes gives the most that it can score.
  head_start = total_weight(routes[..skipped])
  var hopefuls = tally.follow(edit routes[skipped..], window, head_start, @score_to_beat(shortlist))
  drop_linked(edit hopefuls.nodes, neighbors.row(@node), @node)
  if hopefuls.is_exact and skipped == 0 {
    for (other, score) in hopefuls.nodes { @offer(other, score, edit shortlist) }
  } else if not hopefuls.nodes.is_empty() {
    @offer_exactly(neighbors, routes, hopefuls.nodes, edit tally, edit shortlist)
  }
}

// This is where existing links are turned away.
fn drop_linked(edit scored: List<(Node, F64)>, linked: [Node], node: Node) {
  proved require is_by_node(scored), is_ascending(linked)

  claim identical(scored, (old scored).filter(it => it.0 != node and not linked.has(it.0)))

  var at: Size = 0, kept: Size = 0
  for next in 0..scored.size {
    invariant every i in next..scored.size { identical(scored[i], (old scored)[i]) }
    invariant identical(
      scored[..kept],
      (old scored)[..next].filter(it => it.0 != node and not linked.has(it.0)),
    )
    invariant next == scored.size or every i in 0..at { linked[i] < scored[next].0 }

    other = scored[next].0
    while at < linked.size and linked[at] < other { at += 1 }
    if other == node or linked.get(at) == other { continue }
    scored[kept] = scored[next]
    kept += 1
  }

  scored.truncate(kept)
}

// Works out the scores of some nodes that have only bounds, and offers them.
fn Errand.offer_exactly(
  self,
  neighbors: Rows,
  routes: [Route],
  hopefuls: [(Node, F64)],
  edit tally: Tally,
  edit shortlist: Shortlist,
) {
  proved require every it in hopefuls { is_missing(neighbors, @node, it.0) }

  claim shortlist.gains_only_missing(old shortlist, neighbors, @node)

  again = costs.count_to_follow_again(neighbors, @node, routes, hopefuls)
  if again > 0 {
    var fresh_routes = routes_from(neighbors, @node)
    var exact = tally.follow_exactly(
      edit fresh_routes,
      window_of(neighbors, 0, Int(hopefuls[again - 1].0) + 1),
      0.0,
      @score_to_beat(shortlist),
    )
    exact.retain(((other, _)) => other >= hopefuls[0].0)
    drop_linked(edit exact, neighbors.row(@node), @node)
    for (other, score) in exact { @offer(other, score, edit shortlist) }
  }

  for at in again..hopefuls.size {
    if hopefuls.get(at + 2) is some((soon, _)) {
      rows.prefetch_span(neighbors.items, neighbors.starts[soon], min(neighbors.size_of(soon), 128))
    }

    (other, bound) = hopefuls[at]
    if bound > @score_to_beat(shortlist) {
      @offer(other, exact_score(neighbors, routes, @node, other), edit shortlist)
    }
  }
}

simd fn exact_score(neighbors: Rows, routes: [Route], node: Node, other: Node) -> F64 {
  simd512.enable()
  var score = 0.0
  each_shared(neighbors.run(node), neighbors.run(other), (_, at) => { score += routes[at].weight })

  score
}
