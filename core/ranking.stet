// Ranks missing links by their shared neighbors, of which one with d links weighs 1 / ln d.
//
// A score's weights are always added in the order of the neighbors' numbers, which is by degree. So
// two pairs whose shared neighbors have the same degrees get exactly the same float, and tie. And
// since rounding keeps order, a sum of some of the weights is never above a sum of more of them.
import parallel
import ./intersect { Node, each_shared }
import ./rows { Rows }
import ./tally { Tally }

pub data Candidate { score: F64, node: Node, other: Node }

// Ties go to the smaller numbers, which are those of the better-connected nodes.
fn ranks_above(a: Candidate, b: Candidate) -> Bool {
  if a.score != b.score { a.score > b.score } else { (a.node, a.other) < (b.node, b.other) }
}

fn ranks_below(a: Candidate, b: Candidate) -> Bool { ranks_above(b, a) }

// Returns the best links that one node lacks, best first.
pub fn best_for(neighbors: Rows, node: Node, count: Size) -> List<Candidate> {
  var shortlist = Shortlist { capacity: count }, tally = Tally()
  routes = routes_from(neighbors, node)
  tally.prepare(end_count(routes), neighbors.count())
  for route in routes {
    for other in route.ends { tally.add(other, route.weight) }
  }

  tally.drain((other, score) => shortlist.offer(neighbors, Candidate { score, node, other }))
  shortlist.best_first()
}

// The nodes are dealt out to this many searches, which run side by side.
const search_count = 16

// Returns the best links that the whole network lacks, best first. In each, `other` is below
// `node`.
pub fn best_overall(neighbors: Rows, count: Size) -> List<Candidate> {
  if count == 0 { return [] }
  var best = parallel.filled_by(search_count, first => search(neighbors, first, count)).flatten()
  best.sort_with(ranks_above)
  best.truncate(count)
  best
}

// Finds the best links from every `search_count`th node to the nodes below it. It begins with the
// best connected, which tend to score highest, and so spare it most of the work on the rest.
simd fn search(neighbors: Rows, first: Size, count: Size) -> List<Candidate> {
  var shortlist = Shortlist { capacity: count }, tally = Tally()
  for number in first..neighbors.count() by search_count {
    node = Node(number)
    routes = routes_from(neighbors, node)

    // The shortlist has only smaller nodes so far, which would win a tie.
    to_beat = shortlist.score_to_beat()
    if count_within(routes, to_beat) == routes.size { continue }

    skipped = routes_to_skip(routes, to_beat)

    // Supposing that a node is at the end of all the skipped routes gives the most that it can
    // score.
    tally.prepare(end_count(routes[skipped..]), node, head_start: total_weight(routes[..skipped]))
    for route in routes[skipped..] { route.ends.prefetch(0) }
    for route in routes[skipped..] {
      for other in route.ends {
        if other >= node { break }
        tally.add(other, route.weight)
      }
    }

    tally.drain((other, at_most) => {
      if not shortlist.has_room_for(Candidate { score: at_most, node, other }) { return }
      score = if skipped == 0 { at_most } else { exact_score(neighbors, routes, node, other) }
      shortlist.offer(neighbors, Candidate { score, node, other })
    })
  }

  shortlist.best_first()
}

inline fn exact_score(neighbors: Rows, routes: [Route], node: Node, other: Node) -> F64 {
  var score = 0.0
  each_shared(neighbors.run(node), neighbors.run(other), (at, _) => {
    score += routes[at].weight
    true
  })

  score
}

// Roughly how many additions to a tally take as long as one `exact_score`.
const exact_score_cost = 16

// The first routes go through hubs, so they weigh least and lead to the most nodes. Those that
// weigh no more than `to_beat` together needn't be followed, since a winner has to be on some other
// route too. Without that, a hub would take time in the square of its degree.
//
// But the more weight is skipped, the more nodes seem to have a chance, and need an exact score. So
// it's only half of what it could be, unless the other half saves a great deal.
fn routes_to_skip(routes: [Route], to_beat: F64) -> Size {
  (half, most) = (count_within(routes, to_beat / 2.0), count_within(routes, to_beat))
  if exact_score_cost * end_count(routes[most..]) < end_count(routes[half..]) { most } else { half }
}

// Returns how many of the first routes weigh no more than `limit` together.
fn count_within(routes: [Route], limit: F64) -> Size {
  var total = 0.0
  for at, route in routes {
    total += route.weight
    if total > limit { return at }
  }

  routes.size
}

fn total_weight(routes: [Route]) -> F64 {
  var total = 0.0
  for route in routes { total += route.weight }
  total
}

fn end_count(routes: [Route]) -> Size { routes.sum(route => route.ends.size) }

// One of a node's neighbors, and the nodes that it leads on to.
type Route { weight: F64, ends: [Node] }

// A neighbor with no other link leads nowhere, and is left out. Those are the last in a row.
fn routes_from(neighbors: Rows, node: Node) -> List<Route> {
  var routes = List<Route>()
  for neighbor in neighbors.row(node) { neighbors.starts.prefetch(neighbor) }
  for neighbor in neighbors.row(node) {
    ends = neighbors.row(neighbor)
    if ends.size < 2 { break }
    routes.push(Route { weight: 1.0 / F64(ends.size).ln(), ends })
  }

  routes
}

// The best candidates so far, with the worst of them on top of the heap.
type Shortlist { capacity: Size, heap: Heap<Candidate> = Heap() }

fn Shortlist.score_to_beat(self) -> F64 {
  if @heap.size == @capacity and @heap.peek() is some(worst) { worst.score } else { 0.0 }
}

inline fn Shortlist.has_room_for(self, candidate: Candidate) -> Bool {
  @heap.size < @capacity or (@heap.peek() is some(worst) and ranks_above(candidate, worst))
}

// This is the only way onto a shortlist, so it's where existing links are turned away.
inline fn Shortlist.offer(edit self, neighbors: Rows, candidate: Candidate) {
  if not @has_room_for(candidate) or candidate.node == candidate.other { return }
  if neighbors.has(candidate.node, candidate.other) { return }

  @heap.push(candidate, ranks_below)
  if @heap.size > @capacity { @heap.pop(ranks_below) }
}

fn Shortlist.best_first(take self) -> List<Candidate> {
  var candidates = @heap.into_list()
  candidates.sort_with(ranks_above)
  candidates
}
