// Ranks missing links by their shared neighbors, of which one with d links weighs 1 / ln d.
//
// A score's weights are always added in the order of the neighbors' numbers, which is by degree. So
// two pairs whose shared neighbors have the same degrees get exactly the same float, and tie.
import ./intersect { Node }
import ./rows { Rows }
import ./tally { Tally }

pub data Candidate { score: F64, node: Node, other: Node }

// Ties go to the smaller numbers, which are those of the better-connected nodes.
fn ranks_above(a: Candidate, b: Candidate) -> Bool {
  if a.score != b.score { a.score > b.score } else { (a.node, a.other) < (b.node, b.other) }
}

fn ranks_below(a: Candidate, b: Candidate) -> Bool { ranks_above(b, a) }

// Returns the best links that one node lacks, best first.
pub fn best_for(neighbors: Rows, node: Node, count: Size) -> List<Candidate> {
  var shortlist = Shortlist { capacity: count }, tally = Tally()
  routes = routes_from(neighbors, node)
  tally.prepare(routes.sum(route => route.ends.size), neighbors.count())
  for route in routes {
    for other in route.ends { tally.add(other, route.weight) }
  }

  tally.drain((other, score) => shortlist.offer(neighbors, Candidate { score, node, other }))
  shortlist.best_first()
}

// One of a node's neighbors, and the nodes that it leads on to.
type Route { weight: F64, ends: [Node] }

// A neighbor with no other link leads nowhere, and is left out. Those are the last in a row.
fn routes_from(neighbors: Rows, node: Node) -> List<Route> {
  var routes = List<Route>()
  for neighbor in neighbors.row(node) {
    ends = neighbors.row(neighbor)
    if ends.size < 2 { break }
    routes.push(Route { weight: 1.0 / F64(ends.size).ln(), ends })
  }

  routes
}

// The best candidates so far, with the worst of them on top of the heap.
type Shortlist { capacity: Size, heap: Heap<Candidate> = Heap() }

inline fn Shortlist.has_room_for(self, candidate: Candidate) -> Bool {
  @heap.size < @capacity or (@heap.peek() is some(worst) and ranks_above(candidate, worst))
}

// This is the only way onto a shortlist, so it's where existing links are turned away.
inline fn Shortlist.offer(edit self, neighbors: Rows, candidate: Candidate) {
  if not @has_room_for(candidate) or candidate.node == candidate.other { return }
  if neighbors.find(candidate.node, candidate.other) is not none { return }

  @heap.push(candidate, ranks_below)
  if @heap.size > @capacity { @heap.pop(ranks_below) }
}

fn Shortlist.best_first(take self) -> List<Candidate> {
  var candidates = @heap.into_list()
  candidates.sort_with(ranks_above)
  candidates
}
