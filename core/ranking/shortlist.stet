// Keeps the best of the missing links that a search has found so far.
import ../intersect { Node }
import ../network { Network }
import ../rows { Rows }
import ../rules { Id, are_linked }

pub data Candidate { score: F64, node: Node, other: Node }

pub spec fn is_missing(neighbors: Rows, node: Node, other: Node) -> Bool {
  other != node and not neighbors.of(node).has(other)
}

pub spec fn are_missing(neighbors: Rows, candidates: [Candidate]) -> Bool {
  every it in candidates { is_missing(neighbors, it.node, it.other) }
}

// The network that the ranked one is a part of, and the ID of each of the part's nodes. It may link
// two nodes that the part doesn't.
pub data Whole { network: read Network, ids: [Id] }

pub spec fn is_missing_from(whole: Whole?, candidate: Candidate) -> Bool {
  some(it) = whole else return true
  candidate.node < it.ids.size
    and candidate.other < it.ids.size
    and not are_linked(it.network.given, it.ids[candidate.node], it.ids[candidate.other])
}

fn Whole.has_link(self, candidate: Candidate) -> Bool {
  @network.has_link(@ids[candidate.node], @ids[candidate.other])
}

// Ties go to the smaller numbers, which are those of the better-connected nodes.
fn ranks_above(a: Candidate, b: Candidate) -> Bool {
  if a.score != b.score { a.score > b.score } else { (a.node, a.other) < (b.node, b.other) }
}

fn ranks_below(a: Candidate, b: Candidate) -> Bool { ranks_above(b, a) }

// The best candidates so far, with the worst of them on top of the heap. Each ranks above
// `floor`, and isn't a link of `whole`.
pub type Shortlist {
  pub readonly capacity: Size,
  floor: Candidate,
  pub readonly whole: Whole?,
  pub readonly heap: Heap<Candidate> = Heap(),
}
  claim @heap.size <= @capacity
  claim every it in @heap.items() { is_missing_from(@whole, it) }

pub inline fn Shortlist.new(
  capacity: Size,
  whole: Whole? = none,
  floor: Candidate = Candidate { score: 0.0, node: 0, other: 0 },
) -> Shortlist {
  Shortlist { capacity, floor, whole }
}

pub spec fn Shortlist.gains_only_missing(
  self,
  before: Shortlist,
  neighbors: Rows,
  node: Node,
) -> Bool {
  @capacity == before.capacity and every it in @heap.items() {
    (it.node == node and is_missing(neighbors, node, it.other))
      or any had in before.heap.items() { identical(had, it) }
  }
}

// A candidate has to rank above this one to be kept.
pub inline fn Shortlist.cutoff(self) -> Candidate {
  if @heap.size == @capacity and @heap.peek() is some(worst) { worst } else { @floor }
}

// A node wins a tie with a later one. It loses one with its own links so far, since those of any
// one score are found in order.
pub inline fn Shortlist.score_to_beat(self, node: Node) -> F64 {
  cutoff = @cutoff()
  if node < cutoff.node { cutoff.score.nextafter(0.0) } else { cutoff.score }
}

pub inline fn Shortlist.add(edit self, candidate: Candidate) {
  claim @capacity == old @capacity
  claim every it in @heap.items() {
    identical(it, candidate) or any had in (old self).heap.items() { identical(had, it) }
  }

  if not ranks_above(candidate, @cutoff()) { return }

  // Few candidates get this far, so a hub's links outside the part cost almost nothing.
  if @whole is some(whole) and whole.has_link(candidate) { return }
  @heap.push(candidate, ranks_below)
  if @heap.size > @capacity { @heap.pop(ranks_below) }
}

pub inline fn Shortlist.unordered(take self) -> List<Candidate> { @heap.into_list() }

pub fn Shortlist.best_first(take self) -> List<Candidate> {
  claim result.size == (old self).heap.size
  claim every it in result {
    any had in (old self).heap.items() { identical(had, it) }
  }

  var candidates = @heap.into_list()
  candidates.sort_with(ranks_above)
  candidates
}
