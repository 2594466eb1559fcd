// What the jobs share: how they choose what to compare, and how they report a difference.
import triangles { Circle, Graph, Link, Suggestion }
import ../support/fingerprints { mix }
import ./plain { Missing }

pub data Differs { answer: Text }

pub fn check(is_same: Bool, answer: Str) {
  if not is_same { fail Differs { answer } }
}

// Returns the best-connected nodes, and others from all over the network.
pub fn sample_nodes(graph: Graph) -> List<Int> {
  ids = graph.nodes()
  all = List.filled_by(ids.size, node => node).sorted_by(node => -graph.degree(ids[node]))
  all.first_items(4) + all.chunks(all.size / 20 + 1).map(chunk => chunk[0])
}

// Each level takes a pass over the links, so a large network has only some of them compared.
pub fn sample_levels(strengths: [Int]) -> List<Int> {
  levels = Set.of(strengths).keys().sorted().reversed()
  levels.chunks(1 + levels.size * strengths.size / 8_000_000).map(chunk => chunk[0])
}

pub fn ends_of(links: [Link]) -> List<Int> {
  var ends = links.flat_map(((a, b)) => [a, b]).sorted()
  ends.dedup()
  ends
}

// Tells a circle from all the others of its graph.
pub fn outline(circle: Circle) -> List<Int> {
  (a, b) = circle.links[0]
  [circle.strength, circle.parent else -1, circle.nodes.size, circle.links.size, a, b]
}

pub fn as_missing(found: [Suggestion]) -> List<Missing> {
  found.map(it => (it.from, it.to, it.score))
}

// The shorter a list is, the more of the search is skipped.
pub const counts = [1, 10, 300, 10_000]

pub fn mix_suggestions(edit mixed: Int, found: [Suggestion]) {
  for it in found {
    for n in [it.from, it.to, Int.wrap(it.score.bits())] { mix(edit mixed, n) }
  }
}
