// The job that checks the suggestions for circles. It starts from the package's links and circles,
// which the other jobs check.
import triangles { Circle, Circles, Graph, Link }
import ./comparing { as_missing, check, counts, mix_suggestions, outline }
import ./plain { Reference }

// Returns the largest circle of level 2, and some tighter ones. Above level 1, the network may link
// two of a circle's nodes by a link that isn't the circle's.
fn sample_circles(circles: Circles) -> List<Circle> {
  var sample = circles.at(2)
  sample.truncate(1)
  nested = circles.nested()
  for at in reverse 0..nested.size by nested.size / 2 + 1 { sample.push(nested[at]) }
  sample
}

fn compare(graph: Graph, sample: [Circle]) {
  existing = graph.links()
  for circle in sample {
    best = Reference(circle.links).missing(counts[counts.size - 1], existing)
    for count in counts {
      found = as_missing(graph.suggest_in(circle, count))
      check(found == best.first_items(count), "suggest_in({outline(circle)}, {count})")
    }
  }
}

// Returns the answers' fingerprint. If they're compared, it fails at the first that differs.
pub fn run(links: [Link], is_compared: Bool) -> Int {
  graph = Graph(links)
  circles = graph.circles()
  sample = sample_circles(circles)
  if is_compared { compare(graph, sample) }

  var mixed = 0
  for circle in sample { mix_suggestions(edit mixed, graph.suggest_in(circle, 300)) }
  mixed
}
