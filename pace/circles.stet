// Checks that circles are prepared in a few times as long as peeling takes, and that a question
// about a node, a pair or one circle doesn't go through the whole network.
import triangles { Circle, Circles, Graph, Link }
import ../support/networks { Shape }
import ../support/shapes
import ./timing { seconds_of }

// They take up to about 3 times as long, but not if each of the clique's triangles is looked at.
const most_times = 12.0

const most_seconds = 3.0

const fan_size = 300_000
const diamond_count = 100_000

// Returns what's wrong.
pub fn problems() -> List<Text> {
  var found = fan_problems() + diamond_problems()
  for shape in [Shape.web, :social, :one_hub, :fan, :clique] {
    graph = Graph(networks.make(shape, 1_000_000))
    if slowdown(graph, most_times) is some(times) {
      found.push("the circles of {shape.name} take {times.to_fixed(1)} times as long as peeling")
    }
  }

  found
}

fn slowdown(graph: Graph, most: F64) -> F64? {
  timing.too_slow(most, () => { _ = graph.circles() }, () => { _ = graph.peel() })
}

fn fan_problems() -> List<Text> {
  circles = Graph(List.filled_by(3 * fan_size, n => shapes.fan_link(n))).circles()
  var found = List<Text>(), wrong = 0
  all = circles.at(1)
  if all.size != fan_size or circles.bridges(1) != [(0, fan_size)] or circles.of_node(0, 1) != all {
    found.push("the fan has the wrong circles or bridges")
  }

  for at, circle in all { wrong += Int(not is_blade_of(circle, 2 * at + 1)) }

  seconds = seconds_of(() => {
    for id in 1..=2 * fan_size { wrong += Int(not has_right_answers(circles, id)) }
  })

  if wrong > 0 { found.push("the fan has {wrong} wrong answers") }
  if seconds > most_seconds {
    found.push("the fan's questions take {seconds.to_fixed(1)} s")
  }

  found
}

// The hub is asked about too, since it's in every circle.
fn has_right_answers(circles: Circles, id: Int) -> Bool {
  [own] = circles.of_node(id, 1) else return false
  is_blade_of(own, id)
    and circles.tightest_shared(0, id) == own
    and circles.tightest_shared(id, 0) == own
    and circles.tightest_shared(0, 0) is some(first)
    and is_blade_of(first, 1)
    and circles.of_node(0, 2).is_empty()
}

fn is_blade_of(circle: Circle, id: Int) -> Bool {
  last = id.round_up(2)
  circle.nodes.sorted() == [0, last - 1, last] and circle.links.size == 3
}

// The diamonds have the cliques {0, 3i - 2, 3i - 1} and {0, 3i - 1, 3i}, for each i from 1 up.
fn diamond_problems() -> List<Text> {
  graph = Graph(List.filled_by(diamond_count, k => 3 * (k + 1)).flat_map(diamond))
  circles = graph.circles()
  var found = List<Text>(), right = 0
  seconds = seconds_of(() => {
    for at, circle in circles.at(1) {
      [it] = graph.suggest_in(circle, 10) else continue
      last = 3 * (at + 1)
      right += Int((it.from, it.to) == (last - 2, last) and it.score.to_fixed(4) == "1.8205")
    }
  })

  if right != diamond_count { found.push("{right} diamonds have the right suggestion") }
  if seconds > most_seconds {
    found.push("the diamonds' suggestions take {seconds.to_fixed(1)} s")
  }

  found
}

fn diamond(last: Int) -> List<Link> {
  [(0, last - 2), (0, last - 1), (0, last), (last - 2, last - 1), (last - 1, last)]
}
