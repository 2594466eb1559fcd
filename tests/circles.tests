import triangles { Circle, Circles, Graph, Link }
import ./plain { Model }
import ./samples { Spread, cliques, disguised, messy }

fn circles_of(links: [Link], seed: u64) -> Circles { Graph(disguised(links, seed)).circles() }

fn members(circles: [Circle]) -> List<List<Int>> { circles.map(circle => circle.nodes.sorted()) }

// Returns how many links each circle has, its strength, and its parent or -1.
fn details(circles: [Circle]) -> List<(Int, Int, Int)> {
  circles.map(it => (it.links.size, it.strength, it.parent else -1))
}

fn tightest(circles: Circles, a: Int, b: Int) -> List<Int>? {
  circles.tightest_shared(a, b).map(circle => circle.nodes.sorted())
}

test "two triangles that share a node are two circles, and one community" (seed: u64) {
  graph = Graph(disguised(cliques([[1, 2, 3], [3, 4, 5], [5, 6]]), seed))
  circles = graph.circles()
  for level in [0, 1] {
    expect members(circles.at(level)) == [[1, 2, 3], [3, 4, 5]]
    expect details(circles.at(level)) == [(3, 1, -1), (3, 1, -1)]
    expect circles.bridges(level) == [(3, 2)] and circles.of_node(3, level) == circles.at(level)
    expect circles.of_node(6, level).is_empty() and circles.of_node(99, level).is_empty()
  }

  for (a, b) in [(1, 4), (6, 6), (5, 6), (99, 99), (3, 99)] {
    expect tightest(circles, a, b) is none
  }

  expect circles.at(2).is_empty() and circles.bridges(2).is_empty()
  expect graph.peel().communities(1).map(it => it.nodes.size) == [5]
}

test "a weak link holds two cliques together only at its own level" (seed: u64) {
  circles = circles_of(cliques([[1, 2, 3, 4], [4, 5, 6, 7], [3, 5]]), seed)
  (whole, left, right): (List<Int>, List<Int>, List<Int>) =
    ([1, 2, 3, 4, 5, 6, 7], [1, 2, 3, 4], [4, 5, 6, 7])
  expect members(circles.at(1)) == [whole] and members(circles.at(2)) == [left, right]
  expect members(circles.nested()) == [whole, left, right]
  expect details(circles.nested()) == [(13, 1, -1), (6, 2, 0), (6, 2, 0)]
  expect circles.bridges(1).is_empty() and circles.bridges(2) == [(4, 2)]
  expect tightest(circles, 4, 7) == right and tightest(circles, 4, 4) == left
  expect tightest(circles, 3, 5) == whole and tightest(circles, 1, 7) == whole
}

test "cliques that share a link are one circle, until the smaller is peeled" (seed: u64) {
  circles = circles_of(cliques([[1, 2, 3, 4, 5], [4, 5, 6, 7]]), seed)
  for level in [1, 2] {
    expect members(circles.at(level)) == [[1, 2, 3, 4, 5, 6, 7]]
    expect details(circles.at(level)) == [(15, 2, -1)]
  }

  expect members(circles.at(3)) == [[1, 2, 3, 4, 5]] and details(circles.at(3)) == [(10, 3, 0)]
  expect circles.nested() == circles.at(2) + circles.at(3)
  expect circles.of_node(6, 2) == circles.at(2) and circles.of_node(6, 3).is_empty()
}

test "a ring of three triangles is one circle, and a ring of four is four" (seed: u64) {
  three = circles_of(cliques([[1, 2, 3], [3, 4, 5], [5, 6, 1]]), seed)
  expect members(three.at(1)) == [[1, 2, 3, 4, 5, 6]] and details(three.at(1)) == [(9, 1, -1)]

  four = circles_of(cliques([[1, 2, 3], [3, 4, 5], [5, 6, 7], [7, 8, 1]]), seed)
  expect members(four.at(1)) == [[1, 2, 3], [1, 7, 8], [3, 4, 5], [5, 6, 7]]
  expect four.bridges(1) == [(1, 2), (3, 2), (5, 2), (7, 2)]
}

test "circles that share two nodes stay apart, unless those are linked" (seed: u64) {
  links = cliques([[1, 3, 4], [2, 3, 4], [1, 5, 6], [2, 5, 6]])
  apart = circles_of(links, seed)
  expect members(apart.at(1)) == [[1, 2, 3, 4], [1, 2, 5, 6]]
  expect details(apart.at(1)) == [(5, 1, -1), (5, 1, -1)]
  expect apart.bridges(1) == [(1, 2), (2, 2)] and apart.tightest_shared(1, 2) == apart.at(1)[0]

  joined = circles_of(links + [(1, 2)], seed)
  expect members(joined.nested()) == [[1, 2, 3, 4, 5, 6]]
  expect details(joined.nested()) == [(11, 2, -1)]
}

test "the usual order is by nodes, then by links, and then by the smallest link" (seed: u64) {
  circles = circles_of(
    cliques([[1, 2, 3], [1, 3, 4], [5, 6, 7, 8], [-1, 5, 9], [-2, 5, 10], [1, 11, 12]]),
    seed,
  )

  found = circles.at(1)
  expect members(found) == [[5, 6, 7, 8], [1, 2, 3, 4], [-2, 5, 10], [-1, 5, 9], [1, 11, 12]]
  expect details(found) == [(6, 2, -1), (5, 1, -1), (3, 1, -1), (3, 1, -1), (3, 1, -1)]
  expect circles.nested() == found[1..] + found[..1]
  expect circles.bridges(1) == [(5, 3), (1, 2)]
  expect members(circles.of_node(5, 1)) == [[5, 6, 7, 8], [-2, 5, 10], [-1, 5, 9]]
}

test "a network with no triangles has no circles" (seed: u64) {
  square: List<Link> = [(1, 2), (2, 3), (3, 4), (4, 1)]
  for circles in [Graph([]).circles(), circles_of([], seed), circles_of(square, seed)] {
    expect circles.nested().is_empty() and circles.tightest_shared(1, 2) is none
    for level in [0, 1, 2, 1 << 40] {
      expect circles.at(level).is_empty() and circles.bridges(level).is_empty()
      expect circles.of_node(1, level).is_empty()
    }
  }
}

fn expect_plain_circles(links: [Link]) {
  (circles, model) = (Graph(links).circles(), Model(links))
  nested = circles.nested()
  expect model.nested_circles() == nested.map(it => plain.Circle {
    nodes: it.nodes.sorted(),
    links: it.links.sorted(),
    strength: it.strength,
    parent: it.parent,
  })

  var left = model
  for level in 0..(nested.last()?.strength else 0) + 2 {
    left = left.peeled(level)
    expect circles.at(level).map(it => it.links.sorted()) == left.circles(level)
    expect circles.at(level).all(circle => nested.has(circle))
  }
}

test "a messy network's circles are the plain version's" (seed: u64, spread: Spread) {
  expect_plain_circles(messy(seed, spread, max_nodes: 20))
}

test "so are those of crowded cliques, and of a network in several parts" (seed: u64) {
  expect_plain_circles(samples.crowded_cliques(seed))
  expect_plain_circles(samples.archipelago(seed))
}

test "so are those of every network of five nodes" {
  for links in samples.every_network(5) { expect_plain_circles(links) }
}

// This follows no chain of triangles.
test "each link that's left is in one circle, and has its triangles inside that" (seed: u64) {
  graph = Graph(samples.crowded_cliques(seed) + messy(seed, :with_gaps, max_nodes: 16))
  (circles, strengths) = (graph.circles(), graph.link_strengths())
  for level in 1..(strengths.map(it => it.1).max() else 0) + 2 {
    found = circles.at(level)
    expect found.flat_map(it => copy it.links).sorted()
      == strengths.filter(it => it.1 >= level).map(it => it.0)
    for circle in found {
      inside = Model(circle.links)
      expect circle.links.all(link => inside.triangles_on(link) >= level)
    }
  }
}

// This compares the package's answers only with each other.
fn expect_agreement(links: [Link]) {
  graph = Graph(links)
  circles = graph.circles()
  (nested, ids) = (circles.nested(), graph.nodes() + [Int.min_value(), 99, Int.max_value()])
  for level in 0..(nested.last()?.strength else 0) + 2 {
    whole = circles.at(level)
    for id in ids {
      expect circles.of_node(id, level) == whole.filter(it => it.nodes.has(id))
    }

    counts = graph.nodes().map(id => (id, whole.count(it => it.nodes.has(id))))
    expect circles.bridges(level) == counts.filter(it => it.1 >= 2).sorted_by(it => (-it.1, it.0))
  }

  by_tightness =
    nested.sorted_by(it => (-it.strength, -it.nodes.size, -it.links.size, it.links.sorted()))
  for a in ids {
    holders = by_tightness.filter(it => it.nodes.has(a))
    for b in ids {
      expect circles.tightest_shared(a, b) == holders.filter(it => it.nodes.has(b)).first()
    }
  }
}

test "nodes, pairs and bridges agree with the whole lists" (seed: u64, spread: Spread) {
  expect_agreement(messy(seed, spread, max_nodes: 20))
  expect_agreement(samples.crowded_cliques(seed))
}

test "so do those of hubs that are in many circles" (seed: u64) {
  expect_agreement(samples.sparse_with_hubs(seed, 1))
}
