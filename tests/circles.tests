import triangles { Circle, Circles, Graph, Link }
import ./plain { Model }
import ./samples { Spread, cliques, disguised, messy }

fn circles_of(links: [Link], seed: u64) -> Circles { Graph(disguised(links, seed)).circles() }

fn members(circles: [Circle]) -> List<List<Int>> { circles.map(circle => circle.nodes.sorted()) }

// Returns how many links each circle has, its strength, and its parent or -1.
fn details(circles: [Circle]) -> List<(Int, Int, Int)> {
  circles.map(it => (it.links.size, it.strength, it.parent else -1))
}

test "two triangles that share a node are two circles, and one community" (seed: u64) {
  graph = Graph(disguised(cliques([[1, 2, 3], [3, 4, 5], [5, 6]]), seed))
  circles = graph.circles()
  for level in [0, 1] {
    expect members(circles.at(level)) == [[1, 2, 3], [3, 4, 5]]
    expect details(circles.at(level)) == [(3, 1, -1), (3, 1, -1)]
  }

  expect circles.at(2).is_empty()
  expect graph.peel().communities(1).map(it => it.nodes.size) == [5]
}

test "a weak link holds two cliques together only at its own level" (seed: u64) {
  circles = circles_of(cliques([[1, 2, 3, 4], [4, 5, 6, 7], [3, 5]]), seed)
  (whole, left, right): (List<Int>, List<Int>, List<Int>) =
    ([1, 2, 3, 4, 5, 6, 7], [1, 2, 3, 4], [4, 5, 6, 7])
  expect members(circles.at(1)) == [whole] and members(circles.at(2)) == [left, right]
  expect members(circles.nested()) == [whole, left, right]
  expect details(circles.nested()) == [(13, 1, -1), (6, 2, 0), (6, 2, 0)]
}

test "cliques that share a link are one circle, until the smaller is peeled" (seed: u64) {
  circles = circles_of(cliques([[1, 2, 3, 4, 5], [4, 5, 6, 7]]), seed)
  for level in [1, 2] {
    expect members(circles.at(level)) == [[1, 2, 3, 4, 5, 6, 7]]
    expect details(circles.at(level)) == [(15, 2, -1)]
  }

  expect members(circles.at(3)) == [[1, 2, 3, 4, 5]] and details(circles.at(3)) == [(10, 3, 0)]
  expect circles.nested() == circles.at(2) + circles.at(3)
}

test "a ring of three triangles is one circle, and a ring of four is four" (seed: u64) {
  three = circles_of(cliques([[1, 2, 3], [3, 4, 5], [5, 6, 1]]), seed)
  expect members(three.at(1)) == [[1, 2, 3, 4, 5, 6]] and details(three.at(1)) == [(9, 1, -1)]

  four = circles_of(cliques([[1, 2, 3], [3, 4, 5], [5, 6, 7], [7, 8, 1]]), seed)
  expect members(four.at(1)) == [[1, 2, 3], [1, 7, 8], [3, 4, 5], [5, 6, 7]]
}

test "circles that share two nodes stay apart, unless those are linked" (seed: u64) {
  links = cliques([[1, 3, 4], [2, 3, 4], [1, 5, 6], [2, 5, 6]])
  apart = circles_of(links, seed)
  expect members(apart.at(1)) == [[1, 2, 3, 4], [1, 2, 5, 6]]
  expect details(apart.at(1)) == [(5, 1, -1), (5, 1, -1)]

  joined = circles_of(links + [(1, 2)], seed)
  expect members(joined.nested()) == [[1, 2, 3, 4, 5, 6]]
  expect details(joined.nested()) == [(11, 2, -1)]
}

test "the usual order is by nodes, then by links, and then by the smallest link" (seed: u64) {
  circles = circles_of(
    cliques([[1, 2, 3], [1, 3, 4], [5, 6, 7, 8], [-1, 5, 9], [-2, 5, 10], [1, 11, 12]]),
    seed,
  )

  found = circles.at(1)
  expect members(found) == [[5, 6, 7, 8], [1, 2, 3, 4], [-2, 5, 10], [-1, 5, 9], [1, 11, 12]]
  expect details(found) == [(6, 2, -1), (5, 1, -1), (3, 1, -1), (3, 1, -1), (3, 1, -1)]
  expect circles.nested() == found[1..] + found[..1]
}

test "a network with no triangles has no circles" (seed: u64) {
  square: List<Link> = [(1, 2), (2, 3), (3, 4), (4, 1)]
  for circles in [Graph([]).circles(), circles_of([], seed), circles_of(square, seed)] {
    expect circles.nested().is_empty()
    for level in [0, 1, 2, 1 << 40] { expect circles.at(level).is_empty() }
  }
}

fn expect_plain_circles(links: [Link]) {
  (circles, model) = (Graph(links).circles(), Model(links))
  nested = circles.nested()
  expect model.nested_circles() == nested.map(it => plain.Circle {
    nodes: it.nodes.sorted(),
    links: it.links.sorted(),
    strength: it.strength,
    parent: it.parent,
  })

  var left = model
  for level in 0..(nested.last()?.strength else 0) + 2 {
    left = left.peeled(level)
    expect circles.at(level).map(it => it.links.sorted()) == left.circles(level)
    expect circles.at(level).all(circle => nested.has(circle))
  }
}

test "a messy network's circles are the plain version's" (seed: u64, spread: Spread) {
  expect_plain_circles(messy(seed, spread, max_nodes: 20))
}

test "so are those of crowded cliques, and of a network in several parts" (seed: u64) {
  expect_plain_circles(samples.crowded_cliques(seed))
  expect_plain_circles(samples.archipelago(seed))
}

test "so are those of every network of five nodes" {
  for links in samples.every_network(5) { expect_plain_circles(links) }
}

// This follows no chain of triangles.
test "each link that's left is in one circle, and has its triangles inside that" (seed: u64) {
  graph = Graph(samples.crowded_cliques(seed) + messy(seed, :with_gaps, max_nodes: 16))
  (circles, strengths) = (graph.circles(), graph.link_strengths())
  for level in 1..(strengths.map(it => it.1).max() else 0) + 2 {
    found = circles.at(level)
    expect found.flat_map(it => copy it.links).sorted()
      == strengths.filter(it => it.1 >= level).map(it => it.0)
    for circle in found {
      inside = Model(circle.links)
      expect circle.links.all(link => inside.triangles_on(link) >= level)
    }
  }
}
