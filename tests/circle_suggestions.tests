import triangles { Circle, Graph, Link, Suggestion }
import ./plain { Model }
import ./samples { Spread, cliques, disguised, messy }

fn written(suggestions: [Suggestion]) -> List<Text> {
  suggestions.map(it => "{it.from}-{it.to} {it.score.to_fixed(4)}")
}

// Returns the suggestions for the one circle, of any level, that has just these nodes.
fn for_circle(graph: Graph, nodes: [Int], count: Size = 10) -> List<Text> {
  [circle] = graph.circles().nested().filter(it => it.nodes.sorted() == nodes) else {
    panic("just one circle has the nodes {nodes}")
  }

  written(graph.suggest_in(circle, count))
}

test "links outside a circle add nothing to a score, and take nothing from it" (seed: u64) {
  graph = Graph(disguised(cliques([[1, 2, 3], [2, 3, 4], [2, 6], [2, 7], [1, 8], [4, 8]]), seed))
  expect for_circle(graph, [1, 2, 3, 4]) == ["1-4 1.8205"]
  expect written(graph.suggest(1)) == ["1-4 2.9743"]
}

test "a circle's ties go by its own links, whatever else its nodes have" (seed: u64) {
  strip = cliques([[1, 2, 3], [2, 3, 4], [3, 4, 5], [4, 5, 6]])
  expected: List<Text> = ["1-4 1.6316", "3-6 1.6316", "2-5 1.4427", "1-5 0.7213", "2-6 0.7213"]
  for links in [strip, strip + [(6, 7), (6, 8), (6, 9), (5, 10)]] {
    graph = Graph(disguised(links, seed))
    for count in [10, 1, 4, 0] {
      expect for_circle(graph, [1, 2, 3, 4, 5, 6], count) == expected.first_items(count)
    }
  }
}

test "a clique gets no suggestions" (seed: u64) {
  graph = Graph(disguised(cliques([[1, 2, 3, 4], [4, 5, 6]]), seed))
  expect for_circle(graph, [1, 2, 3, 4]).is_empty() and for_circle(graph, [4, 5, 6]).is_empty()
}

test "each level's circle has its own scores" (seed: u64) {
  graph = Graph(disguised(cliques([[1, 2, 3, 4], [2, 3, 4, 5], [4, 5, 6]]), seed))
  expect for_circle(graph, [1, 2, 3, 4, 5, 6])
    == ["1-5 2.0640", "2-6 1.3427", "3-6 1.3427", "1-6 0.6213"]
  expect for_circle(graph, [1, 2, 3, 4, 5]) == ["1-5 2.1640"]
}

test "another graph's circle is scored by its own links, less the pairs that this graph links" {
  circles = Graph([(1, 2), (1, 3), (2, 3), (2, 4), (3, 4)]).circles()
  [circle] = circles.nested() else panic("there's just one circle")
  expect written(Graph([]).suggest_in(circle, 10)) == ["1-4 1.8205"]
  expect written(Graph([(8, 9)]).suggest_in(circle, 10)) == ["1-4 1.8205"]
  expect Graph([(1, 4)]).suggest_in(circle, 10).is_empty()
}

test "a circle and its suggestion may have the least and the greatest Int" (seed: u64) {
  (least, most) = (Int.min_value(), Int.max_value())
  graph = Graph(disguised(cliques([[least, -1, 0], [-1, 0, most], [1, 2, most]]), seed))
  circles = graph.circles()
  found = circles.at(1)
  expect found.map(it => it.nodes.sorted()) == [[least, -1, 0, most], [1, 2, most]]
  expect found[0].links.size == 5 and circles.bridges(1) == [(most, 2)]
  expect circles.tightest_shared(least, most) == found[0]
  expect written(graph.suggest_in(found[0], 10)) == ["{least}-{most} 1.8205"]
}

test "two circles may each suggest the same pair" (seed: u64) {
  graph = Graph(disguised(cliques([[1, 3, 4], [2, 3, 4], [1, 5, 6], [2, 5, 6]]), seed))
  expect for_circle(graph, [1, 2, 3, 4]) == ["1-2 1.8205"]
  expect for_circle(graph, [1, 2, 5, 6]) == ["1-2 1.8205"]
}

test "a hub that's in every circle counts only its links in the one that's asked about" (
  seed: u64,
) {
  ends = List.filled_by(100, k => 3 * (k + 1))
  links = ends.flat_map(end => cliques([[0, end - 2, end - 1], [0, end - 1, end]]))
  graph = Graph(disguised(links, seed))
  expect graph.circles().at(1).map(circle => written(graph.suggest_in(circle, 10)))
    == ends.map(end => ["{end - 2}-{end} 1.8205"].list())
}

test "a link that was peeled from a circle isn't suggested, and the next best moves up" (
  seed: u64,
) {
  links = cliques([[1, 2, 3, 4], [3, 4, 5, 6], [4, 6, 7, 8]])
  (without, linked) = (Graph(links), Graph(disguised(links + [(1, 7)], seed)))
  all = written(without.suggest_in(without.circles().at(2)[0], 100))
  expect all.size == 12 and all[8] == "1-7 0.5139"

  // The link 1-7 is in just one triangle, so level 2's circle is the same with it.
  circles = linked.circles()
  for count in 0..=12 {
    expect written(linked.suggest_in(circles.at(2)[0], count))
      == (all[..8] + all[9..]).first_items(count)
  }
}

fn expect_plain_suggestions(links: [Link]) {
  (graph, model) = (Graph(links), Model(links))
  for circle in graph.circles().nested() {
    expected = model.missing_in(circle.links)
    for count in [0, 1, 2, 5, 1 << 56] {
      found = graph.suggest_in(circle, count).map(it => (it.from, it.to, it.score))
      expect found == expected.first_items(count)
    }
  }
}

test "a circle's suggestions are the plain version's" (seed: u64, spread: Spread) {
  expect_plain_suggestions(messy(seed, spread, max_nodes: 20))
  expect_plain_suggestions(samples.crowded_cliques(seed))
}

test "so are those of every network of five nodes" {
  for links in samples.every_network(5) { expect_plain_suggestions(links) }
}

test "a circle's suggestions are new links between its nodes, each listed once" (seed: u64) {
  links = samples.crowded_cliques(seed) + messy(seed, :with_gaps)
  graph = Graph(links)
  for circle in graph.circles().nested() {
    var seen = Set.of(links)
    for it in graph.suggest_in(circle, 1000) {
      expect circle.nodes.has(it.from) and circle.nodes.has(it.to)
      expect seen.add((it.from, it.to)) and seen.add((it.to, it.from))
    }
  }
}

test "removing every other link changes no score of a circle's, and no order" (seed: u64) {
  graph = Graph(samples.crowded_cliques(seed) + messy(seed, :with_gaps))
  for circle in graph.circles().nested() {
    alone = Graph(circle.links).suggest(1 << 56)
    expect graph.suggest_in(circle, 1 << 56)
      == alone.filter(it => not graph.has_link(it.from, it.to))
  }
}
