import triangles { Graph, Suggestion }
import ./plain { Model }
import ./samples { Spread, clique, messy }

fn rows(suggestions: [Suggestion]) -> List<(Int, Int, F64)> {
  suggestions.map(it => (it.from, it.to, it.score))
}

test "a shared neighbor with few links counts for more than a busy one" {
  // 1 reaches 9 through 2, which has two links, and reaches 4, 5 and 6 through 3, which has four.
  found = Graph([(1, 2), (2, 9), (1, 3), (3, 4), (3, 5), (3, 6)]).suggest_for(1, 10)
  expect found.map(it => (it.to, it.score.to_fixed(4)))
    == [(9, "1.4427"), (4, "0.7213"), (5, "0.7213"), (6, "0.7213")]
}

test "a tie goes to the better-connected node" {
  expect Graph([(1, 2), (2, 3), (2, 4), (4, 5)]).suggest_for(1, 10).map(it => it.to) == [4, 3]
}

test "nothing is suggested without a missing link and a shared neighbor" {
  graph = Graph(clique(1, 5) + [(6, 7), (8, 8)])
  expect graph.suggest_for(each(1, 6, 8, 99), 10).is_empty()
}

test "a node's suggestions are the plain version's" (seed: u64, spread: Spread) {
  links = messy(seed, spread, max_nodes: 24)
  (graph, model) = (Graph(links), Model(links))
  for id in model.nodes {
    expected = model.missing_from(id)
    for count in [0, 1, 3, 1 << 56] {
      expect rows(graph.suggest_for(id, count)) == expected.first_items(count)
    }
  }
}

test "no link of the input is suggested, either way round" (seed: u64, spread: Spread) {
  links = messy(seed, spread)
  (graph, given) = (Graph(links), Set.of(links))
  for id in graph.nodes() {
    for it in graph.suggest_for(id, 100) {
      expect it.from != it.to
        and not given.has((it.from, it.to))
        and not given.has((it.to, it.from))
    }
  }
}
