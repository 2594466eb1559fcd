import random
import triangles { Graph, Suggestion }
import ../support/shapes { clique }
import ./plain { Model }
import ./samples { Spread, messy }

fn rows(suggestions: [Suggestion]) -> List<(Int, Int, F64)> {
  suggestions.map(it => (it.from, it.to, it.score))
}

test "a shared neighbor with few links counts for more than a busy one" {
  // 1 reaches 9 through 2, which has two links, and reaches 4, 5 and 6 through 3, which has four.
  found = Graph([(1, 2), (2, 9), (1, 3), (3, 4), (3, 5), (3, 6)]).suggest_for(1, 10)
  expect found.map(it => (it.to, it.score.to_fixed(4)))
    == [(9, "1.4427"), (4, "0.7213"), (5, "0.7213"), (6, "0.7213")]
}

test "a tie goes to the better-connected node" {
  expect Graph([(1, 2), (2, 3), (2, 4), (4, 5)]).suggest_for(1, 10).map(it => it.to) == [4, 3]
}

test "nothing is suggested without a missing link and a shared neighbor" {
  graph = Graph(clique(1, 5) + [(6, 7), (8, 8)])
  expect graph.suggest_for(each(1, 6, 8, 99), 10).is_empty()
  expect graph.suggest(10).is_empty() and Graph([]).suggest(10).is_empty()
}

test "a node's suggestions are the plain version's" (seed: u64, spread: Spread) {
  links = messy(seed, spread, max_nodes: 24)
  (graph, model) = (Graph(links), Model(links))
  for id in model.nodes {
    expected = model.missing_from(id)
    for count in [0, 1, 3, 1 << 56] {
      expect rows(graph.suggest_for(id, count)) == expected.first_items(count)
    }
  }
}

test "no link of the input is suggested, either way round" (seed: u64, spread: Spread) {
  links = messy(seed, spread)
  (graph, given) = (Graph(links), Set.of(links))
  for id in graph.nodes() {
    for it in graph.suggest_for(id, 100) {
      expect it.from != it.to
        and not given.has((it.from, it.to))
        and not given.has((it.to, it.from))
    }
  }
}

test "a whole graph's suggestions are the plain version's" (seed: u64, spread: Spread) {
  links = messy(seed, spread)
  (graph, expected) = (Graph(links), Model(links).missing())
  for count in [0, 1, 2, 5, 1 << 56] {
    expect rows(graph.suggest(count)) == expected.first_items(count)
  }
}

// A short list is what lets the search skip work, and it needs many nodes to skip any.
test "a short list is the start of the full one" (seed: u64, hub_count: u8) {
  graph = Graph(samples.sparse_with_hubs(seed, hub_count % 4))
  full = graph.suggest(1 << 56)
  for count in [1, 2, 7, 30] { expect graph.suggest(count) == full.first_items(count) }
}

test "the whole graph's suggestions are new links, each listed once" (seed: u64, spread: Spread) {
  links = messy(seed, spread)
  var seen = Set.of(links)
  for it in Graph(links).suggest(200) {
    expect it.from != it.to
    expect seen.add((it.from, it.to)) and seen.add((it.to, it.from))
  }
}

test "a hub's neighbors aren't all paired with each other" {
  // That would be 200 million pairs, all with the same score.
  star = Graph(List.filled_by(20_000, n => (-1, n)))
  expect star.suggest(3).map(it => (it.from, it.to)) == [(0, 1), (0, 2), (1, 2)]
}

// It takes hundreds of nodes to need several windows, and sparse tallies.
test "short lists are the start of the full ones in a larger network" (seed: u64) {
  var rng = random.new(seed)
  groups = samples.overlapping_groups(seed).map(((a, b)) => (a % 150, b % 150))
  strays = List.filled_by(500, _ => (rng.below(900), rng.below(900)))
  graph = Graph(groups + strays + List.filled_by(rng.below(100), _ => (-1, rng.below(900))))
  full = graph.suggest(1 << 56)
  for count in [1, 20] { expect graph.suggest(count) == full.first_items(count) }

  for id in [-1, 0, rng.below(150), rng.below(900)] {
    scores = full.filter(it => it.from == id or it.to == id).map(it => it.score)
    all = graph.suggest_for(id, 1 << 56)
    expect all.map(it => it.score) == scores
    for count in [1, 5] {
      expect graph.suggest_for(id, count) == all.first_items(count)
    }
  }
}
