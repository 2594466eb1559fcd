import triangles { Graph }
import ./plain { Model }
import ./samples { Spread, messy }

test "two nodes can have mutual neighbors whether or not they're linked" {
  graph = Graph([(1, 2), (1, 3), (2, 3), (2, 4), (3, 4), (1, 1)])
  expect graph.mutual_neighbors(1, 4) == [2, 3]
  expect graph.mutual_neighbors(2, 3) == [1, 4]
  expect graph.mutual_neighbors(1, 2) == [3]
}

test "mutual neighbors are the plain version's" (seed: u64, spread: Spread) {
  links = messy(seed, spread)
  (graph, model) = (Graph(links), Model(links))
  for a in model.nodes.first_items(8) {
    for b in model.nodes {
      expect graph.mutual_neighbors(a, b) == model.mutual_neighbors(a, b)
    }
  }
}
