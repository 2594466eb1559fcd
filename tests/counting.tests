import triangles { Graph, Link }
import ../support/shapes { clique }
import ./plain { Model }
import ./samples { Spread, messy }

test "two nodes can have mutual neighbors whether or not they're linked" {
  graph = Graph([(1, 2), (1, 3), (2, 3), (2, 4), (3, 4), (1, 1)])
  expect graph.mutual_neighbors(1, 4) == [2, 3]
  expect graph.mutual_neighbors(2, 3) == [1, 4]
  expect graph.mutual_neighbors(1, 2) == [3]
}

test "mutual neighbors are the plain version's" (seed: u64, spread: Spread) {
  links = messy(seed, spread)
  (graph, model) = (Graph(links), Model(links))
  for a in model.nodes.first_items(8) {
    for b in model.nodes {
      expect graph.mutual_neighbors(a, b) == model.mutual_neighbors(a, b)
    }
  }
}

test "a triangle counts once, however its links are repeated" {
  expect Graph([(1, 2), (2, 1), (2, 3), (3, 1), (1, 3), (1, 3), (2, 2)]).triangle_count() == 1
}

test "self-links and duplicates make no triangle" {
  expect Graph([]).triangle_count() == 0
  expect Graph([(1, 1), (1, 2), (2, 1), (2, 2)]).triangle_count() == 0
}

test "a clique has a triangle for every three nodes" {
  n = each(3, 8, 9, 10, 17, 140)  // The last takes several batches.
  graph = Graph(clique(1, n))
  expect graph.triangle_count() == n * (n - 1) * (n - 2) / 6
  expect graph.triangles_per_node().all(((_, count)) => count == (n - 1) * (n - 2) / 2)
  expect graph.triangles_per_link().all(((_, count)) => count == n - 2)
}

fn expect_plain_counts(links: [Link]) {
  (graph, model) = (Graph(links), Model(links))
  expect graph.triangle_count() == model.triangle_count()
  expect graph.triangles_per_node() == model.nodes.map(id => (id, model.triangles_at(id)))
  expect graph.triangles_per_link()
    == model.links.keys().sorted().map(link => (link, model.triangles_on(link)))
}

test "a messy network's counts are the plain version's" (seed: u64, spread: Spread) {
  expect_plain_counts(messy(seed, spread))
}

test "so are those of every network of five nodes" {
  for links in samples.every_network(5) { expect_plain_counts(links) }
}

test "so are those of overlapping groups" (seed: u64) {
  expect_plain_counts(samples.overlapping_groups(seed))
}
