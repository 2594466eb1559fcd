import triangles { Graph, Link, TooManyLinks }
import ./plain { Model }
import ./samples { Spread, messy }

test "duplicates, reversals and self-links are dropped" {
  graph = Graph([(7, 2), (2, 7), (7, 2), (7, 7), (9, 9), (-4, 7)])
  expect graph.links() == [(-4, 7), (2, 7)]
  expect graph.nodes() == [-4, 2, 7]
  expect graph.neighbors(7) == [-4, 2]
  expect graph.has_link(7, 2) and not graph.has_link(7, 7) and not graph.has_link(2, -4)
}

test "an ID that isn't in the graph has no links" {
  graph = Graph([(1, 3), (5, 5)])
  id = each(0, 2, 5, 9)
  expect graph.degree(id) == 0 and graph.neighbors(id).is_empty() and not graph.has_link(1, id)
  expect graph.mutual_neighbors(1, id).is_empty() and graph.mutual_neighbors(id, 1).is_empty()
}

test "a graph can be empty" {
  graph = Graph(List<Link>.filled(each(0, 1, 3), (4, 4)))
  expect graph.node_count() == 0 and graph.link_count() == 0 and not graph.has_link(4, 4)
}

test "IDs can be at the ends of Int's range" {
  (least, greatest) = (Int.min_value(), Int.max_value())
  link = each((least, greatest), (least, least + 1), (greatest - 1, greatest))
  expect Graph([(link.1, link.0)]).links() == [link]
}

test "the failure for too many links gives the limit" {
  expect "{TooManyLinks { given: 1 << 31 }}"
    == "a graph can be made from at most 2147483647 links, not 2147483648"
}

test "the input's order and repeats change no answer, nor its order" (seed: u64, spread: Spread) {
  links = messy(seed, spread)
  turned = links.reversed().flat_map(((a, b)) => [(b, a), (b, b), (b, a)])
  (graph, other) = (Graph(links), Graph(turned))
  (peeling, other_peeling) = (graph.peel(), other.peel())
  expect peeling.nested() == other_peeling.nested()
  expect graph.suggest(20) == other.suggest(20)
}

fn expect_same_links(links: [Link]) {
  (graph, model) = (Graph(links), Model(links))
  expect graph.links() == model.links.keys().sorted() and graph.link_count() == model.links.size
  expect graph.nodes() == model.nodes and graph.node_count() == model.nodes.size
  for a in model.nodes {
    expect graph.neighbors(a) == model.neighbors(a) and graph.degree(a) == model.neighbors(a).size
    expect model.nodes.all(b => graph.has_link(a, b) == model.has_link(a, b))
  }
}

test "a messy network is cleaned as the plain version cleans it" (seed: u64, spread: Spread) {
  expect_same_links(messy(seed, spread))
}

test "so is any list of links" (links: List<Link>) { expect_same_links(links) }
