import triangles { Community, Graph, Link }
import ../support/shapes { clique }
import ./plain { Model }
import ./samples { Spread, archipelago, cliques, disguised, messy }

fn members(communities: [Community]) -> List<List<Int>> {
  communities.map(community => community.nodes.sorted())
}

test "two cliques come apart when the link between them is peeled" {
  peeling = Graph(clique(1, 4) + clique(5, 5) + [(4, 5)]).peel()
  expect members(peeling.communities(0)) == [[1, 2, 3, 4, 5, 6, 7, 8, 9]]
  expect members(peeling.communities(each(1, 2))) == [[5, 6, 7, 8, 9], [1, 2, 3, 4]]
  expect members(peeling.communities(3)) == [[5, 6, 7, 8, 9]]
  expect peeling.communities(4).is_empty()
  expect peeling.nested().map(it => (it.strength, it.parent else -1)) == [(0, -1), (2, 0), (3, 0)]
}

test "cliques that share a node are one community" {
  peeling = Graph(clique(1, 4) + clique(4, 4)).peel()
  expect members(peeling.nested()) == [[1, 2, 3, 4, 5, 6, 7]]
}

test "so are two triangles that share a node, with all of their links" {
  found = Graph([(1, 2), (2, 3), (3, 1), (3, 4), (4, 5), (5, 3)]).peel().communities(1)
  expect members(found) == [[1, 2, 3, 4, 5]]
  expect found[0].links.sorted() == [(1, 2), (1, 3), (2, 3), (3, 4), (3, 5), (4, 5)]
}

test "a weak link between two of a community's nodes isn't one of its links" {
  peeling = Graph(clique(1, 4) + clique(4, 4) + [(1, 7)]).peel()
  expect peeling.communities(1)[0].links.has((1, 7))
  expect not peeling.communities(2)[0].links.has((1, 7))
}

test "communities of one size have an order of their own, in any order of links" (seed: u64) {
  graph = Graph(disguised(cliques([[1, 2, 3], [4, 5, 6], [7, 8, 9]]), seed))
  expect members(graph.peel().communities(1)) == [[7, 8, 9], [4, 5, 6], [1, 2, 3]]
  expect graph.circles().at(1).map(it => it.nodes.sorted()) == [[1, 2, 3], [4, 5, 6], [7, 8, 9]]
}

test "a level that doesn't fit in 32 bits has no communities" {
  peeling = Graph([(1, 2), (1, 3), (2, 3), (2, 4), (3, 4), (4, 5)]).peel()
  expect members(peeling.communities(1)) == [[1, 2, 3, 4]]
  expect peeling.communities(each(1 << 32, (1 << 32) + 1)).is_empty()
}

test "an empty graph has no communities" {
  peeling = Graph([]).peel()
  expect peeling.nested().is_empty() and peeling.communities(0).is_empty()
}

fn expect_plain_communities(links: [Link]) {
  peeling = Graph(links).peel()
  var left = Model(links), required = 0, of_any_level = Set<List<Link>>()
  loop {
    found = peeling.communities(required)
    expect found.map(community => community.links.sorted()).sorted() == left.pieces()
    expect found.is_sorted_by(community => -community.nodes.size)
    expect found.all(community => community.strength >= required)
    if found.is_empty() { break }

    of_any_level.extend(left.pieces())
    required += 1
    left = left.peeled(required)
  }

  expect peeling.nested().map(it => it.links.sorted()).sorted() == of_any_level.keys().sorted()
}

// This looks only at what the communities hold, and peels nothing.
fn expect_sound_communities(links: [Link]) {
  peeling = Graph(links).peel()
  nested = peeling.nested()
  expect nested.is_sorted_by(community => community.strength)
  for at, community in nested {
    inside = Model(community.links)
    expect community.links.map(link => inside.triangles_on(link)).min() == community.strength
    expect community.nodes.sorted() == inside.nodes
    expect community.parent
      == nested[..at].find_last_where(outer => community.links.all(link => outer.links.has(link)))
  }
}

test "a messy network's communities are the plain version's" (seed: u64, spread: Spread) {
  expect_plain_communities(messy(seed, spread, max_nodes: 24))
}

test "so are those of a network in several parts" (seed: u64) {
  expect_plain_communities(archipelago(seed))
}

test "each link has its triangles inside its community" (seed: u64, spread: Spread) {
  expect_sound_communities(messy(seed, spread, max_nodes: 24))
  expect_sound_communities(archipelago(seed))
}
