import ../tests/plain as slow
import ../tests/samples { Spread }

test "the quick plain version agrees with the slow one" (seed: u64, spread: Spread) {
  links = samples.messy(seed, spread, max_nodes: 24)
  (quick, model) = (Reference(links), slow.Model(links))
  expect quick.ids == model.nodes and quick.links == model.links.keys().sorted()

  per_link = quick.triangles_per_link()
  expect per_link == quick.links.map(link => model.triangles_on(link))
  expect quick.triangles_per_node(per_link) == model.nodes.map(id => model.triangles_at(id))

  strengths = quick.strengths(per_link)
  expect strengths == model.link_strengths().map(it => it.1)
  for least in 0..4 {
    expect quick.pieces(strengths, least) == model.peeled(least).pieces()
  }

  levels: List<Int> = [4, 2, 1]
  expect quick.circles(strengths, levels) == levels.map(level => model.peeled(level).joined_sets())

  missing = model.missing()
  for count in [1, 5, 1000] { expect quick.missing(count) == missing.first_items(count) }
  for node, id in quick.ids { expect quick.missing_from(node) == model.missing_from(id) }

  part = model.peeled(2).links.keys()
  for count in [1, 5, 1000] {
    expect Reference(part).missing(count, quick.links) == model.missing_in(part).first_items(count)
  }
}
