import random
import ../tests/plain { Link, Model }
import ../tests/samples { Spread }
import ./peeling

// Returns the sets of links that the joins of a level and above lead between, sorted.
fn joined_links(links: [Link], batches: [Joins], level: Size) -> List<List<Link>> {
  // Each link's number stands in as a node, and each join as a link.
  joins = batches.flat_map(joins => joins[min(level, joins.size)..].flatten())
  Model(joins.map(join => (Int(join.row), Int(join.item))))
    .pieces()
    .map(piece => Model(piece).nodes.map(number => links[number]).sorted())
    .sorted()
}

// Strengths that are dealt at random break up a node's bundles, as real ones seldom do.
test "the joins do what the triangles do, whatever the strengths are" (seed: u64) {
  var rng = random.new(seed)
  network = Network(samples.messy(rng.next(), :consecutive, max_nodes: 16))
  (links, strengths) =
    (network.links(), List.filled_by(network.link_count(), _ => u32(rng.below(6))))
  joins = find_joins(network, strengths, batch_size: 1 + rng.below(40), hub_ratio: rng.below(4))
  for level in 1..=6 {
    kept = List.filled_by(links.size, at => at).filter(at => strengths[at] >= level)
    expect joined_links(links, joins, level) == Model(kept.map(at => links[at])).joined_sets()
  }
}

test "there are fewer than two joins for each link" (seed: u64, spread: Spread) {
  network = Network(samples.clique(1, 30) + samples.messy(seed, spread))
  joins = find_joins(network, peeling.strengths(network))
  expect joins.flatten().flatten().size < 2 * network.link_count()
}
