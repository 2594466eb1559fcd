import random { Rng }
import ../support/shapes
import ../tests/plain { Link, Model }
import ../tests/samples { Spread }
import ./peeling

// Returns the sets of links that the joins of a level and above lead between, sorted.
fn joined_links(links: [Link], batches: [Joins], level: Size) -> List<List<Link>> {
  // Each link's number stands in as a node, and each join as a link.
  joins = batches.flat_map(joins => joins[min(level, joins.size)..].flatten())
  Model(joins.map(join => (Int(join.bundle_link), Int(join.new_link))))
    .pieces()
    .map(piece => Model(piece).nodes.map(number => links[number]).sorted())
    .sorted()
}

// Strengths that are dealt at random break up a node's bundles, as real ones seldom do.
fn expect_plain_joins(given: [Link], edit rng: Rng, hub_ratio: Size) {
  (network, top) = (Network(given), 1 + rng.below(5))
  links = network.links()
  strengths = links.map(_ => u32(rng.between(rng.below(2), top)))
  joins = find_joins(network, strengths, 1 + rng.below(40), hub_ratio)
  for level in 1..=top + 1 {
    kept = List.filled_by(links.size, at => at).filter(at => strengths[at] >= level)
    expect joined_links(links, joins, level) == Model(kept.map(at => links[at])).joined_sets()
  }
}

test "the joins do what the triangles do, whatever the strengths are" (seed: u64) {
  var rng = random.new(seed)
  expect_plain_joins(samples.messy(seed, :consecutive, max_nodes: 16), edit rng, 64)
}

test "so do those of a hub with far more links than its neighbors, whether its bits cover them all or not" (
  seed: u64,
) {
  var rng = random.new(seed)
  links =
    List.filled_by(100, id => (-1, id)) + List.filled_by(50, _ => (rng.below(100), rng.below(100)))
  for hub_ratio in [0, 64] { expect_plain_joins(links, edit rng, hub_ratio) }
}

// The long rows take several blocks, and the short ones' bits cover only some of the nodes.
test "so do those of a few nodes that share most of their neighbors" (seed: u64) {
  var rng = random.new(seed)
  var links = List.filled_by(150, _ => (rng.below(80), rng.below(400)))
  for hub in 100..100 + rng.between(2, 5) {
    share = 0.7 + rng.float() / 3.0
    for other in 0..90 {
      if rng.chance(share) { links.push((other, hub)) }
    }
  }

  links.append(List.filled_by(20, _ => (rng.between(100, 106), rng.between(90, 400))))
  for hub_ratio in [0, 64] { expect_plain_joins(links, edit rng, hub_ratio) }
}

test "there are fewer than two joins for each link" (seed: u64, spread: Spread) {
  network = Network(shapes.clique(1, 30) + samples.messy(seed, spread))
  joins = find_joins(network, peeling.strengths(network))
  expect joins.flatten().flatten().size < 2 * network.link_count()
}
