import random
import ../support/shapes
import ../tests/plain { Model }
import ../tests/samples { Spread }

// Small networks tend to go straight to the endgame. So they're also peeled without it, and
// with so few looks that it gives up partway.
fn expect_plain_strengths(links: [(Int, Int)], tuning: Tuning = Tuning {}) {
  (network, expected) = (Network(links), Model(links).link_strengths())
  choices: List<Size?> = [none, 3, endgame.looks_per_link]
  for endgame_looks in choices {
    (ends, found) = (network.links(), strengths(network, Tuning { ..tuning, endgame_looks }))
    expect List.filled_by(ends.size, at => (ends[at], Int(found[at]))).sorted() == expected
  }
}

test "rounds and the endgame both give the plain strengths" (seed: u64, spread: Spread) {
  expect_plain_strengths(samples.messy(seed, spread, max_nodes: 30))
}

test "they do for overlapping groups too" (seed: u64) {
  expect_plain_strengths(samples.overlapping_groups(seed))
}

// Short rounds leave links in the queue, and those are the ones that can be spent.
test "dropping spent links, or ending a level with the endgame, changes no strength" (seed: u64) {
  var rng = random.new(seed)
  links = samples.crowded_cliques(seed)
    + samples.messy(seed, :consecutive, max_nodes: 16).map(((a, b)) => (a + 15, b + 15))
  tuning = Tuning {
    most_work: 1 + rng.below(60),
    endgame_work: rng.below(3),
    scan_ratio: rng.below(2),
  }

  expect_plain_strengths(links, tuning)
}

test "they agree on a network that takes many jobs, and several blocks of bits" {
  var rng = random.new(1)
  skewed = List.filled_by(2 * 14_000, _ => (600.0 * rng.float().powi(2)).to_int_clamped(0, 600))
  network = Network(skewed.chunks(2).map(ends => (ends[0], ends[1])))
  expect endgame.suits(network.ids.size, network.link_count())
  expect strengths(network) == strengths(network, Tuning { endgame_looks: none })
}

test "a level that takes several rounds leaves the stronger clique that it overlaps" {
  network = Network(shapes.clique(1, 110) + shapes.clique(91, 112))
  links = network.links()
  for at, strength in strengths(network, Tuning { endgame_looks: none }) {
    expect strength == if links[at].0 >= 91 { 110 } else { 108 }
  }
}
