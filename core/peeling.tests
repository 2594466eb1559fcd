import random
import ../tests/plain { Model }
import ../tests/samples { Spread }

// Small networks tend to go straight to the endgame. With no patience it isn't tried, and with a
// little it gives up partway.
fn expect_plain_strengths(links: [(Int, Int)]) {
  (network, expected) = (Network(links), Model(links).link_strengths())
  for patience in [0, 3, endgame.looks_per_link] {
    (ends, found) = (network.links(), strengths(network, patience))
    expect List.filled_by(ends.size, at => (ends[at], Int(found[at]))).sorted() == expected
  }
}

test "rounds and the endgame both give the plain strengths" (seed: u64, spread: Spread) {
  expect_plain_strengths(samples.messy(seed, spread, max_nodes: 30))
}

test "they do for overlapping groups too" (seed: u64) {
  expect_plain_strengths(samples.overlapping_groups(seed))
}

test "they agree on a network that takes many jobs, and several blocks of bits" {
  var rng = random.new(1)
  skewed = List.filled_by(2 * 14_000, _ => (600.0 * rng.float().powi(2)).to_int_clamped(0, 600))
  network = Network(skewed.chunks(2).map(ends => (ends[0], ends[1])))
  expect endgame.suits(network.ids.size, network.link_count())
  expect strengths(network) == strengths(network, patience: 0)
}

test "a level that takes several rounds leaves the stronger clique that it overlaps" {
  network = Network(samples.clique(1, 110) + samples.clique(91, 202))
  links = network.links()
  for at, strength in strengths(network, patience: 0) {
    expect strength == if links[at].0 >= 91 { 110 } else { 108 }
  }
}
