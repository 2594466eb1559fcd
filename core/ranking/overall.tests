import random
import ../../tests/plain { Model }
import ../../tests/samples { Spread }
import ../network { Network }

// With little patience, even a small network has most of its search put off.
fn hasty(seed: u64) -> Patience {
  var rng = random.new(seed)
  Patience { many_ends: rng.below(6), few_ends: rng.below(6), ends_per_link: rng.below(2) }
}

test "putting off gives the plain version's suggestions" (seed: u64, spread: Spread) {
  links = samples.messy(seed, spread)
  (network, expected) = (Network(links), Model(links).missing())
  for count in [1, 2, 5, 1 << 56] {
    found = best_overall(network.neighbors, count, patience: hasty(seed)).map(it => {
      (from, to) = network.link(it.node, it.other)
      (from, to, it.score)
    })

    expect found == expected.first_items(count)
  }
}

// The nodes' own triangles change the order of their errands, and none of their scores.
test "a tie goes to the same pair when the nodes are searched out of order" (seed: u64) {
  var rng = random.new(seed), links = List<(Int, Int)>()
  for user in 0..150 {
    own = 1000 + 10 * user
    for _ in 0..2 { links.push((-rng.between(1, 3), user)) }
    links.append(samples.cliques([[user].list() + List.filled_by(rng.below(4), k => own + k)]))
  }

  network = Network(links)
  full = best_overall(network.neighbors, 1 << 56, patience: Patience { many_ends: 1 << 20 })
  for count in [4, 30, 300, 1000] {
    expect best_overall(network.neighbors, count, patience: hasty(seed)) == full.first_items(count)
  }
}
