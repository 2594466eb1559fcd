import random
import ../tests/plain { Model }
import ../tests/samples
import ./peeling

// tests/communities.tests checks the answers of networks that fit in one batch.
test "the size of a batch changes nothing" (seed: u64, size: u8) {
  for links in [samples.overlapping_groups(seed), samples.archipelago(seed)] {
    network = Network(links)
    strengths = peeling.strengths(network)
    expect nest(network, strengths, batch_size: 1 + size % 16) == nest(network, strengths)
  }
}

// Strengths that are dealt at random join long chains of pieces, as real ones seldom do.
test "the groups are the connected pieces, whatever the strengths are" (seed: u64) {
  var rng = random.new(seed)
  network = Network(List.filled_by(70, _ => (rng.below(40), rng.below(40))))
  (links, strengths) =
    (network.links(), List.filled_by(network.link_count(), _ => u32(rng.below(40))))
  nesting = nest(network, strengths)
  for level in 0..40 {
    kept = List.filled_by(links.size, at => at).filter(at => strengths[at] >= level)
    outermost = nesting.groups.filter(group => {
      group.strength >= level
        and not (group.parent is some(parent) and nesting.groups[parent].strength >= level)
    })

    found = outermost.map(group => nesting.links[group.links.start..][..group.links.size].sorted())
    expect found.sorted() == Model(kept.map(at => links[at])).pieces()
  }
}
