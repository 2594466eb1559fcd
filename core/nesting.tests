import ../tests/samples
import ./peeling

// tests/communities.tests checks the answers of networks that fit in one batch.
test "the size of a batch changes nothing" (seed: u64, size: u8) {
  for links in [samples.overlapping_groups(seed), samples.archipelago(seed)] {
    network = Network(links)
    strengths = peeling.strengths(network)
    expect nest(network, strengths, batch_size: 1 + size % 16) == nest(network, strengths)
  }
}
