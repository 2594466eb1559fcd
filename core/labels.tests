test "each link has a label of its own, in one of the ledgers" (count: u32, seed: u32) {
  for link_count in [1 + Int(count) % 3000, 1 + Int(count) / 2] {
    labels = Labels(link_count)
    for link in [0, seed % link_count, link_count - 1] {
      label = labels.of_link(u32(link))
      expect labels.link(label) == link and label < ledger_count * Int(labels.ledger_size)
    }
  }
}
