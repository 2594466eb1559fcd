test "a tally adds up as a Map does, and can be used again" (
  rounds: List<List<u8>>,
  is_sparse: Bool,
) {
  var tally = Tally()
  for nodes in rounds {
    var expected = Map<Node, F64>(), drained = Map<Node, F64>()
    stride = if is_sparse { 1 << 24 } else { 1 }
    tally.prepare(nodes.size, 255 * stride + 1, head_start: 0.5)
    for at, byte in nodes {
      tally.add(Node(byte * stride), F64(at + 1))
      expected.get_or_insert(Node(byte * stride), 0.5) += F64(at + 1)
    }

    tally.drain((node, score) => { drained[node] = score })
    expect drained == expected
  }
}
