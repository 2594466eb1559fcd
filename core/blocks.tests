test "packing keeps just the chosen lanes, in order" {
  block: Block = [10, 11, 12, 13, 14, 15, 16, 17, 18, 19, 20, 21, 22, 23, 24, 25]
  for lanes in 0..1 << block_size {
    var items = List<u32>.filled(block_size + 1, 0)
    store_packed(edit items, 1, block, lanes)
    expect items[1..][..lanes.count_ones()] == block.filter(item => (lanes >> (item - 10)) & 1 == 1)
  }
}
