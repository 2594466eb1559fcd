test "a row is in order just if it rises, and has only the network's nodes" {
  starts: List<u32> = [0, 2, 2, 5]
  expect are_in_order(starts, [1, 2, 0, 1, 2])
  expect not are_in_order(starts, each([2, 1, 0, 1, 2], [1, 2, 0, 1, 1], [1, 3, 0, 1, 2]))
}

test "a row that's out of order is found in any batch" {
  starts = List.filled_by(2 * items_per_copy + 1, row => u32(2 * row))
  var items = List.filled_by(4 * items_per_copy, at => Node(at % 2))
  expect are_in_order(starts, items)

  items[each(0, items_per_copy - 2, items_per_copy, items.size - 2)] = 1
  expect not are_in_order(starts, items)
}
