// Small chunks give a short list many buckets.
test "each row gets its items, in the order given" (given: List<(u8, u8)>, chunk: u8) {
  pairs = given.map(((row, item)) => Pair { row, item })
  var scratch = copy pairs
  grouped = Grouped(256, edit scratch, :as_given, chunk_size: 1 + chunk % 8)
  for row in 0..256 {
    expect grouped.row(Node(row)) == pairs.filter(it => it.row == row).map(it => it.item)
  }
}

test "sorted rows have no repeats or self-links" (given: List<(u8, u8)>, chunk: u8) {
  links = given.map(((a, b)) => (Node(max(a % 20, b % 20)), Node(min(a % 20, b % 20))))
  distinct = Set.of(links.filter(((a, b)) => a != b)).keys().sorted()
  var pairs = links.map(((row, item)) => Pair { row, item })
  grouped = Grouped(20, edit pairs, :sorted_distinct, chunk_size: 1 + chunk % 8)
  degrees = grouped.degrees(20)
  for row in 0..20 {
    expect grouped.row(Node(row)) == distinct.filter(it => it.0 == row).map(it => it.1)
    expect degrees[row] == distinct.count(((a, b)) => a == row or b == row)
  }

  grouped.map_into(edit pairs, pair => Pair { row: pair.item, item: pair.row })
  expect pairs.map(pair => (pair.item, pair.row)).sorted() == distinct
}
