// Small chunks give a short list many buckets.
test "each row gets its items, in the order given" (given: List<(u8, u8)>, chunk: u8) {
  pairs = given.map(((row, item)) => Pair { row, item })
  var scratch = copy pairs
  grouped = Grouped(256, edit scratch, :as_given, chunk_size: 1 + chunk % 8)
  for row in 0..256 {
    expect grouped.row(Node(row)) == pairs.filter(it => it.row == row).map(it => it.item)
  }
}

test "sorted rows have no repeats or self-links" (given: List<(u8, u8)>, chunk: u8) {
  links = given.map(((a, b)) => (Node(max(a % 20, b % 20)), Node(min(a % 20, b % 20))))
  distinct = Set.of(links.filter(((a, b)) => a != b)).keys().sorted()
  var pairs = links.map(((row, item)) => Pair { row, item })
  grouped = Grouped(20, edit pairs, :sorted_distinct, chunk_size: 1 + chunk % 8)
  degrees = grouped.degrees(20)
  for row in 0..20 {
    expect grouped.row(Node(row)) == distinct.filter(it => it.0 == row).map(it => it.1)
    expect degrees[row] == distinct.count(((a, b)) => a == row or b == row)
  }

  grouped.renumber_into(edit pairs, List.filled_by(20, node => Node(19 - node)))
  expect pairs.map(pair => (19 - pair.item, 19 - pair.row)).sorted() == distinct
}

// With whole chunks, this would take 2^26 pairs.
test "the number of buckets stops growing, and rows then share them" {
  pairs =
    List.filled_by(each(511, 512, 1024, 2100), n => Pair { row: Node(n * n % 3001), item: Node(n) })
  var scratch = copy pairs
  grouped = Grouped(3001, edit scratch, :as_given, chunk_size: 1)
  expect grouped.buckets.size == if pairs.size < 512 { 512 } else { 1024 }
  for row, own in pairs.group_by(it => it.row) { expect grouped.row(row) == own.map(it => it.item) }
}
