// The terms and lemmas that show that numbering the nodes and listing the links loses nothing.
part of network

spec fn more_linked(linked: [Linked], degree: Int) -> Int { linked.count(it => it.2 > degree) }

spec fn as_linked(linked: [Linked], degree: Int) -> Int { linked.count(it => it.2 == degree) }

// The number that goes to the ID at a position.
spec fn number_at(linked: [Linked], at: Int) -> Int {
  require 0 <= at < linked.size

  more_linked(linked, linked[at].2) + as_linked(linked[..at], linked[at].2)
}

proof fn numbers_differ(linked: [Linked]) {
  claim every at in 0..linked.size { 0 <= number_at(linked, at) < linked.size }
  claim every j in 0..linked.size {
    every i in 0..j { number_at(linked, i) != number_at(linked, j) }
  }

  prove every at in 0..linked.size {
    more_linked(linked, linked[at].2)
      <= number_at(linked, at)
      < more_linked(linked, linked[at].2 - 1)
  } by {
    prove linked == linked[..at] + [linked[at]] + linked[at + 1..]
  }

  prove every j in 0..linked.size {
    every i in 0..j { number_at(linked, i) != number_at(linked, j) }
  } by {
    (a, b) = (linked[i].2, linked[j].2)
    if a == b {
      prove linked[..j] == linked[..i] + [linked[i]] + linked[i + 1..j]
    } else {
      prove more_linked(linked, max(a, b) - 1) <= more_linked(linked, min(a, b))
    }
  }
}

spec fn turned(earlier: Rows, link: Int) -> Pair {
  require 0 <= link < earlier.item_count()

  Pair { row: earlier.items[link], item: earlier.row_at(link) }
}

proof fn turned_pairs_give_later_rows(earlier: Rows, pairs: [Pair], node: Node) {
  require pairs.size == earlier.item_count(),
    every link in 0..pairs.size { pairs[link] == turned(earlier, link) }

  claim is_ascending(items_of(pairs, node))
  claim every other: Node {
    items_of(pairs, node).has(other) == earlier.of(other).has(node)
  }

  earlier.items_are_in_rows()
  prove every other: Node {
    items_of(pairs, node).has(other) == earlier.of(other).has(node)
  } by {
    grouping.items_are_of_pairs(pairs, node, other)
    if earlier.of(other).find(node) is some(at) {
      prove pairs[earlier.starts[other] + at] == Pair { row: node, item: other }
    }
  }

  grouping.items_keep_their_order(pairs, node)
}

proof fn rows_have_the_links(
  neighbors: Rows,
  earlier: Rows,
  pairs: [Pair],
  ids: [Id],
  given: [Link],
) {
  require are_distinct(ids), earlier.count() == ids.size, has_both_ends(neighbors, earlier)
  require every row: Node, item: Node { earlier.of(row).has(item) == pairs.has(Pair { row, item }) }
  require every a: Id, b: Id { joins(pairs, ids, a, b) == are_linked(given, a, b) }

  claim has_just_the_links(neighbors, ids, given) and has_each_id_once(given, ids)

  prove every a in 0..ids.size, b in 0..ids.size {
    neighbors.of(a).has(Node(b)) == joins(pairs, ids, ids[a], ids[b])
  } by {
    prove neighbors.of(a).has(Node(b))
      == (pairs.has(Pair { row: Node(a), item: Node(b) })
        or pairs.has(Pair { row: Node(b), item: Node(a) }))
  }
}

proof fn shared_nodes_are_triangles(
  counts: [u32],
  neighbors: Rows,
  earlier: Rows,
  ids: [Id],
  given: [Link],
) {
  require has_just_the_links(neighbors, ids, given),
    has_both_ends(neighbors, earlier),
    counts.size == earlier.item_count()
  require every link in 0..counts.size {
    counts[link]
      == shared_count(neighbors.of(earlier.row_at(link)), neighbors.of(earlier.items[link]))
  }

  claim are_triangle_counts(counts, earlier, ids, given)

  prove every link in 0..counts.size {
    earlier.items[link] < ids.size
      and counts[link]
        == triangles_on(given, ids, ids[earlier.row_at(link)], ids[earlier.items[link]])
  } by {
    (a, b) = (earlier.row_at(link), earlier.items[link])
    prove earlier.of(a).has(b) and b < ids.size
    counting.count_by_node(neighbors.of(a), ids.size, node => neighbors.of(b).has(node))
    prove every end in 0..ids.size + 1 {
      triangles_on(given, ids[..end], ids[a], ids[b]) == range_list(0, end)
        .count(n => neighbors.of(a).has(Node(n)) and neighbors.of(b).has(Node(n)))
    }
  }
}

spec fn Network.link_at(self, number: Int) -> Link {
  require 0 <= number < @triangles.size

  (a, b) = (@ids[@earlier_rows.row_at(number)], @ids[@earlier_rows.items[number]])
  (min(a, b), max(a, b))
}

spec fn Network.is_numbered(self, link: Link, number: Int) -> Bool {
  require 0 <= number < @triangles.size

  (a, b) = link
  a < b and are_linked(@given, a, b) and @triangles[number] == triangles_on(@given, @ids, a, b)
}

// Each link has just one number.
proof fn Network.numbers_are_links(self) {
  claim every number in 0..@triangles.size { @is_numbered(@link_at(number), number) }
  claim every a: Id, b: Id {
    if a < b and are_linked(@given, a, b) {
      any number in 0..@triangles.size { @link_at(number) == (a, b) }
    }
  }

  claim every j in 0..@triangles.size {
    every i in 0..j { @link_at(i) != @link_at(j) }
  }

  earlier: Rows = @earlier_rows
  earlier.items_are_in_rows()
  prove every number in 0..@triangles.size { @is_numbered(@link_at(number), number) } by {
    (row, item) = (earlier.row_at(number), earlier.items[number])
    prove earlier.of(row).has(item) and @neighbors.of(row).has(item)
    rules.ends_can_swap(@given, @ids, @ids[row], @ids[item])
  }

  prove every a: Id, b: Id {
    if a < b and are_linked(@given, a, b) {
      any number in 0..@triangles.size { @link_at(number) == (a, b) }
    }
  } by {
    prove @ids.has(a) and @ids.has(b)
    (x, y) = (@ids.find(a) else 0, @ids.find(b) else 0)
    (row, item) = (Node(max(x, y)), Node(min(x, y)))
    prove @neighbors.of(row).has(item) and earlier.of(row).has(item)
    number = earlier.starts[row] + (earlier.of(row).find(item) else 0)
    prove number < @triangles.size and earlier.row_at(number) == row and @link_at(number) == (a, b)
  }

  prove every j in 0..@triangles.size {
    every i in 0..j { @link_at(i) != @link_at(j) }
  } by {
    prove earlier.row_at(i) != earlier.row_at(j) or earlier.items[i] < earlier.items[j]
  }
}

pub proof fn Network.row_has_linked_ids(self, node: Node) {
  require node < @ids.size

  claim every id: Id {
    are_linked(@given, @ids[node], id) == any other in @neighbors.of(node) { @ids[other] == id }
  }
}

// The triangles on the link between two nodes, or 0 if there's no such link.
spec fn Network.on(self, a: Int, b: Int) -> Int {
  if 0 <= a < @ids.size and 0 <= b < @ids.size {
    triangles_on(@given, @ids, @ids[a], @ids[b])
  } else {
    0
  }
}

// A row's counts are those of its links, and it lacks no earlier node that's in a triangle with it.
proof fn Network.row_adds_up(self, node: Int) {
  require 0 <= node < @ids.size

  claim every at, other in @earlier_rows.of(node) {
    @triangles[@first_links[node] + at] == @on(node, other)
  }

  claim every other in 0..node {
    @earlier_rows.of(node).has(Node(other)) or @on(node, other) == 0
  }

  claim @triangles[@first_links[node]..@first_links[node + 1]].sum()
    == sum_from(@given, @ids, @ids[node], @ids[..node])

  earlier: Rows = @earlier_rows
  (row, counts) = (earlier.of(node), @triangles[@first_links[node]..@first_links[node + 1]])
  earlier.items_are_in_rows()
  prove every at, other in row { counts[at] == @on(node, other) } by {
    prove earlier.row_at(@first_links[node] + at) == node
  }

  prove every other in 0..node { row.has(Node(other)) or @on(node, other) == 0 } by {
    prove row.has(Node(other)) == are_linked(@given, @ids[node], @ids[other])
  }

  @sum_by_node(node, row, counts, node)
}

proof fn Network.sum_by_node(self, node: Int, row: [Node], counts: [u32], end: Int) {
  require 0 <= end <= node < @ids.size, is_row(row, end), counts.size == row.size
  require every at, other in row { counts[at] == @on(node, other) }
  require every other in 0..end { row.has(Node(other)) or @on(node, other) == 0 }
  decreases end

  claim counts.sum() == sum_from(@given, @ids, @ids[node], @ids[..end])

  if end > 0 {
    size = if row.last() == Node(end - 1) { row.size - 1 } else { row.size }
    @sum_by_node(node, row[..size], counts[..size], end - 1)
  }
}

proof fn Network.rows_add_up(self, end: Int) {
  require 0 <= end <= @ids.size
  decreases end

  claim @triangles[..@first_links[end]].sum() == rules.sum_among(@given, @ids, @ids[..end])

  if end > 0 {
    @rows_add_up(end - 1)
    @row_adds_up(end - 1)
  }
}

// What the links in the rows before `end` add to a node's sum.
spec fn Network.added_to(self, node: Int, end: Int) -> Int {
  require 0 <= node < @ids.size, 0 <= end <= @ids.size

  if node < end { sum_from(@given, @ids, @ids[node], @ids[..end]) } else { 0 }
}

proof fn Network.one_more_row(self, end: Int) {
  require 0 <= end < @ids.size

  claim every node in 0..end {
    @added_to(node, end + 1) == @added_to(node, end) + @on(end, node)
  }

  claim @added_to(end, end + 1) == sum_from(@given, @ids, @ids[end], @ids[..end])

  prove every node in 0..end { @on(end, node) == @on(node, end) }

  prove @on(end, end) == 0
}

spec fn has_just_the_links(neighbors: Rows, ids: [Id], given: [Link]) -> Bool {
  neighbors.count() == ids.size and every a in 0..ids.size, b in 0..ids.size {
    neighbors.of(a).has(Node(b)) == are_linked(given, ids[a], ids[b])
  }
}

spec fn are_earlier_rows(earlier: Rows, neighbors: Rows) -> Bool {
  has_only_earlier(earlier)
    and has_both_ends(neighbors, earlier)
    and every node in 0..earlier.count() { earlier.of(node).is_prefix_of(neighbors.of(node)) }
}

spec fn are_triangle_counts(counts: [u32], earlier: Rows, ids: [Id], given: [Link]) -> Bool {
  counts.size == earlier.item_count()
    and earlier.count() == ids.size
    and every link in 0..counts.size {
      earlier.items[link] < ids.size
        and counts[link]
          == triangles_on(given, ids, ids[earlier.row_at(link)], ids[earlier.items[link]])
    }
}

// Says whether `by_id` has every node once, in ascending order of ID.
spec fn lists_in_order(by_id: [Node], ids: [Id]) -> Bool {
  by_id.size == ids.size
    and (every node in by_id { node < ids.size })
    and (every node in 0..ids.size {
      any each in by_id { each == node }
    })
    and every j in 0..by_id.size {
      every i in 0..j { ids[by_id[i]] < ids[by_id[j]] }
    }
}
