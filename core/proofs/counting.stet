// The terms and lemmas that show that each of a link's triangles is counted once.
part of counting

// Says whether each row has only earlier nodes.
pub spec fn has_only_earlier(earlier: Rows) -> Bool {
  every node in 0..earlier.count() {
    every other in earlier.of(node) { other < node }
  }
}

// Says whether hubs' bits have just their rows' nodes, and cover all earlier nodes.
spec fn are_hubs_of(hubs: Hubs, earlier: Rows) -> Bool {
  hubs.count() <= earlier.count() and every hub in 0..hubs.count() {
    are_bits_of(hubs.of(hub), earlier.of(hub)) and hub <= 32 * hubs.of(hub).size
  }
}

// How many of a row's nodes have `node` in their own rows.
spec fn tallied(earlier: Rows, middles: [Node], node: Node) -> Int {
  middles.count(middle => earlier.of(middle).has(node))
}

// How many of a link's triangles have its later end as their last node.
spec fn own_triangles(earlier: Rows, link: Int) -> Int {
  require 0 <= link < earlier.item_count()

  (row, other) = (earlier.of(earlier.row_at(link)), earlier.items[link])
  shared_count(row, earlier.of(other)) + tallied(earlier, row, other)
}

// Says whether a node is linked to both ends of a link, and comes after them.
spec fn closes(earlier: Rows, node: Int, link: Int) -> Bool {
  require 0 <= link < earlier.item_count()

  earlier.of(node).has(earlier.row_at(link)) and earlier.of(node).has(earlier.items[link])
}

// How many of the nodes first..end close a link, if that's found by credits.
spec fn credits_due(earlier: Rows, hub_count: Int, link: Int, first: Int, end: Int) -> Int {
  require 0 <= link < earlier.item_count()

  if earlier.row_at(link) < hub_count { return 0 }
  range_list(first, end).count(node => closes(earlier, node, link))
}

spec fn credited(credits: [Credit], link: Int) -> Int {
  credits.count(credit => has_lane(credit.links, link - credit.first))
}

// Counting the items that two lists share comes to the same from either side.
proof fn shared_either_way(a: [Node], b: [Node]) {
  require is_ascending(a), is_ascending(b)

  claim shared_count(a, b) == shared_count(b, a)

  count_by_node(a, 1 << 32, node => b.has(node))
  count_by_node(b, 1 << 32, node => a.has(node))
}

// A count over a row is a count over all the nodes.
pub proof fn count_by_node(row: [Node], node_count: Int, test: fn(Node) -> Bool) {
  require 0 <= node_count <= 1 << 32, is_row(row, node_count)
  decreases node_count

  claim row.count(test) == range_list(0, node_count).count(n => row.has(Node(n)) and test(Node(n)))

  if node_count > 0 {
    if row.size > 0 and row[row.size - 1] == node_count - 1 {
      count_by_node(row[..row.size - 1], node_count - 1, test)
    } else {
      count_by_node(row, node_count - 1, test)
    }
  }
}

spec fn has_one_more(paths: [u32], before: [u32], nodes: [Node]) -> Bool {
  paths.size == before.size and every node in 0..paths.size {
    paths[node] == before[node] + Int(nodes.any(each => each == node))
  }
}

// How many of a link's triangles have it as their third link.
spec fn closers(earlier: Rows, link: Int) -> Int {
  require 0 <= link < earlier.item_count()

  range_list(0, earlier.count()).count(node => closes(earlier, node, link))
}

// Says whether the links in the rows before `end` have all that those rows add to them.
spec fn is_counted_to(earlier: Rows, hub_count: Int, counts: [u32], end: Int) -> Bool {
  0 <= end <= earlier.count()
    and counts.size == earlier.items.size
    and every link in 0..earlier.starts[end] {
      counts[link] == own_triangles(earlier, link) + credits_due(earlier, hub_count, link, 0, end)
    }
}

proof fn credits_add_up(earlier: Rows, hub_count: Int, first: Int, middle: Int, end: Int) {
  require first <= middle <= end

  claim every link in 0..earlier.item_count() {
    credits_due(earlier, hub_count, link, first, end)
      == credits_due(earlier, hub_count, link, first, middle)
        + credits_due(earlier, hub_count, link, middle, end)
  }
}

// This is why a batch can overwrite its counts.
proof fn later_links_have_no_credits(earlier: Rows, hub_count: Int, end: Int) {
  require has_only_earlier(earlier), 0 <= end <= earlier.count()

  claim every link in earlier.starts[end]..earlier.item_count() {
    credits_due(earlier, hub_count, link, 0, end) == 0
  }

  earlier.items_are_in_rows()
}

// A node's neighbors are its earlier ones, and then those whose rows have it.
proof fn later_neighbors_follow(earlier: Rows, neighbors: Rows, node: Node) {
  require has_only_earlier(earlier), has_both_ends(neighbors, earlier)

  claim earlier.of(node).size <= neighbors.of(node).size
  claim every other: Node {
    neighbors.of(node)[earlier.of(node).size..].has(other) == earlier.of(other).has(node)
  }

  row = neighbors.of(node)
  cut = row.find_where(other => other > node) else row.size
  same_members_sorted(row[..cut], earlier.of(node), (a, b) => a < b)
}

proof fn later_neighbors_close(earlier: Rows, neighbors: Rows, link: Int) {
  require has_only_earlier(earlier),
    has_both_ends(neighbors, earlier),
    0 <= link < earlier.item_count()

  spec node = earlier.row_at(link)
  claim earlier.of(node).size <= neighbors.of(node).size
  claim tallied(earlier, neighbors.of(node)[earlier.of(node).size..], earlier.items[link])
    == closers(earlier, link)

  other = earlier.items[link]
  later_neighbors_follow(earlier, neighbors, node)
  count_by_node(
    neighbors.of(node)[earlier.of(node).size..],
    earlier.count(),
    middle => earlier.of(middle).has(other),
  )
}

// A triangle's third node is before both ends of a link, between them, or after both.
proof fn each_triangle_is_of_one_kind(earlier: Rows, neighbors: Rows, link: Int) {
  require has_only_earlier(earlier),
    has_both_ends(neighbors, earlier),
    0 <= link < earlier.item_count()

  claim own_triangles(earlier, link) + closers(earlier, link)
    == shared_count(neighbors.of(earlier.row_at(link)), neighbors.of(earlier.items[link]))

  (a, b) = (earlier.row_at(link), earlier.items[link])
  earlier.items_are_in_rows()
  prove earlier.of(a).has(b) and b < a
  count_by_node(earlier.of(a), earlier.count(), node => earlier.of(b).has(node))
  count_by_node(earlier.of(a), earlier.count(), node => earlier.of(node).has(b))
  count_by_node(neighbors.of(a), earlier.count(), node => neighbors.of(b).has(node))
  prove every end in 0..earlier.count() + 1 {
    range_list(0, end).count(n => neighbors.of(a).has(Node(n)) and neighbors.of(b).has(Node(n)))
      == range_list(0, end).count(n => earlier.of(a).has(Node(n)) and earlier.of(b).has(Node(n)))
        + range_list(0, end).count(n => earlier.of(a).has(Node(n)) and earlier.of(n).has(b))
        + range_list(0, end).count(n => closes(earlier, n, link))
  }
}
