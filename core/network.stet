// Turns a caller's links into sorted neighbor lists.
part proofs/network

import parallel
import ./counting { has_both_ends, has_only_earlier }
import ./drafting { Draft, are_distinct, joins, names }
import ./grouping { Grouped, Pair, items_of, renumbered }
import ./intersect { Node, each_shared, is_ascending, shared_count }
import ./rules { Id, Link, are_linked, has_each_id_once, is_an_end, sum_from, triangles_on }
import ./rows { Rows, is_row }

// With this many links, the number of each node and of each link still fits in 32 bits.
pub const max_links = (1 << 31) - 1

// Nodes are numbered from the best connected down, and by ID among equals. So the numbers don't
// depend on the order of the input, and no node has more than sqrt(2 * links) earlier neighbors.
pub type Network {
  pub readonly ids: List<Id>,
  pub readonly by_id: List<Node>,  // All nodes, in the order of their IDs.
  pub readonly neighbors: Rows,

  // Links are numbered in the order of their later ends, and then of their earlier ones. This has
  // the first number for each later end, and then how many links there are.
  pub readonly first_links: List<u32>,

  // How many triangles each link is in. All the other counts, and peeling, start from these.
  pub readonly triangles: List<u32>,

  pub readonly given: ProofOnly<List<Link>>,
  // The start of each row of `neighbors`. A link's number is its position here.
  earlier_rows: ProofOnly<Rows>,
}
  where by_id.size == ids.size,
    neighbors.starts.size == ids.size + 1,
    first_links.size == ids.size + 1,
    first_links[ids.size] == triangles.size,
    by_id.all(node => node < ids.size),
    every node in 0..ids.size {
      first_links[node] <= first_links[node + 1] <= triangles.size
        and first_links[node + 1] - first_links[node]
          <= neighbors.starts[node + 1] - neighbors.starts[node]
    }
  claim lists_in_order(@by_id, @ids) and has_each_id_once(@given, @ids)
  claim has_just_the_links(@neighbors, @ids, @given)
  claim are_earlier_rows(@earlier_rows, @neighbors) and @first_links == @earlier_rows.starts
  claim are_triangle_counts(@triangles, @earlier_rows, @ids, @given)

pub fn Network.new(links: [Link]) -> Network {
  require links.size <= max_links

  claim result.given == links

  Adjacency { ids, by_id, neighbors, earlier } = Adjacency(links)
  triangles = counting.per_link(earlier, neighbors)
  proof shared_nodes_are_triangles(triangles, neighbors, earlier, ids, links)
  spec kept = earlier
  Network {
    ids,
    by_id,
    neighbors,
    first_links: earlier.starts,
    triangles,
    given: proof_only(links),
    earlier_rows: proof_only(kept),
  }
}

// A Network before its triangles are counted. `earlier` has the start of each row of `neighbors`.
pub data Adjacency { ids: List<Id>, by_id: List<Node>, neighbors: Rows, earlier: Rows }

pub fn Adjacency.new(links: [Link]) -> Adjacency {
  require links.size <= max_links

  claim lists_in_order(result.by_id, result.ids) and has_each_id_once(links, result.ids)
  claim has_just_the_links(result.neighbors, result.ids, links)
  claim are_earlier_rows(result.earlier, result.neighbors)
  claim every id in result.ids { is_an_end(links, id) }

  var draft = Draft(links)
  var pairs = take draft.pairs
  Numbering { ids, degrees, by_id, .. } = renumber(take draft.ids, edit pairs)
  spec cleaned = pairs
  earlier = earlier_rows(ids.size, edit pairs)
  neighbors = at_both_ends(earlier, degrees, take pairs)
  proof rows_have_the_links(neighbors, earlier, cleaned, ids, links)
  Adjacency { ids, by_id, neighbors, earlier }
}

// Nodes can't be put in order until their duplicate links are gone, which is why they have draft
// numbers first. This leaves each link in `pairs` once, with the final numbers.
fn renumber(take draft_ids: List<Id>, edit pairs: List<Pair>) -> Numbering {
  proved require are_distinct(draft_ids)

  claim lists_in_order(result.by_id, result.ids) and result.degrees.size == result.ids.size
  claim every id in result.ids {
    any other: Id { joins(old pairs, old draft_ids, id, other) }
  }

  claim every pair in pairs { pair.item < pair.row < result.ids.size }
  claim every a: Id, b: Id {
    joins(pairs, result.ids, a, b) == (a != b and joins(old pairs, old draft_ids, a, b))
  }

  distinct = Grouped(draft_ids.size, edit pairs, :sorted_distinct)
  prove every row: Node, item: Node {
    distinct.of(row).has(item) == (item != row and (old pairs).has(Pair { row, item }))
  }

  numbering = number(draft_ids, distinct.degrees(draft_ids.size))
  prove every row: Node {
    every item in distinct.of(row) {
      row < draft_ids.size
        and item < draft_ids.size
        and draft_ids[row] != draft_ids[item]
        and names(
          numbering.ids,
          renumbered(row, item, numbering.final),
          draft_ids[row],
          draft_ids[item],
        )
    }
  }

  prove every node in 0..draft_ids.size {
    if distinct.is_paired(node) {
      any other: Id { joins(old pairs, draft_ids, draft_ids[node], other) }
    }
  } by {
    prove every row: Node {
      every item in distinct.of(row) {
        joins(old pairs, draft_ids, draft_ids[row], draft_ids[item])
          and joins(old pairs, draft_ids, draft_ids[item], draft_ids[row])
      }
    }
  }

  distinct.renumber_into(edit pairs, numbering.final)

  // No link is lost. Without this step, that takes the prover's longer search.
  prove every a: Id, b: Id {
    if a != b and joins(old pairs, draft_ids, a, b) { joins(pairs, numbering.ids, a, b) }
  } by {
    if (old pairs).find_where(pair => names(draft_ids, pair, a, b)) is some(at) {
      pair = (old pairs)[at]
      prove distinct.of(pair.row).has(pair.item)
      prove pairs.has(renumbered(pair.row, pair.item, numbering.final))
      prove names(numbering.ids, renumbered(pair.row, pair.item, numbering.final), a, b)
    }
  }

  numbering
}

// `final` has the number of each draft number's node. The other lists are as in a Network.
type Numbering { ids: List<Id>, degrees: List<u32>, by_id: List<Node>, final: List<Node> }

fn number(draft_ids: [Id], draft_degrees: [u32]) -> Numbering {
  require draft_degrees.size == draft_ids.size
  proved require are_distinct(draft_ids)

  claim result.final.size == draft_ids.size and result.degrees.size == result.ids.size
  claim every draft in 0..draft_ids.size {
    if draft_degrees[draft] > 0 { result.ids.get(result.final[draft]) == draft_ids[draft] }
  }

  claim lists_in_order(result.by_id, result.ids)
  claim every id in result.ids {
    any draft in 0..draft_ids.size { draft_degrees[draft] > 0 and draft_ids[draft] == id }
  }

  linked = linked_by_id(draft_ids, draft_degrees)
  var next = first_numbers(linked)
  var numbering = Numbering {
    ids: List.filled(linked.size, 0),
    degrees: List.filled(linked.size, 0),
    by_id: List.filled(linked.size, 0),
    final: List.filled(draft_ids.size, 0),
  }

  proof numbers_differ(linked)
  for at, (id, draft_node, degree) in linked {
    invariant every d in 1..next.size {
      next[d] == more_linked(linked, d) + as_linked(linked[..at], d)
    }

    invariant every i in 0..at {
      numbering.by_id[i] == number_at(linked, i)
        and numbering.ids[number_at(linked, i)] == linked[i].0
        and numbering.final[linked[i].1] == number_at(linked, i)
    }

    if linked.get(at + 24) is some((_, soon, _)) { numbering.final.prefetch(soon) }
    node = replace(edit next[degree], next[degree] + 1)
    numbering.ids[node] = id
    numbering.degrees[node] = degree
    numbering.by_id[at] = node
    numbering.final[draft_node] = node
  }

  proof pigeonhole_in_range(numbering.by_id, node => Int(node), 0, linked.size)
  numbering
}

// An ID, with its draft number and its degree.
type Linked = (Id, Node, u32)

// Returns the IDs that have links, in ascending order.
fn linked_by_id(draft_ids: [Id], draft_degrees: [u32]) -> List<Linked> {
  require draft_degrees.size == draft_ids.size
  proved require are_distinct(draft_ids)

  claim every (id, draft, degree) in result {
    degree > 0 and draft_ids.get(draft) == id and draft_degrees[draft] == degree
  }

  claim every draft in 0..draft_ids.size {
    draft_degrees[draft] == 0 or any it in result { it.1 == draft }
  }

  claim every j in 0..result.size {
    every i in 0..j { result[i].0 < result[j].0 }
  }

  var linked = List<Linked>()
  for node, degree in draft_degrees {
    invariant every it in linked { it.2 > 0 and it.1 < node and draft_ids[it.1] == it.0 }
    invariant every draft in 0..node {
      draft_degrees[draft] == 0 or any it in linked { it.1 == draft }
    }

    invariant linked.all_distinct(it => it.0)

    if degree > 0 { linked.push((draft_ids[node], Node(node), degree)) }
  }

  if not linked.is_sorted_by(((id, _, _)) => id) { parallel.sort_by_int(edit linked, it => it.0) }
  linked
}

// Begins a counting sort by degree. Returns the number of the first node that has each.
fn first_numbers(linked: [Linked]) -> List<Node> {
  claim every degree in 0..result.size { result[degree] == more_linked(linked, degree) }

  var greatest: u32 = 0
  for (_, _, degree) in linked { greatest = max(greatest, degree) }

  var first = List<Node>.filled(Int(greatest) + 1, 0)
  for at, (_, _, degree) in linked {
    invariant first.size == Int(greatest) + 1
      and every d in 0..first.size { first[d] == as_linked(linked[..at], d + 1) }

    first[degree - 1] += 1
  }

  prove more_linked(linked, greatest) == 0
  for degree in reverse 1..first.size {
    invariant first.size == Int(greatest) + 1 and every d in 0..first.size {
      first[d] == if d >= degree - 1 { more_linked(linked, d) } else { as_linked(linked, d + 1) }
    }

    first[degree - 1] += first[degree]
  }

  first
}

fn earlier_rows(node_count: Size, edit pairs: [Pair]) -> Rows {
  proved require every pair in pairs { pair.item < pair.row < node_count }

  claim result.count() == node_count
  claim every row: Node, item: Node {
    result.of(row).has(item) == (old pairs).has(Pair { row, item })
  }

  grouped = Grouped(node_count, edit pairs, :sorted_distinct)
  prove every row: Node, item: Node {
    grouped.of(row).has(item) == (old pairs).has(Pair { row, item })
  } by {
    grouping.items_are_of_pairs(old pairs, row, item)
  }

  prove every row: Node { is_row(grouped.of(row), node_count) }
  Rows.empty(node_count).extended(grouped, node => grouped.row(node).size)
}

// Lists each link at both its ends. `pairs` is scratch space, with an item for each link.
fn at_both_ends(earlier: Rows, degrees: [u32], take pairs: List<Pair>) -> Rows {
  require pairs.size == earlier.item_count(), degrees.size == earlier.count()
  proved require has_only_earlier(earlier)

  claim has_both_ends(result, earlier)
  claim every node in 0..earlier.count() { earlier.of(node).is_prefix_of(result.of(node)) }

  turn_round(earlier, edit pairs)
  spec turned = pairs
  later = Grouped(degrees.size, edit pairs, :as_given)
  pairs = []
  prove every node: Node {
    is_ascending(later.of(node))
      and every other: Node { later.of(node).has(other) == earlier.of(other).has(node) }
  } by {
    turned_pairs_give_later_rows(earlier, turned, node)
  }

  prove every node: Node { is_row(earlier.of(node) + later.of(node), degrees.size) }
  earlier.extended(later, node => degrees[node])
}

// Writes each link as a pair whose row is its earlier end.
fn turn_round(earlier: Rows, edit pairs: [Pair]) {
  require pairs.size == earlier.item_count()

  claim every link in 0..pairs.size { pairs[link] == turned(earlier, link) }

  batches = rows.batches(earlier.starts, rows.items_per_copy)
  parallel.parts(edit pairs, batches.map(node => Int(earlier.starts[node])), (k, edit own) => {
    turn_rows(earlier, batches[k], batches[k + 1], edit own)
  })
}

fn turn_rows(earlier: Rows, first: Size, end: Size, edit pairs: [Pair]) {
  require first <= end <= earlier.count(), pairs.size == earlier.starts[end] - earlier.starts[first]

  claim every at in 0..pairs.size { pairs[at] == turned(earlier, earlier.starts[first] + at) }

  proof earlier.starts_rise()
  offset = Int(earlier.starts[first])
  for node in first..end {
    for link in earlier.starts[node]..earlier.starts[node + 1] {
      pairs[link - offset] = Pair { row: earlier.items[link], item: Node(node) }
    }
  }
}

pub fn Network.node(self, id: Id) -> Node? {
  claim if result is some(found) { @ids.get(found) == id } else { not @ids.has(id) }

  node = try @by_id.get(@by_id.partition_point(each => @ids[each] < id))
  if @ids[node] == id { node } else { none }
}

pub fn Network.link_count(self) -> Size { @triangles.size }

pub fn Network.has_link(self, a: Id, b: Id) -> Bool {
  claim result == are_linked(@given, a, b)

  (some(first), some(second)) = (@node(a), @node(b)) else return false
  @neighbors.has(max(first, second), min(first, second))
}

// Returns the neighbors that have smaller numbers.
pub inline fn Network.earlier(self, node: Size) -> [Node] {
  claim result == @earlier_rows.of(node)

  @neighbors.items[@neighbors.starts[node]..][..@first_links[node + 1] - @first_links[node]]
}

// Returns the number of the link between two nodes, if there is one.
pub inline fn Network.link_number(self, a: Node, b: Node) -> Size? {
  (row, earlier_end) = (@earlier(max(a, b)), min(a, b))
  at = row.partition_point(node => node < earlier_end)
  if row.get(at) == earlier_end { @first_links[max(a, b)] + at } else { none }
}

// Returns the number of each link from each node in turn to its later neighbors.
pub fn Network.later_links(self) -> List<u32> {
  starts = List.filled_by(@ids.size + 1, node => u32(@later_start(node)))
  var links = List<u32>.filled(@link_count(), 0)

  // Each part needs a place in every row, so there are only a few.
  parts = rows.batches(starts, max(links.size.ceil_div(4), 1 << 10))
  parallel.parts(edit links, parts.map(node => Int(starts[node])), (k, edit own) => {
    var next = List.filled_by(@ids.size, node => {
      skipped = if node < parts[k] or k == 0 {
        0
      } else {
        @earlier(node).partition_point(it => it < parts[k])
      }

      u32(@first_links[node] + skipped)
    })

    var done: Size = 0
    for node in parts[k]..parts[k + 1] {
      for at in Int(@neighbors.starts[node]) + @earlier(node).size..@neighbors.starts[node + 1] {
        if @neighbors.items.get(at + 48) is some(soon) { next.prefetch(soon) }
        edit link = next[@neighbors.items[at]]
        own[done] = link
        link += 1
        done += 1
      }
    }
  })

  links
}

// Returns where a node's links start in `later_links`.
pub inline fn Network.later_start(self, node: Size) -> Size {
  @neighbors.starts[node] - @first_links[node]
}

// Returns two nodes as callers see a link, with the smaller ID first.
pub fn Network.link(self, a: Node, b: Node) -> Link {
  (min(@ids[a], @ids[b]), max(@ids[a], @ids[b]))
}

// Returns every link, in the order of their numbers.
pub fn Network.links(self) -> List<Link> {
  claim result.size == @link_count()
  claim every number, (a, b) in result {
    a < b and are_linked(@given, a, b) and @triangles[number] == triangles_on(@given, @ids, a, b)
  }

  claim every a: Id, b: Id {
    if a < b and are_linked(@given, a, b) { result.has((a, b)) }
  }

  claim result.all_distinct(link => link)

  proof @earlier_rows.items_are_in_rows()
  var links = List<Link>()
  links.reserve(@link_count())
  for node in 0..@ids.size {
    invariant links.size == @first_links[node]
      and every i in 0..links.size { links[i] == @link_at(i) }

    for at, neighbor in @earlier(node) {
      invariant links.size == @first_links[node] + at
        and every i in 0..links.size { links[i] == @link_at(i) }

      links.push(@link(Node(node), neighbor))
    }
  }

  proof @numbers_are_links()

  links
}

// Returns the neighbors that two nodes share, in the order of their numbers.
pub simd fn Network.mutual(self, a: Node, b: Node) -> List<Node> {
  claim result == @neighbors.of(a).filter(node => @neighbors.of(b).has(node))

  var shared = List<Node>()
  ours = @neighbors.run(a)
  each_shared(ours, @neighbors.run(b), (_done, at) => {
    invariant shared == @neighbors.of(a)[.._done].filter(node => @neighbors.of(b).has(node))

    proof intersect.none_is_added(ours.items(), @neighbors.of(b), _done, at)
    shared.push(ours.padded[at])
  })

  shared
}

const links_per_sum = 1 << 16

// Each triangle is on three links.
pub fn Network.triangle_count(self) -> Int {
  claim result == rules.triangle_count(@given, @ids)

  batches = rows.batches(@first_links, links_per_sum)
  sums = parallel.filled_by(
    batches.size - 1,
    k => sum_of(@triangles[@first_links[batches[k]]..@first_links[batches[k + 1]]]),
  )
  prove every k in 0..batches.size {
    sums[..k].sum() == @triangles[..@first_links[batches[k]]].sum()
  }

  proof @rows_add_up(@ids.size)
  proof rules.each_is_on_three_links(@given, @ids)
  sums.sum() / 3
}

fn sum_of(counts: [u32]) -> Int {
  claim result == counts.sum()

  counts.sum(count => Int(count))
}

// Returns how many triangles each node is in, by the node's number.
pub fn Network.triangles_per_node(self) -> List<Int> {
  claim result.size == @ids.size
  claim every node, id in @ids { result[node] == rules.triangles_at(@given, @ids, id) }

  // Each part needs a sum for every node, so there are only a few.
  batches = rows.batches(@first_links, max(@link_count().ceil_div(4), links_per_sum))
  var parts =
    parallel.filled_by(batches.size - 1, k => @sums_at_both_ends(batches[k], batches[k + 1]))
  var sums = parts.pop() else return []
  for k, more in reverse parts {
    invariant sums.size == @ids.size and every i in 0..sums.size {
      sums[i] == @added_to(i, @ids.size) - @added_to(i, batches[k])
    }

    for node, sum in more { sums[node] += sum }
  }

  // Each of a node's triangles is on two of its links.
  prove every node, id in @ids { sums[node] == 2 * rules.triangles_at(@given, @ids, id) } by {
    rules.each_is_on_two_of_a_nodes_links(@given, @ids, id)
  }

  for edit sum in sums { sum /= 2 }
  sums
}

// Adds the triangles on each link of rows first..end to a sum for each of its nodes.
fn Network.sums_at_both_ends(self, first: Size, end: Size) -> List<Int> {
  require first <= end <= @ids.size

  claim result.size == @ids.size
    and every i in 0..result.size { result[i] == @added_to(i, end) - @added_to(i, first) }

  var sums = List.filled(@ids.size, 0)
  for node in first..end {
    invariant sums.size == @ids.size
      and every i in 0..sums.size { sums[i] == @added_to(i, node) - @added_to(i, first) }

    if node + 3 < end {
      for neighbor in @earlier(node + 3) { sums.prefetch(neighbor) }
    }

    proof @row_adds_up(node)
    proof @one_more_row(node)
    spec before = sums
    (row, counts) = (@earlier(node), @triangles[@first_links[node]..])
    var sum = 0
    for at, neighbor in row {
      invariant sums.size == @ids.size and sum == counts[..at].sum()
      invariant every i in 0..sums.size {
        sums[i] == before[i] + if row[..at].has(Node(i)) { @on(node, i) } else { 0 }
      }

      sum += counts[at]
      sums[neighbor] += counts[at]
    }

    sums[node] += sum
  }

  sums
}
