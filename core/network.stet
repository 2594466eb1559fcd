// Turns a caller's links into sorted neighbor lists.
import parallel
import ./counting
import ./drafting { Draft }
import ./grouping { Grouped, Pair, at_larger_end }
import ./intersect { Node, each_shared }
import ./rows { Rows }

pub type Id = Int
pub type Link = (Id, Id)

// With this many links, the number of each node and of each link still fits in 32 bits.
pub const max_links = (1 << 31) - 1

// Nodes are numbered from the best connected down, and by ID among equals. So the numbers don't
// depend on the order of the input, and no node has more than sqrt(2 * links) earlier neighbors.
pub type Network {
  pub readonly ids: List<Id>,
  pub readonly by_id: List<Node>,  // All nodes, in the order of their IDs.
  pub readonly neighbors: Rows,

  // Links are numbered in the order of their later ends, and then of their earlier ones. This has
  // the first number for each later end, and then how many links there are.
  pub readonly first_links: List<u32>,

  // How many triangles each link is in. All the other counts, and peeling, start from these.
  pub readonly triangles: List<u32>,
}

pub fn Network.new(links: [Link]) -> Network {
  require links.size <= max_links

  var draft = Draft(links)
  Numbering { ids, degrees, by_id, .. } = renumber(take draft.ids, edit draft.pairs)
  earlier = earlier_rows(ids.size, edit draft.pairs)
  neighbors = at_both_ends(earlier, degrees, take draft.pairs)
  triangles = counting.per_link(earlier, neighbors)
  Network { ids, by_id, neighbors, first_links: earlier.starts, triangles }
}

// Nodes can't be put in order until their duplicate links are gone, which is why they have draft
// numbers first. This leaves each link in `pairs` once, with the final numbers.
fn renumber(take draft_ids: List<Id>, edit pairs: List<Pair>) -> Numbering {
  distinct = Grouped(draft_ids.size, edit pairs, :sorted_distinct)
  numbering = number(draft_ids, distinct.degrees(draft_ids.size))
  final = numbering.final[..]
  distinct.map_into(edit pairs, pair => at_larger_end(final[pair.row], final[pair.item]))
  numbering
}

// `final` has the number of each draft number's node. The other lists are as in a Network.
type Numbering { ids: List<Id>, degrees: List<u32>, by_id: List<Node>, final: List<Node> }

fn number(draft_ids: [Id], draft_degrees: [u32]) -> Numbering {
  var linked = List<(Id, Node, u32)>(), greatest_degree: u32 = 0
  for node, degree in draft_degrees {
    if degree > 0 { linked.push((draft_ids[node], Node(node), degree)) }
    greatest_degree = max(greatest_degree, degree)
  }

  if not linked.is_sorted_by(((id, _, _)) => id) { parallel.sort_by_int(edit linked, it => it.0) }

  // This is a counting sort by degree. `next` has the next number for a node of each.
  var next = List<Node>.filled(Int(greatest_degree) + 1, 0)
  for (_, _, degree) in linked { next[degree - 1] += 1 }
  for degree in reverse 1..next.size { next[degree - 1] += next[degree] }

  var numbering = Numbering {
    ids: List.filled(linked.size, 0),
    degrees: List.filled(linked.size, 0),
    by_id: List.filled(linked.size, 0),
    final: List.filled(draft_ids.size, 0),
  }

  for at, (id, draft_node, degree) in linked {
    if linked.get(at + 24) is some((_, soon, _)) { numbering.final.prefetch(soon) }
    node = replace(edit next[degree], next[degree] + 1)
    numbering.ids[node] = id
    numbering.degrees[node] = degree
    numbering.by_id[at] = node
    numbering.final[draft_node] = node
  }

  numbering
}

fn earlier_rows(node_count: Size, edit pairs: [Pair]) -> Rows {
  grouped = Grouped(node_count, edit pairs, :sorted_distinct)
  Rows.build(
    node_count,
    node => grouped.row(node).size,
    (node, edit row) => { row.copy_from(grouped.row(node)) },
  )
}

// Lists each link at both its ends. `pairs` is scratch space, with room for each link.
fn at_both_ends(earlier: Rows, degrees: [u32], take pairs: List<Pair>) -> Rows {
  rows.each_row(earlier.starts, edit pairs, (node, edit turned) => {
    for at, neighbor in earlier.row(node) { turned[at] = Pair { row: neighbor, item: node } }
  })

  later = Grouped(degrees.size, edit pairs, :as_given)
  pairs = []
  Rows.build(
    degrees.size,
    node => degrees[node],
    (node, edit row) => {
      row[..earlier.size_of(node)].copy_from(earlier.row(node))
      row[earlier.size_of(node)..].copy_from(later.row(node))
    },
  )
}

pub fn Network.node(self, id: Id) -> Node? {
  node = try @by_id.get(@by_id.partition_point(each => @ids[each] < id))
  if @ids[node] == id { node } else { none }
}

pub fn Network.link_count(self) -> Size { @triangles.size }

pub fn Network.has_link(self, a: Id, b: Id) -> Bool {
  (some(first), some(second)) = (@node(a), @node(b)) else return false
  @neighbors.has(max(first, second), min(first, second))
}

// Returns the neighbors that have smaller numbers.
pub inline fn Network.earlier(self, node: Size) -> [Node] {
  @neighbors.items[@neighbors.starts[node]..][..@first_links[node + 1] - @first_links[node]]
}

// Returns the number of each link from each node in turn to its later neighbors.
pub fn Network.later_links(self) -> List<u32> {
  starts = List.filled_by(@ids.size + 1, node => u32(@later_start(node)))
  var links = List<u32>.filled(@link_count(), 0)

  // Each part needs a place in every row, so there are only a few.
  parts = rows.batches(starts, max(links.size.ceil_div(4), 1 << 10))
  parallel.parts(edit links, parts.map(node => Int(starts[node])), (k, edit own) => {
    var next = List.filled_by(@ids.size, node => {
      skipped = if node < parts[k] or k == 0 {
        0
      } else {
        @earlier(node).partition_point(it => it < parts[k])
      }

      u32(@first_links[node] + skipped)
    })

    var done: Size = 0
    for node in parts[k]..parts[k + 1] {
      for at in Int(@neighbors.starts[node]) + @earlier(node).size..@neighbors.starts[node + 1] {
        if @neighbors.items.get(at + 48) is some(soon) { next.prefetch(soon) }
        edit link = next[@neighbors.items[at]]
        own[done] = link
        link += 1
        done += 1
      }
    }
  })

  links
}

// Returns where a node's links start in `later_links`.
pub inline fn Network.later_start(self, node: Size) -> Size {
  @neighbors.starts[node] - @first_links[node]
}

// Returns two nodes as callers see a link, with the smaller ID first.
pub fn Network.link(self, a: Node, b: Node) -> Link {
  (min(@ids[a], @ids[b]), max(@ids[a], @ids[b]))
}

// Returns every link, in the order of their numbers.
pub fn Network.links(self) -> List<Link> {
  var links = List<Link>()
  links.reserve(@link_count())
  for node in 0..@ids.size {
    for neighbor in @earlier(node) { links.push(@link(Node(node), neighbor)) }
  }

  links
}

// Returns the neighbors that two nodes share, in the order of their numbers.
pub simd fn Network.mutual(self, a: Node, b: Node) -> List<Node> {
  claim result == @neighbors.of(a).filter(node => @neighbors.of(b).has(node))

  var shared = List<Node>()
  ours = @neighbors.run(a)
  each_shared(ours, @neighbors.run(b), (_done, at) => {
    invariant shared == @neighbors.of(a)[.._done].filter(node => @neighbors.of(b).has(node))

    proof intersect.none_is_added(ours.items(), @neighbors.of(b), _done, at)
    shared.push(ours.padded[at])
  })

  shared
}

// Each triangle is on three links.
pub fn Network.triangle_count(self) -> Int {
  parallel.reduce(@triangles, 0, (sum, count) => sum + count, (a, b) => a + b) / 3
}

// Returns how many triangles each node is in, by the node's number.
pub fn Network.triangles_per_node(self) -> List<Int> {
  batches = rows.batches(@first_links, 1 << 16)

  // Each part needs a sum for every node, so there are only a few.
  var sums = parallel.fold(
    batches.size - 1,
    4,
    List.filled(@ids.size, 0),
    (edit sums, k) => @add_to_both_ends(batches[k], batches[k + 1], edit sums),
    (edit sums, take more) => {
      for node, sum in more { sums[node] += sum }
    },
  )

  // Each of a node's triangles is on two of its links.
  for edit sum in sums { sum /= 2 }
  sums
}

// Adds the triangles on each link of rows first..end to the sums of its nodes.
fn Network.add_to_both_ends(self, first: Size, end: Size, edit sums: [Int]) {
  for node in first..end {
    if node + 3 < end {
      for neighbor in @earlier(node + 3) { sums.prefetch(neighbor) }
    }

    counts = @triangles[@first_links[node]..]
    var sum = 0
    for at, neighbor in @earlier(node) {
      sum += counts[at]
      sums[neighbor] += counts[at]
    }

    sums[node] += sum
  }
}
