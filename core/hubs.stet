// The rows of the best-connected nodes, as bits. A short list is intersected with a hub's long one
// by looking each item up here, which takes no time in the hub's degree.
import parallel
import ./blocks { Block, Lanes, block_size, has_lane }
import ./intersect { Node, Run, is_ascending }
import ./labels { Labels }
import ./rows { Rows }

pub type Word = u32

pub type Hubs { starts: List<Size>, words: List<Word> }
  where 0 < starts.size < 1 << 32,
    every hub in 0..starts.size - 1 { starts[hub] <= starts[hub + 1] <= words.size }

pub spec fn has_node(words: [Word], node: Int) -> Bool {
  0 <= node < 32 * words.size and has_bit32(words[node / 32], node % 32)
}

// Says whether the words have just a row's nodes, as far as they go.
pub spec fn are_bits_of(words: [Word], row: [Node]) -> Bool {
  every node in 0..32 * words.size { has_node(words, node) == row.any(item => item == node) }
}

// What `words_of` returns, for claims.
pub spec fn Hubs.of(self, hub: Int) -> [Word] {
  if 0 <= hub < @starts.size - 1 and @starts[hub] <= @starts[hub + 1] <= @words.size {
    @words[@starts[hub]..@starts[hub + 1]]
  } else {
    []
  }
}

// A hub's bits cover at least this many nodes for each of its links, and so take about as much
// space as its row.
pub const nodes_per_link = 16

// Returns how many of the first nodes have enough links for their bits to cover all earlier nodes.
pub fn hub_count(neighbors: Rows) -> Size {
  claim result <= neighbors.count()

  var count: Size = 0
  while count < neighbors.count() and count < nodes_per_link * neighbors.size_of(count) {
    count += 1
  }

  count
}

// Indexes the first `count` rows. Each gets bits for at least the nodes below its `width`.
pub fn Hubs.new(rows: Rows, count: Size, width: fn(Node) -> Size) -> Hubs {
  require count <= rows.count()

  claim result.count() == count
  claim every hub in 0..count { are_bits_of(result.of(hub), rows.of(hub)) }
  claim every hub in 0..count {
    if width(Node(hub)) returns least { 32 * result.of(hub).size >= least }
  }

  var starts: List<Size> = [0]
  for hub in 0..count {
    invariant every k in 0..hub {
      if width(Node(k)) returns least { 32 * (starts[k + 1] - starts[k]) >= least }
    }

    invariant every j in 0..hub + 1 {
      every i in 0..j + 1 { starts[i] <= starts[j] }
    }

    starts.push(starts[hub] + width(Node(hub)).ceil_div(32))
  }

  var words = List<Word>.filled(starts[count], 0)
  parallel.parts(edit words, starts, (hub, edit own) => {
    invariant words.size == starts[count]
    invariant every k in 0..hub { are_bits_of(words[starts[k]..starts[k + 1]], rows.of(k)) }

    fill(edit own, rows.row(hub))
  })

  Hubs { starts, words }
}

fn fill(edit words: [Word], row: [Node]) {
  proved require is_ascending(row), every word in words { word == 0 }

  claim are_bits_of(words, row)

  for item in row {
    if item / 32 >= words.size { break }
    words[item / 32] |= Word(1) << (item % 32)
  }
}

pub inline fn Hubs.count(self) -> Size { @starts.size - 1 }

pub inline fn Hubs.words_of(self, hub: Node) -> [Word] {
  claim result == @of(hub)

  @words[@starts[hub]..@starts[hub + 1]]
}

// Returns the lanes whose nodes a hub has. The answer is junk for a node that its words don't
// cover.
pub inline fn look_up(words: [Word], nodes: Block) -> Lanes {
  claim every k in 0..block_size {
    if nodes[k] < 32 * words.size { has_lane(result, k) == has_node(words, nodes[k]) }
  }

  found = gather(words, nodes)
  blocks.lanes_where(k => (found[k] >> (nodes[k] & 31)) & 1 != 0)
}

// Returns how many of a row's first nodes a hub's words cover.
pub inline fn count_covered(words: [Word], row: Run) -> Size {
  claim result <= row.size

  nodes = row.padded[..row.size]
  if nodes.last() is some(last) and last / 32 < words.size { return nodes.size }
  nodes.partition_point(node => node / 32 < words.size)
}

// Returns the word for each node. A list's padding may be out of range, and gets the last word.
inline fn gather(words: [u32], nodes: Block) -> Block {
  require 0 < words.size <= 1 << 27

  claim every k in 0..block_size {
    if nodes[k] < 32 * words.size { result[k] == words[nodes[k] / 32] }
  }

  var found = [u32(0); block_size]
  last = u32(words.size - 1)
  for k in 0..block_size { found[k] = words[Int(min(nodes[k] >> 5, last))] }
  found
}

// Hubs whose bits also say where in their rows each neighbor is.
pub type HubRows {
  bits: Hubs,
  before: List<u32>,  // For each word, how many bits the hub has before it.
} where before.size == bits.words.size

pub fn HubRows.new(take bits: Hubs) -> HubRows {
  var before = List<u32>.filled(bits.words.size, 0)
  parallel.parts(
    edit before,
    bits.starts,
    (hub, edit own) => count_before(bits.words_of(Node(hub)), edit own),
  )
  HubRows { bits, before }
}

// Sets how many bits there are before each word but the first.
simd fn count_before(words: [Word], edit before: [u32]) {
  for at in 1..words.size {
    before[at] = before[at - 1] + u32(words[at - 1].count_ones())
  }
}

pub inline fn HubRows.count(self) -> Size { @bits.count() }

pub inline fn HubRows.row(self, hub: Node) -> HubRow {
  words = @bits.words_of(hub)
  HubRow { words, before: @before[@bits.starts[hub]..][..words.size] }
}

pub type HubRow { pub readonly words: [Word], before: [u32] } where before.size == words.size

// Returns where the row has a node, which its words have to cover.
pub inline fn HubRow.place_of(self, node: Node) -> u32? {
  (word, bit) = (@words[node / 32], Word(1) << (node % 32))
  if word & bit == 0 { none } else { @before[node / 32] + u32((word & (bit - 1)).count_ones()) }
}

// Does the same for a block of nodes. One that the hub doesn't have gets junk.
pub inline fn HubRow.places_of(self, nodes: Block) -> Block {
  (found, skipped) = (gather(@words, nodes), gather(@before, nodes))
  var places = [u32(0); block_size]
  for k in 0..block_size {
    places[k] = skipped[k] + u32((found[k] & ((Word(1) << (nodes[k] & 31)) - 1)).count_ones())
  }

  places
}

// Hubs whose links' labels can be looked up too.
pub type HubLinks {
  rows: HubRows,
  first_links: List<u32>,

  // The labels of each hub's links to later nodes. They start at slot 1, so that 0 can mean none.
  later_starts: List<u32>,
  later_labels: List<u32>,
}
  where first_links.size == rows.bits.starts.size,
    later_starts.size == rows.bits.starts.size,
    0 < later_labels.size <= 1 << 31

// The lists are those of a Network, with a label in place of each of its `later_links`.
pub fn HubLinks.new(neighbors: Rows, first_links: [u32], take later_labels: List<u32>) -> HubLinks {
  (count, node_count) = (hub_count(neighbors), neighbors.count())

  // The very best connected get bits for all nodes, as far as that takes a few bits for each link.
  whole_count = 2 * neighbors.item_count() / max(node_count, 1)
  bits = Hubs(neighbors, count, hub => {
    if hub < whole_count {
      node_count
    } else {
      min(nodes_per_link * neighbors.size_of(hub), node_count)
    }
  })

  later_starts = List.filled_by(count + 1, hub => neighbors.starts[hub] - first_links[hub] + 1)
  later_labels.truncate(later_starts[count] - 1)
  later_labels.insert(0, 0)
  later_labels.shrink_to_fit()
  HubLinks {
    rows: HubRows(bits),
    first_links: copy first_links[..count + 1],
    later_starts,
    later_labels,
  }
}

pub inline fn HubLinks.count(self) -> Size { @rows.count() }

pub inline fn HubLinks.words_of(self, hub: Node) -> [Word] { @rows.bits.words_of(hub) }

// Says whether a hub's bits cover a node.
pub inline fn HubLinks.covers(self, hub: Node, node: Node) -> Bool {
  node / 32 < @rows.bits.starts[hub + 1] - @rows.bits.starts[hub]
}

pub data Hub { row: HubRow, first_link: u32, earlier_count: u32, later_start: u32 }

pub inline fn HubLinks.hub(self, hub: Node) -> Hub {
  require hub < @count()

  Hub {
    row: @rows.row(hub),
    first_link: @first_links[hub],
    earlier_count: @first_links[hub + 1] - @first_links[hub],
    later_start: @later_starts[hub],
  }
}

// Starts to load the words that a row will be looked up in.
pub inline fn HubLinks.prefetch(self, hub: Node, row: [Node]) {
  (start, words) = (@rows.bits.starts[hub], @words_of(hub))

  // The start of a row is dense enough to need every line, and then it thins out.
  var near = min(64 * row.size, 8192), count = row.size
  while count > 0 and row[count - 1] >= near {
    count -= 1
    words.prefetch(min(row[count] / 32, words.size - 1))
  }

  if count == 0 or hub < cached_hubs { return }
  for at in 0..row[count - 1] / 32 + 16 by 16 { words.prefetch(at) }
  for at in 0..48 by 16 { @rows.before.prefetch(start + at) }
}

// The first words of this many hubs are read often enough to stay in the cache.
const cached_hubs = 512

// Finds the links to some of the hub's neighbors. For an earlier neighbor it returns the label and
// a slot of 0, and for a later one, a slot to pass to `labels_at`. Junk in a lane gives junk.
pub inline fn Hub.links_to(self, nodes: Block, labels: Labels) -> (Block, Block) {
  places = @row.places_of(nodes)
  var slots = [u32(0); block_size], links = [u32(0); block_size]
  for k in 0..block_size {
    links[k] = labels.of_link(@first_link + min(places[k], @earlier_count))
  }

  for k in 0..block_size {
    slots[k] = if places[k] < @earlier_count {
      0
    } else {
      @later_start + (max(places[k], @earlier_count) - @earlier_count)
    }
  }

  (links, slots)
}

// Returns the label in each slot, or the one that's `known` where the slot is 0.
pub inline fn HubLinks.labels_at(self, slots: Block, known: Block) -> Block {
  var labels = [u32(0); block_size]
  last = u32(@later_labels.size - 1)
  for k in 0..block_size { labels[k] = @later_labels[Int(min(slots[k], last))] }
  for k in 0..block_size {
    labels[k] = if slots[k] == 0 { known[k] } else { labels[k] }
  }

  labels
}
