// The rows of the best-connected nodes, as bits. A short list is intersected with a hub's long one
// by looking each item up here, which takes no time in the hub's degree.
import parallel
import ./intersect { Node }
import ./rows { Rows }

pub type Word = u32

pub type Hubs { starts: List<Size>, words: List<Word> }

// A hub's bits cover at least this many nodes for each of its links, and so take about as much
// space as its row.
pub const nodes_per_link = 16

// Returns how many of the first nodes have enough links for their bits to cover all earlier nodes.
pub fn hub_count(neighbors: Rows) -> Size {
  var count: Size = 0
  while count < neighbors.count() and count < nodes_per_link * neighbors.size_of(count) {
    count += 1
  }

  count
}

// Indexes the first `count` rows. Each gets bits for at least the nodes below its `width`.
pub fn Hubs.new(rows: Rows, count: Size, width: fn(Node) -> Size) -> Hubs {
  var starts: List<Size> = [0]
  for hub in 0..count { starts.push(starts[hub] + width(Node(hub)).ceil_div(32)) }

  var words = List<Word>.filled(starts[count], 0)
  parallel.parts(edit words, starts, (hub, edit own) => fill(edit own, rows.row(hub)))
  Hubs { starts, words }
}

fn fill(edit words: [Word], row: [Node]) {
  for item in row {
    if item / 32 >= words.size { break }
    words[item / 32] |= Word(1) << (item % 32)
  }
}

pub inline fn Hubs.count(self) -> Size { @starts.size - 1 }

pub inline fn Hubs.words_of(self, hub: Node) -> [Word] { @words[@starts[hub]..@starts[hub + 1]] }
