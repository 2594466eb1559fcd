// Sorted lists of nodes, one for each node, stored end to end.
part proofs/rows

import parallel
import ./blocks { block_size }
import ./grouping { Grouped }
import ./intersect { Node, Run, is_ascending }

pub const items_per_copy = 1 << 15

// Row r is items[starts[r]..starts[r + 1]]. It's in ascending order, and has no repeats. The last
// row is followed by a block of padding.
pub type Rows { pub readonly starts: List<u32>, pub readonly items: List<Node> }
  where 0 < starts.size <= 1 << 32,
    starts[0] == 0,
    starts[starts.size - 1] + block_size == items.size,
    every row in 0..starts.size - 1 { starts[row] <= starts[row + 1] <= items.size - block_size }
  claim every row in 0..@starts.size - 1 {
    is_row(@items[@starts[row]..@starts[row + 1]], @starts.size - 1)
  }

pub spec fn is_row(items: [Node], node_count: Int) -> Bool {
  is_ascending(items) and every item in items { item < node_count }
}

pub fn Rows.empty(count: Size) -> Rows {
  require count < 1 << 32

  claim result.count() == count and every row: Size { result.of(row).is_empty() }

  Rows { starts: List.filled(count + 1, 0), items: List.filled(block_size, 0) }
}

// Returns these rows, each followed by the same row of `more`, on all cores. `size_of` says how
// long that makes each one.
pub inline fn Rows.extended(self, more: Grouped, size_of: fn(Node) -> Size) -> Rows {
  proved require every row in 0..@count() { is_row(@of(row) + more.of(Node(row)), @count()) }

  claim result.count() == @count()
  claim every row in 0..@count() { result.of(row) == @of(row) + more.of(Node(row)) }

  count = @count()
  var starts = List<u32>.filled(count + 1, 0)
  for row in 0..count {
    invariant starts.size == count + 1 and starts[0] == 0
    invariant every j in 0..row + 1 {
      every i in 0..j { starts[i] <= starts[j] }
    }

    starts[row + 1] = u32(starts[row] + size_of(Node(row)))
  }

  var items = List<Node>.filled(Int(starts[count]) + block_size, 0)
  bounds = batches(starts, items_per_copy)
  parallel.parts(edit items, bounds.map(row => Int(starts[row])), (k, edit part) => {
    invariant every row in 0..bounds[k] {
      items[starts[row]..starts[row + 1]] == @of(row) + more.of(Node(row))
    }

    offset = Int(starts[bounds[k]])
    for row in bounds[k]..bounds[k + 1] {
      invariant every done in bounds[k]..row {
        part[starts[done] - offset..starts[done + 1] - offset] == @of(done) + more.of(Node(done))
      }

      (front, back) = (@row(row), more.row(Node(row)))
      edit own = part[starts[row] - offset..starts[row + 1] - offset]
      own[..front.size].copy_from(front)
      own[front.size..].copy_from(back)
    }
  })

  Rows { starts, items }
}

// Visits each row's stretch of a list that has a value for each item, on all cores.
pub inline fn each_row<T: Plain>(starts: [u32], edit values: [T], visit: pure fn(Size, edit [T])) {
  bounds = batches(starts, items_per_copy)
  parallel.parts(edit values, bounds.map(row => Int(starts[row])), (k, edit part) => {
    offset = Int(starts[bounds[k]])
    for row in bounds[k]..bounds[k + 1] {
      visit(row, edit part[starts[row] - offset..starts[row + 1] - offset])
    }
  })
}

// Divides rows into batches of about `size` items. Batch k is result[k]..result[k + 1].
pub fn batches(starts: [u32], size: Size) -> List<Size> {
  require starts.size > 0

  claim result.size > 0 and result[0] == 0 and result[result.size - 1] == starts.size - 1
  claim every k in 1..result.size { result[k - 1] < result[k] < starts.size }
  claim result.all(row => row < starts.size)

  var bounds: List<Size> = [0], row: Size = 0
  while row < starts.size - 1 {
    limit = Int(starts[row]) + size
    row += 1 + starts[row + 1..starts.size - 1].partition_point(start => start < limit)
    bounds.push(row)
  }

  bounds
}

pub fn Rows.count(self) -> Size { @starts.size - 1 }

pub fn Rows.item_count(self) -> Size { @starts[@count()] }

pub inline fn Rows.size_of(self, row: Size) -> Size { @starts[row + 1] - @starts[row] }

// What `row` returns, for claims. A node that isn't here has no neighbors.
pub spec fn Rows.of(self, row: Int) -> [Node] {
  opaque

  claim is_row(result, @starts.size - 1)
  claim if 0 <= row < @starts.size - 1 { result.size == @starts[row + 1] - @starts[row] }

  if 0 <= row < @starts.size - 1 { @items[@starts[row]..@starts[row + 1]] } else { [] }
}

// The row that has the item at a position.
pub spec fn Rows.row_at(self, at: Int) -> Node {
  opaque

  require 0 <= at < @item_count()

  claim result < @count() and @starts[result] <= at < @starts[result + 1]

  Node(last_start(@starts, at, @starts.size - 1))
}

pub inline fn Rows.row(self, row: Size) -> [Node] {
  claim row < @count() and result == @of(row)

  @items[@starts[row]..@starts[row + 1]]
}

pub inline fn Rows.run(self, row: Size) -> Run {
  claim row < @count() and result.items() == @of(row)

  Run { padded: @items[@starts[row]..], size: @size_of(row) }
}

pub fn Rows.has(self, row: Node, item: Node) -> Bool {
  claim result == @of(row).has(item)

  items = @row(row)
  items.get(items.partition_point(each => each < item)) == item
}

// Starts to load some items, and the block after them.
pub inline fn prefetch_span(items: [u32], start: Size, size: Size) {
  // Most spans are short, and need no loop whose end would be hard to predict.
  last = size.round_up(block_size) - 1
  for line in 0..4 { items.prefetch(start + min(16 * line, last)) }
  for at in 64..last + 16 by 16 { items.prefetch(start + min(at, last)) }
}
