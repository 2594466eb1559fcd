// Sorted lists of nodes, one for each node, stored end to end.
import parallel
import ./blocks { block_size }
import ./intersect { Node, Run }

const items_per_copy = 1 << 15

// Row r is items[starts[r]..starts[r + 1]]. It's in ascending order, and has no repeats. The last
// row is followed by a block of padding.
pub type Rows { pub readonly starts: List<u32>, pub readonly items: List<Node> }

// Makes `count` rows, on all cores. `fill` is given each row's number and its items.
pub inline fn Rows.build(
  count: Size,
  size_of: fn(Node) -> Size,
  fill: pure fn(Node, edit [Node]),
) -> Rows {
  var starts = List<u32>.filled(count + 1, 0)
  for row in 0..count { starts[row + 1] = u32(starts[row] + size_of(Node(row))) }

  var items = List<Node>.filled(Int(starts[count]) + block_size, 0)
  each_row(starts, edit items, fill)
  Rows { starts, items }
}

// Visits each row's stretch of a list that has a value for each item, on all cores.
pub inline fn each_row<T: Plain>(starts: [u32], edit values: [T], visit: pure fn(Node, edit [T])) {
  bounds = batches(starts, items_per_copy)
  parallel.parts(edit values, bounds.map(row => Int(starts[row])), (k, edit part) => {
    offset = starts[bounds[k]]
    for row in bounds[k]..bounds[k + 1] {
      visit(Node(row), edit part[starts[row] - offset..starts[row + 1] - offset])
    }
  })
}

// Divides rows into batches of about `size` items. Batch k is result[k]..result[k + 1].
pub fn batches(starts: [u32], size: Size) -> List<Size> {
  var bounds: List<Size> = [0], row: Size = 0
  while row < starts.size - 1 {
    limit = Int(starts[row]) + size
    row += 1 + starts[row + 1..starts.size - 1].partition_point(start => start < limit)
    bounds.push(row)
  }

  bounds
}

pub fn Rows.count(self) -> Size { @starts.size - 1 }

pub fn Rows.item_count(self) -> Size { @starts[@count()] }

pub inline fn Rows.size_of(self, row: Size) -> Size { @starts[row + 1] - @starts[row] }

pub inline fn Rows.row(self, row: Size) -> [Node] { @items[@starts[row]..@starts[row + 1]] }

pub inline fn Rows.run(self, row: Size) -> Run {
  Run { padded: @items[@starts[row]..], size: @size_of(row) }
}

pub fn Rows.has(self, row: Node, item: Node) -> Bool {
  items = @row(row)
  items.get(items.partition_point(each => each < item)) == item
}

// Starts to load some items, and the block after them.
pub inline fn prefetch_span(items: [u32], start: Size, size: Size) {
  // Most spans are short, and need no loop whose end would be hard to predict.
  last = size.round_up(block_size) - 1
  for line in 0..4 { items.prefetch(start + min(16 * line, last)) }
  for at in 64..last + 16 by 16 { items.prefetch(start + min(at, last)) }
}
