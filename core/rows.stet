// Sorted lists of nodes, one for each node, stored end to end.
import parallel
import ./grouping { Pair }
import ./intersect { Node, Run, block_size }

const items_per_copy = 1 << 15

// Row r is items[starts[r]..starts[r + 1]]. It's in ascending order, and has no repeats. The last
// row is followed by a block of padding.
pub type Rows { pub readonly starts: List<u32>, pub readonly items: List<Node> }

// Makes `count` rows, on all cores. `fill` is given each row's number and its items.
pub inline fn Rows.build(
  count: Size,
  size_of: fn(Node) -> Size,
  fill: pure fn(Node, edit [Node]),
) -> Rows {
  var starts = List<u32>.filled(count + 1, 0)
  for row in 0..count { starts[row + 1] = u32(starts[row] + size_of(Node(row))) }

  var items = List<Node>.filled(Int(starts[count]) + block_size, 0)
  each_row(starts, edit items, fill)
  Rows { starts, items }
}

// Visits each row's stretch of a list that has a value for each item, on all cores.
pub inline fn each_row<T: Plain>(starts: [u32], edit values: [T], visit: pure fn(Node, edit [T])) {
  bounds = batches(starts, items_per_copy)
  parallel.parts(edit values, bounds.map(row => Int(starts[row])), (k, edit part) => {
    offset = starts[bounds[k]]
    for row in bounds[k]..bounds[k + 1] {
      visit(Node(row), edit part[starts[row] - offset..starts[row + 1] - offset])
    }
  })
}

// Divides rows into batches of about `size` items. Batch k is result[k]..result[k + 1].
pub fn batches(starts: [u32], size: Size) -> List<Size> {
  var bounds: List<Size> = [0], row: Size = 0
  while row < starts.size - 1 {
    limit = Int(starts[row]) + size
    row += 1 + starts[row + 1..starts.size - 1].partition_point(start => start < limit)
    bounds.push(row)
  }

  bounds
}

fn starts_of(sizes: [u32]) -> List<Size> {
  var starts = List<Size>.filled(sizes.size + 1, 0)
  for row, size in sizes { starts[row + 1] = starts[row] + size }
  starts
}

pub fn Rows.count(self) -> Size { @starts.size - 1 }

pub fn Rows.item_count(self) -> Size { @starts[@count()] }

pub inline fn Rows.size_of(self, row: Size) -> Size { @starts[row + 1] - @starts[row] }

pub inline fn Rows.row(self, row: Size) -> [Node] { @items[@starts[row]..@starts[row + 1]] }

pub inline fn Rows.run(self, row: Size) -> Run {
  Run { padded: @items[@starts[row]..], size: @size_of(row) }
}

// Returns where in `items` a row has an item.
pub fn Rows.find(self, row: Node, item: Node) -> Size? {
  items = @row(row)
  at = items.partition_point(each => each < item)
  if items.get(at) == item { @starts[row] + at } else { none }
}

// For rows that list each link at one of its ends, returns how many links each node has.
fn Rows.degrees(self) -> List<u32> {
  var degrees = List.filled_by(@count(), row => u32(@size_of(row)))
  for item in @items[..@item_count()] { degrees[item] += 1 }
  degrees
}

// For rows that list each link at its larger end, returns each link's position at both its ends.
pub fn Rows.mirrored_positions(self) -> List<u32> {
  @at_both_ends(starts_of(@degrees()), (position, _) => u32(position))
}

// Lays out a value for each end of each link, given the link's position and its other end.
inline fn Rows.at_both_ends(self, starts: [Size], value: fn(Size, Node) -> u32) -> List<u32> {
  var next = copy starts, values = List<u32>.filled(2 * @item_count() + block_size, 0)

  // A row gets its smaller items at its own turn, and then its larger ones in order.
  for row in 0..@count() {
    for position in @starts[row]..@starts[row + 1] {
      item = @items[position]
      values[next[row]] = value(position, item)
      next[row] += 1
      values[next[item]] = value(position, Node(row))
      next[item] += 1
    }
  }

  values
}

// Returns each item with its row, in order.
pub fn Rows.pairs(self) -> List<Pair> {
  var pairs = List<Pair>()
  pairs.reserve(@item_count())
  for row in 0..@count() {
    for item in @row(row) { pairs.push(Pair { row: Node(row), item }) }
  }

  pairs
}

// Starts to load some items, and the block after them.
pub inline fn prefetch_span(items: [u32], start: Size, size: Size) {
  // Most spans are short, and need no loop whose end would be hard to predict.
  last = size.round_up(block_size) - 1
  for line in 0..4 { items.prefetch(start + min(16 * line, last)) }
  for at in 64..last + 16 by 16 { items.prefetch(start + min(at, last)) }
}

// Keeps the items whose labels pass a test. There's a label for each item, and it moves with it.
pub fn Rows.retain(edit self, edit labels: List<u32>, keep: fn(u32) -> Bool) {
  var from: Size = 0, kept: Size = 0
  for row in 0..@count() {
    for at in from..@starts[row + 1] {
      label = labels[at]
      @items[kept] = @items[at]
      labels[kept] = label
      kept += Int(keep(label))
    }

    from = replace(edit @starts[row + 1], u32(kept))
  }

  @items.truncate(kept + block_size)
  labels.truncate(kept)
}
