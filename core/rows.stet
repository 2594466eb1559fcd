// Sorted lists of nodes, one for each node, stored end to end.
import parallel
import sorted/numbers
import ./intersect { Node, Run, block_size }

const items_per_batch = 4096

pub data Pair { row: Node, item: Node }

// Row r is items[starts[r]..starts[r + 1]]. It's in ascending order, and has no repeats. The last
// row is followed by a block of padding.
pub type Rows { pub readonly starts: List<Size>, pub readonly items: List<Node> }

// Puts each pair's item in its row, once.
pub fn Rows.of_pairs(row_count: Size, pairs: [Pair]) -> Rows {
  var sizes = List<u32>.filled(row_count, 0)
  for pair in pairs { sizes[pair.row] += 1 }

  var starts = starts_of(sizes), next = starts.map(start => u32(start))
  var items = List<Node>.filled(pairs.size, 0)
  for at, pair in pairs {
    if at + 32 < pairs.size {
      next.prefetch(pairs[at + 32].row)
      items.prefetch(next[pairs[at + 16].row])
    }

    items[next[pair.row]] = pair.item
    next[pair.row] += 1
  }

  // allow(slow-guard): reading the starts once more costs little beside sorting the rows.
  kept = parallel.map_parts(edit items, starts, (_, edit row) => u32(sort_distinct(edit row)))
  var end: Size = 0
  for row, size in kept {
    items.copy_items(starts[row], end, size)
    starts[row] = end
    end += size
  }

  starts[row_count] = end
  items.truncate(end)
  items.grow_by(block_size, 0)
  Rows { starts, items }
}

// Sorts a row, moves one of each of its items to the front, and returns how many those are.
fn sort_distinct(edit row: [Node]) -> Size {
  if row.size < 2 { return row.size }
  numbers.sort_u32s(edit row)

  var kept: Size = 1
  for at in 1..row.size {
    item = row[at]
    row[kept] = item
    kept += Int(item != row[kept - 1])
  }

  kept
}

fn starts_of(sizes: [u32]) -> List<Size> {
  var starts = List<Size>.filled(sizes.size + 1, 0)
  for row, size in sizes { starts[row + 1] = starts[row] + size }
  starts
}

pub fn Rows.count(self) -> Size { @starts.size - 1 }

pub fn Rows.item_count(self) -> Size { @starts[@count()] }

pub inline fn Rows.size_of(self, row: Size) -> Size { @starts[row + 1] - @starts[row] }

pub inline fn Rows.row(self, row: Size) -> [Node] { @items[@starts[row]..@starts[row + 1]] }

pub inline fn Rows.run(self, row: Size) -> Run {
  Run { padded: @items[@starts[row]..], size: @size_of(row) }
}

// Returns where in `items` a row has an item.
pub fn Rows.find(self, row: Node, item: Node) -> Size? {
  items = @row(row)
  at = items.partition_point(each => each < item)
  if items.get(at) == item { @starts[row] + at } else { none }
}

// For rows that list each link at one of its ends, returns how many links each node has.
pub fn Rows.degrees(self) -> List<u32> {
  var degrees = List.filled_by(@count(), row => u32(@size_of(row)))
  for item in @items[..@item_count()] { degrees[item] += 1 }
  degrees
}

// For rows that list each link at its larger end, returns rows that list it at both.
pub fn Rows.mirrored(self) -> Rows {
  starts = starts_of(@degrees())
  Rows { items: @at_both_ends(starts, (_, other_end) => other_end), starts }
}

// Returns, for each item of `mirrored`, the position of its link among these rows' items.
pub fn Rows.mirrored_positions(self) -> List<u32> {
  @at_both_ends(starts_of(@degrees()), (position, _) => u32(position))
}

// Lays out a value for each end of each link, given the link's position and its other end.
inline fn Rows.at_both_ends(self, starts: [Size], value: fn(Size, Node) -> u32) -> List<u32> {
  var next = copy starts, values = List<u32>.filled(2 * @item_count() + block_size, 0)

  // A row gets its smaller items at its own turn, and then its larger ones in order.
  for row in 0..@count() {
    for position in @starts[row]..@starts[row + 1] {
      item = @items[position]
      values[next[row]] = value(position, item)
      next[row] += 1
      values[next[item]] = value(position, Node(row))
      next[item] += 1
    }
  }

  values
}

// Returns each item with its row, in order.
pub fn Rows.pairs(self) -> List<Pair> {
  var pairs = List<Pair>()
  pairs.reserve(@item_count())
  for row in 0..@count() {
    for item in @row(row) { pairs.push(Pair { row: Node(row), item }) }
  }

  pairs
}

// For a loop that reads the row of each of `rows` in turn and has reached `at`, starts to load
// those that come soon. A row's start has to arrive before its items can be asked for.
pub inline fn Rows.prefetch_rows(self, rows: [Node], at: Size) {
  if at + 16 >= rows.size { return }
  @starts.prefetch(rows[at + 16])
  start = @starts[rows[at + 8]]
  @items.prefetch(start)
  @items.prefetch(start + 16)
}

// Divides the rows into batches to share among cores. Batch k is result[k]..result[k + 1].
pub fn Rows.batches(self) -> List<Size> {
  var bounds: List<Size> = [0], batch_start: Size = 0
  for row in 1..=@count() {
    if row == @count() or @starts[row] - batch_start >= items_per_batch {
      bounds.push(row)
      batch_start = @starts[row]
    }
  }

  bounds
}

// Keeps the items whose labels pass a test. There's a label for each item, and it moves with it.
pub fn Rows.retain(edit self, edit labels: List<u32>, keep: fn(u32) -> Bool) {
  var from: Size = 0, kept: Size = 0
  for row in 0..@count() {
    for at in from..@starts[row + 1] {
      label = labels[at]
      @items[kept] = @items[at]
      labels[kept] = label
      kept += Int(keep(label))
    }

    from = replace(edit @starts[row + 1], kept)
  }

  @items.truncate(kept + block_size)
  labels.truncate(kept)
}
