// Groups pairs by their rows, on all cores.
//
// Writing each item straight to its row would miss the cache every time. So the rows are dealt into
// buckets that fit in it, and the pairs are put in order of bucket first, a chunk at a time.
part proofs/grouping

import parallel
import sorted/numbers
import ./dealing { are_cuts, deal, joined }
import ./intersect { Node, is_ascending }

pub data Pair { row: Node, item: Node }

pub fn at_larger_end(a: Node, b: Node) -> Pair { Pair { row: max(a, b), item: min(a, b) } }

pub type Order = as_given | sorted_distinct

type BucketBits = Int where 0 <= it <= 10

// Each bucket has a stretch of `items`, and says where in that its rows start.
pub type Grouped { items: List<Node>, buckets: List<Bucket>, bits: BucketBits }
  where buckets.size == 1 << bits,
    buckets.all(bucket => bucket.offset + bucket.item_count() <= items.size)
  claim every bucket in @buckets {
    bucket.offset <= @items.size and are_cuts(bucket.starts, @items.size - bucket.offset)
  }

type Bucket { offset: Size, starts: List<u32> } where starts.size > 0

// The items of the pairs that have one row, in the order given.
pub spec fn items_of(pairs: [Pair], row: Int) -> [Node] {
  pairs.filter(pair => pair.row == row).map(pair => pair.item)
}

// Says whether `items` is what a row should have, if it was given these.
pub spec fn is_in_order(items: [Node], given: [Node], row: Int, order: Order) -> Bool {
  match order {
    :as_given => items == given
    :sorted_distinct => is_ascending(items)
      and every node: Node { items.has(node) == (node != row and given.has(node)) }
  }
}

// What `row` returns, for claims.
pub spec fn Grouped.of(self, row: Node) -> [Node] {
  bucket = @buckets[bucket_of(row, @bits)]
  stretch(@items[bucket.offset..], bucket.starts, row >> @bits)
}

// Neighboring rows go to different buckets, since long rows tend to be together.
inline fn bucket_of(row: Node, bits: BucketBits) -> Size {
  Int(row ^ (row >> bits)) & ((1 << bits) - 1)
}

// Groups the pairs, and leaves them in another order. `:sorted_distinct` also drops each item that
// is its own row, and needs no item to be greater than that.
pub fn Grouped.new(
  row_count: Size,
  edit pairs: [Pair],
  order: Order,
  chunk_size: Size = 1 << 16,
) -> Grouped {
  require chunk_size > 0

  claim pairs.size == old pairs.size
  claim every row: Node {
    is_in_order(result.of(row), items_of(old pairs, row), row, order)
  }

  bits: BucketBits = min((pairs.size / chunk_size).bit_width(), 10)
  chunks = List.filled_by(pairs.size.ceil_div(chunk_size) + 1, k => min(k * chunk_size, pairs.size))
  prove chunks[0] == 0 and chunks[chunks.size - 1] == pairs.size
  cuts = sort_chunks(edit pairs, chunks, bits)

  var offsets = List.filled((1 << bits) + 1, 0), items = List<Node>.filled(pairs.size, 0)
  for cut in cuts {
    for bucket, before in cut { offsets[bucket] += before }
  }

  spec var made = List<List<u32>>()
  buckets = parallel.map_parts(edit items, offsets, (bucket, edit own) => {
    invariant made.size == bucket
    invariant every b in 0..bucket {
      0 <= offsets[b] <= offsets[b + 1] <= offsets[bucket] <= items.size
        and has_rows(items[offsets[b]..offsets[b + 1]], made[b], old pairs, b, bits, order)
    }

    pieces =
      List.filled_by(cuts.size, k => pairs[chunks[k]..][cuts[k][bucket]..cuts[k][bucket + 1]])

    proof pieces_make_bucket(old pairs, chunks, pieces, bucket, bits)
    starts = fill_bucket(pieces, bucket, (row_count >> bits) + 1, bits, order, edit own)
    prove every row: Node {
      if bucket_of(row, bits) == bucket {
        items_of(joined(pieces), row) == items_of(old pairs, row)
      }
    } by {
      bucket_has_whole_row(old pairs, row, bits)
    }

    prove has_rows(own, starts, old pairs, bucket, bits, order)
    spec made = made + [starts]
    Bucket { offset: offsets[bucket], starts }
  })

  prove every b in 0..buckets.size {
    has_rows(items[buckets[b].offset..], buckets[b].starts, old pairs, b, bits, order)
  } by {
    rows_ignore_the_rest(items, offsets[b], offsets[b + 1], made[b], old pairs, b, bits, order)
  }

  Grouped { items, buckets, bits }
}

// Puts each chunk in order of bucket, and returns where each one's buckets start.
fn sort_chunks(edit pairs: [Pair], chunks: [Int], bits: BucketBits) -> List<List<u32>> {
  require chunks.size > 0

  claim result.size == chunks.size - 1
  claim every k in 0..result.size {
    0 <= chunks[k] <= chunks[k + 1] <= pairs.size
      and is_by_bucket(
        pairs[chunks[k]..chunks[k + 1]],
        result[k],
        (old pairs)[chunks[k]..chunks[k + 1]],
        bits,
      )
  }

  spec var made = List<List<u32>>()
  parallel.map_parts(edit pairs, chunks, (number, edit chunk) => {
    invariant made.size == number
    invariant every at in max(chunks[number], 0)..pairs.size { pairs[at] == (old pairs)[at] }
    invariant every k in 0..number {
      chunks[k + 1] <= chunks[number]
        and is_by_bucket(
          pairs[chunks[k]..chunks[k + 1]],
          made[k],
          (old pairs)[chunks[k]..chunks[k + 1]],
          bits,
        )
    }

    cut = sort_by_bucket(edit chunk, bits)
    spec made = made + [cut]
    cut
  })
}

// Groups one bucket's pairs, which come in pieces. Returns where each of its rows starts.
fn fill_bucket(
  pieces: [[Pair]],
  bucket: Size,
  row_count: Size,
  bits: BucketBits,
  order: Order,
  edit items: [Node],
) -> List<u32> {
  spec all = joined(pieces)
  proved require every pair in all { bucket_of(pair.row, bits) == bucket }

  claim has_rows(items, result, all, bucket, bits, order)

  items.fill(0)  // This brings the items into the cache far sooner than scattered writes would.
  var starts = place_by_row(pieces, row_count, bits, edit items)
  prove every row: Node {
    if bucket_of(row, bits) == bucket { stretch(items, starts, row >> bits) == items_of(all, row) }
  } by {
    bucket_and_place_give_row(all, row, bits)
  }

  if order is :sorted_distinct { sort_rows(bucket, bits, edit starts, edit items) }
  proof rows_are_found_again(bits)
  starts
}

// Returns where each bucket's pairs start, and where the last one's end.
fn sort_by_bucket(edit chunk: [Pair], bits: BucketBits) -> List<u32> {
  claim is_by_bucket(chunk, result, old chunk, bits)

  given = copy chunk
  deal([given[..]], 1 << bits, pair => bucket_of(pair.row, bits), pair => pair, edit chunk)
}

// Returns where each of a bucket's rows starts, and where the last one ends.
fn place_by_row(
  pieces: [[Pair]],
  row_count: Size,
  bits: BucketBits,
  edit items: [Node],
) -> List<u32> {
  claim result.size == row_count + 1 and are_cuts(result, items.size)
  claim every pair in joined(pieces) { pair.row >> bits < row_count }
  claim every place in 0..row_count {
    items[result[place]..result[place + 1]] == in_place(joined(pieces), place, bits)
  }

  deal(pieces, row_count, pair => Int(pair.row >> bits), pair => pair.item, edit items)
}

// Sorts each row, and closes the gaps that repeats and self-links leave.
fn sort_rows(bucket: Size, bits: BucketBits, edit starts: [u32], edit items: [Node]) {
  proved require are_cuts(starts, items.size)

  claim are_cuts(starts, items.size)
  claim every place in 0..starts.size - 1 {
    is_in_order(
      stretch(items, starts, place),
      stretch(old items, old starts, place),
      row_at(bucket, place, bits),
      :sorted_distinct,
    )
  }

  var from: Size = 0, kept: Size = 0
  for place in 0..starts.size - 1 {
    invariant from == (old starts)[place] and kept == starts[place] and kept <= from
    invariant are_cuts(starts[..place + 1], kept)
    invariant every at in from..items.size { items[at] == (old items)[at] }

    spec items_before = items
    spec starts_before = starts
    (row, end) = (row_at(bucket, place, bits), Int(starts[place + 1]))
    prove items[from..end] == stretch(old items, old starts, place)
    if end - from > 1 { numbers.sort_u32s(edit items[from..end]) }
    prove every node: Node {
      items[from..end].has(node) == stretch(old items, old starts, place).has(node)
    }

    kept = keep_distinct(edit items, from, end, kept, row)
    starts[place + 1] = u32(kept)
    prove every p in 0..place {
      stretch(items, starts, p) == stretch(items_before, starts_before, p)
    }

    from = end
  }
}

// Moves the sorted items from..end down to `start`, without repeats or the row itself. Returns
// where they end.
inline fn keep_distinct(edit items: [Node], from: Size, end: Size, start: Size, row: Int) -> Size {
  proved require start <= from <= end <= items.size
  proved require every j in from..end {
    every i in from..j { items[i] <= items[j] }
  }

  claim start <= result <= end
  claim is_in_order(items[start..result], (old items)[from..end], row, :sorted_distinct)
  claim every at in 0..items.size { start <= at < end or items[at] == (old items)[at] }

  var kept = start, previous = row
  for at in from..end {
    invariant start <= kept <= at
      and previous == if at == from { row } else { Int((old items)[at - 1]) }
    invariant every i in start..kept { at > from and items[i] <= previous }

    item = Int(items[at])
    items[kept] = items[at]
    kept += Int((item != previous) & (item != row))
    previous = item
  }

  kept
}

inline fn row_at(bucket: Size, place: Size, bits: BucketBits) -> Int {
  (place << bits) | ((bucket ^ place) & ((1 << bits) - 1))
}

pub inline fn Grouped.row(self, row: Node) -> [Node] {
  claim result == @of(row)

  bucket = @buckets[bucket_of(row, @bits)]
  (items, place) = (@items[bucket.offset..], Int(row >> @bits))

  // Callers read the rows in order, which is too many streams for the processor to follow.
  items.prefetch(Int(bucket.starts[place + 1]) + 16)
  items[bucket.starts[place]..bucket.starts[place + 1]]
}

// Overwrites `pairs` with those that are here, in no particular order. Each node gets its number
// from `numbers`, and the larger of the two is then the row.
pub fn Grouped.renumber_into(self, edit pairs: List<Pair>, numbers: [Node]) {
  claim every pair in pairs { @gives(pair, numbers) }
  claim every row: Node {
    every item in @of(row) { pairs.has(renumbered(row, item, numbers)) }
  }

  var bounds: List<Int> = [0]
  for at, bucket in @buckets {
    invariant bounds.size == at + 1 and bounds[0] == 0

    bounds.push(bounds[at] + bucket.item_count())
  }

  pairs.truncate(bounds[@buckets.size])
  parallel.parts(edit pairs, bounds, (number, edit part) => {
    invariant every b in 0..number {
      0 <= bounds[b] <= bounds[b + 1] <= bounds[number] <= pairs.size
        and @is_renumbered(b, pairs[bounds[b]..bounds[b + 1]], numbers)
    }

    @renumber_bucket(number, edit part, numbers)
  })

  prove every row: Node {
    every item in @of(row) { pairs.has(renumbered(row, item, numbers)) }
  } by {
    b = bucket_of(row, @bits)
    prove @is_renumbered(b, pairs[bounds[b]..bounds[b + 1]], numbers)
    prove pairs[bounds[b]..bounds[b + 1]].has(renumbered(row, item, numbers))
  }
}

pub spec fn renumbered(row: Node, item: Node, numbers: [Node]) -> Pair {
  at_larger_end(numbers.get(row) else 0, numbers.get(item) else 0)
}

// Says whether one of the pairs that are here becomes this one.
pub spec fn Grouped.gives(self, pair: Pair, numbers: [Node]) -> Bool {
  any row: Node {
    any item in @of(row) { pair == renumbered(row, item, numbers) }
  }
}

fn Grouped.renumber_bucket(self, number: Size, edit pairs: [Pair], numbers: [Node]) {
  require number < @buckets.size and pairs.size == @buckets[number].item_count()

  claim every pair in pairs { @gives(pair, numbers) }
  claim @is_renumbered(number, pairs, numbers)

  proof rows_are_found_again(@bits)
  bucket = @buckets[number]
  for place in 0..bucket.starts.size - 1 {
    invariant every at in 0..bucket.starts[place] { @gives(pairs[at], numbers) }
    invariant every row: Node {
      if bucket_of(row, @bits) == number and row >> @bits < place {
        every item in @of(row) {
          pairs[..bucket.starts[place]].has(renumbered(row, item, numbers))
        }
      }
    }

    (start, end) = (bucket.starts[place], bucket.starts[place + 1])
    if start == end { continue }
    row = Node(row_at(number, place, @bits))
    proof places_are_found_again(number, place, @bits)
    spec before = pairs[..start]
    for at in start..end {
      invariant pairs[..start] == before

      pairs[at] = at_larger_end(numbers[row], numbers[@items[bucket.offset + at]])
    }

    prove every i in 0..@of(row).size { pairs[start + i] == renumbered(row, @of(row)[i], numbers) }
  }
}

fn Bucket.item_count(self) -> Size { @starts[@starts.size - 1] }

// Returns how many pairs each node is in, as a row or as an item.
pub fn Grouped.degrees(self, row_count: Size) -> List<u32> {
  claim result.size == row_count
  claim every row: Node {
    every item in @of(row) { has_degree(result, row) and has_degree(result, item) }
  }

  claim @counts_only_paired(result)

  // Each part needs a count for every node, so there are only a few.
  share = @buckets.size.ceil_div(4)
  bounds = List.filled_by(min(@buckets.size, 4) + 1, k => min(k * share, @buckets.size))
  var parts =
    parallel.filled_by(bounds.size - 1, k => @degrees_in(bounds[k], bounds[k + 1], row_count))
  var degrees = parts.pop() else never
  for k, more in reverse parts {
    invariant degrees.size == row_count and @are_counted(degrees, bounds[k], @buckets.size)

    for node, degree in more { degrees[node] += degree }
  }

  degrees
}

pub spec fn Grouped.is_paired(self, node: Int) -> Bool {
  any row: Node {
    any item in @of(row) { row == node or item == node }
  }
}

// Says whether each node that has a degree is in a pair.
pub spec fn Grouped.counts_only_paired(self, degrees: [u32]) -> Bool {
  every node in 0..degrees.size { degrees[node] == 0 or @is_paired(node) }
}

pub spec fn has_degree(degrees: [u32], node: Int) -> Bool {
  0 <= node < degrees.size and degrees[node] > 0
}

fn Grouped.degrees_in(self, first: Size, end: Size, row_count: Size) -> List<u32> {
  claim result.size == row_count
    and @are_counted(result, first, end)
    and @counts_only_paired(result)

  var degrees = List<u32>.filled(row_count, 0)
  for number in first..end { @add_degrees(number, edit degrees) }

  degrees
}

fn Grouped.add_degrees(self, number: Size, edit degrees: [u32]) {
  proved require @counts_only_paired(degrees)

  claim @counts_only_paired(degrees)
  claim @are_counted(degrees, number, number + 1)
  claim every node in 0..degrees.size { degrees[node] >= (old degrees)[node] }

  proof rows_are_found_again(@bits)
  bucket = @buckets[number]
  for place in 0..bucket.starts.size - 1 {
    invariant every p in 0..place {
      bucket.starts[p] == bucket.starts[p + 1] or has_degree(degrees, row_at(number, p, @bits))
    }

    invariant every at in 0..bucket.starts[place] { @is_paired(@items[bucket.offset + at]) }

    size = bucket.starts[place + 1] - bucket.starts[place]
    if size == 0 { continue }
    row = Node(row_at(number, place, @bits))
    proof places_are_found_again(number, place, @bits)
    prove @of(row).has(@of(row)[0]) and @is_paired(row)
    degrees[row] += size
  }

  spec before = degrees
  items = @items[bucket.offset..][..bucket.item_count()]
  for at, item in items {
    invariant every node in 0..degrees.size { degrees[node] >= before[node] }
    invariant every i in 0..at { has_degree(degrees, items[i]) }

    if items.get(at + 32) is some(soon) { degrees.prefetch(soon) }
    degrees[item] += 1
  }
}
