// Groups pairs by their rows, on all cores.
//
// Writing each item straight to its row would miss the cache every time. So the rows are dealt into
// buckets that fit in it, and the pairs are put in order of bucket first, a chunk at a time.
import parallel
import sorted/numbers
import ./intersect { Node }

pub data Pair { row: Node, item: Node }

pub fn at_larger_end(a: Node, b: Node) -> Pair { Pair { row: max(a, b), item: min(a, b) } }

pub type Order = as_given | sorted_distinct

type BucketBits = Int where 0 <= it <= 10

// Each bucket has a stretch of `items`, and says where in that its rows start.
pub type Grouped { items: List<Node>, buckets: List<Bucket>, bits: BucketBits }

type Bucket { offset: Size, starts: List<u32> }

// Neighboring rows go to different buckets, since long rows tend to be together.
inline fn bucket_of(row: Node, bits: BucketBits) -> Size {
  Int(row ^ (row >> bits)) & ((1 << bits) - 1)
}

// Groups the pairs, and leaves them in another order. `:sorted_distinct` also drops each item that
// is its own row, and needs no item to be greater than that.
pub fn Grouped.new(
  row_count: Size,
  edit pairs: [Pair],
  order: Order,
  chunk_size: Size = 1 << 16,
) -> Grouped {
  bits: BucketBits = min((pairs.size / chunk_size).bit_width(), 10)
  chunks = List.filled_by(pairs.size.ceil_div(chunk_size) + 1, k => min(k * chunk_size, pairs.size))
  cuts = parallel.map_parts(edit pairs, chunks, (_, edit chunk) => sort_by_bucket(edit chunk, bits))

  var offsets = List.filled((1 << bits) + 1, 0), items = List<Node>.filled(pairs.size, 0)
  for cut in cuts {
    for bucket, before in cut { offsets[bucket] += before }
  }

  buckets = parallel.map_parts(edit items, offsets, (bucket, edit own) => {
    pieces =
      List.filled_by(cuts.size, k => pairs[chunks[k]..][cuts[k][bucket]..cuts[k][bucket + 1]])
    own.fill(0)  // This brings the items into the cache far sooner than scattered writes would.
    var starts = place_by_row(pieces, (row_count >> bits) + 1, bits, edit own)
    if order is :sorted_distinct { sort_rows(bucket, bits, edit starts, edit own) }
    Bucket { offset: offsets[bucket], starts }
  })

  Grouped { items, buckets, bits }
}

// Returns where each bucket's pairs start, and where the last one's end.
fn sort_by_bucket(edit chunk: [Pair], bits: BucketBits) -> List<u32> {
  given = copy chunk
  var next = List<u32>.filled((1 << bits) + 2, 0)
  for pair in given { next[bucket_of(pair.row, bits) + 2] += 1 }
  for at in 1..next.size { next[at] += next[at - 1] }
  for pair in given {
    edit place = next[bucket_of(pair.row, bits) + 1]
    chunk[place] = pair
    place += 1
  }

  next.pop()
  next
}

// Returns where each of a bucket's rows starts, and where the last one ends.
fn place_by_row(
  pieces: [[Pair]],
  row_count: Size,
  bits: BucketBits,
  edit items: [Node],
) -> List<u32> {
  var next = List<u32>.filled(row_count + 2, 0)
  for at, piece in pieces {
    if pieces.get(at + 1) is some(soon) {
      for line in 0..soon.size by 8 { soon.prefetch(line) }
    }

    for pair in piece { next[Int(pair.row >> bits) + 2] += 1 }
  }

  for at in 1..next.size { next[at] += next[at - 1] }
  for piece in pieces {
    for pair in piece {
      edit place = next[Int(pair.row >> bits) + 1]
      items[place] = pair.item
      place += 1
    }
  }

  next.pop()
  next
}

// Sorts each row, and closes the gaps that repeats and self-links leave.
fn sort_rows(bucket: Size, bits: BucketBits, edit starts: [u32], edit items: [Node]) {
  var from: Size = 0, kept: Size = 0
  for place in 0..starts.size - 1 {
    (row, end) = (row_at(bucket, place, bits), Int(starts[place + 1]))
    if end - from > 1 { numbers.sort_u32s(edit items[from..end]) }

    var previous = row
    for at in from..end {
      item = Int(items[at])
      items[kept] = items[at]
      kept += Int((item != previous) & (item != row))
      previous = item
    }

    starts[place + 1] = u32(kept)
    from = end
  }
}

inline fn row_at(bucket: Size, place: Size, bits: BucketBits) -> Int {
  (place << bits) | ((bucket ^ place) & ((1 << bits) - 1))
}

pub inline fn Grouped.row(self, row: Node) -> [Node] {
  bucket = @buckets[bucket_of(row, @bits)]
  (items, place) = (@items[bucket.offset..], Int(row >> @bits))

  // Callers read the rows in order, which is too many streams for the processor to follow.
  items.prefetch(Int(bucket.starts[place + 1]) + 16)
  items[bucket.starts[place]..bucket.starts[place + 1]]
}

// Overwrites `pairs` with what `change` makes of each pair that's here, in no particular order.
pub inline fn Grouped.map_into(self, edit pairs: List<Pair>, change: pure fn(Pair) -> Pair) {
  var bounds: List<Int> = [0]
  for at, bucket in @buckets { bounds.push(bounds[at] + bucket.item_count()) }
  pairs.truncate(bounds[@buckets.size])
  parallel.parts(edit pairs, bounds, (number, edit part) => {
    bucket = @buckets[number]
    for place in 0..bucket.starts.size - 1 {
      for at in bucket.starts[place]..bucket.starts[place + 1] {
        row = Node(row_at(number, place, @bits))
        part[at] = change(Pair { row, item: @items[bucket.offset + at] })
      }
    }
  })
}

fn Bucket.item_count(self) -> Size { @starts[@starts.size - 1] }

// Returns how many pairs each node is in, as a row or as an item.
pub fn Grouped.degrees(self, row_count: Size) -> List<u32> {
  // Each part needs a count for every node, so there are only a few.
  parallel.fold(
    @buckets.size,
    4,
    List<u32>.filled(row_count, 0),
    (edit degrees, number) => @add_degrees(number, edit degrees),
    (edit degrees, take more) => {
      for node, degree in more { degrees[node] += degree }
    },
  )
}

fn Grouped.add_degrees(self, number: Size, edit degrees: [u32]) {
  bucket = @buckets[number]
  for place in 0..bucket.starts.size - 1 {
    size = bucket.starts[place + 1] - bucket.starts[place]
    if size > 0 { degrees[row_at(number, place, @bits)] += size }
  }

  items = @items[bucket.offset..][..bucket.item_count()]
  for at, item in items {
    if items.get(at + 32) is some(soon) { degrees.prefetch(soon) }
    degrees[item] += 1
  }
}
