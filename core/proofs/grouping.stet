// The terms and lemmas that show that each row gets just its own pairs' items.
part of grouping

spec fn stretch(items: [Node], starts: [u32], place: Int) -> [Node] {
  if 0 <= place < starts.size - 1 and starts[place] <= starts[place + 1] <= items.size {
    items[starts[place]..starts[place + 1]]
  } else {
    []
  }
}

// Says whether a bucket's rows have what the pairs gave them.
spec fn has_rows(
  items: [Node],
  starts: [u32],
  pairs: [Pair],
  bucket: Int,
  bits: BucketBits,
  order: Order,
) -> Bool {
  opaque

  are_cuts(starts, items.size) and every row: Node {
    if bucket_of(row, bits) == bucket {
      is_in_order(stretch(items, starts, row >> bits), items_of(pairs, row), row, order)
    }
  }
}

spec fn in_bucket(pairs: [Pair], bucket: Int, bits: BucketBits) -> [Pair] {
  pairs.filter(pair => bucket_of(pair.row, bits) == bucket)
}

spec fn in_place(pairs: [Pair], place: Int, bits: BucketBits) -> [Node] {
  pairs.filter(pair => pair.row >> bits == place).map(pair => pair.item)
}

spec fn is_by_bucket(chunk: [Pair], starts: [u32], given: [Pair], bits: BucketBits) -> Bool {
  starts.size == (1 << bits) + 1 and are_cuts(starts, chunk.size) and every bucket in 0..1 << bits {
    chunk[starts[bucket]..starts[bucket + 1]] == in_bucket(given, bucket, bits)
  }
}

proof fn rows_ignore_the_rest(
  items: [Node],
  start: Int,
  end: Int,
  starts: [u32],
  pairs: [Pair],
  bucket: Int,
  bits: BucketBits,
  order: Order,
) {
  require 0 <= start <= end <= items.size,
    has_rows(items[start..end], starts, pairs, bucket, bits, order)

  claim has_rows(items[start..], starts, pairs, bucket, bits, order)
}

proof fn rows_are_found_again(bits: BucketBits) {
  claim every row: Node { row_at(bucket_of(row, bits), row >> bits, bits) == row }
}

proof fn bucket_and_place_give_row(pairs: [Pair], row: Node, bits: BucketBits) {
  require every pair in pairs { bucket_of(pair.row, bits) == bucket_of(row, bits) }

  claim in_place(pairs, row >> bits, bits) == items_of(pairs, row)

  rows_are_found_again(bits)
  if pairs.size > 0 {
    bucket_and_place_give_row(pairs[..pairs.size - 1], row, bits)
  }
}

proof fn pieces_make_bucket(
  pairs: [Pair],
  chunks: [Int],
  pieces: [[Pair]],
  bucket: Int,
  bits: BucketBits,
) {
  require pieces.size < chunks.size, chunks[0] == 0
  require every k in 0..pieces.size {
    0 <= chunks[k] <= chunks[k + 1] <= pairs.size
      and pieces[k] == in_bucket(pairs[chunks[k]..chunks[k + 1]], bucket, bits)
  }

  claim joined(pieces) == in_bucket(pairs[..chunks[pieces.size]], bucket, bits)

  if pieces.size > 0 {
    last = pieces.size - 1
    pieces_make_bucket(pairs, chunks, pieces[..last], bucket, bits)
  }
}

proof fn bucket_has_whole_row(pairs: [Pair], row: Node, bits: BucketBits) {
  claim items_of(in_bucket(pairs, bucket_of(row, bits), bits), row) == items_of(pairs, row)
}

proof fn places_are_found_again(bucket: Size, place: Size, bits: BucketBits) {
  require bucket < 1 << bits, place < 1 << 32, 0 <= row_at(bucket, place, bits) < 1 << 32

  claim bucket_of(Node(row_at(bucket, place, bits)), bits) == bucket
  claim row_at(bucket, place, bits) >> bits == place
}

pub proof fn items_are_of_pairs(pairs: [Pair], row: Node, item: Node) {
  claim items_of(pairs, row).has(item) == pairs.has(Pair { row, item })
}

pub proof fn items_keep_their_order(pairs: [Pair], row: Node) {
  require every j in 0..pairs.size {
    every i in 0..j {
      pairs[i].row != pairs[j].row or pairs[i].item < pairs[j].item
    }
  }

  claim is_ascending(items_of(pairs, row))

  if pairs.size > 0 { items_keep_their_order(pairs[..pairs.size - 1], row) }
}

// Says whether these have each of a bucket's pairs, with its new numbers.
spec fn Grouped.is_renumbered(self, bucket: Int, pairs: [Pair], numbers: [Node]) -> Bool {
  opaque

  every row: Node {
    if bucket_of(row, @bits) == bucket {
      every item in @of(row) { pairs.has(renumbered(row, item, numbers)) }
    }
  }
}

// Says whether each node of the pairs in buckets first..end has a degree.
spec fn Grouped.are_counted(self, degrees: [u32], first: Int, end: Int) -> Bool {
  every row: Node {
    if first <= bucket_of(row, @bits) < end {
      every item in @of(row) { has_degree(degrees, row) and has_degree(degrees, item) }
    }
  }
}
