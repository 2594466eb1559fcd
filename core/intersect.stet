// Intersects sorted lists of nodes, by comparing a block of one with a block of the other.
//
// These are inlined, so they only get 32-byte vectors when they're called from a `simd fn`.

// Inside the package, nodes are numbered from 0. At 32 bits, a vector holds eight of them.
pub type Node = u32

// Blocks of 16 were no faster, even with AVX-512, as most lists are short.
pub const block_size = 8

// A list in ascending order, with no repeats. It's followed by a block of items that aren't its
// own, so that its last few can be loaded as a whole block, and need no loop of their own.
pub data Run { padded: [Node], size: Size } where size + block_size <= padded.size

// Once a list is this many times as long as the other, it's quicker to search it than to read it.
const search_ratio = 32

pub inline fn count_shared(a: Run, b: Run) -> Int {
  var count = 0
  if is_lopsided(a, b) {
    each_found(a, b, (_, _) => {
      count += 1
      true
    })
  } else {
    each_block_pair(a, b, (_, _, found) => {
      count += found.count_ones()
      true
    })
  }

  count
}

// Calls `visit` with each shared item's positions in a and b, in order, until it returns false.
pub inline fn each_shared(a: Run, b: Run, visit: fn(Size, Size) -> Bool) {
  if is_lopsided(a, b) { return each_found(a, b, visit) }
  each_block_pair(a, b, (a_at, b_at, found) => {
    var left = found
    while left != 0 {
      in_a = a_at + left.trailing_zeros()
      if not visit(in_a, b_at + lane_of(b, b_at, a.padded[in_a])) { return false }
      left &= left - 1
    }

    true
  })
}

inline fn is_lopsided(a: Run, b: Run) -> Bool {
  max(a.size, b.size) > search_ratio * min(a.size, b.size)
}

// Merges the lists a block at a time. `visit` gets each pair's positions and its `matches`.
inline fn each_block_pair(a: Run, b: Run, visit: fn(Size, Size, u32) -> Bool) {
  var a_at: Size = 0, b_at: Size = 0
  while a_at < a.size and b_at < b.size {
    a_last = a.padded[min(a_at + block_size - 1, a.size - 1)]
    b_last = b.padded[min(b_at + block_size - 1, b.size - 1)]
    if not visit(a_at, b_at, matches(a, a_at, b, b_at)) { return }

    // The block that ends first can match nothing more. A branch here would be unpredictable.
    a_at += block_size * Int(a_last <= b_last)
    b_at += block_size * Int(b_last <= a_last)
  }
}

// Compares each item in a block of a with each in a block of b. Bit k of the result says whether
// item k of a's block was found.
inline fn matches(a: Run, a_at: Size, b: Run, b_at: Size) -> u32 {
  require a_at < a.size, b_at < b.size

  claim every k in 0..32 {
    has_bit(result, k)
      == (k < block_size and a_at + k < a.size and any j in 0..block_size {
        b_at + j < b.size and b.padded[b_at + j] == a.padded[a_at + k]
      })
  }

  var ours = [Node(0); block_size], theirs = [Node(0); block_size], hits = [u32(0); block_size]
  for k in 0..block_size { ours[k] = a.padded[a_at + k] }
  for k in 0..block_size { theirs[k] = b.padded[b_at + k] }

  // Lanes past the end of b repeat one of its own items, so that the padding can't match.
  b_count = i32(min(b.size - b_at, block_size))
  filler = b.padded[b_at]
  for k in 0..block_size {
    theirs[k] = if i32(k) < b_count { theirs[k] } else { filler }
  }

  // In eight turns, lane k meets every lane k ^ turn. Each turn is one shuffle and one comparison.
  for turn in 0..block_size {
    for k in 0..block_size {
      hits[k] |= if ours[k] == theirs[k ^ turn] { 0xffff_ffff } else { 0 }
    }
  }

  var found: u32 = 0
  for k in 0..block_size {
    found |= if hits[k] != 0 { u32(1) << k } else { 0 }
  }

  found & ((u32(1) << min(a.size - a_at, block_size)) - 1)
}

// Returns the first lane of a block that holds an item.
inline fn lane_of(run: Run, at: Size, item: Node) -> Int {
  require at < run.size

  var found: u32 = 0
  for k in 0..block_size {
    found |= if run.padded[at + k] == item { u32(1) << k } else { 0 }
  }

  found.trailing_zeros()
}

// Does what `each_shared` does, by searching the longer list for each item of the shorter.
inline fn each_found(a: Run, b: Run, visit: fn(Size, Size) -> Bool) {
  a_is_short = a.size <= b.size
  short = if a_is_short { a.padded[..a.size] } else { b.padded[..b.size] }
  long = if a_is_short { b.padded[..b.size] } else { a.padded[..a.size] }

  var in_long: Size = 0
  for in_short, item in short {
    in_long = gallop(long, in_long, item)
    if in_long == long.size { return }
    if long[in_long] != item { continue }
    (in_a, in_b) = if a_is_short { (in_short, in_long) } else { (in_long, in_short) }
    if not visit(in_a, in_b) { return }
  }
}

// Returns the first position from `from` on whose item isn't less than `item`. Its steps double, so
// its time depends on how far it goes, and not on the size of the list.
inline fn gallop(items: [Node], from: Size, item: Node) -> Size {
  var low = from, step: Size = block_size
  while low + step < items.size and items[low + step] < item {
    low += step
    step *= 2
  }

  low + items[low..min(low + step, items.size)].partition_point(each => each < item)
}

// Adds 1 to `tallies` at the position of each item of a that b has too, and returns how many those
// are. Like a run, `tallies` is followed by a block of padding.
pub inline fn tally_shared(a: Run, b: Run, edit tallies: [u32]) -> Int {
  require a.size + block_size <= tallies.size

  var count = 0
  if is_lopsided(a, b) {
    each_found(a, b, (in_a, _) => {
      tallies[in_a] += 1
      count += 1
      true
    })
  } else {
    each_block_pair(a, b, (a_at, _, found) => {
      // A tally counts nodes, so it fits. A guard would keep this from being one instruction.
      for k in 0..block_size { tallies[a_at + k] +%= (found >> k) & 1 }
      count += found.count_ones()
      true
    })
  }

  count
}
