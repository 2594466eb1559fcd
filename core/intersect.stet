// Intersects sorted lists of nodes, by comparing a block of one with a block of the other.
//
// These are inlined, so they only get wide vectors when they're called from a `simd fn`.
import ./blocks { Block, Lanes, block_size, lanes_where, load }

// Inside the package, nodes are numbered from 0. At 32 bits, a block holds sixteen of them.
pub type Node = u32

// A list in ascending order, with no repeats. It's followed by a block of items that aren't its
// own, so that its last few can be loaded as a whole block, and need no loop of their own.
pub data Run { padded: [Node], size: Size } where size + block_size <= padded.size

pub spec fn Run.items(self) -> [Node] { @padded[..@size] }

pub spec fn is_ascending(items: [Node]) -> Bool {
  every j in 0..items.size {
    every i in 0..j { items[i] < items[j] }
  }
}

// Once a list is this many times as long as the other, it's quicker to search it than to read it.
const search_ratio = 32

// Calls `visit` with each shared item's positions in a and b, in order, until it returns false.
pub inline fn each_shared(a: Run, b: Run, visit: fn(Size, Size) -> Bool) {
  if is_lopsided(a, b) { return each_found(a, b, visit) }
  each_block_pair(a, b, (a_at, b_at, found) => {
    var in_a = Int(lanes_in_first(found)), in_b = Int(lanes_in_second(found))
    while in_a != 0 {
      if not visit(a_at + in_a.trailing_zeros(), b_at + in_b.trailing_zeros()) { return false }
      in_a &= in_a - 1
      in_b &= in_b - 1
    }

    true
  })
}

inline fn is_lopsided(a: Run, b: Run) -> Bool {
  max(a.size, b.size) > search_ratio * min(a.size, b.size)
}

// Merges the lists a block at a time. `visit` gets each pair's positions and its `matches`.
pub inline fn each_block_pair(a: Run, b: Run, visit: fn(Size, Size, Matches) -> Bool) {
  var a_at: Size = 0, b_at: Size = 0
  while a_at < a.size and b_at < b.size {
    a_last = a.padded[min(a_at + block_size - 1, a.size - 1)]
    b_last = b.padded[min(b_at + block_size - 1, b.size - 1)]
    if not visit(a_at, b_at, matches(a, a_at, b, b_at)) { return }

    // The block that ends first can match nothing more. A branch here would be unpredictable.
    a_at += block_size * Int(a_last <= b_last)
    b_at += block_size * Int(b_last <= a_last)
  }
}

// For each item of one block, the lane where another block has it, or `absent`.
pub type Matches = Block

pub const absent = block_size

// Compares each item in a block of a with each in a block of b.
inline fn matches(a: Run, a_at: Size, b: Run, b_at: Size) -> Matches {
  require a_at < a.size, b_at < b.size

  claim every k in 0..block_size {
    (result[k] != absent)
      == (a_at + k < a.size and any j in 0..block_size {
        b_at + j < b.size and b.padded[b_at + j] == a.padded[a_at + k]
      })
  }

  claim every k in 0..block_size {
    result[k] == absent
      or (result[k] < block_size
        and b_at + result[k] < b.size
        and b.padded[b_at + result[k]] == a.padded[a_at + k])
  }

  ours = load(a.padded, a_at)
  var found = [u32(absent); block_size]

  // The first lane is compared last, so that b's own items take the place of its padding.
  for j in reverse 0..block_size {
    theirs = b.padded[b_at + j]
    for k in 0..block_size {
      found[k] = if ours[k] == theirs { u32(j) } else { found[k] }
    }
  }

  (a_count, b_count) = (u32(min(a.size - a_at, block_size)), u32(min(b.size - b_at, block_size)))
  for k in 0..block_size {
    found[k] = if (u32(k) < a_count) & (found[k] < b_count) { found[k] } else { absent }
  }

  found
}

pub inline fn lanes_in_first(found: Matches) -> Lanes { lanes_where(k => found[k] != absent) }

pub inline fn lanes_in_second(found: Matches) -> Lanes {
  var lanes: u32 = 0
  for k in 0..block_size { lanes |= u32(1) << (found[k] & 31) }
  Int(lanes) & ((1 << block_size) - 1)
}

// Given a value for each item of the second block, returns the value of each item's match. A lane
// that has no match gets junk.
pub inline fn partners(found: Matches, values: Block) -> Block {
  var picked = [u32(0); block_size]
  for k in 0..block_size { picked[k] = values[Int(found[k] % block_size)] }
  picked
}

// Does what `each_shared` does, by searching the longer list for each item of the shorter.
inline fn each_found(a: Run, b: Run, visit: fn(Size, Size) -> Bool) {
  a_is_short = a.size <= b.size
  short = if a_is_short { a.padded[..a.size] } else { b.padded[..b.size] }
  long = if a_is_short { b.padded[..b.size] } else { a.padded[..a.size] }

  var in_long: Size = 0
  for in_short, item in short {
    in_long = gallop(long, in_long, item)
    if in_long == long.size { return }
    if long[in_long] != item { continue }
    (in_a, in_b) = if a_is_short { (in_short, in_long) } else { (in_long, in_short) }
    if not visit(in_a, in_b) { return }
  }
}

// Returns the first position from `from` on whose item isn't less than `item`. Its steps double, so
// its time depends on how far it goes, and not on the size of the list.
inline fn gallop(items: [Node], from: Size, item: Node) -> Size {
  var low = from, step: Size = block_size
  while low + step < items.size and items[low + step] < item {
    low += step
    step *= 2
  }

  low + items[low..min(low + step, items.size)].partition_point(each => each < item)
}
