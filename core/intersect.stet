// Intersects sorted lists of nodes, by comparing a block of one with a block of the other.
//
// These are inlined, so they only get wide vectors when they're called from a `simd fn`.
part proofs/intersect

import masks
import ./blocks { Block, Lanes, block_size, has_lane, lanes_where, load }

// Inside the package, nodes are numbered from 0. At 32 bits, a block holds sixteen of them.
pub type Node = u32

// A list in ascending order, with no repeats. It's followed by a block of items that aren't its
// own, so that its last few can be loaded as a whole block, and need no loop of their own.
pub data Run { padded: [Node], size: Size } where size + block_size <= padded.size

pub spec fn Run.items(self) -> [Node] { @padded[..@size] }

pub spec fn is_ascending(items: [Node]) -> Bool {
  every j in 0..items.size {
    every i in 0..j { items[i] < items[j] }
  }
}

pub spec fn shared_count(a: [Node], b: [Node]) -> Int { a.count(node => b.has(node)) }

pub inline fn Run.after(self, count: Size) -> Run {
  Run { padded: @padded[count..], size: @size - count }
}

// Once a list is this many times as long as the other, it's quicker to search it than to read it.
const search_ratio = 32

// Calls `visit(done, at)` with the position in a of each item that b has too, in order. `done` is
// one more than the position before, for a caller's invariant to say what it has so far.
pub inline fn each_shared(a: Run, b: Run, visit: fn(Int, Int)) {
  proved require is_ascending(a.items()), is_ascending(b.items())

  if is_lopsided(a, b) { return each_found(a, b, visit) }
  var done = 0
  each_block_pair(a, b, (a_at, b_at, found) => {
    invariant 0 <= done <= a.size
    invariant every at in 0..a.size {
      is_met(a.items(), b.items(), a_at, b_at, at) == (at < done and b.items().has(a.padded[at]))
    }

    proof step_meets_its_blocks(a.items(), b.items(), a_at, b_at)
    prove every k in 0..block_size {
      (found[k] != absent) == is_in_blocks(a.items(), b.items(), a_at, b_at, a_at + k)
    }

    spec before = done
    var lanes = u64(lanes_in_first(found))
    while lanes != 0 {
      invariant before <= done <= a.size
      invariant every k in 0..64 {
        has_bit(lanes, k) == (k < block_size and found[k] != absent and a_at + k >= done)
      }

      invariant every at in before..done {
        is_in_blocks(a.items(), b.items(), a_at, b_at, at) == b.items().has(a.padded[at])
      }

      at = a_at + masks.first_set_bit(lanes)
      prove is_in_blocks(a.items(), b.items(), a_at, b_at, at)
      prove every i in done..at { not is_in_blocks(a.items(), b.items(), a_at, b_at, i) }
      proof blocks_are_next(a.items(), b.items(), a_at, b_at, at)
      prove is_next_shared(a.items(), b.items(), done, at)
      visit(done, at)
      done = at + 1
      lanes = masks.clear_first_set_bit(lanes)
    }
  })

  prove has_no_shared(a.items(), b.items(), done, a.size)
}

pub inline fn is_lopsided(a: Run, b: Run) -> Bool {
  max(a.size, b.size) > search_ratio * min(a.size, b.size)
}

// Merges the lists a block at a time. `visit` gets each pair's positions and its `matches`.
pub inline fn each_block_pair(a: Run, b: Run, visit: fn(Int, Int, Matches)) {
  var a_at: Size = 0, b_at: Size = 0
  while a_at < a.size and b_at < b.size {
    a_last = a.padded[min(a_at + block_size - 1, a.size - 1)]
    b_last = b.padded[min(b_at + block_size - 1, b.size - 1)]
    visit(a_at, b_at, matches(a, a_at, b, b_at))

    // The block that ends first can match nothing more. A branch here would be unpredictable.
    a_at += block_size * Int(a_last <= b_last)
    b_at += block_size * Int(b_last <= a_last)
  }
}

// For each item of one block, the lane where another block has it, or `absent`.
pub type Matches = Block

pub const absent = block_size

// Compares each item in a block of a with each in a block of b.
inline fn matches(a: Run, a_at: Size, b: Run, b_at: Size) -> Matches {
  require a_at < a.size, b_at < b.size

  claim every k in 0..block_size {
    (result[k] != absent)
      == (a_at + k < a.size and any j in 0..block_size {
        b_at + j < b.size and b.padded[b_at + j] == a.padded[a_at + k]
      })
  }

  claim every k in 0..block_size {
    result[k] == absent
      or (result[k] < block_size
        and b_at + result[k] < b.size
        and b.padded[b_at + result[k]] == a.padded[a_at + k])
  }

  ours = load(a.padded, a_at)
  var found = [u32(absent); block_size]

  // The first lane is compared last, so that b's own items take the place of its padding.
  for j in reverse 0..block_size {
    theirs = b.padded[b_at + j]
    for k in 0..block_size {
      found[k] = if ours[k] == theirs { u32(j) } else { found[k] }
    }
  }

  (a_count, b_count) = (u32(min(a.size - a_at, block_size)), u32(min(b.size - b_at, block_size)))
  for k in 0..block_size {
    found[k] = if (u32(k) < a_count) & (found[k] < b_count) { found[k] } else { absent }
  }

  found
}

pub inline fn lanes_in_first(found: Matches) -> Lanes { lanes_where(k => found[k] != absent) }

pub inline fn lanes_in_second(found: Matches) -> Lanes {
  claim if every k in 0..block_size { found[k] <= absent } {
    every j in 0..block_size {
      has_lane(result, j) == any k in 0..block_size { found[k] == j }
    }
  }

  var lanes: u32 = 0
  for k in 0..block_size { lanes |= u32(1) << (found[k] & 31) }
  Int(lanes) & ((1 << block_size) - 1)
}

// Given a value for each item of the second block, returns the value of each item's match. A lane
// that has no match gets junk.
pub inline fn partners(found: Matches, values: Block) -> Block {
  var picked = [u32(0); block_size]
  for k in 0..block_size { picked[k] = values[Int(found[k] % block_size)] }
  picked
}

// Does what `each_shared` does, by searching the longer list for each item of the shorter.
inline fn each_found(a: Run, b: Run, visit: fn(Int, Int)) {
  proved require is_ascending(a.items()), is_ascending(b.items())

  a_is_short = a.size <= b.size
  short = if a_is_short { a.padded[..a.size] } else { b.padded[..b.size] }
  long = if a_is_short { b.padded[..b.size] } else { a.padded[..a.size] }

  var in_long: Size = 0, done = 0
  for in_short, item in short {
    invariant in_long <= long.size and 0 <= done <= a.size
    invariant in_short == short.size or every at in 0..in_long { long[at] < short[in_short] }
    invariant every at in done..a.size {
      if b.items().has(a.padded[at]) { in_short < short.size and short[in_short] <= a.padded[at] }
    }

    invariant done == 0 or (in_short > 0 and a.padded[done - 1] <= short[in_short - 1])

    in_long = gallop(long, in_long, item)
    if in_long == long.size { break }
    if long[in_long] != item { continue }
    at = if a_is_short { in_short } else { in_long }
    prove is_next_shared(a.items(), b.items(), done, at)
    visit(done, at)
    done = at + 1
  }

  prove has_no_shared(a.items(), b.items(), done, a.size)
}

// Returns the least item that both lists have. It takes little time in the longer one's size.
pub fn first_shared(a: [Node], b: [Node]) -> Node? {
  proved require is_ascending(a), is_ascending(b)

  claim if result is some(found) { a.has(found) and b.has(found) }
  claim every item in a {
    if b.has(item) { result is some(found) and found <= item }
  }

  (short, long) = if a.size <= b.size { (a, b) } else { (b, a) }
  var in_long: Size = 0
  for done, item in short {
    invariant in_long <= long.size and every it in short[..done] { not long.has(it) }
    invariant done == short.size or every at in 0..in_long { long[at] < short[done] }

    in_long = gallop(long, in_long, item)
    if long.get(in_long) == item { return item }
  }

  none
}

// Returns the first position from `from` on whose item isn't less than `item`. Its steps double, so
// its time depends on how far it goes, and not on the size of the list.
inline fn gallop(items: [Node], from: Size, item: Node) -> Size {
  require from <= items.size
  proved require is_ascending(items)

  claim from <= result <= items.size
  claim every at in from..items.size { (items[at] < item) == (at < result) }

  var low = from, step: Size = block_size
  while low + step < items.size and items[low + step] < item {
    invariant every at in from..low { items[at] < item }

    low += step
    step *= 2
  }

  low + items[low..min(low + step, items.size)].partition_point(each => each < item)
}
