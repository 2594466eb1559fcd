// Sixteen numbers that are worked on together, as one vector with AVX-512 or two with AVX2.
//
// These are inlined, so they only get wide vectors when they're called from a `simd fn`.

part proofs/blocks

pub const block_size = 16

pub type Block = [u32; block_size]

// A bit for each lane of a block.
pub type Lanes = Int where 0 <= it < 1 << block_size

pub inline fn load(items: [u32], at: Size) -> Block {
  require at + block_size <= items.size

  claim every k in 0..block_size { result[k] == items[at + k] }

  var block = [u32(0); block_size]
  for k in 0..block_size { block[k] = items[at + k] }
  block
}

pub inline fn store(edit items: [u32], at: Size, block: Block) {
  require at + block_size <= items.size

  for k in 0..block_size { items[at + k] = block[k] }
}

pub spec fn has_lane(lanes: Int, k: Int) -> Bool { 0 <= k < block_size and (lanes >> k) & 1 == 1 }

pub inline fn lanes_where(test: fn(Int) -> Bool) -> Lanes {
  claim every k in 0..block_size { has_lane(result, k) == test(k) }

  var lanes: u32 = 0
  for k in 0..block_size {
    lanes |= if test(k) { u32(1) << k } else { 0 }
  }

  Int(lanes)
}

// Returns the lanes that are in use, when `count` items are left.
pub inline fn first_lanes(count: Size) -> Lanes {
  claim every k in 0..block_size { has_lane(result, k) == (k < count) }

  (1 << min(count, block_size)) - 1
}

// A block is packed a half at a time, which keeps this table small.
const half = block_size / 2

// For each set of a half's lanes, their positions.
const positions: List<[u32; half]> = List.filled_by(1 << half, lanes => positions_of(lanes))

fn positions_of(lanes: Int) -> [u32; half] {
  var found = [u32(0); half], count = 0
  for k in 0..half {
    if (lanes >> k) & 1 == 0 { continue }
    found[count] = u32(k)
    count += 1
  }

  found
}

// Writes some of a block's lanes from `at` on. It may write junk in the rest of that block.
pub inline fn store_packed(edit items: [u32], at: Size, block: Block, lanes: Lanes) {
  require at + block_size <= items.size

  (low, high) = (lanes & ((1 << half) - 1), lanes >> half)
  var first = [u32(0); half], second = [u32(0); half]
  for k in 0..half { first[k] = block[k] }
  for k in 0..half { second[k] = block[half + k] }
  store_half(edit items, at, first, low)
  store_half(edit items, at + low.count_ones(), second, high)
}

inline fn store_half(edit items: [u32], at: Size, values: [u32; half], lanes: Int) {
  from = positions[lanes]
  for k in 0..half { items[at + k] = values[Int(from[k] % half)] }
}

// A list that has junk after its items, so that whole blocks can be written to it and read from it.
pub data Pile { padded: List<u32> = [], size: Size = 0 } where size <= padded.size

pub inline fn Pile.make_room(edit self, more: Size) {
  if @padded.size < @size + more + block_size { @grow(more) }
}

fn Pile.grow(edit self, more: Size) { @padded.grow_to(@size + @size / 2 + more + block_size, 0) }

pub inline fn Pile.items(self) -> [u32] { @padded[..@size] }
