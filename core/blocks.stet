// Eight numbers that are worked on together, as one vector.
//
// These are inlined, so they only get 32-byte vectors when they're called from a `simd fn`.

import hint

// Blocks of 16 were no faster, even with AVX-512, as most lists are short.
pub const block_size = 8

pub type Block = [u32; block_size]

// A bit for each lane of a block.
pub type Lanes = Int where 0 <= it < 1 << block_size

pub inline fn load(items: [u32], at: Size) -> Block {
  require at + block_size <= items.size

  claim every k in 0..block_size { result[k] == items[at + k] }

  var block = [u32(0); block_size]
  for k in 0..block_size { block[k] = items[at + k] }
  block
}

pub inline fn store(edit items: [u32], at: Size, block: Block) {
  require at + block_size <= items.size

  for k in 0..block_size { items[at + k] = block[k] }
}

pub inline fn lanes_where(test: fn(Int) -> Bool) -> Lanes {
  var lanes: u32 = 0
  for k in 0..block_size {
    lanes |= if test(k) { u32(1) << k } else { 0 }
  }

  Int(lanes)
}

// Returns the lanes that are in use, when `count` items are left.
pub inline fn first_lanes(count: Size) -> Lanes { (1 << min(count, block_size)) - 1 }

// For each set of lanes, their positions.
const positions: List<Block> = List.filled_by(1 << block_size, lanes => positions_of(lanes))

fn positions_of(lanes: Int) -> Block {
  var found = [u32(0); block_size], count = 0
  for k in 0..block_size {
    if (lanes >> k) & 1 == 0 { continue }
    found[count] = u32(k)
    count += 1
  }

  found
}

// Writes some of a block's lanes from `at` on. What it writes in the rest of that block is junk.
pub inline fn store_packed(edit items: [u32], at: Size, block: Block, lanes: Lanes) {
  store(edit items, at, pick(block, positions[lanes]))
}

// Returns the lanes of a block that the low three bits of each position name.
pub inline fn pick(block: Block, from: Block) -> Block {
  var picked = [u32(0); block_size]
  for k in 0..block_size { picked[k] = block[Int(from[k] & 7)] }
  picked
}

// A list that has junk after its items, so that whole blocks can be written to it and read from it.
pub data Pile { padded: List<u32> = [], size: Size = 0 }

pub inline fn Pile.make_room(edit self, more: Size) {
  if @padded.size < @size + more + block_size { @grow(more) }
}

fn Pile.grow(edit self, more: Size) {
  hint.no_inline()
  @padded.grow_to(@size + @size / 2 + more + block_size, 0)
}

pub inline fn Pile.items(self) -> [u32] { @padded[..@size] }
