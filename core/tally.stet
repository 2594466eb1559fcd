// A score for each of some nodes. Its cost depends on how many are scored, and not on the size of
// the network, so that a question about one node of a large network stays quick.
import ./intersect { Node }

// An open-addressed hash table. No node has a score of 0, so that marks a free slot.
pub type Tally {
  slots: List<Slot> = [],
  filled: List<u32> = [],
  head_start: F64 = 0.0,
  multiplier: u64 = 0,
  bits: Bits = 1,
}

type Slot { node: Node = 0, score: F64 = 0.0 }
type Bits = Int where 1 <= it <= 32

pub fn Tally.new() -> Tally { Tally {} }

// Prepares an empty tally for up to `count` additions, to nodes that are less than `node_limit`.
// Each node that's added to starts from `head_start`.
pub fn Tally.prepare(edit self, count: Size, node_limit: Size, head_start: F64 = 0.0) {
  require @filled.is_empty()

  // A table with a slot for every node needs no hashing, and has no collisions.
  (direct_bits, hashed_bits) = (max(node_limit.bit_width(), 1), count.bit_width() + 1)
  @bits = min(direct_bits, hashed_bits)
  @multiplier = if @bits == direct_bits { u64(1) << (64 - @bits) } else { 0x9e37_79b9_7f4a_7c15 }
  @slots.grow_to(1 << @bits, Slot {})
  @head_start = head_start
}

pub inline fn Tally.add(edit self, node: Node, weight: F64) {
  var at = Int((u64(node) *% @multiplier) >> (64 - @bits))
  while @slots[at].node != node and @slots[at].score != 0.0 { at = (at + 1) & ((1 << @bits) - 1) }

  if @slots[at].score == 0.0 {
    @filled.push(u32(at))
    @slots[at] = Slot { node, score: @head_start }
  }

  @slots[at].score += weight
}

// Visits each node with its score, and leaves the tally empty.
pub inline fn Tally.drain(edit self, visit: fn(Node, F64)) {
  for at in @filled {
    slot = replace(edit @slots[at], Slot {})
    visit(slot.node, slot.score)
  }

  @filled.clear()
}
