// The terms and lemmas that show that a merge meets each shared item once, in order.
part of intersect

pub spec fn has_no_shared(a: [Node], b: [Node], from: Int, to: Int) -> Bool {
  0 <= from <= to <= a.size and every at in from..to { not b.has(a[at]) }
}

pub spec fn is_next_shared(a: [Node], b: [Node], from: Int, at: Int) -> Bool {
  has_no_shared(a, b, from, at) and at < a.size and b.has(a[at])
}

pub proof fn none_is_added(a: [Node], b: [Node], from: Int, to: Int) {
  about has_no_shared(a, b, from, to)

  require has_no_shared(a, b, from, to)

  claim a[..to].filter(node => b.has(node)) == a[..from].filter(node => b.has(node))
}

// Says whether a merge that has got this far has matched a's item at `in_a`.
pub spec fn is_met(a: [Node], b: [Node], a_at: Int, b_at: Int, in_a: Int) -> Bool {
  0 <= in_a < a.size
    and any in_b in 0..b.size { a[in_a] == b[in_b] and (in_a < a_at or in_b < b_at) }
}

// Says whether the blocks at these positions both have a's item at `in_a`.
pub spec fn is_in_blocks(a: [Node], b: [Node], a_at: Int, b_at: Int, in_a: Int) -> Bool {
  0 <= in_a < a.size
    and a_at <= in_a < a_at + block_size
    and any in_b in max(b_at, 0)..min(b_at + block_size, b.size) { a[in_a] == b[in_b] }
}

// Where a merge goes next in the first of these lists.
pub spec fn next_at(a: [Node], b: [Node], a_at: Int, b_at: Int) -> Int {
  require 0 <= a_at < a.size, 0 <= b_at < b.size

  (a_last, b_last) = (a[min(a_at + block_size, a.size) - 1], b[min(b_at + block_size, b.size) - 1])
  if a_last <= b_last { a_at + block_size } else { a_at }
}

// A step of a merge passes just the shared items of its two blocks, none of which it had passed.
pub proof fn step_meets_its_blocks(a: [Node], b: [Node], a_at: Int, b_at: Int) {
  require is_ascending(a), is_ascending(b), 0 <= a_at < a.size, 0 <= b_at < b.size

  claim every at in 0..a.size {
    Int(is_met(a, b, next_at(a, b, a_at, b_at), next_at(b, a, b_at, a_at), at))
      == Int(is_met(a, b, a_at, b_at, at)) + Int(is_in_blocks(a, b, a_at, b_at, at))
  }
}

// A merge meets the shared items in order.
proof fn blocks_are_next(a: [Node], b: [Node], a_at: Int, b_at: Int, at: Int) {
  require is_ascending(a), is_ascending(b), is_in_blocks(a, b, a_at, b_at, at)

  claim every i in 0..at {
    if b.has(a[i]) {
      is_met(a, b, a_at, b_at, i) or is_in_blocks(a, b, a_at, b_at, i)
    }
  }
}
