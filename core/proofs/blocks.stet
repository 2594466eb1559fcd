// The lemmas that count lanes.
part of blocks

pub proof fn ones_are_lanes(lanes: Lanes) {
  claim lanes.count_ones() == range_list(0, block_size).count(k => has_lane(lanes, k))
}

// A count over positions grows by the number of lanes, if just those of one block start to pass.
pub proof fn count_gains_lanes(
  size: Int,
  at: Int,
  lanes: Lanes,
  was: fn(Int) -> Bool,
  now: fn(Int) -> Bool,
) {
  require 0 <= at <= size, every k in 0..block_size { not has_lane(lanes, k) or at + k < size }
  require every i in 0..size { Int(now(i)) == Int(was(i)) + Int(has_lane(lanes, i - at)) }

  claim range_list(0, size).count(now) == range_list(0, size).count(was) + lanes.count_ones()

  ones_are_lanes(lanes)
  prove every n in 0..size + 1 {
    range_list(0, n).count(now)
      == range_list(0, n).count(was)
        + range_list(0, min(n - at, block_size)).count(k => has_lane(lanes, k))
  }

  prove every n in min(size - at, block_size)..block_size + 1 {
    range_list(0, n).count(k => has_lane(lanes, k))
      == range_list(0, min(size - at, block_size)).count(k => has_lane(lanes, k))
  }
}
