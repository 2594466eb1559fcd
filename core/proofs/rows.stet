// The lemmas that find an item's row from its position.
part of rows

spec fn last_start(starts: [u32], at: Int, end: Int) -> Int {
  require 0 <= end < starts.size, starts[0] <= at < starts[end]
  decreases end

  claim 0 <= result < end and starts[result] <= at < starts[result + 1]

  if starts[end - 1] <= at { end - 1 } else { last_start(starts, at, end - 1) }
}

pub proof fn Rows.starts_rise(self) {
  claim every j in 0..@starts.size {
    every i in 0..j { @starts[i] <= @starts[j] }
  }
}

pub proof fn Rows.items_are_in_rows(self) {
  claim every at in 0..@item_count() { @of(@row_at(at))[at - @starts[@row_at(at)]] == @items[at] }
  claim every at in 0..@item_count() {
    every row in 0..@starts.size { (at < @starts[row]) == (@row_at(at) < row) }
  }
}
