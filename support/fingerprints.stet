// Boils answers down to one number, so that bench/ and scale/ can compare two builds or two runs.

// Adds a number to a fingerprint, which starts at 0.
pub fn mix(edit mixed: Int, n: Int) { mixed = (mixed.rotate_left(5) ^ n) *% 0x2545_f491_4f6c_dd1d }

// Depends on every item, and on their order.
pub fn fingerprint<T: Any>(items: [T], number: fn(T) -> Int) -> Int {
  var mixed = 0
  for item in items { mix(edit mixed, number(item)) }
  mixed
}
