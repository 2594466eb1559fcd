// A counting sort: it deals items out by a small key, and keeps the order of those that tie.

part proofs/dealing

// What `value` makes of the items that have one key.
pub spec fn with_key<T: Exact, U: Exact>(
  items: [T],
  k: Int,
  key: fn(T) -> Int,
  value: fn(T) -> U,
) -> [U] {
  items.filter(item => key(item) == k).map(value)
}

pub spec fn joined<T: Exact>(pieces: [[T]]) -> [T] {
  if pieces.size == 0 { [] } else { joined(pieces[..pieces.size - 1]) + pieces[pieces.size - 1] }
}

// Says whether `starts` cuts a list of this size into stretches, from its first item on.
pub spec fn are_cuts(starts: [u32], size: Int) -> Bool {
  starts.size > 0 and starts[0] == 0 and every j in 0..starts.size {
    starts[j] <= size and every i in 0..j { starts[i] <= starts[j] }
  }
}

// Writes a value for each item of the pieces, in order of key. Returns where each key's values
// start, and where the last one's end.
pub inline fn deal<T: Plain, U: Plain>(
  pieces: [[T]],
  key_count: Size,
  key: fn(T) -> Size,
  value: fn(T) -> U,
  edit dealt: [U],
) -> List<u32> {
  spec all = joined(pieces)

  claim result.size == key_count + 1 and are_cuts(result, dealt.size)
  claim every item in all { key(item) < key_count }
  claim every k in 0..key_count {
    identical(dealt[result[k]..result[k + 1]], with_key(all, k, key, value))
  }

  var next = List<u32>.filled(key_count + 2, 0)
  for at, piece in pieces {
    invariant next.size == key_count + 2 and next[0] == 0 and next[1] == 0
    invariant every item in joined(pieces[..at]) { key(item) < key_count }
    invariant every k in 0..key_count {
      next[k + 2] == with_key(joined(pieces[..at]), k, key, value).size
    }

    if pieces.get(at + 1) is some(soon) {
      for line in 0..soon.size by 8 { soon.prefetch(line) }
    }

    for done, item in piece {
      invariant next.size == key_count + 2 and next[0] == 0 and next[1] == 0
      invariant every it in piece[..done] { key(it) < key_count }
      invariant every k in 0..key_count {
        next[k + 2] == with_key(joined(pieces[..at]) + piece[..done], k, key, value).size
      }

      next[key(item) + 2] += 1
    }
  }

  spec sizes = next
  for at in 1..next.size {
    invariant next.size == key_count + 2 and next[0] == 0
    invariant every i in at..next.size { next[i] == sizes[i] }
    invariant every i in 1..at { next[i] == next[i - 1] + sizes[i] }

    next[at] += next[at - 1]
  }

  spec starts = next[1..]
  prove every k in 0..key_count {
    starts[k + 1] == starts[k] + with_key(all, k, key, value).size
  }

  prove every j in 0..starts.size {
    every i in 0..j { starts[i] <= starts[j] }
  }

  for at, piece in pieces {
    invariant next.size == key_count + 2 and next[0] == 0
    invariant every k in 0..key_count {
      has_at(dealt, starts[k], next[k + 1], with_key(joined(pieces[..at]), k, key, value))
    }

    for done, item in piece {
      spec before = joined(pieces[..at]) + piece[..done]

      invariant next.size == key_count + 2 and next[0] == 0
      invariant every k in 0..key_count {
        has_at(dealt, starts[k], next[k + 1], with_key(before, k, key, value))
      }

      prove every k in 0..key_count {
        with_key(before + [item], k, key, value).size <= with_key(all, k, key, value).size
      } by {
        part_has_no_more(pieces, at, done, k, key, value)
      }

      own = key(item)
      spec spot = next[own + 1]
      prove every k in 0..key_count {
        identical(
          with_key(before + [item], k, key, value),
          with_key(before, k, key, value) + if k == own { [value(item)] } else { [] },
        )
      }

      prove every k in 0..key_count { next[k + 1] + Int(k == own) <= starts[k + 1] }
      prove every k in 0..key_count { k == own or spot < starts[k] or next[k + 1] <= spot } by {
        prove starts[own] <= spot < starts[own + 1] and next[k + 1] <= starts[k + 1]
        if k < own {
          prove starts[k + 1] <= starts[own]
        } else if k > own {
          prove starts[own + 1] <= starts[k]
        }
      }

      edit place = next[own + 1]
      dealt[place] = value(item)
      place += 1
      prove identical(joined(pieces[..at]) + piece[..done + 1], before + [item])
    }
  }

  prove every k in 0..key_count + 1 { next[k] == starts[k] and next[k] <= dealt.size }
  next.pop()
  next
}
