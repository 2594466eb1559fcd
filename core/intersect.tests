import random

// The padding is chosen to match the other list, as the next row of a real network may.
fn expect_plain_answers(a: [Node], b: [Node]) {
  (a_padded, b_padded) = (a + padding_from(b), b + padding_from(a))
  (a_run, b_run) = (Run { padded: a_padded, size: a.size }, Run { padded: b_padded, size: b.size })

  var visited = List<Int>()
  each_shared(a_run, b_run, (_, at) => visited.push(at))
  expect visited == List.filled_by(a.size, at => at).filter(at => b.has(a[at]))
  expect first_shared(a, b) == a.filter(item => b.has(item)).first()

  var partners = List<Int?>.filled(a_padded.size, none)
  each_block_pair(a_run, b_run, (a_at, b_at, found) => {
    for k in 0..block_size {
      if found[k] == absent { continue }
      expect partners[a_at + k] is none
      partners[a_at + k] = b_at + found[k]
    }
  })

  expect partners == a.map(item => b.find(item)) + List.filled(block_size, none)
}

fn padding_from(other: [Node]) -> List<Node> {
  List.filled_by(block_size, k => other.get(other.size - 1 - k) else 0)
}

fn multiples(step: Int, count: Int) -> List<Node> { List.filled_by(count, n => Node(n * step)) }

test "lists of every size around the ends of the first blocks" {
  for a_size in 0..=3 * block_size + 1 {
    for b_size in 0..=3 * block_size + 1 {
      for (a_step, b_step) in [(1, 1), (2, 3), (5, 1)] {
        expect_plain_answers(multiples(a_step, a_size), multiples(b_step, b_size))
      }
    }
  }
}

test "each lane is compared with each other lane" {
  for a_lane in 0..block_size {
    for b_lane in 0..block_size {
      a = List.filled_by(block_size, k => Node(1000 + 20 * (k - a_lane)))
      b = List.filled_by(block_size, k => Node(1000 + k - b_lane))
      expect_plain_answers(a, b)
    }
  }
}

test "a search finds an item at any position of a long list, and none between or beyond" {
  long = multiples(2, 150)
  for item in 0..303 {
    expect_plain_answers([Node(item)], long)
    expect_plain_answers(long, [Node(item), Node(item + 70)])
  }
}

test "items can use all 32 bits" {
  expect_plain_answers([0, 0x7fff_ffff, 0x8000_0000, 0xffff_ffff], [0x8000_0000, 0xffff_ffff])
}

test "random lists, of like and unlike sizes" (seed: u64) {
  var rng = random.new(seed)
  all = multiples(1, rng.below(400))
  (a_share, b_share) = (rng.float().powi(3), rng.float().powi(3))
  expect_plain_answers(all.filter(_ => rng.chance(a_share)), all.filter(_ => rng.chance(b_share)))
}
