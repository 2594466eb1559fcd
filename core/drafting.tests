fn expect_found_by_lookup(links: [(Int, Int)]) { expect_same_links(links, by_lookup(links)) }

fn expect_same_links(links: [(Int, Int)], draft: Draft) {
  expect Set.of(draft.ids).size == draft.ids.size and draft.pairs.size == links.size
  for at, (a, b) in links {
    ends = (draft.ids[draft.pairs[at].row], draft.ids[draft.pairs[at].item])
    expect ends == (a, b) or ends == (b, a)
  }
}

test "each ID gets one number" (links: List<(Int, Int)>) { expect_found_by_lookup(links + links) }

test "an ID keeps its number from one wave to the next" {
  expect_found_by_lookup(List.filled_by(3 * links_per_job, n => ((n / 3) << 40, -(n * n % 5000))))
}

test "IDs that were chosen to have the same bin each get one number" {
  // Each step of Newton's method doubles how many bits of the inverse are right.
  var inverse = multiplier
  for _ in 0..5 { inverse *%= 2 -% multiplier *% inverse }
  ids = List.filled_by(200, n => u64(n) *% inverse).map(it => Int.wrap(it ^ (it >> 32)))
  expect ids.all(id => Directory().home(id) == 0)
  expect_found_by_lookup(List.filled_by(links_per_job + 400, n => (ids[n % 200], ids[n / 50])))
}

test "IDs are numbered by offset just while their span is under twice the number of links" {
  (least, span, at) = (each(-7, Int.max_value() - 200), each(199, 200), each(0, 63, 64, 99))
  var links = List.filled_by(100, n => (least + n, least))
  links[at].1 = least + span
  expect (by_offset(links) is not none) == (span < 200)
  expect_same_links(links, Draft(links))
}
