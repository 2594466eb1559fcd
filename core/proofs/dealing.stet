// The terms and lemmas that show that dealing never writes over an item.
part of dealing

spec fn has_at<U: Exact>(list: [U], start: Int, end: Int, part: [U]) -> Bool {
  start >= 0
    and end == start + part.size
    and every at in start..end { at < list.size and identical(list[at], part[at - start]) }
}

proof fn part_has_no_more<T: Exact, U: Exact>(
  pieces: [[T]],
  at: Int,
  done: Int,
  k: Int,
  key: fn(T) -> Int,
  value: fn(T) -> U,
) {
  require 0 <= at < pieces.size, 0 <= done < pieces[at].size

  spec part = joined(pieces[..at]) + pieces[at][..done] + [pieces[at][done]]
  claim with_key(part, k, key, value).size <= with_key(joined(pieces), k, key, value).size
}
