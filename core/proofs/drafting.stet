// The terms and lemmas that show that each ID gets just one number.
part of drafting

// Says whether each pair names the link at its position.
spec fn name_links(ids: [Int], pairs: [Pair], links: [(Int, Int)]) -> Bool {
  pairs.size == links.size
    and every at in 0..links.size { names(ids, pairs[at], links[at].0, links[at].1) }
}

spec fn are_within(links: [(Int, Int)], least: Int, greatest: Int) -> Bool {
  every (a, b) in links { least <= a <= greatest and least <= b <= greatest }
}

spec fn Bin.holds(self, id: Int) -> Bool {
  any k in 0..@used { @ids[k] == id }
}

// Says whether each number in the table is its ID's only one.
spec fn Directory.is_sound(self) -> Bool {
  are_distinct(@ids)
    and (every id, number in @crowded_out { @ids.get(number) == id })
    and every bin in @bins {
      every k in 0..bin_size {
        if k < bin.used { @ids.get(bin.ranks[k] - 1) == bin.ids[k] } else { bin.ranks[k] == 0 }
      }
    }
}

// Says whether a search for an ID would come to it before a bin that has room.
spec fn Directory.has_place_for(self, id: Int) -> Bool {
  home = @home(id)
  any at in home..home + max_probes + 1 {
    (every p in home..at { @bins[p].used == bin_size })
      and if at < home + max_probes { @bins[at].holds(id) } else { @crowded_out.has(id) }
  }
}

spec fn Directory.is_complete(self) -> Bool {
  @is_sound() and every id in @ids { @has_place_for(id) }
}

// Says whether each pair names its link, unless that's among the misses.
spec fn are_named_or_missed(
  ids: [Int],
  pairs: [Pair],
  links: [(Int, Int)],
  misses: [Miss],
) -> Bool {
  opaque

  pairs.size == links.size
    and (every miss in misses { links.get(miss.at) == miss.link })
    and every at in 0..links.size {
      names(ids, pairs[at], links[at].0, links[at].1) or any miss in misses { miss.at == at }
    }
}

proof fn still_named_or_missed(
  ids: [Int],
  more_ids: [Int],
  pairs: [Pair],
  links: [(Int, Int)],
  misses: [Miss],
) {
  require ids.is_prefix_of(more_ids), are_named_or_missed(ids, pairs, links, misses)

  claim are_named_or_missed(more_ids, pairs, links, misses)
}

// Says whether the pair at a position names a link that was missed there, or else is as it was.
spec fn is_mended(ids: [Int], pair: Pair, was: Pair, at: Int, misses: [Miss]) -> Bool {
  (any miss in misses { miss.at == at and names(ids, pair, miss.link.0, miss.link.1) })
    or (pair == was and every miss in misses { miss.at != at })
}
