// Gives each of a caller's IDs a small number, in no particular order.
part proofs/drafting

import parallel
import ./grouping { Pair, at_larger_end }
import ./intersect { Node }

// The links, as positions in `ids`. Some of the IDs may have no links.
pub data Draft { ids: List<Int>, pairs: List<Pair> }

pub spec fn are_distinct(ids: [Int]) -> Bool {
  every j in 0..ids.size {
    every i in 0..j { ids[i] != ids[j] }
  }
}

// Says whether a pair's nodes have these two IDs, either way round.
pub spec fn names(ids: [Int], pair: Pair, a: Int, b: Int) -> Bool {
  pair.row < ids.size
    and pair.item < ids.size
    and ((ids[pair.row] == a and ids[pair.item] == b)
      or (ids[pair.row] == b and ids[pair.item] == a))
}

pub spec fn joins(pairs: [Pair], ids: [Int], a: Int, b: Int) -> Bool {
  any pair in pairs { names(ids, pair, a, b) }
}

const links_per_job = 1 << 12

pub fn Draft.new(links: [(Int, Int)]) -> Draft {
  claim are_distinct(result.ids)
  claim every a: Int, b: Int {
    joins(result.pairs, result.ids, a, b) == (links.has((a, b)) or links.has((b, a)))
  }

  draft = by_offset(links) else by_lookup(links)
  draft
}

// Numbers each ID by its distance from the least, unless that would leave too many gaps.
fn by_offset(links: [(Int, Int)]) -> Draft? {
  claim if result is some(draft) {
    are_distinct(draft.ids) and name_links(draft.ids, draft.pairs, links)
  }

  // The first few links usually show if the IDs are scattered, which saves reading the rest.
  _ = try narrow_range(links.first_items(64), 2 * links.size)
  (least, span) = try narrow_range(links, 2 * links.size)
  pairs = parallel.map(links, ((a, b)) => at_larger_end(Node(a - least), Node(b - least)))
  Draft { ids: List.filled_by(span + 1, offset => least + offset), pairs }
}

// Returns the least ID and how far above it the greatest is, if that's less than `limit`.
fn narrow_range(links: [(Int, Int)], limit: Int) -> (Int, Int)? {
  claim if result is some((least, span)) {
    0 <= span < limit and least + span <= Int.max_value() and are_within(links, least, least + span)
  }

  first = (try links.first()).0
  ranges = parallel.filled_by(links.size.ceil_div(links_per_job), k => {
    range_of(links[k * links_per_job..].first_items(links_per_job), first)
  })

  var least = first, greatest = first
  for k, (low, high) in ranges {
    invariant least <= greatest
      and are_within(links[..min(k * links_per_job, links.size)], least, greatest)

    (least, greatest) = (min(least, low), max(greatest, high))
  }

  span = try greatest.checked_sub(least)
  if span < limit { (least, span) } else { none }
}

// Returns the least and the greatest of `first` and the links' IDs.
fn range_of(links: [(Int, Int)], first: Int) -> (Int, Int) {
  claim are_within(links, result.0, result.1)

  var least = first, greatest = first
  for (a, b) in links {
    (least, greatest) = (min(least, min(a, b)), max(greatest, max(a, b)))
  }

  (least, greatest)
}

// Works through the links in waves. All cores look up a wave's IDs, and the few that are new are
// then added on one.
fn by_lookup(links: [(Int, Int)]) -> Draft {
  claim are_distinct(result.ids) and name_links(result.ids, result.pairs, links)

  var known = Directory(), pairs = List.filled(links.size, Pair { row: 0, item: 0 }), done: Size = 0
  while done < links.size {
    // Every ID that has a number can be found, so none gets a second one.
    invariant known.is_complete() and done <= links.size and pairs.size == links.size
    invariant name_links(known.ids, pairs[..done], links[..done])

    // An ID that's new to a wave is missed each time that it appears, so the first waves are short.
    wave = links[done..].first_items((done / 8).clamp(links_per_job, 64 * links_per_job))
    known.number_wave(wave, edit pairs[done..][..wave.size])
    done += wave.size
  }

  Draft { ids: take known.ids, pairs }
}

fn Directory.number_wave(edit self, links: [(Int, Int)], edit pairs: [Pair]) {
  require pairs.size == links.size
  proved require @is_complete()

  claim @is_complete() and (old @ids).is_prefix_of(@ids) and name_links(@ids, pairs, links)

  jobs =
    List.filled_by(links.size.ceil_div(links_per_job) + 1, k => min(k * links_per_job, links.size))
  missed = @look_up_all(links, jobs, edit pairs)
  spec found = pairs
  for k, misses in missed {
    invariant every at in jobs[k]..pairs.size { pairs[at] == found[at] }

    spec ids = @ids
    spec own = links[jobs[k]..jobs[k + 1]]
    proof still_named_or_missed(old @ids, ids, pairs[jobs[k]..jobs[k + 1]], own, misses)
    @add_missed(misses, edit pairs[jobs[k]..jobs[k + 1]])
    prove name_links(@ids, pairs[jobs[k]..jobs[k + 1]], own)
  }
}

// Returns each job's misses. Job k has the links from jobs[k] to jobs[k + 1].
fn Directory.look_up_all(
  self,
  links: [(Int, Int)],
  jobs: [Int],
  edit pairs: [Pair],
) -> List<List<Miss>> {
  require pairs.size == links.size, jobs.size > 0
  proved require @is_complete()

  claim result.size == jobs.size - 1
  claim every k in 0..result.size {
    0 <= jobs[k] <= jobs[k + 1] <= links.size
      and are_named_or_missed(
        @ids,
        pairs[jobs[k]..jobs[k + 1]],
        links[jobs[k]..jobs[k + 1]],
        result[k],
      )
  }

  // Each job's pairs are described by the misses that it returned.
  spec var made = List<List<Miss>>()
  parallel.map_parts(edit pairs, jobs, (job, edit part) => {
    invariant made.size == job

    misses = @look_up(links[jobs[job]..jobs[job + 1]], edit part)
    spec made = made + [misses]
    misses
  })
}

// A hash table of IDs. One that finds no room near its home goes in `crowded_out`, so IDs that were
// chosen to collide can't make the searches long.
type Directory { ids: List<Int>, bins: List<Bin>, bits: Bits, crowded_out: Map<Int, Node> }
  where bins.size == (1 << bits) + max_probes

type Bits = Int where 1 <= it <= 40

// A bin is the size of a cache line. A rank is one more than an ID's number, and 0 in a free place.
type Bin {
  ids: [Int; bin_size] = [0; bin_size],
  ranks: [u32; bin_size] = [0; bin_size],
  used: u32 where it <= bin_size = 0,
}

const bin_size = 5
const max_probes = 8
const multiplier: u64 = 0x9e37_79b9_7f4a_7c15

fn Directory.new() -> Directory {
  claim result.is_complete()

  Directory { ids: [], bins: List.filled(4 + max_probes, Bin {}), bits: 2, crowded_out: Map() }
}

inline fn Directory.home(self, id: Int) -> Size {
  Int(((u64.wrap(id) ^ (u64.wrap(id) >> 32)) *% multiplier) >> (64 - @bits))
}

// Returns one more than an ID's number, or 0 if it has none yet.
inline fn Directory.rank_of(self, id: Int) -> u32 {
  proved require @is_sound()

  claim if result > 0 { @ids.get(result - 1) == id } else { not @has_place_for(id) }

  home = @home(id)
  for at in home..home + max_probes {
    invariant every p in home..at { @bins[p].used == bin_size and not @bins[p].holds(id) }

    bin = @bins[at]
    var rank: u32 = 0
    for k in 0..bin_size {
      invariant if rank > 0 {
        @ids.get(rank - 1) == id
      } else {
        every i in 0..min(k, bin.used) { bin.ids[i] != id }
      }

      own = bin.ranks[k] * u32(bin.ids[k] == id)
      prove rank == 0 or own == 0 or own == rank
      rank |= own
    }

    if rank > 0 or bin.used < bin_size { return rank }
  }

  if @crowded_out.get(id) is some(number) { number + 1 } else { 0 }
}

// A link with an ID that had no number, and its position among those that were looked up.
type Miss { at: Size, link: (Int, Int) }

simd fn Directory.look_up(self, links: [(Int, Int)], edit pairs: [Pair]) -> List<Miss> {
  require pairs.size == links.size
  proved require @is_sound()

  claim are_named_or_missed(@ids, pairs, links, result)

  var misses = List<Miss>()
  for at, (a, b) in links {
    if links.get(at + 16) is some(soon) { @prefetch(soon) }
    (first, second) = (@rank_of(a), @rank_of(b))
    if min(first, second) == 0 {
      misses.push(Miss { at, link: (a, b) })
    } else {
      pairs[at] = at_larger_end(first - 1, second - 1)
    }
  }

  misses
}

fn Directory.add_missed(edit self, misses: [Miss], edit pairs: [Pair]) {
  proved require @is_complete()

  claim @is_complete() and (old @ids).is_prefix_of(@ids)
  claim every at in 0..pairs.size { is_mended(@ids, pairs[at], (old pairs)[at], at, misses) }

  for at, miss in misses {
    invariant every i in 0..pairs.size {
      is_mended(@ids, pairs[i], (old pairs)[i], i, misses[..at])
    }

    if misses.get(at + 16) is some(soon) { @prefetch(soon.link) }
    first = @number_or_add(miss.link.0)
    pairs[miss.at] = at_larger_end(first, @number_or_add(miss.link.1))
  }
}

inline fn Directory.prefetch(self, link: (Int, Int)) {
  @bins.prefetch(@home(link.0))
  @bins.prefetch(@home(link.1))
}

inline fn Directory.number_or_add(edit self, id: Int) -> Node {
  proved require @is_complete()

  claim @is_complete() and (old @ids).is_prefix_of(@ids) and @ids.get(result) == id

  rank = @rank_of(id)
  if rank > 0 { return rank - 1 }

  if @ids.size >= 3 << @bits { @grow() }
  number = Node(@ids.size)
  spec before = self
  @ids.push(id)
  prove every other: Int { @has_place_for(other) == before.has_place_for(other) }
  @place(id, number)
  number
}

inline fn Directory.place(edit self, id: Int, number: Node) {
  proved require @is_sound() and @ids.get(number) == id

  claim @is_sound() and @ids == old @ids and @has_place_for(id)
  claim every other: Int {
    if (old self).has_place_for(other) { @has_place_for(other) }
  }

  home = @home(id)
  for at in home..home + max_probes {
    invariant identical(self, old self) and every p in home..at { @bins[p].used == bin_size }

    edit bin = @bins[at]
    if bin.used < bin_size {
      bin.ids[bin.used] = id
      bin.ranks[bin.used] = number + 1
      bin.used += 1

      return
    }
  }

  @crowded_out[id] = number
}

// The old bins are in the order of the new ones, so this writes from one end to the other.
fn Directory.grow(edit self) {
  proved require @is_complete()

  claim @is_complete() and @ids == old @ids

  @bits += 1
  old_bins = replace(edit @bins, List.filled((1 << @bits) + max_probes, Bin {}))
  crowded_out = replace(edit @crowded_out, Map())
  for id, number in crowded_out {
    invariant every other, _ in crowded_out { _rest.has(other) or @has_place_for(other) }

    @place(id, number)
  }

  for at, bin in old_bins {
    invariant @is_sound() and @ids == old @ids
    invariant every id: Int {
      if crowded_out.has(id) or any p in 0..at { old_bins[p].holds(id) } { @has_place_for(id) }
    }

    spec before = self
    for k in 0..bin.used {
      invariant @is_sound() and @ids == old @ids
      invariant every id: Int {
        if before.has_place_for(id) { @has_place_for(id) }
      }

      invariant every i in 0..k { @has_place_for(bin.ids[i]) }

      @place(bin.ids[k], bin.ranks[k] - 1)
    }
  }
}
