// Gives each of a caller's IDs a small number, in no particular order.
import parallel
import ./grouping { Pair, at_larger_end }
import ./intersect { Node }

// The links, as positions in `ids`. Some of the IDs may have no links.
pub data Draft { ids: List<Int>, pairs: List<Pair> }

pub spec fn are_distinct(ids: [Int]) -> Bool {
  every j in 0..ids.size {
    every i in 0..j { ids[i] != ids[j] }
  }
}

// Says whether a pair's nodes have these two IDs, either way round.
pub spec fn names(ids: [Int], pair: Pair, a: Int, b: Int) -> Bool {
  pair.row < ids.size
    and pair.item < ids.size
    and ((ids[pair.row] == a and ids[pair.item] == b)
      or (ids[pair.row] == b and ids[pair.item] == a))
}

pub spec fn joins(pairs: [Pair], ids: [Int], a: Int, b: Int) -> Bool {
  any pair in pairs { names(ids, pair, a, b) }
}

const links_per_job = 1 << 12

pub fn Draft.new(links: [(Int, Int)]) -> Draft { by_offset(links) else by_lookup(links) }

// Numbers each ID by its distance from the least, unless that would leave too many gaps.
fn by_offset(links: [(Int, Int)]) -> Draft? {
  // The first few links usually show if the IDs are scattered, which saves reading the rest.
  _ = try narrow_range(links.first_items(64), 2 * links.size)
  (least, span) = try narrow_range(links, 2 * links.size)
  pairs = parallel.map(links, ((a, b)) => at_larger_end(Node(a - least), Node(b - least)))
  Draft { ids: List.filled_by(span + 1, offset => least + offset), pairs }
}

// Returns the least ID and how far above it the greatest is, if that's less than `limit`.
fn narrow_range(links: [(Int, Int)], limit: Int) -> (Int, Int)? {
  first = (try links.first()).0
  (least, greatest) = parallel.reduce(
    links,
    (first, first),
    (range, (a, b)) => (min(range.0, min(a, b)), max(range.1, max(a, b))),
    (range, other) => (min(range.0, other.0), max(range.1, other.1)),
  )

  span = try greatest.checked_sub(least)
  if span < limit { (least, span) } else { none }
}

// Works through the links in waves. All cores look up a wave's IDs, and the few that are new are
// then added on one.
fn by_lookup(links: [(Int, Int)]) -> Draft {
  var known = Directory(), pairs = List.filled(links.size, Pair { row: 0, item: 0 }), done: Size = 0
  while done < links.size {
    // An ID that's new to a wave is missed each time that it appears, so the first waves are short.
    wave = links[done..].first_items((done / 8).clamp(links_per_job, 64 * links_per_job))
    edit found = pairs[done..][..wave.size]
    jobs =
      List.filled_by(wave.size.ceil_div(links_per_job) + 1, k => min(k * links_per_job, wave.size))
    missed = parallel.map_parts(edit found, jobs, (k, edit part) => {
      known.look_up(wave[jobs[k]..jobs[k + 1]], edit part)
    })

    for k, misses in missed { known.add_missed(misses, edit found[jobs[k]..]) }
    done += wave.size
  }

  Draft { ids: take known.ids, pairs }
}

// A hash table of IDs. One that finds no room near its home goes in `crowded_out`, so IDs that were
// chosen to collide can't make the searches long.
type Directory { ids: List<Int>, bins: List<Bin>, bits: Bits, crowded_out: Map<Int, Node> }

type Bits = Int where 1 <= it <= 40

// A bin is the size of a cache line. A rank is one more than an ID's number, and 0 in a free place.
type Bin {
  ids: [Int; bin_size] = [0; bin_size],
  ranks: [u32; bin_size] = [0; bin_size],
  used: u32 = 0,
}

const bin_size = 5
const max_probes = 8
const multiplier: u64 = 0x9e37_79b9_7f4a_7c15

fn Directory.new() -> Directory {
  Directory { ids: [], bins: List.filled(4 + max_probes, Bin {}), bits: 2, crowded_out: Map() }
}

inline fn Directory.home(self, id: Int) -> Size {
  Int(((u64.wrap(id) ^ (u64.wrap(id) >> 32)) *% multiplier) >> (64 - @bits))
}

// Returns one more than an ID's number, or 0 if it has none yet.
inline fn Directory.rank_of(self, id: Int) -> u32 {
  home = @home(id)
  for bin in @bins[home..home + max_probes] {
    var rank: u32 = 0
    for k in 0..bin_size { rank |= bin.ranks[k] * u32(bin.ids[k] == id) }
    if rank > 0 or bin.used < bin_size { return rank }
  }

  if @crowded_out.get(id) is some(number) { number + 1 } else { 0 }
}

// A link with an ID that had no number, and its position among those that were looked up.
type Miss { at: Size, link: (Int, Int) }

simd fn Directory.look_up(self, links: [(Int, Int)], edit pairs: [Pair]) -> List<Miss> {
  var misses = List<Miss>()
  for at, (a, b) in links {
    if links.get(at + 16) is some(soon) { @prefetch(soon) }
    (first, second) = (@rank_of(a), @rank_of(b))
    if min(first, second) == 0 {
      misses.push(Miss { at, link: (a, b) })
    } else {
      pairs[at] = at_larger_end(first - 1, second - 1)
    }
  }

  misses
}

fn Directory.add_missed(edit self, misses: [Miss], edit pairs: [Pair]) {
  for at, miss in misses {
    if misses.get(at + 16) is some(soon) { @prefetch(soon.link) }
    first = @number_or_add(miss.link.0)
    pairs[miss.at] = at_larger_end(first, @number_or_add(miss.link.1))
  }
}

inline fn Directory.prefetch(self, link: (Int, Int)) {
  @bins.prefetch(@home(link.0))
  @bins.prefetch(@home(link.1))
}

inline fn Directory.number_or_add(edit self, id: Int) -> Node {
  rank = @rank_of(id)
  if rank > 0 { return rank - 1 }

  if @ids.size >= 3 << @bits { @grow() }
  @place(id, Node(@ids.size))
  @ids.push(id)
  Node(@ids.size - 1)
}

inline fn Directory.place(edit self, id: Int, number: Node) {
  home = @home(id)
  for edit bin in @bins[home..home + max_probes] {
    if bin.used < bin_size {
      bin.ids[bin.used] = id
      bin.ranks[bin.used] = number + 1
      bin.used += 1
      return
    }
  }

  @crowded_out[id] = number
}

// The old bins are in the order of the new ones, so this writes from one end to the other.
fn Directory.grow(edit self) {
  @bits += 1
  old_bins = replace(edit @bins, List.filled((1 << @bits) + max_probes, Bin {}))
  for id, number in replace(edit @crowded_out, Map()) { @place(id, number) }
  for bin in old_bins {
    for k in 0..bin.used { @place(bin.ids[k], bin.ranks[k] - 1) }
  }
}
