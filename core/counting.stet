// Counts the triangles on each link, on all cores.
//
// A triangle is found from the link between its two later nodes, by intersecting their rows of
// earlier neighbors, so a hub's long list of neighbors is never searched. Two of its links are in
// the last node's row, and are counted there and then. The third is in the middle node's row, which
// may be another core's, so it's counted afterward.
import parallel
import cpu/simd
import cpu/simd512
import ./blocks { block_size }
import ./hubs { Hubs }
import ./intersect { Node, Run, each_block_pair, lanes_in_second }
import ./rows { Rows }

const links_per_batch = 1 << 13

// The most credits that are held at once is about this.
const credits_per_wave = 1 << 22

// Credits are kept apart by which of this many ranges of links they're for.
const range_count = 16

// The bits of this many hubs are few, and are read often enough to stay in the cache.
const cached_hubs = 1024

// One more triangle for each link from `first` on that has its bit in `links`.
type Credit { first: u32, links: u32 }

// Returns how many triangles each link is in, by its position in `earlier`.
pub fn per_link(earlier: Rows, neighbors: Rows) -> List<u32> {
  hubs = Hubs(earlier, hubs.hub_count(neighbors), hub => hub)
  var counts = List<u32>.filled(earlier.item_count() + block_size, 0)
  count_from_last_nodes(earlier, hubs, edit counts)
  count_between_hubs(earlier, neighbors, hubs.count(), edit counts)
  counts.truncate(earlier.item_count())
  counts
}

fn count_from_last_nodes(earlier: Rows, hubs: Hubs, edit counts: [u32]) {
  batches = rows.batches(earlier.starts, links_per_batch)
  range_bits = (counts.size / range_count).bit_width()
  var longest: Size = 0
  for node in hubs.count()..earlier.count() { longest = max(longest, earlier.size_of(node)) }

  wave_size = max(credits_per_wave / (links_per_batch * (1 + 2 * longest / block_size)), 16)
  for first in 0..batches.size - 1 by wave_size {
    wave = batches[first..].first_items(wave_size + 1)
    bounds = wave.map(node => Int(earlier.starts[node]))
    credits = parallel.map_parts(edit counts, bounds, (k, edit own) => {
      by_range(count_batch(earlier, hubs, wave[k], wave[k + 1], edit own), range_bits)
    })

    counts.parallel_chunks(1 << range_bits, (start, edit own) => {
      for ranges in credits { add_credits(ranges[start >> range_bits], start, edit own) }
    })
  }
}

// Counts, for the links in rows first..end, the triangles whose last nodes those are. Returns the
// credits for their third links, apart from those in hubs' rows.
simd fn count_batch(
  earlier: Rows,
  hubs: Hubs,
  first: Size,
  end: Size,
  edit counts: [u32],
) -> List<Credit> {
  // Blocks are added to `tallies` and single counts to `counts`, since a block can't be loaded
  // quickly just after a part of it was stored.
  var tallies = List<u32>.filled(counts.size + block_size, 0), credits = Credits {}
  for node in first..end {
    (ours, offset) = (earlier.run(node), earlier.starts[node] - earlier.starts[first])
    for at in 0..ours.size {
      prefetch_middles(earlier, hubs, ours.padded[at..])
      (below, middle) = (Run { ..ours, size: at }, ours.padded[at])
      counts[offset + at] = if middle < hubs.count() {
        tally_in_hub(below, hubs.words_of(middle), edit tallies[offset..])
      } else {
        tally_in_row(
          below,
          earlier.run(middle),
          earlier.starts[middle],
          edit tallies[offset..],
          edit credits,
        )
      }
    }
  }

  for at, edit count in counts { count += tallies[at] }
  credits.list.truncate(credits.count)
  take credits.list
}

// The list has spare items, so that a credit can be written before it's known to be needed.
type Credits { list: List<Credit> = [], count: Size = 0 }

// Adds 1 to the tally of each of our nodes that they have too, and returns how many those are.
// Their links are numbered from `first_link`.
simd fn tally_in_row(
  ours: Run,
  theirs: Run,
  first_link: u32,
  edit tallies: [u32],
  edit credits: Credits,
) -> u32 {
  require ours.size + block_size <= tallies.size

  simd512.enable()
  room = credits.count + (ours.size + theirs.size) / block_size + 2
  if credits.list.size < room {
    credits.list.grow_to(2 * room, Credit { first: 0, links: 0 })
  }

  var shared = 0, count = credits.count
  edit list = credits.list[..]
  each_block_pair(ours, theirs, (our_at, their_at, found) => {
    tally(our_at, edit tallies, k => found[k] != intersect.absent)
    links = lanes_in_second(found)
    shared += links.count_ones()
    list[count] = Credit { first: u32(first_link + their_at), links: u32(links) }
    count += Int(links != 0)
  })

  credits.count = count
  u32(shared)
}

// Starts to load what the links that come soon will read. A row's start has to arrive before its
// items can be asked for.
inline fn prefetch_middles(earlier: Rows, hubs: Hubs, upcoming: [Node]) {
  if upcoming.size <= 16 { return }
  earlier.starts.prefetch(upcoming[16])
  middle = upcoming[6]
  if middle >= hubs.count() {
    rows.prefetch_span(earlier.items, earlier.starts[middle], earlier.size_of(middle))
  } else if middle >= cached_hubs {
    words = hubs.words_of(middle)
    rows.prefetch_span(words, 0, words.size)
  }
}

// Adds 1 to the tally of each of these nodes that a hub has, and returns how many those are.
simd fn tally_in_hub(nodes: Run, words: [hubs.Word], edit tallies: [u32]) -> u32 {
  require nodes.size + block_size <= tallies.size

  simd.enable_gathers()
  simd512.enable()
  var count = 0
  for at in 0..nodes.size by block_size {
    lanes = hubs.look_up(words, blocks.load(nodes.padded, at)) & blocks.first_lanes(nodes.size - at)
    tally(at, edit tallies, k => (u32(lanes) >> k) & 1 != 0)
    count += lanes.count_ones()
  }

  u32(count)
}

// Adds 1 to the tallies from `at` on, in each lane that passes a test.
inline fn tally(at: Size, edit tallies: [u32], test: fn(Int) -> Bool) {
  // A tally counts nodes, so it fits. A guard would keep this from being one instruction.
  for k in 0..block_size { tallies[at + k] +%= u32(test(k)) }
}

// A credit whose links are in two ranges goes in both.
fn by_range(credits: [Credit], range_bits: Size) -> List<List<Credit>> {
  var ranges = List.filled(range_count, List<Credit>())
  for edit range in ranges { range.reserve(credits.size / range_count) }
  for credit in credits {
    (low, high) = (credit.first >> range_bits, (credit.first + block_size - 1) >> range_bits)
    for range in low..=high { ranges[range].push(credit) }
  }

  ranges
}

// `counts` are those of the links from `start` on.
simd fn add_credits(credits: [Credit], start: Size, edit counts: [u32]) {
  for at, credit in credits {
    if credits.get(at + 24) is some(soon) { counts.prefetch(soon.first - start) }
    first = credit.first - start
    if 0 <= first <= counts.size - block_size {
      for k in 0..block_size { counts[first + k] += (credit.links >> k) & 1 }
    } else {
      for k in 0..block_size {
        if edit counts.get(first + k) is some(count) { count += (credit.links >> k) & 1 }
      }
    }
  }
}

// Adds the triangles that a link in a hub's row makes with later nodes. There are so many that it's
// quickest to count every path of two links from the hub, whether or not it makes one.
fn count_between_hubs(earlier: Rows, neighbors: Rows, hub_count: Size, edit counts: [u32]) {
  bounds = earlier.starts[..hub_count + 1].map(start => Int(start))
  parallel.parts(edit counts, bounds, (hub, edit own) => {
    if own.is_empty() { return }
    paths = paths_to_earlier(earlier, Node(hub), neighbors.row(hub)[own.size..])
    for at, neighbor in earlier.row(hub) { own[at] += paths[neighbor] }
  })
}

// Returns how many of `later` are linked to each node before `hub`.
simd fn paths_to_earlier(earlier: Rows, hub: Node, later: [Node]) -> List<u32> {
  var paths = List<u32>.filled(hub, 0), expected: Size = 0
  for at, node in later {
    if at + 16 < later.size {
      earlier.starts.prefetch(later[at + 16])
      rows.prefetch_span(earlier.items, earlier.starts[later[at + 6]], expected + 1)
    }

    row = earlier.row(node)
    var done: Size = 0
    while done + 8 <= row.size and row[done + 7] < hub {
      for k in 0..8 { paths[row[done + k]] += 1 }
      done += 8
    }

    // The row has the hub itself, which stops this.
    while row[done] < hub {
      paths[row[done]] += 1
      done += 1
    }

    // Neighboring rows are alike, so this says how much of those to come is worth loading.
    expected = (3 * expected + done + done / 4) / 4
  }

  paths
}
