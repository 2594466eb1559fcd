// Counts the triangles on each link, on all cores.
//
// A triangle is found from the link between its two later nodes, by intersecting their rows of
// earlier neighbors, so a hub's long list of neighbors is never searched. Two of its links are in
// the last node's row, and are counted there and then. The third is in the middle node's row, which
// may be another core's, so it's counted afterward.
part proofs/counting

import parallel
import cpu/simd
import cpu/simd512
import ./blocks { block_size, has_lane }
import ./hubs { Hubs, are_bits_of, has_node }
import ./intersect {
  Node, Run, each_block_pair, is_ascending, is_in_blocks, is_met, lanes_in_second, shared_count,
}
import ./rows { Rows, is_row }

const links_per_batch = 1 << 13

// The most credits that are held at once is about this.
const credits_per_wave = 1 << 22

// Credits are kept apart by which of this many ranges of links they're for.
const range_count = 16

type RangeBits = Int where 0 <= it < 32

// The bits of this many hubs are few, and are read often enough to stay in the cache.
const cached_hubs = 1024

// One more triangle for each link from `first` on that has its bit in `links`.
type Credit { first: u32, links: u32 }

// Says whether `neighbors` has just the links of `earlier`, each at both its ends.
pub spec fn has_both_ends(neighbors: Rows, earlier: Rows) -> Bool {
  neighbors.count() == earlier.count() and every a: Node, b: Node {
    neighbors.of(a).has(b) == (earlier.of(a).has(b) or earlier.of(b).has(a))
  }
}

// Returns how many triangles each link is in, by its position in `earlier`.
pub fn per_link(earlier: Rows, neighbors: Rows) -> List<u32> {
  proved require has_only_earlier(earlier), has_both_ends(neighbors, earlier)

  // A link's count is exactly the number of neighbors that its ends share.
  claim result.size == earlier.item_count()
  claim every link in 0..result.size {
    result[link]
      == shared_count(neighbors.of(earlier.row_at(link)), neighbors.of(earlier.items[link]))
  }

  hubs = Hubs(earlier, hubs.hub_count(neighbors), hub => hub)
  var counts = List<u32>.filled(earlier.item_count() + block_size, 0)
  count_from_last_nodes(earlier, hubs, edit counts)
  count_between_hubs(earlier, neighbors, hubs.count(), edit counts)
  prove every link in 0..earlier.item_count() {
    counts[link]
      == shared_count(neighbors.of(earlier.row_at(link)), neighbors.of(earlier.items[link]))
  } by {
    each_triangle_is_of_one_kind(earlier, neighbors, link)
  }

  counts.truncate(earlier.item_count())
  counts
}

fn count_from_last_nodes(earlier: Rows, hubs: Hubs, edit counts: [u32]) {
  require counts.size == earlier.items.size
  proved require has_only_earlier(earlier), are_hubs_of(hubs, earlier)

  claim is_counted_to(earlier, hubs.count(), counts, earlier.count())

  batches = rows.batches(earlier.starts, links_per_batch)
  range_bits: RangeBits = (counts.size / range_count).bit_width()
  var longest: Size = 0
  for node in hubs.count()..earlier.count() { longest = max(longest, earlier.size_of(node)) }

  wave_size = max(credits_per_wave / (links_per_batch * (1 + 2 * longest / block_size)), 16)
  for first in 0..batches.size - 1 by wave_size {
    // The rows of the waves so far have their own triangles, and all those waves' credits.
    invariant is_counted_to(earlier, hubs.count(), counts, batches[min(first, batches.size - 1)])

    count_wave(earlier, hubs, batches[first..].first_items(wave_size + 1), range_bits, edit counts)
  }
}

// Counts some batches side by side, and then adds their credits. Batch k is wave[k]..wave[k + 1].
fn count_wave(earlier: Rows, hubs: Hubs, wave: [Size], range_bits: RangeBits, edit counts: [u32]) {
  proved require counts.size == earlier.items.size
  proved require has_only_earlier(earlier), are_hubs_of(hubs, earlier)
  proved require wave.size > 0, every node in wave { node <= earlier.count() }
  proved require every k in 1..wave.size { wave[k - 1] < wave[k] }
  proved require is_counted_to(earlier, hubs.count(), counts, wave[0])

  claim is_counted_to(earlier, hubs.count(), counts, wave[wave.size - 1])

  proof earlier.starts_rise()
  bounds = wave.map(node => Int(earlier.starts[node]))
  credits = parallel.map_parts(edit counts, bounds, (k, edit own) => {
    invariant every link in 0..bounds[0] { counts[link] == (old counts)[link] }
    invariant every link in bounds[0]..bounds[k] { counts[link] == own_triangles(earlier, link) }

    by_range(count_batch(earlier, hubs, wave[k], wave[k + 1], edit own), range_bits)
  })

  prove every k in 0..credits.size {
    credits[k].size == range_count and every link in 0..earlier.item_count() {
      if link >> range_bits < range_count {
        credited(credits[k][link >> range_bits], link)
          == credits_due(earlier, hubs.count(), link, wave[k], wave[k + 1])
      }
    }
  }

  spec before = counts
  counts.parallel_chunks(1 << range_bits, (start, edit own) => {
    invariant every link in min(start, counts.size)..counts.size { counts[link] == before[link] }
    invariant every link in 0..min(start, earlier.item_count()) {
      counts[link]
        == before[link] + credits_due(earlier, hubs.count(), link, wave[0], wave[wave.size - 1])
    }

    spec given = own
    prove every at in 0..own.size { (start + at) >> range_bits == start >> range_bits }
    for k, ranges in credits {
      invariant every at in 0..min(own.size, earlier.item_count() - start) {
        own[at] == given[at] + credits_due(earlier, hubs.count(), start + at, wave[0], wave[k])
      }

      proof credits_add_up(earlier, hubs.count(), wave[0], wave[k], wave[k + 1])
      add_credits(ranges[start >> range_bits], start, edit own)
    }
  })

  proof credits_add_up(earlier, hubs.count(), 0, wave[0], wave[wave.size - 1])
  proof later_links_have_no_credits(earlier, hubs.count(), wave[0])
}

// Counts, for the links in rows first..end, the triangles whose last nodes those are. Returns the
// credits for their third links, apart from those in hubs' rows.
simd fn count_batch(
  earlier: Rows,
  hubs: Hubs,
  first: Size,
  end: Size,
  edit counts: [u32],
) -> List<Credit> {
  require first <= end <= earlier.count()
  require counts.size == earlier.starts[end] - earlier.starts[first]
  proved require has_only_earlier(earlier), are_hubs_of(hubs, earlier)

  claim every at in 0..counts.size {
    counts[at] == own_triangles(earlier, earlier.starts[first] + at)
  }

  claim every link in 0..earlier.item_count() {
    credited(result, link) == credits_due(earlier, hubs.count(), link, first, end)
  }

  proof earlier.starts_rise()
  spec base = earlier.starts[first]

  // Blocks are added to `tallies` and single counts to `counts`, since a block can't be loaded
  // quickly just after a part of it was stored.
  var tallies = List<u32>.filled(counts.size + block_size, 0), credits = Credits {}
  for node in first..end {
    invariant every at in 0..earlier.starts[node] - base {
      counts[at] + tallies[at] == own_triangles(earlier, base + at)
    }

    invariant every link in 0..earlier.item_count() {
      credited(credits.items(), link) == credits_due(earlier, hubs.count(), link, first, node)
    }

    (offset, size) = (earlier.starts[node] - earlier.starts[first], earlier.size_of(node))
    count_row(
      earlier,
      hubs,
      node,
      edit counts[offset..][..size],
      edit tallies[offset..],
      edit credits,
    )
  }

  for at, edit count in counts { count += tallies[at] }
  Credits { list, count } = take credits
  var written = list
  written.truncate(count)
  written
}

// Does what `count_batch` does for one row. Each link's count is left in two parts.
inline fn count_row(
  earlier: Rows,
  hubs: Hubs,
  node: Size,
  edit counts: [u32],
  edit tallies: [u32],
  edit credits: Credits,
) {
  proved require has_only_earlier(earlier), are_hubs_of(hubs, earlier)
  proved require counts.size == earlier.of(node).size,
    counts.size <= tallies.size,
    every tally in tallies { tally == 0 }

  claim every at in 0..counts.size {
    counts[at] == shared_count(earlier.of(node), earlier.of(earlier.of(node)[at]))
      and tallies[at] == tallied(earlier, earlier.of(node), earlier.of(node)[at])
  }

  claim every at in counts.size..tallies.size { tallies[at] == 0 }
  claim every link in 0..earlier.item_count() {
    credited(credits.items(), link)
      == credited((old credits).items(), link)
        + Int(earlier.row_at(link) >= hubs.count() and closes(earlier, node, link))
  }

  proof earlier.items_are_in_rows()
  spec row = earlier.of(node)

  ours = earlier.run(node)
  for at in 0..ours.size {
    invariant every i in 0..at { counts[i] == shared_count(row, earlier.of(row[i])) }
    invariant every i in 0..row.size {
      tallies[i] == tallied(earlier, row[..at], row[i]) and tallies[i] <= at
    }

    invariant every link in 0..earlier.item_count() {
      credited(credits.items(), link)
        == credited((old credits).items(), link) + Int(
          earlier.row_at(link) >= hubs.count()
            and row[..at].has(earlier.row_at(link))
            and row.has(earlier.items[link])
        )
    }

    prefetch_middles(earlier, hubs, ours.padded[at..])
    (below, middle) = (Run { ..ours, size: at }, ours.padded[at])
    prove middle == row[at] and below.items() == row[..at] and at <= middle < node
    prove shared_count(row, earlier.of(middle)) == shared_count(row[..at], earlier.of(middle))
    proof shared_either_way(row[..at], earlier.of(middle))
    counts[at] = if middle < hubs.count() {
      prove every i in 0..at {
        has_node(hubs.of(middle), row[i]) == earlier.of(middle).has(row[i])
      }

      tally_in_hub(below, hubs.words_of(middle), edit tallies)
    } else {
      tally_in_row(below, earlier.run(middle), earlier.starts[middle], edit tallies, edit credits)
    }
  }
}

// The list has spare items, so that a credit can be written before it's known to be needed.
type Credits { list: List<Credit> = [], count: Size = 0 } where count <= list.size

spec fn Credits.items(self) -> [Credit] { @list[..@count] }

// Adds 1 to the tally of each of our nodes that they have too, and returns how many those are.
// Their links are numbered from `first_link`.
simd fn tally_in_row(
  ours: Run,
  theirs: Run,
  first_link: u32,
  edit tallies: [u32],
  edit credits: Credits,
) -> u32 {
  require ours.size + block_size <= tallies.size
  proved require is_ascending(ours.items()), is_ascending(theirs.items())
  proved require every at in 0..ours.size { tallies[at] < u32.max_value() }

  claim result == shared_count(theirs.items(), ours.items())
  claim every at in 0..tallies.size {
    tallies[at] == (old tallies)[at] + Int(at < ours.size and theirs.items().has(ours.padded[at]))
  }

  claim every link: Size {
    credited(credits.items(), link)
      == credited((old credits).items(), link) + Int(
        0 <= link - first_link < theirs.size and ours.items().has(theirs.padded[link - first_link])
      )
  }

  spec a = ours.items()
  spec b = theirs.items()
  spec given = credits.items()

  simd512.enable()
  room = credits.count + (ours.size + theirs.size) / block_size + 2
  if credits.list.size < room {
    credits.list.grow_to(2 * room, Credit { first: 0, links: 0 })
  }

  var shared = 0, count = credits.count
  edit list = credits.list[..]
  each_block_pair(ours, theirs, (our_at, their_at, found) => {
    invariant every at in 0..tallies.size {
      tallies[at] == (old tallies)[at] + Int(is_met(a, b, our_at, their_at, at))
    }

    invariant shared == range_list(0, b.size).count(at => is_met(b, a, their_at, our_at, at))
    invariant count <= list.size
    invariant every link: Size {
      credited(list[..count], link)
        == credited(given, link) + Int(is_met(b, a, their_at, our_at, link - first_link))
    }

    proof intersect.step_meets_its_blocks(a, b, our_at, their_at)
    proof intersect.step_meets_its_blocks(b, a, their_at, our_at)
    prove every k in 0..block_size {
      (found[k] != intersect.absent) == is_in_blocks(a, b, our_at, their_at, our_at + k)
    }

    tally(our_at, edit tallies, k => found[k] != intersect.absent)
    links = lanes_in_second(found)
    prove every k in 0..block_size {
      has_lane(links, k) == is_in_blocks(b, a, their_at, our_at, their_at + k)
    }

    spec our_next = intersect.next_at(a, b, our_at, their_at)
    spec their_next = intersect.next_at(b, a, their_at, our_at)
    proof blocks.count_gains_lanes(
      b.size,
      their_at,
      links,
      at => is_met(b, a, their_at, our_at, at),
      at => is_met(b, a, their_next, our_next, at),
    )
    shared += links.count_ones()
    list[count] = Credit { first: u32(first_link + their_at), links: u32(links) }
    count += Int(links != 0)
  })

  credits.count = count
  u32(shared)
}

// Starts to load what the links that come soon will read. A row's start has to arrive before its
// items can be asked for.
inline fn prefetch_middles(earlier: Rows, hubs: Hubs, upcoming: [Node]) {
  if upcoming.size <= 16 { return }
  earlier.starts.prefetch(upcoming[16])
  middle = upcoming[6]
  if middle >= hubs.count() {
    rows.prefetch_span(earlier.items, earlier.starts[middle], earlier.size_of(middle))
  } else if middle >= cached_hubs {
    words = hubs.words_of(middle)
    rows.prefetch_span(words, 0, words.size)
  }
}

// Adds 1 to the tally of each of these nodes that a hub has, and returns how many those are.
simd fn tally_in_hub(nodes: Run, words: [hubs.Word], edit tallies: [u32]) -> u32 {
  require nodes.size + block_size <= tallies.size
  proved require every at in 0..nodes.size {
    nodes.padded[at] < 32 * words.size and tallies[at] < u32.max_value()
  }

  claim result == range_list(0, nodes.size).count(at => has_node(words, nodes.padded[at]))
  claim every at in 0..tallies.size {
    tallies[at] == (old tallies)[at] + Int(at < nodes.size and has_node(words, nodes.padded[at]))
  }

  simd.enable_gathers()
  simd512.enable()
  var count = 0
  for at in 0..nodes.size by block_size {
    invariant count
      == range_list(0, nodes.size).count(i => i < at and has_node(words, nodes.padded[i]))
    invariant every i in 0..tallies.size {
      tallies[i]
        == (old tallies)[i] + Int(i < min(at, nodes.size) and has_node(words, nodes.padded[i]))
    }

    lanes = hubs.look_up(words, blocks.load(nodes.padded, at)) & blocks.first_lanes(nodes.size - at)
    prove every k in 0..block_size {
      has_lane(lanes, k) == (at + k < nodes.size and has_node(words, nodes.padded[at + k]))
    }

    proof blocks.count_gains_lanes(
      nodes.size,
      at,
      lanes,
      i => i < at and has_node(words, nodes.padded.get(i) else 0),
      i => i < at + block_size and has_node(words, nodes.padded.get(i) else 0),
    )
    tally(at, edit tallies, k => (u32(lanes) >> k) & 1 != 0)
    count += lanes.count_ones()
  }

  u32(count)
}

// Adds 1 to the tallies from `at` on, in each lane that passes a test.
inline fn tally(at: Size, edit tallies: [u32], test: fn(Int) -> Bool) {
  require at + block_size <= tallies.size

  claim every i in 0..tallies.size {
    tallies[i]
      == if at <= i < at + block_size {
        (old tallies)[i] +% u32(test(i - at))
      } else {
        (old tallies)[i]
      }
  }

  // A tally counts nodes, so it fits. A guard would keep this from being one instruction.
  for k in 0..block_size { tallies[at + k] +%= u32(test(k)) }
}

// A credit whose links are in two ranges goes in both.
fn by_range(credits: [Credit], range_bits: RangeBits) -> List<List<Credit>> {
  claim result.size == range_count
  claim every link: Size {
    if link >> range_bits < range_count {
      credited(result[link >> range_bits], link) == credited(credits, link)
    }
  }

  var ranges = List.filled(range_count, List<Credit>())
  for edit range in ranges { range.reserve(credits.size / range_count) }
  for at, credit in credits {
    invariant every link: Size {
      if link >> range_bits < range_count {
        credited(ranges[link >> range_bits], link) == credited(credits[..at], link)
      }
    }

    (low, high) =
      (Int(credit.first) >> range_bits, (Int(credit.first) + block_size - 1) >> range_bits)
    spec before = ranges
    for range in low..high + 1 {
      invariant every r in 0..range_count {
        ranges[r] == if low <= r < range { before[r] + [credit] } else { before[r] }
      }

      ranges[range].push(credit)
    }
  }

  ranges
}

// `counts` are those of the links from `start` on.
simd fn add_credits(credits: [Credit], start: Size, edit counts: [u32]) {
  claim every i in 0..counts.size { counts[i] == (old counts)[i] + credited(credits, start + i) }

  for at, credit in credits {
    if credits.get(at + 24) is some(soon) { counts.prefetch(soon.first - start) }
    first = credit.first - start
    if 0 <= first <= counts.size - block_size {
      for k in 0..block_size { counts[first + k] += (credit.links >> k) & 1 }
    } else {
      for k in 0..block_size {
        if edit counts.get(first + k) is some(count) { count += (credit.links >> k) & 1 }
      }
    }
  }
}

// Adds the triangles that a link in a hub's row makes with later nodes. There are so many that it's
// quickest to count every path of two links from the hub, whether or not it makes one.
fn count_between_hubs(earlier: Rows, neighbors: Rows, hub_count: Size, edit counts: [u32]) {
  require counts.size == earlier.items.size, hub_count <= earlier.count()
  proved require has_only_earlier(earlier), has_both_ends(neighbors, earlier)

  claim every link in 0..earlier.item_count() {
    counts[link]
      == (old counts)[link]
        + if link < earlier.starts[hub_count] { closers(earlier, link) } else { 0 }
  }

  proof earlier.starts_rise()
  bounds = earlier.starts[..hub_count + 1].map(start => Int(start))
  parallel.parts(edit counts, bounds, (hub, edit own) => {
    invariant every link in bounds[hub]..counts.size { counts[link] == (old counts)[link] }

    if own.is_empty() { return }
    paths = paths_to_earlier(earlier, Node(hub), neighbors.row(hub)[own.size..])
    prove every at in 0..own.size {
      paths[earlier.of(hub)[at]] == closers(earlier, bounds[hub] + at)
    } by {
      later_neighbors_close(earlier, neighbors, bounds[hub] + at)
    }

    for at, neighbor in earlier.row(hub) { own[at] += paths[neighbor] }
  })
}

// Returns how many of `later` are linked to each node before `hub`.
simd fn paths_to_earlier(earlier: Rows, hub: Node, later: [Node]) -> List<u32> {
  claim result.size == hub
    and every other in 0..hub { result[other] == tallied(earlier, later, other) }

  var paths = List<u32>.filled(hub, 0), expected: Size = 0
  for at, node in later {
    invariant paths.size == hub
      and every other in 0..hub { paths[other] == tallied(earlier, later[..at], other) }

    if at + 16 < later.size {
      earlier.starts.prefetch(later[at + 16])
      rows.prefetch_span(earlier.items, earlier.starts[later[at + 6]], expected + 1)
    }

    row = earlier.row(node)
    var done: Size = 0
    spec before = paths
    while done + 8 <= row.size and row[done + 7] < hub {
      invariant done <= row.size and has_one_more(paths, before, row[..done])

      for k in 0..8 {
        invariant has_one_more(paths, before, row[..done + k])

        paths[row[done + k]] += 1
      }

      done += 8
    }

    // The row has the hub itself, which stops this.
    while row[done] < hub {
      invariant done <= row.size and has_one_more(paths, before, row[..done])

      paths[row[done]] += 1
      done += 1
    }

    // Neighboring rows are alike, so this says how much of those to come is worth loading.
    expected = (3 * expected + done + done / 4) / 4
  }

  paths
}
