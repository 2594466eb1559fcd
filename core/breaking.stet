// Finds the triangles that break when links are peeled away.
import cpu/simd
import cpu/simd512
import ./blocks {
  Block, Lanes, block_size, first_lanes, has_lane, lanes_where, load, store, store_packed,
}
import ./hubs { HubLinks }
import ./intersect { Node, Run, each_block_pair }
import ./labels { Label, Labels }
import ./ledger { Losses }
import ./remains { Remains, Row, front_size }
import ./stages

// Triangles are collected until there are this many, and then dealt with together.
const batch_size = 512

// Looking for a node in another's row takes about as long as merging this many items.
const search_cost = 24

// Triangles, each as the link that's leaving and the links from its two ends to the third node. The
// lists have junk after `size` items.
type Found {
  leavers: List<Label> = [],
  ours: List<Label> = [],
  theirs: List<Label> = [],
  size: Size = 0,
} where ours.size == leavers.size, theirs.size == leavers.size

// There's a triangle if `third` has `sought` in its row.
type Search { leaver: Label, ours: Label, third: Node, sought: Node }

// Lists each present link, once for each triangle that it loses when these links leave.
pub simd fn find_losses(
  remains: Remains,
  stage_words: [u32],
  leavers: [Label],
  edit losses: Losses,
) {
  for edit pile in losses { pile.size = 0 }
  later_ends = remains.later_ends(leavers)
  var earlier_ends = List<Node>.filled(leavers.size, 0), batch = Batch {}

  // Each step of this pipeline starts to load what the next one reads.
  for at in -9..leavers.size {
    if at + 9 < leavers.size and later_ends.get(at + 8) != later_ends[at + 9] {
      remains.prefetch_row(later_ends[at + 9])
    }

    if leavers.get(at + 6) is some(label) {
      earlier_ends[at + 6] = remains.other_end(later_ends[at + 6], label)
      remains.prefetch_span(earlier_ends[at + 6])
    }

    if earlier_ends.get(at + 3) is some(node) {
      remains.prefetch_earlier_end(node, later_ends[at + 3])
    }

    if at < 0 { continue }
    batch.add(remains, stage_words, leavers[at], later_ends[at], earlier_ends[at])
    if batch.size() >= batch_size or at == leavers.size - 1 {
      batch.deal_out(remains, stage_words, edit losses)
    }
  }
}

// The triangles of some links, by how they're being found.
type Batch { found: Found = Found {}, at_hubs: AtHubs = AtHubs {}, searches: List<Search> = [] }

inline fn Batch.size(self) -> Size { @found.size + @at_hubs.found.size + @searches.size }

// Adds a link's triangles. Some of them may have been broken already.
inline fn Batch.add(
  edit self,
  remains: Remains,
  stage_words: [u32],
  leaver: Label,
  later_end: Node,
  earlier_end: Node,
) {
  var ours = remains.row(later_end)
  is_for_bits = remains.is_for_bits(earlier_end, later_end)
  if is_for_bits { ours = @at_hubs.add(leaver, ours, earlier_end, remains.hubs) }
  if ours.neighbors.size == 0 { return }

  theirs = remains.row(earlier_end)
  if not is_for_bits or ours.neighbors.size * search_cost > theirs.neighbors.size {
    return @found.add_by_merging(leaver, ours, theirs)
  }

  // The nodes beyond a hub's bits have few links, so it's quickest to look for the hub in their
  // rows.
  for at, third in ours.neighbors.padded[..ours.neighbors.size] {
    if stages.is_gone(stage_words, ours.labels[at]) { continue }
    @searches.push(Search { leaver, ours: ours.labels[at], third, sought: earlier_end })
  }
}

// Adds the links that lose these triangles to the losses, and empties the batch.
inline fn Batch.deal_out(edit self, remains: Remains, stage_words: [u32], edit losses: Losses) {
  @found.add_by_searching(remains, @searches)
  @searches.clear()
  @at_hubs.find_labels(remains.hubs, remains.labels)
  @at_hubs.found.deal_out(stage_words, remains.labels, edit losses)
  @found.deal_out(stage_words, remains.labels, edit losses)
}

inline fn Found.make_room(edit self, more: Size) {
  claim @size == old @size and @size + more + block_size <= @ours.size

  if @ours.size >= @size + more + block_size { return }
  room = 2 * (@size + more + block_size)
  @leavers.grow_to(room, 0)
  @ours.grow_to(room, 0)
  @theirs.grow_to(room, 0)
}

// Intersects two rows, a block at a time.
simd fn Found.add_by_merging(edit self, leaver: Label, ours: Row, theirs: Row) {
  simd512.enable()
  @make_room(ours.neighbors.size)
  var size = @size
  edit our_links = @ours[..]
  edit their_links = @theirs[..our_links.size]
  each_block_pair(ours.neighbors, theirs.neighbors, (our_at, their_at, matches) => {
    lanes = intersect.lanes_in_first(matches)

    // In a short row, this test would be too hard to predict.
    if (lanes == 0) & (their_at >= front_size) { return }
    store_packed(edit our_links, size, load(ours.labels, our_at), lanes)
    store_packed(
      edit their_links,
      size,
      intersect.partners(matches, load(theirs.labels, their_at)),
      lanes,
    )
    size += lanes.count_ones()
  })

  @extend_to(size, leaver)
}

// Takes in the triangles that were just written, up to `size`, as those of one leaver.
inline fn Found.extend_to(edit self, size: Size, leaver: Label) {
  store(edit @leavers, @size, [leaver; block_size])
  for at in @size + block_size..size by block_size {
    store(edit @leavers, at, [leaver; block_size])
  }

  @size = size
}

// Triangles that were found in hubs' bits. Until `find_labels`, each has its third node in place of
// the hub's link to that. Finding those for many at once lets the cache misses overlap.
type AtHubs {
  found: Found = Found {},
  ends: List<(Node, Size)> = [],  // Each leaver's hub, and where its triangles end.

  // These are scratch space for `find_labels`.
  slots: List<u32> = [],
  labels: List<Label> = [],
}

// Looks a row up in a hub's bits, and returns the rest of the row, which they don't cover.
simd fn AtHubs.add(edit self, leaver: Label, ours: Row, hub: Node, all: HubLinks) -> Row {
  simd.enable_gathers()
  simd512.enable()
  words = all.words_of(hub)
  count = hubs.count_covered(words, ours.neighbors)
  var size = @found.size
  @found.make_room(count)
  edit our_links = @found.ours[..]
  edit thirds = @found.theirs[..our_links.size]
  for at in 0..count by block_size {
    nodes = load(ours.neighbors.padded, at)
    lanes = hubs.look_up(words, nodes) & first_lanes(count - at)
    store_packed(edit our_links, size, load(ours.labels, at), lanes)
    store_packed(edit thirds, size, nodes, lanes)
    size += lanes.count_ones()
  }

  @ends.push((hub, size))
  @found.extend_to(size, leaver)
  ours.after(count)
}

simd fn AtHubs.find_labels(edit self, all: HubLinks, labels: Labels) {
  simd.enable_gathers()
  simd512.enable()
  @slots.grow_to(@found.theirs.size, 0)
  @labels.grow_to(@found.theirs.size, 0)
  edit slots = @slots[..]
  edit known = @labels[..]
  edit theirs = @found.theirs[..]

  var start: Size = 0
  for (node, end) in @ends {
    hub = all.hub(node)
    for at in start..end by block_size {
      (earlier, later) = hub.links_to(load(theirs, at), labels)
      store(edit known, at, earlier)
      store(edit slots, at, later)
    }

    start = end
  }

  for at in 0..start by block_size {
    store(edit theirs, at, all.labels_at(load(slots, at), load(known, at)))
  }

  @ends.clear()
}

fn Found.add_by_searching(edit self, remains: Remains, searches: [Search]) {
  @make_room(searches.size)
  for search in searches { remains.prefetch_span(search.third) }
  for at, search in searches {
    if searches.get(at + 8) is some(soon) { remains.prefetch_row_start(soon.third) }
    row = remains.row(search.third)
    neighbors = row.neighbors.padded[..row.neighbors.size]
    place = neighbors.partition_point(node => node < search.sought)
    if neighbors.get(place) != search.sought { continue }
    (@leavers[@size], @ours[@size], @theirs[@size]) =
      (search.leaver, search.ours, row.labels[place])
    @size += 1
  }
}

// Adds the present links of the triangles that their leavers break to the losses, and empties this.
simd fn Found.deal_out(edit self, stage_words: [u32], labels: Labels, edit losses: Losses) {
  simd.enable_gathers()
  simd512.enable()

  // The links that lose a triangle are moved to the fronts of their lists.
  var our_count: Size = 0, their_count: Size = 0
  (size, leavers) = (replace(edit @size, 0), @leavers[..])
  edit our_links = @ours[..leavers.size]
  edit their_links = @theirs[..leavers.size]
  for at in 0..size by block_size {
    (leaver, ours, theirs) = (load(leavers, at), load(our_links, at), load(their_links, at))
    (our_stages, their_stages) =
      (stages.of_block(stage_words, ours), stages.of_block(stage_words, theirs))
    broken = first_lanes(size - at)
      & outlast(ours, our_stages, leaver)
      & outlast(theirs, their_stages, leaver)
    our_lanes = broken & lanes_where(k => our_stages[k] == stages.present)
    their_lanes = broken & lanes_where(k => their_stages[k] == stages.present)
    store_packed(edit our_links, our_count, ours, our_lanes)
    store_packed(edit their_links, their_count, theirs, their_lanes)
    our_count += our_lanes.count_ones()
    their_count += their_lanes.count_ones()
  }

  ledger_size = labels.ledger_size
  for number, edit pile in losses {
    pile.make_room(our_count + their_count)
    first = u32(number * ledger_size)
    pile.size = add_in_range(our_links, our_count, first, ledger_size, edit pile.padded, pile.size)
    pile.size =
      add_in_range(their_links, their_count, first, ledger_size, edit pile.padded, pile.size)
  }
}

// A triangle is broken just once, by the first of its links to go. Links that leave in the same
// round count as going in the order of their labels.
inline fn outlast(links: Block, link_stages: Block, leavers: Block) -> Lanes {
  claim every k in 0..block_size {
    has_lane(result, k) == outlasts(links[k], link_stages[k], leavers[k])
  }

  lanes_where(
    k => link_stages[k] <= if links[k] > leavers[k] { stages.leaving } else { stages.present }
  )
}

spec fn outlasts(link: Label, stage: u32, leaver: Label) -> Bool {
  stage == stages.present or (stage == stages.leaving and link > leaver)
}

// If two links of a triangle leave in one round, the third loses it once, and not twice or never.
pub proof fn just_one_leaver_breaks_a_triangle(a: Label, b: Label) {
  require a != b

  claim outlasts(a, stages.leaving, b) != outlasts(b, stages.leaving, a)
}

// Writes those of the first `count` labels that are in a range to `kept`, from `start` on, and
// returns where they end.
inline fn add_in_range(
  labels: [Label],
  count: Size,
  first: Label,
  span: u32,
  edit kept: [Label],
  start: Size,
) -> Size {
  var end = start
  limit = first + span
  for at in 0..count by block_size {
    block = load(labels, at)
    lanes = lanes_where(k => (first <= block[k]) & (block[k] < limit)) & first_lanes(count - at)
    store_packed(edit kept, end, block, lanes)
    end += lanes.count_ones()
  }

  end
}
