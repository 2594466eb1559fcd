// Finds which links are joined by triangles, at every level at once, on all cores.
//
// A triangle lasts as long as its weakest link, and it's enough to join that link to the other two,
// one at each of its ends. So each node is taken by itself. Its links are put back from the
// strongest down, and each is joined to the bundles of those before it that it makes a triangle
// with. A node thus has fewer joins than links, however many triangles it's in.
import masks
import parallel
import cpu/simd
import cpu/simd512
import ./blocks { Block, Lanes, block_size }
import ./forests { Bond, Member }
import ./hubs { HubRow, HubRows, Hubs, count_covered }
import ./intersect { Node, Run, each_block_pair, each_shared, is_lopsided }
import ./network { Network }
import ./rows

// The numbers of two links that a chain of triangles joins: one that was put back, and the first of
// the bundle that it met.
pub data Join { new_link: u32, bundle_link: u32 }

pub Join is Bond {
  fn near(self) -> Member { @bundle_link }
  fn far(self) -> Member { @new_link }
}

// The joins that a batch of nodes has, by the highest level at which they hold.
pub type Joins = List<List<Join>>

// A chain of these joins leads from one link to another at a level just when a chain of that
// level's triangles does.
//
// A hub that's linked to one in `hub_ratio` of all nodes gets bits for them all. Its links are all
// put back on one core, so that mustn't take a search of its row for each.
pub fn find_joins(
  network: Network,
  strengths: [u32],
  batch_size: Size = 1 << 15,
  hub_ratio: Size = 64,
) -> List<Joins> {
  later_links = network.later_links()
  bits = Hubs(network.neighbors, hubs.hub_count(network.neighbors), hub => {
    (degree, all) = (network.neighbors.size_of(hub), network.ids.size)
    if hub_ratio * degree >= all { all } else { min(hubs.nodes_per_link * degree, all) }
  })

  hub_rows = HubRows(bits)
  batches = rows.batches(network.neighbors.starts, batch_size)
  parallel.filled_by(batches.size - 1, k => {
    var star = Star { network, strengths, later_links, hub_rows }
    for node in batches[k]..batches[k + 1] {
      star.start(Node(node))
      star.put_back_all()
    }

    for edit level in star.joins { level.shrink_to_fit() }
    take star.joins
  })
}

// A position in the row of the node that's being worked on.
type Place = u32

const nowhere: Place = 0xffff_ffff

// One of that node's links.
type Spoke {
  link: u32,
  strength: u32,
  next: Place = nowhere,  // The next spoke of its bundle.

  // Only a bundle's first spoke has these.
  last: Place = nowhere,
  size: u32 = 0,
}

// A node's links, and the joins of its batch so far.
type Star {
  network: read Network,
  strengths: [u32],
  later_links: [u32],
  hub_rows: read HubRows,

  node: Node = 0,
  far_ends: [Node] = [],  // The node's row, which has the other end of each spoke.
  spokes: List<Spoke> = [],
  firsts: List<Place> = [],   // The first spoke of each one's bundle, once it's back. Then padding.
  bundles: List<Place> = [],  // Each one's first spoke, and some spokes that are no longer first.
  bundle_count: Size = 0,
  joins: Joins = [],
}

fn Star.start(edit self, node: Node) {
  @node = node
  @far_ends = @network.neighbors.row(node)
  @spokes.clear()
  @bundles.clear()
  @bundle_count = 0
  for link in @network.first_links[node]..@network.first_links[node + 1] {
    @spokes.push(Spoke { link: u32(link), strength: @strengths[link] })
  }

  for link in @later_links[@network.later_start(node)..@network.later_start(node + 1)] {
    @spokes.push(Spoke { link, strength: @strengths[link] })
  }

  @firsts.clear()
  @firsts.grow_to(@spokes.size + block_size, nowhere)
}

simd fn Star.put_back_all(edit self) {
  simd.enable_gathers()
  simd512.enable()
  var order = List<Place>()
  for place, spoke in @spokes {
    if spoke.strength > 0 { order.push(Place(place)) }
  }

  order.sort_by_int(place => -Int(@spokes[place].strength))
  for at, place in order {
    if order.get(at + 6) is some(soon) { @prefetch_starts(@far_ends[soon]) }
    if order.get(at + 3) is some(soon) { @prefetch_row(@far_ends[soon]) }
    @spokes[place] = Spoke { ..@spokes[place], last: place, size: 1 }
    @firsts[place] = place
    @bundle_count += 1
    if not @try_each_bundle(place) { @try_each_triangle(place) }

    if @firsts[place] == place { @bundles.push(place) }
  }
}

inline fn Star.prefetch_starts(self, node: Node) {
  @network.neighbors.starts.prefetch(node)
  @network.first_links.prefetch(node)
}

inline fn Star.prefetch_row(self, node: Node) {
  size = min(@network.neighbors.size_of(node), 64)
  rows.prefetch_span(@network.neighbors.items, @network.neighbors.starts[node], size)
  rows.prefetch_span(@strengths, @network.first_links[node], min(@network.earlier(node).size, 64))
}

// A try at a bundle searches another node's row, which is seldom in the cache. That's reckoned to
// cost as much as going through two blocks of the spoke's shorter row.
const nodes_per_try = 2 * block_size

// Even the shortest rows take some time to load.
const least_tries = 2

// Joins a spoke to each bundle by the first triangle that it finds there. Most nodes have only a
// few bundles, so this passes over nearly all of their triangles. Gives up and returns false once
// that has taken about as long as `try_each_triangle` would.
fn Star.try_each_bundle(edit self, place: Place) -> Bool {
  far_end = @far_ends[place]
  var tries_left =
    least_tries + min(@spokes.size, @network.neighbors.size_of(far_end)) / nodes_per_try
  if @bundle_count - 1 > tries_left { return false }
  if @bundles.size >= @bundle_count { @bundles.retain(first => @spokes[first].size > 0) }

  for at in 0..@bundles.size {
    bundle = @bundles[at]
    var other = bundle
    for _ in 0..@spokes[bundle].size {
      if tries_left == 0 { return false }
      tries_left -= 1
      if @makes_triangle(place, other) {
        @join(place, bundle)
        break
      }

      other = @spokes[other].next
    }
  }

  true
}

// Finding a block's places takes several gathers, however few of its lanes are in use. So a row
// that would leave most of them empty is looked up a node at a time.
const least_for_blocks = block_size / 2

// Joins a spoke to bundles through each neighbor that its ends share, and chooses how to find
// those.
//
// If the better-connected end is a hub, the other's row is looked up in its bits, as far as they
// go. Merging would take time in the longer row, for each of the hub's links.
inline fn Star.try_each_triangle(edit self, place: Place) {
  far_end = @far_ends[place]
  var ours = @network.neighbors.run(@node), theirs = @network.neighbors.run(far_end)
  if min(@node, far_end) < @hub_rows.count() {
    (hub, is_hub_far) = (@hub_rows.row(min(@node, far_end)), far_end < @node)
    short = if is_hub_far { ours } else { theirs }
    covered = Run { padded: short.padded, size: count_covered(hub.words, short) }
    if is_hub_far {
      @try_in_far_bits(place, hub, covered)
    } else if covered.size < least_for_blocks {
      @try_singly_in_own_bits(place, hub, covered)
    } else {
      @try_in_own_bits(place, hub, covered)
    }

    if covered.size == short.size { return }
    ours = ours.after(count_covered(hub.words, ours))
    theirs = theirs.after(count_covered(hub.words, theirs))
  }

  if is_lopsided(ours, theirs) {
    @try_by_searching(place, ours, theirs)
  } else {
    @try_by_merging(place, ours, theirs)
  }
}

// Looks up the start of the node's own row in the far end's bits. Each lane is then a spoke.
inline fn Star.try_in_far_bits(edit self, place: Place, hub: HubRow, ours: Run) {
  each_shared_block(hub, ours, @most_triangles(place, ours), (at, _, shared) => {
    @join_in_block(place, at, shared)
  })
}

// Looks up the far end's row in the node's own bits, which also say which spoke leads to each.
inline fn Star.try_in_own_bits(edit self, place: Place, hub: HubRow, theirs: Run) {
  each_shared_block(hub, theirs, @most_triangles(place, theirs), (_, nodes, shared) => {
    others = hub.places_of(nodes)
    var firsts = [nowhere; block_size]
    last = u32(@spokes.size)
    for k in 0..block_size { firsts[k] = @firsts[Int(min(others[k], last))] }
    each_lane(shared & @other_bundles(place, firsts), k => @join_through(place, others[k]))
  })
}

inline fn Star.try_singly_in_own_bits(edit self, place: Place, hub: HubRow, theirs: Run) {
  for node in theirs.padded[..theirs.size] {
    if hub.place_of(node) is some(other) { @join_through(place, other) }
  }
}

// Searches the longer row for each node of the shorter. `ours` is the end of the node's row.
inline fn Star.try_by_searching(edit self, place: Place, ours: Run, theirs: Run) {
  start = @spokes.size - ours.size
  each_shared(ours, theirs, (_, at) => @join_through(place, Place(start + at)))
}

// Compares the rows block by block. `ours` is the end of the node's row.
inline fn Star.try_by_merging(edit self, place: Place, ours: Run, theirs: Run) {
  start = @spokes.size - ours.size
  each_block_pair(ours, theirs, (at, _, found) => {
    @join_in_block(place, start + at, intersect.lanes_in_first(found))
  })
}

// Returns a bound on the triangles that a spoke has in a row. Its own count may miss the cache, so
// that's only read where it could save several blocks.
inline fn Star.most_triangles(self, place: Place, row: Run) -> Size {
  if row.size > 4 * block_size { Int(@network.triangles[@spokes[place].link]) } else { row.size }
}

// Visits each block of a row that has some of a hub's neighbors, with its position and their lanes,
// until it has found `most`. It starts from the end, since a long row often begins with other hubs,
// and has its few triangles after them.
inline fn each_shared_block(hub: HubRow, row: Run, most: Size, visit: fn(Size, Block, Lanes)) {
  var unfound: Int = most
  for at in reverse 0..row.size by block_size {
    if unfound == 0 { return }
    nodes = blocks.load(row.padded, at)
    shared = hubs.look_up(hub.words, nodes) & blocks.first_lanes(row.size - at)
    if shared == 0 { continue }
    unfound -= shared.count_ones()
    visit(at, nodes, shared)
  }
}

// Joins a spoke through some lanes of the block of spokes from `start` on.
inline fn Star.join_in_block(edit self, place: Place, start: Size, shared: Lanes) {
  lanes = shared & @other_bundles(place, blocks.load(@firsts, start))
  each_lane(lanes, k => @join_through(place, Place(start + k)))
}

// Most triangles are with the spoke's own bundle, so those are dropped a block at a time.
inline fn Star.other_bundles(self, place: Place, firsts: Block) -> Lanes {
  own = @firsts[place]
  blocks.lanes_where(k => (firsts[k] != nowhere) & (firsts[k] != own))
}

inline fn each_lane(lanes: Lanes, visit: fn(Int)) {
  var left = u64(lanes)
  while left != 0 {
    visit(masks.first_set_bit(left))
    left = masks.clear_first_set_bit(left)
  }
}

inline fn Star.join_through(edit self, place: Place, other: Place) {
  bundle = @firsts[other]
  if bundle == nowhere or bundle == @firsts[place] { return }
  if @makes_triangle(place, other) { @join(place, bundle) }
}

// Says whether the far ends of two spokes have a link that's as strong as the first of them.
inline fn Star.makes_triangle(self, place: Place, other: Place) -> Bool {
  @network.link_number(@far_ends[place], @far_ends[other]) is some(link)
    and @strengths[link] >= @spokes[place].strength
}

// Joins the spoke that's being put back to another bundle. The larger bundle keeps its first spoke.
fn Star.join(edit self, place: Place, bundle: Place) {
  (Spoke { link, strength, .. }, own) = (@spokes[place], @firsts[place])
  @joins.grow_to(Int(strength) + 1, [])
  @joins[strength].push(Join { new_link: link, bundle_link: @spokes[bundle].link })

  (kept, added) = if @spokes[own].size > @spokes[bundle].size {
    (own, bundle)
  } else {
    (bundle, own)
  }

  var member = added
  for _ in 0..@spokes[added].size {
    @firsts[member] = kept
    member = @spokes[member].next
  }

  @spokes[@spokes[kept].last].next = added
  @spokes[kept].last = @spokes[added].last
  @spokes[kept].size += replace(edit @spokes[added].size, 0)
  @bundle_count -= 1
}
