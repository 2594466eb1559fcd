// Finds which links are joined by triangles, at every level at once, on all cores.
//
// A triangle lasts as long as its weakest link, and it's enough to join that link to the other two,
// one at each of its ends. So each node is taken by itself. Its links are put back from the
// strongest down, and each is joined to the bundles of those before it that it makes a triangle
// with. A node thus has fewer joins than links, however many triangles it's in.
import masks
import parallel
import cpu/simd512
import ./blocks { block_size }
import ./grouping { Pair }
import ./intersect { Node, absent, each_block_pair, each_shared, is_lopsided }
import ./network { Network }
import ./rows

// The joins that a batch of nodes has, by the highest level at which they hold. Each is the numbers
// of two links.
pub type Joins = List<List<Pair>>

// A chain of these joins leads from one link to another at a level just when a chain of that
// level's triangles does.
//
// A node that's linked to one in `hub_ratio` of all nodes gets a table of its neighbors.
pub fn find_joins(
  network: Network,
  strengths: [u32],
  batch_size: Size = 1 << 15,
  hub_ratio: Size = 64,
) -> List<Joins> {
  later_links = network.later_links()
  batches = rows.batches(network.neighbors.starts, batch_size)
  parallel.filled_by(batches.size - 1, k => {
    var star = Star {}
    for node in batches[k]..batches[k + 1] {
      star.start(network, strengths, later_links, Node(node))
      if hub_ratio * star.spokes.size >= network.ids.size { star.make_table(network) }
      star.put_back_all(network, strengths)
    }

    for edit level in star.joins { level.shrink_to_fit() }
    take star.joins
  })
}

// A position in the row of the node that's being worked on.
type Place = u32

const nowhere: Place = 0xffff_ffff

// One of that node's links.
type Spoke {
  link: u32,
  strength: u32,
  next: Place = nowhere,  // The next spoke of its bundle.

  // Only a bundle's first spoke has these.
  last: Place = nowhere,
  size: u32 = 0,
}

// A node's links, and the joins of its batch so far.
type Star {
  node: Node = 0,
  spokes: List<Spoke> = [],
  firsts: List<Place> = [],   // The first spoke of each one's bundle, once it's back. Then padding.
  places: List<Place> = [],   // Where a hub's row has each node. Other nodes leave this empty.
  bundles: List<Place> = [],  // Each one's first spoke, and some spokes that are no longer first.
  bundle_count: Size = 0,
  joins: Joins = [],
}

fn Star.start(edit self, network: Network, strengths: [u32], later_links: [u32], node: Node) {
  @node = node
  @spokes.clear()
  @places.clear()
  @bundles.clear()
  @bundle_count = 0
  for link in network.first_links[node]..network.first_links[node + 1] {
    @spokes.push(Spoke { link: u32(link), strength: strengths[link] })
  }

  for link in later_links[network.later_start(node)..network.later_start(node + 1)] {
    @spokes.push(Spoke { link, strength: strengths[link] })
  }

  @firsts.clear()
  @firsts.grow_to(@spokes.size + block_size, nowhere)
}

// A hub's links are all put back on one core, so that mustn't take a search of its row for each.
fn Star.make_table(edit self, network: Network) {
  @places.grow_to(network.ids.size, nowhere)
  for place, neighbor in network.neighbors.row(@node) { @places[neighbor] = Place(place) }
}

simd fn Star.put_back_all(edit self, network: Network, strengths: [u32]) {
  simd512.enable()
  var order = List<Place>()
  for place, spoke in @spokes {
    if spoke.strength > 0 { order.push(Place(place)) }
  }

  order.sort_by_int(place => -Int(@spokes[place].strength))
  row = network.neighbors.row(@node)
  for at, place in order {
    if order.get(at + 6) is some(soon) { prefetch_starts(network, row[soon]) }
    if order.get(at + 3) is some(soon) { prefetch_row(network, strengths, row[soon]) }
    @spokes[place] = Spoke { ..@spokes[place], last: place, size: 1 }
    @firsts[place] = place
    @bundle_count += 1
    if not @try_each_bundle(network, strengths, place) {
      @try_each_triangle(network, strengths, place)
    }

    if @firsts[place] == place { @bundles.push(place) }
  }
}

inline fn prefetch_starts(network: Network, node: Node) {
  network.neighbors.starts.prefetch(node)
  network.first_links.prefetch(node)
}

inline fn prefetch_row(network: Network, strengths: [u32], node: Node) {
  size = min(network.neighbors.size_of(node), 64)
  rows.prefetch_span(network.neighbors.items, network.neighbors.starts[node], size)
  rows.prefetch_span(strengths, network.first_links[node], min(network.earlier(node).size, 64))
}

// Joins a spoke to each bundle by the first triangle that it finds there. Most nodes have only a
// few bundles, so this passes over nearly all of their triangles. Gives up and returns false once
// that has taken about as long as `try_each_triangle` would.
fn Star.try_each_bundle(edit self, network: Network, strengths: [u32], place: Place) -> Bool {
  var tries_left = 2 + network.neighbors.size_of(network.neighbors.row(@node)[place]) / 32
  if @bundle_count - 1 > tries_left { return false }
  if @bundles.size >= @bundle_count { @bundles.retain(first => @spokes[first].size > 0) }

  for at in 0..@bundles.size {
    bundle = @bundles[at]
    var other = bundle
    for _ in 0..@spokes[bundle].size {
      if tries_left == 0 { return false }
      tries_left -= 1
      if @makes_triangle(network, strengths, place, other) {
        @join(place, bundle)
        break
      }

      other = @spokes[other].next
    }
  }

  true
}

// Joins a spoke to bundles through each neighbor that its ends share.
inline fn Star.try_each_triangle(edit self, network: Network, strengths: [u32], place: Place) {
  ours = network.neighbors.run(@node)
  theirs = network.neighbors.run(ours.padded[place])
  if not is_lopsided(ours, theirs) {
    each_block_pair(ours, theirs, (at, _, found) => {
      // Most triangles are with the spoke's own bundle, so those are dropped a block at a time.
      (firsts, own) = (blocks.load(@firsts, at), @firsts[place])
      var lanes = u64(
        blocks.lanes_where(k => (found[k] != absent) & (firsts[k] != nowhere) & (firsts[k] != own))
      )
      while lanes != 0 {
        @join_through(network, strengths, place, Place(at + masks.first_set_bit(lanes)))
        lanes = masks.clear_first_set_bit(lanes)
      }
    })
  } else if @places.is_empty() {
    each_shared(ours, theirs, (_, other) => @join_through(network, strengths, place, Place(other)))
  } else {
    for neighbor in theirs.padded[..theirs.size] {
      other = @places[neighbor]
      if other != nowhere { @join_through(network, strengths, place, other) }
    }
  }
}

inline fn Star.join_through(
  edit self,
  network: Network,
  strengths: [u32],
  place: Place,
  other: Place,
) {
  bundle = @firsts[other]
  if bundle == nowhere or bundle == @firsts[place] { return }
  if @makes_triangle(network, strengths, place, other) { @join(place, bundle) }
}

// Says whether the far ends of two spokes have a link that's as strong as the first of them.
inline fn Star.makes_triangle(
  self,
  network: Network,
  strengths: [u32],
  place: Place,
  other: Place,
) -> Bool {
  row = network.neighbors.row(@node)
  network.link_number(row[place], row[other]) is some(link)
    and strengths[link] >= @spokes[place].strength
}

// Joins the spoke that's being put back to another bundle. The larger bundle keeps its first spoke.
fn Star.join(edit self, place: Place, bundle: Place) {
  (Spoke { link, strength, .. }, own) = (@spokes[place], @firsts[place])
  @joins.grow_to(Int(strength) + 1, [])
  @joins[strength].push(Pair { row: @spokes[bundle].link, item: link })

  (kept, added) = if @spokes[own].size > @spokes[bundle].size {
    (own, bundle)
  } else {
    (bundle, own)
  }

  var member = added
  for _ in 0..@spokes[added].size {
    @firsts[member] = kept
    member = @spokes[member].next
  }

  @spokes[@spokes[kept].last].next = added
  @spokes[kept].last = @spokes[added].last
  @spokes[kept].size += replace(edit @spokes[added].size, 0)
  @bundle_count -= 1
}
