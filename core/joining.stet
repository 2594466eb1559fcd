// Finds which links are joined by triangles, at every level at once, on all cores.
//
// A triangle lasts as long as its weakest link, and it's enough to join that link to the other two,
// one at each of its ends. So each node is taken by itself. Its links are put back from the
// strongest down, and each is joined to the bundles of those before it that it makes a triangle
// with. A node thus has fewer joins than links, however many triangles it's in.
import parallel
import ./grouping { Pair }
import ./intersect { Node, each_shared }
import ./network { Network }
import ./rows

// The joins that a batch of nodes has, by the highest level at which they hold. Each is the numbers
// of two links.
pub type Joins = List<List<Pair>>

// A chain of these joins leads from one link to another at a level just when a chain of that
// level's triangles does.
pub fn find_joins(network: Network, strengths: [u32], batch_size: Size = 1 << 15) -> List<Joins> {
  later_links = network.later_links()
  batches = rows.batches(network.neighbors.starts, batch_size)
  parallel.filled_by(batches.size - 1, k => {
    var star = Star {}
    for node in batches[k]..batches[k + 1] {
      star.start(network, strengths, later_links, Node(node))
      star.put_back_all(network, strengths)
    }

    for edit level in star.joins { level.shrink_to_fit() }
    take star.joins
  })
}

// A position in the row of the node that's being worked on.
type Place = u32

const nowhere: Place = 0xffff_ffff

// One of that node's links.
type Spoke {
  link: u32,
  strength: u32,
  bundle: Place = nowhere,  // Its bundle's first spoke, once it has been put back.
  next: Place = nowhere,    // The next spoke of that bundle.

  // Only a bundle's first spoke has these.
  last: Place = nowhere,
  size: u32 = 0,
}

// A node's links, and the joins of its batch so far.
type Star {
  node: Node = 0,
  spokes: List<Spoke> = [],
  bundles: List<Place> = [],  // Each one's first spoke, and some spokes that are no longer first.
  bundle_count: Size = 0,
  joins: Joins = [],
}

fn Star.start(edit self, network: Network, strengths: [u32], later_links: [u32], node: Node) {
  @node = node
  @spokes.clear()
  @bundles.clear()
  @bundle_count = 0
  for link in network.first_links[node]..network.first_links[node + 1] {
    @spokes.push(Spoke { link: u32(link), strength: strengths[link] })
  }

  for link in later_links[network.later_start(node)..network.later_start(node + 1)] {
    @spokes.push(Spoke { link, strength: strengths[link] })
  }
}

simd fn Star.put_back_all(edit self, network: Network, strengths: [u32]) {
  var order = List<Place>()
  for place, spoke in @spokes {
    if spoke.strength > 0 { order.push(Place(place)) }
  }

  order.sort_by_int(place => -Int(@spokes[place].strength))
  ours = network.neighbors.run(@node)
  for at, place in order {
    if order.get(at + 6) is some(soon) { prefetch_starts(network, ours.padded[soon]) }
    if order.get(at + 3) is some(soon) { prefetch_row(network, strengths, ours.padded[soon]) }
    @spokes[place] = Spoke { ..@spokes[place], bundle: place, last: place, size: 1 }
    @bundle_count += 1
    theirs = network.neighbors.run(ours.padded[place])
    if not @try_each_bundle(network, strengths, place, tries_for(theirs.size)) {
      each_shared(ours, theirs, (_, other) => {
        bundle = @spokes[other].bundle
        if bundle == nowhere or bundle == @spokes[place].bundle { return }
        if @makes_triangle(network, strengths, place, Place(other)) { @join(place, bundle) }
      })
    }

    if @spokes[place].bundle == place { @bundles.push(place) }
  }
}

inline fn prefetch_starts(network: Network, node: Node) {
  network.neighbors.starts.prefetch(node)
  network.first_links.prefetch(node)
}

inline fn prefetch_row(network: Network, strengths: [u32], node: Node) {
  size = min(network.neighbors.size_of(node), 64)
  rows.prefetch_span(network.neighbors.items, network.neighbors.starts[node], size)
  rows.prefetch_span(strengths, network.first_links[node], min(network.earlier(node).size, 64))
}

// This many tries take about as long as intersecting with a row of this size.
fn tries_for(row_size: Size) -> Size { 2 + row_size / 8 }

// Joins a spoke to each bundle by the first triangle that it finds there. Most nodes have only a
// few bundles, so this passes over nearly all of their triangles. Returns false if it runs out of
// tries, and then some joins may be missing.
fn Star.try_each_bundle(
  edit self,
  network: Network,
  strengths: [u32],
  place: Place,
  tries: Size,
) -> Bool {
  if @bundle_count - 1 > tries { return false }
  if @bundles.size >= @bundle_count { @bundles.retain(first => @spokes[first].size > 0) }

  var tries_left = tries
  for at in 0..@bundles.size {
    bundle = @bundles[at]
    var other = bundle
    for _ in 0..@spokes[bundle].size {
      if tries_left == 0 { return false }
      tries_left -= 1
      if @makes_triangle(network, strengths, place, other) {
        @join(place, bundle)
        break
      }

      other = @spokes[other].next
    }
  }

  true
}

// Says whether the far ends of two spokes have a link that's as strong as the first of them.
inline fn Star.makes_triangle(
  self,
  network: Network,
  strengths: [u32],
  place: Place,
  other: Place,
) -> Bool {
  row = network.neighbors.row(@node)
  network.link_number(row[place], row[other]) is some(link)
    and strengths[link] >= @spokes[place].strength
}

// Joins the spoke that's being put back to another bundle. The larger bundle keeps its first spoke.
fn Star.join(edit self, place: Place, bundle: Place) {
  Spoke { link, strength, bundle: own, .. } = @spokes[place]
  @joins.grow_to(Int(strength) + 1, [])
  @joins[strength].push(Pair { row: @spokes[bundle].link, item: link })

  (kept, added) = if @spokes[own].size > @spokes[bundle].size {
    (own, bundle)
  } else {
    (bundle, own)
  }

  var member = added
  for _ in 0..@spokes[added].size {
    @spokes[member].bundle = kept
    member = @spokes[member].next
  }

  @spokes[@spokes[kept].last].next = added
  @spokes[kept].last = @spokes[added].last
  @spokes[kept].size += replace(edit @spokes[added].size, 0)
  @bundle_count -= 1
}
