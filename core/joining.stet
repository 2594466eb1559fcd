// Finds which links are joined by triangles, at every level at once, on all cores.
//
// A triangle lasts as long as its weakest link, and it's enough to join that link to the other two,
// one at each of its ends. So each node is taken by itself. Its links are put back from the
// strongest down, and each is joined to the bundles of those before it that it makes a triangle
// with. A node thus has fewer joins than links, however many triangles it's in.
import parallel
import ./grouping { Pair }
import ./intersect { Node, each_shared }
import ./network { Network }
import ./rows

// The joins that a batch of nodes has, by the highest level at which they hold. Each is the numbers
// of two links.
pub type Joins = List<List<Pair>>

// A chain of these joins leads from one link to another at a level just when a chain of that
// level's triangles does.
pub fn find_joins(network: Network, strengths: [u32], batch_size: Size = 1 << 15) -> List<Joins> {
  later_links = network.later_links()
  batches = rows.batches(network.neighbors.starts, batch_size)
  parallel.filled_by(batches.size - 1, k => {
    var star = Star {}
    for node in batches[k]..batches[k + 1] {
      star.start(network, strengths, later_links, Node(node))
      star.put_back_all(network, strengths)
    }

    for edit level in star.joins { level.shrink_to_fit() }
    take star.joins
  })
}

// A position in the row of the node that's being worked on.
type Place = u32

const nowhere: Place = 0xffff_ffff

// One of that node's links.
type Spoke {
  link: u32,
  strength: u32,
  bundle: Place = nowhere,  // Its bundle's first spoke, once it has been put back.
  next: Place = nowhere,    // The next spoke of that bundle.

  // Only a bundle's first spoke has these.
  last: Place = nowhere,
  size: u32 = 0,
}

// A node's links, and the joins of its batch so far.
type Star { node: Node = 0, spokes: List<Spoke> = [], joins: Joins = [] }

fn Star.start(edit self, network: Network, strengths: [u32], later_links: [u32], node: Node) {
  @node = node
  @spokes.clear()
  for link in network.first_links[node]..network.first_links[node + 1] {
    @spokes.push(Spoke { link: u32(link), strength: strengths[link] })
  }

  for link in later_links[network.later_start(node)..network.later_start(node + 1)] {
    @spokes.push(Spoke { link, strength: strengths[link] })
  }
}

simd fn Star.put_back_all(edit self, network: Network, strengths: [u32]) {
  var order = List<Place>()
  for place, spoke in @spokes {
    if spoke.strength > 0 { order.push(Place(place)) }
  }

  order.sort_by_int(place => -Int(@spokes[place].strength))
  ours = network.neighbors.run(@node)
  for place in order {
    @spokes[place] = Spoke { ..@spokes[place], bundle: place, last: place, size: 1 }
    each_shared(ours, network.neighbors.run(ours.padded[place]), (_, other) => {
      bundle = @spokes[other].bundle
      if bundle == nowhere or bundle == @spokes[place].bundle { return }
      if @makes_triangle(network, strengths, place, Place(other)) { @join(place, bundle) }
    })
  }
}

// Says whether the far ends of two spokes have a link that's as strong as the first of them.
inline fn Star.makes_triangle(
  self,
  network: Network,
  strengths: [u32],
  place: Place,
  other: Place,
) -> Bool {
  row = network.neighbors.row(@node)
  network.link_number(row[place], row[other]) is some(link)
    and strengths[link] >= @spokes[place].strength
}

// Joins the spoke that's being put back to another bundle. The larger bundle keeps its first spoke.
fn Star.join(edit self, place: Place, bundle: Place) {
  Spoke { link, strength, bundle: own, .. } = @spokes[place]
  @joins.grow_to(Int(strength) + 1, [])
  @joins[strength].push(Pair { row: @spokes[bundle].link, item: link })

  (kept, added) = if @spokes[own].size > @spokes[bundle].size {
    (own, bundle)
  } else {
    (bundle, own)
  }

  var member = added
  for _ in 0..@spokes[added].size {
    @spokes[member].bundle = kept
    member = @spokes[member].next
  }

  @spokes[@spokes[kept].last].next = added
  @spokes[kept].last = @spokes[added].last
  @spokes[kept].size += replace(edit @spokes[added].size, 0)
}
