// Networks on both sides of each size at which the package changes its method.
import random { Rng }
import triangles { Link }
import ../support/networks { Shape }
import ../core/matrix { max_nodes }
import ../support/shapes

pub type Case =
  | shaped(Shape, Size)
  | dense_core(Size)
  | wide_groups(Size)
  | spokes(Size)
  | unequal_cliques(Size)
  | pages(Size)
  | teams
  | far_ids

// The slowest are first, so that the cores finish together.
pub fn usual() -> List<Case> {
  // A row of bits is read in blocks of 512 nodes.
  var cases = [4097, 1025, 1024, 513, 512].map(node_count => Case.dense_core(node_count))
  cases.extend([:wide_groups(330), :far_ids, :wide_groups(150), :spokes(5), :spokes(16), :teams])
  cases.extend([:unequal_cliques(3), :unequal_cliques(24), :pages(0), :pages(60_000)])

  // Most changes of method come at a power of two links. These sizes fall between those.
  for bits in reverse 7..=19 {
    for shape in Shape.all {
      if bits <= most_bits(shape) { cases.push(:shaped(shape, 3 << bits)) }
    }
  }

  cases
}

table most_bits(shape: Shape) -> Int {
  :even_groups    => 19
  :web or :social => 18
  :fan or :clique => 13
  else            => 16
}

// These take the plain version minutes. The second core starts out too large to be peeled as bits.
pub fn largest() -> List<Case> {
  [
    :dense_core(max_nodes),
    :dense_core(max_nodes + 1),
    :shaped(:web, 3 << 20),
    :shaped(:social, 3 << 20),
  ]
}

pub fn Case.links(self) -> List<Link> {
  var rng = random.new(1)
  match self {
    :shaped(shape, link_count) => networks.make(shape, link_count)
    :dense_core(node_count) => dense_core(edit rng, node_count)
    :wide_groups(size) => wide_groups(edit rng, size)
    :spokes(group_size) => spokes(edit rng, group_size)
    :unequal_cliques(count) => unequal_cliques(edit rng, count)
    :pages(other_count) => pages(edit rng, other_count)
    :teams => teams(edit rng)
    :far_ids => far_ids()
  }
}

fn add_group(edit links: List<Link>, edit rng: Rng, first: Int, size: Int, density: F64) {
  shapes.each_pair(first, size, (smaller, larger) => {
    if rng.chance(density) { links.push((larger, smaller)) }
  })
}

// Just dense enough to be peeled as bits, with tighter groups inside it. It has exactly this many
// nodes, and the first level takes none of them.
fn dense_core(edit rng: Rng, node_count: Size) -> List<Link> {
  var links = List<Link>()
  add_group(edit links, edit rng, 0, node_count, 0.064)
  for first in 0..node_count - 40 by 20 { add_group(edit links, edit rng, first, 40, rng.float()) }
  add_group(edit links, edit rng, node_count - 100, 100, 0.9)

  // The link between these two loses hundreds of triangles at a time.
  for other in 0..node_count { links.extend([(0, other), (1, other)]) }
  links
}

// Groups whose nodes have long lists, but are too many to be hubs. Those are counted in many short
// waves, and peeled by merging long rows, in levels that take several rounds.
fn wide_groups(edit rng: Rng, size: Size) -> List<Link> {
  var links = List<Link>()
  for group in 0..8000 / size {
    density = if group % 2 == 0 { 1.0 } else { 0.95 }
    add_group(edit links, edit rng, (size - 10) * group, size, density)
  }

  links
}

// Cliques that are too large for one round, so that their spent links are dropped. Most overlap the
// next, and some lack a few links. Only a few of them are dense enough to be peeled as bits.
fn unequal_cliques(edit rng: Rng, count: Size) -> List<Link> {
  var links = List<Link>(), first = 0
  for k in 0..count {
    size = rng.between(180, 260)
    add_group(edit links, edit rng, first, size, if k % 3 == 2 { 0.999 } else { 1.0 })
    first += size - [1, 60, 0, 5][k % 4]
  }

  links
}

// Hubs of every size, among far more nodes than their bits cover.
fn spokes(edit rng: Rng, group_size: Size) -> List<Link> {
  var links = List<Link>()
  node_count = 1_000_000 / group_size
  for first in 0..node_count by group_size - 1 {
    add_group(edit links, edit rng, first, group_size, 0.7)
  }

  for hub in 1..=120 {
    for other in 1..hub {
      if rng.chance(0.3) { links.push((-hub, -other)) }
    }

    for _ in 0..15_000 / group_size / hub {
      first = rng.below(node_count)
      for id in first..first + group_size { links.push((-hub, id)) }
      links.push((-1 - rng.below(120), first))
    }
  }

  links
}

// Users who follow half of the pages, and have a few friends. Some pages are linked too. With
// enough other nodes, the pages' bits don't cover them all.
fn pages(edit rng: Rng, other_count: Size) -> List<Link> {
  var links = shapes.followers(edit rng, 200, 1200, 0.5)
  links.append(shapes.strays(edit rng, 200, 1200, 2000) + shapes.strays(edit rng, 0, 200, 40))
  for other in 1400..1400 + other_count {
    links.extend([(rng.below(1400), other), (200 + rng.below(1200), other)])
  }

  links
}

// Teams under hubs that are linked to all. The hubs are most of each score, and most of a node's
// other routes end at its own neighbors.
fn teams(edit rng: Rng) -> List<Link> {
  var links = shapes.strays(edit rng, 0, 10_000, 200)
  for first in 0..10_000 by 25 { add_group(edit links, edit rng, first, 25, 1.0) }
  links + shapes.hubs(4, 10_000)
}

// A strip of triangles whose IDs only turn out to be scattered after the first few links. New ones
// keep coming until the waves that look them up have stopped growing.
fn far_ids() -> List<Link> {
  List.filled_by(3_000_000, n => (far_id(n / 2), far_id(n / 2 + 1 + n % 2)))
}

fn far_id(n: Int) -> Int {
  if n < 100 { n } else { n *% 0x2545_f491_4f6c_dd1d }
}
