// Made-up networks of any size. bench/ and pace/ time the package on them, and scale/ checks it.
import random { Rng }
import triangles { Link }
import ./shapes

// The first two are the ones that the package is tuned for. The rest show what that costs others.
pub type Shape =
  | web
  | social
  | power_law
  | even_groups
  | one_hub
  | uniform
  | dense
  | strip
  | pairs
  | fan
  | clique

// Returns about `link_count` links in no order. A tenth are duplicates, reversals and self-links.
pub fn make(shape: Shape, link_count: Size) -> List<Link> {
  var rng = random.new(1), links = List<Link>()
  links.reserve(link_count)
  (count, nodes) = (link_count - link_count / 10, max(link_count / 16, 2))
  match shape {
    :web => add_web(edit links, edit rng, count, nodes)
    :social => add_social(edit links, edit rng, count, nodes)
    :clique => add_clique(edit links, count)
    else => {
      for n in 0..count { links.push(simple_link(shape, edit rng, n, count, nodes)) }
    }
  }

  while links.size < link_count {
    (a, b) = links[rng.below(count)]
    links.push([(a, b), (b, a), (a, a)][rng.below(3)])
  }

  rng.shuffle(edit links)
  links
}

// R-MAT, with Graph500's parameters. A few nodes get most of the links, and form a dense core.
fn add_web(edit links: List<Link>, edit rng: Rng, count: Size, nodes: Size) {
  bits = (nodes - 1).bit_width()
  var ids = List.filled_by(1 << bits, id => id)
  rng.shuffle(edit ids)
  for _ in 0..count {
    var a = 0, b = 0
    for _ in 0..bits {
      percent = rng.below(100)
      a = 2 * a + Int(percent >= 76)
      b = 2 * b + Int(((57 <= percent) & (percent < 76)) | (percent >= 95))
    }

    links.push((ids[a], ids[b]))
  }
}

// Popular accounts, stray links, and overlapping groups of 10 to 200, of which the small ones are
// the most common and the most tightly knit. The IDs are from all over Int's range.
fn add_social(edit links: List<Link>, edit rng: Rng, count: Size, nodes: Size) {
  ids = List.filled_by(nodes, _ => Int.wrap(rng.next()))
  for popular in ids.first_items(36) {
    followers = F64(nodes / 100) * F64(10).pow(rng.float())
    for _ in 0..followers.to_int_clamped(0, nodes) { links.push((popular, ids[rng.below(nodes)])) }
  }

  for _ in 0..count / 16 { links.push((ids[rng.below(nodes)], ids[rng.below(nodes)])) }

  while links.size < count {
    size = (10.0 * F64(20).pow(rng.float().powi(2))).to_int_clamped(10, 200)
    members = List.filled_by(size, _ => ids[rng.below(nodes)])
    density = (1.0 + 2.5 * rng.float()) / F64(size).sqrt()
    for at, a in members {
      for b in members[..at] {
        if rng.chance(density) and links.size < count { links.push((a, b)) }
      }
    }
  }
}

// The first `count` links of a clique that has at least that many.
fn add_clique(edit links: List<Link>, count: Size) {
  shapes.each_pair(0, (2 * count).isqrt() + 2, (smaller, larger) => {
    if links.size < count { links.push((larger, smaller)) }
  })
}

// Returns link `n` of a shape whose links don't depend on each other.
fn simple_link(shape: Shape, edit rng: Rng, n: Size, count: Size, nodes: Size) -> Link {
  match shape {
    :power_law => (skewed_id(edit rng, nodes), skewed_id(edit rng, nodes))
    :one_hub if n < nodes => (0, n)
    :one_hub | :even_groups => local_link(edit rng, nodes)
    :dense => (rng.below(4 * count.isqrt()), rng.below(4 * count.isqrt()))
    :strip => (n / 2, n / 2 + 1 + n % 2)
    :pairs => (2 * n, 2 * n + 1)
    :fan => shapes.fan_link(n)
    else => (rng.below(nodes), rng.below(nodes))
  }
}

fn skewed_id(edit rng: Rng, nodes: Size) -> Int {
  (F64(nodes) * rng.float().powi(6)).to_int_clamped(0, nodes)
}

// Four links in five stay inside a group of 40 nodes.
fn local_link(edit rng: Rng, nodes: Size) -> Link {
  a = rng.below(nodes)
  (a, if rng.chance(0.8) { a - a % 40 + rng.below(40) } else { rng.below(nodes) })
}
