// The parts of made-up networks, for the tests and for bench/, pace/, scale/ and slow/.
import random { Rng }
import triangles { Link }

// Links each of `count` users, from `first` on, to `own_count` of the tags in 0..tag_count.
pub fn tagged(
  edit rng: Rng,
  first: Int,
  count: Size,
  own_count: Size,
  tag_count: Size,
) -> List<Link> {
  var links = List<Link>(), tags = List.filled_by(tag_count, tag => tag)
  for user in first..first + count {
    for at in 0..own_count {
      tags.swap(at, at + rng.below(tag_count - at))
      links.push((tags[at], user))
    }
  }

  links
}

// Visits every two of `size` IDs, from `first` on. It takes each ID in turn as the larger.
pub fn each_pair(first: Int, size: Size, visit: fn(Int, Int)) {
  for larger in first..first + size {
    for smaller in first..larger { visit(smaller, larger) }
  }
}

// Links every two of `size` IDs, from `first` on. The link between the two smallest is first.
pub fn clique(first: Int, size: Size) -> List<Link> {
  var links = List<Link>()
  each_pair(first, size, (smaller, larger) => links.push((smaller, larger)))
  links
}

// Links each of the hubs in -count..0 to the others, and to each ID in 0..node_count.
pub fn hubs(count: Size, node_count: Size) -> List<Link> {
  var links = List<Link>()
  for hub in -count..0 {
    for other in hub + 1..node_count { links.push((hub, other)) }
  }

  links
}

// Returns link `n` of the fan, which has the triangles {0, 2i - 1, 2i} for each i from 1 up.
pub fn fan_link(n: Size) -> Link {
  id = 2 * (n / 3) + 1
  [(0, id), (0, id + 1), (id, id + 1)][n % 3]
}

pub const first_team = 10_000_000

// Separate cliques, which each lack the link between their two smallest IDs.
pub fn teams(count: Size, size: Size) -> List<Link> {
  List.filled_by(count, k => clique(first_team + k * size, size).split_off(1)).flatten()
}

// Links each user to each page by chance. The pages are from 0 on, and the users come after them.
pub fn followers(edit rng: Rng, page_count: Size, user_count: Size, share: F64) -> List<Link> {
  var links = List<Link>()
  for user in page_count..page_count + user_count {
    for page in 0..page_count {
      if rng.chance(share) { links.push((page, user)) }
    }
  }

  links
}

// Links every other one of `size` IDs, from `first` on, to the next.
pub fn couples(first: Int, size: Size) -> List<Link> {
  List.filled_by(size / 2, k => (first + 2 * k, first + 2 * k + 1))
}

// Draws `count` links among `size` IDs, from `first` on.
pub fn strays(edit rng: Rng, first: Int, size: Size, count: Size) -> List<Link> {
  List.filled_by(count, _ => (first + rng.below(size), first + rng.below(size)))
}
