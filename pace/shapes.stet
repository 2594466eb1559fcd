// The parts of the networks that are timed here and in slow/waits.stet.
import random { Rng }
import triangles { Link }

// Links each of `count` users, from `first` on, to `own_count` of the tags in 0..tag_count.
pub fn tagged(
  edit rng: Rng,
  first: Int,
  count: Size,
  own_count: Size,
  tag_count: Size,
) -> List<Link> {
  var links = List<Link>(), tags = List.filled_by(tag_count, tag => tag)
  for user in first..first + count {
    for at in 0..own_count {
      tags.swap(at, at + rng.below(tag_count - at))
      links.push((tags[at], user))
    }
  }

  links
}

// Links every two of `size` IDs, from `first` on. The link between the two smallest is first.
pub fn clique(first: Int, size: Size) -> List<Link> {
  var links = List<Link>()
  for a in first..first + size {
    for b in first..a { links.push((b, a)) }
  }

  links
}

pub const first_team = 10_000_000

// Separate cliques, which each lack the link between their two smallest IDs.
pub fn teams(count: Size, size: Size) -> List<Link> {
  List.filled_by(count, k => clique(first_team + k * size, size).split_off(1)).flatten()
}

// Links each user to each page by chance. The pages are from 0 on, and the users come after them.
pub fn followers(edit rng: Rng, page_count: Size, user_count: Size, share: F64) -> List<Link> {
  var links = List<Link>()
  for user in page_count..page_count + user_count {
    for page in 0..page_count {
      if rng.chance(share) { links.push((page, user)) }
    }
  }

  links
}

// Links every other one of `size` IDs, from `first` on, to the next.
pub fn couples(first: Int, size: Size) -> List<Link> {
  List.filled_by(size / 2, k => (first + 2 * k, first + 2 * k + 1))
}

// Draws `count` links among `size` IDs, from `first` on.
pub fn strays(edit rng: Rng, first: Int, size: Size, count: Size) -> List<Link> {
  List.filled_by(count, _ => (first + rng.below(size), first + rng.below(size)))
}
