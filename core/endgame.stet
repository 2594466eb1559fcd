// Peels a small, dense network, such as the core that's left at the end of a large one.
//
// Its links are in so many triangles that it's quicker to count those again than to take them off
// one by one. To need few counts, it doesn't go up a level at a time. It peels to a level further
// up, which divides the links into the weaker and the stronger, and then divides each of those.
import parallel
import ./matrix { Link, Matrix }

// Says whether this many links among this many nodes are dense enough.
pub fn suits(node_count: Size, link_count: Size) -> Bool {
  node_count <= matrix.max_nodes and 32 * link_count >= node_count * node_count
}

// Each pass looks at all the links that are in doubt, however few it removes. A long chain of
// removals would take too many, so the work is given up after this many looks for each link.
pub const looks_per_link = 1000

// Sets each link's `at_least` to its strength, given that none is weaker than `least`, and leaves
// them in another order. Returns false if that would take over `most_looks` looks for each link.
pub fn settle(node_count: Size, edit links: [Link], least: u32, most_looks: Size) -> Bool {
  require least < node_count <= matrix.max_nodes

  var game = Game { matrix: Matrix(node_count), looks_left: most_looks * links.size }
  game.matrix.add(links)
  game.divide(edit links, least, node_count)
  game.looks_left >= 0
}

type Game { matrix: Matrix, looks_left: Int }

// Finds the strengths of some links, which are in low..high, and removes them. All the other links
// that are left have to be stronger.
fn Game.divide(edit self, edit links: [Link], low: Size, high: Size) {
  require low < high <= matrix.max_nodes
  decreases high - low

  var done: Size = 0, from = low
  while from < high and done < links.size and @looks_left >= 0 {
    // At first `high` is far too high, and few links would be left halfway there.
    middle = min((from + high).ceil_div(2), 2 * from + 1)
    count = if middle < high {
      @peel(edit links[done..], middle)
    } else {
      @remove_all(links[done..])
    }

    edit weaker = links[done..][..count]
    if middle == from + 1 {
      for edit link in weaker { link.at_least = i32(from) }
    } else {
      @matrix.add(weaker)

      // allow(deep-input): the range is about halved, so this is at most 13 calls deep.
      @divide(edit weaker, from, middle)
    }

    (done, from) = (done + count, middle)
  }
}

fn Game.remove_all(edit self, links: [Link]) -> Size {
  claim result == links.size

  _ = @matrix.remove([links])
  links.size
}

const least_job_size = 1024
const jobs_per_pass = 32

// Removes those of the links that are in too few triangles, until there are none. Moves them to the
// front, and returns how many they are.
fn Game.peel(edit self, edit links: [Link], required: Size) -> Size {
  require required <= matrix.max_nodes

  claim result <= links.size

  job_size = max(links.size.ceil_div(jobs_per_pass), least_job_size)
  bounds = List.filled_by(links.size.ceil_div(job_size) + 1, k => min(k * job_size, links.size))

  // Each job's links that are left are at the start of its stretch.
  var sizes = List<Size>.filled_by(bounds.size - 1, k => bounds[k + 1] - bounds[k])
  var lost = List<u16>.filled(@matrix.node_count(), 0)
  while @looks_left >= 0 {
    decreases @looks_left

    @looks_left -= sizes.sum() + lost.size / 8 + 1
    (matrix, just_lost, before) = (@matrix, lost[..], sizes.take())
    sizes = parallel.map_parts(edit links, bounds, (k, edit own) => {
      sift(edit own[..before[k]], matrix, just_lost, i32(required))
    })

    if sizes == before { break }
    lost = @matrix.remove(List.filled_by(sizes.size, k => links[bounds[k]..][sizes[k]..before[k]]))
  }

  // Only a link that was removed has a bound below what's required.
  count = links.size - sizes.sum()
  var back = count
  for front in 0..count {
    if links[front].at_least < required { continue }
    while links[back].at_least >= required { back += 1 }
    links.swap(front, back)
  }

  count
}

// Moves the links that are in too few triangles to the back, and returns how many are left. Each
// node has just lost some links, and each of those can have broken one triangle on each of its
// others.
simd fn sift(edit links: [Link], matrix: Matrix, lost: [u16], required: i32) -> Size {
  var doubtful = [u32(0); 257], weak = List<(Size, Link)>()
  for first in 0..links.size by 256 {
    edit batch = links[first..].first_items(256)
    var count: Size = 0
    for at, edit link in batch {
      link.at_least -= i32(lost[link.later]) + i32(lost[link.earlier])
      doubtful[count] = u32(at)
      count += Int(link.at_least < required)
    }

    for at in doubtful[..count] {
      triangles = i32(matrix.triangles_on(batch[at]))
      batch[at].at_least = triangles
      if triangles < required { weak.push((first + at, batch[at])) }
    }
  }

  // The links stay in order, so that those of a node are together.
  for count, (at, _) in weak {
    links.copy_items(at + 1, at - count, (weak.get(count + 1)?.0 else links.size) - at - 1)
  }

  left = links.size - weak.size
  for count, (_, link) in weak { links[left + count] = link }
  left
}
