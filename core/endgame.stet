// Peels a small, dense network, such as the core that's left at the end of a large one.
//
// Its links are in so many triangles that it's quicker to count those again than to take them off
// one by one. To need few counts, it doesn't go up a level at a time. It peels to a level further
// up, which divides the links into the weaker and the stronger, and then divides each of those.
import ./matrix { Link, Matrix }

// Says whether this many links among this many nodes are dense enough.
pub fn suits(node_count: Size, link_count: Size) -> Bool {
  node_count <= matrix.max_nodes and 32 * link_count >= node_count * node_count
}

// Some links that have the same strength.
pub data Settled { strength: u32, links: List<Link> }

// Each pass looks at all the links that are in doubt, however few it removes. A long chain of
// removals would take too many, so the work is given up after this many looks for each link.
pub const looks_per_link = 1000

// Finds the links' strengths, given that none is weaker than `least`. Returns none if that would
// take too long.
pub fn settle(
  node_count: Size,
  take links: List<Link>,
  least: u32,
  patience: Size,
) -> List<Settled>? {
  var game = Game { matrix: Matrix(node_count), looks_left: patience * links.size }
  game.matrix.add(links.chunks(1 << 14).list())
  game.divide([links], least, node_count)
  if game.looks_left < 0 { none } else { take game.settled }
}

type Game { matrix: Matrix, looks_left: Int, settled: List<Settled> = [] }

// Finds the strengths of some links, which are in low..high, and removes them. All the other links
// that are left have to be stronger.
fn Game.divide(edit self, take pieces: List<List<Link>>, low: Size, high: Size) {
  var links = pieces, from = low
  while high - from > 1 and @looks_left >= 0 and links.any(piece => not piece.is_empty()) {
    // At first `high` is far too high, and few links would be left halfway there.
    middle = min((from + high) / 2, 2 * from + 1)
    (weaker, stronger) = @peel(links, middle)
    if middle - from == 1 {
      @record(weaker, from)
    } else {
      @matrix.add(weaker.map(piece => piece[..]))

      // allow(may-not-terminate): the range is at least halved, so this is at most 13 calls deep.
      @divide(weaker, from, middle)
    }

    (links, from) = (stronger, middle)
  }

  _ = @matrix.remove(links.map(piece => piece[..]))
  @record(links, from)
}

fn Game.record(edit self, take pieces: List<List<Link>>, strength: Size) {
  for links in take pieces {
    if not links.is_empty() { @settled.push(Settled { strength: u32(strength), links }) }
  }
}

// A share of the links that are in doubt. The last `fresh` of `removed` went in the latest pass.
type Job { links: List<Link>, removed: List<Link> = [], fresh: Size = 0 }

const least_job_size = 1024
const jobs_per_pass = 32

// Removes those of the links that are in too few triangles, until there are none. Returns them, and
// the rest.
fn Game.peel(
  edit self,
  take pieces: List<List<Link>>,
  required: Size,
) -> (List<List<Link>>, List<List<Link>>) {
  var jobs = shared_out(pieces), lost = List<u16>.filled(@matrix.node_count(), 0)
  while @looks_left >= 0 {
    @looks_left -= jobs.sum(job => job.links.size) + lost.size / 8
    (matrix, just_lost) = (@matrix, lost[..])
    jobs.parallel_each((_, edit job) => job.sift(matrix, just_lost, i32(required)))
    if jobs.all(job => job.fresh == 0) { break }
    lost = @matrix.remove(jobs.map(job => job.removed.last_items(job.fresh)))
  }

  var removed = List<List<Link>>(), left = List<List<Link>>()
  for job in take jobs {
    removed.push(take job.removed)
    left.push(take job.links)
  }

  (removed, left)
}

// Makes jobs of about the same size, by cutting up large pieces and joining small ones.
fn shared_out(take pieces: List<List<Link>>) -> List<Job> {
  size = max(pieces.sum(piece => piece.size).ceil_div(jobs_per_pass), least_job_size)
  var jobs = List<Job>()
  for links in take pieces {
    if links.size > 2 * size {
      for part in links.chunks(size) { jobs.push(Job { links: copy part }) }
    } else if edit jobs.last() is some(last) and last.links.size + links.size <= size {
      last.links.extend(links)
    } else {
      jobs.push(Job { links })
    }
  }

  jobs
}

// Takes out the links that are in too few triangles. Each node has just lost some links, and each
// of those can have broken one triangle on each of its others.
simd fn Job.sift(edit self, matrix: Matrix, lost: [u16], required: i32) {
  before = @removed.size
  var doubtful = [u32(0); 257], weak = List<Size>()
  edit links = @links[..]
  for first in 0..links.size by 256 {
    edit batch = links[first..].first_items(256)
    var count: Size = 0
    for at, edit link in batch {
      link.at_least -= i32(lost[link.later]) + i32(lost[link.earlier])
      doubtful[count] = u32(at)
      count += Int(link.at_least < required)
    }

    for at in doubtful[..count] {
      triangles = i32(matrix.triangles_on(batch[at]))
      batch[at].at_least = triangles
      if triangles < required { weak.push(first + at) }
    }
  }

  // The links stay in order, so that those of a node are together.
  for count, at in weak {
    @removed.push(links[at])
    links.copy_items(at + 1, at - count, (weak.get(count + 1) else links.size) - at - 1)
  }

  @links.truncate(@links.size - weak.size)
  @fresh = @removed.size - before
}
