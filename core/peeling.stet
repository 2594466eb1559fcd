// Removes links one after another, always one that's in too few triangles, and raises the number
// that's required whenever no such link is left. This is known as truss decomposition.
import parallel
import ./counting
import ./intersect { each_shared }
import ./network { Network }
import ./rows { Pair, Rows }

pub type LinkNumber = u32

pub data Peeled {
  order: List<LinkNumber>,  // From the weakest link to the strongest.
  strengths: List<u32>,     // By link, the most triangles that can be required without removing it.
}

pub fn peel(network: Network) -> Peeled {
  var peeler = Peeler(network)
  while peeler.removed < peeler.links.size {
    if peeler.removed == peeler.queue.size { peeler.start_next_level() }
    peeler.remove_some()
  }

  Peeled { order: peeler.queue, strengths: peeler.links.map(link => link.triangles) }
}

// `turn` is a link's place in the queue. Until it has one, `triangles` counts those that it has
// left. From then on it stays at the level that the link was queued at, which is its strength.
type LinkState { triangles: u32, turn: u32 }

const not_queued: u32 = 0xffff_ffff

type Peeler {
  ends: List<Pair>,
  links: List<LinkState>,

  // The neighbor lists, and the link that each of their items stands for. Removed links stay in
  // them until the next sweep.
  neighbors: Rows,
  link_at: List<LinkNumber>,

  level: u32 = 0,  // Links with no more triangles than this are in the queue.
  queue: List<LinkNumber> = [],
  removed: Size = 0,          // How far along the queue the work has got.
  waiting: List<LinkNumber>,  // The links that weren't queued when this level began.
}

fn Peeler.new(network: Network) -> Peeler {
  links = counting.per_link(network).map(triangles => LinkState { triangles, turn: not_queued })
  Peeler {
    ends: network.earlier.pairs(),
    waiting: List.filled_by(links.size, link => LinkNumber(link)),
    links,
    neighbors: network.neighbors,
    link_at: network.earlier.mirrored_positions(),
  }
}

fn Peeler.start_next_level(edit self) {
  var least = u32.max_value()
  @waiting.retain(link => @links[link].turn == not_queued)
  for link in @waiting { least = min(least, @links[link].triangles) }

  @level = least
  for at in 0..@waiting.size {
    if @links[@waiting[at]].triangles == least { @enqueue(@waiting[at]) }
  }
}

inline fn Peeler.enqueue(edit self, link: LinkNumber) {
  @links[link].turn = u32(@queue.size)
  @queue.push(link)
}

// A job is about this many triangles, and a round at most this many jobs, which bounds its memory.
const triangles_per_job = 4096
const jobs_per_round = 64

// Removes the next links of the queue. All cores look for the triangles that they break, and the
// counts are then lowered on one.
fn Peeler.remove_some(edit self) {
  // At level 0 there are no triangles to break, and once all are queued, no counts to lower.
  if @level == 0 or @queue.size == @links.size {
    @removed = @queue.size
    return
  }

  @sweep_if_due()
  job_size = triangles_per_job.ceil_div(@level + 8)
  round = @queue[@removed..].first_items(jobs_per_round * job_size)
  weakened = parallel.map(round.chunks(job_size).list(), job => @weakened_by(job))
  @removed += round.size

  for links in weakened {
    for link in links {
      edit state = @links[link]
      if state.turn != not_queued { continue }
      state.triangles -= 1
      if state.triangles == @level { @enqueue(link) }
    }
  }
}

// Lists each link that isn't queued, once for each triangle that it loses when these are removed.
simd fn Peeler.weakened_by(self, job: [LinkNumber]) -> List<LinkNumber> {
  var weakened = List<LinkNumber>()
  for link in job {
    (ends, turn) = (@ends[link], @links[link].turn)
    our_links = @link_at[@neighbors.starts[ends.row]..]
    their_links = @link_at[@neighbors.starts[ends.item]..]
    each_shared(@neighbors.run(ends.row), @neighbors.run(ends.item), (ours, theirs) => {
      (second, third) = (our_links[ours], their_links[theirs])
      (second_turn, third_turn) = (@links[second].turn, @links[third].turn)

      // A triangle is broken just once, by whichever of its links is first in the queue.
      if min(second_turn, third_turn) > turn {
        if second_turn == not_queued { weakened.push(second) }
        if third_turn == not_queued { weakened.push(third) }
      }

      true
    })
  }

  weakened
}

// Takes the removed links out of the neighbor lists, once they're a quarter of what's there.
fn Peeler.sweep_if_due(edit self) {
  listed = @neighbors.item_count() / 2
  if 4 * (@links.size - @removed) > 3 * listed { return }
  @neighbors.retain(edit @link_at, link => @links[link].turn >= @removed)
}
