// Removes links one after another, always one that's in too few triangles, and raises the number
// that's required whenever no such link is left. This is known as truss decomposition.
import parallel
import ./grouping { Pair }
import ./intersect { each_shared }
import ./network { Network }
import ./rows { Rows }
import ./stages { Stages }

pub type LinkNumber = u32

pub data Peeled {
  order: List<LinkNumber>,  // From the weakest link to the strongest.
  strengths: List<u32>,     // By link, the most triangles that can be required without removing it.
}

pub fn peel(network: Network) -> Peeled {
  var peeler = Peeler(network)
  while peeler.removed < peeler.ends.size {
    if peeler.removed == peeler.queue.size { peeler.start_next_level() }
    peeler.remove_some()
  }

  Peeled { order: peeler.queue, strengths: peeler.triangles }
}

type Peeler {
  ends: List<Pair>,
  stages: Stages,

  // How many triangles each waiting link has left. Once a link is queued, its count stays at that
  // level, which is its strength.
  triangles: List<u32>,

  // The neighbor lists, and the link that each of their items stands for. Removed links stay in
  // them until the next sweep.
  neighbors: Rows,
  link_at: List<LinkNumber>,

  level: u32 = 0,  // Links with no more triangles than this are in the queue.
  queue: List<LinkNumber> = [],
  removed: Size = 0,          // How far along the queue the work has got.
  waiting: List<LinkNumber>,  // The links that were waiting when this level began.
}

fn Peeler.new(network: Network) -> Peeler {
  link_count = network.earlier.item_count()
  Peeler {
    ends: network.earlier.pairs(),
    stages: Stages(link_count),
    triangles: network.triangles,
    neighbors: network.neighbors,
    link_at: network.earlier.mirrored_positions(),
    waiting: List.filled_by(link_count, link => LinkNumber(link)),
  }
}

// Queues the waiting links that have the fewest triangles.
fn Peeler.start_next_level(edit self) {
  var weakest = List<LinkNumber>(), least = u32.max_value()
  @waiting.retain(link => @stages.has(link, :waiting))
  for link in @waiting {
    if @triangles[link] > least { continue }
    if @triangles[link] < least { weakest.clear() }
    least = @triangles[link]
    weakest.push(link)
  }

  @level = least
  for link in weakest { @enqueue(link) }
}

inline fn Peeler.enqueue(edit self, link: LinkNumber) {
  @stages.set(link, :queued)
  @queue.push(link)
}

// A job is about this many triangles, and a round at most this many jobs, which bounds its memory.
const triangles_per_job = 4096
const jobs_per_round = 64

// Removes the next links of the queue. All cores look for the triangles that they break, and the
// counts are then lowered on one.
fn Peeler.remove_some(edit self) {
  // At level 0 there are no triangles to break, and once all are queued, no counts to lower.
  if @level == 0 or @queue.size == @ends.size { return @remove_up_to(@queue.size) }

  @sweep_if_due()
  job_size = triangles_per_job.ceil_div(@level + 8)
  round = @queue[@removed..].first_items(jobs_per_round * job_size)
  for link in round { @stages.set(link, :leaving) }
  weakened = parallel.map(round.chunks(job_size).list(), job => @weakened_by(job))
  @remove_up_to(@removed + round.size)
  for links in weakened { @weaken(links) }
}

fn Peeler.remove_up_to(edit self, end: Size) {
  for link in @queue[@removed..end] { @stages.set(link, :gone) }
  @removed = end
}

// Takes a triangle from each of these links, unless it has been queued by then.
fn Peeler.weaken(edit self, links: [LinkNumber]) {
  for at, link in links {
    if links.get(at + 32) is some(soon) { @triangles.prefetch(soon) }
    had = @triangles[link]
    @triangles[link] = had - u32(had > @level)
    if had == @level + 1 { @enqueue(link) }
  }
}

// Lists each waiting link, once for each triangle that it loses when these links leave.
simd fn Peeler.weakened_by(self, job: [LinkNumber]) -> List<LinkNumber> {
  all_ends = job.map(link => @ends[link])
  var weakened = List<LinkNumber>(), sides = List<(LinkNumber, LinkNumber)>()
  for at, ends in all_ends {
    @prefetch_lists(all_ends[at..])
    our_links = @link_at[@neighbors.starts[ends.row]..]
    their_links = @link_at[@neighbors.starts[ends.item]..]
    sides.clear()
    each_shared(@neighbors.run(ends.row), @neighbors.run(ends.item), (ours, theirs) => {
      sides.push((our_links[ours], their_links[theirs]))
      true
    })

    // This has no branches, so that its reads of the stages overlap.
    var count = weakened.size
    weakened.grow_by(2 * sides.size, 0)
    for (second, third) in sides {
      breaks_it = @outlasts(second, job[at]) & @outlasts(third, job[at])
      for side in [second, third] {
        weakened[count] = side
        count += Int(breaks_it & @stages.has(side, :waiting))
      }
    }

    weakened.truncate(count)
  }

  weakened
}

// A triangle is broken just once, by the first of its links to go. Links that leave in the same
// round count as going in the order of their numbers.
inline fn Peeler.outlasts(self, link: LinkNumber, leaver: LinkNumber) -> Bool {
  not (@stages.has(link, :gone) | (@stages.has(link, :leaving) & (link < leaver)))
}

// Starts to load the neighbor lists of the links that come soon.
inline fn Peeler.prefetch_lists(self, upcoming: [Pair]) {
  if upcoming.size <= 4 { return }
  for node in [upcoming[4].row, upcoming[4].item] { @neighbors.starts.prefetch(node) }
  for node in [upcoming[2].row, upcoming[2].item] {
    start = @neighbors.starts[node]
    for at in [start, start + 16] {
      @neighbors.items.prefetch(at)
      @link_at.prefetch(at)
    }
  }
}

// Takes the removed links out of the neighbor lists, once they're a quarter of what's there.
fn Peeler.sweep_if_due(edit self) {
  listed = @neighbors.item_count() / 2
  if 4 * (@ends.size - @removed) > 3 * listed { return }
  @neighbors.retain(edit @link_at, link => not @stages.has(link, :gone))
}
