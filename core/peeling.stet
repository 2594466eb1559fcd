// Removes links one after another, always one that's in too few triangles, and raises the number
// that's required whenever no such link is left. This is known as truss decomposition.
import parallel
import ./breaking { Breaker }
import ./ledger { Ledger, LinkNumber, Losses }
import ./network { Network }

// Returns, by link, the most triangles that can be required without removing it.
pub fn strengths(network: Network) -> List<u32> { ledger.close(Peeler(network).run()) }

type Peeler {
  breaker: Breaker,
  ledgers: List<Ledger>,
  losses: List<Losses> = [],  // One for each job of a round. They're kept for their space.

  level: u32 = 0,  // Links with no more triangles than this have been queued.
  queue: Deque<LinkNumber> = Deque(),
  waiting: Size,  // How many links haven't been queued.
}

fn Peeler.new(network: Network) -> Peeler {
  breaker = Breaker(network)
  Peeler { waiting: breaker.present_count(), breaker, ledgers: ledger.open(network.triangles) }
}

fn Peeler.run(take self) -> List<Ledger> {
  // Once all the links are queued, there are no counts left to lower.
  while @waiting > 0 {
    if @queue.is_empty() { @start_next_level() } else { @remove_some() }
  }

  take @ledgers
}

// Queues the waiting links that have the fewest triangles. That's usually one more than the level.
fn Peeler.start_next_level(edit self) {
  var level = @level + 1
  while @queue.is_empty() {
    @level = level
    var fewest = [u32.max_value(); ledger.ledger_count]
    edit ledgers = @ledgers[..]
    parallel.each_index(ledgers.size, k => { fewest[k] = ledgers[k].start_level(level) })
    @collect_queued()
    level = fewest.min() else level
  }
}

fn Peeler.collect_queued(edit self) {
  for ledger in @ledgers {
    for link in ledger.queued { @queue.push_back(link) }
    @waiting -= ledger.queued.size
  }
}

// A link takes about as long as its triangles and this many more.
const work_per_link = 16

// A round is at most this much work, which bounds its memory.
const work_per_round = 1 << 19
const least_work_per_job = 1 << 9
const jobs_per_round = 16

// Removes the next links of the queue. All cores look for the triangles that they break, and then
// lower the counts of the other links in those.
fn Peeler.remove_some(edit self) {
  (level, work) = (@level, Int(@level) + work_per_link)
  round = List.filled_by(
    min(@queue.size, work_per_round.ceil_div(work)),
    _ => @queue.pop_front() else panic("queued"),
  )
  job_size = max(round.size.ceil_div(jobs_per_round), least_work_per_job.ceil_div(work))
  job_count = round.size.ceil_div(job_size)
  @losses.grow_to(job_count, Losses())

  @breaker.begin_round(round, level)
  breaker = @breaker
  edit losses = @losses[..job_count]
  edit ledgers = @ledgers[..]
  if job_count == 1 {
    breaker.find_losses(round, edit losses[0])
    for edit ledger in ledgers { ledger.record(losses, level) }
  } else {
    losses.parallel_each(
      (k, edit own) => breaker.find_losses(round.chunk_up_to(k, job_size), edit own)
    )
    ledgers.parallel_each((_, edit ledger) => ledger.record(losses, level))
  }

  @breaker.end_round(round)
  @collect_queued()
}
