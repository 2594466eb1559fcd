// Removes links one after another, always one that's in too few triangles, and raises the number
// that's required whenever no such link is left. This is known as truss decomposition.
//
// The links go in rounds. All cores look for the triangles that a round's links break, and then
// lower the counts of the other links in those, which may make them due to go too.
import parallel
import ./blocks { Pile }
import ./breaking
import ./endgame
import ./labels { Label, Labels, ledger_count }
import ./ledger { Ledger, Losses }
import ./network { Network }
import ./remains { Remains }
import ./stages
import ./tactics { Tactics, Tuning }

// Returns, by link, the most triangles that can be required without removing it.
pub fn strengths(network: Network, tuning: Tuning = Tuning {}) -> List<u32> {
  claim result.size == network.link_count()

  labels = Labels(network.link_count())
  ledgers = Peeler(network, labels, tuning).run()

  var strengths = List<u32>.filled(network.link_count(), 0)
  strengths.parallel_chunks(labels.page_size(), (link, edit page) => {
    (label, size) = (labels.of_link(u32(link)), labels.ledger_size)
    page.copy_from(ledgers[label / size].counts[label % size..][..page.size])
  })

  strengths
}

type Peeler {
  ledgers: List<Ledger>,
  stages: List<u32>,
  remains: Remains,
  losses: List<Losses> = [],  // One for each job of a round. They're kept for their space.
  level: u32 = 0,             // Links with no more triangles than this have been queued.

  tuning: Tuning,
  has_tried_endgame: Bool = false,

  listed: Size,    // How many links `remains` has.
  gone: Size = 0,  // How many of those are gone.
} where gone <= listed, ledgers.size == ledger_count

fn Peeler.new(network: Network, labels: Labels, tuning: Tuning) -> Peeler {
  share = Int(labels.ledger_size) / stages.links_per_word
  var words = List<u32>.filled(ledger_count * share, 0)
  ledgers = parallel.map_parts(
    edit words,
    List.filled_by(ledger_count + 1, k => k * share),
    (k, edit own) => { Ledger(k, labels, network.triangles, edit own) },
  )

  Peeler {
    remains: Remains(network, labels, words),
    listed: ledgers.sum(it => it.waiting),
    ledgers,
    stages: words,
    tuning,
  }
}

fn Peeler.run(take self) -> List<Ledger> {
  // Once all the links are queued, there are no counts left to lower.
  while @is_waiting() {
    decreases u32.max_value() - @level

    var tactics = Tactics.for_level_after(@level, @tuning)
    @start_next_level()
    @remove_level(edit tactics)
  }

  take @ledgers
}

// Removes the links that are queued, and those that this makes due.
fn Peeler.remove_level(edit self, edit tactics: Tactics) {
  claim @level == old @level

  while @is_waiting() {
    decreases @listed - @gone

    queued = @ledgers.sum(ledger => ledger.queued())
    if tactics.is_scan_due(@scan_work(queued), queued * Int(@level)) {
      tactics.note_scan(@drop_spent_links())
    }

    size = @round_size()
    if size == 0 { return }
    if tactics.is_endgame_due(@listed) and @finish_if_dense() { return }
    @remove_round(size)
    tactics.note_round(size * Int(@level))
  }
}

// A scan for spent links takes about one triangle's work for each link that's queued or gone, and
// this much for each node.
const work_per_node = 4

fn Peeler.scan_work(self, queued: Size) -> Size {
  queued + @gone + work_per_node * @remains.row_count()
}

// A link is *spent* once all the links at both its ends are queued, as happens in a clique. Its
// triangles then have no count left to lower, so it can go without a round. Returns how many did.
fn Peeler.drop_spent_links(edit self) -> Size {
  claim @listed - @gone == old (@listed - @gone) - result

  (ledgers, level, size) = (@ledgers[..], @level, @remains.labels.ledger_size)
  spent = @remains.nodes_with_only(label => ledgers[label / size].counts[label % size] <= level)
  edit words = @stages[..]
  @remains.each_link_among(spent, label => stages.skip_to_gone(edit words, label))

  var count: Size = 0
  for edit ledger in @ledgers { count += ledger.drop_gone(words) }
  @gone += count
  count
}

fn Peeler.is_waiting(self) -> Bool { @ledgers.any(ledger => ledger.waiting > 0) }

// Hands the rest of the links to the endgame if they suit it, and says whether it finished them.
// It's tried just once.
fn Peeler.finish_if_dense(edit self) -> Bool {
  claim @listed - @gone == old (@listed - @gone)

  most_looks = @tuning.endgame_looks else return false
  if @has_tried_endgame or not endgame.suits(@remains.node_count, @listed - @gone) { return false }

  @has_tried_endgame = true
  @sweep()
  var links = @remains.for_endgame(@listed)
  if not endgame.settle(@remains.node_count, edit links, @level, most_looks) { return false }
  @ledgers.parallel_each((_, edit ledger) => ledger.finish(links))
  true
}

fn Peeler.round_size(self) -> Size { @ledgers.sum(ledger => ledger.round().size) }

// A link takes about as long as its triangles and this many more.
const work_per_link = 16

// Less work than this isn't worth handing to another core.
const least_work = 1 << 9

const jobs_per_ledger = 4

fn links_for(work: Size, level: u32) -> Size { work.ceil_div(Int(level) + work_per_link) }

// Queues the waiting links that have the fewest triangles. That's usually one more than the level.
fn Peeler.start_next_level(edit self) {
  claim @level > old @level

  var fewest = [u32(0); ledger_count]
  loop {
    decreases u32.max_value() - @level

    level = max(fewest.min() else never, @level + 1)
    @level = level
    (share, most) = (@stages.size / ledger_count, links_for(@tuning.most_work, level))
    edit ledgers = @ledgers[..]
    edit words = @stages[..]
    parallel.each_index(ledger_count, k => {
      edit ledger = ledgers[k]
      fewest[k] = ledger.start_level(level)
      ledger.next_round(most, edit words.chunk(k, share))
    })

    if @round_size() > 0 { return }
  }
}

fn Peeler.remove_round(edit self, size: Size) {
  claim @listed - @gone == old (@listed - @gone) - size

  @sweep_if_due()
  (level, share) = (@level, @stages.size / ledger_count)
  most = links_for(@tuning.most_work, level)
  @gone += size
  if size <= links_for(least_work, level) {
    @losses.grow_to(1, [Pile {}; ledger_count])
    breaking.find_losses(
      @remains,
      @stages,
      @ledgers.flat_map(it => copy it.round()),
      edit @losses[0],
    )
    for k, edit ledger in @ledgers {
      ledger.record(@losses[..1], level)
      ledger.next_round(most, edit @stages.chunk(k, share))
    }

    return
  }

  job_size = max(size.ceil_div(ledger_count * jobs_per_ledger), links_for(least_work, level))
  jobs = @ledgers.flat_map(ledger => ledger.round().chunks(job_size).list())
  @losses.grow_to(jobs.size, [Pile {}; ledger_count])
  (remains, stage_words) = (@remains, @stages[..])
  edit losses = @losses[..jobs.size]
  losses.parallel_each(
    (k, edit own) => breaking.find_losses(remains, stage_words, jobs[k], edit own)
  )

  edit ledgers = @ledgers[..]
  edit words = @stages[..]
  parallel.each_index(ledger_count, k => {
    edit ledger = ledgers[k]
    ledger.record(losses, level)
    ledger.next_round(most, edit words.chunk(k, share))
  })
}

// The more triangles each link has, the more is wasted on those that are already broken.
fn Peeler.sweep_if_due(edit self) {
  claim @listed - @gone == old (@listed - @gone)

  if @gone * min(2 + Int(@level) / 16, 8) <= @listed { return }
  @sweep()
}

fn Peeler.sweep(edit self) {
  claim @listed - @gone == old (@listed - @gone)

  @remains.sweep(@stages)
  @listed -= replace(edit @gone, 0)
}
