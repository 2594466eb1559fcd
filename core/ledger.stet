// How many triangles some of the links have left as they're peeled, and which are due to leave.
import sorted/numbers
import ./blocks { Pile, block_size }
import ./labels { Label, Labels, ledger_count }
import ./matrix
import ./stages

pub type Ledger {
  number: LedgerNumber,
  first: Label,
  page_size: Size,

  // Once a link is queued, its count stays at that level, which is its strength.
  pub readonly counts: List<u32>,
  open_pages: List<u32>,       // Those that may have a link that hasn't been queued.
  pub readonly waiting: Size,  // How many links haven't been queued.

  // The links before `round_start` are gone, and those from there to `round_end` are leaving.
  queue: List<Label> = [],
  round_start: Size = 0,
  round_end: Size = 0,
} where round_start <= round_end <= queue.size, first + counts.size < 1 << 32

type LedgerNumber = Int where 0 <= it < ledger_count

// For each ledger, its links that have lost a triangle, once for each that they've lost.
pub type Losses = [Pile; ledger_count]

// Takes its share of the links that are in these numbers of triangles, and sets their stages.
pub simd fn Ledger.new(
  number: LedgerNumber,
  labels: Labels,
  triangles: [u32],
  edit words: [u32],
) -> Ledger {
  (size, page_size) = (Int(labels.ledger_size), labels.page_size())
  var counts = List<u32>.filled(size, 0), waiting = 0
  for page in 0..size / page_size {
    given = triangles.last_items(
      max(triangles.size - (page * ledger_count + number) * page_size, 0)
    ).first_items(page_size)
    counts[page * page_size..][..given.size].copy_from(given)
    for count in given { waiting += Int(count > 0) }
  }

  for at, edit word in words {
    word = stages.first_word(counts.chunk(at, stages.links_per_word))
  }

  open_pages = List.filled_by(size / page_size, page => u32(page))
  Ledger { number, first: Label(number * size), page_size, counts, open_pages, waiting }
}

// Queues the links that have just `level` triangles. None of those that are waiting may have fewer.
// Returns the fewest that any of them had.
pub simd fn Ledger.start_level(edit self, level: u32) -> u32 {
  var fewest = u32.max_value(), still_open: Size = 0
  (@round_start, @round_end) = (0, 0)
  @queue.clear()
  for at in 0..@open_pages.size {
    page = @open_pages[at]
    counts = @counts.chunk(page, @page_size)
    var least = u32.max_value()
    for count in counts {
      least = min(least, if count >= level { count } else { u32.max_value() })
    }

    if least == u32.max_value() { continue }

    fewest = min(fewest, least)
    @open_pages[still_open] = page
    still_open += 1
    if least == level {
      push_equal(counts, level, Label(@first + page * @page_size), edit @queue)
    }
  }

  @open_pages.truncate(still_open)
  @waiting -= @queue.size
  fewest
}

inline fn push_equal(counts: [u32], level: u32, first: Label, edit queue: List<Label>) {
  var size = queue.size
  queue.grow_by(counts.size, 0)
  for at in 0..counts.size by block_size {
    block = blocks.load(counts, at)
    var labels = [u32(0); block_size]
    for k in 0..block_size { labels[k] = u32(first + at) + u32(k) }
    lanes = blocks.lanes_where(k => block[k] == level)
    blocks.store_packed(edit queue, size, labels, lanes)
    size += lanes.count_ones()
  }

  queue.truncate(size)
}

// Returns the links that are leaving.
pub fn Ledger.round(self) -> [Label] { @queue[@round_start..@round_end] }

// Returns how many links are leaving, or due to.
pub fn Ledger.queued(self) -> Size { @queue.size - @round_start }

// Takes the links that have gone without a round off the queue, and returns how many there were.
// The words are those of all ledgers.
pub fn Ledger.drop_gone(edit self, words: [u32]) -> Size {
  var kept = @round_end
  for at in @round_end..@queue.size {
    @queue[kept] = @queue[at]
    kept += Int(not stages.is_gone(words, @queue[at]))
  }

  count = @queue.size - kept
  @queue.truncate(kept)
  count
}

// Marks the links that were leaving as gone, and up to `most` of those next in the queue as
// leaving.
pub fn Ledger.next_round(edit self, most: Size, edit words: [u32]) {
  stages.advance(edit words, @first, @round())
  @round_start = @round_end
  @round_end = min(@round_end + most, @queue.size)
  stages.advance(edit words, @first, @round())
}

spec fn times_in(labels: [Label], label: Int) -> Int { labels.count(each => each == label) }

spec fn losses_of(jobs: [Losses], number: LedgerNumber, label: Int) -> Int {
  jobs.sum(losses => times_in(losses[number].padded[..losses[number].size], label))
}

spec fn is_lowered(count: u32, had: u32, level: u32, losses: Int) -> Bool {
  losses >= 0 and (had < level or count == max(had - losses, level))
}

// Lowers the counts, though none below `level`, and queues the links that reach it.
pub simd fn Ledger.record(edit self, jobs: [Losses], level: u32) {
  // A link that's waiting loses each triangle that's listed for it, and no others.
  claim @counts.size == old @counts.size
  claim every at, had in old @counts {
    is_lowered(@counts[at], had, level, losses_of(jobs, @number, @first + at))
  }

  (queued, first, above) = (@queue.size, Int(@first), level + 1)
  spec number = @number
  spec given = @counts
  edit counts = @counts[..]
  edit queue = @queue
  for job, losses in jobs {
    labels = losses[@number].items()
    for at in 0..labels.size by 32 {
      for soon in labels.last_items(max(labels.size - at - 32, 0)).first_items(32) {
        counts.prefetch(soon - first)
      }

      for done, label in labels[at..].first_items(32) {
        invariant every i, was in given {
          is_lowered(
            counts[i],
            was,
            level,
            losses_of(jobs[..job], number, first + i) + times_in(labels[..at + done], first + i),
          )
        }

        had = counts[label - first]
        counts[label - first] = max(had, above) - 1
        if had == above { queue.push(label) }
      }
    }
  }

  // In order, a node's links are together, and its row is read just once for them all.
  if @queue.size > queued + 1 { numbers.sort_u32s(edit @queue[queued..]) }
  @waiting -= @queue.size - queued
}

// Takes the strengths of all the links that are waiting. The list has other ledgers' links too.
pub fn Ledger.finish(edit self, settled: [matrix.Link]) {
  for link in settled {
    if edit @counts.get(Int(link.label) - @first) is some(count) { count = u32(link.at_least) }
  }

  @waiting = 0
}
