// How many triangles each link has left, as it's peeled.
//
// The links are dealt out to several ledgers a page at a time, so that cores can lower the counts
// side by side, and share the work evenly wherever in the network it is.
import masks
import parallel
import sorted/numbers

pub type LinkNumber = u32

pub const ledger_count = 8
const page_size = 512

pub type Ledger {
  number: Size,

  // Once a link is queued, its count stays at that level, which is its strength.
  counts: List<u32>,
  open_pages: List<u32>,  // Those that may have a link that hasn't been queued.
  pub readonly queued: List<LinkNumber> = [],
}

pub inline fn ledger_of(link: LinkNumber) -> Size { Int(link) / page_size % ledger_count }

inline fn place_of(link: LinkNumber) -> Size {
  Int(link) / (page_size * ledger_count) * page_size + Int(link) % page_size
}

fn Ledger.link_at(self, place: Size) -> LinkNumber {
  LinkNumber((place / page_size * ledger_count + @number) * page_size + place % page_size)
}

// Returns the ledgers for links that are in these numbers of triangles. A few links need only one.
pub fn open(triangles: [u32]) -> List<Ledger> {
  page_count = triangles.size.ceil_div(page_size)
  parallel.filled_by(min(page_count, ledger_count), number => {
    var counts = List<u32>()
    counts.reserve(triangles.size / ledger_count + page_size)
    for page in number..page_count by ledger_count {
      counts.extend(triangles.chunk_up_to(page, page_size))
    }

    Ledger {
      number,
      open_pages: List.filled_by(counts.size.ceil_div(page_size), page => u32(page)),
      counts,
    }
  })
}

// Returns the counts, by link.
pub fn close(ledgers: [Ledger]) -> List<u32> {
  var counts = List<u32>.filled(ledgers.sum(ledger => ledger.counts.size), 0)
  counts.parallel_chunks(page_size, (start, edit page) => {
    page.copy_from(
      ledgers[ledger_of(LinkNumber(start))].counts[place_of(LinkNumber(start))..][..page.size]
    )
  })

  counts
}

// Queues the links that have just `level` triangles, which have to be the fewest of those that are
// left. Returns the fewest that any of the others has.
pub simd fn Ledger.start_level(edit self, level: u32) -> u32 {
  var next = u32.max_value(), still_open: Size = 0
  @queued.clear()
  for at in 0..@open_pages.size {
    page = @open_pages[at]
    counts = @counts.chunk_up_to(page, page_size)
    var least = u32.max_value()
    for count in counts {
      least = min(least, if count >= level { count } else { u32.max_value() })
    }

    if least == u32.max_value() { continue }

    next = min(next, least)
    @open_pages[still_open] = page
    still_open += 1
    if least == level {
      push_equal(counts, level, @link_at(page * page_size), edit @queued)
    }
  }

  @open_pages.truncate(still_open)
  next
}

inline fn push_equal(counts: [u32], level: u32, first: LinkNumber, edit queued: List<LinkNumber>) {
  var at: Size = 0
  while at + 64 <= counts.size {
    var found = masks.bitmask_x64(k => counts[at + k] == level)
    while found != 0 {
      queued.push(LinkNumber(first + at + masks.first_set_bit(found)))
      found = masks.clear_first_set_bit(found)
    }

    at += 64
  }

  for rest in at..counts.size {
    if counts[rest] == level { queued.push(LinkNumber(first + rest)) }
  }
}

// For each ledger, a list of its links, with each once for each triangle that it has lost.
pub type Losses { places: [List<u32>; ledger_count] }

pub fn Losses.new() -> Losses { Losses { places: [List<u32>(); ledger_count] } }

pub fn Losses.clear(edit self) {
  for edit places in @places { places.clear() }
}

pub inline fn Losses.add(edit self, links: [LinkNumber]) {
  for link in links { @places[ledger_of(link)].push(u32(place_of(link))) }
}

// Lowers the counts, though none below `level`, and queues the links that reach it.
pub simd fn Ledger.record(edit self, losses: [Losses], level: u32) {
  @queued.clear()
  edit counts = @counts[..]
  for job in losses {
    places = job.places[@number]
    for at, place in places {
      if places.get(at + 32) is some(soon) { counts.prefetch(soon) }
      had = counts[place]
      counts[place] = had - u32(had > level)
      if had == level + 1 { @queued.push(place) }
    }
  }

  for at in 0..@queued.size { @queued[at] = @link_at(@queued[at]) }
  if @queued.size > 1 { numbers.sort_u32s(edit @queued) }
}
