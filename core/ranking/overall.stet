// Searches for the best missing links among all of a network's nodes, on all cores.
import parallel
import ../intersect { Node }
import ../rows { Rows }
import ./costs { Patience }
import ./errands { Errand }
import ./routing { routes_from, weight_of, window_of }
import ./shortlist { Candidate, Shortlist, Whole, are_missing, is_missing_from }
import ./tally { Tally }

// Returns the best links that a network lacks, best first. In each, `other` is below `node`. If the
// network is a part of a `whole`, that has to lack them too, but adds nothing to their scores.
//
// The nodes are taken from the best connected down, which usually sets a high score to beat early
// on. Where it doesn't, following hubs would pair all their neighbors with each other. So the
// scores that a node could get from its hubs are put off, and then looked for from the highest
// down. By the time that they're below the last score listed, the list is complete.
pub fn best_overall(
  neighbors: Rows,
  count: Size,
  whole: Whole? = none,
  patience: Patience = Patience {},
) -> List<Candidate> {
  claim result.size <= count and are_missing(neighbors, result)
  claim every it in result { is_missing_from(whole, it) }

  if count == 0 { return [] }
  var shortlist = Shortlist(count)
  search = Search { neighbors, whole, heaviest: heaviest_weights(neighbors), patience }
  var put_off = search.first_pass(edit shortlist)
  put_off.retain(it => it.at_most > shortlist.score_to_beat(it.node))
  put_off.sort_by(it => -it.at_most)
  search.second_pass(put_off, edit shortlist)
  shortlist.best_first()
}

data Search { neighbors: read Rows, whole: Whole?, heaviest: List<F64>, patience: Patience }

spec fn Search.are_new(self, candidates: [Candidate]) -> Bool {
  are_missing(@neighbors, candidates) and every it in candidates { is_missing_from(@whole, it) }
}

// Searches from every node, and returns the errands that it has put off.
fn Search.first_pass(self, edit shortlist: Shortlist) -> List<Errand> {
  proved require @are_new(shortlist.heap.items())

  claim @are_new(shortlist.heap.items())

  var put_off = List<Errand>(), start: Size = 0
  while start < @neighbors.count() {
    wave = Wave(start, @neighbors.count(), @neighbors.size_of(start))
    allowance = if put_off.is_empty() {
      @patience.ends_per_link * @neighbors.item_count() / 2
    } else {
      0
    }

    found = parallel.filled_by(wave.job_count(), k => {
      (first, end) = wave.job(k)
      @search_nodes(first, end, allowance, @shortlist_for_job(shortlist))
    })

    for job in found {
      for candidate in job.candidates { shortlist.add(candidate) }
      put_off.extend(job.put_off)
    }

    start = wave.end
  }

  put_off
}

// Runs the errands that were put off, whatever they cost.
fn Search.second_pass(self, errands: [Errand], edit shortlist: Shortlist) {
  proved require @are_new(shortlist.heap.items())

  claim @are_new(shortlist.heap.items())

  var start: Size = 0
  while start < errands.size {
    wave = Wave(start, errands.size, @neighbors.size_of(errands[start].node))
    found = parallel.filled_by(wave.job_count(), k => {
      (first, end) = wave.job(k)
      @run_errands(errands[first..end], @shortlist_for_job(shortlist))
    })

    for candidates in found {
      for candidate in candidates { shortlist.add(candidate) }
    }

    start = wave.end
  }
}

const jobs_per_wave = 16
const least_links_per_job = 128

// A stretch of a pass's nodes or errands, whose jobs run side by side.
type Wave { start: Size, end: Size, job_size: Size } where start < end, job_size > 0

// Returns the wave from `start` on, where the node has `degree` links. Later waves are larger.
inline fn Wave.new(start: Size, total: Size, degree: Size) -> Wave {
  job_size = max(start / (4 * jobs_per_wave), least_links_per_job.ceil_div(degree))
  Wave { start, end: min(start + jobs_per_wave * job_size, total), job_size }
}

inline fn Wave.job_count(self) -> Size { (@end - @start).ceil_div(@job_size) }

// Returns where a job starts and ends.
inline fn Wave.job(self, number: Size) -> (Size, Size) {
  first = @start + number * @job_size
  (first, min(first + @job_size, @end))
}

// Each job has a shortlist of its own, which starts from the score that the earlier waves have set.
inline fn Search.shortlist_for_job(self, so_far: Shortlist) -> Shortlist {
  from self

  Shortlist(so_far.capacity, @whole, floor: so_far.cutoff())
}

data Findings { candidates: List<Candidate>, put_off: List<Errand> }

// Does a job of the first pass. Once its costly nodes have more ends than the `allowance`, each
// looks only for the scores beyond its hubs, and puts off the rest.
fn Search.search_nodes(
  self,
  start: Size,
  end: Size,
  allowance: Size,
  take shortlist: Shortlist,
) -> Findings {
  proved require shortlist.heap.size == 0

  claim are_missing(@neighbors, result.candidates)
  claim every it in result.candidates { is_missing_from((old shortlist).whole, it) }

  var tally = Tally(), put_off = List<Errand>(), ends_left: Int = allowance
  for at in start..end {
    node = Node(at)
    var errand = Errand { node }
    to_beat = errand.score_to_beat(shortlist)
    if not @may_beat(errand, to_beat) { continue }

    var routes = routes_from(@neighbors, node)
    window = window_of(@neighbors, 0, node)
    var skipped = costs.routes_to_skip(@neighbors, node, routes, window, to_beat)
    if @patience.costly_ends(routes, skipped, window) is some(ends) {
      ends_left -= ends
      if ends_left < 0 {
        bar = costs.score_beyond_hubs(routes, window, @patience.few_ends * routes.size)
        put_off.push(Errand { node, at_most: bar })
        errand = Errand { node, above: bar }
        skipped =
          costs.routes_to_skip(@neighbors, node, routes, window, errand.score_to_beat(shortlist))
      }
    }

    errand.run(@neighbors, edit routes, skipped, window, edit tally, edit shortlist)
  }

  Findings { candidates: shortlist.unordered(), put_off }
}

// Does a job of the second pass.
fn Search.run_errands(self, errands: [Errand], take shortlist: Shortlist) -> List<Candidate> {
  proved require shortlist.heap.size == 0

  claim are_missing(@neighbors, result)
  claim every it in result { is_missing_from((old shortlist).whole, it) }

  var tally = Tally()
  for errand in errands {
    to_beat = errand.score_to_beat(shortlist)
    if not @may_beat(errand, to_beat) { continue }

    var routes = routes_from(@neighbors, errand.node)
    window = window_of(@neighbors, 0, errand.node)
    skipped = costs.routes_to_skip(@neighbors, errand.node, routes, window, to_beat)
    errand.run(@neighbors, edit routes, skipped, window, edit tally, edit shortlist)
  }

  shortlist.unordered()
}

// Says, without following a route, whether an errand might find a link to an earlier node that
// scores more than `to_beat`.
inline fn Search.may_beat(self, errand: Errand, to_beat: F64) -> Bool {
  (node, row) = (errand.node, @neighbors.row(errand.node))
  var heaviest = 0.0
  for neighbor in row { heaviest += @heaviest[neighbor / nodes_per_page] }
  if min(heaviest, errand.at_most) <= to_beat { return false }

  // In a clique, a node is linked to all those below it, and has no missing links to find.
  node > 0 and row.get(node - 1) != node - 1
}

const nodes_per_page = 256

// Returns the most that a node of each page weighs. Unlike the nodes' degrees, these fit in the
// cache.
fn heaviest_weights(neighbors: Rows) -> List<F64> {
  List.filled_by(neighbors.count().ceil_div(nodes_per_page), page => {
    last = min((page + 1) * nodes_per_page, neighbors.count()) - 1
    if neighbors.size_of(page * nodes_per_page) < 2 {
      0.0
    } else {
      weight_of(max(neighbors.size_of(last), 2))
    }
  })
}
