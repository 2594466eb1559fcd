// Ranks missing links by their shared neighbors, of which one with d links weighs 1 / ln d.
//
// A score's weights are always added in the order of the neighbors' numbers, which is by degree. So
// two pairs whose shared neighbors have the same degrees get exactly the same float, and tie. And
// since rounding keeps order, a sum of some of the weights is never above a sum of more of them.
import parallel
import cpu/simd512
import ./intersect { Node, each_shared, is_ascending }
import ./network { Network }
import ./rows { Rows }
import ./rules { Id, are_linked }
import ./tally { Route, Tally, Window, is_by_node, start_at }

pub data Candidate { score: F64, node: Node, other: Node }

pub spec fn is_missing(neighbors: Rows, node: Node, other: Node) -> Bool {
  other != node and not neighbors.of(node).has(other)
}

pub spec fn are_missing(neighbors: Rows, candidates: [Candidate]) -> Bool {
  every it in candidates { is_missing(neighbors, it.node, it.other) }
}

// The network that the ranked one is a part of, and the ID of each of the part's nodes. It may link
// two nodes that the part doesn't.
pub data Whole { network: read Network, ids: [Id] }

pub spec fn is_missing_from(whole: Whole?, candidate: Candidate) -> Bool {
  some(it) = whole else return true
  candidate.node < it.ids.size
    and candidate.other < it.ids.size
    and not are_linked(it.network.given, it.ids[candidate.node], it.ids[candidate.other])
}

fn Whole.has_link(self, candidate: Candidate) -> Bool {
  @network.has_link(@ids[candidate.node], @ids[candidate.other])
}

// Ties go to the smaller numbers, which are those of the better-connected nodes.
fn ranks_above(a: Candidate, b: Candidate) -> Bool {
  if a.score != b.score { a.score > b.score } else { (a.node, a.other) < (b.node, b.other) }
}

fn ranks_below(a: Candidate, b: Candidate) -> Bool { ranks_above(b, a) }

// Returns the best links that one node lacks, best first. It takes the other nodes in ever larger
// windows. The best connected tend to score highest, and so spare it most of the work on the rest.
pub fn best_for(neighbors: Rows, node: Node, count: Size) -> List<Candidate> {
  claim result.size <= count
  claim every it in result { it.node == node and is_missing(neighbors, node, it.other) }

  var shortlist = Shortlist { capacity: count }, tally = Tally()
  var routes = routes_from(neighbors, node), start: Size = 0, skipped: Size = 0
  while count > 0 and start < neighbors.count() {
    // The routes that are still followed have kept up with the windows.
    invariant skipped <= routes.size and start_at(routes[skipped..], start)
    decreases neighbors.count() - start

    to_beat = shortlist.score_to_beat(node)
    if not can_beat(routes, neighbors.size_of(start), to_beat) { break }

    // A route that was skipped hasn't kept up with the windows, so it stays skipped.
    window = next_window(neighbors, start, routes[skipped..])
    skipped = max(skipped, routes_to_skip(neighbors, node, routes, window, to_beat))
    Errand { node }.run(neighbors, edit routes, skipped, window, edit tally, edit shortlist)
    start = window.end
  }

  shortlist.best_first()
}

// A tally of this many ends stays in the cache.
const cached_ends = 4096
const first_window_size = 256

// Returns a window four times as far out as the last, or less if its tally would be large.
fn next_window(neighbors: Rows, start: Size, routes: [Route]) -> Window {
  require start < neighbors.count()

  claim start == result.start < result.end <= neighbors.count()

  ends = routes.sum(route => route.ends.size)

  // Each window has a cost for each route, so many routes need large ones.
  ends_per_window = max(cached_ends, 32 * routes.size)
  most = max(4 * cached_ends, (neighbors.count() - start) / (ends / ends_per_window + 1))
  window_of(
    neighbors,
    start,
    min(start + (3 * start).clamp(first_window_size, most), neighbors.count()),
  )
}

// Says whether a node with `degree` links might score more than `to_beat` on these routes.
fn can_beat(routes: [Route], degree: Size, to_beat: F64) -> Bool {
  total_weight(routes.last_items(degree)) > to_beat
}

// Returns the best links that a network lacks, best first. In each, `other` is below `node`. If the
// network is a part of a `whole`, that has to lack them too, but adds nothing to their scores.
//
// The nodes are taken from the best connected down, which usually sets a high score to beat early
// on. Where it doesn't, following hubs would pair all their neighbors with each other. So the
// scores that a node could get from its hubs are put off, and then looked for from the highest
// down. By the time that they're below the last score listed, the list is complete.
pub fn best_overall(
  neighbors: Rows,
  count: Size,
  whole: Whole? = none,
  patience: Patience = Patience {},
) -> List<Candidate> {
  claim result.size <= count and are_missing(neighbors, result)
  claim every it in result { is_missing_from(whole, it) }

  if count == 0 { return [] }
  var shortlist = Shortlist { capacity: count }
  search = Search { neighbors, whole, heaviest: heaviest_weights(neighbors), patience }
  var put_off = search.first_pass(edit shortlist)
  put_off.retain(it => it.at_most > shortlist.score_to_beat(it.node))
  put_off.sort_by(it => -it.at_most)
  search.second_pass(put_off, edit shortlist)
  shortlist.best_first()
}

// When to put off some of a node's search. The tests lower these.
pub data Patience {
  many_ends: Size = 128,  // A node is costly if its routes have more ends than this, on average.
  few_ends: Size = 8,     // It can still follow this many for each route.

  // Until something is put off, each job may follow this many for its costly nodes, for each of the
  // network's links.
  ends_per_link: Size = 4,
}

// Returns a bound on the ends of the routes that aren't skipped, if those make their node costly.
inline fn Patience.costly_ends(self, routes: [Route], skipped: Size, window: Window) -> Int? {
  longest = try routes.get(skipped)
  if longest.ends.size <= @many_ends { return none }
  ends = routes[skipped..].sum(route => window.most_ends(route))
  if ends > @many_ends * routes.size { ends } else { none }
}

data Search { neighbors: read Rows, whole: Whole?, heaviest: List<F64>, patience: Patience }

spec fn Search.are_new(self, candidates: [Candidate]) -> Bool {
  are_missing(@neighbors, candidates) and every it in candidates { is_missing_from(@whole, it) }
}

// Searches from every node, and returns the errands that it has put off.
fn Search.first_pass(self, edit shortlist: Shortlist) -> List<Errand> {
  proved require @are_new(shortlist.heap.items())

  claim @are_new(shortlist.heap.items())

  var put_off = List<Errand>(), start: Size = 0
  while start < @neighbors.count() {
    wave = Wave(start, @neighbors.count(), @neighbors.size_of(start))
    allowance = if put_off.is_empty() {
      @patience.ends_per_link * @neighbors.item_count() / 2
    } else {
      0
    }

    found = parallel.filled_by(wave.job_count(), k => {
      (first, end) = wave.job(k)
      @search_nodes(first, end, allowance, @shortlist_for_job(shortlist))
    })

    for job in found {
      for candidate in job.candidates { shortlist.add(candidate) }
      put_off.extend(job.put_off)
    }

    start = wave.end
  }

  put_off
}

// Runs the errands that were put off, whatever they cost.
fn Search.second_pass(self, errands: [Errand], edit shortlist: Shortlist) {
  proved require @are_new(shortlist.heap.items())

  claim @are_new(shortlist.heap.items())

  var start: Size = 0
  while start < errands.size {
    wave = Wave(start, errands.size, @neighbors.size_of(errands[start].node))
    found = parallel.filled_by(wave.job_count(), k => {
      (first, end) = wave.job(k)
      @run_errands(errands[first..end], @shortlist_for_job(shortlist))
    })

    for candidates in found {
      for candidate in candidates { shortlist.add(candidate) }
    }

    start = wave.end
  }
}

const jobs_per_wave = 16
const least_links_per_job = 128

// A stretch of a pass's nodes or errands, whose jobs run side by side.
type Wave { start: Size, end: Size, job_size: Size } where start < end, job_size > 0

// Returns the wave from `start` on, where the node has `degree` links. Later waves are larger.
inline fn Wave.new(start: Size, total: Size, degree: Size) -> Wave {
  job_size = max(start / (4 * jobs_per_wave), least_links_per_job.ceil_div(degree))
  Wave { start, end: min(start + jobs_per_wave * job_size, total), job_size }
}

inline fn Wave.job_count(self) -> Size { (@end - @start).ceil_div(@job_size) }

// Returns where a job starts and ends.
inline fn Wave.job(self, number: Size) -> (Size, Size) {
  first = @start + number * @job_size
  (first, min(first + @job_size, @end))
}

// Each job has a shortlist of its own, which starts from the score that the earlier waves have set.
inline fn Search.shortlist_for_job(self, so_far: Shortlist) -> Shortlist {
  from self

  Shortlist { capacity: so_far.capacity, floor: so_far.cutoff(), whole: @whole }
}

data Findings { candidates: List<Candidate>, put_off: List<Errand> }

// Does a job of the first pass. Once its costly nodes have more ends than the `allowance`, each
// looks only for the scores beyond its hubs, and puts off the rest.
fn Search.search_nodes(
  self,
  start: Size,
  end: Size,
  allowance: Size,
  take shortlist: Shortlist,
) -> Findings {
  proved require shortlist.heap.size == 0

  claim are_missing(@neighbors, result.candidates)
  claim every it in result.candidates { is_missing_from((old shortlist).whole, it) }

  var tally = Tally(), put_off = List<Errand>(), ends_left: Int = allowance
  for at in start..end {
    node = Node(at)
    var errand = Errand { node }
    to_beat = errand.score_to_beat(shortlist)
    if not @may_beat(errand, to_beat) { continue }

    var routes = routes_from(@neighbors, node)
    window = window_of(@neighbors, 0, node)
    var skipped = routes_to_skip(@neighbors, node, routes, window, to_beat)
    if @patience.costly_ends(routes, skipped, window) is some(ends) {
      ends_left -= ends
      if ends_left < 0 {
        bar = score_beyond_hubs(routes, window, @patience.few_ends * routes.size)
        put_off.push(Errand { node, at_most: bar })
        errand = Errand { node, above: bar }
        skipped = routes_to_skip(@neighbors, node, routes, window, errand.score_to_beat(shortlist))
      }
    }

    errand.run(@neighbors, edit routes, skipped, window, edit tally, edit shortlist)
  }

  Findings { candidates: shortlist.heap.into_list(), put_off }
}

// Does a job of the second pass.
fn Search.run_errands(self, errands: [Errand], take shortlist: Shortlist) -> List<Candidate> {
  proved require shortlist.heap.size == 0

  claim are_missing(@neighbors, result)
  claim every it in result { is_missing_from((old shortlist).whole, it) }

  var tally = Tally()
  for errand in errands {
    to_beat = errand.score_to_beat(shortlist)
    if not @may_beat(errand, to_beat) { continue }

    var routes = routes_from(@neighbors, errand.node)
    window = window_of(@neighbors, 0, errand.node)
    skipped = routes_to_skip(@neighbors, errand.node, routes, window, to_beat)
    errand.run(@neighbors, edit routes, skipped, window, edit tally, edit shortlist)
  }

  shortlist.heap.into_list()
}

// Says, without following a route, whether an errand might find a link to an earlier node that
// scores more than `to_beat`.
inline fn Search.may_beat(self, errand: Errand, to_beat: F64) -> Bool {
  (node, row) = (errand.node, @neighbors.row(errand.node))
  var heaviest = 0.0
  for neighbor in row { heaviest += @heaviest[neighbor / nodes_per_page] }
  if min(heaviest, errand.at_most) <= to_beat { return false }

  // In a clique, a node is linked to all those below it, and has no missing links to find.
  node > 0 and row.get(node - 1) != node - 1
}

// Returns a score above which a node's links can be found by following no more than `ends`. It's
// well above the weight of the routes that this leaves out, so that few nodes seem to have a
// chance.
fn score_beyond_hubs(routes: [Route], window: Window, ends: Size) -> F64 {
  var hub_count = routes.size, ends_left: Int = ends
  for route in reverse routes {
    ends_left -= window.most_ends(route)
    if ends_left < 0 { break }
    hub_count -= 1
  }

  min(1.5 * total_weight(routes[..hub_count]), total_weight(routes))
}

const nodes_per_page = 256

// Returns the most that a node of each page weighs. Unlike the nodes' degrees, these fit in the
// cache.
fn heaviest_weights(neighbors: Rows) -> List<F64> {
  List.filled_by(neighbors.count().ceil_div(nodes_per_page), page => {
    last = min((page + 1) * nodes_per_page, neighbors.count()) - 1
    if neighbors.size_of(page * nodes_per_page) < 2 {
      0.0
    } else {
      weight_of(max(neighbors.size_of(last), 2))
    }
  })
}

fn window_of(neighbors: Rows, start: Size, end: Size) -> Window {
  require start <= end <= neighbors.count()

  claim result.start == start and result.end == end

  share = F64(neighbors.starts[end] - neighbors.starts[start]) / F64(neighbors.item_count())
  Window { start, end, share }
}

// A search for those of a node's missing links whose scores are in a range. A node may have two
// errands, whose ranges don't overlap, so that they can't find the same link.
data Errand { node: Node, above: F64 = 0.0, at_most: F64 = F64.infinity() }

inline fn Errand.score_to_beat(self, shortlist: Shortlist) -> F64 {
  max(shortlist.score_to_beat(@node), @above)
}

inline fn Errand.offer(self, other: Node, score: F64, edit shortlist: Shortlist) {
  if @above < score <= @at_most { shortlist.add(Candidate { score, node: @node, other }) }
}

// Offers the node's links to the nodes of a window, without following the first `skipped` routes.
fn Errand.run(
  self,
  neighbors: Rows,
  edit routes: [Route],
  skipped: Size,
  window: Window,
  edit tally: Tally,
  edit shortlist: Shortlist,
) {
  require skipped <= routes.size
  proved require start_at(routes[skipped..], window.start)

  claim shortlist.gains_only_missing(old shortlist, neighbors, @node)
  claim start_at(routes[skipped..], window.end)

  if skipped == routes.size { return }

  // Supposing that a node is at the end of all the skipped routes gives the most that it can score.
  head_start = total_weight(routes[..skipped])
  var hopefuls = tally.follow(edit routes[skipped..], window, head_start, @score_to_beat(shortlist))
  drop_linked(edit hopefuls.nodes, neighbors.row(@node), @node)
  if hopefuls.is_exact and skipped == 0 {
    for (other, score) in hopefuls.nodes { @offer(other, score, edit shortlist) }
  } else if not hopefuls.nodes.is_empty() {
    @offer_exactly(neighbors, routes, hopefuls.nodes, edit tally, edit shortlist)
  }
}

// This is where existing links are turned away.
fn drop_linked(edit scored: List<(Node, F64)>, linked: [Node], node: Node) {
  proved require is_by_node(scored), is_ascending(linked)

  claim identical(scored, (old scored).filter(it => it.0 != node and not linked.has(it.0)))

  var at: Size = 0, kept: Size = 0
  for next in 0..scored.size {
    invariant every i in next..scored.size { identical(scored[i], (old scored)[i]) }
    invariant identical(
      scored[..kept],
      (old scored)[..next].filter(it => it.0 != node and not linked.has(it.0)),
    )
    invariant next == scored.size or every i in 0..at { linked[i] < scored[next].0 }

    other = scored[next].0
    while at < linked.size and linked[at] < other { at += 1 }
    if other == node or linked.get(at) == other { continue }
    scored[kept] = scored[next]
    kept += 1
  }

  scored.truncate(kept)
}

// These are roughly in the time that it takes to tally one end.
const route_cost = 24.0
const merge_cost = 0.75  // For each item of two rows.
const hopeful_cost = 100.0

// Returns how many of the first hopefuls to score by following all of a node's routes again, as far
// as those. For the best connected, that's quicker than a merge of two rows for each.
fn count_to_follow_again(
  neighbors: Rows,
  node: Node,
  routes: [Route],
  hopefuls: [(Node, F64)],
) -> Size {
  claim result <= hopefuls.size

  for (other, _) in hopefuls { neighbors.starts.prefetch(other) }

  var merging = 0.0, best_saving = 0.0, count: Size = 0
  all_ends = F64(neighbors.row(node).sum(neighbor => neighbors.size_of(neighbor)))
  for at, (other, _) in hopefuls {
    merging += hopeful_cost + merge_cost * F64(routes.size + neighbors.size_of(other))
    window = window_of(neighbors, 0, Int(other) + 1)
    following = route_cost * F64(routes.size)
      + min(all_ends * window.share, F64(routes.size) * F64(window.size()))
    if merging - following > best_saving { (best_saving, count) = (merging - following, at + 1) }
  }

  count
}

// Works out the scores of some nodes that have only bounds, and offers them.
fn Errand.offer_exactly(
  self,
  neighbors: Rows,
  routes: [Route],
  hopefuls: [(Node, F64)],
  edit tally: Tally,
  edit shortlist: Shortlist,
) {
  proved require every it in hopefuls { is_missing(neighbors, @node, it.0) }

  claim shortlist.gains_only_missing(old shortlist, neighbors, @node)

  again = count_to_follow_again(neighbors, @node, routes, hopefuls)
  if again > 0 {
    var fresh_routes = routes_from(neighbors, @node)
    var exact = tally.follow_exactly(
      edit fresh_routes,
      window_of(neighbors, 0, Int(hopefuls[again - 1].0) + 1),
      0.0,
      @score_to_beat(shortlist),
    )
    exact.retain(((other, _)) => other >= hopefuls[0].0)
    drop_linked(edit exact, neighbors.row(@node), @node)
    for (other, score) in exact { @offer(other, score, edit shortlist) }
  }

  for at in again..hopefuls.size {
    if hopefuls.get(at + 2) is some((soon, _)) {
      rows.prefetch_span(neighbors.items, neighbors.starts[soon], min(neighbors.size_of(soon), 128))
    }

    (other, bound) = hopefuls[at]
    if bound > @score_to_beat(shortlist) {
      @offer(other, exact_score(neighbors, routes, @node, other), edit shortlist)
    }
  }
}

simd fn exact_score(neighbors: Rows, routes: [Route], node: Node, other: Node) -> F64 {
  simd512.enable()
  var score = 0.0
  each_shared(neighbors.run(node), neighbors.run(other), (_, at) => { score += routes[at].weight })

  score
}

// This is the weight of a dozen ordinary routes or so.
const spared_weight = 4.0

// Unless skipping more routes would leave this many times fewer ends, it isn't worth looking into.
const least_saving = 4.0

// The first routes go through hubs, so they weigh least and lead to the most nodes. Those that
// weigh no more than `to_beat` together needn't be followed, since a winner has to be on some other
// route too. Without that, a hub would take time in the square of its degree.
//
// But the more weight is skipped, the more nodes seem to have a chance, and need an exact score. So
// some of the weight is spared, unless skipping that too saves a great deal. A high score is made
// of many routes, and few nodes come near it by chance, so it needs a smaller share spared.
fn routes_to_skip(
  neighbors: Rows,
  node: Node,
  routes: [Route],
  window: Window,
  to_beat: F64,
) -> Size {
  claim result <= routes.size

  spared = spared_weight.clamp(to_beat / 3.0, to_beat / 2.0)
  (fewer, most) = (count_within(routes, to_beat - spared), count_within(routes, to_beat))
  (budget, ends) = (window.likely_ends(routes[fewer..]), window.likely_ends(routes[most..]))
  if hopeful_cost * ends < budget { return most }
  if least_saving * ends >= budget { return fewer }

  // That took every end to need a score. But one that's linked to the node doesn't, and in a tight
  // group that's nearly all of them.
  var hopefuls = 0.0
  for at in most..routes.size {
    unlinked = unlinked_share(neighbors, node, neighbors.row(node)[at])
    hopefuls += unlinked * window.likely_ends(routes[at..at + 1])
    if hopeful_cost * hopefuls >= budget { return fewer }
  }

  most
}

// Returns the share of a neighbor's links that lead to neither the node nor its other neighbors.
simd fn unlinked_share(neighbors: Rows, node: Node, neighbor: Node) -> F64 {
  simd512.enable()
  theirs = neighbors.run(neighbor)
  var linked = 1
  each_shared(neighbors.run(node), theirs, (_, _) => { linked += 1 })
  1.0 - F64(linked) / F64(theirs.size)
}

// Returns how many of the first routes weigh no more than `limit` together.
fn count_within(routes: [Route], limit: F64) -> Size {
  claim result <= routes.size

  var total = 0.0
  for at, route in routes {
    total += route.weight
    if total > limit { return at }
  }

  routes.size
}

fn total_weight(routes: [Route]) -> F64 {
  var total = 0.0
  for route in routes { total += route.weight }
  total
}

// Most nodes have few links, and a logarithm takes longer than following their routes.
const small_weights: List<F64> = List.filled_by(256, degree => 1.0 / F64(degree).ln())

inline fn weight_of(degree: Size) -> F64 { small_weights.get(degree) else (1.0 / F64(degree).ln()) }

// A neighbor with no other link leads nowhere, and is left out. Those are the last in a row.
fn routes_from(neighbors: Rows, node: Node) -> List<Route> {
  claim start_at(result, 0)

  var routes = List<Route>()
  row = neighbors.row(node)
  routes.reserve(row.size)
  for neighbor in row.first_items(32) { neighbors.starts.prefetch(neighbor) }
  for at, neighbor in row {
    if row.get(at + 32) is some(soon) { neighbors.starts.prefetch(soon) }
    ends = neighbors.row(neighbor)
    if ends.size < 2 { break }
    routes.push(Route { weight: weight_of(ends.size), ends })
  }

  routes
}

// The best candidates so far, with the worst of them on top of the heap. Each ranks above
// `floor`, and isn't a link of `whole`.
type Shortlist {
  capacity: Size,
  floor: Candidate = Candidate { score: 0.0, node: 0, other: 0 },
  whole: Whole? = none,
  heap: Heap<Candidate> = Heap(),
}
  claim @heap.size <= @capacity
  claim every it in @heap.items() { is_missing_from(@whole, it) }

spec fn Shortlist.gains_only_missing(self, before: Shortlist, neighbors: Rows, node: Node) -> Bool {
  @capacity == before.capacity and every it in @heap.items() {
    (it.node == node and is_missing(neighbors, node, it.other))
      or any had in before.heap.items() { identical(had, it) }
  }
}

// A candidate has to rank above this one to be kept.
inline fn Shortlist.cutoff(self) -> Candidate {
  if @heap.size == @capacity and @heap.peek() is some(worst) { worst } else { @floor }
}

// A node wins a tie with a later one. It loses one with its own links so far, since those of any
// one score are found in order.
inline fn Shortlist.score_to_beat(self, node: Node) -> F64 {
  cutoff = @cutoff()
  if node < cutoff.node { cutoff.score.nextafter(0.0) } else { cutoff.score }
}

inline fn Shortlist.add(edit self, candidate: Candidate) {
  claim @capacity == old @capacity
  claim every it in @heap.items() {
    identical(it, candidate) or any had in (old self).heap.items() { identical(had, it) }
  }

  if not ranks_above(candidate, @cutoff()) { return }

  // Few candidates get this far, so a hub's links outside the part cost almost nothing.
  if @whole is some(whole) and whole.has_link(candidate) { return }
  @heap.push(candidate, ranks_below)
  if @heap.size > @capacity { @heap.pop(ranks_below) }
}

fn Shortlist.best_first(take self) -> List<Candidate> {
  claim result.size == (old self).heap.size
  claim every it in result {
    any had in (old self).heap.items() { identical(had, it) }
  }

  var candidates = @heap.into_list()
  candidates.sort_with(ranks_above)
  candidates
}
