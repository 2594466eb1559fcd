// A score for each of some nodes. Its cost depends on how many are scored, and not on the size of
// the network, so that a question about one node of a large network stays quick.
import sorted/numbers
import ../intersect { Node, is_ascending }

// One of a node's neighbors, and the nodes that it leads on to.
pub data Route { weight: F64, ends: [Node] }

// The nodes from `start` up to `end`, which have `share` of the ends of all links.
pub data Window { start: Size, end: Size, share: F64 } where start <= end

pub fn Window.size(self) -> Size { @end - @start }

// Returns a bound on how many of a route's ends are in the window.
pub inline fn Window.most_ends(self, route: Route) -> Size { min(route.ends.size, @size()) }

// Guesses how many of the routes' ends are in the window.
pub fn Window.likely_ends(self, routes: [Route]) -> F64 {
  var total = 0.0
  for route in routes { total += min(F64(route.ends.size) * @share, F64(@size())) }
  total
}

// Some nodes in ascending order, each with its score or, unless `is_exact`, a bound on that.
pub data Scored { nodes: List<(Node, F64)>, is_exact: Bool }

pub spec fn is_by_node(scored: [(Node, F64)]) -> Bool {
  every j in 0..scored.size {
    every i in 0..j { scored[i].0 <= scored[j].0 }
  }
}

// Says whether the routes' ends are in order, and none is before a node.
pub spec fn start_at(routes: [Route], node: Int) -> Bool {
  every route in routes {
    is_ascending(route.ends) and every end in route.ends { end >= node }
  }
}

// `slots` is an open-addressed hash table. No node has a score of 0, so that marks a free slot.
pub type Tally { scores: List<F64> = [], slots: List<Slot> = [], noted: List<u32> = [] }

type Slot { node: Node = 0, score: F64 = 0.0 }
type Bits = Int where 1 <= it <= 40

pub fn Tally.new() -> Tally { Tally {} }

// Follows the routes through a window, and leaves them with the ends beyond it. They may have none
// before it. Each node starts from `head_start`, and gets the weight of each of its routes in turn.
// Returns those whose scores are then above `floor`, which can't be less than `head_start`.
pub fn Tally.follow(
  edit self,
  edit routes: [Route],
  window: Window,
  head_start: F64,
  floor: F64,
) -> Scored {
  proved require start_at(routes, window.start)

  claim is_by_node(result.nodes) and start_at(routes, window.end)

  // Nodes can share their scores if it takes more than a few routes to pass the floor.
  likely = window.likely_ends(routes)
  if not window.is_dense(likely)
      and routes.last_items(4).sum(route => route.weight) <= floor - head_start {
    bits = max((2.0 * likely).to_int_clamped(0, 1 << 32).bit_width(), 6)
    return Scored {
      nodes: @follow_roughly(edit routes, window, bits, head_start, floor),
      is_exact: false,
    }
  }

  Scored { nodes: @follow_exactly(edit routes, window, head_start, floor), is_exact: true }
}

// Does what `follow` does, but never returns a bound in place of a score.
pub fn Tally.follow_exactly(
  edit self,
  edit routes: [Route],
  window: Window,
  head_start: F64,
  floor: F64,
) -> List<(Node, F64)> {
  proved require start_at(routes, window.start)

  claim is_by_node(result) and start_at(routes, window.end)

  if window.is_dense(window.likely_ends(routes)) {
    return @follow_densely(edit routes, window, head_start, floor)
  }

  bits = min(routes.sum(route => route.count_before(window.end)), window.size()).bit_width() + 1
  @follow_sparsely(edit routes, window, bits, head_start, floor)
}

fn Window.is_dense(self, likely_ends: F64) -> Bool { F64(@size()) <= 8.0 * likely_ends + 256.0 }

// Returns a bound on how many of the route's ends are before a node.
fn Route.count_before(self, node: Size) -> Size {
  if @ends.size < 256 { @ends.size } else { @ends.partition_point(end => end < node) }
}

// Nodes that have the same low bits share a score, which is then too high for each of them.
simd fn Tally.follow_roughly(
  edit self,
  edit routes: [Route],
  window: Window,
  bits: Bits,
  head_start: F64,
  floor: F64,
) -> List<(Node, F64)> {
  proved require start_at(routes, window.start)

  claim is_by_node(result) and start_at(routes, window.end)

  @make_room(routes.sum(route => route.count_before(window.end)))
  @scores.clear()
  @scores.grow_by(1 << bits, head_start)
  edit scores = @scores[..1 << bits]
  edit seen = @noted[..]
  var count: Size = 0
  each_end(edit routes, window, (node, weight) => {
    edit score = scores[Int(node) & ((1 << bits) - 1)]
    score += weight
    seen[count] = node
    count += Int(score > floor)
  })

  var above = copy seen[..count]
  if above.size > 1 { numbers.sort_u32s(edit above) }
  above.dedup()
  above.map(node => (node, scores[Int(node) & ((1 << bits) - 1)]))
}

// Has a score for each node of the window.
simd fn Tally.follow_densely(
  edit self,
  edit routes: [Route],
  window: Window,
  head_start: F64,
  floor: F64,
) -> List<(Node, F64)> {
  proved require start_at(routes, window.start)

  claim is_by_node(result) and start_at(routes, window.end)

  @scores.clear()
  @scores.grow_by(window.size(), head_start)
  edit scores = @scores[..]
  each_end(edit routes, window, (node, weight) => { scores[node - window.start] += weight })

  // Few scores pass. If the guard on `Node` is proved away, this is compiled without a branch, and
  // takes twice as long.
  var found = List<(Node, F64)>()
  for at, score in scores {
    if score > floor { found.push((Node(window.start + at), score)) }
  }

  found
}

// Has a slot for each node that it meets.
simd fn Tally.follow_sparsely(
  edit self,
  edit routes: [Route],
  window: Window,
  bits: Bits,
  head_start: F64,
  floor: F64,
) -> List<(Node, F64)> {
  proved require start_at(routes, window.start)

  claim is_by_node(result) and start_at(routes, window.end)

  @make_room(1 << (bits - 1))
  if @slots.size < 1 << bits { @slots = List.filled(1 << bits, Slot {}) }
  edit slots = @slots[..1 << bits]
  edit filled = @noted[..]
  var count: Size = 0
  each_end(edit routes, window, (node, weight) => {
    var at = Int((u64(node) *% 0x9e37_79b9_7f4a_7c15) >> (64 - bits))
    var untried: Size = 1 << bits
    while (slots[at].node != node) & (slots[at].score != 0.0) {
      decreases untried

      untried -= 1
      at = (at + 1) & ((1 << bits) - 1)
    }

    filled[count] = u32(at)
    count += Int(slots[at].score == 0.0)
    slots[at] = Slot { node, score: max(slots[at].score, head_start) + weight }
  })

  var found = List<(Node, F64)>()
  for at in filled[..count] {
    slot = replace(edit slots[at], Slot {})
    if slot.score > floor { found.push((slot.node, slot.score)) }
  }

  found.sort_by_int(((node, _)) => node)
  found
}

// Lets `noted` take this many numbers, and one more that isn't kept. What it held is lost.
fn Tally.make_room(edit self, count: Size) {
  if @noted.size <= count { @noted = List.filled(count + count / 2 + 1, 0) }
}

const routes_ahead = 8

// Visits each route's ends in a window, and takes them off the route.
inline fn each_end(edit routes: [Route], window: Window, visit: fn(Node, F64)) {
  proved require start_at(routes, window.start)

  claim start_at(routes, window.end)

  for route in routes.first_items(routes_ahead) { prefetch_ends(route, 16) }

  var expected: Size = 16
  for at in 0..routes.size {
    if routes.get(at + routes_ahead) is some(soon) { prefetch_ends(soon, expected) }
    (weight, ends) = (routes[at].weight, routes[at].ends)
    var done: Size = 0
    while done < ends.size and ends[done] < window.end {
      visit(ends[done], weight)
      done += 1
    }

    routes[at].ends = ends[done..]

    // Neighboring routes are alike, so this says how much of those to come is worth loading.
    expected = (3 * expected + done + done / 4) / 4
  }
}

inline fn prefetch_ends(route: Route, count: Size) {
  last = min(min(count, route.ends.size), 128)
  route.ends.prefetch(0)
  route.ends.prefetch(last)
  for at in 16..last by 16 { route.ends.prefetch(at) }
}
