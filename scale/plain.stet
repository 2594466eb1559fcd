// A plain version that's quick enough for a few million links. It's the textbook's method for each
// job, the same at every size, and it calls nothing of the package's.

pub type Link = (Int, Int)

// Nodes are numbered by their positions in `ids`, and links by theirs in `links`. Both are sorted.
pub type Reference {
  pub readonly ids: List<Int>,
  pub readonly links: List<Link>,
  ends: List<(Int, Int)>,
  rows: List<List<Step>>,
}

// A link, as seen from one of its ends.
type Step { node: u32, link: u32 }

pub fn Reference.new(input: [Link]) -> Reference {
  var links = input.filter(((a, b)) => a != b).map(((a, b)) => (min(a, b), max(a, b))).sorted()
  links.dedup()
  var ids = links.flat_map(((a, b)) => [a, b]).sorted()
  ids.dedup()

  ends = links.map(((a, b)) => (position(ids, a), position(ids, b)))
  var rows = List.filled(ids.size, List<Step>())
  for link, (a, b) in ends {
    rows[a].push(Step { node: u32(b), link: u32(link) })
    rows[b].push(Step { node: u32(a), link: u32(link) })
  }

  Reference { ids, links, ends, rows }
}

fn position(ids: [Int], id: Int) -> Int { ids.partition_point(each => each < id) }

// Visits the links from two nodes to each neighbor that they share.
inline fn each_shared(a: [Step], b: [Step], visit: fn(Step, Step)) {
  var in_a = 0, in_b = 0
  while in_a < a.size and in_b < b.size {
    (ours, theirs) = (a[in_a], b[in_b])
    if ours.node == theirs.node { visit(ours, theirs) }
    in_a += Int(ours.node <= theirs.node)
    in_b += Int(theirs.node <= ours.node)
  }
}

pub fn Reference.neighbors(self, node: Int) -> List<Int> {
  @rows[node].map(step => @ids[step.node])
}

pub fn Reference.mutual_neighbors(self, a: Int, b: Int) -> List<Int> {
  var shared = List<Int>()
  each_shared(@rows[a], @rows[b], (step, _) => shared.push(@ids[step.node]))
  shared
}

pub fn Reference.triangles_per_link(self) -> List<Int> {
  @ends.map(((a, b)) => {
    var count = 0
    each_shared(@rows[a], @rows[b], (_, _) => { count += 1 })
    count
  })
}

pub fn Reference.triangles_per_node(self, per_link: [Int]) -> List<Int> {
  @rows.map(row => row.sum(step => per_link[step.link]) / 2)
}

// Removes the links one at a time, always one with the fewest triangles left.
pub fn Reference.strengths(self, per_link: [Int]) -> List<Int> {
  var rows = copy @rows, counts = copy per_link, is_gone = List.filled(@links.size, false)

  // A link is listed again each time that its count falls.
  var by_count = List.filled((counts.max() else 0) + 1, List<u32>())
  for link, count in counts { by_count[count].push(u32(link)) }

  for level in 0..by_count.size {
    while by_count[level].pop() is some(link) {
      if replace(edit is_gone[link], true) { continue }
      (a, b) = @ends[link]
      for (from, to) in [(a, b), (b, a)] {
        rows[from].remove(rows[from].partition_point(step => step.node < to))
      }

      each_shared(rows[a], rows[b], (ours, theirs) => {
        for other in [ours.link, theirs.link] {
          if counts[other] == level { continue }
          counts[other] -= 1
          by_count[counts[other]].push(other)
        }
      })
    }
  }

  counts
}

// Returns the links of each connected piece of those that have at least this strength, sorted.
pub fn Reference.pieces(self, strengths: [Int], least: Int) -> List<List<Link>> {
  var pieces = List<List<Link>>(), is_seen = List.filled(@ids.size, false)
  for first in 0..@ids.size {
    var to_visit: List<Int> = [first], found = List<u32>()
    while to_visit.pop() is some(node) {
      if replace(edit is_seen[node], true) { continue }
      for step in @rows[node] {
        if strengths[step.link] < least or is_seen[step.node] { continue }
        found.push(step.link)
        to_visit.push(step.node)
      }
    }

    if not found.is_empty() { pieces.push(found.sorted().map(link => @links[link])) }
  }

  pieces
}

// Returns the links of each circle of each of these levels, which have to be in descending order.
// It puts the links back from the strongest down, and joins the sides of every triangle.
pub fn Reference.circles(self, strengths: [Int], levels: [Int]) -> List<List<List<Link>>> {
  var leaders = range_of(@links.size)
  var waiting = range_of(@links.size).sorted_by(at => strengths[at])
  levels.map(level => {
    while waiting.last() is some(link) and strengths[link] >= level {
      waiting.pop()
      each_shared(@rows[@ends[link].0], @rows[@ends[link].1], (ours, theirs) => {
        if min(strengths[ours.link], strengths[theirs.link]) < strengths[link] { return }
        for side in [ours.link, theirs.link] {
          (a, b) = (leader(edit leaders, link), leader(edit leaders, side))
          leaders[max(a, b)] = min(a, b)
        }
      })
    }

    var circles = Map<Int, List<Link>>()
    for at, link in @links {
      if strengths[at] >= level {
        circles.get_or_insert(leader(edit leaders, at), []).push(link)
      }
    }

    circles.values()
  })
}

fn leader(edit leaders: [Int], member: Int) -> Int {
  var at = member
  while leaders[at] != at {
    leaders[at] = leaders[leaders[at]]
    at = leaders[at]
  }

  at
}

// A missing link, as its IDs and its score.
pub type Missing = (Int, Int, F64)

// Sorts before the standing of any node with fewer links, or as many and a larger ID.
fn Reference.standing(self, node: Int) -> (Int, Int) { (-@rows[node].size, node) }

// Scores each link that a node lacks. `scores` is scratch space, and is all zeros between calls.
fn Reference.scores_from(self, node: Int, edit scores: [F64]) -> List<(Int, F64)> {
  var reached = List<Int>()

  // The weights are added from the smallest up, so that equal degrees give equal floats.
  for shared in @rows[node].sorted_by(step => @standing(step.node)) {
    weight = 1.0 / F64(@rows[shared.node].size).ln()
    for step in @rows[shared.node] {
      if scores[step.node] == 0.0 { reached.push(step.node) }
      scores[step.node] += weight
    }
  }

  scores[node] = 0.0
  for step in @rows[node] { scores[step.node] = 0.0 }
  reached.map(other => (other, replace(edit scores[other], 0.0))).filter(it => it.1 > 0.0)
}

// Returns each link that a node lacks and that has a score, best first.
pub fn Reference.missing_from(self, node: Int) -> List<Missing> {
  var scores = List.filled(@ids.size, 0.0)
  @scores_from(node, edit scores)
    .sorted_by(((other, score)) => (-score, @standing(other)))
    .map(((other, score)) => (@ids[node], @ids[other], score))
}

// Returns the best `count` of the missing links that have a score, best first. It leaves out
// those in `existing`, which has to be sorted.
pub fn Reference.missing(self, count: Int, existing: [Link] = []) -> List<Missing> {
  var scores = List.filled(@ids.size, 0.0), best = List<(Int, Int, F64)>(), least = 0.0
  for node in range_of(@ids.size).sorted_by(node => @standing(node)) {
    for (other, score) in @scores_from(node, edit scores) {
      // A tie would lose to those that are listed already, since their nodes came first.
      if score <= least or @standing(other) > @standing(node) { continue }
      link = (@ids[min(node, other)], @ids[max(node, other)])
      if existing.get(existing.partition_point(each => each < link)) != link {
        best.push((node, other, score))
      }
    }

    if best.size > 2 * count {
      best = @best_of(best, count)
      least = best[count - 1].2
    }
  }

  @best_of(best, count).map(((a, b, score)) => (@ids[min(a, b)], @ids[max(a, b)], score))
}

fn Reference.best_of(self, scored: [(Int, Int, F64)], count: Int) -> List<(Int, Int, F64)> {
  copy scored.sorted_by(((a, b, score)) => (-score, @standing(a), @standing(b))).first_items(count)
}

fn range_of(count: Int) -> List<Int> { List.filled_by(count, n => n) }
