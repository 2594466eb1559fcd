// Checks the answers and the waits that the owner asked for, on networks of up to 16 million links.
// The times are by the clock, so it needs four cores that have nothing else to do.
import random
import triangles { Circles, Graph, Link }
import ../support/shapes { first_team }

type Report { has_failed: Bool = false }

fn Report.check(edit self, is_right: Bool, what: Str) {
  if is_right { return }
  Console.print("FAILED: {what}")
  @has_failed = true
}

// Returns a call's answer, and how long it took.
fn Report.time<T: Owned>(edit self, what: Str, limit: Duration, call: fn() -> T) -> (T, Duration) {
  start = Clock.monotonic()
  answer = call()
  taken = Clock.monotonic() - start
  Console.print("{what}: {taken.float_seconds().to_fixed(1)} s")
  @check(taken <= limit, "that should take {limit} at most")
  (answer, taken)
}

// The best 1,000 are the 780 pairs of tags, and then the first teams' missing links.
fn Report.try_tags(edit self, user_count: Size, team_size: Size, score: Str) {
  var rng = random.new(1)
  graph = Graph(shapes.tagged(edit rng, 100, user_count, 10, 40) + shapes.teams(1000, team_size))
  (found, _) = @time("{user_count} users and teams of {team_size}", 5s, () => graph.suggest(1000))
  pairs = found.map(it => (it.from, it.to))
  firsts = List.filled_by(220, k => first_team + k * team_size)
  @check(pairs[..780].sorted() == shapes.clique(0, 40).sorted(), "the pairs of tags")
  @check(pairs[780..] == firsts.map(id => (id, id + 1)), "the teams' links")
  @check(found[780..].all(it => it.score.to_fixed(4) == score), "the teams' scores")
}

// A community's or a circle's strength, how many nodes and links it has, and its parent.
type Outline = (Int, Int, Int, Size?)

fn lone_clique(size: Int) -> Outline { (size - 2, size, size * (size - 1) / 2, none) }

// Each clique is given as its first ID and its size, from the smallest up. Each is one circle.
fn Report.try_cliques(edit self, cliques: [(Int, Int)], communities: [Outline]) {
  graph = Graph(cliques.flat_map(((first, size)) => shapes.clique(first, size)))
  (peeling, _) = @time("peeling the cliques {cliques}", 10s, () => graph.peel())
  found =
    peeling.nested().map(it => (it.strength, Int(it.nodes.size), Int(it.links.size), it.parent))
  @check(found == communities, "the communities")

  (circles, _) = @time("their circles", 10s, () => graph.circles())
  outlines =
    circles.nested().map(it => (it.strength, Int(it.nodes.size), Int(it.links.size), it.parent))
  @check(outlines == cliques.map(it => lone_clique(it.1)), "the circles")
}

// Returns the circles, which may take five times as long as peeling.
fn Report.time_circles(edit self, what: Str, links: [Link]) -> Circles {
  graph = Graph(links)
  (_, peeling_time) = @time("peeling {what}", 10s, () => graph.peel())
  @time("their circles", peeling_time * 5, () => graph.circles()).0
}

fn Report.try_pages(edit self) {
  var rng = random.new(1)
  follows = shapes.followers(edit rng, 1000, 30_000, 0.5)
  _ = @time_circles(
    "1,000 pages and friends",
    follows + shapes.strays(edit rng, 1000, 30_000, 150_000),
  )

  links = shapes.followers(edit rng, 700, 22_000, 1.0) + shapes.couples(700, 22_000)
  circles = @time_circles("700 pages and couples", links)
  outlines = circles.nested().map(it => (it.strength, it.nodes.size, it.links.size))
  @check(outlines.size == 11_000 and outlines.all(it => it == (1, 702, 1401)), "the circles")
}

fn main() -> u8 {
  var report = Report {}
  report.try_tags(300_000, 4, "1.8205")
  report.try_tags(1_500_000, 8, "3.0834")
  for size in 4..=14 {
    if size != 8 {
      report.try_tags(1_500_000, size, (F64(size - 2) / F64(size - 1).ln()).to_fixed(4))
    }
  }

  report.try_cliques(
    [(0, 3999), (3999, 4000)],
    [(3997, 3999, 7_994_001, none), (3998, 4000, 7_998_000, none)],
  )
  report.try_cliques(
    [(9600, 3), (0, 3100), (3100, 3200), (6300, 3300)],
    [3, 3100, 3200, 3300].map(size => lone_clique(size)),
  )

  report.try_cliques(
    [(0, 3100), (3099, 3200), (6298, 3300)],
    [(3098, 9598, 15_365_200, none), (3198, 6499, 10_561_750, 0), (3298, 3300, 5_443_350, 1)],
  )

  report.try_pages()
  u8(report.has_failed)
}
