// Checks the answers and the waits that the owner asked for, on networks of up to 16 million links.
// The times are by the clock, so it needs four cores that have nothing else to do.
import random
import triangles { Graph }
import ../pace/shapes { first_team }

type Report { has_failed: Bool = false }

fn Report.check(edit self, is_right: Bool, what: Str) {
  if is_right { return }
  Console.print("FAILED: {what}")
  @has_failed = true
}

// Returns a call's answer, and how long it took.
fn Report.time<T: Owned>(edit self, what: Str, limit: Duration, call: fn() -> T) -> (T, Duration) {
  start = Clock.monotonic()
  answer = call()
  taken = Clock.monotonic() - start
  Console.print("{what}: {taken.float_seconds().to_fixed(1)} s")
  @check(taken <= limit, "that should take {limit} at most")
  (answer, taken)
}

// The best 1,000 are the 780 pairs of tags, and then the first teams' missing links.
fn Report.try_tags(edit self, user_count: Size, team_size: Size, score: Str) {
  var rng = random.new(1)
  graph = Graph(shapes.tagged(edit rng, 100, user_count, 10, 40) + shapes.teams(1000, team_size))
  (found, _) = @time("{user_count} users and teams of {team_size}", 5s, () => graph.suggest(1000))
  pairs = found.map(it => (it.from, it.to))
  firsts = List.filled_by(220, k => first_team + k * team_size)
  @check(pairs[..780].sorted() == shapes.clique(0, 40).sorted(), "the pairs of tags")
  @check(pairs[780..] == firsts.map(id => (id, id + 1)), "the teams' links")
  @check(found[780..].all(it => it.score.to_fixed(4) == score), "the teams' scores")
}

fn main() -> u8 {
  var report = Report {}
  report.try_tags(300_000, 4, "1.8205")
  report.try_tags(1_500_000, 8, "3.0834")
  for size in 4..=14 {
    if size != 8 {
      report.try_tags(1_500_000, size, (F64(size - 2) / F64(size - 1).ln()).to_fixed(4))
    }
  }

  u8(report.has_failed)
}
