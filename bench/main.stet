// Times what a typical caller does, on made-up networks. Its arguments are how many links each
// should have, and which shapes to try. Each answer is printed with a fingerprint, so that two
// builds can be compared.
import random
import triangles { Circle, Community, Graph, Link, Suggestion }
import ../support/fingerprints { fingerprint }
import ../support/networks { Shape }

type Stopwatch { total: Duration = 0s }

fn Stopwatch.time<T: Owned, E>(
  edit self,
  step: Str,
  run: fn() -> T fails E,
  describe: fn(T) -> Text,
) -> T fails E {
  start = Clock.monotonic()
  answer = run()
  taken = Clock.monotonic() - start
  @total += taken
  report(step, taken, describe(answer))
  answer
}

fn report(step: Str, taken: Duration, answer: Str) {
  ms = (taken.float_seconds() * 1000.0).to_fixed(2)
  Console.print("  {step.pad_end(16)}{ms.pad_start(9)} ms   {answer}")
}

fn describe_suggestions(found: [Suggestion]) -> Text {
  mixed = fingerprint(found, it => it.from *% 3 +% it.to +% Int.wrap(it.score.bits()))
  "{found.size} links #{mixed}"
}

fn read_community(community: Community) -> Int {
  nodes = fingerprint(community.nodes, id => id)
  links = fingerprint(community.links, ((a, b)) => a *% 3 +% b)
  nodes +% links +% community.strength +% (community.parent else -1)
}

fn time_each_step(take links: List<Link>) {
  var watch = Stopwatch {}, rng = random.new(2)
  graph = watch.time(
    "Graph",
    () => Graph(links),
    it => { "{it.node_count()} nodes, {it.link_count()} links" },
  )

  links = []
  _ = watch.time("count", () => graph.triangle_count(), count => "{count} triangles")
  _ = watch.time(
    "count per node",
    () => graph.triangles_per_node(),
    counts => { "#{fingerprint(counts, ((id, count)) => id *% 3 +% count)}" },
  )

  time_communities(edit watch, graph)
  _ = watch.time("suggest", () => graph.suggest(1000), found => describe_suggestions(found))

  ids = graph.nodes()
  sample = List.filled_by(min(2000, ids.size), _ => ids[rng.below(ids.size)])
  _ = watch.time(
    "suggest_for",
    () => sample.flat_map(id => graph.suggest_for(id, 10)),
    found => { describe_suggestions(found) },
  )

  time_circles(edit watch, graph, sample)
  report("total", watch.total, "")
}

fn time_communities(edit watch: Stopwatch, graph: Graph) {
  peeling = watch.time(
    "peel",
    () => graph.peel(),
    it => {
      nested = it.nested()
      "{nested.size} communities #{fingerprint(nested, community => community.links.size)}"
    },
  )

  levels = [1, 3, 10, 30, 100]
  _ = watch.time(
    "communities",
    () => levels.map(level => peeling.communities(level).size),
    it => {
      "{it} #{fingerprint(peeling.communities(0) + peeling.communities(3), read_community)}"
    },
  )
}

fn describe_circles(found: [Circle]) -> Text {
  mixed = fingerprint(found, it => it.nodes.size *% 3 +% it.links.size +% (it.parent else -1))
  "{found.size} circles #{mixed}"
}

fn time_circles(edit watch: Stopwatch, graph: Graph, sample: [Int]) {
  circles = watch.time("circles", () => graph.circles(), it => describe_circles(it.nested()))
  _ = watch.time("at", () => circles.at(2).size, _ => describe_circles(circles.at(2)))
  _ = watch.time(
    "bridges",
    () => circles.bridges(2),
    found => "{found.size} nodes #{fingerprint(found, ((id, count)) => id *% 3 +% count)}",
  )

  _ = watch.time("of_node", () => sample.sum(id => circles.of_node(id, 2).size), n => "{n} circles")

  // Linked nodes are far likelier to share a circle than any two are.
  pairs = sample.map(id => (id, graph.neighbors(id)[0]))
  _ = watch.time(
    "tightest_shared",
    () => pairs.sum(((a, b)) => circles.tightest_shared(a, b)?.strength else 0),
    strength => "#{strength}",
  )

  time_suggest_in(edit watch, graph, circles.at(2))
}

// The largest circle often has most of the network, so it's timed by itself.
fn time_suggest_in(edit watch: Stopwatch, graph: Graph, circles: [Circle]) {
  largest = circles.first() else return
  _ = watch.time(
    "suggest_in",
    () => graph.suggest_in(largest, 10),
    found => "{describe_suggestions(found)} for the largest circle, of {largest.links.size} links",
  )

  _ = watch.time(
    "suggest_in",
    () => circles[1..].flat_map(circle => graph.suggest_in(circle, 10)),
    found => "{describe_suggestions(found)} for the other {circles.size - 1}",
  )
}

fn main() -> u8 {
  args = Env.args()
  shapes = args.last_items(max(args.size - 1, 0)).filter_map(name => Shape.from_name("{name}"))
  if args.first()?.to_int() is some(count) and count > 0 and shapes.size == args.size - 1 {
    for shape in if shapes.is_empty() { [Shape.web, Shape.social].list() } else { shapes } {
      Console.print(shape.name)
      time_each_step(networks.make(shape, count))
    }

    return 0
  }

  Log.line("usage: bench LINKS [{Shape.all.map(shape => shape.name).join(" | ")}]...")
  2
}
