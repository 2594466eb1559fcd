// Times the package on made-up networks of several shapes. Its argument is about how many links
// each should have.
import random
import triangles { Graph, Link }

type Shape = social | groups | hashed_ids | one_hub

fn make(shape: Shape, link_count: Int) -> List<Link> {
  var rng = random.new(1)
  nodes = max(link_count / 16, 2)
  match shape {
    :social => List.filled_by(link_count, _ => skewed_link(edit rng, nodes))
    :groups => List.filled_by(link_count, _ => local_link(edit rng, nodes))
    :hashed_ids => make_hashed(edit rng, link_count, nodes)
    :one_hub => List.filled_by(link_count, n => {
      if n < nodes { (0, n) } else { local_link(edit rng, nodes) }
    })
  }
}

// R-MAT, with Graph500's parameters. A few nodes get most of the links, and form a dense core.
fn skewed_link(edit rng: random.Rng, nodes: Int) -> Link {
  var a = 0, b = 0
  for _ in 0..(nodes - 1).bit_width() {
    percent = rng.below(100)
    a = 2 * a + Int(percent >= 76)
    b = 2 * b + Int(57 <= percent < 76 or percent >= 95)
  }

  (a, b)
}

// Four links in five stay inside a group of 40 nodes.
fn local_link(edit rng: random.Rng, nodes: Int) -> Link {
  a = rng.below(nodes)
  (a, if rng.chance(0.8) { a - a % 40 + rng.below(40) } else { rng.below(nodes) })
}

// The same as `groups`, but with IDs from all over Int's range.
fn make_hashed(edit rng: random.Rng, link_count: Int, nodes: Int) -> List<Link> {
  links = List.filled_by(link_count, _ => local_link(edit rng, nodes))
  ids = List.filled_by(nodes + 40, _ => Int.wrap(rng.next()))
  links.map(((a, b)) => (ids[a], ids[b]))
}

fn time<T: Owned, E>(step: Str, run: fn() -> T fails E, describe: fn(T) -> Text) -> T fails E {
  start = Clock.monotonic()
  answer = run()
  ms = (Clock.monotonic() - start).ms()
  Console.print("  {step.pad_end(16)}{ms.with_commas().pad_start(7)} ms   {describe(answer)}")
  answer
}

fn time_each_step(links: [Link]) {
  graph =
    time("clean", () => Graph(links), it => "{it.node_count()} nodes, {it.link_count()} links")
  _ = time("count", () => graph.triangle_count(), count => "{count} triangles")
  _ = time(
    "count per node",
    () => graph.triangles_per_node(),
    counts => { "at most {counts.map(((_, count)) => count).max() else 0}" },
  )

  _ = time("peel", () => graph.peel(), peeling => "{peeling.nested().size} communities")
  _ = time("suggest", () => graph.suggest(100), found => "{found.size} links")

  ids = graph.nodes()
  sample = List.filled_by(min(1000, ids.size), n => ids[n * ids.size / min(1000, ids.size)])
  _ = time(
    "suggest_for",
    () => sample.flat_map(id => graph.suggest_for(id, 10)),
    found => { "{found.size} links for {sample.size} nodes" },
  )
}

fn main() -> u8 {
  link_count = if Env.args() is [arg] { arg.to_int() } else { none }
  if link_count is some(count) and count > 0 {
    for shape in Shape.all {
      Console.print(shape.name)
      time_each_step(make(shape, count))
    }

    return 0
  }

  Log.line("usage: bench LINKS")
  2
}
