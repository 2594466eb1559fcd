// Prints a fingerprint of the package's answers for each of many large networks. With `--compare`,
// it also compares the answers with a plain version's, and fails at the first that differs.
// With `--largest`, it takes a few that are larger still. With `--circles`, it does the circles
// instead of the other answers, and with `--suggest-in`, the suggestions for circles.
import cores
import triangles { Circle, Circles, Graph, Link, Peeling, Suggestion }
import ../support/fingerprints { mix }
import ./cases { Case }
import ./plain { Missing, Reference }

data Differs { answer: Text }

fn check(is_same: Bool, answer: Str) {
  if not is_same { fail Differs { answer } }
}

// Returns the best-connected nodes, and others from all over the network.
fn sample_nodes(graph: Graph) -> List<Int> {
  ids = graph.nodes()
  all = List.filled_by(ids.size, node => node).sorted_by(node => -graph.degree(ids[node]))
  all.first_items(4) + all.chunks(all.size / 20 + 1).map(chunk => chunk[0])
}

fn compare_links(graph: Graph, plain: Reference) {
  check(graph.nodes() == plain.ids and graph.links() == plain.links, "the links")
  check(plain.links.all(((a, b)) => graph.has_link(b, a)), "has_link")
  for node, id in plain.ids {
    check(graph.neighbors(id) == plain.neighbors(node), "neighbors")
  }

  nodes = sample_nodes(graph)
  for a in nodes {
    for b in nodes {
      found = graph.mutual_neighbors(plain.ids[a], plain.ids[b])
      check(found == plain.mutual_neighbors(a, b), "mutual_neighbors")
    }
  }
}

fn paired<T: Plain>(keys: [T], values: [Int]) -> List<(T, Int)> {
  List.filled_by(keys.size, at => (keys[at], values[at]))
}

fn compare_counts(graph: Graph, plain: Reference, per_link: [Int]) {
  check(3 * graph.triangle_count() == per_link.sum(), "triangle_count")
  check(graph.triangles_per_link() == paired(plain.links, per_link), "triangles_per_link")
  per_node = plain.triangles_per_node(per_link)
  check(graph.triangles_per_node() == paired(plain.ids, per_node), "triangles_per_node")
}

// Each level takes a pass over the links, so a large network has only some of them compared.
fn sample_levels(strengths: [Int]) -> List<Int> {
  levels = Set.of(strengths).keys().sorted().reversed()
  levels.chunks(1 + levels.size * strengths.size / 8_000_000).map(chunk => chunk[0])
}

fn compare_communities(peeling: Peeling, plain: Reference, strengths: [Int]) {
  for level in sample_levels(strengths) {
    found = peeling.communities(level)
    links = found.map(community => community.links.sorted()).sorted()
    check(links == plain.pieces(strengths, level), "communities({level})")
    check(
      found.all(it => it.nodes.sorted() == ends_of(it.links)),
      "the nodes of communities({level})",
    )
  }
}

fn ends_of(links: [Link]) -> List<Int> {
  var ends = links.flat_map(((a, b)) => [a, b]).sorted()
  ends.dedup()
  ends
}

// This takes the package's strengths, which `compare` checks.
fn compare_circles(graph: Graph, circles: Circles, plain: Reference) {
  strengths = graph.link_strengths().map(it => it.1)
  ids = sample_nodes(graph).map(node => plain.ids[node])
  levels = sample_levels(strengths).filter(level => level > 1) + [1]
  for at, sets in plain.circles(strengths, levels) {
    (level, found) = (levels[at], circles.at(levels[at]))
    expected = sets
      .map(links => (ends_of(links), links))
      .sorted_by(((nodes, links)) => (-nodes.size, -links.size, links[0]))
    check(found.map(it => (it.nodes.sorted(), it.links.sorted())) == expected, "at({level})")

    var held = Map<Int, Int>()
    for circle in found {
      for id in circle.nodes { held.increment(id) }
    }

    bridges = held.map((id, count) => (id, count)).filter(it => it.1 >= 2)
    check(circles.bridges(level) == bridges.sorted_by(it => (-it.1, it.0)), "bridges({level})")
    for id in ids {
      check(circles.of_node(id, level) == found.filter(it => it.nodes.has(id)), "of_node({id})")
    }
  }

  compare_tightest(circles, ids)
}

fn compare_tightest(circles: Circles, ids: [Int]) {
  by_tightness = circles.nested().sorted_by(it => -it.strength)
  for a in ids {
    holders = by_tightness.filter(it => it.nodes.has(a))
    for b in ids {
      expected = holders.first_where(it => it.nodes.has(b)).map(it => outline(it))
      check(circles.tightest_shared(a, b).map(it => outline(it)) == expected, "tightest({a}, {b})")
    }
  }
}

// Tells a circle from all the others of its graph.
fn outline(circle: Circle) -> List<Int> {
  (a, b) = circle.links[0]
  [circle.strength, circle.parent else -1, circle.nodes.size, circle.links.size, a, b]
}

fn as_missing(found: [Suggestion]) -> List<Missing> { found.map(it => (it.from, it.to, it.score)) }

// The shorter a list is, the more of the search is skipped.
const counts = [1, 10, 300, 10_000]

fn compare_suggestions(graph: Graph, plain: Reference) {
  best = plain.missing(counts[counts.size - 1])
  for count in counts {
    check(as_missing(graph.suggest(count)) == best.first_items(count), "suggest({count})")
  }

  for node in sample_nodes(graph) {
    (id, expected) = (plain.ids[node], plain.missing_from(node))
    for count in counts[..] + [plain.ids.size] {
      found = as_missing(graph.suggest_for(id, count))
      check(found == expected.first_items(count), "suggest_for({id}, {count})")
    }
  }
}

// Returns the largest circle of level 2, and some tighter ones. Above level 1, the network may link
// two of a circle's nodes by a link that isn't the circle's.
fn sample_circles(circles: Circles) -> List<Circle> {
  var sample = circles.at(2)
  sample.truncate(1)
  nested = circles.nested()
  for at in reverse 0..nested.size by nested.size / 2 + 1 { sample.push(nested[at]) }
  sample
}

fn compare_suggestions_in(graph: Graph, sample: [Circle]) {
  existing = graph.links()
  for circle in sample {
    best = Reference(circle.links).missing(counts[counts.size - 1], existing)
    for count in counts {
      found = as_missing(graph.suggest_in(circle, count))
      check(found == best.first_items(count), "suggest_in({outline(circle)}, {count})")
    }
  }
}

fn compare(links: [Link], graph: Graph, peeling: Peeling) {
  plain = Reference(links)
  compare_links(graph, plain)
  per_link = plain.triangles_per_link()
  compare_counts(graph, plain, per_link)
  strengths = plain.strengths(per_link)
  check(graph.link_strengths() == paired(plain.links, strengths), "link_strengths")
  compare_communities(peeling, plain, strengths)
  compare_suggestions(graph, plain)
}

// Depends on every answer, and on the order of each list.
fn fingerprint(graph: Graph, peeling: Peeling) -> Int {
  var mixed = 0
  for (_, count) in graph.triangles_per_link() { mix(edit mixed, count) }
  for (_, count) in graph.triangles_per_node() { mix(edit mixed, count) }
  for it in peeling.nested() {
    for n in [it.strength, it.parent else -1, it.nodes.size, it.links.size] { mix(edit mixed, n) }
    if it.parent is not none { continue }
    for id in it.nodes { mix(edit mixed, id) }
    for (a, b) in it.links { mix(edit mixed, a *% 3 +% b) }
  }

  mix_suggestions(edit mixed, graph.suggest(300) + graph.suggest_for(graph.nodes()[0], 10))
  mixed
}

fn mix_suggestions(edit mixed: Int, found: [Suggestion]) {
  for it in found {
    for n in [it.from, it.to, Int.wrap(it.score.bits())] { mix(edit mixed, n) }
  }
}

fn fingerprint_circles(circles: Circles) -> Int {
  var mixed = 0
  for it in circles.nested() {
    for n in outline(it) { mix(edit mixed, n) }
    for id in it.nodes { mix(edit mixed, id) }
    if it.parent is not none { continue }
    for (a, b) in it.links { mix(edit mixed, a *% 3 +% b) }
  }

  mixed
}

fn try_circles(links: [Link], is_compared: Bool) -> Int {
  graph = Graph(links)
  circles = graph.circles()
  if is_compared { compare_circles(graph, circles, Reference(links)) }
  fingerprint_circles(circles)
}

// This takes the package's links and circles, which the other jobs check.
fn try_suggest_in(links: [Link], is_compared: Bool) -> Int {
  graph = Graph(links)
  circles = graph.circles()
  sample = sample_circles(circles)
  if is_compared { compare_suggestions_in(graph, sample) }

  var mixed = 0
  for circle in sample { mix_suggestions(edit mixed, graph.suggest_in(circle, 300)) }
  mixed
}

fn try_the_rest(links: [Link], is_compared: Bool) -> Int {
  graph = Graph(links)
  peeling = graph.peel()
  if is_compared { compare(links, graph, peeling) }
  fingerprint(graph, peeling)
}

type Job = circles | suggest_in | the_rest

fn report(case: Case, job: Job, is_compared: Bool) -> Text {
  links = case.links()
  {
    match job {
      :circles => "{case}: {try_circles(links, is_compared)}"
      :suggest_in => "{case}: {try_suggest_in(links, is_compared)}"
      :the_rest => "{case}: {try_the_rest(links, is_compared)}"
    }
  } catch Differs(e) {
    fail Differs { answer: "{case}: {e.answer}" }
  }
}

fn main() -> u8 {
  args = Env.args().map(arg => "{arg}")
  job: Job = match args.filter(arg => arg != "--compare" and arg != "--largest") {
    [] => :the_rest
    ["--circles"] => :circles
    ["--suggest-in"] => :suggest_in
    else => {
      Log.line("usage: scale [--compare] [--largest] [--circles | --suggest-in]")
      return 2
    }
  }

  chosen = if args.has("--largest") { cases.largest() } else { cases.usual() }

  // The plain version has one core for each network. By itself, the package gets them all.
  lines = if args.has("--compare") {
    cores.map(chosen, case => report(case, job, true))
  } else {
    chosen.map(case => report(case, job, false))
  }

  for line in lines { Console.print(line) }

  0
}
