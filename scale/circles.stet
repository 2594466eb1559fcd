// The job that checks circles. It starts from the package's strengths, which basics.stet checks.
import triangles { Circles, Graph, Link }
import ../support/fingerprints { mix }
import ./comparing { check, ends_of, outline, sample_levels, sample_nodes }
import ./plain { Reference }

fn compare(graph: Graph, circles: Circles, plain: Reference) {
  strengths = graph.link_strengths().map(it => it.1)
  ids = sample_nodes(graph).map(node => plain.ids[node])
  levels = sample_levels(strengths).filter(level => level > 1) + [1]
  for at, sets in plain.circles(strengths, levels) {
    (level, found) = (levels[at], circles.at(levels[at]))
    expected = sets
      .map(links => (ends_of(links), links))
      .sorted_by(((nodes, links)) => (-nodes.size, -links.size, links[0]))
    check(found.map(it => (it.nodes.sorted(), it.links.sorted())) == expected, "at({level})")

    var held = Map<Int, Int>()
    for circle in found {
      for id in circle.nodes { held.increment(id) }
    }

    bridges = held.map((id, count) => (id, count)).filter(it => it.1 >= 2)
    check(circles.bridges(level) == bridges.sorted_by(it => (-it.1, it.0)), "bridges({level})")
    for id in ids {
      check(circles.of_node(id, level) == found.filter(it => it.nodes.has(id)), "of_node({id})")
    }
  }

  compare_tightest(circles, ids)
}

fn compare_tightest(circles: Circles, ids: [Int]) {
  by_tightness = circles.nested().sorted_by(it => -it.strength)
  for a in ids {
    holders = by_tightness.filter(it => it.nodes.has(a))
    for b in ids {
      expected = holders.first_where(it => it.nodes.has(b)).map(it => outline(it))
      check(circles.tightest_shared(a, b).map(it => outline(it)) == expected, "tightest({a}, {b})")
    }
  }
}

fn fingerprint(circles: Circles) -> Int {
  var mixed = 0
  for it in circles.nested() {
    for n in outline(it) { mix(edit mixed, n) }
    for id in it.nodes { mix(edit mixed, id) }
    if it.parent is not none { continue }
    for (a, b) in it.links { mix(edit mixed, a *% 3 +% b) }
  }

  mixed
}

// Returns the answers' fingerprint. If they're compared, it fails at the first that differs.
pub fn run(links: [Link], is_compared: Bool) -> Int {
  graph = Graph(links)
  circles = graph.circles()
  if is_compared { compare(graph, circles, Reference(links)) }
  fingerprint(circles)
}
