// The main job, which checks the links, the triangle counts, the communities and the suggestions.
import triangles { Graph, Link, Peeling }
import ../support/fingerprints { mix }
import ./comparing {
  as_missing, check, counts, ends_of, mix_suggestions, sample_levels, sample_nodes,
}
import ./plain { Reference }

fn compare_links(graph: Graph, plain: Reference) {
  check(graph.nodes() == plain.ids and graph.links() == plain.links, "the links")
  check(plain.links.all(((a, b)) => graph.has_link(b, a)), "has_link")
  for node, id in plain.ids {
    check(graph.neighbors(id) == plain.neighbors(node), "neighbors")
  }

  nodes = sample_nodes(graph)
  for a in nodes {
    for b in nodes {
      found = graph.mutual_neighbors(plain.ids[a], plain.ids[b])
      check(found == plain.mutual_neighbors(a, b), "mutual_neighbors")
    }
  }
}

fn paired<T: Plain>(keys: [T], values: [Int]) -> List<(T, Int)> {
  List.filled_by(keys.size, at => (keys[at], values[at]))
}

fn compare_counts(graph: Graph, plain: Reference, per_link: [Int]) {
  check(3 * graph.triangle_count() == per_link.sum(), "triangle_count")
  check(graph.triangles_per_link() == paired(plain.links, per_link), "triangles_per_link")
  per_node = plain.triangles_per_node(per_link)
  check(graph.triangles_per_node() == paired(plain.ids, per_node), "triangles_per_node")
}

fn compare_communities(peeling: Peeling, plain: Reference, strengths: [Int]) {
  for level in sample_levels(strengths) {
    found = peeling.communities(level)
    links = found.map(community => community.links.sorted()).sorted()
    check(links == plain.pieces(strengths, level), "communities({level})")
    check(
      found.all(it => it.nodes.sorted() == ends_of(it.links)),
      "the nodes of communities({level})",
    )
  }
}

fn compare_suggestions(graph: Graph, plain: Reference) {
  best = plain.missing(counts[counts.size - 1])
  for count in counts {
    check(as_missing(graph.suggest(count)) == best.first_items(count), "suggest({count})")
  }

  for node in sample_nodes(graph) {
    (id, expected) = (plain.ids[node], plain.missing_from(node))
    for count in counts[..] + [plain.ids.size] {
      found = as_missing(graph.suggest_for(id, count))
      check(found == expected.first_items(count), "suggest_for({id}, {count})")
    }
  }
}

fn compare(links: [Link], graph: Graph, peeling: Peeling) {
  plain = Reference(links)
  compare_links(graph, plain)
  per_link = plain.triangles_per_link()
  compare_counts(graph, plain, per_link)
  strengths = plain.strengths(per_link)
  check(graph.link_strengths() == paired(plain.links, strengths), "link_strengths")
  compare_communities(peeling, plain, strengths)
  compare_suggestions(graph, plain)
}

// Depends on the triangles of each link and node, the nested communities and some of the best
// suggestions, and on the order of each of those lists.
fn fingerprint(graph: Graph, peeling: Peeling) -> Int {
  var mixed = 0
  for (_, count) in graph.triangles_per_link() { mix(edit mixed, count) }
  for (_, count) in graph.triangles_per_node() { mix(edit mixed, count) }
  for it in peeling.nested() {
    for n in [it.strength, it.parent else -1, it.nodes.size, it.links.size] { mix(edit mixed, n) }
    if it.parent is not none { continue }
    for id in it.nodes { mix(edit mixed, id) }
    for (a, b) in it.links { mix(edit mixed, a *% 3 +% b) }
  }

  mix_suggestions(edit mixed, graph.suggest(300) + graph.suggest_for(graph.nodes()[0], 10))
  mixed
}

// Returns the answers' fingerprint. If they're compared, it fails at the first that differs.
pub fn run(links: [Link], is_compared: Bool) -> Int {
  graph = Graph(links)
  peeling = graph.peel()
  if is_compared { compare(links, graph, peeling) }
  fingerprint(graph, peeling)
}
