// A program that uses the package. It's given who talks to whom in a small office.
import triangles { Graph }

const conversations: List<(Text, Text)> = [
  ("Ann", "Bo"),
  ("Ann", "Cy"),
  ("Ann", "Di"),
  ("Bo", "Cy"),
  ("Bo", "Di"),
  ("Cy", "Di"),
  ("Di", "Ed"),
  ("Cy", "Ed"),
  ("Ed", "Flo"),
  ("Flo", "Gus"),
  ("Flo", "Hal"),
  ("Gus", "Hal"),
  ("Gus", "Ivy"),
  ("Hal", "Ivy"),
  // A duplicate and a self-link do no harm.
  ("Bo", "Ann"),
  ("Ivy", "Ivy"),
]

fn main() {
  // A graph's nodes are numbers, so each name gets the next one when it's first seen.
  var ids = Map<Text, Int>()
  links = conversations.map(((a, b)) => {
    first = ids.get_or_insert(a, ids.size)
    second = ids.get_or_insert(b, ids.size)
    (first, second)
  })

  names = ids.keys()
  graph = Graph(links)
  Console.print(
    "{graph.node_count()} people, {graph.link_count()} links, {graph.triangle_count()} triangles"
  )

  peeling = graph.peel()
  for required in 1..=2 {
    Console.print(
      "Groups with each link in at least {required.with_noun("triangle", "triangles")}:"
    )
    for community in peeling.communities(required) {
      Console.print("  {community.nodes.map(id => names[id]).sorted().join(", ")}")
    }
  }

  for suggestion in graph.suggest(3) {
    (from, to) = (suggestion.from, suggestion.to)
    through = graph.mutual_neighbors(from, to).map(id => names[id]).join(" and ")
    Console.print(
      "{names[from]} could meet {names[to]} through {through} ({suggestion.score.to_fixed(2)})"
    )
  }
}
