// Reads links from standard input, and prints the network's triangles, communities and ten best
// missing links. Each line has two IDs. Blank lines, and those that begin with #, are skipped.
import error
import io
import triangles { Graph, Link }

fn parse_link(line: [u8]) -> Link? {
  [a, b] = line.words().list() else return none
  (try a.to_int(), try b.to_int())
}

// Visits each line of standard input. A line ends at LF, at CR LF, or at CR alone.
fn each_line<E>(visit: fn([u8]) fails E) {
  io.each_stdin_line(up_to_lf => {
    for line in up_to_lf.split('\r') { visit(line) }
  })
}

fn read_links() -> List<Link> {
  var links = List<Link>(), line_number = 0
  each_line(line => {
    line_number += 1
    if line.trim().is_empty() or line.starts_with("#") { return }
    links.push(parse_link(line) else fail error.other("line {line_number} isn't two IDs"))
  })

  links
}

fn main() {
  // A report that left out an argument would look like the answer for it.
  claim before Console.print(_) {
    any Env.args returned arguments { arguments.is_empty() }
  }

  claim never uses Stdout except [Console.print]

  if not Env.args().is_empty() {
    fail error.other("survey takes no arguments. To give it a file, run: survey < links.txt")
  }

  graph = Graph(read_links())
  Console.print("{graph.node_count()} nodes, {graph.link_count()} links")
  Console.print("{graph.triangle_count()} triangles")

  peeling = graph.peel()
  for level in peeling.nested().chunks_by(community => community.strength) {
    found = peeling.communities(level[0].strength)
    (nodes, links) = (found.sum(it => it.nodes.size), found.sum(it => it.links.size))
    Console.print(
      "strength {level[0].strength}: {found.size} communities, {nodes} nodes, {links} links"
    )
  }

  for it in graph.suggest(10) {
    Console.print("suggest {it.from} {it.to}: {it.score.to_fixed(6)}")
  }
}
