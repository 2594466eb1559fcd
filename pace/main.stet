// Checks that hubs don't make suggestions slow. A hub's neighbors all share it, so pairing them
// with each other takes time in the square of its degree.
//
// It reads one thread's CPU time, which a busy machine hardly changes, so set STET_CORES to 1.
import triangles { Graph, Link }
import unix { Process }

data TooSlow { network: Text, call: Text, times: F64 }

// For each link, a network with hubs may take this many times as long as the same one without.
const most_times = 6.0

// Returns the nanoseconds that a call takes for each link of the graph.
fn pace(graph: Graph, call: fn(Graph)) -> F64 {
  start = Process.read_clock(:thread)
  call(graph)
  F64(Process.read_clock(:thread) - start) / F64(graph.link_count())
}

fn check(network: Str, links: [Link], hub_links: [Link]) {
  (plain, with_hubs) = (Graph(links), Graph(links + hub_links))
  times = pace(with_hubs, graph => { _ = graph.suggest(10) })
    / pace(plain, graph => { _ = graph.suggest(10) })
  Console.print("{network}: suggest takes {times.to_fixed(1)} times as long")
  if not (times <= most_times) { fail TooSlow { network, call: "suggest", times } }
}

fn main() {
  var teams = List<Link>()
  for a in 0..80_000 {
    for b in a - a % 32..a { teams.push((a, b)) }
  }

  check("teams of 32 under one hub", teams, List.filled_by(80_000, id => (-1, id)))
}
