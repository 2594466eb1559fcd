// Checks that hubs don't make suggestions slow. A hub's neighbors all share it, so pairing them
// with each other takes time in the square of its degree. Then runs the checks beside it.
//
// It reads one thread's CPU time, which a busy machine hardly changes, so set STET_CORES to 1.
import random { Rng }
import triangles { Graph, Link }
import unix { Process }
import ./circles
import ./cliques
import ./tags
import ../support/shapes

// For each link, a network with hubs may take this many times as long as the same one without.
const most_times = 8.0

// Teams in which all are linked, a few stray links, and hubs that are linked to all the teams.
data Company { people: Int, least_team: Int, largest_team: Int, strays: Int, hubs: Int }

fn Company.draw(edit rng: Rng) -> Company {
  (people, largest_team) = (rng.between(20_000, 60_000), rng.between(4, 64))
  Company {
    people,
    least_team: if rng.chance(0.5) { largest_team } else { 2 },
    largest_team,
    strays: if rng.chance(0.5) { 0 } else { rng.below(people / 20) },
    hubs: 1 << rng.below(5),
  }
}

fn Company.own_links(self, edit rng: Rng) -> List<Link> {
  var links = shapes.strays(edit rng, 0, @people, @strays), first = 0
  while first < @people {
    size = min(rng.between(@least_team, @largest_team), @people - first)
    links.append(shapes.clique(first, size))
    first += size
  }

  links
}

// The hubs are linked to each other too. Otherwise they'd be the best suggestions by far, and no
// other pair would need a look.
fn Company.hub_links(self) -> List<Link> { shapes.hubs(@hubs, @people) }

type Call = suggest | suggest_for

// Returns the nanoseconds that a call takes for each link of the graph.
fn Call.pace(self, graph: Graph) -> F64 {
  start = Process.read_clock(:thread)
  match self {
    :suggest => { _ = graph.suggest(10) }
    :suggest_for => {
      for id in 0..graph.node_count() by 16 { _ = graph.suggest_for(id, 10) }
    }
  }

  F64(Process.read_clock(:thread) - start) / F64(graph.link_count())
}

// Some calls take only a millisecond, so one that seems slow is timed again.
fn Call.slowdown(self, graph: Graph, baseline: Graph) -> F64 {
  times = @pace(graph) / @pace(baseline)
  if times <= most_times { times } else { @pace(graph) / @pace(baseline) }
}

fn main() -> u8 {
  var rng = random.new(1), status: u8 = 0
  one_hub = Company { people: 80_000, least_team: 32, largest_team: 32, strays: 0, hubs: 1 }
  for company in [one_hub].list() + List.filled_by(24, _ => Company.draw(edit rng)) {
    links = company.own_links(edit rng)
    (without_hubs, with_hubs) = (Graph(links), Graph(links + company.hub_links()))
    for call in Call.all {
      times = call.slowdown(with_hubs, without_hubs)
      if times <= most_times { continue }
      Console.print(
        "{call.name} takes {times.to_fixed(1)} times as long with the hubs of {company}"
      )
      status = 1
    }
  }

  for problem in tags.problems() + cliques.problems() + circles.problems() {
    Console.print(problem)
    status = 1
  }

  status
}
