// Checks that hubs don't make suggestions slow. A hub's neighbors all share it, so pairing them
// with each other takes time in the square of its degree.
import random { Rng }
import triangles { Graph, Link }
import ../support/shapes
import ./timing

// For each link, a network with hubs may take this many times as long as the same one without.
const most_times = 8.0

// Teams in which all are linked, a few stray links, and hubs that are linked to all the teams.
data Company { people: Int, least_team: Int, largest_team: Int, strays: Int, hubs: Int }

fn Company.draw(edit rng: Rng) -> Company {
  (people, largest_team) = (rng.between(20_000, 60_000), rng.between(4, 64))
  Company {
    people,
    least_team: if rng.chance(0.5) { largest_team } else { 2 },
    largest_team,
    strays: if rng.chance(0.5) { 0 } else { rng.below(people / 20) },
    hubs: 1 << rng.below(5),
  }
}

fn Company.own_links(self, edit rng: Rng) -> List<Link> {
  var links = shapes.strays(edit rng, 0, @people, @strays), first = 0
  while first < @people {
    size = min(rng.between(@least_team, @largest_team), @people - first)
    links.append(shapes.clique(first, size))
    first += size
  }

  links
}

// The hubs are linked to each other too. Otherwise they'd be the best suggestions by far, and no
// other pair would need a look.
fn Company.hub_links(self) -> List<Link> { shapes.hubs(@hubs, @people) }

type Call = suggest | suggest_for

fn Call.run(self, graph: Graph) {
  match self {
    :suggest => { _ = graph.suggest(10) }
    :suggest_for => {
      for id in 0..graph.node_count() by 16 { _ = graph.suggest_for(id, 10) }
    }
  }
}

// Returns what's wrong.
pub fn problems() -> List<Text> {
  var rng = random.new(1), found = List<Text>()
  one_hub = Company { people: 80_000, least_team: 32, largest_team: 32, strays: 0, hubs: 1 }
  for company in [one_hub].list() + List.filled_by(24, _ => Company.draw(edit rng)) {
    links = company.own_links(edit rng)
    (without_hubs, with_hubs) = (Graph(links), Graph(links + company.hub_links()))
    growth = F64(with_hubs.link_count()) / F64(without_hubs.link_count())
    for call in Call.all {
      times = timing.too_slow(
        most_times * growth,
        () => call.run(with_hubs),
        () => call.run(without_hubs),
      )
      per_link = (times else continue) / growth
      found.push(
        "{call.name} takes {per_link.to_fixed(1)} times as long with the hubs of {company}"
      )
    }
  }

  found
}
