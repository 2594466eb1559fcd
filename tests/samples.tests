// Networks for the tests.
import random
import ../support/shapes { clique }

pub type Link = (Int, Int)

// Links every two IDs of each group.
pub fn cliques(groups: [List<Int>]) -> List<Link> {
  groups.flat_map(ids => clique(0, ids.size).map(((a, b)) => (ids[a], ids[b])))
}

// Returns the same network with its links shuffled, some reversed or repeated, and some self-links.
pub fn disguised(links: [Link], seed: u64) -> List<Link> {
  var rng = random.new(seed), given = List<Link>()
  for (a, b) in links + [(99, 99)] {
    for _ in 0..=rng.below(3) {
      given.push(if rng.chance(0.5) { (a, b) } else { (b, a) })
    }

    if rng.chance(0.2) { given.push((a, a)) }
  }

  rng.shuffle(edit given)
  given
}

// How a generated network's IDs are spread.
pub type Spread = consecutive | with_gaps | any_int

// Makes a network of at most `max_nodes` out of a few groups of different densities and a few hubs.
// Its links are shuffled, and have reversals, duplicates and self-links among them.
pub fn messy(seed: u64, spread: Spread, max_nodes: Int = 40) -> List<Link> {
  var rng = random.new(seed), links = List<Link>()
  ids = List.filled_by(1 + rng.below(max_nodes), n => match spread {
    :consecutive => n
    :with_gaps => 3 * n - 20
    :any_int => Int.wrap(rng.next())
  })

  for _ in 0..=rng.below(6) {
    first = rng.below(ids.size)
    group = ids[first..].first_items(1 + rng.below(ids.size))
    density = rng.float()
    for a in group {
      for b in group {
        if rng.chance(density * density) { links.push((a, b)) }
      }
    }
  }

  for _ in 0..rng.below(3) {
    hub = ids[rng.below(ids.size)]
    for id in ids {
      if rng.chance(0.8) { links.push((hub, id)) }
    }
  }

  for _ in 0..rng.below(ids.size) {
    links.push((ids[rng.below(ids.size)], ids[rng.below(ids.size)]))
  }

  rng.shuffle(edit links)
  links
}

// Returns every set of links among the IDs from 1 to `nodes`.
pub fn every_network(nodes: Int) -> List<List<Link>> {
  var networks: List<List<Link>> = [[]]
  for link in clique(1, nodes) { networks.append(networks.map(links => links + [link])) }
  networks
}

// Makes several messy networks, and joins some of them by single links or triangles.
pub fn archipelago(seed: u64) -> List<Link> {
  var rng = random.new(seed), links = List<Link>()
  for island in 0..6 {
    first = 10 * island
    links.append(messy(rng.next(), :consecutive, 10).map(((a, b)) => (first + a, first + b)))
    other = rng.below(60)
    links.extend([(first, other), (first + 1, other)].first_items(rng.below(3)))
  }

  links
}

// Makes a network of 150 nodes with a few links each, and hubs that are linked to many of them.
pub fn sparse_with_hubs(seed: u64, hub_count: Int) -> List<Link> {
  var rng = random.new(seed)
  var links = List.filled_by(rng.below(400), _ => (rng.below(150), rng.below(150)))
  for hub in 1..=hub_count {
    share = rng.float().sqrt()
    for id in 0..150 {
      if rng.chance(share) { links.push((-hub, id)) }
    }
  }

  links
}

// Makes a network of 200 nodes in overlapping groups, with a few hubs. Unlike in a smaller one,
// most of the nodes have too few links to be treated as hubs.
pub fn overlapping_groups(seed: u64) -> List<Link> {
  var rng = random.new(seed), links = List<Link>()
  for _ in 0..rng.below(50) {
    members = List.filled_by(3 + rng.below(6), _ => rng.below(200))
    for (a, b) in clique(0, members.size) {
      if rng.chance(0.8) { links.push((members[a], members[b])) }
    }
  }

  for hub in 0..rng.below(4) {
    for _ in 0..rng.below(100) { links.push((hub, rng.below(200))) }
  }

  links
}

// Makes a network of small cliques among few nodes. Many are the same size, and share a node or
// two.
pub fn crowded_cliques(seed: u64) -> List<Link> {
  var rng = random.new(seed)
  node_count = 8 + rng.below(30)
  cliques(List.filled_by(rng.below(12), _ => {
    List.filled_by(3 + rng.below(4), _ => rng.below(node_count) - 10)
  }))
}
