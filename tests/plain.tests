// The plain version: slow and obvious, written from SPEC.md and the tickets. It calls nothing of
// the package's.

pub type Link = (Int, Int)

pub fn ordered(a: Int, b: Int) -> Link {
  if a < b { (a, b) } else { (b, a) }
}

pub type Model { pub readonly links: Set<Link>, pub readonly nodes: List<Int> }

pub fn Model.new(input: [Link]) -> Model {
  var links = Set<Link>(), nodes = Set<Int>()
  for (a, b) in input {
    if a == b { continue }
    links.add(ordered(a, b))
    nodes.extend([a, b])
  }

  Model { links, nodes: nodes.keys().sorted() }
}

pub fn Model.has_link(self, a: Int, b: Int) -> Bool { @links.has(ordered(a, b)) }

pub fn Model.neighbors(self, id: Int) -> List<Int> { @nodes.filter(other => @has_link(id, other)) }

pub fn Model.mutual_neighbors(self, a: Int, b: Int) -> List<Int> {
  @nodes.filter(other => @has_link(a, other) and @has_link(b, other))
}

pub fn Model.triangle_count(self) -> Int {
  var count = 0
  for (a, b) in @links { count += @mutual_neighbors(a, b).count(c => c > b) }
  count
}

pub fn Model.triangles_on(self, link: Link) -> Int { @mutual_neighbors(link.0, link.1).size }

pub fn Model.triangles_at(self, id: Int) -> Int {
  @links.count(((a, b)) => @has_link(id, a) and @has_link(id, b))
}

// Removes the links that are in too few triangles, until there are none.
pub fn Model.peeled(self, required: Int) -> Model {
  var left = self
  loop {
    kept = left.links.keys().filter(link => left.triangles_on(link) >= required)
    if kept.size == left.links.size { return left }
    left = Model(kept)
  }
}

pub fn Model.link_strengths(self) -> List<(Link, Int)> {
  var strengths = Map<Link, Int>(), left = self, required = 0
  while not left.links.is_empty() {
    for link in left.links { strengths[link] = required }
    required += 1
    left = left.peeled(required)
  }

  strengths.map((link, strength) => (link, strength)).sorted()
}

// Returns the links of each connected piece, sorted.
pub fn Model.pieces(self) -> List<List<Link>> {
  var pieces = List<List<Link>>(), seen = Set<Int>()
  for first in @nodes {
    if seen.has(first) { continue }
    var members = Set.of([first]), to_visit: List<Int> = [first]
    while to_visit.pop() is some(id) {
      for other in @neighbors(id) {
        if members.add(other) { to_visit.push(other) }
      }
    }

    seen.add_all(members)
    pieces.push(@links.keys().filter(((a, _)) => members.has(a)).sorted())
  }

  pieces.sorted()
}

// Returns each set of links that a chain of triangles joins and that can't be made larger, sorted.
pub fn Model.joined_sets(self) -> List<List<Link>> {
  var sets = List<List<Link>>(), seen = Set<Link>()
  for first in @links {
    if seen.has(first) or @triangles_on(first) == 0 { continue }
    var members = Set.of([first]), to_visit: List<Link> = [first]
    while to_visit.pop() is some((a, b)) {
      for c in @mutual_neighbors(a, b) {
        for side in [ordered(a, c), ordered(b, c)] {
          if members.add(side) { to_visit.push(side) }
        }
      }
    }

    seen.add_all(members)
    sets.push(members.keys().sorted())
  }

  sets.sorted()
}

// Both lists are sorted.
pub data Circle { nodes: List<Int>, links: List<Link>, strength: Int, parent: Size? }

// Returns the links of each circle of a level, in the usual order.
pub fn Model.circles(self, level: Int) -> List<List<Link>> {
  @peeled(level).joined_sets().sorted_by(links => (-Model(links).nodes.size, -links.size, links[0]))
}

pub fn Model.nested_circles(self) -> List<Circle> {
  var found = List<Circle>(), left = self, level = 1, circles = @circles(1)
  while not circles.is_empty() {
    left = left.peeled(level + 1)
    next = left.circles(level + 1)
    for links in circles.filter(links => not next.has(links)) {
      found.push(Circle { nodes: Model(links).nodes, links, strength: level, parent: none })
    }

    (circles, level) = (next, level + 1)
  }

  sets = found.map(circle => Set.of(circle.links))
  for at, edit circle in found {
    holders = List.filled_by(sets.size, k => k).filter(k => k != at and sets[k].has_all(sets[at]))
    circle.parent = holders.min_by(k => sets[k].size).map(k => Size(k))
  }

  found
}

// The weights are added from the smallest up, so that equal degrees give equal floats.
pub fn Model.score(self, a: Int, b: Int) -> F64 {
  var score = 0.0
  for degree in reverse @mutual_neighbors(a, b).map(id => @neighbors(id).size).sorted() {
    score += 1.0 / F64(degree).ln()
  }

  score
}

// Sorts before the standing of any node with fewer links, or as many and a larger ID.
fn Model.standing(self, id: Int) -> (Int, Int) { (-@neighbors(id).size, id) }

// Returns each link that an ID lacks and that has a score, best first.
pub fn Model.missing_from(self, from: Int) -> List<(Int, Int, F64)> {
  @nodes
    .filter(to => to != from and not @has_link(from, to))
    .map(to => (from, to, @score(from, to)))
    .filter(((_, _, score)) => score > 0.0)
    .sorted_by(((_, to, score)) => (-score, @standing(to)))
}

// Returns each missing link that has a score, best first.
pub fn Model.missing(self) -> List<(Int, Int, F64)> {
  @nodes
    .flat_map(from => @missing_from(from).filter(((_, to, _)) => from < to))
    .sorted_by(((from, to, score)) => {
      standings = [@standing(from), @standing(to)].sorted()
      (-score, standings[1], standings[0])
    })
}

// Returns what a circle lacks as a network of its own, best first, apart from links that exist.
pub fn Model.missing_in(self, circle_links: [Link]) -> List<(Int, Int, F64)> {
  Model(circle_links).missing().filter(((from, to, _)) => not @has_link(from, to))
}
