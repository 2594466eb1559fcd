// Counts a network's triangles, peels out its tightly knit communities and circles, and suggests
// missing links.

pub module

must terminate

import parallel
import ./core/catalog { Catalog }
import ./core/circling
import ./core/nesting { Group, Nesting }
import ./core/network { Adjacency, Network, max_links }
import ./core/peeling
import ./core/ranking/one_node { best_for }
import ./core/ranking/overall { best_overall }
import ./core/ranking/shortlist { Whole }
import ./core/rules { are_linked, has_each_id_once, is_an_end, triangles_at, triangles_on }

// Any Int can name a node. IDs needn't be small or consecutive.
pub type Id = Int

// A link has no direction. In those that the package returns, the smaller ID is first.
pub type Link = (Id, Id)

pub data TooManyLinks { given: Size }

TooManyLinks is Shown {
  fn text(self) -> Text {
    "a graph can be made from at most {max_links} links, not {@given}"
  }
}

// A network that has been cleaned and indexed. It never changes, so tasks can share one.
pub type Graph { network: Network }

// The links that the graph was made from, as they were given. The claims are all about these.
pub spec fn Graph.given(self) -> [Link] { @network.given }

// The IDs that the claims count over.
pub spec fn Graph.ids(self) -> [Id] {
  claim has_each_id_once(@given(), result)

  @network.ids
}

// Takes links in any order, and drops self-links and duplicates, including reversed ones. It also
// counts the triangles on each link, once for all the calls that need them.
pub fn Graph.new(links: [Link]) -> Graph fails TooManyLinks {
  claim fails == (links.size >= 1 << 31)
  claim if succeeds { result.given() == links }

  if links.size > max_links { fail TooManyLinks { given: links.size } }
  Graph { network: Network(links) }
}

pub fn Graph.node_count(self) -> Size { @network.ids.size }

pub fn Graph.link_count(self) -> Size { @network.link_count() }

// Returns each ID that has a link, in ascending order.
pub fn Graph.nodes(self) -> List<Id> { @network.by_id.map(node => @network.ids[node]) }

// Returns each link once, in ascending order.
pub fn Graph.links(self) -> List<Link> {
  claim every a: Id, b: Id { result.has((a, b)) == (a < b and are_linked(@given(), a, b)) }
  claim result.all_distinct(link => link)

  var links = @network.links()
  parallel.sort_by(edit links, link => link)
  links
}

pub fn Graph.has_link(self, a: Id, b: Id) -> Bool {
  claim result == are_linked(@given(), a, b)

  @network.has_link(a, b)
}

// Returns how many links an ID has.
pub fn Graph.degree(self, id: Id) -> Size {
  @network.neighbors.size_of(@network.node(id) else return 0)
}

// Returns the IDs that are linked to this one, in ascending order.
pub fn Graph.neighbors(self, id: Id) -> List<Id> {
  claim every other: Id { result.has(other) == are_linked(@given(), id, other) }

  node = @network.node(id) else return []
  proof @network.row_has_linked_ids(node)
  @ids_of(@network.neighbors.row(node))
}

// Returns the IDs that are linked to both a and b, in ascending order.
pub fn Graph.mutual_neighbors(self, a: Id, b: Id) -> List<Id> {
  claim every id: Id {
    result.has(id) == (are_linked(@given(), a, id) and are_linked(@given(), b, id))
  }

  (some(first), some(second)) = (@network.node(a), @network.node(b)) else return []
  proof @network.row_has_linked_ids(first)
  @ids_of(@network.mutual(first, second))
}

fn Graph.ids_of(self, nodes: [u32]) -> List<Id> {
  claim every id: Id {
    result.has(id) == any node in nodes { @network.ids.get(node) == id }
  }

  nodes.map(node => @network.ids[node]).sorted()
}

// Returns how many sets of three nodes are all linked to each other.
pub fn Graph.triangle_count(self) -> Int {
  claim result == rules.triangle_count(@given(), @ids())

  @network.triangle_count()
}

// Returns each node with the number of triangles that it's in, in ascending order of ID.
pub fn Graph.triangles_per_node(self) -> List<(Id, Int)> {
  claim every (id, count) in result { count == triangles_at(@given(), @ids(), id) }
  claim every id in @ids() { result.any(it => it.0 == id) }
  claim result.all_distinct(it => it.0)

  counts = @network.triangles_per_node()
  parallel.map(@network.by_id, node => (@network.ids[node], counts[node]))
}

// Returns each link with the number of triangles that it's in, in ascending order of link.
pub fn Graph.triangles_per_link(self) -> List<(Link, Int)> {
  claim every ((a, b), count) in result { count == triangles_on(@given(), @ids(), a, b) }
  claim every a: Id, b: Id {
    result.any(it => it.0 == (a, b)) == (a < b and are_linked(@given(), a, b))
  }

  claim result.all_distinct(it => it.0)

  @links_with(@network.triangles)
}

// Returns each link with its strength, in ascending order of link. If links that are in fewer than
// n triangles are removed until there are none, a link is left just when its strength is at least
// n.
pub fn Graph.link_strengths(self) -> List<(Link, Int)> { @links_with(peeling.strengths(@network)) }

// Pairs each link with the value at its number.
fn Graph.links_with(self, values: [u32]) -> List<(Link, Int)> {
  links = @network.links()
  var paired = List<(Link, Int)>.filled_by(links.size, number => (links[number], values[number]))
  parallel.sort_by(edit paired, ((link, _)) => link)
  paired
}

// Finds the communities of every level at once.
pub fn Graph.peel(self) -> Peeling {
  Peeling { nesting: nesting.nest(@network, peeling.strengths(@network)) }
}

// Finds the circles of every level at once.
pub fn Graph.circles(self) -> Circles {
  Circles { catalog: circling.find_circles(@network, peeling.strengths(@network)) }
}

// A link that the graph lacks, between two nodes that share a neighbor.
pub data Suggestion {
  from: Id,
  to: Id,
  score: F64,  // The sum of 1 / ln(degree) over the shared neighbors: the Adamic-Adar index.
}

// Says whether this is between two IDs that none of the links joins, either way round.
pub spec fn Suggestion.is_new_to(self, links: [Link]) -> Bool {
  @from != @to and not links.has((@from, @to)) and not links.has((@to, @from))
}

// Returns up to `count` links that one ID lacks, best first. Each has that ID as its `from`.
pub fn Graph.suggest_for(self, id: Id, count: Size) -> List<Suggestion> {
  claim result.size <= count and every it in result { it.from == id and it.is_new_to(@given()) }

  node = @network.node(id) else return []
  best_for(@network.neighbors, node, count).map(candidate => {
    Suggestion { from: id, to: @network.ids[candidate.other], score: candidate.score }
  })
}

// Returns up to `count` of the links that the whole graph lacks, best first. Each is listed once,
// with its smaller ID as `from`.
pub fn Graph.suggest(self, count: Size) -> List<Suggestion> {
  claim result.size <= count and every it in result { it.from < it.to and it.is_new_to(@given()) }

  best_overall(@network.neighbors, count).map(candidate => {
    (from, to) = @network.link(candidate.node, candidate.other)
    Suggestion { from, to, score: candidate.score }
  })
}

// Returns up to `count` links for one of this graph's circles, best first, in the form that
// `suggest` does. They're scored and ranked as if the circle's links were the whole network. But a
// pair that the graph links outside the circle is left out, since that link isn't missing.
pub fn Graph.suggest_in(self, circle: Circle, count: Size) -> List<Suggestion> {
  claim result.size <= count and every it in result { it.from < it.to and it.is_new_to(@given()) }
  claim every it in result {
    is_an_end(circle.links, it.from) and is_an_end(circle.links, it.to)
  }

  Adjacency { ids, neighbors, .. } = Adjacency(circle.links)
  best_overall(neighbors, count, Whole { network: @network, ids }).map(candidate => {
    (a, b) = (ids[candidate.node], ids[candidate.other])
    Suggestion { from: min(a, b), to: max(a, b), score: candidate.score }
  })
}

// A graph's communities. It takes space for each node and link once, and the communities borrow it.
pub type Peeling { nesting: Nesting }

// A connected set of links, and their nodes. Neither list is sorted.
pub data Community {
  strength: Int,  // Each link is in at least this many triangles that are made of these links.
  nodes: [Id],
  links: [Link],
  parent: Size?,  // Where `nested` lists the smallest community that has this one inside it.
}

// Returns the connected pieces that are left when links in fewer than `min_triangles` triangles are
// removed until there are none. Those with the most nodes are first.
pub fn Peeling.communities(self, min_triangles: Size) -> List<Community> {
  claim every community in result { community.strength >= min_triangles }

  groups = @nesting.groups
  var found = List<Community>()
  for group in groups[groups.partition_point(group => group.strength < min_triangles)..] {
    is_in_another = group.parent is some(parent) and groups[parent].strength >= min_triangles
    if not is_in_another { found.push(@community(group)) }
  }

  found.sort_by_int(community => -community.nodes.size)
  found
}

// Returns each community of any level once, from the loosest to the tightest. Those that have no
// parent are the graph's connected pieces.
pub fn Peeling.nested(self) -> List<Community> { @nesting.groups.map(group => @community(group)) }

inline fn Peeling.community(self, group: Group) -> Community {
  claim result.strength == group.strength

  Community {
    strength: group.strength,
    nodes: @nesting.nodes[group.nodes.start..][..group.nodes.size],
    links: @nesting.links[group.links.start..][..group.links.size],
    parent: group.parent,
  }
}

// A graph's circles. Its space is in proportion to the links, and each circle borrows from it.
//
// The *usual order* of circles is most nodes first, then most links, and then by smallest link.
pub type Circles { catalog: Catalog }

// A set of links that are joined through triangles, and their nodes. Neither list is sorted.
pub data Circle {
  strength: Int,  // The highest level at which it's a circle with just these links.
  nodes: [Id],
  links: [Link],
  parent: Size?,  // Where `nested` lists the smallest other circle that has all of these links.
}

// Returns the circles that are left when links in fewer than `level` triangles are removed until
// there are none, in the usual order. They may share nodes, but never a link.
pub fn Circles.at(self, level: Size) -> List<Circle> {
  claim every id: Id {
    result.count(it => it.nodes.has(id)) == @catalog.count_at(level, id)
  }

  @catalog.at(level).map(number => @circle(number))
}

// Returns each circle of any level once, from the lowest strength to the highest, and in the usual
// order within a strength.
pub fn Circles.nested(self) -> List<Circle> { @catalog.nested().map(number => @circle(number)) }

// Returns the circles of a level that have this ID, in the usual order.
pub fn Circles.of_node(self, id: Id, level: Size) -> List<Circle> {
  claim if @at(level) returns whole {
    every it: Circle { result.has(it) == (whole.has(it) and it.nodes.has(id)) }
  }

  @catalog.of_node(id, level).map(number => @circle(number))
}

// Returns each node that's in two or more of a level's circles, with how many. Those in the most
// are first, and then the smaller ID.
pub fn Circles.bridges(self, level: Size) -> List<(Id, Int)> {
  claim if @at(level) returns whole {
    every id: Id, count: Int {
      result.has((id, count)) == (count >= 2 and count == whole.count(it => it.nodes.has(id)))
    }
  }

  @catalog.bridges(level)
}

// Of the circles of any level that have both IDs, returns the one of highest strength, and the
// first in the usual order if several tie. The IDs needn't be linked, and may be the same.
pub fn Circles.tightest_shared(self, a: Id, b: Id) -> Circle? {
  claim if result is some(found) { found.nodes.has(a) and found.nodes.has(b) }
  claim if @nested() returns whole {
    if result is some(found) { whole.has(found) }
  }

  claim if @nested() returns whole {
    every it in whole {
      if it.nodes.has(a) and it.nodes.has(b) {
        result is some(found) and found.strength >= it.strength
      }
    }
  }

  @circle(try @catalog.tightest_shared(a, b))
}

inline fn Circles.circle(self, number: Size) -> Circle {
  entry = @catalog.entries[number]
  Circle {
    strength: entry.strength,
    nodes: @catalog.nodes[entry.nodes.start..][..entry.nodes.size],
    links: @catalog.links[entry.links.start..][..entry.links.size],
    parent: entry.parent,
  }
}
