// Finds the nested communities, by putting the peeled links back from the strongest down.
import ./grouping { Pair }
import ./intersect { Node }
import ./network { Id, Link, Network }

pub data Span { start: Size = 0, size: Size = 0 }

// A connected piece of the links that have at least `strength`, of which some have just that.
pub data Group { strength: u32, parent: Size? = none, nodes: Span = Span {}, links: Span = Span {} }

// A group's spans lie inside its parent's, so each node and link is stored once however deep the
// nesting goes. The groups are in ascending order of strength.
pub data Nesting { groups: List<Group>, nodes: List<Id>, links: List<Link> }

pub fn nest(network: Network, strengths: [u32]) -> Nesting {
  var ends = List<Pair>(), order = List.filled_by(strengths.size, link => u32(link))
  for node in 0..network.ids.size {
    for item in network.earlier(node) { ends.push(Pair { row: Node(node), item }) }
  }

  order.sort_by_int(link => strengths[link])
  var forest = Forest(network.ids.size, ends.size)
  for level in reverse order.chunks_by(link => strengths[link]) {
    forest.add_level(strengths[level[0]], level, ends)
  }

  (node_spans, nodes) = lay_out(forest.parents, forest.node_homes, network.ids)
  (link_spans, links) = lay_out(forest.parents, forest.link_homes, network.links())
  last = forest.parents.size - 1
  groups = List.filled_by(last + 1, at => Group {
    strength: forest.strengths[last - at],
    parent: forest.parents[last - at].map(parent => Size(last - parent)),
    nodes: node_spans[last - at],
    links: link_spans[last - at],
  })

  Nesting { groups, nodes, links }
}

// Groups are numbered as they're found, so a parent's number is larger than its children's.
type GroupNumber = u32

const no_group: GroupNumber = 0xffff_ffff

type Forest {
  strengths: List<u32> = [],
  parents: List<GroupNumber?> = [],

  // The tightest group that each node and link is in.
  node_homes: List<GroupNumber>,
  link_homes: List<GroupNumber>,

  // The connected pieces so far, as a union-find, and the loosest group of each piece's leader.
  leaders: List<Node>,
  outermost: List<GroupNumber>,
}

fn Forest.new(node_count: Size, link_count: Size) -> Forest {
  Forest {
    node_homes: List.filled(node_count, no_group),
    link_homes: List.filled(link_count, no_group),
    leaders: List.filled_by(node_count, node => Node(node)),
    outermost: List.filled(node_count, no_group),
  }
}

// Puts back all the links of one strength. Each piece that gains a link becomes a new group.
fn Forest.add_level(edit self, strength: u32, links: [u32], ends: [Pair]) {
  var absorbed = List<(GroupNumber, Node)>()
  for link in links {
    (a, b) = (@leader(ends[link].row), @leader(ends[link].item))
    for leader in [a, b] {
      group = replace(edit @outermost[leader], no_group)
      if group != no_group { absorbed.push((group, leader)) }
    }

    @leaders[max(a, b)] = min(a, b)
  }

  for link in links {
    leader = @leader(ends[link].item)
    if @outermost[leader] == no_group {
      @outermost[leader] = GroupNumber(@parents.size)
      @strengths.push(strength)
      @parents.push(none)
    }

    group = @outermost[leader]
    @link_homes[link] = group
    for node in [ends[link].row, ends[link].item] {
      @node_homes[node] = min(@node_homes[node], group)
    }
  }

  for (group, member) in absorbed {
    leader = @leader(member)
    @parents[group] = @outermost[leader]
  }
}

// Finds the leader of a node's piece, and halves the path to it.
inline fn Forest.leader(edit self, node: Node) -> Node {
  var at = node
  while @leaders[at] != at {
    @leaders[at] = @leaders[@leaders[at]]
    at = @leaders[at]
  }

  at
}

// Arranges items so that those in a group, or in any group inside it, are together. `homes` has
// each item's tightest group. Returns each group's span, and the items.
fn lay_out<T: Plain>(
  parents: [GroupNumber?],
  homes: [GroupNumber],
  items: [T],
) -> (List<Span>, List<T>) {
  var spans = List.filled(parents.size, Span {})
  for home in homes { spans[home].size += 1 }
  for group, parent in parents {
    if parent is some(outer) { spans[outer].size += spans[group].size }
  }

  // A group's span begins with its children's, and `next` ends up where its own items go.
  var next = List<Size>.filled(parents.size, 0), next_outermost: Size = 0
  for group, parent in reverse parents {
    size = spans[group].size
    start = if parent is some(outer) {
      replace(edit next[outer], next[outer] + size)
    } else {
      replace(edit next_outermost, next_outermost + size)
    }

    spans[group].start = start
    next[group] = start
  }

  var arranged = copy items
  for at, home in homes {
    arranged[next[home]] = items[at]
    next[home] += 1
  }

  (spans, arranged)
}
