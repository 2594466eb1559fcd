// Finds the nested communities, by putting the peeled links back from the strongest down.
import parallel
import ./grouping { Pair }
import ./intersect { Node }
import ./levels { Batch, Levels }
import ./network { Network }
import ./rules { Id, Link }
import ./rows

pub data Span { start: Size = 0, size: Size = 0 }

// A connected piece of the links that have at least `strength`, of which some have just that.
pub data Group { strength: u32, parent: Size? = none, nodes: Span = Span {}, links: Span = Span {} }

// A group's spans lie inside its parent's, so each node and link is stored once however deep the
// nesting goes. The groups are in ascending order of strength.
pub data Nesting { groups: List<Group>, nodes: List<Id>, links: List<Link> }
  where groups.all(
    it => it.nodes.start + it.nodes.size <= nodes.size
      and it.links.start + it.links.size <= links.size
  ),
    groups.all(it => (it.parent else -1) < groups.size),
    groups.is_sorted_by(it => it.strength)

pub fn nest(network: Network, take strengths: List<u32>, batch_size: Size = 1 << 15) -> Nesting {
  levels = Levels(network, strengths, batch_size)
  strengths = []

  var forest = Forest(network.ids.size)
  for strength in reverse 0..levels.strength_limit() {
    forest.add_level(u32(strength), levels.pieces(strength), batch_size)
  }

  (node_spans, nodes) = lay_out(forest.parents, forest.node_homes, network.ids)
  (link_spans, links) = lay_out_links(network, levels, forest)
  last = forest.parents.size - 1
  groups = parallel.filled_by(last + 1, at => Group {
    strength: forest.strengths[last - at],
    parent: forest.parents[last - at].map(parent => Size(last - parent)),
    nodes: node_spans[last - at],
    links: link_spans[last - at],
  })

  Nesting { groups, nodes, links }
}

// Groups are numbered as they're found, so a parent's number is larger than its children's.
pub type GroupNumber = u32

pub const no_group: GroupNumber = 0xffff_ffff

pub type Forest {
  pub readonly strengths: List<u32> = [],
  pub readonly parents: List<GroupNumber?> = [],

  pub readonly node_homes: List<GroupNumber>,  // The tightest group that each node is in.

  // The connected pieces so far, as a union-find, and the loosest group of each piece's leader.
  leaders: List<Node>,
  outermost: List<GroupNumber>,
}
  where strengths.size == parents.size,
    node_homes.size == leaders.size,
    outermost.size == leaders.size,
    every node in 0..leaders.size { leaders[node] <= node }

pub fn Forest.new(node_count: Size) -> Forest {
  require node_count < 1 << 32

  Forest {
    node_homes: List.filled(node_count, no_group),
    leaders: List.filled_by(node_count, node => Node(node)),
    outermost: List.filled(node_count, no_group),
  }
}

// Puts back all the links of one strength. Each piece that gains a link becomes a new group.
//
// Most links change nothing. So they're taken in waves, and all cores pick out the few that may.
pub fn Forest.add_level(edit self, strength: u32, pieces: [[Pair]], batch_size: Size) {
  var absorbed = List<(GroupNumber, Node)>(), added = List<Pair>(), done: Size = 0
  while done < pieces.size {
    wave = first_wave(pieces[done..], batch_size * min(1 + done / 4, 8))
    for links in parallel.map(wave, piece => @links_that_matter(piece)) {
      for at, link in links {
        if links.get(at + 16) is some(soon) { @leaders.prefetch(soon.item) }
        @join(link, edit absorbed)
      }

      added.extend(links)
    }

    done += wave.size
  }

  for at, link in added {
    if added.get(at + 16) is some(soon) { @node_homes.prefetch(soon.item) }
    leader = @leader(link.row)
    if @outermost[leader] == no_group {
      @outermost[leader] = GroupNumber(@parents.size)
      @strengths.push(strength)
      @parents.push(none)
    }

    for node in [link.row, link.item] {
      @node_homes[node] = min(@node_homes[node], @outermost[leader])
    }
  }

  for (group, member) in absorbed {
    leader = @leader(member)
    @parents[group] = @outermost[leader]
  }
}

// Returns as many of the first pieces as it takes to have `size` links.
fn first_wave(pieces: [[Pair]], size: Size) -> [[Pair]] {
  claim pieces.is_empty() or 0 < result.size <= pieces.size

  var total = 0
  for at, piece in pieces {
    total += piece.size
    if total >= size { return pieces[..at + 1] }
  }

  pieces
}

// Leaves out links inside a piece that has already gained one at this level, and links that join
// the same two pieces as the one before.
fn Forest.links_that_matter(self, links: [Pair]) -> List<Pair> {
  var kept = List<Pair>(), previous: (Node, Node)? = none
  for at, link in links {
    if links.get(at + 24) is some(soon) { @leaders.prefetch(soon.item) }

    // Two steps nearly always reach the leader, and the link is kept if they don't.
    (a, b) = (@leaders[@leaders[link.row]], @leaders[@leaders[link.item]])
    if a == b and @leaders[a] == a and @outermost[a] == no_group { continue }
    if previous == (a, b) { continue }
    previous = (a, b)
    kept.push(link)
  }

  kept
}

// Joins the pieces at a link's ends, and notes the groups that they were.
inline fn Forest.join(edit self, link: Pair, edit absorbed: List<(GroupNumber, Node)>) {
  (a, b) = (@leader(link.row), @leader(link.item))
  for leader in [a, b] {
    group = replace(edit @outermost[leader], no_group)
    if group != no_group { absorbed.push((group, leader)) }
  }

  @leaders[max(a, b)] = min(a, b)
}

// Finds the leader of a node's piece, and halves the path to it.
inline fn Forest.leader(edit self, node: Node) -> Node {
  var at = node
  while @leaders[at] != at {
    decreases at

    @leaders[at] = @leaders[@leaders[at]]
    at = @leaders[at]
  }

  at
}

// Some links that are together in `Levels.ends`, and have the same tightest group.
type Stretch { home: GroupNumber, start: u32, size: u32 }

// Arranges the links as `lay_out` would, but a stretch at a time.
fn lay_out_links(network: Network, levels: Levels, forest: Forest) -> (List<Span>, List<Link>) {
  claim result.0.size == forest.parents.size

  found = parallel.map(levels.batches, batch => forest.stretches(levels.ends, batch)).flatten()
  (spans, stretches) = lay_out(forest.parents, found.map(stretch => stretch.home), found)

  var starts = List<u32>.filled(stretches.size + 1, 0)
  for at, stretch in stretches { starts[at + 1] = starts[at] + stretch.size }

  var links = List<Link>.filled(levels.ends.size, (0, 0))
  rows.each_row(starts, edit links, (number, edit own) => {
    if stretches.get(number + 8) is some(soon) { levels.ends.prefetch(soon.start) }
    ends = levels.ends[stretches[number].start..]
    for at, edit link in own {
      if ends.get(at + 24) is some(soon) { network.ids.prefetch(soon.item) }
      link = network.link(ends[at].row, ends[at].item)
    }
  })

  link_spans = spans.map(span => Span {
    start: starts[span.start],
    size: starts[span.start + span.size] - starts[span.start],
  })

  (link_spans, links)
}

// Returns the next group out, which the caller knows there is.
inline fn Forest.parent_of(self, group: GroupNumber) -> GroupNumber {
  require @parents.get(group) is some(some(parent)) and parent > group

  @parents[group] else never
}

// A link's tightest group is the one of its strength that either of its ends is in.
fn Forest.stretches(self, ends: [Pair], batch: Batch) -> List<Stretch> {
  var stretches = List<Stretch>(), groups = copy @node_homes[batch.first_node..batch.end_node]
  for strength in reverse 0..batch.strength_limit() {
    var home = no_group, start = batch.starts[strength]
    for at in start..batch.starts[strength + 1] {
      edit group = groups[ends[at].row - batch.first_node]
      while @strengths[group] > strength {
        decreases no_group - group

        group = @parent_of(group)
      }

      if group == home { continue }
      if at > start {
        stretches.push(Stretch { home, start, size: u32(at - start) })
      }

      (home, start) = (group, u32(at))
    }

    end = batch.starts[strength + 1]
    if end > start { stretches.push(Stretch { home, start, size: end - start }) }
  }

  stretches
}

// Arranges items so that those in a group, or in any group inside it, are together. `homes` has
// each item's tightest group. Returns each group's span, and the items.
pub fn lay_out<T: Plain>(
  parents: [GroupNumber?],
  homes: [GroupNumber],
  items: [T],
) -> (List<Span>, List<T>) {
  require homes.size == items.size

  claim result.0.size == parents.size

  var spans = List.filled(parents.size, Span {})
  for home in homes { spans[home].size += 1 }
  for group, parent in parents {
    if parent is some(outer) { spans[outer].size += spans[group].size }
  }

  // A group's span begins with its children's, and `next` ends up where its own items go.
  var next = List<Size>.filled(parents.size, 0), next_outermost: Size = 0
  for group, parent in reverse parents {
    size = spans[group].size
    start = if parent is some(outer) {
      replace(edit next[outer], next[outer] + size)
    } else {
      replace(edit next_outermost, next_outermost + size)
    }

    spans[group].start = start
    next[group] = start
  }

  var arranged = copy items
  for at, home in homes {
    arranged[next[home]] = items[at]
    next[home] += 1
  }

  (spans, arranged)
}
