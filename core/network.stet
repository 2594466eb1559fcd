// Turns a caller's links into sorted neighbor lists.
import ./intersect { Node, each_shared }
import ./rows { Pair, Rows }

pub type Id = Int
pub type Link = (Id, Id)

// With this many links, the number of each node and of each link still fits in 32 bits.
pub const max_links = (1 << 31) - 1

// Nodes are numbered from the best connected down, and by ID among equals. So the numbers don't
// depend on the order of the input, and no row of `earlier` is longer than sqrt(2 * links).
pub type Network {
  pub readonly ids: List<Id>,
  pub readonly by_id: List<Node>,  // All nodes, in the order of their IDs.
  pub readonly neighbors: Rows,

  // Only the neighbors that have smaller numbers. Each link is here once, and its place among the
  // items is its number.
  pub readonly earlier: Rows,
}

pub fn Network.new(links: [Link]) -> Network {
  require links.size <= max_links

  // Nodes can't be put in order until their duplicate links are gone, so they get draft numbers.
  var draft = draft_by_offset(links) else draft_by_lookup(links)
  distinct_links = Rows.of_pairs(draft.ids.size, draft.pairs)
  degrees = distinct_links.degrees()

  var by_id = List.filled_by(degrees.size, node => Node(node))
  by_id.retain(node => degrees[node] > 0)
  by_id.sort_by_int(node => draft.ids[node])

  var by_degree = copy by_id, final = List<Node>.filled(degrees.size, 0)
  by_degree.sort_by_int(node => -Int(degrees[node]))
  for number, node in by_degree { final[node] = Node(number) }

  draft.pairs.clear()
  for row in 0..distinct_links.count() {
    for item in distinct_links.row(row) { draft.pairs.push(at_larger_end(final[row], final[item])) }
  }

  earlier = Rows.of_pairs(by_degree.size, draft.pairs)
  Network {
    ids: by_degree.map(node => draft.ids[node]),
    by_id: by_id.map(node => final[node]),
    neighbors: earlier.mirrored(),
    earlier,
  }
}

// The links apart from self-links, as positions in `ids`. Some of the IDs may have no links.
type Draft { ids: List<Id>, pairs: List<Pair> }

// Numbers each ID by its distance from the least, unless that would leave too many gaps.
fn draft_by_offset(links: [Link]) -> Draft? {
  var least = (try links.first()).0, greatest = least
  for (a, b) in links {
    least = min(least, min(a, b))
    greatest = max(greatest, max(a, b))
  }

  span = try greatest.checked_sub(least)
  if span >= 2 * links.size { return none }

  var pairs = List<Pair>()
  pairs.reserve(links.size)
  for (a, b) in links {
    if a != b { pairs.push(at_larger_end(Node(a - least), Node(b - least))) }
  }

  Draft { ids: List.filled_by(span + 1, offset => least + offset), pairs }
}

// Numbers the IDs in the order that they're met.
fn draft_by_lookup(links: [Link]) -> Draft {
  var numbers = Map<Id, Node>(), pairs = List<Pair>()
  pairs.reserve(links.size)
  for (a, b) in links {
    if a == b { continue }
    first = numbers.get_or_insert(a, Node(numbers.size))
    second = numbers.get_or_insert(b, Node(numbers.size))
    pairs.push(at_larger_end(first, second))
  }

  Draft { ids: numbers.keys(), pairs }
}

fn at_larger_end(a: Node, b: Node) -> Pair { Pair { row: max(a, b), item: min(a, b) } }

pub fn Network.node(self, id: Id) -> Node? {
  node = try @by_id.get(@by_id.partition_point(each => @ids[each] < id))
  if @ids[node] == id { node } else { none }
}

// Returns the number of the link between two IDs.
pub fn Network.link_number(self, a: Id, b: Id) -> Size? {
  pair = at_larger_end(try @node(a), try @node(b))
  @earlier.find(pair.row, pair.item)
}

// Returns two nodes as callers see a link, with the smaller ID first.
pub fn Network.link(self, a: Node, b: Node) -> Link {
  (min(@ids[a], @ids[b]), max(@ids[a], @ids[b]))
}

// Returns every link, in the order of their numbers.
pub fn Network.links(self) -> List<Link> {
  var links = List<Link>()
  links.reserve(@earlier.item_count())
  for node in 0..@ids.size {
    for neighbor in @earlier.row(node) { links.push(@link(Node(node), neighbor)) }
  }

  links
}

// Returns the neighbors that two nodes share, in the order of their numbers.
pub simd fn Network.mutual(self, a: Node, b: Node) -> List<Node> {
  var shared = List<Node>()
  ours = @neighbors.run(a)
  each_shared(ours, @neighbors.run(b), (at, _) => {
    shared.push(ours.padded[at])
    true
  })

  shared
}
