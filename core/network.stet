// Turns a caller's links into sorted neighbor lists.
import parallel
import ./intersect { Node, each_shared }
import ./rows { Pair, Rows }

pub type Id = Int
pub type Link = (Id, Id)

// With this many links, the number of each node and of each link still fits in 32 bits.
pub const max_links = (1 << 31) - 1

// Nodes are numbered from the best connected down, and by ID among equals. So the numbers don't
// depend on the order of the input, and no row of `earlier` is longer than sqrt(2 * links).
pub type Network {
  pub readonly ids: List<Id>,
  pub readonly by_id: List<Node>,  // All nodes, in the order of their IDs.
  pub readonly neighbors: Rows,

  // Only the neighbors that have smaller numbers. Each link is here once, and its place among the
  // items is its number.
  pub readonly earlier: Rows,
}

pub fn Network.new(links: [Link]) -> Network {
  require links.size <= max_links

  // Nodes can't be put in order until their duplicate links are gone, so they get draft numbers.
  var draft = draft_by_offset(links) else draft_by_lookup(links)
  distinct_links = Rows.of_pairs(draft.ids.size, draft.pairs)
  degrees = distinct_links.degrees()

  var by_id = List.filled_by(degrees.size, node => Node(node))
  by_id.retain(node => degrees[node] > 0)
  by_id.sort_by_int(node => draft.ids[node])

  var by_degree = copy by_id, final = List<Node>.filled(degrees.size, 0)
  by_degree.sort_by_int(node => -Int(degrees[node]))
  for number, node in by_degree { final[node] = Node(number) }

  draft.pairs.clear()
  for row in 0..distinct_links.count() {
    for item in distinct_links.row(row) { draft.pairs.push(at_larger_end(final[row], final[item])) }
  }

  earlier = Rows.of_pairs(by_degree.size, draft.pairs)
  Network {
    ids: by_degree.map(node => draft.ids[node]),
    by_id: by_id.map(node => final[node]),
    neighbors: earlier.mirrored(),
    earlier,
  }
}

// The links apart from self-links, as positions in `ids`. Some of the IDs may have no links.
type Draft { ids: List<Id>, pairs: List<Pair> }

// Numbers each ID by its distance from the least, unless that would leave too many gaps.
fn draft_by_offset(links: [Link]) -> Draft? {
  var least = (try links.first()).0, greatest = least
  for (a, b) in links {
    least = min(least, min(a, b))
    greatest = max(greatest, max(a, b))
  }

  span = try greatest.checked_sub(least)
  if span >= 2 * links.size { return none }

  var pairs = List<Pair>()
  pairs.reserve(links.size)
  for (a, b) in links {
    if a != b { pairs.push(at_larger_end(Node(a - least), Node(b - least))) }
  }

  Draft { ids: List.filled_by(span + 1, offset => least + offset), pairs }
}

const shard_count = 64

fn shard_of(id: Id) -> Size {
  Int((u64.wrap(id) *% 0x9e37_79b9_7f4a_7c15) >> 32) % shard_count
}

// Numbers the IDs by looking them up. They're dealt into shards first, as small Maps stay in the
// cache, and can be filled on all cores.
fn draft_by_lookup(links: [Link]) -> Draft {
  var dealt = List.filled(shard_count, List<Id>())
  for (a, b) in links {
    dealt[shard_of(a)].push(a)
    dealt[shard_of(b)].push(b)
  }

  var shards = parallel.map(dealt, ids => Shard(ids)), ids = List<Id>()
  for edit shard in shards {
    shard.first_number = Node(ids.size)
    ids.extend(shard.distinct_ids)
  }

  var pairs = List<Pair>()
  pairs.reserve(links.size)
  for (a, b) in links {
    first = shards[shard_of(a)].next_number()
    second = shards[shard_of(b)].next_number()
    if a != b { pairs.push(at_larger_end(first, second)) }
  }

  Draft { ids, pairs }
}

// `positions` says where each ID that was dealt to the shard is among its distinct ones.
type Shard { distinct_ids: List<Id>, positions: List<u32>, first_number: Node = 0, used: Size = 0 }

fn Shard.new(ids: [Id]) -> Shard {
  var seen = Map<Id, u32>()
  positions = ids.map(id => seen.get_or_insert(id, u32(seen.size)))
  Shard { distinct_ids: seen.keys(), positions }
}

// Returns the numbers of the shard's IDs, in the order that they were dealt.
inline fn Shard.next_number(edit self) -> Node {
  @positions.prefetch(@used + 32)
  @used += 1
  @first_number + @positions[@used - 1]
}

fn at_larger_end(a: Node, b: Node) -> Pair { Pair { row: max(a, b), item: min(a, b) } }

pub fn Network.node(self, id: Id) -> Node? {
  node = try @by_id.get(@by_id.partition_point(each => @ids[each] < id))
  if @ids[node] == id { node } else { none }
}

// Returns the number of the link between two IDs.
pub fn Network.link_number(self, a: Id, b: Id) -> Size? {
  pair = at_larger_end(try @node(a), try @node(b))
  @earlier.find(pair.row, pair.item)
}

// Returns two nodes as callers see a link, with the smaller ID first.
pub fn Network.link(self, a: Node, b: Node) -> Link {
  (min(@ids[a], @ids[b]), max(@ids[a], @ids[b]))
}

// Returns every link, in the order of their numbers.
pub fn Network.links(self) -> List<Link> {
  var links = List<Link>()
  links.reserve(@earlier.item_count())
  for node in 0..@ids.size {
    for neighbor in @earlier.row(node) { links.push(@link(Node(node), neighbor)) }
  }

  links
}

// Returns the neighbors that two nodes share, in the order of their numbers.
pub simd fn Network.mutual(self, a: Node, b: Node) -> List<Node> {
  var shared = List<Node>()
  ours = @neighbors.run(a)
  each_shared(ours, @neighbors.run(b), (at, _) => {
    shared.push(ours.padded[at])
    true
  })

  shared
}
