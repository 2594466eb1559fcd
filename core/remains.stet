// The neighbor lists of the links that haven't been peeled, with each link's number. Links that are
// gone stay in them until the next sweep.
import parallel
import ./intersect { Node, Run, block_size }
import ./ledger { LinkNumber }
import ./network { Network }
import ./rows
import ./stages { Stages }

// A node's row is its neighbors and then their links, at `2 * start` in `items`. The links are in
// ascending order too.
pub type Remains {
  items: List<u32>,
  spans: List<Span>,
  node_near: List<Node>,  // The later end of every `links_per_hint`th link.

  // Part k is the rows of parts[k]..parts[k + 1], and has its own stretch of `items`.
  parts: List<Size>,
  bounds: List<Size>,
}

// `first_link` is here because it's read together with the rest.
type Span { start: u32, size: u32, first_link: LinkNumber }

const links_per_hint = 32
const part_count = 32
const least_part_size = 1 << 12

pub data Row { neighbors: Run, links: [LinkNumber] }

// `later_links` is what `Network.later_links` returns.
pub fn Remains.new(network: Network, later_links: [LinkNumber], stages: Stages) -> Remains {
  starts = network.neighbors.starts
  parts = rows.batches(starts, max(network.neighbors.item_count() / part_count, least_part_size))
  var remains = Remains {
    items: List.filled(2 * network.neighbors.item_count() + block_size, 0),
    spans: parallel.map(network.first_links, first_link => Span { start: 0, size: 0, first_link }),
    node_near: nodes_near(network.first_links),
    bounds: parts.map(node => 2 * Int(starts[node])),
    parts,
  }

  sizes = parallel.map_parts(edit remains.items, remains.bounds, (k, edit items) => {
    var writer = Writer {}
    for node in parts[k]..parts[k + 1] {
      (neighbors, earlier_count) = (network.neighbors.row(node), network.earlier(node).size)
      writer.begin_row(neighbors.size)
      for at in 0..earlier_count {
        writer.keep(neighbors[at], LinkNumber(network.first_links[node] + at), stages)
      }

      links = later_links[network.later_start(node)..]
      for at, neighbor in neighbors[earlier_count..] {
        if links.get(at + 24) is some(soon) { stages.prefetch(soon) }
        writer.keep(neighbor, links[at], stages)
      }

      writer.end_row(edit items)
    }

    take writer.sizes
  })

  remains.resize(sizes)
  remains
}

fn nodes_near(first_links: [LinkNumber]) -> List<Node> {
  var nodes = List<Node>(), node: Size = 0
  for link in 0..first_links[first_links.size - 1] by links_per_hint {
    while first_links[node + 1] <= link { node += 1 }
    nodes.push(Node(node))
  }

  nodes
}

// Takes the links that are gone out of the lists.
pub fn Remains.sweep(edit self, stages: Stages) {
  (spans, parts, bounds) = (@spans[..], @parts[..], @bounds[..])
  sizes = parallel.map_parts(edit @items, bounds, (k, edit items) => {
    var writer = Writer {}, from: Size = 0
    for span in spans[parts[k]..parts[k + 1]] {
      size = Int(span.size)
      writer.begin_row(size)
      for at in from..from + size { writer.keep(items[at], items[at + size], stages) }
      writer.end_row(edit items)
      from += 2 * size
    }

    take writer.sizes
  })

  @resize(sizes)
}

// Sets the spans, from the sizes of each part's rows.
fn Remains.resize(edit self, sizes: [List<u32>]) {
  bounds = @bounds[..]
  parallel.parts(edit @spans, @parts, (k, edit spans) => {
    var start = u32(bounds[k] / 2)
    for at, size in sizes[k] {
      spans[at].start = start
      spans[at].size = size
      start += size
    }
  })

  // The least-connected nodes are the first to go, and later sweeps needn't look at them.
  while sizes.size > 0 and @parts.size > 1 and sizes[@parts.size - 2].all(size => size == 0) {
    @parts.pop()
    @bounds.pop()
  }
}

// Writes rows one after another.
type Writer {
  sizes: List<u32> = [],
  written: Size = 0,
  neighbors: List<Node> = [],
  links: List<LinkNumber> = [],
  kept: Size = 0,
}

inline fn Writer.begin_row(edit self, most: Size) {
  @kept = 0
  if @links.size >= most { return }
  @neighbors.grow_to(most, 0)
  @links.grow_to(most, 0)
}

inline fn Writer.keep(edit self, neighbor: Node, link: LinkNumber, stages: Stages) {
  @neighbors[@kept] = neighbor
  @links[@kept] = link
  @kept += Int(not stages.is_gone(link))
}

inline fn Writer.end_row(edit self, edit items: [u32]) {
  @sizes.push(u32(@kept))
  if @kept == 0 { return }
  items[@written..][..@kept].copy_from(@neighbors[..@kept])
  items[@written + @kept..][..@kept].copy_from(@links[..@kept])
  @written += 2 * @kept
}

pub inline fn Remains.row(self, node: Node) -> Row {
  span = @spans[node]
  items = @items[2 * Int(span.start)..]
  Row { neighbors: Run { padded: items, size: span.size }, links: items[span.size..][..span.size] }
}

// Returns the end of each link that has the greater number.
pub fn Remains.later_ends(self, links: [LinkNumber]) -> List<Node> {
  for link in links { @node_near.prefetch(link / links_per_hint) }
  var ends = links.map(link => @node_near[link / links_per_hint])
  for at, link in links {
    if ends.get(at + 12) is some(soon) {
      @spans.prefetch(soon)
      @spans.prefetch(Int(soon) + 4)
    }

    var node = Int(ends[at])
    while @spans[node + 1].first_link <= link { node += 1 }
    ends[at] = Node(node)
  }

  ends
}

// Returns the node that one of a node's links leads to.
pub inline fn Remains.other_end(self, node: Node, link: LinkNumber) -> Node {
  row = @row(node)
  row.neighbors.padded[row.links.partition_point(each => each < link)]
}

pub inline fn Remains.prefetch_span(self, node: Node) { @spans.prefetch(node) }

pub inline fn Remains.prefetch_row(self, node: Node) {
  span = @spans[node]
  rows.prefetch_span(@items, 2 * Int(span.start), min(2 * Int(span.size), 512))
}
