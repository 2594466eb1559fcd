// The neighbor lists of the links that haven't been peeled, with each link's label. Links that are
// gone stay in them until the next sweep.
import parallel
import ./blocks { block_size }
import ./matrix
import ./hubs { HubLinks }
import ./intersect { Node, Run }
import ./labels { Label, Labels }
import ./network { Network }
import ./rows
import ./stages

// A node's row is its neighbors and then their links' labels, at `2 * start` in `items`.
pub type Remains {
  pub readonly labels: Labels,
  pub readonly hubs: HubLinks,  // These keep the links that are gone.
  items: List<u32>,
  spans: List<Span>,
  node_near: List<Node>,  // The later end of every `links_per_hint`th link.

  // Part k is the rows of parts[k]..parts[k + 1], and has its own stretch of `items`.
  parts: List<Size>,
  bounds: List<Int>,

  pub readonly node_count: Size = 0,  // How many of the rows aren't empty.
} where parts.size > 0, bounds.size == parts.size, spans.size <= 1 << 32

// `first_link` is here because it's read together with the rest.
type Span { start: u32, size: u32, first_link: u32 }

const links_per_hint = 32

// Most of the neighbors that a long row shares with another are among its first this many.
pub const front_size = 96

const part_count = 32
const least_part_size = 1 << 12

// The labels are followed by padding too.
pub data Row { neighbors: Run, labels: [Label] } where neighbors.size + block_size <= labels.size

pub inline fn Row.after(self, count: Size) -> Row {
  Row { neighbors: @neighbors.after(count), labels: @labels[count..] }
}

// Lists the links whose stages aren't gone.
pub fn Remains.new(network: Network, labels: Labels, stage_words: [u32]) -> Remains {
  var later_labels = network.later_links()
  later_labels.parallel_chunks(1 << 16, (_, edit links) => {
    for edit link in links { link = labels.of_link(link) }
  })

  (starts, item_count) = (network.neighbors.starts[..], network.neighbors.item_count())
  parts = rows.batches(starts, max(item_count / part_count, least_part_size))
  bounds = parts.map(node => 2 * Int(starts[node]))
  var items = List<u32>.filled(2 * item_count + block_size, 0)
  sizes = parallel.map_parts(edit items, bounds, (k, edit own) => {
    var writer = Writer {}
    for node in parts[k]..parts[k + 1] {
      (neighbors, earlier_count) = (network.neighbors.row(node), network.earlier(node).size)
      writer.begin_row(neighbors.size)
      for at in 0..earlier_count {
        writer.keep(neighbors[at], labels.of_link(u32(network.first_links[node] + at)), stage_words)
      }

      later = later_labels[network.later_start(node)..]
      for at, neighbor in neighbors[earlier_count..] {
        if later.get(at + 24) is some(soon) { stage_words.prefetch(soon / stages.links_per_word) }
        writer.keep(neighbor, later[at], stage_words)
      }

      writer.end_row(edit own)
    }

    take writer.sizes
  })

  var remains = Remains {
    labels,
    hubs: HubLinks(network.neighbors, network.first_links, later_labels),
    items,
    spans: parallel.map(network.first_links, first_link => Span { start: 0, size: 0, first_link }),
    node_near: nodes_near(network.first_links),
    parts,
    bounds,
  }

  remains.resize(sizes)
  remains
}

fn nodes_near(first_links: [u32]) -> List<Node> {
  require 0 < first_links.size <= 1 << 32

  var nodes = List<Node>(), node: Size = 0
  for link in 0..first_links[first_links.size - 1] by links_per_hint {
    while first_links[node + 1] <= link { node += 1 }
    nodes.push(Node(node))
  }

  nodes
}

// Takes the links that are gone out of the lists.
pub fn Remains.sweep(edit self, stage_words: [u32]) {
  (spans, parts, bounds) = (@spans[..], @parts[..], @bounds[..])
  sizes = parallel.map_parts(edit @items, bounds, (k, edit items) => {
    var writer = Writer {}, from: Size = 0
    for span in spans[parts[k]..parts[k + 1]] {
      size = Int(span.size)
      writer.begin_row(size)
      for at in from..from + size { writer.keep(items[at], items[at + size], stage_words) }
      writer.end_row(edit items)
      from += 2 * size
    }

    take writer.sizes
  })

  @resize(sizes)
}

// No node from this one on has any links.
pub fn Remains.row_count(self) -> Size { @parts[@parts.size - 1] }

// Says, for each row, whether all of its links pass a test.
pub inline fn Remains.nodes_with_only(self, passes: pure fn(Label) -> Bool) -> List<Bool> {
  parallel.filled_by(@row_count(), node => {
    row = @row(Node(node))
    row.labels[..row.neighbors.size].all(label => passes(label))
  })
}

// Visits each listed link whose ends are both chosen.
pub inline fn Remains.each_link_among(self, chosen: [Bool], visit: fn(Label)) {
  for node, is_chosen in chosen {
    if not is_chosen { continue }
    row = @row(Node(node))
    for at, neighbor in row.neighbors.padded[..row.neighbors.size] {
      if neighbor > node { break }
      if chosen[neighbor] { visit(row.labels[at]) }
    }
  }
}

// Sets the spans, from the sizes of each part's rows.
fn Remains.resize(edit self, sizes: [List<u32>]) {
  bounds = @bounds[..]
  parallel.parts(edit @spans, @parts, (k, edit spans) => {
    var start = u32(bounds[k] / 2)
    for at, size in sizes[k] {
      spans[at].start = start
      spans[at].size = size
      start += size
    }
  })

  @node_count = sizes.sum(part => part.count(size => size > 0))

  // The least-connected nodes are the first to go, and later sweeps needn't look at them.
  while sizes.size > 0 and @parts.size > 1 and sizes[@parts.size - 2].all(size => size == 0) {
    @parts.pop()
    @bounds.pop()
  }
}

// Writes rows one after another.
type Writer {
  sizes: List<u32> = [],
  written: Size = 0,
  neighbors: List<Node> = [],
  links: List<Label> = [],
  kept: Size = 0,
} where neighbors.size == links.size, kept <= links.size

inline fn Writer.begin_row(edit self, most: Size) {
  @kept = 0
  if @links.size >= most { return }
  @neighbors.grow_to(most, 0)
  @links.grow_to(most, 0)
}

inline fn Writer.keep(edit self, neighbor: Node, link: Label, stage_words: [u32]) {
  @neighbors[@kept] = neighbor
  @links[@kept] = link
  @kept += Int(not stages.is_gone(stage_words, link))
}

inline fn Writer.end_row(edit self, edit items: [u32]) {
  @sizes.push(u32(@kept))
  if @kept == 0 { return }
  items[@written..][..@kept].copy_from(@neighbors[..@kept])
  items[@written + @kept..][..@kept].copy_from(@links[..@kept])
  @written += 2 * @kept
}

pub inline fn Remains.row(self, node: Node) -> Row {
  span = @spans[node]
  items = @items[2 * Int(span.start)..]
  Row { neighbors: Run { padded: items, size: span.size }, labels: items[span.size..] }
}

// Returns the end of each link that has the greater number.
pub fn Remains.later_ends(self, labels: [Label]) -> List<Node> {
  claim result.size == labels.size

  links = labels.map(label => @labels.link(label))
  for link in links { @node_near.prefetch(link / links_per_hint) }
  var ends = links.map(link => @node_near[link / links_per_hint])
  for at, link in links {
    if ends.get(at + 12) is some(soon) {
      @spans.prefetch(soon)
      @spans.prefetch(Int(soon) + 4)
    }

    var node = Int(ends[at])
    while @spans[node + 1].first_link <= link { node += 1 }
    ends[at] = Node(node)
  }

  ends
}

// Returns the node that one of a node's links leads to.
pub inline fn Remains.other_end(self, node: Node, link: Label) -> Node {
  row = @row(node)
  var at: Size = 0
  loop {
    block = blocks.load(row.labels, at)
    lanes = blocks.lanes_where(k => block[k] == link)
    if lanes != 0 { return row.neighbors.padded[at + lanes.trailing_zeros()] }
    at += block_size
  }
}

pub inline fn Remains.prefetch_span(self, node: Node) { @spans.prefetch(node) }

pub inline fn Remains.prefetch_row(self, node: Node) {
  span = @spans[node]
  rows.prefetch_span(@items, 2 * Int(span.start), min(2 * Int(span.size), 512))
}

pub inline fn Remains.prefetch_row_start(self, node: Node) {
  span = @spans[node]
  @items.prefetch(2 * Int(span.start))
  @items.prefetch(2 * Int(span.start) + span.size / 2)
}

pub inline fn Remains.prefetch_earlier_end(self, node: Node, later_end: Node) {
  if @is_for_bits(node, later_end) {
    @hubs.prefetch(node, @row(later_end).neighbors.padded[..@spans[later_end].size])
  } else if @spans[node].size <= front_size {
    @prefetch_row(node)
  } else {
    span = @spans[node]
    rows.prefetch_span(@items, 2 * Int(span.start), min(Int(span.size), 512))
    rows.prefetch_span(@items, 2 * Int(span.start) + span.size, front_size)
  }
}

// Says whether to look a row up in a hub's bits, and not merge it with the hub's row.
pub inline fn Remains.is_for_bits(self, hub: Node, node: Node) -> Bool {
  hub < @hubs.count() and (@hubs.covers(hub, node) or @spans[hub].size / 8 > @spans[node].size)
}

// Returns the links that are listed, with the nodes that have any numbered from 0.
pub fn Remains.for_endgame(self, link_count: Size) -> List<matrix.Link> {
  var numbers = List<u16>.filled(@row_count(), 0)
  var count: u16 = 0
  var links = List<matrix.Link>()
  links.reserve(link_count)
  for node in 0..numbers.size {
    row = @row(Node(node))
    if row.neighbors.size == 0 { continue }
    for at, neighbor in row.neighbors.padded[..row.neighbors.size] {
      if neighbor > node { break }
      links.push(matrix.Link { later: count, earlier: numbers[neighbor], label: row.labels[at] })
    }

    numbers[node] = count
    count += 1
  }

  links
}
