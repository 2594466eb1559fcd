// Finds the circles of every level, with their links and their nodes.
//
// Circles are nested as communities are, but their members are links, which joins hold together.
import parallel
import ./catalog { Catalog, Entry }
import ./forests { Forest, GroupNumber, Lineage, Span, lay_out, no_group }
import ./grouping { Grouped, Pair }
import ./intersect { Node }
import ./joining { Join, Joins }
import ./levels { Ends }
import ./network { Network }
import ./rules { Link }

const joins_per_wave = 1 << 15

pub fn find_circles(network: Network, take strengths: List<u32>) -> Catalog {
  joins = joining.find_joins(network, strengths)
  strengths = []

  forest = nest_links(network.link_count(), take joins)
  homed = homed_links(network, forest.homes)
  lineage = forest.into_lineage()
  (spans, arranged) = lay_out(lineage.parents, homed.map(link => link.home), homed)

  links = parallel.map(arranged, link => network.link(link.ends.later, link.ends.earlier))
  smallest_links = smallest_of_each(lineage, spans, arranged, links)
  circle_nodes = nodes_of_each(lineage, spans, arranged, network.ids.size)
  var entries = parallel.filled_by(spans.size, group => Entry {
    strength: lineage.strengths[group],
    lowest_level: if lineage.parents[group] is some(parent) {
      lineage.strengths[parent] + 1
    } else {
      0
    },
    parent: none,
    nodes: Span { size: circle_nodes.row(GroupNumber(group)).size },
    links: spans[group],
    smallest_link: smallest_links[group],
  })

  groups = put_in_order(edit entries, lineage.parents)
  var id_positions = List<u32>.filled(network.ids.size, 0), nodes = List<u32>()
  for position, node in network.by_id { id_positions[node] = u32(position) }
  nodes.reserve(entries.sum(entry => entry.nodes.size))
  for number, group in groups {
    entries[number].nodes.start = nodes.size
    for node in circle_nodes.row(group) { nodes.push(id_positions[node]) }
  }

  Catalog(entries, nodes, links, network.by_id.map(node => network.ids[node]))
}

// Each of the result's groups is a circle, and each of its members is a link.
fn nest_links(link_count: Size, take batches: List<Joins>) -> Forest {
  var forest = Forest(link_count)
  for strength in reverse 1..(batches.map(joins => joins.size).max() else 0) {
    var pieces = List<List<Join>>()
    for edit joins in batches {
      if joins.size > strength { pieces.push(joins.pop() else never) }
    }

    forest.add_level(u32(strength), pieces.map(piece => piece[..]), joins_per_wave)
  }

  forest
}

// A link, and the tightest circle that it's in.
type Homed { ends: Ends, home: GroupNumber }

// Leaves out the links that are in no circle.
fn homed_links(network: Network, homes: [GroupNumber]) -> List<Homed> {
  var links = List<Homed>()
  links.reserve(homes.count(home => home != no_group))
  for node in 0..network.ids.size {
    for at, neighbor in network.earlier(node) {
      home = homes[network.first_links[node] + at]
      if home != no_group {
        links.push(Homed { ends: Ends { later: Node(node), earlier: neighbor }, home })
      }
    }
  }

  links
}

fn smallest_of_each(
  lineage: Lineage,
  spans: [Span],
  arranged: [Homed],
  links: [Link],
) -> List<Link> {
  var smallest = spans.map(span => links[span.start])
  for at, link in arranged {
    if links[at] < smallest[link.home] { smallest[link.home] = links[at] }
  }

  for group, parent in lineage.parents {
    if parent is some(outer) and smallest[group] < smallest[outer] {
      smallest[outer] = smallest[group]
    }
  }

  smallest
}

// Returns a row for each circle, which has each of its nodes once. A circle's links are together,
// so a node is new to those circles that start after its previous link.
fn nodes_of_each(lineage: Lineage, spans: [Span], arranged: [Homed], node_count: Size) -> Grouped {
  var pairs = List<Pair>(), after_previous = List<u32>.filled(node_count, 0)
  for at, link in arranged {
    if arranged.get(at + 16) is some(soon) { after_previous.prefetch(soon.ends.earlier) }
    for node in [link.ends.later, link.ends.earlier] {
      var group = link.home
      since = replace(edit after_previous[node], u32(at + 1))
      while spans[group].start >= since {
        decreases no_group - group

        pairs.push(Pair { row: group, item: node })
        if lineage.parents[group] is none { break }
        group = lineage.parent_of(group)
      }
    }
  }

  Grouped(spans.size, edit pairs, :as_given)
}

// Sorts the groups' entries as a Catalog has them, and sets their parents. Returns the group that
// each is for.
fn put_in_order(edit entries: List<Entry>, parents: [GroupNumber?]) -> List<GroupNumber> {
  var groups = List.filled_by(entries.size, group => GroupNumber(group))
  parallel.sort_by(
    edit groups,
    group => (-Int(entries[group].strength), entries[group].usual_key()),
  )
  entries = parallel.map(groups, group => entries[group])

  var positions = List<u32>.filled(groups.size, 0)
  for position, number in catalog.loosest_first(entries) {
    positions[groups[number]] = u32(position)
  }

  for number, group in groups {
    entries[number].parent = parents[group].map(parent => Size(positions[parent]))
  }

  groups
}
