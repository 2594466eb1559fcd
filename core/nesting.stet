// Finds the nested communities, by putting the peeled links back from the strongest down.
import parallel
import ./forests { Forest, GroupNumber, Span, lay_out, no_group }
import ./levels { Batch, Ends, Levels }
import ./network { Network }
import ./rules { Id, Link }
import ./rows

// A connected piece of the links that have at least `strength`, of which some have just that.
pub data Group { strength: u32, parent: Size? = none, nodes: Span = Span {}, links: Span = Span {} }

// A group's spans lie inside its parent's, so each node and link is stored once however deep the
// nesting goes. The groups are in ascending order of strength.
pub data Nesting { groups: List<Group>, nodes: List<Id>, links: List<Link> }
  where groups.all(
    it => it.nodes.start + it.nodes.size <= nodes.size
      and it.links.start + it.links.size <= links.size
  ),
    groups.all(it => (it.parent else -1) < groups.size),
    groups.is_sorted_by(it => it.strength)

pub fn nest(network: Network, take strengths: List<u32>, batch_size: Size = 1 << 15) -> Nesting {
  levels = Levels(network, strengths, batch_size)
  strengths = []

  var forest = Forest(network.ids.size)
  for strength in reverse 0..levels.strength_limit() {
    forest.add_level(u32(strength), levels.pieces(strength), batch_size)
  }

  (node_spans, nodes) = lay_out(forest.lineage.parents, forest.homes, network.ids)
  (link_spans, links) = lay_out_links(network, levels, forest)
  last = forest.lineage.parents.size - 1
  groups = parallel.filled_by(last + 1, at => Group {
    strength: forest.lineage.strengths[last - at],
    parent: forest.lineage.parents[last - at].map(parent => Size(last - parent)),
    nodes: node_spans[last - at],
    links: link_spans[last - at],
  })

  Nesting { groups, nodes, links }
}

// Some links that are together in `Levels.ends`, and have the same tightest group.
type Stretch { home: GroupNumber, start: u32, size: u32 }

// Arranges the links as `lay_out` would, but a stretch at a time.
fn lay_out_links(network: Network, levels: Levels, forest: Forest) -> (List<Span>, List<Link>) {
  claim result.0.size == forest.lineage.parents.size

  found = parallel.map(levels.batches, batch => stretches_of(forest, levels.ends, batch)).flatten()
  (spans, stretches) = lay_out(forest.lineage.parents, found.map(stretch => stretch.home), found)

  var starts = List<u32>.filled(stretches.size + 1, 0)
  for at, stretch in stretches { starts[at + 1] = starts[at] + stretch.size }

  var links = List<Link>.filled(levels.ends.size, (0, 0))
  rows.each_row(starts, edit links, (number, edit own) => {
    if stretches.get(number + 8) is some(soon) { levels.ends.prefetch(soon.start) }
    ends = levels.ends[stretches[number].start..]
    for at, edit link in own {
      if ends.get(at + 24) is some(soon) { network.ids.prefetch(soon.earlier) }
      link = network.link(ends[at].later, ends[at].earlier)
    }
  })

  link_spans = spans.map(span => Span {
    start: starts[span.start],
    size: starts[span.start + span.size] - starts[span.start],
  })

  (link_spans, links)
}

// A link's tightest group is the one of its strength that either of its ends is in.
fn stretches_of(forest: Forest, ends: [Ends], batch: Batch) -> List<Stretch> {
  var stretches = List<Stretch>(), groups = copy forest.homes[batch.first_node..batch.end_node]
  for strength in reverse 0..batch.strength_limit() {
    var home = no_group, start = batch.starts[strength]
    for at in start..batch.starts[strength + 1] {
      edit group = groups[ends[at].later - batch.first_node]
      while forest.lineage.strengths[group] > strength {
        decreases no_group - group

        group = forest.lineage.parent_of(group)
      }

      if group == home { continue }
      if at > start {
        stretches.push(Stretch { home, start, size: u32(at - start) })
      }

      (home, start) = (group, u32(at))
    }

    end = batch.starts[strength + 1]
    if end > start { stretches.push(Stretch { home, start, size: end - start }) }
  }

  stretches
}
