// Counts triangles, on all cores.
import parallel
import ./intersect { Run, block_size, count_shared, tally_shared }
import ./network { Network }
import ./rows { Rows }

pub fn total(network: Network) -> Int {
  bounds = rows.batches(network.earlier.starts, 4096)
  parallel
    .filled_by(bounds.size - 1, k => count_from(network.earlier, bounds[k], bounds[k + 1]))
    .sum()
}

// Counts the triangles whose largest node is in first..end. Each is found once, from the link
// between its two larger nodes, so a hub's long list of neighbors is never read.
simd fn count_from(earlier: Rows, first: Size, end: Size) -> Int {
  var count = 0
  for node in first..end {
    ours = earlier.run(node)
    for at in 0..ours.size {
      earlier.prefetch_rows(ours.padded, at)
      count += count_shared(Run { ..ours, size: at }, earlier.run(ours.padded[at]))
    }
  }

  count
}

// Returns how many triangles each link is in, by the link's number.
pub fn per_link(network: Network) -> List<u32> {
  bounds = rows.batches(network.neighbors.starts, 4096)
  var counts = List<u32>.filled(network.earlier.item_count(), 0)

  // allow(slow-guard): it reads just one number for each batch.
  parallel.parts(
    edit counts,
    bounds.map(node => Int(network.earlier.starts[node])),
    (k, edit part) => {
      part.copy_from(count_links_from(network, bounds[k], bounds[k + 1]))
    },
  )

  counts
}

// Counts the triangles on the links whose larger node is in first..end. A triangle is found twice,
// from its largest node and from its middle one, so that a node only adds to its own links' counts.
simd fn count_links_from(network: Network, first: Size, end: Size) -> List<u32> {
  earlier = network.earlier
  offset = earlier.starts[first]
  link_count = earlier.starts[end] - offset
  var counts = List<u32>.filled(link_count + block_size, 0)
  for node in first..end {
    ours = earlier.run(node)
    if ours.size == 0 { continue }
    edit tallies = counts[earlier.starts[node] - offset..]
    neighbors = network.neighbors.run(node)
    for at in 0..neighbors.size {
      earlier.prefetch_rows(neighbors.padded, at)
      below_both = Run { ..ours, size: min(at, ours.size) }
      shared = tally_shared(below_both, earlier.run(neighbors.padded[at]), edit tallies)
      if at < ours.size { tallies[at] += u32(shared) }
    }
  }

  counts.truncate(link_count)
  counts
}

// Returns how many triangles each node is in, by the node's number.
pub fn per_node(network: Network) -> List<Int> {
  counts = per_link(network)
  var sums = List.filled(network.ids.size, 0)
  for node in 0..sums.size {
    for at, neighbor in network.earlier.row(node) {
      count = counts[network.earlier.starts[node] + at]
      sums[node] += count
      sums[neighbor] += count
    }
  }

  // Each of a node's triangles is on two of its links.
  sums.map(sum => sum / 2)
}
