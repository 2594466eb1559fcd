// Counts triangles, on all cores.
import parallel
import ./intersect { Run, count_shared }
import ./network { Network }
import ./rows { Rows }

pub fn total(network: Network) -> Int {
  bounds = network.earlier.batches()
  parallel
    .filled_by(bounds.size - 1, k => count_from(network.earlier, bounds[k], bounds[k + 1]))
    .sum()
}

// Counts the triangles whose largest node is in first..end. Each is found once, from the link
// between its two larger nodes, so a hub's long list of neighbors is never read.
simd fn count_from(earlier: Rows, first: Size, end: Size) -> Int {
  var count = 0
  for node in first..end {
    ours = earlier.run(node)
    for at in 0..ours.size {
      earlier.prefetch_rows(ours.padded, at)
      count += count_shared(Run { ..ours, size: at }, earlier.run(ours.padded[at]))
    }
  }

  count
}
