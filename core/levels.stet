// A network's links, arranged so that those of each strength can be read together.
import parallel
import ./forests { Bond, Member }
import ./intersect { Node }
import ./network { Network }
import ./rows

// A link's two nodes, of which `later` has the greater number.
pub data Ends { later: Node, earlier: Node }

pub Ends is Bond {
  fn near(self) -> Member { @later }
  fn far(self) -> Member { @earlier }
}

// Each batch of rows has a stretch of `ends`. In that, its links are in ascending order of
// strength, and then in the order of their numbers.
pub data Levels { ends: List<Ends>, batches: List<Batch> }

// The batch's links of strength s are ends[starts[s]..starts[s + 1]].
pub data Batch { first_node: Size, end_node: Size, starts: List<u32> }
  where first_node <= end_node, starts.size > 0

pub fn Levels.new(network: Network, strengths: [u32], batch_size: Size) -> Levels {
  nodes = rows.batches(network.first_links, batch_size)
  bounds = nodes.map(node => Int(network.first_links[node]))
  var ends = List.filled(strengths.size, Ends { later: 0, earlier: 0 })
  batches = parallel.map_parts(edit ends, bounds, (k, edit own) => {
    given = strengths[bounds[k]..bounds[k + 1]]
    var next = List<u32>.filled(Int(given.max() else 0) + 3, 0), at: Size = 0
    for strength in given { next[Int(strength) + 2] += 1 }
    for strength in 1..next.size { next[strength] += next[strength - 1] }
    for node in nodes[k]..nodes[k + 1] {
      for neighbor in network.earlier(node) {
        edit place = next[Int(given[at]) + 1]
        own[place] = Ends { later: Node(node), earlier: neighbor }
        place += 1
        at += 1
      }
    }

    starts = next[..next.size - 1].map(start => u32(bounds[k] + start))
    Batch { first_node: nodes[k], end_node: nodes[k + 1], starts }
  })

  Levels { ends, batches }
}

// No link is as strong as this.
pub fn Batch.strength_limit(self) -> Size { @starts.size - 1 }

pub fn Levels.strength_limit(self) -> Size { @batches.map(it => it.strength_limit()).max() else 0 }

// Returns the links of one strength in the order of their numbers, in pieces.
pub fn Levels.pieces(self, strength: Size) -> List<[Ends]> {
  var pieces = List<[Ends]>()
  for batch in @batches {
    if strength >= batch.strength_limit() { continue }
    piece = @ends[batch.starts[strength]..batch.starts[strength + 1]]
    if not piece.is_empty() { pieces.push(piece) }
  }

  pieces
}
