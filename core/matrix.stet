// A few thousand nodes' neighbor lists, as rows of bits. Two rows are intersected a block of 512
// IDs at a time, so a link's triangles can be counted far sooner than they could be listed.
import parallel
import cpu/simd512
import ./labels { Label }

pub const max_nodes = 1 << 13

// `at_least` is a bound on how many triangles the link is in.
pub data Link { later: u16, earlier: u16, at_least: i32 = 0, label: Label }

// A block is this many words.
const block_words = 8

// The rows are dealt out to this many bands, which cores can change side by side.
const band_count = 4

pub type Matrix {
  words: List<u64>,
  stride: Size,  // How many words a row has.
  band_rows: Size,
  degrees: List<Int>,
  width: Size = 0,  // No row has a bit beyond this many words.
}
  where band_rows <= max_nodes,
    0 < stride <= max_nodes,
    words.size == band_count * band_rows * stride
  claim every node, degree in @degrees { degree <= 0 or node < 64 * @width }

// One word of a node's row.
spec fn Matrix.word(self, node: Int, at: Int) -> u64 {
  @words.get((node % band_count * @band_rows + node / band_count) * @stride + at) else 0
}

// How many bits two rows share in their first words.
spec fn Matrix.shared_bits(self, a: Int, b: Int, word_count: Int) -> Int {
  range_list(0, word_count).sum(at => (@word(a, at) & @word(b, at)).count_ones())
}

pub fn Matrix.new(node_count: Size) -> Matrix {
  require 0 < node_count <= max_nodes

  (stride, band_rows) = (words_for(node_count), node_count.ceil_div(band_count))
  words = List<u64>.filled(band_count * band_rows * stride, 0)
  Matrix { words, stride, band_rows, degrees: List.filled(node_count, 0) }
}

fn words_for(node_count: Size) -> Size { node_count.ceil_div(64).round_up(block_words) }

pub fn Matrix.node_count(self) -> Size { @degrees.size }

inline fn Matrix.row(self, node: u16) -> [u64] {
  @words[(Int(node) % band_count * @band_rows + Int(node) / band_count) * @stride..][..@width]
}

// Returns how many neighbors a link's ends share.
pub inline fn Matrix.triangles_on(self, link: Link) -> Int {
  // By the type's claim, that's as far as the last node that has any links.
  claim result == @shared_bits(link.later, link.earlier, @width)

  simd512.enable()
  (ours, theirs) = (@row(link.later), @row(link.earlier))
  var count = 0
  for at in 0..ours.size {
    invariant count == @shared_bits(link.later, link.earlier, at)

    count += (ours[at] & theirs[at]).count_ones()
  }

  count
}

// Adds links that aren't here.
pub fn Matrix.add(edit self, links: [Link]) { _ = @flip([links], 1) }

// Removes links that are here, and returns how many of them each node had.
pub fn Matrix.remove(edit self, pieces: [[Link]]) -> List<u16> { @flip(pieces, -1) }

// Fewer links than this aren't worth handing to other cores.
const few_links = 256

fn Matrix.flip(edit self, pieces: [[Link]], change: Int) -> List<u16> {
  (stride, band_size) = (@stride, @band_rows * @stride)
  by_band = if pieces.sum(piece => piece.size) < few_links {
    List.filled_by(
      band_count,
      band => flip_in_band(edit @words.chunk(band, band_size), band, stride, pieces),
    )
  } else {
    bounds = List.filled_by(band_count + 1, band => band * band_size)
    parallel.map_parts(
      edit @words,
      bounds,
      (band, edit words) => flip_in_band(edit words, band, stride, pieces),
    )
  }

  counts = List.filled_by(@node_count(), node => by_band[node % band_count][node / band_count])
  for node, count in counts { @degrees[node] += change * count }
  @width = words_for((@degrees.find_last_where(degree => degree > 0) else -1) + 1)
  counts
}

// Returns how many bits were flipped in each of the band's rows.
simd fn flip_in_band(edit words: [u64], band: Size, stride: Size, pieces: [[Link]]) -> List<u16> {
  var counts = List<u16>.filled(words.size / stride, 0), own = List<(u16, u16)>()
  for links in pieces.flat_map(piece => piece.chunks(1024).list()) {
    // The band's own bits are listed first, which needs no branch on whose each is.
    own.grow_to(2 * links.size + 1, (0, 0))
    var count: Size = 0
    for link in links {
      own[count] = (link.later, link.earlier)
      count += Int(link.later % band_count == band)
      own[count] = (link.earlier, link.later)
      count += Int(link.earlier % band_count == band)
    }

    for (node, column) in own[..count] {
      words[Int(node) / band_count * stride + column / 64] ^= u64(1) << (column % 64)
      counts[node / band_count] += 1
    }
  }

  counts
}
