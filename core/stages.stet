// How far each link has got in being peeled. Peeling reads these at random, twice for each
// triangle, so they're packed into two bits each to stay in the cache.
import parallel

pub type Stage = present | leaving | gone

pub type Stages { words: List<u32> }

// The links that are in no triangle start out gone.
pub fn Stages.new(triangles: [u32]) -> Stages {
  Stages {
    words: parallel.filled_by(
      triangles.size.ceil_div(16),
      k => first_word(triangles.chunk_up_to(k, 16)),
    ),
  }
}

fn first_word(triangles: [u32]) -> u32 {
  var word: u32 = 0
  for at, count in triangles { word |= u32(Int(Stage.gone) * Int(count == 0)) << (2 * at) }
  word
}

// Returns the position of a link's stage among the cases of Stage.
pub inline fn Stages.number(self, link: u32) -> Int {
  Int(@words[link / 16] >> (link % 16 * 2)) & 3
}

pub inline fn Stages.is_gone(self, link: u32) -> Bool { @number(link) == Int(Stage.gone) }

pub fn Stages.gone_count(self) -> Size { @words.sum(word => (word & 0xaaaa_aaaa).count_ones()) }

// Moves each of these links on to its next stage.
pub fn Stages.advance(edit self, links: [u32]) {
  for at, link in links {
    if links.get(at + 24) is some(soon) { @words.prefetch(soon / 16) }
    @words[link / 16] += u32(1) << (link % 16 * 2)
  }
}

pub inline fn Stages.prefetch(self, link: u32) { @words.prefetch(link / 16) }
