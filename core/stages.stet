// How far each link has got in being peeled. Peeling reads these at random, twice for each
// triangle, so they're packed into two bits each to stay in the cache.
import ./blocks { Block, block_size }

pub const present = 0
pub const leaving = 1
pub const gone = 2

pub const links_per_word = 16

// Returns the word for links that are in these numbers of triangles. One that's in none starts out
// gone.
pub inline fn first_word(triangles: [u32]) -> u32 {
  var word: u32 = 0
  for at in 0..links_per_word {
    word |= if triangles[at] == 0 { u32(gone) << (2 * at) } else { 0 }
  }

  word
}

pub inline fn is_gone(words: [u32], link: u32) -> Bool {
  (words[link / 16] >> (link % 16 * 2)) & 3 == gone
}

// Returns the stages of a block of links. A lane with junk in it gets any stage.
pub inline fn of_block(words: [u32], links: Block) -> Block {
  require 0 < words.size <= 1 << 28

  var stages = [u32(0); block_size]
  last = u32(words.size - 1)
  for k in 0..block_size { stages[k] = words[Int(min(links[k] >> 4, last))] }
  for k in 0..block_size { stages[k] = (stages[k] >> ((links[k] & 15) << 1)) & 3 }
  stages
}

// Marks a link as gone if it's present. One that's leaving still has its round.
pub inline fn skip_to_gone(edit words: [u32], link: u32) {
  shift = link % 16 * 2
  if (words[link / 16] >> shift) & 3 == present { words[link / 16] |= u32(gone) << shift }
}

// Moves each of these links on to its next stage. The words are those from link `first` on.
pub fn advance(edit words: [u32], first: u32, links: [u32]) {
  for at, link in links {
    if links.get(at + 24) is some(soon) { words.prefetch((soon - first) / 16) }
    words[(link - first) / 16] += u32(1) << (link % 16 * 2)
  }
}
