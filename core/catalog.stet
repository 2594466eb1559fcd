// Keeps the circles of every level, and looks them up.
import ./nesting { Span }
import ./rules { Id, Link }

// A circle's position in a catalog.
pub type CircleNumber = u32

// One circle. It's a circle of each level from `lowest_level` up to its strength.
pub data Entry {
  strength: u32,
  lowest_level: u32,
  parent: Size?,  // A position in `nested`.
  nodes: Span,
  links: Span,
  smallest_link: Link,
}

pub fn Entry.is_at(self, level: Size) -> Bool { @lowest_level <= level <= @strength }

// Circles are in the usual order when they're sorted by this.
pub fn Entry.usual_key(self) -> (Int, Int, Link) { (-@nodes.size, -@links.size, @smallest_link) }

// The tightest circles are first, and those of one strength are in the usual order.
//
// A circle's links lie inside its parent's, so each is stored once. Its nodes can't, since circles
// overlap. But a node is in no more circles than it has links, at all levels together.
pub data Catalog { entries: List<Entry>, nodes: List<Id>, links: List<Link> }

// Returns the circles of a level, in the usual order.
pub fn Catalog.at(self, level: Size) -> List<CircleNumber> {
  var found = List<CircleNumber>()
  for number, entry in @entries {
    if entry.strength < level { break }
    if entry.is_at(level) { found.push(CircleNumber(number)) }
  }

  found.sort_by(number => @entries[number].usual_key())
  found
}

pub fn Catalog.nested(self) -> List<CircleNumber> { loosest_first(@entries) }

// Returns the entries' numbers from the lowest strength up. Those that tie keep their order.
pub fn loosest_first(entries: [Entry]) -> List<CircleNumber> {
  var numbers = List.filled_by(entries.size, number => CircleNumber(number))
  numbers.sort_by_int(number => entries[number].strength)
  numbers
}
