// Keeps the circles of every level, and looks them up.
import parallel
import ./grouping { Grouped, Pair }
import ./intersect { first_shared }
import ./nesting { Span }
import ./rules { Id, Link }

// A circle's position in a catalog.
pub type CircleNumber = u32

// One circle. It's a circle of each level from `lowest_level` up to its strength.
pub data Entry {
  strength: u32,
  lowest_level: u32,
  parent: Size?,  // A position in `nested`.
  nodes: Span,
  links: Span,
  smallest_link: Link,
}

pub fn Entry.is_at(self, level: Size) -> Bool { @lowest_level <= level <= @strength }

// Circles are in the usual order when they're sorted by this.
pub fn Entry.usual_key(self) -> (Int, Int, Link) { (-@nodes.size, -@links.size, @smallest_link) }

// The tightest circles are first, and those of one strength are in the usual order.
//
// A circle's links lie inside its parent's, so each is stored once. Its nodes can't, since circles
// overlap. But a node is in no more circles than it has links, at all levels together.
pub type Catalog {
  pub readonly entries: List<Entry>,
  pub readonly nodes: List<Id>,
  pub readonly links: List<Link>,

  ids: List<Id>,     // In ascending order.
  holders: Grouped,  // For each position in `ids`, the circles that have it, in ascending order.
}

// The entries' spans of nodes are in `members`, which has positions in `ids`.
pub fn Catalog.new(
  take entries: List<Entry>,
  members: [u32],
  take links: List<Link>,
  take ids: List<Id>,
) -> Catalog {
  var pairs = List<Pair>()
  pairs.reserve(members.size)
  for number, entry in entries {
    for member in members[entry.nodes.start..][..entry.nodes.size] {
      pairs.push(Pair { row: member, item: CircleNumber(number) })
    }
  }

  holders = Grouped(ids.size, edit pairs, :as_given)
  pairs = []
  Catalog { entries, nodes: parallel.map(members, member => ids[member]), links, ids, holders }
}

// Returns the circles of a level, in the usual order.
pub fn Catalog.at(self, level: Size) -> List<CircleNumber> {
  var found = List<CircleNumber>()
  for number, entry in @entries {
    if entry.strength < level { break }
    if entry.is_at(level) { found.push(CircleNumber(number)) }
  }

  found.sort_by(number => @entries[number].usual_key())
  found
}

// Returns the circles of a level that have an ID, in the usual order.
pub fn Catalog.of_node(self, id: Id, level: Size) -> List<CircleNumber> {
  holders = @holders_of(id)
  strong_enough = holders[..holders.partition_point(number => @entries[number].strength >= level)]
  var found = strong_enough.filter(number => @entries[number].is_at(level))
  found.sort_by(number => @entries[number].usual_key())
  found
}

// Returns each ID that's in several circles of a level, with how many. Those in the most are first.
pub fn Catalog.bridges(self, level: Size) -> List<(Id, Int)> {
  var found = List<(Id, Int)>()
  for at, id in @ids {
    count = @holders.row(u32(at)).count(number => @entries[number].is_at(level))
    if count >= 2 { found.push((id, count)) }
  }

  found.sort_by_int(((_, count)) => -count)
  found
}

pub fn Catalog.tightest_shared(self, a: Id, b: Id) -> CircleNumber? {
  first_shared(@holders_of(a), @holders_of(b))
}

// Returns the circles of any level that have an ID.
fn Catalog.holders_of(self, id: Id) -> [CircleNumber] {
  at = @ids.partition_point(each => each < id)
  if @ids.get(at) == id { @holders.row(u32(at)) } else { [] }
}

pub fn Catalog.nested(self) -> List<CircleNumber> { loosest_first(@entries) }

// Returns the entries' numbers from the lowest strength up. Those that tie keep their order.
pub fn loosest_first(entries: [Entry]) -> List<CircleNumber> {
  var numbers = List.filled_by(entries.size, number => CircleNumber(number))
  numbers.sort_by_int(number => entries[number].strength)
  numbers
}
