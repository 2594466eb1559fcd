// Keeps the circles of every level, and looks them up.
part proofs/catalog

import parallel
import ./forests { Span }
import ./grouping { Grouped, Pair, items_of }
import ./intersect { first_shared, is_ascending }
import ./rules { Id, Link }

// A circle's position in a catalog.
pub type CircleNumber = u32

// One circle. It's a circle of each level from `lowest_level` up to its strength.
pub data Entry {
  strength: u32,
  lowest_level: u32,
  parent: Size?,  // A position in `nested`.
  nodes: Span,
  links: Span,
  smallest_link: Link,
}

pub fn Entry.is_at(self, level: Size) -> Bool { @lowest_level <= level <= @strength }

// Circles are in the usual order when they're sorted by this.
pub fn Entry.usual_key(self) -> (Int, Int, Link) { (-@nodes.size, -@links.size, @smallest_link) }

// The tightest circles are first, and those of one strength are in the usual order.
//
// A circle's links lie inside its parent's, so each is stored once. Its nodes can't, since circles
// overlap. But a node is in no more circles than it has links, at all levels together.
pub type Catalog {
  pub readonly entries: List<Entry>,
  pub readonly nodes: List<Id>,
  pub readonly links: List<Link>,

  ids: List<Id>,     // In ascending order.
  holders: Grouped,  // For each position in `ids`, the circles that have it, in ascending order.
}
  where entries.size < 1 << 32,
    ids.size < 1 << 32,
    entries.is_sorted_by(it => -Int(it.strength)),
    entries.all(
      it => it.nodes.start + it.nodes.size <= nodes.size
        and it.links.start + it.links.size <= links.size
    )
  claim are_in_order(@ids) and every id in @nodes { @ids.has(id) }
  claim every at in 0..@ids.size {
    @holders.of(u32(at)) == having(@entries, @nodes, @ids[at], @entries.size)
  }

// The entries' spans of nodes are in `members`, which has positions in `ids`.
pub fn Catalog.new(
  take entries: List<Entry>,
  members: [u32],
  take links: List<Link>,
  take ids: List<Id>,
) -> Catalog {
  require entries.size < 1 << 32, ids.size < 1 << 32
  proved require are_in_order(ids)

  holders = holders_of_each(entries, members, ids.size)
  nodes = parallel.map(members, member => ids[member])
  prove every at in 0..ids.size {
    having(entries, members, u32(at), entries.size) == having(entries, nodes, ids[at], entries.size)
  } by {
    positions_stand_for_ids(entries, members, nodes, ids, u32(at), entries.size)
  }

  Catalog { entries, nodes, links, ids, holders }
}

fn holders_of_each(entries: [Entry], members: [u32], node_count: Size) -> Grouped {
  require entries.size < 1 << 32

  claim every node: u32 {
    result.of(node) == having(entries, members, node, entries.size)
  }

  var pairs = List<Pair>(), next_circles = List<CircleNumber>.filled(node_count, 0)
  pairs.reserve(members.size)
  for number, entry in entries {
    // Each node has been paired with just those earlier circles that list it, in their order.
    invariant every node: u32 {
      items_of(pairs, node) == having(entries, members, node, number)
    }

    own = members[entry.nodes.start..][..entry.nodes.size]
    for done, member in own {
      invariant every node in own[..done] {
        node < next_circles.size and next_circles[node] > number
      }

      invariant every node: u32 {
        items_of(pairs, node)
          == having(entries, members, node, number)
            + if own[..done].has(node) { [CircleNumber(number)] } else { [] }
      }

      if next_circles[member] > number { panic("a circle lists each of its nodes once") }
      next_circles[member] = CircleNumber(number + 1)
      pairs.push(Pair { row: member, item: CircleNumber(number) })
    }
  }

  Grouped(node_count, edit pairs, :as_given)
}

// Says whether an ID is among a circle's nodes.
pub spec fn Catalog.has(self, number: Int, id: Id) -> Bool { lists(@entries, @nodes, number, id) }

// Returns the circles of a level, in the usual order.
pub fn Catalog.at(self, level: Size) -> List<CircleNumber> {
  claim is_permutation(result, at_level(@entries, level, @entries.size))
  claim every id: Id {
    result.count(number => @has(number, id)) == @count_at(level, id)
  }

  var found = List<CircleNumber>()
  for number, entry in @entries {
    if entry.is_at(level) { found.push(CircleNumber(number)) }
  }

  found.sort_by(number => @entries[number].usual_key())
  found
}

// Returns the circles of a level that have an ID, in the usual order.
pub fn Catalog.of_node(self, id: Id, level: Size) -> List<CircleNumber> {
  claim every number: CircleNumber {
    result.has(number) == (@has(number, id) and @entries[number].is_at(level))
  }

  holders = @holders_of(id)
  strong_enough = holders[..holders.partition_point(number => @entries[number].strength >= level)]
  var found = strong_enough.filter(number => @entries[number].is_at(level))
  found.sort_by(number => @entries[number].usual_key())
  found
}

// Returns each ID that's in several circles of a level, with how many. Those in the most are first.
pub fn Catalog.bridges(self, level: Size) -> List<(Id, Int)> {
  claim every id: Id, count: Int {
    result.has((id, count)) == (count >= 2 and count == @count_at(level, id))
  }

  var found = List<(Id, Int)>()
  for at, id in @ids {
    invariant every it: Id, count: Int {
      found.has((it, count))
        == (@ids[..at].has(it) and count >= 2 and count == @count_at(level, it))
    }

    proof @counts_agree(level, id, @entries.size)
    count = @holders.row(u32(at)).count(number => @entries[number].is_at(level))
    if count >= 2 { found.push((id, count)) }
  }

  found.sort_by_int(((_, count)) => -count)
  found
}

pub fn Catalog.tightest_shared(self, a: Id, b: Id) -> CircleNumber? {
  claim if result is some(found) { @has(found, a) and @has(found, b) }
  claim every number: CircleNumber {
    if @has(number, a) and @has(number, b) {
      result is some(found) and @entries[found].strength >= @entries[number].strength
    }
  }

  first_shared(@holders_of(a), @holders_of(b))
}

// Returns the circles of any level that have an ID.
fn Catalog.holders_of(self, id: Id) -> [CircleNumber] {
  claim result == having(@entries, @nodes, id, @entries.size)

  at = @ids.partition_point(each => each < id)
  if @ids.get(at) == id { @holders.row(u32(at)) } else { [] }
}

pub fn Catalog.nested(self) -> List<CircleNumber> { loosest_first(@entries) }

// Returns the entries' numbers from the lowest strength up. Those that tie keep their order.
pub fn loosest_first(entries: [Entry]) -> List<CircleNumber> {
  claim every number: CircleNumber { result.has(number) == (number < entries.size) }

  var numbers = List.filled_by(entries.size, number => CircleNumber(number))
  numbers.sort_by_int(number => entries[number].strength)
  numbers
}
