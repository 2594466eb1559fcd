// The terms and lemmas that show that each node's list of circles agrees with the circles' nodes.
part of catalog

pub spec fn are_in_order(ids: [Id]) -> Bool {
  every j in 0..ids.size {
    every i in 0..j { ids[i] < ids[j] }
  }
}

// Says whether a circle's span of `nodes` has a node.
spec fn lists<T: Exact + Equal>(entries: [Entry], nodes: [T], number: Int, node: T) -> Bool {
  if not (0 <= number < entries.size) { return false }
  span = entries[number].nodes
  span.start + span.size <= nodes.size and nodes[span.start..][..span.size].has(node)
}

// Those of the first `count` circles that have a node.
spec fn having<T: Exact + Equal>(
  entries: [Entry],
  nodes: [T],
  node: T,
  count: Int,
) -> [CircleNumber] {
  claim is_ascending(result)
  claim every number: CircleNumber {
    result.has(number) == (number < count and lists(entries, nodes, number, node))
  }

  if count <= 0 { return [] }
  before = having(entries, nodes, node, count - 1)
  if count <= 1 << 32 and lists(entries, nodes, count - 1, node) {
    before + [CircleNumber(count - 1)]
  } else {
    before
  }
}

spec fn is_of_level(entries: [Entry], number: Int, level: Size) -> Bool {
  0 <= number < entries.size and entries[number].is_at(level)
}

// Those of the first `count` circles that a level has.
spec fn at_level(entries: [Entry], level: Size, count: Int) -> [CircleNumber] {
  claim every number: CircleNumber {
    result.has(number) == (number < count and is_of_level(entries, number, level))
  }

  if count <= 0 { return [] }
  before = at_level(entries, level, count - 1)
  if count <= 1 << 32 and is_of_level(entries, count - 1, level) {
    before + [CircleNumber(count - 1)]
  } else {
    before
  }
}

// How many of a level's circles have an ID.
pub spec fn Catalog.count_at(self, level: Size, id: Id) -> Int {
  at_level(@entries, level, @entries.size).count(number => @has(number, id))
}

proof fn Catalog.counts_agree(self, level: Size, id: Id, count: Size) {
  claim having(@entries, @nodes, id, count).count(number => is_of_level(@entries, number, level))
    == at_level(@entries, level, count).count(number => @has(number, id))

  if count > 0 { @counts_agree(level, id, count - 1) }
}

proof fn positions_stand_for_ids(
  entries: [Entry],
  members: [u32],
  nodes: [Id],
  ids: [Id],
  at: u32,
  count: Size,
) {
  require are_in_order(ids), at < ids.size, nodes.size == members.size
  require every i in 0..members.size { ids.get(members[i]) == nodes[i] }

  claim having(entries, members, at, count) == having(entries, nodes, ids[at], count)

  if count > 0 {
    positions_stand_for_ids(entries, members, nodes, ids, at, count - 1)
  }
}
