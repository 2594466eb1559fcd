// What the answers should be, in terms of the links that a caller gave. Nothing here is built, and
// it uses nothing else of the package's. `ids` is to have each ID of those links once, in any
// order.
part proofs/rules

pub type Id = Int
pub type Link = (Id, Id)

pub spec fn are_linked(links: [Link], a: Id, b: Id) -> Bool {
  opaque

  a != b and (links.has((a, b)) or links.has((b, a)))
}

pub spec fn is_an_end(links: [Link], id: Id) -> Bool {
  any (a, b) in links { a == id or b == id }
}

// Says whether `ids` has each ID that's linked to another, and none twice.
pub spec fn has_each_id_once(links: [Link], ids: [Id]) -> Bool {
  ids.all_distinct(id => id) and every a: Id, b: Id { not are_linked(links, a, b) or ids.has(a) }
}

pub spec fn is_triangle(links: [Link], a: Id, b: Id, c: Id) -> Bool {
  are_linked(links, a, b) and are_linked(links, a, c) and are_linked(links, b, c)
}

pub spec fn triangles_on(links: [Link], ids: [Id], a: Id, b: Id) -> Int {
  ids.count(c => is_triangle(links, a, b, c))
}

// Tries `a` with each two IDs once.
pub spec fn triangles_at(links: [Link], ids: [Id], a: Id) -> Int {
  b = ids.last() else return 0
  rest = ids[..ids.size - 1]
  triangles_at(links, rest, a) + triangles_on(links, rest, a, b)
}

// Tries each three IDs once.
pub spec fn triangle_count(links: [Link], ids: [Id]) -> Int {
  a = ids.last() else return 0
  rest = ids[..ids.size - 1]
  triangle_count(links, rest) + triangles_at(links, rest, a)
}
