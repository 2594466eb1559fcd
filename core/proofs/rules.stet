// The lemmas that get the other counts from those of the links.
part of rules

pub proof fn links_have_no_direction(links: [Link], a: Id, b: Id) {
  about are_linked(links, a, b)

  claim are_linked(links, a, b) == are_linked(links, b, a)
    and (a != b or not are_linked(links, a, b))
}

// Adds up the triangles on the links from `a` to some others.
pub spec fn sum_from(links: [Link], ids: [Id], a: Id, others: [Id]) -> Int {
  others.sum(b => triangles_on(links, ids, a, b))
}

// Adds up the triangles on the links among some IDs.
pub spec fn sum_among(links: [Link], ids: [Id], ends: [Id]) -> Int {
  a = ends.last() else return 0
  rest = ends[..ends.size - 1]
  sum_among(links, ids, rest) + sum_from(links, ids, a, rest)
}

proof fn new_id_adds_from(links: [Link], ids: [Id], c: Id, a: Id, others: [Id]) {
  claim sum_from(links, ids + [c], a, others)
    == sum_from(links, ids, a, others) + triangles_on(links, others, a, c)

  if others.size > 0 {
    new_id_adds_from(links, ids, c, a, others[..others.size - 1])
  }
}

pub proof fn ends_can_swap(links: [Link], ids: [Id], a: Id, b: Id) {
  claim triangles_on(links, ids, a, b) == triangles_on(links, ids, b, a)
}

proof fn new_id_adds_among(links: [Link], ids: [Id], c: Id, ends: [Id]) {
  claim sum_among(links, ids + [c], ends)
    == sum_among(links, ids, ends) + triangles_at(links, ends, c)

  if ends.last() is some(a) {
    rest = ends[..ends.size - 1]
    new_id_adds_among(links, ids, c, rest)
    new_id_adds_from(links, ids, c, a, rest)
    ends_can_swap(links, rest, a, c)
  }
}

pub proof fn each_is_on_two_of_a_nodes_links(links: [Link], ids: [Id], a: Id) {
  claim sum_from(links, ids, a, ids) == 2 * triangles_at(links, ids, a)

  if ids.last() is some(b) {
    rest = ids[..ids.size - 1]
    prove ids == rest + [b]
    each_is_on_two_of_a_nodes_links(links, rest, a)
    new_id_adds_from(links, rest, b, a, rest)
  }
}

pub proof fn each_is_on_three_links(links: [Link], ids: [Id]) {
  claim sum_among(links, ids, ids) == 3 * triangle_count(links, ids)

  if ids.last() is some(a) {
    rest = ids[..ids.size - 1]
    each_is_on_three_links(links, rest)
    new_id_adds_among(links, rest, a, rest)
    new_id_adds_from(links, rest, a, a, rest)
    each_is_on_two_of_a_nodes_links(links, rest, a)
    prove triangles_on(links, rest, a, a) == 0
  }
}
