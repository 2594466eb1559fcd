// The terms and lemmas that show that numbering the nodes and listing the links loses nothing.
part of network

spec fn more_linked(linked: [Linked], degree: Int) -> Int { linked.count(it => it.2 > degree) }

spec fn as_linked(linked: [Linked], degree: Int) -> Int { linked.count(it => it.2 == degree) }

// The number that goes to the ID at a position.
spec fn number_at(linked: [Linked], at: Int) -> Int {
  require 0 <= at < linked.size

  more_linked(linked, linked[at].2) + as_linked(linked[..at], linked[at].2)
}

proof fn degrees_add_up(linked: [Linked]) {
  claim every d in 0..1 << 32 {
    more_linked(linked, d) == more_linked(linked, d + 1) + as_linked(linked, d + 1)
  }
}

proof fn numbers_differ(linked: [Linked]) {
  claim every at in 0..linked.size { 0 <= number_at(linked, at) < linked.size }
  claim every j in 0..linked.size {
    every i in 0..j { number_at(linked, i) != number_at(linked, j) }
  }

  prove every at in 0..linked.size {
    more_linked(linked, linked[at].2)
      <= number_at(linked, at)
      < more_linked(linked, linked[at].2 - 1)
  } by {
    prove linked == linked[..at] + [linked[at]] + linked[at + 1..]
  }

  prove every j in 0..linked.size {
    every i in 0..j { number_at(linked, i) != number_at(linked, j) }
  } by {
    (a, b) = (linked[i].2, linked[j].2)
    if a == b {
      prove linked[..j] == linked[..i] + [linked[i]] + linked[i + 1..j]
    } else {
      prove more_linked(linked, max(a, b) - 1) <= more_linked(linked, min(a, b))
    }
  }
}

spec fn turned(earlier: Rows, link: Int) -> Pair {
  require 0 <= link < earlier.item_count()

  Pair { row: earlier.items[link], item: earlier.row_at(link) }
}

proof fn turned_pairs_give_later_rows(earlier: Rows, pairs: [Pair], node: Node) {
  require pairs.size == earlier.item_count(),
    every link in 0..pairs.size { pairs[link] == turned(earlier, link) }

  claim is_ascending(items_of(pairs, node))
  claim every other: Node {
    items_of(pairs, node).has(other) == earlier.of(other).has(node)
  }

  earlier.items_are_in_rows()
  prove every other: Node {
    items_of(pairs, node).has(other) == earlier.of(other).has(node)
  } by {
    grouping.items_are_of_pairs(pairs, node, other)
    if earlier.of(other).find(node) is some(at) {
      prove pairs[earlier.starts[other] + at] == Pair { row: node, item: other }
    }
  }

  prove every j in 0..pairs.size {
    every i in 0..j {
      pairs[i].row != pairs[j].row or pairs[i].item < pairs[j].item
    }
  }

  grouping.items_keep_their_order(pairs, node)
}
