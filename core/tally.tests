test "a tally adds up as a Map does, and can be used again" (
  rounds: List<List<List<u8>>>,
  is_sparse: Bool,
  margin: u8,
) {
  var tally = Tally()
  (stride, floor) = (if is_sparse { (1 << 24) + 16 } else { 1 }, 0.5 + F64(margin % 12))
  for round in rounds {
    lists = round.map(bytes => Set.of(bytes.map(byte => Node(byte % 32 * stride))).keys().sorted())
    given = List.filled_by(lists.size, at => Route { weight: F64(1 + at % 3), ends: lists[at] })
    var expected = Map<Node, F64>(), routes = copy given, same_routes = copy given
    for route in routes {
      for node in route.ends { expected.get_or_insert(node, 0.5) += route.weight }
    }

    for (start, end) in [(0, 5), (5, 5), (5, 32)] {
      window = Window { start: start * stride, end: end * stride, share: F64(end - start) / 32.0 }
      above = expected
        .map((node, score) => (node, score))
        .filter(((node, score)) => score > floor and window.start <= node < window.end)
        .sorted_by(((node, _)) => node)

      expect tally.follow_exactly(edit same_routes, window, head_start: 0.5, floor: floor) == above
      found = tally.follow(edit routes, window, head_start: 0.5, floor: floor)
      bounds = Map.of_pairs(found.nodes)
      expect found.nodes == above or not found.is_exact
      expect found.nodes.map(((node, _)) => node) == bounds.keys().sorted()
      expect above.all(((node, score)) => bounds.get(node) is some(bound) and bound >= score)
    }

    expect (routes + same_routes).all(route => route.ends.is_empty())
  }
}
