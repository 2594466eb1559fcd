test "a tally adds up as a Map does, and can be used again" (
  rounds: List<List<List<u8>>>,
  is_sparse: Bool,
  margin: u8,
) {
  var tally = Tally()
  (stride, floor) = (if is_sparse { (1 << 24) + 16 } else { 1 }, 0.5 + F64(margin % 12))
  for round in rounds {
    lists = round.map(bytes => Set.of(bytes.map(byte => Node(byte % 32 * stride))).keys().sorted())
    given = List.filled_by(lists.size, at => Route { weight: F64(1 + at % 3), ends: lists[at] })
    var expected = Map<Node, F64>(), routes = copy given, same_routes = copy given
    for route in routes {
      for node in route.ends { expected.get_or_insert(node, 0.5) += route.weight }
    }

    for (start, end) in [(0, 5), (5, 5), (5, 32)] {
      window = Window { start: start * stride, end: end * stride, share: F64(end - start) / 32.0 }
      above = expected
        .map((node, score) => (node, score))
        .filter(((node, score)) => score > floor and window.start <= node < window.end)
        .sorted_by(((node, _)) => node)

      expect tally.follow_exactly(edit same_routes, window, head_start: 0.5, floor: floor) == above
      found = tally.follow(edit routes, window, head_start: 0.5, floor: floor)
      bounds = Map.of_pairs(found.nodes)
      expect found.nodes == above or not found.is_exact
      expect found.nodes.map(((node, _)) => node) == bounds.keys().sorted()
      expect above.all(((node, score)) => bounds.get(node) is some(bound) and bound >= score)
    }

    expect (routes + same_routes).all(route => route.ends.is_empty())
  }
}

test "long routes add up too, however few of a window's nodes they reach" {
  (stride, sizes) = (each(1, 1000), [255, 256, 2000, 3000])
  lists = List.filled_by(12, k => List.filled_by(sizes[k % 4], n => Node((n + 10 * k) * stride)))
  var routes = lists.map(ends => Route { weight: 1.0, ends }), expected = Map<Node, Int>()
  for ends in lists {
    for node in ends { expected.increment(node) }
  }

  var tally = Tally(), same_routes = copy routes
  for (start, end) in [(0, 700), (700, 4200)] {
    window = Window { start: start * stride, end: end * stride, share: F64(end - start) / 4200.0 }
    above = expected
      .map((node, count) => (node, F64(count)))
      .filter(((node, score)) => score > 4.0 and window.start <= node < window.end)
      .sorted_by(((node, _)) => node)

    expect above.size > 100
    expect tally.follow_exactly(edit same_routes, window, head_start: 0.0, floor: 4.0) == above
    found = tally.follow(edit routes, window, head_start: 0.0, floor: 4.0)
    bounds = Map.of_pairs(found.nodes)
    expect found.is_exact == (stride == 1)
    expect above.all(((node, score)) => bounds.get(node) is some(bound) and bound >= score)
  }
}
