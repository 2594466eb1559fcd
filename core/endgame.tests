import random
import ../tests/plain { Model }
import ../tests/samples

// A few nodes are spread over a large matrix, with one of them in its last row.
test "strengths are the plain version's wherever in the rows the nodes are" (seed: u64, size: u8) {
  node_count = [30, 64, 65, 511, 512, 513, 1024, 1025, 4097, 8191, matrix.max_nodes][size % 11]
  var rng = random.new(seed)
  places = [node_count - 1].list() + List.filled_by(19, _ => rng.below(node_count))
  model = Model(samples.messy(seed, :consecutive, 20).map(((a, b)) => (places[a], places[b])))

  var links = model.links.map(((a, b)) => Link { later: u16(b), earlier: u16(a), label: 0 })
  expect settle(node_count, edit links, 0, most_looks: 1 << 20)
  found = links.map(link => ((Int(link.earlier), Int(link.later)), Int(link.at_least)))
  expect found.sorted() == model.link_strengths()
}

test "a link that loses all its triangles in one pass goes too" {
  pages = each(3, 255, 256, 257, 600, matrix.max_nodes - 2)
  var links =
    List.filled_by(2 * pages, n => Link { later: u16(2 + n / 2), earlier: u16(n % 2), label: 0 })
  links.push(Link { later: 1, earlier: 0, label: 0 })
  expect settle(pages + 2, edit links, 1, looks_per_link)
  expect links.all(link => link.at_least == 1)
}

test suits {
  8192, 1 << 21       => true
  8192, (1 << 21) - 1 => false
  8193, 1 << 25       => false
}
