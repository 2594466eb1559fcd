import triangles { Graph }
import ../support/shapes { clique }
import ./plain { Model }
import ./samples { Spread, messy }

test "a link's strength counts only triangles whose other links are as strong" {
  // The link from 1 to 2 is in three triangles, but each of the others is in just one.
  book = Graph([(1, 2), (1, 3), (2, 3), (1, 4), (2, 4), (1, 5), (2, 5)])
  expect book.link_strengths().all(((_, strength)) => strength == 1)
}

test "a link in no triangle has no strength" {
  expect Graph([]).link_strengths().is_empty()
  expect Graph([(3, 4)] + clique(1, 3)).link_strengths()
    == [((1, 2), 1), ((1, 3), 1), ((2, 3), 1), ((3, 4), 0)]
}

test "removals spread along a strip of triangles, and stop at a clique" {
  var links = clique(-4, 6)
  for n in 2..200 { links.extend([(n, n - 1), (n, n - 2)]) }
  for ((_, b), strength) in Graph(links).link_strengths() {
    expect strength == if b <= 1 { 4 } else { 1 }
  }
}

test "a level that takes several rounds leaves the stronger clique that it overlaps" {
  for ((a, _), strength) in Graph(clique(1, 110) + clique(91, 112)).link_strengths() {
    expect strength == if a >= 91 { 110 } else { 108 }
  }
}

test "a messy network's strengths are the plain version's" (seed: u64, spread: Spread) {
  links = messy(seed, spread, max_nodes: 30)
  expect Graph(links).link_strengths() == Model(links).link_strengths()
}

test "so are those of every network of five nodes" {
  for links in samples.every_network(5) {
    expect Graph(links).link_strengths() == Model(links).link_strengths()
  }
}

test "so are those of overlapping groups" (seed: u64) {
  links = samples.overlapping_groups(seed)
  expect Graph(links).link_strengths() == Model(links).link_strengths()
}
