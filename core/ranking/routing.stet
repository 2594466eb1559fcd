// A node's routes to the nodes two links away. One through a neighbor with d links weighs 1 / ln d.
//
// A score's weights are always added in the order of the neighbors' numbers, which is by degree. So
// two pairs whose shared neighbors have the same degrees get exactly the same float, and tie. And
// since rounding keeps order, a sum of some of the weights is never above a sum of more of them.
import ../intersect { Node }
import ../rows { Rows }
import ./tally { Route, Window, start_at }

// Most nodes have few links, and a logarithm takes longer than following their routes.
const small_weights: List<F64> = List.filled_by(256, degree => 1.0 / F64(degree).ln())

pub inline fn weight_of(degree: Size) -> F64 {
  small_weights.get(degree) else (1.0 / F64(degree).ln())
}

// A neighbor with no other link leads nowhere, and is left out. Those are the last in a row.
pub fn routes_from(neighbors: Rows, node: Node) -> List<Route> {
  claim start_at(result, 0)

  var routes = List<Route>()
  row = neighbors.row(node)
  routes.reserve(row.size)
  for neighbor in row.first_items(32) { neighbors.starts.prefetch(neighbor) }
  for at, neighbor in row {
    if row.get(at + 32) is some(soon) { neighbors.starts.prefetch(soon) }
    ends = neighbors.row(neighbor)
    if ends.size < 2 { break }
    routes.push(Route { weight: weight_of(ends.size), ends })
  }

  routes
}

// Returns how many of the first routes weigh no more than `limit` together.
pub fn count_within(routes: [Route], limit: F64) -> Size {
  claim result <= routes.size

  var total = 0.0
  for at, route in routes {
    total += route.weight
    if total > limit { return at }
  }

  routes.size
}

pub fn total_weight(routes: [Route]) -> F64 {
  var total = 0.0
  for route in routes { total += route.weight }
  total
}

pub fn window_of(neighbors: Rows, start: Size, end: Size) -> Window {
  require start <= end <= neighbors.count()

  claim result.start == start and result.end == end

  share = F64(neighbors.starts[end] - neighbors.starts[start]) / F64(neighbors.item_count())
  Window { start, end, share }
}
