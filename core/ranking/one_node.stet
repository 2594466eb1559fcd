// Searches for the best missing links of one node.
import ../intersect { Node }
import ../rows { Rows }
import ./costs
import ./errands { Errand }
import ./routing { routes_from, total_weight }
import ./shortlist { Candidate, Shortlist, is_missing }
import ./tally { Route, Tally, start_at }

// Returns the best links that one node lacks, best first. It takes the other nodes in ever larger
// windows. The best connected tend to score highest, and so spare it most of the work on the rest.
pub fn best_for(neighbors: Rows, node: Node, count: Size) -> List<Candidate> {
  claim result.size <= count
  claim every it in result { it.node == node and is_missing(neighbors, node, it.other) }

  var shortlist = Shortlist(count), tally = Tally()
  var routes = routes_from(neighbors, node), start: Size = 0, skipped: Size = 0
  while count > 0 and start < neighbors.count() {
    // The routes that are still followed have kept up with the windows.
    invariant skipped <= routes.size and start_at(routes[skipped..], start)
    decreases neighbors.count() - start

    to_beat = shortlist.score_to_beat(node)
    if not can_beat(routes, neighbors.size_of(start), to_beat) { break }

    // A route that was skipped hasn't kept up with the windows, so it stays skipped.
    window = costs.next_window(neighbors, start, routes[skipped..])
    skipped = max(skipped, costs.routes_to_skip(neighbors, node, routes, window, to_beat))
    Errand { node }.run(neighbors, edit routes, skipped, window, edit tally, edit shortlist)
    start = window.end
  }

  shortlist.best_first()
}

// Says whether a node with `degree` links might score more than `to_beat` on these routes.
fn can_beat(routes: [Route], degree: Size, to_beat: F64) -> Bool {
  total_weight(routes.last_items(degree)) > to_beat
}
