// README.md's example of suggestions for a circle.
import triangles { Graph }

fn main() {
  // One circle of four. 1 and 4 also share the neighbor 8, which is outside it.
  graph = Graph([(1, 2), (1, 3), (2, 3), (2, 4), (3, 4), (1, 8), (4, 8)])
  circles = graph.circles()
  for circle in circles.at(1) {
    for it in graph.suggest_in(circle, 10) {
      Console.print("{it.from} and {it.to} score {it.score.to_fixed(2)}")  // 1 and 4 score 1.82
    }
  }
}
