// README.md's example of circles.
import triangles { Graph }

fn main() {
  // Two teams of three, and node 3 is in both.
  graph = Graph([(1, 2), (1, 3), (2, 3), (3, 4), (3, 5), (4, 5), (5, 6)])
  Console.print("{graph.peel().communities(1).size} community")  // 1 community

  circles = graph.circles()  // Prepare once, and then ask as often as you like.
  for circle in circles.at(1) {
    Console.print("{circle.nodes.sorted()}")  // [1, 2, 3], and then [3, 4, 5]
  }

  for (id, count) in circles.bridges(1) {
    Console.print("{id} is in {count} circles")  // 3 is in 2 circles
  }

  if circles.tightest_shared(3, 5) is some(circle) {
    Console.print("3 and 5 share {circle.nodes.sorted()}")  // 3 and 5 share [3, 4, 5]
  }
}
