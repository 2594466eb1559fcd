// Checks that peeling cliques of unequal size doesn't go through their triangles one by one,
// however many there are and however they touch.
import random { Rng }
import triangles { Graph, Link }
import ../support/shapes
import ./timing

// The baseline is cliques of equal size, whose links all go at once.
const most_times = 6.0

// A few large cliques are dense enough to be peeled as bits, and many smaller ones aren't.
table Sizes | count: Int | least: Int | most: Int {
  few       | 3          | 900        | 1100
  many      | 24         | 400        | 500
}

type Contact = separate | one_node | few_nodes | under_a_hub | outsiders

fn draw(edit rng: Rng, sizes: Sizes, contact: Contact) -> List<Link> {
  var links = List<Link>(), end = 0
  for _ in 0..sizes.count {
    size = rng.between(sizes.least, sizes.most)
    shared = match contact {
      :one_node => 1
      :few_nodes => rng.between(2, 6)
      else => 0
    }

    links.append(shapes.clique(end - shared, size))
    end += size - shared
  }

  match contact {
    :under_a_hub => links.append(List.filled_by(end, id => (-1, id)))
    :outsiders => {
      for id in 0..end {
        (a, b) = (end + 2 * id, end + 2 * id + 1)
        links.extend([(id, a), (id, b), (a, b)])
      }
    }
    else => {}
  }

  links
}

// Returns what's wrong.
pub fn problems() -> List<Text> {
  var rng = random.new(1), found = List<Text>()
  for sizes in Sizes.all {
    equal =
      Graph(List.filled_by(sizes.count, k => shapes.clique(k * sizes.most, sizes.most)).flatten())
    for contact in Contact.all {
      graph = Graph(draw(edit rng, sizes, contact))
      if timing.too_slow(most_times, () => { _ = graph.peel() }, () => { _ = equal.peel() })
          is some(times) {
        found.push(
          "{sizes} unequal cliques ({contact}) take {times.to_fixed(1)} times as long to peel as equal ones"
        )
      }
    }
  }

  found
}
