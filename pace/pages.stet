// Checks that circles take a few times as long as peeling where users follow many of the same
// pages, however many times longer a page's row is than a user's.
import random { Rng }
import triangles { Graph, Link }
import ../support/shapes
import ./timing

const most_times = 5.0

// What the network has besides friends, which give it its triangles.
type Extra = nothing | linked_pages | bystanders

data Site { pages: Int, users: Int, share: F64, has_couples: Bool, extra: Extra }

fn Site.draw(edit rng: Rng, users_per_page: Int, extra: Extra) -> Site {
  share = 0.5 + rng.float() / 2.0
  pages = (2.5e6 / share / F64(users_per_page)).sqrt().to_int() else never
  Site { pages, users: pages * users_per_page, share, has_couples: rng.chance(0.5), extra }
}

fn Site.links(self, edit rng: Rng) -> List<Link> {
  var links = shapes.followers(edit rng, @pages, @users, @share)
  links.append(
    if @has_couples {
      shapes.couples(@pages, @users)
    } else {
      shapes.strays(edit rng, @pages, @users, 3 * @users)
    }
  )

  match @extra {
    :nothing => {}
    :linked_pages => links.append(shapes.strays(edit rng, 0, @pages, @pages / 4))
    :bystanders => links.append(shapes.couples(@pages + @users, 80 * @users))
  }

  links
}

fn main() -> u8 {
  var rng = random.new(1), status: u8 = 0
  for least in [3, 8, 20, 33] {
    for extra in Extra.all {
      site = Site.draw(edit rng, rng.between(least, least + least / 2), extra)
      graph = Graph(site.links(edit rng))
      times = timing.too_slow(most_times, () => { _ = graph.circles() }, () => { _ = graph.peel() })
      if times is some(it) {
        Console.print("circles take {it.to_fixed(1)} times as long as peeling for {site}")
        status = 1
      }
    }
  }

  status
}
