// Checks that users whose tags together weigh far less than the last score listed don't hold up
// suggestions, whatever other links they have, and whoever has the best pairs.
import random { Rng }
import triangles { Graph, Link }
import ../support/shapes { first_team }
import ./timing

// Making the graph takes time in proportion to the links. Comparing the users takes far longer.
const most_times = 8.0

// What each user is linked to besides tags. No other user shares it.
type Belongings = nothing | dead_ends | triangle | own_clique

// Who has the best pairs.
type Winners = teams | tagged_teams | collectors

data Crowd { users: Int, tags_each: Int, belongings: Belongings, winners: Winners, team_size: Int }

fn Crowd.draw(edit rng: Rng, belongings: Belongings, winners: Winners) -> Crowd {
  Crowd {
    users: rng.between(80_000, 100_000),
    tags_each: rng.between(6, 10),
    belongings,
    winners,
    team_size: rng.between(4, 9),
  }
}

const tag_count = 40
const first_user = 100
const first_belonging = 2 * first_team

fn Crowd.links(self, edit rng: Rng) -> List<Link> {
  var links = shapes.tagged(edit rng, first_user, @users, @tags_each, tag_count)
  for user in first_user..first_user + @users { links.append(@belongings.of_user(user)) }

  links.append(match @winners {
    :teams => shapes.teams(1000, @team_size)
    :tagged_teams => shapes.teams(1000, @team_size)
      + shapes.tagged(edit rng, first_team, 1000 * @team_size, @tags_each, tag_count)
    :collectors => shapes.tagged(edit rng, first_team, 100, @tags_each + 19, tag_count)
  })

  links
}

fn Belongings.of_user(self, user: Int) -> List<Link> {
  first = first_belonging + 100 * user
  (count, among_them) = match self {
    :nothing => (0, List<Link>())
    :dead_ends => (20, List<Link>())
    :triangle => (2, shapes.clique(first, 2))
    :own_clique => (5, shapes.clique(first, 5))
  }

  List.filled_by(count, k => (user, first + k)) + among_them
}

fn Crowd.problem(self, edit rng: Rng) -> Text? {
  links = @links(edit rng)
  graph = Graph(links)
  fewest = List.filled_by(tag_count, tag => graph.degree(tag)).min() else never
  if graph.suggest(1000)[999].score < 1.5 * F64(@tags_each) / F64(fewest).ln() {
    return "the tags don't weigh far less than the last score for {self}"
  }

  times = timing.too_slow(
    most_times,
    () => { _ = graph.suggest(1000) },
    () => {
      _ = Graph(links) catch _ { panic("too many links") }
    },
  )

  "suggest takes {(try times).to_fixed(1)} times as long as making the graph of {self}"
}

// Returns what's wrong.
pub fn problems() -> List<Text> {
  var rng = random.new(1), found = List<Text>()
  for belongings in Belongings.all {
    for winners in Winners.all {
      if Crowd.draw(edit rng, belongings, winners).problem(edit rng) is some(problem) {
        found.push(problem)
      }
    }
  }

  found
}
