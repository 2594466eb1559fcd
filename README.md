# triangles
A Stet package that counts a network's triangles, peels out its tightly knit communities and circles, and suggests missing links. It works by intersecting sorted neighbor lists, sixteen IDs against sixteen with SIMD, on all cores. The long lists of hubs, and of a dense core, are also kept as bits.

Add it to a project with `stet add PATH/TO/THIS/FOLDER graphs/triangles`.

```stet
import graphs/triangles { Graph }

fn main() {
  // IDs are any Ints. Links have no direction, and duplicates and self-links are dropped.
  graph = Graph([(1, 2), (1, 3), (2, 3), (2, 4), (3, 4), (4, 5), (2, 1), (5, 5)])
  Console.print("{graph.triangle_count()} triangles")  // 2 triangles

  // Each link of these communities is in at least 1 triangle inside its community.
  peeling = graph.peel()
  for community in peeling.communities(1) {
    Console.print("{community.nodes.sorted()}")  // [1, 2, 3, 4]
  }

  for it in graph.suggest(1) {
    Console.print("{it.from} and {it.to} score {it.score.to_fixed(2)}")  // 1 and 4 score 1.82
  }
}
```
demo/main.stet does the same for people with names. To try your own network, build the survey command, and give it two IDs on each line. A line ends at LF, at CR LF or at CR alone, in any mix, and CR LF counts as one ending in an error's line number. The survey reads only standard input, and refuses any argument, so give it a file with `<`:

    stet build src/survey/main.stet -o tmp/survey
    printf '1 2\n2 3\n3 1\n3 4\n' > tmp/links.txt
    tmp/survey < tmp/links.txt

## Calls
| Call | What it returns |
|-|-|
| `Graph(links)` | The cleaned graph, with its triangles counted. It never changes |
| `nodes()`, `links()`, `node_count()`, `link_count()` | What's left after cleaning. An ID that has only self-links isn't a node |
| `has_link(a, b)`, `degree(id)`, `neighbors(id)` | What one node is linked to |
| `mutual_neighbors(a, b)` | The nodes that are linked to both |
| `triangle_count()` | How many triangles there are |
| `triangles_per_node()`, `triangles_per_link()` | How many each node or link is in |
| `link_strengths()` | For each link, the most triangles that can be required without its being peeled |
| `peel()` | A `Peeling`, which has the communities of every level |
| `peeling.communities(n)` | The communities whose links are each in at least n triangles, largest first |
| `peeling.nested()` | Every community once, loosest first, each with the position of its `parent` |
| `circles()` | A `Circles`, which has the circles of every level. Its calls are under Circles, below |
| `suggest(count)` | The best missing links of the whole graph |
| `suggest_for(id, count)` | The best missing links of one node |
| `suggest_in(circle, count)` | The best missing links of one circle. See Suggestions for a circle, below |

To *peel* is to remove the links that are in fewer than n triangles, again and again until there are none. The connected pieces that are left are the *communities*, which papers call k-trusses, with k = n + 2. Each lies inside one for a smaller n.

A missing link's *score* adds 1 / ln d for each shared neighbor that has d links, so a neighbor with few links counts for more. This is the Adamic-Adar index. Two nodes that share no neighbor are never suggested, so you may get fewer suggestions than you asked for.

Among one node's suggestions of equal score, the node with more links comes first, and then the smaller ID. `suggest` applies that order to each link's less-connected end, and then to its other end.

## Circles
One shared node fuses two communities, so if people belong to several groups, a single community can swallow most of the network. **Choose circles if your groups overlap,** or to ask which groups a node is in, and which nodes bridge them. Choose communities if you want each node in at most one group of a level, or the connected pieces. They're also quicker.

Peel at level n. Two links that are left are *joined* if they're sides of one triangle whose three links are all left. A *circle* is a set of links that are joined, directly or by a chain, and that can't be made larger. So the circles of one level may share nodes, but never a link. A link in no triangle is in no circle, and level 0 gives what level 1 gives.

```stet
import graphs/triangles { Graph }

fn main() {
  // Two teams of three, and node 3 is in both.
  graph = Graph([(1, 2), (1, 3), (2, 3), (3, 4), (3, 5), (4, 5), (5, 6)])
  Console.print("{graph.peel().communities(1).size} community")  // 1 community

  circles = graph.circles()  // Prepare once, and then ask as often as you like.
  for circle in circles.at(1) {
    Console.print("{circle.nodes.sorted()}")  // [1, 2, 3], and then [3, 4, 5]
  }

  for (id, count) in circles.bridges(1) {
    Console.print("{id} is in {count} circles")  // 3 is in 2 circles
  }

  if circles.tightest_shared(3, 5) is some(circle) {
    Console.print("3 and 5 share {circle.nodes.sorted()}")  // 3 and 5 share [3, 4, 5]
  }
}
```
`stet run demo/circles.stet` runs this.

| Call | What it returns |
|-|-|
| `circles.at(n)` | The circles of level n, in the usual order |
| `circles.nested()` | Every circle once, from the lowest strength to the highest, and in the usual order within a strength |
| `circles.of_node(id, n)` | The circles of level n that have the ID, in the usual order |
| `circles.bridges(n)` | Each node that's in two or more circles of level n, with how many. Those in the most are first, and then the smaller ID |
| `circles.tightest_shared(a, b)` | Of the circles of any level that have both IDs, the one of highest strength, or none. Ties go by the usual order. The two needn't be linked, and one ID twice gives its own tightest circle |

A `Circle` has its `nodes` and its `links`, each once and unsorted, with a link's smaller ID first. Its `strength` is the highest level at which it's a circle with just these links. Its `parent`, if it has one, is the position in `nested()` of the smallest other circle that holds all of its links.

The *usual order* is most nodes first, then most links, and then the one whose smallest link is smaller. Links are compared by their smaller ID, and then by their larger. An ID that isn't a node is in no circle, and a level above every strength has no circles and no bridges.

## Suggestions for a circle
The whole graph's suggestions tend to crowd into a few groups. `graph.suggest_in(circle, count)` takes one of the graph's circles, of any level, and returns up to `count` suggestions for it, best first and with the smaller ID as `from`.

```stet
import graphs/triangles { Graph }

fn main() {
  // One circle of four. 1 and 4 also share the neighbor 8, which is outside it.
  graph = Graph([(1, 2), (1, 3), (2, 3), (2, 4), (3, 4), (1, 8), (4, 8)])
  circles = graph.circles()
  for circle in circles.at(1) {
    for it in graph.suggest_in(circle, 10) {
      Console.print("{it.from} and {it.to} score {it.score.to_fixed(2)}")  // 1 and 4 score 1.82
    }
  }
}
```
`stet run demo/introductions.stet` runs this.

The circle is treated as a network of its own, made of just its links:
- The candidates are the pairs of its nodes that share a neighbor in it, and aren't linked.
- A score adds 1 / ln d for each neighbor that they share in the circle, where d is how many of the circle's links that neighbor has.
- Ties go as they do for `suggest`, counting only the circle's links.

**A link that exists is never suggested, even if it isn't the circle's.** Above level 1, two of a circle's nodes may have a link that was peeled. That pair is left out and the next best moves up, but no score changes.

A count of 0 gives an empty list, and so does a circle with no candidates, such as a clique.

## Speed
These times are in seconds, for 16 million links among up to a million nodes, on four cores of a 2 GHz Xeon with AVX-512. They vary by a tenth from run to run. A run peaks at 500 to 620 MB, which includes the caller's 256 MB of links until the graph is made.

| Network | Triangles | `Graph` | `triangles_per_node` | `peel` | `suggest(1000)` | 2,000 × `suggest_for` |
|-|-:|-:|-:|-:|-:|-:|
| web: a dense core (R-MAT) | 307 million | 1.6 | 0.04 | 4.9 | 0.6 | 0.12 |
| social: overlapping groups, popular accounts and scattered 64-bit IDs | 27 million | 1.3 | 0.08 | 2.6 | 0.9 | 0.23 |
| power_law: random, with uneven degrees | 76 million | 0.9 | 0.05 | 2.2 | 0.14 | 0.11 |
| even_groups: groups of 40 | 21 million | 0.7 | 0.04 | 1.4 | 0.44 | 0.05 |
| one_hub: the same, and a hub that's linked to all | 28 million | 0.7 | 0.04 | 1.5 | 0.5 | 0.08 |

    stet build bench/main.stet -o tmp/bench
    tmp/bench 16000000 web social

`Graph` counts the triangles on each link once, for all the calls that need them, so `triangle_count` takes a few milliseconds. A caller who never asks about triangles pays for that too: a third to two thirds of `Graph`'s time on the first two networks, and 4 bytes a link.

`suggest` and `suggest_for` are exact, but skip the paths of two links that can't change their lists. So they're slower for a large count, or if a great many pairs score nearly as well as the last one that's listed. Then `suggest` may compare every two nodes. With 300,000 users who each have about 10 of 40 tags, `suggest(500)` takes 0.03 s, since it lists only pairs of tags, but `suggest(1000)` has to compare the users, and takes 11 to 25 s. That grows as the square of their number. Users whose tags together weigh far less than the last score listed aren't compared. With 1,500,000 of them, and enough small teams to fill the list, `suggest(1000)` takes under a second.

On cliques of thousands of nodes, `suggest` can take time in the cube of their size. On two separate cliques of 4,000, `suggest(10)` takes 6 to 13 s.

**A network with billions of triangles can take about half a minute to peel,** and `circles` has to do that peeling too. `peel` takes 11 to 20 s on 8,400 nodes with 45% of their pairs linked at random, and 22 s on 20,000 points that are each linked to about 1,300 nearby. Cliques are quick, whatever their sizes, if they're separate or share only a few nodes: those of 3,999 and 4,000 take half a second to peel, and 4 s for their circles. Cliques of thousands that share hundreds of nodes, or lack some links, take 3 to 5 s to peel and up to 10 s for their circles.

Circles are timed here on the same networks, in seconds, beside `peel` in the same run. `circles()` does its own peeling, and nothing is spent on circles until it's called.

| Network | Circles | `peel` | `circles` | `bridges(2)` | 2,000 × `of_node` or `tightest_shared` | Peak |
|-|-:|-:|-:|-:|-:|-:|
| web | 400 | 4.2 | 8.0 | 0.03 | 0.003 | 700 MB |
| social | 73,252 | 1.9 | 5.8 | 0.05 | 0.004 | 730 MB |
| power_law | 183 | 1.8 | 3.5 | 0.03 | 0.004 | 600 MB |
| even_groups | 96,577 | 1.1 | 2.6 | 0.02 | 0.003 | 550 MB |
| one_hub | 96,062 | 1.4 | 3.9 | 0.02 | 0.003 | 650 MB |
| fan: triangles that share one hub, among 9.6 million nodes | 4.8 million | 0.8 | 2.9 | 0.2 | 0.005 | 1,570 MB |

Its memory grows with the links, and not with the triangles. `of_node` and `tightest_shared` look only at the circles of the nodes that you name, while `at`, `nested` and `bridges` go through all the circles.

If all the links have one strength, `peel` has almost nothing to do, so `circles` can take many times as long. With 62,500 people who are each in two cliques of 250, `Graph` takes 2.2 s, `peel` 0.3 s and `circles` 6 to 9 s. With three groups of 2,300, where each node is linked to all those of the other two groups, `circles` takes about 7 s. Where users follow many of the same pages, it takes about three times as long as `peel`.

`suggest_in` makes neighbor lists from the circle's links on each call, and then searches them as `suggest` does, so the warning about near-ties applies to it too. It reads the rest of the graph only to look up whether a promising pair is linked, so a hub that's in every circle doesn't slow it. With a count of 10:

| Circles | Seconds |
|-|-:|
| 100,000 of 5 links each, which all share one hub | 0.6 in all |
| one_hub's 24,706 at level 2, of about 40 nodes each | 2.9 in all |
| web's one at level 2, of 10 million links | 0.5 |
| social's largest at level 2, of 10 million links | 0.8 |

## What's proved, and what's only tested
The package's claims are in triangles.stet. Apart from those on circles, they're about the very links that you passed to `Graph`, with any duplicates and self-links, and core/rules.stet defines the right answers in those terms.

**Proved,** for every network, if the call returns:
- **Triangle counts are exact.** `triangle_count` equals what trying every three IDs gives. `triangles_per_link` and `triangles_per_node` have each link or linked ID just once, with its exact count. The proof covers every step from your links to those counts, including the cleaning and the SIMD code.
- **No existing link is suggested,** either way round, and nor is a link from an ID to itself. That's for `suggest`, `suggest_for` and `suggest_in`, which also return no more than you ask for.
- **Both ends of a suggestion for a circle belong to that circle:** each is an end of one of its `links`. That a circle's `nodes` lists just those ends is only tested.
- **Links and neighbors are right.** `has_link` and `links` give just the links that were passed in, apart from self-links, and `links` has each once. `neighbors` and `mutual_neighbors` have just the right IDs.
- **What you're told of a node, a pair or the bridges agrees with the whole lists of circles.** `of_node` has just those circles of `at` that have the ID. `bridges` has just the IDs that are in two or more of them, with their exact counts. `tightest_shared` finds a circle of `nested` that has both IDs whenever there is one, and none that has both is stronger. These say nothing of whether the lists themselves are right, which is only tested.
- `Graph(links)` fails just when it's given 2^31 links or more.

It's also proved that no call loops forever, though for a few loops that's because a check at run time would stop them with a panic.

The survey command is proved to print nothing on standard output if it's given any argument (src/survey/main.stet). Its report is only tested, and so is how it refuses: at once, with one line on standard error and exit status 1.

**Peeling and finding the communities are only tested.** That covers the rules that each link of a community has its triangles inside that community, that peeling keeps every link that could stay, and that a tighter community lies inside a looser one. It also covers `link_strengths`, and a community's `strength`. It's proved that `communities(n)` lists none whose stated `strength` is below n. A few inner steps of peeling are proved too, but they don't add up to any of these rules.

**Finding the circles is only tested.** That covers the rules that each link that peeling leaves is in exactly one circle and has its triangles inside it, and that two links share a circle just when a chain of triangles joins them. It also covers a circle's nodes, strength and parent, which circle wins a tie in `tightest_shared`, and that no circle or bridge is listed twice. That a circle lists no node twice is checked on every call of `circles()`.

**Also only tested:**
- For all three kinds of suggestion, that the scores are right, that the best are found, and that none is listed twice. The proofs above would hold even if nothing were ever suggested.
- That the scores and ties of a circle's suggestions depend only on the circle's own links.
- The answers of `nodes`, `degree`, `node_count` and `link_count`.
- That an ID with only self-links is left out, and that `neighbors` and `mutual_neighbors` list no ID twice.
- The order of every list, and that the input's order and the number of cores change no answer.

| Tests | What they compare |
|-|-|
| tests/, core/ | The answers with a slow plain version's, on small generated networks and on every network of five nodes. They also check the rules for communities and circles directly, and try the limits of single modules, up to a dense core's 8,192 nodes |
| demo/ | The examples' output with what's expected |
| src/survey/ | The survey command's output and exit status with the expected ones, with no arguments and with generated ones, and for generated lines with any mix of endings |
| test/at_scale.sh | The answers with a quicker plain version's (scale/), in an optimized build, on over 100 networks of 400 to 3 million links. These lie on both sides of the sizes at which the package changes its method. A large network has only some of its levels' communities and some of its nodes' suggestions compared. It runs on one core and on four, with and without AVX-512 |
| test/circles_at_scale.sh | The same for circles, starting from the package's strengths. It compares some levels of a large network, and some of its nodes and pairs. Parents are compared only in tests/ |
| test/pace.sh | The time that suggestions take with hubs and without, in networks of close-knit teams (pace/), and beside crowds of users with tags. The time to peel unequal cliques with that for equal ones. The time of `circles` with that of `peel`, and the answers and time for every node of a fan of 300,000 circles. The suggestions for 100,000 circles that share a hub, and their time |
| test/pace_of_pages.sh | The time of `circles` with that of `peel`, where users follow many of the same pages |
| test/*.py | The survey command with plain Python, and with the known answers for lopsided networks of a million nodes |
| slow/ | The same for dense cores of 8,192 and 8,193 nodes, for 3 million links of web and social, and for a clique with over 2^32 triangles. Also `suggest_in` with the quicker plain version, on up to three circles of each network of test/at_scale.sh, starting from the package's links and circles. slow/waits.sh times tagged users, unequal cliques and followed pages at up to 16 million links, and checks the answers that are known. Run these by hand |

No test has more than 16 million links, so what only happens near 2^31 is untried.

**Checked at run time:** about 400 indexes, sums and conditions that the compiler can't prove safe. No input is known to fail one. If one failed, the call would panic. The proofs rely on these checks, and so don't show that a call never panics.
