# triangles
This Stet package finds the tightly knit groups in a network of pages, packages or accounts, and suggests the links that the network is missing. Both come from *triangles*, which are three nodes that are all linked to each other. It finds them by intersecting sorted neighbor lists with SIMD, on all cores, and takes seconds for most networks of 16 million links.

## Getting started
Make a project, and add the package to it:

    stet new groups tool empty
    cd groups
    stet add PATH/TO/THIS/FOLDER graphs/triangles

Put this in src/main.stet, and run it with `stet run src/main.stet`. The other two examples run in the same way.

```stet
import graphs/triangles { Graph }

fn main() {
  // IDs are any Ints. Links have no direction, and duplicates and self-links are dropped.
  graph = Graph([(1, 2), (1, 3), (2, 3), (2, 4), (3, 4), (4, 5), (2, 1), (5, 5)])
  Console.print("{graph.triangle_count()} triangles")  // 2 triangles

  // Each link of these communities is in at least 1 triangle inside its community.
  peeling = graph.peel()
  for community in peeling.communities(1) {
    Console.print("{community.nodes.sorted()}")  // [1, 2, 3, 4]
  }

  for it in graph.suggest(1) {
    Console.print("{it.from} and {it.to} score {it.score.to_fixed(2)}")  // 1 and 4 score 1.82
  }
}
```

To *peel* at level n is to remove the links that are in fewer than n triangles, again and again until there are none. The connected pieces that are left are the *communities*, which papers call k-trusses, with k = n + 2. Each lies inside one of a lower level.

| Call | What it returns |
|-|-|
| `Graph(links)` | The cleaned graph, which never changes |
| `nodes()`, `links()`, `node_count()`, `link_count()` | What's left after cleaning. An ID that has only self-links isn't a node |
| `has_link(a, b)`, `degree(id)`, `neighbors(id)` | What one node is linked to |
| `mutual_neighbors(a, b)` | The nodes that are linked to both |
| `triangle_count()`, `triangles_per_node()`, `triangles_per_link()` | How many triangles there are, and how many each node or link is in |
| `link_strengths()` | Each link's *strength*, which is the highest level at which peeling leaves it |
| `peel()` | A `Peeling`, which has the communities of every level |
| `peeling.communities(n)` | The communities of level n, with the most nodes first |
| `peeling.nested()` | Every community once, loosest first, each with the position of its `parent` |

Communities with equally many nodes come in an order that's always the same for one network, but it isn't the usual order of circles, which is given below.

If your nodes have names, demo/main.stet shows how to number them.

## Circles
One shared node fuses two communities, so if people belong to several groups, a single community can swallow most of the network. **Choose circles if your groups overlap,** or to ask which groups a node is in. Choose communities, which are quicker, if you want each node in at most one group of a level.

After peeling at level n, two links are *joined* if they're sides of a triangle that's left. A *circle* is a set of links that are joined, directly or by a chain, and that can't be made larger. So the circles of one level may share nodes, but never a link. A link in no triangle is in no circle, and level 0 gives what level 1 gives.

```stet
import graphs/triangles { Graph }

fn main() {
  // Two teams of three, and node 3 is in both.
  graph = Graph([(1, 2), (1, 3), (2, 3), (3, 4), (3, 5), (4, 5), (5, 6)])
  Console.print("{graph.peel().communities(1).size} community")  // 1 community

  circles = graph.circles()  // Prepare once, and then ask as often as you like.
  for circle in circles.at(1) {
    Console.print("{circle.nodes.sorted()}")  // [1, 2, 3], and then [3, 4, 5]
  }

  for (id, count) in circles.bridges(1) {
    Console.print("{id} is in {count} circles")  // 3 is in 2 circles
  }

  if circles.tightest_shared(3, 5) is some(circle) {
    Console.print("3 and 5 share {circle.nodes.sorted()}")  // 3 and 5 share [3, 4, 5]
  }
}
```

| Call | What it returns |
|-|-|
| `circles.at(n)` | The circles of level n, in the usual order |
| `circles.nested()` | Every circle once, weakest first, and in the usual order within a strength |
| `circles.of_node(id, n)` | The circles of level n that have the ID, in the usual order |
| `circles.bridges(n)` | Each node that's in two or more circles of level n, with how many. Those in the most are first, and then the smaller ID |
| `circles.tightest_shared(a, b)` | The strongest circle that has both IDs, or none. Ties go by the usual order. The IDs needn't be linked, and may be the same |

The *usual order* is most nodes first, then most links, and then by smallest link. Links are compared by their smaller ID, and then by their larger.

A `Circle` has its `nodes` and its `links`, each once and unsorted, with a link's smaller ID first. Its `strength` is the highest level at which it's a circle with just these links. Its `parent`, if it has one, is the position in `nested()` of the smallest other circle that holds all of its links.

## Suggestions
A missing link's *score* adds 1 / ln d for each shared neighbor that has d links, so a neighbor with few links counts for more. This is the Adamic-Adar index. Two nodes that share no neighbor are never suggested, so you may get fewer suggestions than you asked for, or none.

| Call | What it returns, best first |
|-|-|
| `graph.suggest(count)` | The missing links of the whole graph, with the smaller ID as `from` |
| `graph.suggest_for(id, count)` | Those of one node, with that node as `from` |
| `graph.suggest_in(circle, count)` | Those of one circle, with the smaller ID as `from` |

Among one node's suggestions of equal score, the node with more links comes first, and then the smaller ID. `suggest` applies that order to each link's less-connected end, and then to its other end.

The whole graph's suggestions tend to crowd into a few groups. `suggest_in` scores and orders a circle's as if its links were the whole network. But it leaves out a pair that the graph links, even by a link that was peeled. The next best then moves up, and no score changes.

```stet
import graphs/triangles { Graph }

fn main() {
  // One circle of four. 1 and 4 also share the neighbor 8, which is outside it.
  graph = Graph([(1, 2), (1, 3), (2, 3), (2, 4), (3, 4), (1, 8), (4, 8)])
  circles = graph.circles()
  for circle in circles.at(1) {
    for it in graph.suggest_in(circle, 10) {
      Console.print("{it.from} and {it.to} score {it.score.to_fixed(2)}")  // 1 and 4 score 1.82
    }
  }
}
```

`suggest_in` doesn't check that the circle is the graph's own. It scores another graph's circle in the same way, and leaves out the pairs that this graph links.

## Surveying a file of links
The survey command prints a network's triangle count, a summary of its communities and its ten best suggestions. It reads only standard input and refuses any argument, so give it a file with `<`. Run this in the package's folder:

    stet build src/survey/main.stet -o tmp/survey
    printf '1 2\n2 3\n3 1\n3 4\n' > tmp/links.txt
    tmp/survey < tmp/links.txt

A line ends at LF, at CR LF or at CR alone, in any mix, and CR LF counts as one ending. It may hold one of three things:
- A link is two IDs, with spaces or tabs between them, and perhaps around them. An ID is a decimal number that fits in an Int, and may have a sign and leading zeros.
- A blank line is skipped, even if it has spaces or tabs.
- A comment is skipped too. Its very first character has to be `#`, so it can't be indented or follow a link.

Given any other line, the survey prints no report, says which line isn't two IDs, and exits with status 1.

## What's proved, and what's only tested
**These are proved** for every network, if the call returns. The claims are in triangles.stet, and core/rules.stet defines the right answers in terms of the very links that you passed in.
- **Triangle counts are exact,** whatever duplicates or self-links you gave. The counts per link and per node list each link or linked ID just once. The proof includes the cleaning and the SIMD code.
- **No existing link is suggested,** and nor is a link from an ID to itself. That holds for all three calls, which also return no more than you ask for.
- **Both ends of a suggestion for a circle are ends of that circle's links.**
- **Links and neighbors are right.** `has_link` and `links` give just the links that you passed in, apart from self-links, and `links` has each once. `neighbors` and `mutual_neighbors` have just the right IDs.
- **What you're told of a node, a pair or the bridges agrees with the whole lists of circles.** `of_node` has just those circles of `at` that have the ID. `bridges` has just the IDs that are in two or more of them, with exact counts. `tightest_shared` finds a circle of `nested` that has both IDs whenever there is one, and none that has both is stronger.
- `communities(n)` lists none whose stated `strength` is below n.
- `Graph(links)` fails just when it's given 2^31 links or more.
- No call loops forever, though for a few loops that's because a check would stop them with a panic.
- The survey prints nothing on standard output if it's given any argument. That claim is in src/survey/main.stet.

**Everything else is only tested,** and that includes these:
- **Peeling and the communities are only tested.** That covers the strengths, and the rules that each link has its triangles inside its community, that peeling keeps every link that could stay, and that a tighter community lies inside a looser one.
- **Finding the circles is only tested.** That covers each circle's links, nodes, strength and parent, and that no circle or bridge is listed twice. That a circle lists no node twice is checked on every call of `circles()`.
- **Scoring and ranking are only tested.** That covers the rules that the best links are found, that none is listed twice, and that a circle's scores depend only on its own links. The proofs above would hold even if nothing were ever suggested.
- So are the answers of `nodes`, `degree`, `node_count` and `link_count`, that an ID with only self-links is left out, and that no neighbor is listed twice.
- So are the order of every list, the winner of every tie, and that the input's order and the number of cores change no answer.
- So are the survey's report and its errors.

About 400 indexes, sums and conditions are checked at run time. No input is known to fail one, but the proofs rely on them, and so don't show that a call never panics. No test has more than 16 million links, so what only happens near 2^31 is untried.

## Speed
These times are in seconds, for 16 million links on four cores of a 2 GHz Xeon with AVX-512. They vary from run to run.

| Network | `Graph` | `peel` | `circles` | `suggest(1000)` | 2,000 × `suggest_for` |
|-|-:|-:|-:|-:|-:|
| `web`: a dense core, and 307 million triangles | 1.6 | 4.9 | 8.0 | 0.6 | 0.12 |
| `social`: overlapping groups and popular accounts | 1.3 | 2.6 | 5.8 | 0.9 | 0.23 |
| `power_law`: random, with uneven degrees | 0.9 | 2.2 | 3.5 | 0.14 | 0.11 |
| `even_groups`: groups of 40 | 0.7 | 1.4 | 2.6 | 0.44 | 0.05 |
| `one_hub`: the same, and a hub that's linked to all | 0.7 | 1.5 | 3.9 | 0.5 | 0.08 |

You can run the benchmark in the package's folder:

    stet build bench/main.stet -o tmp/bench
    tmp/bench 16000000 web social

These networks have up to a million nodes. Memory peaks at 620 MB, or 730 MB with circles, which includes the caller's links until the graph is made. It grows with the nodes and links, and not with the triangles. The 4.8 million circles of the `fan` network take 2.9 s and 1,570 MB.

`Graph` counts the triangles whether or not you ask about them, so the counts then come quickly. `circles()` does its own peeling, and circles cost no time or memory until you call it. After that, `of_node` and `tightest_shared` look only at the circles of the nodes that you name, while `at`, `nested` and `bridges` go through all the circles. `suggest_in` takes under a second for a circle of 10 million links, or for 100,000 circles of five links that share a hub.

### Slow cases
- **Suggestions are slow if a great many pairs score nearly as well as the last one listed,** and a large count slows them too. All three calls stay exact, so they may have to compare every two nodes. With 300,000 users who each have about 10 of 40 tags, `suggest(500)` lists only pairs of tags, in 0.03 s. But `suggest(1000)` has to compare the users, and takes 11 to 25 s. That grows as the square of their number.
- **Suggestions are slow on dense networks.** With the benchmark at 16 million links, 2,000 calls of `suggest_for` took 13 s on `dense` and 53 s on `clique`, and `suggest(1000)` took 11 s on `dense`.
- **`suggest` can take time in the cube of a clique's size.** A *clique* has a link between every two of its nodes. On two separate cliques of 4,000, `suggest(10)` takes 6 to 13 s.
- **A network with billions of triangles can take about half a minute to peel, or for its circles.** `peel` takes 11 to 20 s on 8,400 nodes with 45% of their pairs linked, and 22 s on 20,000 points that are each linked to about 1,300 nearby.
- **Cliques of thousands are slower if they share hundreds of nodes, or lack some links.** They then take 3 to 5 s to peel, and up to 10 s for their circles. Separate cliques of 3,999 and 4,000 take half a second and 4 s.
- **`circles` can take many times as long as `peel` if all the links have one strength.** With 62,500 people who are each in two cliques of 250, `peel` takes 0.3 s and `circles` 6 to 9 s. With three groups of 2,300, where each node is linked to all those of the other two, `circles` takes about 7 s.

## Working on the package
triangles.stet has the calls, and core/ does the work. NOTES.md has the rules that a change has to keep. Check a change with `stet prove --thorough`, and then `stet test --thorough --scripts`.
- The tests in tests/ and core/ compare the answers with a slow plain version's, on small generated networks and on every network of five nodes. They also check the rules directly.
- scale/ compares them with a quicker plain version's, on over 100 networks of up to 3 million links, on one core and on four, with and without AVX-512. It compares only some of a large network's levels and nodes.
- pace/ checks that hubs, tags, unequal cliques and followed pages don't make the package slow.
- The scripts in test/ run those two, compare the survey with plain Python, and run this page's examples in a new project.
- The scripts in slow/ try the largest networks, the time limits and `suggest_in` at scale. Run them by hand.
- support/ has the made-up networks that the checks and the benchmark share.

Keep core/rules.stet, the other spec functions and each plain version separate from the code that they check, and from each other, so that one slip can't change both.
