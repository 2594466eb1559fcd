# triangles
A Stet package that counts a network's triangles, peels out its tightly knit communities and suggests missing links. It works by intersecting sorted neighbor lists, sixteen IDs against sixteen with SIMD, on all cores. The long lists of hubs, and of a dense core, are also kept as bits.

Add it to a project with `stet add PATH/TO/THIS/FOLDER graphs/triangles`.

```stet
import graphs/triangles { Graph }

fn main() {
  // IDs are any Ints. Links have no direction, and duplicates and self-links are dropped.
  graph = Graph([(1, 2), (1, 3), (2, 3), (2, 4), (3, 4), (4, 5), (2, 1), (5, 5)])
  Console.print("{graph.triangle_count()} triangles")  // 2 triangles

  // Each link of these communities is in at least 1 triangle inside its community.
  peeling = graph.peel()
  for community in peeling.communities(1) {
    Console.print("{community.nodes.sorted()}")  // [1, 2, 3, 4]
  }

  for it in graph.suggest(1) {
    Console.print("{it.from} and {it.to} score {it.score.to_fixed(2)}")  // 1 and 4 score 1.82
  }
}
```
demo/main.stet does the same for people with names. To try your own network, build the survey command, and give it two IDs on each line:

    stet build src/survey/main.stet -o tmp/survey
    printf '1 2\n2 3\n3 1\n3 4\n' | tmp/survey

## Calls
| Call | What it returns |
|-|-|
| `Graph(links)` | The cleaned graph, with its triangles counted. It never changes |
| `nodes()`, `links()`, `node_count()`, `link_count()` | What's left after cleaning |
| `has_link(a, b)`, `degree(id)`, `neighbors(id)` | What one node is linked to |
| `mutual_neighbors(a, b)` | The nodes that are linked to both |
| `triangle_count()` | How many triangles there are |
| `triangles_per_node()`, `triangles_per_link()` | How many each node or link is in |
| `link_strengths()` | For each link, the most triangles that can be required without its being peeled |
| `peel()` | A `Peeling`, which has the communities of every level |
| `peeling.communities(n)` | The communities whose links are each in at least n triangles, largest first |
| `peeling.nested()` | Every community once, loosest first, each with the position of its `parent` |
| `suggest(count)` | The best missing links of the whole graph |
| `suggest_for(id, count)` | The best missing links of one node |

To *peel* is to remove the links that are in fewer than n triangles, again and again until there are none. The connected pieces that are left are the *communities*, which papers call k-trusses, with k = n + 2. Each lies inside one for a smaller n.

A missing link's *score* adds 1 / ln d for each shared neighbor that has d links, so a neighbor with few links counts for more. This is the Adamic-Adar index.

## Speed
These times are in seconds, for 16 million links among up to a million nodes, on four cores of a 2 GHz Xeon with AVX-512. They vary by a tenth from run to run. A run peaks at 500 to 620 MB, which includes the caller's 256 MB of links until the graph is made.

| Network | Triangles | `Graph` | `triangles_per_node` | `peel` | `suggest(1000)` | 2,000 × `suggest_for` |
|-|-:|-:|-:|-:|-:|-:|
| web: a dense core (R-MAT) | 307 million | 1.6 | 0.04 | 4.9 | 0.6 | 0.12 |
| social: overlapping groups, popular accounts and scattered 64-bit IDs | 27 million | 1.3 | 0.08 | 2.6 | 0.9 | 0.23 |
| power_law: random, with uneven degrees | 76 million | 0.9 | 0.05 | 2.2 | 0.14 | 0.11 |
| even_groups: groups of 40 | 21 million | 0.7 | 0.04 | 1.4 | 0.44 | 0.05 |
| one_hub: the same, and a hub that's linked to all | 28 million | 0.7 | 0.04 | 1.5 | 0.5 | 0.08 |

    stet build bench/main.stet -o tmp/bench
    tmp/bench 16000000 web social

`Graph` counts the triangles on each link once, for all the calls that need them, so `triangle_count` takes a few milliseconds. A caller who never asks about triangles pays for that too: a third to two thirds of `Graph`'s time on the first two networks, and 4 bytes a link.

`suggest` and `suggest_for` are exact, but skip the paths of two links that can't change their lists. So they're slower for a large count, or if a great many pairs score nearly as well as the best.

## What's proved, and what's only tested
Two things are proved:
- Comparing one block of IDs with another marks exactly the items of the first that the second has, and says where it has each, whatever lies past the end of either list. The loops that move from block to block are only tested, and so are the searches and the bits that replace them for hubs and dense cores.
- `Graph(links)` fails just when it's given 2^31 links or more.

Everything else is only tested:
- Cleaning, triangle counts, strengths, communities and suggestions equal those of a plain version (tests/plain.tests) on generated networks that have duplicates and self-links. Counts and strengths are also compared on every network of five nodes, and strengths both with and without the method for dense cores.
- Each community's links have their triangles inside it, no existing link is suggested, and the order of the input changes no answer.
- The survey command agrees with plain Python on one core and on four, and gives the known answers for lopsided networks of a million nodes (test/) and for a clique with over 2^32 triangles (slow/).

Indexes and sums that the compiler can't prove safe are checked at run time.
