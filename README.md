# triangles
A Stet package that counts a network's triangles, peels out its tightly knit communities and suggests missing links. It works by intersecting sorted neighbor lists, sixteen IDs against sixteen with SIMD, on all cores. The long lists of hubs, and of a dense core, are also kept as bits.

Add it to a project with `stet add PATH/TO/THIS/FOLDER graphs/triangles`.

```stet
import graphs/triangles { Graph }

fn main() {
  // IDs are any Ints. Links have no direction, and duplicates and self-links are dropped.
  graph = Graph([(1, 2), (1, 3), (2, 3), (2, 4), (3, 4), (4, 5), (2, 1), (5, 5)])
  Console.print("{graph.triangle_count()} triangles")  // 2 triangles

  // Each link of these communities is in at least 1 triangle inside its community.
  peeling = graph.peel()
  for community in peeling.communities(1) {
    Console.print("{community.nodes.sorted()}")  // [1, 2, 3, 4]
  }

  for it in graph.suggest(1) {
    Console.print("{it.from} and {it.to} score {it.score.to_fixed(2)}")  // 1 and 4 score 1.82
  }
}
```
demo/main.stet does the same for people with names. To try your own network, build the survey command, and give it two IDs on each line. It reads only standard input, and refuses any argument, so give it a file with `<`:

    stet build src/survey/main.stet -o tmp/survey
    printf '1 2\n2 3\n3 1\n3 4\n' > tmp/links.txt
    tmp/survey < tmp/links.txt

## Calls
| Call | What it returns |
|-|-|
| `Graph(links)` | The cleaned graph, with its triangles counted. It never changes |
| `nodes()`, `links()`, `node_count()`, `link_count()` | What's left after cleaning |
| `has_link(a, b)`, `degree(id)`, `neighbors(id)` | What one node is linked to |
| `mutual_neighbors(a, b)` | The nodes that are linked to both |
| `triangle_count()` | How many triangles there are |
| `triangles_per_node()`, `triangles_per_link()` | How many each node or link is in |
| `link_strengths()` | For each link, the most triangles that can be required without its being peeled |
| `peel()` | A `Peeling`, which has the communities of every level |
| `peeling.communities(n)` | The communities whose links are each in at least n triangles, largest first |
| `peeling.nested()` | Every community once, loosest first, each with the position of its `parent` |
| `suggest(count)` | The best missing links of the whole graph |
| `suggest_for(id, count)` | The best missing links of one node |

To *peel* is to remove the links that are in fewer than n triangles, again and again until there are none. The connected pieces that are left are the *communities*, which papers call k-trusses, with k = n + 2. Each lies inside one for a smaller n.

A missing link's *score* adds 1 / ln d for each shared neighbor that has d links, so a neighbor with few links counts for more. This is the Adamic-Adar index.

## Speed
These times are in seconds, for 16 million links among up to a million nodes, on four cores of a 2 GHz Xeon with AVX-512. They vary by a tenth from run to run. A run peaks at 500 to 620 MB, which includes the caller's 256 MB of links until the graph is made.

| Network | Triangles | `Graph` | `triangles_per_node` | `peel` | `suggest(1000)` | 2,000 × `suggest_for` |
|-|-:|-:|-:|-:|-:|-:|
| web: a dense core (R-MAT) | 307 million | 1.6 | 0.04 | 4.9 | 0.6 | 0.12 |
| social: overlapping groups, popular accounts and scattered 64-bit IDs | 27 million | 1.3 | 0.08 | 2.6 | 0.9 | 0.23 |
| power_law: random, with uneven degrees | 76 million | 0.9 | 0.05 | 2.2 | 0.14 | 0.11 |
| even_groups: groups of 40 | 21 million | 0.7 | 0.04 | 1.4 | 0.44 | 0.05 |
| one_hub: the same, and a hub that's linked to all | 28 million | 0.7 | 0.04 | 1.5 | 0.5 | 0.08 |

    stet build bench/main.stet -o tmp/bench
    tmp/bench 16000000 web social

`Graph` counts the triangles on each link once, for all the calls that need them, so `triangle_count` takes a few milliseconds. A caller who never asks about triangles pays for that too: a third to two thirds of `Graph`'s time on the first two networks, and 4 bytes a link.

`suggest` and `suggest_for` are exact, but skip the paths of two links that can't change their lists. So they're slower for a large count, or if a great many pairs score nearly as well as the last one that's listed. At worst, `suggest` takes time in the square of the number of nodes. With 300,000 users who each have about 10 of 40 tags, `suggest(500)` takes 0.03 s, since it lists only pairs of tags, but `suggest(1000)` has to compare the users, and takes 11 s.

## What's proved, and what's only tested
The package's claims are in triangles.stet. They're about the very links that you passed to `Graph`, with any duplicates and self-links, and core/rules.stet defines the right answers in those terms.

**Proved,** for every network, if the call returns:
- **Triangle counts are exact.** `triangle_count` equals what trying every three IDs gives. `triangles_per_link` and `triangles_per_node` have each link or linked ID just once, with its exact count. The proof covers all that those rest on: numbering the IDs, dropping duplicates, sorting the lists, comparing blocks and moving between them, the hubs' bits, and every batch and wave.
- **No existing link is suggested,** either way round, and nor is a link from an ID to itself. That's for both `suggest` and `suggest_for`, which also return no more than you ask for.
- `has_link` and `links` give just the links that were passed in, apart from self-links, and `links` has each once. `neighbors` and `mutual_neighbors` have just the right IDs, whether the lists are merged or searched.
- `Graph(links)` fails just when it's given 2^31 links or more.

It's also proved that no call loops forever, though for a few loops that's because a check at run time would stop them with a panic.

The survey command is proved to print nothing on standard output if it's given any argument (src/survey/main.stet). Its report is only tested, and so is how it refuses: at once, with one line on standard error and exit status 1.

**That each link of a community has its triangles inside that community is only tested.** A few steps on the way are proved, each by itself:
- Two blocks of IDs are compared correctly, and a hub's bits have just its neighbors, as far as they go.
- In a dense core, a link's count is the bits that its ends' rows share, as far as the last node that's recorded as having links.
- Of two links that leave a triangle together, just one breaks it. A waiting link's count falls by one for each loss that's listed for it, down to the level.
- `communities(n)` lists none whose `strength` is below n.

Finding the triangles that break, keeping the lists and the core's bits up to date, and joining links into communities aren't proved.

**Also only tested:**
- That peeling keeps every link that could stay, and how communities nest.
- Suggestions' scores, that the best are found, and that none is listed twice. The proof above would hold of an empty list.
- `nodes`, `degree`, `node_count` and `link_count`, that an ID with only self-links is left out, that `neighbors` and `mutual_neighbors` list no ID twice, the order of every list, and that the input's order and the number of cores change no answer.

| Tests | What they compare |
|-|-|
| tests/, core/ | The answers with a slow plain version's, on small generated networks and on every network of five nodes. They also check the rule for communities directly, and try the limits of single modules, up to a dense core's 8,192 nodes |
| src/survey/ | The survey command's output and exit status with the expected ones, with no arguments and with generated ones |
| test/at_scale.sh | The answers with a quicker plain version's (scale/), in an optimized build, on over 100 networks of 400 to 3 million links. These lie on both sides of the sizes at which the package changes its method. A large network has only some of its levels' communities and some of its nodes' suggestions compared. It runs on one core and on four, with and without AVX-512 |
| test/pace.sh | The time that suggestions take with hubs and without, in networks of close-knit teams (pace/) |
| test/*.py | The survey command with plain Python, and with the known answers for lopsided networks of a million nodes |
| slow/ | The same for dense cores of 8,192 and 8,193 nodes, for 3 million links of web and social, and for a clique with over 2^32 triangles. Run these by hand |

No test has more than 5 million links, so what only happens near 2^31 is untried.

**Checked at run time:** about 320 indexes, sums and conditions that the compiler can't prove safe. No input is known to fail one. If one failed, the call would panic. The proofs rely on these checks, and so don't show that a call never panics.
