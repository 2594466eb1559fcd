# Reviews

## 2027-01-07, of commit 2d08089
I found no wrong answer and no panic. Times are for an optimized build on four cores, unless stated. They varied by up to a factor of two between runs.

### Bugs
1. **`peel` takes a minute, or over three on one core, on large cliques of unequal size.**
   - Input: every link among the IDs 0 to 3,998, and every link among 3,999 to 7,998. That's 15,992,001 links, within the 16 million that the package is to serve. Cliques of thousands arise from papers' co-authors, or from pages that all link to each other.
   - Right answer: the two cliques, in seconds. With one separate triangle *added* to this input, `peel` finds the same two in 4.5 s, or 14 s on one core. Two cliques of 4,000 take 0.4 s.
   - What it did: it gave the right communities after 55 s and 67 s in two runs, and after 196 s on one core. README.md gave no warning about `peel`'s time.
   - Like it: cliques of 3,990 and 4,000 take 73 s in `peel` and 53 s in `circles`. Cliques of 2,300 and 3,000 take 13 s, against 1.2 s with the triangle. Cliques of 3,100, 3,200 and 3,300 take 67 s even with the triangle.
2. **README.md's example of `suggest_in` didn't compile** in a project that added the package as README.md says. It gave `unknown-module`, while the other two examples ran. Its import is now corrected.

### For the owner to decide
- **Is 15 to 26 s fine for `circles`, where peeling has almost nothing to do?** You accepted 9 s as the worst known. Take the IDs 0 to 6,899 in three consecutive groups of 2,300, and link every two that are in different groups: 15,870,000 links. `peel` takes 0.25 s, and `circles` took 15 s and 26 s. README.md's 9-second case took 6 s here.
- **Is `suggest`'s time fine on dense networks?** On two separate cliques of 1,000, 2,000 or 4,000 nodes each, `suggest(10)` takes 0.2, 1.1 or 13 s to return an empty list. There are no near-ties there, and it grows as the cube of the nodes, where README.md said the square at worst.

README.md now gives these times, and bug 1's.

### What I tried
- About 1,000 generated networks of up to 2,500 nodes, through a separate caller on one to four cores, against a new plain version in Python. They mixed cliques, hubs, grids and many ties, with repeats, self-links and IDs at both ends of Int. Triangle counts, strengths, communities, circles and their queries, and all three kinds of suggestion agreed, for counts and levels from 0 to 2^56. Over 2,000 of the circles had a candidate pair whose link was peeled, and it was left out, as NOTES.md's open question says.
- The times on about 30 shapes of up to 16 million links, among them stars, wheels, bands, meshes and dense networks. Only a few of their totals were checked. The ticket's 100,000 circles take 0.2 s. README.md's slow case of tags, which you've accepted, took 23 s.
- `suggest_in` with an empty circle, which gets nothing, and with another graph's circle, which is ranked by its own links without complaint.
- The survey with no input, CR LF, a byte order mark, malformed lines, an ID that's too large, a folder as input and an empty argument.

Networks near 2^31 links are still untried, since they don't fit in memory here.

## 2027-01-07, of commit d309888
I found no wrong answer and no panic, but two calls are far slower than they should be. Times are for an optimized build on four cores, unless stated. They varied by up to a factor of three between runs.

### Bugs
1. **`suggest(1000)` takes 3 to 9 minutes on users with tags, even where their pairs score far below the last one listed.**
   - Input: 1,500,000 users, each linked to 10 of 40 tags at random. Beside them are 1,000 separate teams of 8, each with every link but one. That's 15,027,000 links.
   - Right answer: the 780 pairs of tags, which score over 37,000, and then 220 of the teams' missing links, at 6 / ln 7 = 3.08. No two users can score above 0.78, so this isn't the case of near-ties that you accepted, and there's no large clique. It should take seconds at most: with teams of 14, whose links score 4.68, the same call takes 0.1 s.
   - What it did: it answered after 182 s and 531 s in two runs, and I stopped a third at 400 s. The four places of the list that I looked at were right.
   - Like it: with 300,000 users it takes 15 to 23 s, against 0.02 s with teams of 14.
2. **`circles` takes over half a minute, 13 to 18 times as long as `peel`, on users who follow many of the same pages.**
   - Input: 1,000 pages, 30,000 users who are each linked to a random half of them, and 150,000 random links between users. That's 15.1 million links, and 37 million triangles.
   - Right answer: the circles in about 10 s or less. NOTES.md allows "a few times as long as peeling", which takes 2.1 to 2.7 s here. Its one exception is 9 s where peeling has almost nothing to do, but these links have several strengths.
   - What it did: it took 36 s and 37 s.
   - Like it: link each of 700 nodes to all of 22,000 others, and link those others in pairs. `peel` takes 2 to 3 s, and `circles` 31 to 36 s, or 118 s on one core. With 23,000 others, and so *more* links, `circles` takes 10 to 12 s.

README.md warns of neither.

### For the owner to decide
- **Is 20 to 27 s fine for `peel` on dense networks that aren't cliques?** README.md warns only of cliques. It takes 27 s on 8,400 nodes with 45% of their pairs linked at random, and 20 s on 20,000 points that are each linked to about 1,400 nearby.
- **Should the survey refuse a file whose lines end in CR alone, if it begins with a comment?** Given `# links\r1 2\r2 3\r3 1\r`, it reports 0 nodes and exits with status 0. Without the comment, it refuses the file.

### What I tried
- 1,000 generated networks of up to 55,000 nodes and 487,000 links, against a new plain version in C++, on 1, 2, 3, 5, 7, 16 and 64 cores (set by `STET_CORES`), with and without AVX-512. They mixed dense parts, bands, hubs, trees of cliques and overlapping groups, with IDs that were plain, shifted, scattered or near the largest Int. Triangle counts, strengths, nested communities and circles with their parents, and all three kinds of suggestion agreed, with scores equal to the bit. `suggest_in` was asked of every circle, also from `parallel.map`.
- The times on about 30 more shapes of 12 to 16 million links, such as site menus, dependencies, divisors and nearby points. Their answers weren't compared.
- A chain of 2.5 million cliques of 10, which has 112.5 million links, and 100 million repeats and self-links that clean to one clique of 1,000. Their numbers of links, triangles, communities, circles and bridges were right, and `circles` took 9 s on the chain.
- The survey with tabs, no final newline, NULs, signs and leading zeros, a third column, lines of 50 MB, a line cut short, input that arrives slowly, its own output as input, closed input and a full output device.

Networks near 2^31 links are still untried.
