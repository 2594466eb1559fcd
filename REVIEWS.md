# Reviews

## 2027-01-07, of commit 2d08089
I found no wrong answer and no panic. Times are for an optimized build on four cores, unless stated. They varied by up to a factor of two between runs.

### Bugs
1. **`peel` takes a minute, or over three on one core, on large cliques of unequal size.**
   - Input: every link among the IDs 0 to 3,998, and every link among 3,999 to 7,998. That's 15,992,001 links, within the 16 million that the package is to serve. Cliques of thousands arise from papers' co-authors, or from pages that all link to each other.
   - Right answer: the two cliques, in seconds. With one separate triangle *added* to this input, `peel` finds the same two in 4.5 s, or 14 s on one core. Two cliques of 4,000 take 0.4 s.
   - What it did: it gave the right communities after 55 s and 67 s in two runs, and after 196 s on one core. README.md gave no warning about `peel`'s time.
   - Like it: cliques of 3,990 and 4,000 take 73 s in `peel` and 53 s in `circles`. Cliques of 2,300 and 3,000 take 13 s, against 1.2 s with the triangle. Cliques of 3,100, 3,200 and 3,300 take 67 s even with the triangle.
2. **README.md's example of `suggest_in` didn't compile** in a project that added the package as README.md says. It gave `unknown-module`, while the other two examples ran. Its import is now corrected.

### For the owner to decide
- **Is 15 to 26 s fine for `circles`, where peeling has almost nothing to do?** You accepted 9 s as the worst known. Take the IDs 0 to 6,899 in three consecutive groups of 2,300, and link every two that are in different groups: 15,870,000 links. `peel` takes 0.25 s, and `circles` took 15 s and 26 s. README.md's 9-second case took 6 s here.
- **Is `suggest`'s time fine on dense networks?** On two separate cliques of 1,000, 2,000 or 4,000 nodes each, `suggest(10)` takes 0.2, 1.1 or 13 s to return an empty list. There are no near-ties there, and it grows as the cube of the nodes, where README.md said the square at worst.

README.md now gives these times, and bug 1's.

### What I tried
- About 1,000 generated networks of up to 2,500 nodes, through a separate caller on one to four cores, against a new plain version in Python. They mixed cliques, hubs, grids and many ties, with repeats, self-links and IDs at both ends of Int. Triangle counts, strengths, communities, circles and their queries, and all three kinds of suggestion agreed, for counts and levels from 0 to 2^56. Over 2,000 of the circles had a candidate pair whose link was peeled, and it was left out, as NOTES.md's open question says.
- The times on about 30 shapes of up to 16 million links, among them stars, wheels, bands, meshes and dense networks. Only a few of their totals were checked. The ticket's 100,000 circles take 0.2 s. README.md's slow case of tags, which you've accepted, took 23 s.
- `suggest_in` with an empty circle, which gets nothing, and with another graph's circle, which is ranked by its own links without complaint.
- The survey with no input, CR LF, a byte order mark, malformed lines, an ID that's too large, a folder as input and an empty argument.

Networks near 2^31 links are still untried, since they don't fit in memory here.
