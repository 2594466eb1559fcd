# Notes

## Open questions
None.

## Rules that must always hold
1. My triangle counts equal a plain version's exactly, whatever duplicates or self-links my input has.
2. Every link in a community has the required number of triangles inside that community.
3. Peeling never drops a link that could have stayed, and a tighter community lies wholly inside a looser one.
4. I'm never offered a link that already exists anywhere in the network, a link from a node to itself, or one link twice.
5. No link that's left out of my suggestions scores higher than one that's in them, however long near-ties take. Users whose tags together weigh far less than the last score listed don't hold them up.
6. The same network gives the same answers, in any order of its links and on any number of cores.
7. The survey never prints a report after ignoring an argument that I gave it.
8. At each level of 1 or more, every link that peeling leaves is in exactly one circle, and has at least that many triangles inside that circle.
9. Two links share a circle just when a chain of that level's triangles joins them.
10. What I'm told of a node, a pair or the bridges always agrees with the whole lists of circles.
11. Both ends of each suggestion for a circle are nodes of that circle.
12. The score of a suggestion for a circle depends only on that circle's own links.
13. The survey gives the same report, or the same error, whichever of the three endings my lines have.

## Other rules
- An ID that isn't a node is treated as one with no links, and isn't an error.
- A link that has been peeled isn't part of a community, even if both of its nodes are.
- Scores are compared as the floats that are returned. Two that are equal on paper but come from different degrees, such as 1 / ln 3 and 3 / ln 27, may differ in the last digit, and then don't tie.
- Comparing blocks of sorted IDs is the general method of intersecting, but hubs and dense cores may use bits.
- The best 1,000 suggestions among 1,500,000 users with 10 of 40 tags, and 1,000 teams of any size from 4 to 14, take 5 s at most on four cores.
- Suggestions may be slow on near-ties and on two cliques of 4,000, so long as README.md warns of it.
- Suggestions for a circle mustn't go through the whole network, even if a hub is in every circle. Asking for those of 100,000 small circles takes a few seconds at most.
- Large cliques of unequal size, such as 3,999 and 4,000 or 3,100, 3,200 and 3,300, separate or sharing a node, take 10 s at most to peel on four cores. Other networks with billions of triangles may take about half a minute, so long as README.md warns of it.
- Preparing circles, once for all levels of up to 16 million links, may take a few times as long as peeling, and five times at most where users follow many of the same pages. Cliques and other networks with billions of triangles have the same limits as for peeling instead. It takes no memory for each triangle.
- `peel` isn't to be slowed by counting each answer's triangles again. The rule on communities, the scores and the ranking need tests but no proof, so long as README.md says which they have.
