# Notes

## Open questions
None.

## Rules that must always hold
1. My triangle counts equal a plain version's exactly, whatever duplicates or self-links my input has.
2. Every link in a community has the required number of triangles inside that community.
3. Peeling never drops a link that could have stayed, and a tighter community lies wholly inside a looser one.
4. I'm never offered a link that already exists anywhere in the network, a link from a node to itself, or one link twice.
5. No link that's left out of my suggestions scores higher than one that's in them.
6. The same network gives the same answers, in any order of its links and on any number of cores.
7. The survey never prints a report after ignoring an argument that I gave it.
8. At each level of 1 or more, every link that peeling leaves is in exactly one circle, and has at least that many triangles inside that circle.
9. Two links share a circle just when a chain of that level's triangles joins them.
10. What I'm told of a node, a pair or the bridges always agrees with the whole lists of circles.
11. Both ends of each suggestion for a circle are nodes of that circle.
12. The score of a suggestion for a circle depends only on that circle's own links.
13. Users whose tags together weigh far less than the last score listed don't hold up my suggestions, which are still exactly the best.
14. The survey gives the same report, or the same error, whichever of the three endings my lines have.
15. My communities and circles are exactly what they were, however much sooner they come.

## Other rules
- An ID that appears only in self-links isn't a node.
- An ID that isn't a node is treated as one with no links, and isn't an error.
- Two tight groups that share just a node are one community, so no node is in two communities of one level.
- A link that has been peeled isn't part of a community, even if both of its nodes are.
- Two nodes that share no neighbor are never suggested, so there may be fewer suggestions than were asked for.
- Scores are compared as the floats that are returned. Two that are equal on paper but come from different degrees, such as 1 / ln 3 and 3 / ln 27, may differ in the last digit, and then don't tie.
- Among a node's suggestions of equal score, the node with more links is first, and then the smaller ID.
- Among a whole graph's suggestions of equal score, the same order is applied to each link's less-connected end, and then to its other end.
- `suggest` and `suggest_for` stay exact, however long near-ties take. They leave out no popular neighbor, and never give up. README.md has to keep its warning about the time.
- The best 1,000 suggestions among 1,500,000 users with 10 of 40 tags, and 1,000 teams of any size from 4 to 14, take 5 s at most on four cores.
- Large cliques of unequal size, such as 3,999 and 4,000 or 3,100, 3,200 and 3,300, separate or sharing a node, take 10 s at most to peel on four cores. So do their circles.
- Comparing blocks of sorted IDs stays the general method of intersecting. Hubs and dense cores may use bits.
- `peel` isn't to be slowed by counting each answer's triangles again. The rule on communities, the scores and the ranking need tests but no proof, so long as README.md says which they have.
- Circles have to serve networks of 16 million links. Preparing them, once for all levels, may take a few times as long as peeling, but no memory for each triangle.
- Where users follow many of the same pages, circles take at most five times as long as peeling.
- Other networks with billions of triangles may take about half a minute to peel, or for their circles, so long as README.md warns of it.
- `suggest` may stay slow on two cliques of 4,000, so long as README.md warns of it.
- A question about the circles of one node or one pair mustn't go through the whole network.
- Suggestions for a circle are scored, and their ties are broken, as if its links were the whole network. A count of 0 gives nothing, and so does a circle with no candidates.
- Suggestions for a circle mustn't go through the whole network, even if a hub is in every circle. Asking for those of 100,000 small circles takes a few seconds at most.
- A caller who never asks for circles pays no time or memory for them.
