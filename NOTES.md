# Notes

## Open questions about the spec
- **Do two tight groups that share only a node form one community?** Here they do. A community is a connected piece of what's left after peeling, so no node is in two communities of one level. The other usual reading joins links only through triangles, and would keep apart groups that share just a node.
- **How much more should a shared neighbor with few connections weigh?** Here one with d links weighs 1 / ln d (the Adamic-Adar index).
- **Do links have a direction?** Here they don't, so (1, 2) and (2, 1) are duplicates.
- **Must every intersection compare blocks of sorted IDs?** Here that's the general method, for counting, peeling and scoring. But a hub's list is looked up as bits, and a dense core is peeled with both lists as bits, 512 IDs to a block. On a web-like network, that's how most triangles are found.
- **Is an exact `suggest` worth a long wait?** Here it's always exact, so it can take time in the square of the number of nodes when very many pairs nearly tie (README.md, Speed). The alternatives are to leave out shared neighbors with very many links, or to fail after a given amount of work.

## Rules that must always hold
1. My triangle counts equal a plain version's exactly, whatever duplicates or self-links my input has.
2. Every link in a community has the required number of triangles inside that community.
3. Peeling never drops a link that could have stayed, and a tighter community lies wholly inside a looser one.
4. I'm never offered a link that already exists, a link from a node to itself, or one link twice.
5. No link that's left out of my suggestions scores higher than one that's in them.
6. The same network gives the same answers, in any order of its links and on any number of cores.
7. The survey never prints a report after ignoring an argument that I gave it.

## Other rules
- An ID that appears only in self-links isn't a node.
- An ID that isn't a node is treated as one with no links, and isn't an error.
- A link that has been peeled isn't part of a community, even if both of its nodes are.
- Two nodes that share no neighbor are never suggested, so there may be fewer suggestions than were asked for.
- Scores are compared as the floats that are returned. Two that are equal on paper but come from different degrees, such as 1 / ln 3 and 3 / ln 27, may differ in the last digit, and then don't tie.
- Among a node's suggestions of equal score, the node with more links is first, and then the smaller ID.
- Among a whole graph's suggestions of equal score, the same order is applied to each link's less-connected end, and then to its other end.
