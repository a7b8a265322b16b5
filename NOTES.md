# Notes

## Open questions
- **Who states the policy for parallel edges and self-loops?** Taken as both. The caller states one wherever merging nodes can create them. Every other construction has one fixed policy, which README.md states.
- **Which products?** Taken as the Cartesian, tensor and strong products, the three whose paths translate to a path in each original. The lexicographic product's don't, and it's left out.
- **Which union?** Both: one that keeps the two graphs apart, and one that merges nodes with the same key.
- **Should a union by key's translation have the fewest legs?** Taken as no: it never looks ahead. With a bus from A to B and a tram from A by B to C, the walk A, B, C changes from the bus to the tram. It can also jump between two nodes of one graph that share a key, even if that graph has an unbroken path. Looking ahead would need a search like a quotient's.
- **Should a quotient's translation have a limit of its own?** Taken as no. Finding the fewest edges takes time and memory for each member of each group in the walk, again at every visit. A limit would refuse some walks that do have a translation.

## Rules that must always hold
1. Every node and edge of a derived graph names what produced it, and that really does produce it.
2. I never get a graph that's over my size limit, and I'm refused before it's built.
3. I'm never refused for size when the graph would have fit.
4. The predicted node and edge counts are exactly those of the graph that I then get.
5. No edge is lost or made up: parallel edges and self-loops go only where the stated policy says.
6. A path that's translated back is a real path in the original, and goes the same way.

## Other rules that a user would notice
- A graph that's exactly at the limit is built.
- A refused power reports the edges that it had counted when it stopped, which may be fewer than it would have. Every other refusal reports the exact size.
- A power of 0 hops has no edges.
- Where parallel edges would do equally well, a power's route and `walk_through` take the one that was added first.
- Merged nodes and edges are numbered in the order that they first appear, and the left graph comes before the right.
- `dropped_edges()` lists edges in their originals' order, the left graph's first.
- A union by key also merges nodes of the same graph that share a key.
- A policy applies to every self-loop and parallel edge of the result, including those that the original already had. Directed edges that go opposite ways aren't parallel.
- A step that stays put in one of a product's originals is left out of that original's walk.
- If a walk in an undirected line graph turns onto an edge and off it at the same node, its translation goes along that edge and back.
- A quotient's translation has the fewest edges, whatever their data says. Which of several such walks it is isn't promised.
- `NoWayThrough` names the furthest group in the walk that the original can get to. It's also the failure for a `from` or a `to` that isn't in the walk's first or last group, or isn't a node at all.
- In a union by key, a step takes the first merged edge that carries on its leg, or else the first of all.
