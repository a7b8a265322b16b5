# Notes

## Open questions
None.

## Rules that must always hold
1. Every node and edge of a derived graph names what produced it, and that really does produce it.
2. I never get a graph that's over my size limit, whatever my rules answer. If they keep their answers, I'm refused before it's built.
3. I'm never refused for size when the graph would have fit.
4. The predicted node and edge counts are exactly those of the graph that I then get.
5. No edge is lost or made up: parallel edges and self-loops go only where the stated policy says.
6. A path that's translated back is a real path in the original, and goes the same way. In a union by key, every leg is a real path in its original, and together they go the way that my walk goes.
7. A union by key never makes me change more often than my walk needs.
8. A quotient's translation tells me that a node doesn't exist exactly when my walk is good and its `from` or `to` isn't a node of the original.
9. A restricted product has every pair and move that my starts can reach by what I allow, each once, and nothing else.
10. Its predicted size is exact, and it's refused for size, before it's built, exactly when it's over my limit.
11. A path in it translates to real paths in both originals, which go the same way.
12. An undirected restricted product has the same nodes as the directed one, in the same order.
13. Its predicted size is exact, and its undirected edges are what count against my limit.
14. However I make a walk from its nodes, I get the same walk, or the same failure.

## Other rules that a user would notice
- A graph that's exactly at the limit is built.
- A refused power reports the edges that it had counted when it stopped, which may be fewer than it would have. A restricted product stops at the first start or move that takes it over the limit, and reports its counts with that one included. Every other refusal reports the exact size.
- A power of 0 hops has no edges.
- A power's edges come from each node in turn, in the order that a breadth-first search finds them. It tries a node's neighbors by their numbers, and a route is the way that it first got there. An undirected pair's edge comes from its lower node.
- Where parallel edges would do equally well, a power's route takes the one that was added first.
- Merged nodes and edges are numbered in the order that they first appear, and the left graph comes before the right.
- `dropped_edges()` lists edges in their originals' order, the left graph's first.
- A union by key also merges nodes of the same graph that share a key.
- A policy applies to every self-loop and parallel edge of the result, including those that the original already had. Directed edges that go opposite ways aren't parallel.
- A step that stays put in one of a product's originals is left out of that original's walk.
- If a walk in an undirected line graph turns onto an edge and off it at the same node, its translation goes along that edge and back.
- A quotient's translation has the fewest edges, whatever their data says. Which of several such walks it is isn't promised.
- `NoWayThrough` names the furthest group in the walk that the original can get to. It's also the failure for a `from` or a `to` that's a real node, but isn't in the walk's first or last group.
- A quotient's translation, including `simplify`'s, fails with `NotAWalk` first, then with `NoSuchNode` for `from`, and then for `to`. All three come before any search.
- In a union by key, each leg in turn goes as far along the walk as any leg that starts at that step could. A jump between two nodes that share a key starts a new leg, even within one original.
- Of legs that go equally far, the one that's taken has the earlier merged edge at the first step where they differ. If that's the same undirected edge, whose ends share a key, it's followed from its `from` to its `to`.
- A union by key doesn't look ahead if always taking the first merged edge that carries on gets through the whole walk in one leg. Otherwise it may take time and memory in proportion to the edges merged behind the walk's steps, where an edge counts at each step that it's behind. Other edges don't slow it, and it doesn't grow with the square of the walk's length.
- A restricted product's starts are numbered first, in my order, and a repeat counts once. Then each node in turn tries its moves: in the left alone, in the right alone, and in both, each by the left edge's number and then the right's. Edges and new pairs are numbered as they're found.
- A restricted product fails first for the first missing node in my starts, left before right, and my rules are asked nothing. Then it fails for the first forbidden start, whose position counts repeats, and only then for its size.
- The rule for moves is only asked about a move from a reached pair to an allowed one.
- My rules may be asked the same thing any number of times. If one changes its answer, building panics at the first move that would go over my limit, or that leads to a pair that wasn't counted.
- An undirected restricted product fails first if either original is directed, before my starts are looked at. Then it fails as the directed one does, and last for the first move in the search's order whose reverse is forbidden. Until then, such a move counts as one edge toward the limit. One that my starts don't reach does no harm.
- In an undirected restricted product, a move shares the edge of its reverse if that was found earlier. The reverse goes back between the same two pairs, by the same edges of the originals. Any other move makes the next edge, which has that move's ends and origin. So parallel edges stay apart, and a move from a pair to itself is one self-loop.
