# Notes

## Rules that must always hold
1. Every node and edge of a derived graph names what produced it, and that really does produce it.
2. The predicted counts are exactly those of the graph that I then get, and I'm refused for size, before it's built, exactly when they're over my limit. An undirected restricted product counts its undirected edges. Even if my rules change their answers, I never get a graph that's over my limit.
3. No edge is lost or made up: parallel edges and self-loops go only where the stated policy says.
4. A path that's translated back is a real path in the original, or in both originals of a whole or restricted product, and goes the same way. In a union by key, every leg is a real path in its original, and together they go the way that my walk goes.
5. A union by key never makes me change more often than my walk needs.
6. A quotient's translation tells me that a node doesn't exist exactly when my walk is good and its `from` or `to` isn't a node of the original.
7. A restricted product has every pair and move that my starts can reach by what I allow, each once, and nothing else. An undirected one has the same nodes as the directed one, in the same order.
8. However I make a walk from its nodes, I get the same walk, or the same failure.

## Other rules that a user would notice
**Refusals**
- A refused power reports the edges that it had counted when it stopped, which may be fewer than it would have. A restricted product stops at the first start or move that takes it over the limit, and reports its counts with that one included. Every other refusal reports the exact size.

**Powers, products and line graphs**
- A power of 0 hops has no edges.
- A power's edges come from each node in turn, in the order that a breadth-first search finds them. It tries a node's neighbors by their numbers, and a route is the way that it first got there, by the first of any parallel edges. An undirected pair's edge comes from its lower node.
- A step that stays put in one of a product's originals is left out of that original's walk.
- If a walk in an undirected line graph turns onto an edge and off it at the same node, its translation goes along that edge and back.

**Quotients and unions by key**
- Merged nodes and edges are numbered in the order that they first appear, and `dropped_edges()` lists edges in their originals' order. In both, the left graph comes before the right.
- A union by key also merges nodes of the same graph that share a key.
- A policy applies to every self-loop and parallel edge of the result, including those that the original already had. Directed edges that go opposite ways aren't parallel.
- A quotient's translation counts edges, whatever their data says. Which of several shortest walks it is isn't promised.
- A quotient's translation, including `simplify`'s, fails with `NotAWalk` first, then with `NoSuchNode` for `from`, and then for `to`. All three come before any search.
- `NoWayThrough` names the furthest group in the walk that the original can get to. It's also the failure for a `from` or a `to` that's a real node, but isn't in the walk's first or last group.
- In a union by key, each leg in turn goes as far along the walk as any leg that starts at that step could. A jump between two nodes that share a key starts a new leg, even within one original. A walk with no steps has one leg.
- Of legs that go equally far, the one that's taken has the earlier merged edge at the first step where they differ. If that's the same undirected edge, whose ends share a key, it's followed from its `from` to its `to`.
- A union by key's translation isn't slowed by edges that aren't behind my walk's steps, and doesn't grow with the square of the walk's length.

**Restricted products**
- The starts are numbered in my order, and a repeat counts once. Then each node in turn tries its moves: in the left alone, in the right alone, and in both, each by the left edge's number and then the right's. Edges and new pairs are numbered as they're found.
- `NoSuchNode` names the first missing node in my starts, left before right, and my rules are asked nothing. `ForbiddenStart` names the first forbidden start, whose position counts repeats.
- The rule for moves is only asked about a move from a reached pair to an allowed one.
- If a rule changes its answer, building panics at the first move that would go over my limit, or that leads to a pair that wasn't counted.
- In an undirected result, a move shares the edge of its reverse if that was found earlier. Any other move makes the next edge, which has that move's ends and origin.
- `OneWayMove` names the first move in the search's order whose reverse is forbidden. Until then, such a move counts as one edge toward the limit. One that my starts don't reach does no harm.
