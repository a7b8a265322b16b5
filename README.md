# graphops
A Stet package that builds graphs from your graphs: unions, complements, products, powers, line graphs and quotients. Every derived node and edge names its origin, paths translate back to the originals, and a graph that would be over your size limit is refused before it's built.

Add it to your project with `stet add PATH/TO/THIS/FOLDER local/graphops`.

```stet
import local/graphops { Graph, Limit }

fn main() {
  // Nodes and edges hold any data, and are numbered from 0 in the order they're given.
  roads = Graph<Text, Text>.of(
    :undirected,
    ["Mill", "Square", "Harbor"],
    [(0, 1, "Old Road"), (1, 2, "Quay Street")],
  )

  size = graphops.line_graph_size(roads)
  Console.print("{size.nodes} nodes, {size.edges} edge")  // 2 nodes, 1 edge

  // A derived graph's data is its origins, which `map` can turn into data of your own.
  lines = graphops.line_graph(roads, Limit { nodes: 1000, edges: 10_000 })
  named = lines.graph.map(road => roads.edges[road.edge].data, turn => roads.nodes[turn.node])
  Console.print("{named.nodes[0]} ends at {named.edges[0].data}")  // Old Road ends at Square

  trip = lines.translate(lines.graph.walk_through([1, 0]))
  Console.print(trip.nodes.map(node => roads.nodes[node]).join(", "))  // Harbor, Square, Mill
}
```

demo/main.stet is a longer example.

## The constructions
| Call | A node's origin | An edge's origin | `translate(walk)` returns |
|-|-|-|-|
| `union(left, right, limit)` | `Source`: a side and a node | `Source`: a side and an edge | A side, and the walk there |
| `union_by_key(left, right, key, policy, limit)` | `Group`: a key and its nodes | The edges that became it | The fewest legs, each an unbroken walk in one original |
| `complement(graph, limit)` | The same node | `Gap`: a pair with no edge | Not offered, since the original has none of its edges |
| `product(left, right, kind, limit)` | `Pair`: a node of each | `Move`: what it does in each | A walk in each original |
| `restricted_product(left, right, kind, starts, limit, allows_pair, allows_move)` | `Pair` | `Move` | A walk in each original |
| `undirected_restricted_product`, with the same arguments | `Pair` | `Move` | A walk in each original |
| `power(graph, hops, limit)` | The same node | `Route`: a shortest walk, which `walk_of` spells out | The routes end to end |
| `line_graph(graph, limit)` | `OldEdge` | `Turn`: two edges and where they meet | The walk along those edges |
| `quotient(graph, key, policy, limit)` | `Group`: a key and its nodes | The edges that became it | A real walk through those groups, by the fewest edges |

- `complement` returns a `Graph`, and the others return a value whose `graph` field is one. So a result can go into another construction.
- A product's `kind` is `:cartesian` (move in one original), `:tensor` (move in both) or `:strong` (either).
- `key` is a function of a node's number and data, as in `(_, place) => place.district`.
- `node_of` finds the node that an original's node became in a union, a product or a quotient.
- A path is a `Walk`, which lists its nodes and its edges. To search a graph, `network()` hands it to Stet's `graph` package, and `Walk.of(path)` takes a shortest path back.
- `translate` fails with `NotAWalk` if the walk isn't in the derived graph. A quotient's also takes a `from` and a `to`, and fails with `NoSuchNode` if the original doesn't have one of them, or with `NoWayThrough` if only the merging made the walk possible.
- A union by key's legs each go as far along the walk as they can. Of those that go equally far, it takes the one with the earlier merged edge where they first differ.
- Combining a directed graph with an undirected one fails with `MixedDirections`, except in a restricted product. `restricted_product` accepts it, and `undirected_restricted_product` fails with `DirectedOriginal`.

## Making walks from their nodes
`graph.walk_through(nodes)` makes one walk, by the first of any parallel edges, or fails with `NotAWalk` and the first position that it can't get to. **Each call reads the whole graph,** so hand many lists to `walks_through` together. It returns the same walk or failure for each, in your order:

```stet
import local/graphops { Graph }

fn main() {
  roads = Graph<Text, Text>.of(
    :undirected,
    ["Mill", "Square", "Harbor"],
    [(0, 1, "Old Road"), (1, 2, "Quay Street")],
  )

  trips: List<List<Size>> = [[2, 1, 0], [0, 2]]
  for number, outcome in roads.walks_through(trips) {
    match outcome {
      :walk(walk) => Console.print("Trip {number} takes {walk.edges}")  // Trip 0 takes [1, 0]
      :not_a_walk(e) => Console.print("Trip {number} fails at {e.position}")  // Trip 1 fails at 1
    }
  }
}
```

Its time goes by the graph's edges once, plus the trips' steps, and its memory just by the trips. 10,000 short trips in a graph of 2 million edges take well under a second, even through a hub.

## Restricted products
`restricted_product` builds only the part of a product that your starting pairs can reach, by the pairs and moves that you allow. This one pairs an undirected road map with a directed automaton that says "one toll at most":

```stet
import local/graphops { Graph, Limit }

fn main() {
  roads = Graph<Text, Text>.of(
    :undirected,
    ["Mill", "Farm", "Square", "Harbor"],
    [(0, 1, "toll"), (1, 2, "toll"), (0, 2, "free"), (2, 3, "toll")],
  )
  tolls = Graph<Text, Text>.of(
    :directed,
    ["none paid", "one paid"],
    [(0, 0, "free"), (0, 1, "toll"), (1, 1, "free")],
  )

  trips = graphops.restricted_product(
    roads,
    tolls,
    :tensor,
    [(0, 0)],
    Limit { nodes: 1000, edges: 10_000 },
    allows_move: step => {
      step.move.left is :follows(road)
        and step.move.right is :follows(rule)
        and roads.edges[road].data == tolls.edges[rule].data
    },
  )

  network = trips.graph.network() else return
  harbor = trips.node_of(3, 1) else return  // It's none if the pair wasn't reached.
  path = network.shortest_path(0, harbor, List.filled(trips.graph.edges.size, u32(1))) else return
  (trip, _) = trips.translate(graphops.Walk.of(path))
  Console.print(trip.nodes.map(node => roads.nodes[node]).join(", "))  // Mill, Square, Harbor
}
```

- `allows_pair` gets a `Pair`. `allows_move` gets a `Transition`, which has the pairs `from` and `to`, and the `move` between them. Those hold numbers, by which a rule looks up data in the originals. A rule that's left out allows everything.
- A rule may be asked the same thing again, and has to give the same answer. If one doesn't, you still never get a graph that's over your limit: rather than go over it, building panics with "a rule has changed its answer". **A change that leaves the result within your limit may go unnoticed,** and then the result needn't match its prediction or either answer. To sample at random, make the choices first, and have the rule look them up.
- The result is directed, unless you ask for an undirected one, as below. Each way to follow an undirected edge is a move of its own.
- The starts are numbered first, and the other pairs and the moves in the order that a breadth-first search finds them. NOTES.md has the exact order.
- It fails with `NoSuchNode` for the first missing node in the starts, then with `ForbiddenStart` for the first start that `allows_pair` forbids, and then with `TooLarge`.
- `restricted_product_size` takes the same arguments, including the limit, and fails in the same ways. Both stop searching once they're over the limit, so `TooLarge` has the counts so far.
- A prediction or a refusal keeps the pairs that it has found, but no edges. Time goes by the originals, the starts and the moves tried from reached pairs, including those that your rules forbid, which the `Limit` doesn't count. Neither time nor memory goes by the whole product. Two robots that keep one or two cells apart on a 100 by 100 floor have 118,004 of its 100,000,000 pairs, which are built in well under a second.

### An undirected result
`undirected_restricted_product` and `undirected_restricted_product_size` take the same arguments. A move and its reverse share one edge, so the result can go into a union with your other undirected graphs:

```stet
import local/graphops { Graph, Limit }

fn main() {
  hall = Graph<Text, Text>.of(
    :undirected,
    ["West", "Middle", "East", "Siding"],
    [(0, 1, "door"), (1, 2, "door"), (1, 3, "hatch")],
  )

  // Two robots never share a room, or a doorway.
  robots = graphops.undirected_restricted_product(
    hall,
    hall,
    :strong,
    [(0, 2)],
    Limit { nodes: 12, edges: 18 },  // The directed result has 36 edges.
    allows_pair: pair => pair.left != pair.right,
    allows_move: step => step.move.left is :stays(_) or step.move.left != step.move.right,
  )

  (first, _) = robots.translate(robots.graph.walk_through([11, 8, 4, 1, 0]))
  rooms = first.nodes.map(node => hall.nodes[node])
  Console.print(rooms.join(", "))  // East, Middle, Siding, Middle, West
}
```

- The nodes and their numbers are those of the directed result, so `node_of` gives the same answers. A walk translates whichever way it follows an edge.
- Each move in turn makes an edge with its own ends and origin, unless its reverse was found earlier. The reverse, `step.reversed()`, goes back between the same two pairs by the same edges of the originals.
- The limit, the prediction and a refusal's counts go by these undirected edges. A prediction or a refusal still keeps no edges. The two robots on a 100 by 100 floor need 741,688 edges instead of 1,483,376, and are built in well under a second.
- If either original is directed, it fails with `DirectedOriginal`, before your starts are looked at. Then it fails as the directed one does.
- **Your rules have to allow the reverse of each move that's reached.** If they don't, and the size fits, it fails with `OneWayMove`, which names the first such move. An undirected edge would let a path make the move that you forbade, so use the directed result for rules like that.

## Sizes and limits
Each construction has a function that predicts its exact size, such as `product_size(left, right, kind)`. If that's over the `Limit` on nodes or on edges, the construction fails with `TooLarge`. Except for a restricted product's, a prediction or a refusal only takes memory in proportion to the originals. Its time is about in proportion too, except that a power has to search from every node.

A power's time depends little on how the nodes are numbered, or on the size of the graph around a dense part. With 3,000 nodes that are all joined, anywhere among 200,000 others, a power of 2 hops is predicted in a second or two. Building searches twice, and takes about twice as long. A refusal stops counting once it's over the limit. **These powers stay slow:**
- **One with billions of edges,** since `power_size` visits each pair that it counts. A star of 100,000 leaves takes over a minute to predict at 2 hops, though `power` refuses a limit of a million edges at once.
- **One with a dense part of more than about 4,000 nodes,** since the time goes by the cube of that number. 6,000 nodes that are all joined, in a larger graph, take 20 seconds to predict.
- **One with many ways between the same nodes, but no tight clusters.** At worst, the search from each node reads every edge within its reach. A part of 5,000 nodes that each have 200 random neighbors takes 10 seconds to predict at 3 hops.

A translation's time goes by the walk and its result, except that a quotient's searches a group each time that the walk comes to it, and the `Limit` doesn't cover that. A thousand steps between two groups of 50,000 nodes can take gigabytes.

A union by key's translation also searches, unless taking the first merged edge that carries on gets it through the whole walk in one leg. That takes time and memory up to the number of edges merged behind each step, added up over the steps, and the `Limit` doesn't cover it either. It matters when a long walk keeps repeating a heavily merged step: 20,000 steps between two keys, over a chain of 10,000 edges that alternates between them, take 3 seconds and most of a gigabyte.

## Parallel edges and self-loops
| Construction | Parallel edges | Self-loops |
|-|-|-|
| `union` | Kept | Kept |
| `product` | Each makes its own edges | Each is a move. Two undirected edges make two moves in both, or one if either is a self-loop |
| `restricted_product` | Each makes its own edges | Each is followed in just one way, and isn't the same as staying put |
| `undirected_restricted_product` | Each makes its own edges | The same, and a move from a pair to itself is one self-loop |
| `line_graph` | Each is a node. Undirected ones are joined once at each shared end | Each is a node. A directed one also leads to itself |
| `complement`, `power` | Count as one, and none are made | Ignored, and none are made |
| `quotient`, `union_by_key` | Your `Policy` says `:keep` or `:merge` | Your `Policy` says `:keep` or `:drop` |

`graphops.keep_all` and `graphops.simple` are the usual policies, and `dropped_edges()` lists what one dropped. For a different policy in another construction, call `simplify(graph, policy, limit)` before or after it. That's a quotient that merges no nodes.

## What's proved
These hold for every call that returns, so they don't rule out a panic or a call that never ends. The proofs are checked with Ints as the data and the keys, for any `key` that depends only on a node's number and data, and for any rules that always give the same answers. That a restricted product is within your limit is also proved for rules that change their answers, because building checks it at each edge.

**Sizes**
- No result is over the limit, and a refused construction never starts to build its result.
- The predicted counts are exactly the result's, and a construction is refused for its size only if they're over the limit. `simplify` has no prediction. The size that it refuses is over your limit, but that it's the right size is only tested.
- A restricted product's prediction succeeds exactly when building it does, whether the result is directed or undirected.

**Why building a restricted product fails.** There are no other failures than these:
- `DirectedOriginal`, exactly when you ask for an undirected result and an original is directed.
- Otherwise `NoSuchNode`, exactly when a start has a missing node.
- Otherwise `ForbiddenStart`, exactly when your rule forbids a start.
- `TooLarge`, whose counts are over the limit, and no more than the finished result would have.
- `OneWayMove`, only for an undirected result. It names a real move from a reached pair, which you allow while you forbid its reverse.

**Origins**
- A disjoint union names each node and edge of both originals once, and each edge joins what its origin does.
- In a product or a line graph, every node names something real, and every edge joins what its origin says.
- A restricted product has the starts, and every allowed move to an allowed pair from each pair that it has. Each pair and move is there once, and is real and allowed, and each move is of the product's kind. Each pair is a start, or has a move into it from an earlier pair.
- An undirected restricted product has the same nodes as the directed one, in the same order. A move and its reverse are there as one edge, and each edge is allowed both ways.
- A complement and a power have the original's nodes, and no self-loops or parallel edges. A complement joins two nodes exactly when the original doesn't. A power joins them exactly when a walk of at most `hops` edges does, and its route is a real walk between them, and a shortest one.
- A quotient, `simplify` and a union by key have one group for each key that occurs, whose members are exactly the nodes with that key. Each old edge is either a self-loop that the policy drops, or is named by exactly one new edge, which joins the groups of its ends. A new edge names at least one old edge: just one with `:keep`, and with `:merge` no two new edges are parallel.

**Making walks.** `walk_through` and `walks_through` give the same walk or the same failure for the same nodes. The walk is real, has those nodes, and takes the first edge from each to the next. A failure names the first position that no walk could get to.

**Translations.** Each fails with `NotAWalk` exactly when the walk isn't in the derived graph, and only a quotient's can fail otherwise. That fails with `NoSuchNode` exactly when the walk is good and `from` or `to` isn't a node of the original, and names the first that isn't. What a translation returns is a real walk in the original, and goes the same way:

| From | The walk that's returned |
|-|-|
| A disjoint union | Has the same nodes and edges |
| A product, whole or restricted | Starts and ends at the right nodes, and takes the edges that the moves follow, in order |
| A line graph | Takes the edges that were visited and makes the same turns, in order. It has no other edge, except to come back along one for a second turn at the same node |
| A power | Passes the same nodes in order, each a route's length after the last |
| A quotient | Takes an edge behind each step in order, stays inside a group between them, and keeps to `from` and `to` |
| A union by key | Is in legs that take an edge behind each step in order, from and to the right groups, and no other edge. No such legs could be fewer, and a walk with no steps has one. A leg may start at a different node from the one that the last ended at, even in the same original |

## What's only tested
Most of these are compared with plain definitions, on generated graphs that are full of parallel edges and self-loops.
- That a whole product and a line graph have every node and edge of their definitions, each once, and no others.
- That a quotient's translation finds a way whenever there is one, and by the fewest edges.
- The order of a restricted product's nodes and edges, which of a move and its reverse gives an undirected edge its ends, which missing node, forbidden start or one-way move it names, that `TooLarge` comes before `OneWayMove`, that its prediction fails with the same failure, what its rules are asked, and what the panic says when one changes its answer.
- The exact sizes that `TooLarge` reports, including `simplify`'s, and the positions that a translation's `NotAWalk` and `NoWayThrough` report.
- The order of merged nodes and edges and of a power's edges, and which of several shortest walks or parallel edges a route takes.
- Which legs a union by key returns, of those that are equally few.
- How long anything takes, and that the search in a quotient's or a union by key's translation ends without a panic.
- `node_of`, `node_with`, `dropped_edges`, `network`, and making a graph.
- `Edge.leads`, which says what following an edge means, for both the code and the proofs, and `Transition.reversed`, which does the same for a move's reverse.

test/large.stet also runs each construction on millions of edges, where each takes about a second or less, and translates some long walks. test/crowds.stet checks that hubs and merged edges don't slow translations down, and test/restricted.stet that a restricted product's time doesn't go by the whole product. test/powers_of_dense_graphs.stet times powers of dense graphs, and test/powers_of_fixed_clusters.stet and test/powers_of_random_clusters.stet time those of large graphs with dense parts, under several numberings. test/trips.stet times making many walks. Indexes and arithmetic that the compiler can't prove safe are checked at run time.
