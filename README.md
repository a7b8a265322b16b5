# graphops
graphops is a Stet package that builds new graphs from yours: unions, complements, products, powers, line graphs and quotients. Many questions are easier to ask of such a graph, and the package turns a path that you find there back into a path in your own. Every new node and edge names its origin, and a graph that would be over your size limit is refused before it's built.

Add it to your project with `stet add PATH/TO/THIS/FOLDER local/graphops`.

## From a question to a path
Two couriers each take one road in every round. How soon can they swap places? In the product of the town with itself, a node says where they both are, so the answer is a shortest path.

```stet
import local/graphops { Graph, Limit, Walk }

fn main() {
  // Nodes and edges hold any data, and are numbered from 0 in the order they're given.
  town = Graph<Text, Text>.of(
    :undirected,
    ["Mill", "Square", "Market", "Harbor"],
    [(0, 1, "Old Road"), (1, 2, "High Street"), (2, 3, "Quay Street")],
  )

  // Predict the size.
  size = graphops.product_size(town, town, :tensor)
  Console.print("{size.nodes} nodes and {size.edges} edges")

  // Build the graph. This would fail with TooLarge if it were over the limit.
  pairs = graphops.product(town, town, :tensor, Limit { nodes: 1000, edges: 10_000 })

  // Find a path with Stet's graph package. Each round costs 1.
  network = pairs.graph.network() else panic("the limit is far below a network's")
  costs = List.filled(pairs.graph.edges.size, u32(1))
  path = network.shortest_path(pairs.node_of(0, 3), pairs.node_of(3, 0), costs) else {
    Console.print("They can't swap places.")
    return
  }

  // Translate it back, into a walk in the town for each courier.
  (first, second) = pairs.translate(Walk.of(path))
  Console.print(first.nodes.map(node => town.nodes[node]).join(", "))
  Console.print(second.nodes.map(node => town.nodes[node]).join(", "))
}
```

It prints:

```text
16 nodes and 18 edges
Mill, Square, Market, Harbor
Harbor, Market, Square, Mill
```

The other constructions work in the same way, and demo/main.stet shows more of them. A path is a `Walk`, which lists its nodes and its edges. A result's `graph` is an ordinary `Graph`, so it can go into another construction. Its data is its origins, which `map` can turn into data of your own.

## What's proved
- **Sizes are exact.** A prediction has the result's counts, and no result is over your limit. A construction is refused for size only if it wouldn't fit, and then it never starts to build. That `simplify` works out the right size to refuse is only tested. A restricted product's prediction succeeds exactly when building it does.
- **Origins are true.** Every node and edge names something real, and each edge joins what its origin says.
- **Most results have exactly the nodes and edges that they should.** That's proved for a disjoint union, a complement, a power, a restricted product, and a quotient or a union by key under your policy. A power's routes are shortest walks. An undirected restricted product has the directed one's nodes in the same order, and each of its edges is allowed both ways.
- **A translation is a real walk in the original, and goes the same way as yours.** It fails with `NotAWalk` exactly when your walk isn't in the derived graph, and only a quotient's can fail otherwise. A quotient's keeps to the ends that you ask for, and says `NoSuchNode` exactly when your walk is good and the original lacks one of them. A union by key's has as few legs as it can.
- **A restricted product fails only for a true reason.** It reports a directed original for an undirected result, a missing node or a forbidden start exactly when that's the first of those faults. A refusal's counts are no more than the finished result would have, and a move that it calls one-way really is.
- **`walk_through` and `walks_through` agree.** The walk is real, has your nodes, and takes the first edge from each to the next. A failure names the first position that no walk could get to.

These hold for every call that returns, so they don't rule out a panic or a call that never ends. They're proved with Ints as the data and the keys, for any `key` that depends only on a node's number and data, and for any rules that keep their answers. A restricted product's limit holds even for rules that don't, because building checks it at each edge.

## What's only tested
The tests compare most of these with plain definitions, on generated graphs that are full of parallel edges and self-loops.
- A whole product and a line graph have every node and edge of their definitions once, and no others.
- A quotient's translation finds a way whenever there is one, and by the fewest edges.
- Nodes and edges come in the stated order, and ties between routes, between legs, and between a move and its reverse are broken as stated.
- Failures have the right details. That covers the counts in `TooLarge`, the positions in a translation's failures, and which fault a restricted product or its prediction names when there are several.
- Your keys and rules are asked only what they should be, and a changed answer panics with the right words.
- Making a graph, `node_of`, `node_with`, `dropped_edges` and `network` do what they say. So do `Edge.leads` and `Transition.reversed`, which the proofs rely on for what it means to follow an edge and to reverse a move.
- The searches end without a panic, and are quick. The scripts in test/ time them on up to millions of edges. Indexes and arithmetic that the compiler can't prove safe are checked at run time.

## The constructions
| Call | Its nodes | Its edges | What `translate(walk)` returns |
|-|-|-|-|
| `union(left, right, limit)` | Those of both, each named by a `Source` | Those of both, each named by a `Source` | A side, and the same walk there |
| `union_by_key(left, right, key, policy, limit)` | A `Group` for each key | Those of both, between their groups | The fewest legs, each an unbroken walk in one original |
| `complement(graph, limit)` | The original's | A `Gap` for each two nodes with no edge | It has no translation, and returns a plain `Graph` |
| `product(left, right, kind, limit)` | Each `Pair` of their nodes | Each `Move` of that kind | A walk in each original |
| `restricted_product(left, right, kind, starts, limit, allows_pair, allows_move)` | Each allowed `Pair` that the starts reach | Each allowed `Move` between those | A walk in each original |
| `power(graph, hops, limit)` | The original's | A `Route` for each two nodes within `hops`, which `walk_of` spells out | The routes end to end |
| `line_graph(graph, limit)` | An `OldEdge` for each edge | A `Turn` wherever one edge leads on to another | The walk along those edges |
| `quotient(graph, key, policy, limit)` | A `Group` for each key | The original's, between their groups | A walk through those groups, by the fewest edges |

Each has a prediction, such as `power_size`, and fails with `TooLarge` if that's over your `Limit` on nodes or on edges. Combining a directed graph with an undirected one fails with `MixedDirections`, except in a restricted product.

A product's `kind` is `:cartesian` to move in one original, `:tensor` to move in both, or `:strong` for either. In a union, a product or a quotient, `node_of` finds what an original's node became.

### Quotients and unions by key
These merge the nodes that share a key, which is a function of a node's number and data, as in `(_, place) => place.district`. It's called once for each node. Each new edge lists the old edges that became it.

A quotient's translation takes one of those edges for each step, and stays inside a group in between. You may give it a `from` and a `to` in the original. It fails with `NoSuchNode` if one isn't there, and with `NoWayThrough` if only the merging made the walk possible.

### Restricted products
A restricted product has only what your starting pairs can reach, by the pairs and moves that you allow. This one has two robots that never share a room or a doorway:

```stet
import local/graphops { Graph, Limit }

fn main() {
  hall = Graph<Text, Text>.of(
    :undirected,
    ["West", "Middle", "East", "Siding"],
    [(0, 1, "door"), (1, 2, "door"), (1, 3, "hatch")],
  )

  robots = graphops.restricted_product(
    hall,
    hall,
    :strong,
    [(0, 2)],
    Limit { nodes: 1000, edges: 10_000 },
    allows_pair: pair => pair.left != pair.right,
    allows_move: step => step.move.left is :stays(_) or step.move.left != step.move.right,
  )

  // node_of is none for a pair that wasn't reached.
  if robots.node_of(2, 0) is not none { Console.print("They can swap ends.") }
}
```

`allows_pair` gets a `Pair`, and `allows_move` gets a `Transition`, which has two pairs and the move between them. Those hold numbers, by which a rule can look up data in the originals. A rule that you leave out allows everything.

**A rule may be asked the same thing any number of times, and has to give the same answer.** If it doesn't, building panics with "a rule has changed its answer" rather than go over your limit. A change that stays within the limit may go unnoticed, and then the result needn't match its prediction or either answer. To sample at random, make the choices first, and have the rule look them up.

The result is directed, so each way to follow an undirected edge is a move of its own. The originals may differ in direction, as a road map and an automaton do. The starts are numbered first, and the rest in the order that a breadth-first search finds them. It fails with `NoSuchNode` if a start has a missing node, then with `ForbiddenStart` if `allows_pair` forbids one, and then with `TooLarge`. `restricted_product_size` takes the same arguments, including the limit, and fails in the same ways.

`undirected_restricted_product` and its prediction also take the same arguments. The nodes are the same, but a move shares one edge with its reverse, which goes back between the same pairs by the same edges of the originals. It fails first with `DirectedOriginal` if either original is directed, and then as the directed one does. **Your rules have to allow the reverse of each move that's reached,** or it fails last with `OneWayMove`. For rules that don't, use the directed result.

### Walks from their nodes
`graph.walk_through(nodes)` makes a walk from its nodes alone, or fails with `NotAWalk`. **Each call reads the whole graph,** so hand many lists to `graph.walks_through(trips)` together. That reads the graph once, needs memory only for the trips, and returns `:walk(walk)` or `:not_a_walk(failure)` for each in your order.

## Parallel edges and self-loops
| Construction | Parallel edges | Self-loops |
|-|-|-|
| `union` | They're kept. | They're kept. |
| `product` | Each makes its own edges. | Each is a move. Two undirected edges make two moves in both, or one if either is a self-loop. |
| `restricted_product` | Each makes its own edges. | Each is followed in just one way, and isn't the same as staying put. |
| `undirected_restricted_product` | Each makes its own edges. | The same holds, and a move from a pair to itself is one self-loop. |
| `line_graph` | Each is a node. Undirected ones are joined once at each shared end. | Each is a node. A directed one also leads to itself. |
| `complement`, `power` | They count as one, and none are made. | They're ignored, and none are made. |
| `quotient`, `union_by_key` | Your `Policy` says `:keep` or `:merge`. | Your `Policy` says `:keep` or `:drop`. |

`graphops.keep_all` and `graphops.simple` are the usual policies, and `dropped_edges()` lists what one dropped. For a different policy in another construction, call `simplify(graph, policy, limit)` before or after it. That's a quotient that merges no nodes, and it has no prediction.

## Time and memory
Most constructions build millions of edges in about a second. A prediction or a refusal takes time and memory in proportion to the originals, and a translation's time goes by the walk and its result. The exceptions are below.

**Some powers stay slow.** A power searches from every node, once to count and again to build, though a refusal stops counting once it's over the limit. The nodes' numbering matters little, and 3,000 nodes that are all joined, among 200,000 others, take a second or two to predict at 2 hops. These take longer:
- `power_size` visits each pair that it counts, so billions of edges are slow. A star of 100,000 leaves takes over a minute at 2 hops.
- A dense part's time goes by the cube of its nodes, which matters above about 4,000. In a larger graph, 6,000 that are all joined take 20 seconds to predict.
- With many routes but no tight clusters, each search may read every edge within its reach. A part of 5,000 nodes with 200 random neighbors each takes 10 seconds to predict at 3 hops.

**The limit doesn't cover these:**
- A restricted product tries every move from the pairs that it reaches, including those that your rules forbid. Its prediction or refusal keeps those pairs, but no edges. Neither time nor memory goes by the whole product.
- A quotient's translation searches a group each time that the walk comes to it. A thousand steps between two groups of 50,000 nodes can take gigabytes.
- A union by key's translation looks ahead, unless taking the first merged edge that carries on gets through the whole walk in one leg. That takes time and memory up to the edges merged behind each step, added up over the steps. 20,000 steps between two keys, over a chain of 10,000 edges that alternates between them, take 3 seconds and most of a gigabyte.

NOTES.md has the finer rules, such as the order of each result and what each failure reports.
