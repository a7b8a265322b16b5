# Reviews

## 2027-01-06, at 1833e95
One bug, in speed. No wrong answer was found.

### Bug: a power of a large graph with a dense part takes minutes, where a second would do
**Input.** An undirected graph has an edge between each two of the nodes 0 to 2,999, and 200,000 more nodes with no edges. Call `power(graph, 2, limit)` with room to spare, or `power_size(graph, 2)`, in a program made by `stet build`.

**The right answer** is 203,000 nodes and 4,498,500 edges, in a second or two. The same edges take that long with 180,000 lone nodes, and a lone node gives a search nothing to do. README.md, as reviewed, also says that dense graphs don't slow powers down.

**What it did.** The counts were right, but building took 158 s and predicting took 78 s. It also happens when the graph is connected, as in the last row.

| Nodes that are all joined | Other nodes | `power_size` | `power` |
|-|-|-|-|
| 3,000 | 180,000 lone | 0.7 s | 1.4 s |
| 3,000 | 200,000 lone | **78 s** | **158 s** |
| 2,000 | 1 lone | 0.3 s | 0.6 s |
| 2,000 | 120,000 lone | 0.3 s | 0.5 s |
| 2,000 | 130,000 lone | **27 s** | **52 s** |
| 2,000 | A chain of 120,000, from node 1,999 | Not timed | 0.5 s |
| 2,000 | A chain of 130,000, from node 1,999 | Not timed | **46 s** |

Smaller clusters show it too. At 2 hops, 50 separate complete graphs of 300 nodes each take 1.6 s, and 100 of them take 11.8 s.

### Known gaps, for the owner to decide
README.md or NOTES.md names each of these, so they aren't counted as bugs.
1. **A rule that changes its answer can get past the limit, with no warning.** The left graph is undirected, with 2 nodes and three edges 0-1, and the right has 1 node. The kind is cartesian, the starts are (0, 0) and (1, 0), and the limit is 2 nodes and 0 edges. If `allows_move` says no six times and then yes, `restricted_product` returns 6 edges. A rule that tosses a coin, on two chains of 10 nodes, panics with "a rule has changed its answer". Should the limit hold even then?
2. **A one-way move is refused, where the ticket gives it an edge.** The left has the undirected edge 0-1, and the right has 1 node. The kind is cartesian, the start is (0, 0), and only moves to a higher left node are allowed. By TICKET.md, the undirected result has 2 nodes and 1 edge. It fails with `OneWayMove`. This is the open question in NOTES.md.
3. **The limit doesn't cover a translation's memory.** Take the `simple` quotient of a chain of 100,000 nodes by its two halves. Translating 1,000 steps back and forth, from node 0 to node 0, took 6 s and 3.6 GB, for a walk of 100,998 edges. README.md's example for a union by key took 3 s and 830 MB, as it says.
4. **The limit doesn't cover the moves that a rule forbids.** Both graphs are an undirected star of 50,000 leaves. The kind is tensor, the start is the two hubs, and a pair's nodes must be equal. The undirected result has only 50,001 nodes and 50,000 edges, but took 31 s. With 20,000 leaves it took 5 s.

### What was tried
- 30,000 rounds of random graphs, with empty ones, self-loops, parallel edges and many ties, against a separate model in Python. All agreed. They covered:
  - both restricted products and their predictions, with their order, each failure and a refusal's counts
  - whole products, line graphs, and powers of 0 to 2^56 hops with their routes
  - quotients and unions by key under each policy, with dropped edges, the shortest translation, `NoWayThrough`'s position and the choice of legs
  - products' `node_of`, `walk_through`, and an undirected restricted product's translations, including paths from `network()`.
- A chain, a star, self-loops, parallel edges and lone nodes, a million of each, through a power, a line graph, a complement, a whole and an undirected restricted product, a quotient, `simplify` and a union by key. Each was built or refused in under a second.
- README.md's three examples, from another project after `stet add`. They print what they say.
- What README.md calls proved, read against the claims. In a copy, the prover caught an undirected prediction that fails when building doesn't, and a false addition to `direction_keeps_nodes`, which nothing calls.

## 2027-01-07, at aa6f910
One bug, in speed. No wrong answer was found. The code hasn't changed since the last review, so its bug is still open too.

### Bug: a power takes a second or two minutes, depending on how the nodes are numbered
**Input.** An undirected graph has 183,000 nodes, and an edge between each two of the last 3,000. Call `power(graph, 2, limit)` with room to spare, or `power_size(graph, 2)`, in a program made by `stet build`.

**The right answer** is 183,000 nodes and 4,498,500 edges, in a second or two. The same graph takes that long when the joined nodes come first, which is the last review's fast case.

**What it did.** The counts were right, but building took 121 s and predicting took 60 s. It's as slow when the joined nodes are spread through the graph, as a user's would be. So the last review's fast rows are only fast for their numbering, and a fix for its bug should be timed on these rows too.

| Nodes | Those that are all joined | `power_size` | `power` | Refusing a limit of 1,000,000 edges |
|-|-|-|-|-|
| 183,000 | The first 3,000 | 0.8 s | 1.8 s | 0.3 s |
| 183,000 | The last 3,000 | **60 s** | **121 s** | 6.8 s |
| 183,000 | Every 61st, which is 3,000 | **60 s** | **120 s** | 6.5 s |
| 122,000 | The first 2,000 | 0.2 s | 0.4 s | 0.1 s |
| 122,000 | The last 2,000 | **15 s** | **35 s** | 6.4 s |

It also happens in a connected graph. With the nodes 0 to 2,999 all joined, and a chain of 180,000 more from node 2,999, `power` takes 2.5 s. With that graph's nodes numbered backward, it takes **114 s**.

### Known gaps, for the owner to decide
These are besides the last review's four. Each is documented, so they aren't counted as bugs.
1. **Each `walk_through` reads the whole graph, however short the walk is.** Take the `simplify` of a 1,000 by 1,000 grid, which has 1,998,000 edges. Making 10,000 walks of one step took 127 s, and translating them took 0.06 s. The function's comment says that it reads every edge, but README.md doesn't, and two of its examples make their walks this way. Should it be quicker, or should README.md warn of it?
2. **Predicting a power can take far longer than being refused it.** For an undirected star of 100,000 leaves at 2 hops, `power_size` took 73 s to count 5,000,050,000 edges. `power` refused a limit of 1,000,000 edges in 0.02 s. You've already settled that `power_size` stays exact, so the question is only whether it should also take a limit, as a restricted product's prediction does.

### What was tried
All of it was from another project, after `stet add`.
- Data and keys that aren't Ints, which the proofs don't cover. The data had NaNs, Maps and a `unique type`. The keys were texts, including empty and non-ASCII ones, tuples, lists, optionals, variants and another quotient's groups. `key` was called once for each node. That program passed `stet run`, `stet test` and `stet release`, and the compiler refused edits to a result's graph.
- Constructions of constructions, with known answers: the Petersen graph as the complement of a line graph, a 12-cube and its third power, a de Bruijn graph as 11 line graphs of two self-loops, a rook's graph made in two ways, and restricted products of two cycles.
- Powers of 400 random graphs of up to 200 nodes, with overlapping dense clusters at scattered numbers, against Floyd-Warshall. All 2,190,902 routes were shortest, and took the first of parallel edges.
- 386 shortest paths in a power of a line graph of a quotient, translated back through all three. Each was a real walk through the right groups.
- A million keys that might hash badly, such as multiples of 2^40 and texts that differ only in the middle, and restricted products along either diagonal of a million by a million pairs. Each took under a second.
- Memory: predicting a restricted product of 65,601,900 edges took 13 MB.
- Time under `stet run` and `stet test`: a union by key's translation in 200,000 legs took under a second in each.

## Since these reviews
Both bugs are fixed. So are the changing rule that got past the limit, and making many walks, for which there's now `walks_through`. The owner has settled the other gaps with no change.
