// Powers, which join the nodes that are within some number of hops of each other.

part of graphops

// The origin of a power's edge, which is a shortest walk in the original. `Power.walk_of(edge)`
// spells that walk out.
pub data Route { edge: Size, hops: Size }

// Walks from one node share their beginnings in `trees`, so a power's memory goes by its edges and
// not by how long their walks are. `tips` has the place there where each edge's walk ends.
pub type Power { pub readonly graph: Graph<Size, Route>, trees: List<Branch>, tips: List<Size> }

// The exact size of `power(original, hops, …)`. There's no formula for it, so this searches from
// every node as `power` does, but it only needs memory in proportion to the original.
pub fn power_size<N: Owned, E: Owned>(original: Graph<N, E>, hops: Size) -> Counts {
  var search = Search.of(original, hops)
  search.count(none)
}

// Builds a graph on the same nodes, with one edge from each node to every other that it can reach
// in at most `hops` edges. Each node's origin is its number.
//
// Self-loops are ignored and none are made. Of parallel edges, a route takes the first.
//
// Counting stops once it's over the limit, so a refusal may name fewer edges than `power_size`.
pub fn power<N: Owned, E: Owned>(original: Graph<N, E>, hops: Size, limit: Limit) -> Power
    fails TooLarge {
  tested claim succeeds == limit.allows(power_size(original, hops))
  tested claim if succeeds { result.graph.counts() == power_size(original, hops) }
  claim if fails { Search.build never called }

  var search = Search.of(original, hops)
  limit.check(search.count(limit))
  search.build()
}

// The original's walk that an edge of the power stands for, from its `from` to its `to`.
pub fn Power.walk_of(self, edge: Size) -> Walk {
  require edge < @graph.edges.size

  walk_from_root(@trees, @tips[edge])
}

// Returns the original's walk that takes each edge's route in turn.
pub fn Power.translate(self, walk: Walk) -> Walk fails NotAWalk {
  @graph.check_walk(walk)
  var path = Walk.at(walk.nodes[0])
  for edge in walk.edges {
    leg = @walk_of(edge)
    path.extend(if leg.nodes[0] == path.end() { leg } else { leg.reversed() })
  }

  path
}

// A breadth-first search that can be run from one node after another. Between runs, no node is
// marked in `is_reached`.
type Search {
  direction: Direction,
  max_hops: Size,
  neighbors: List<List<Neighbor>>,
  is_reached: List<Bool>,
}

fn Search.of<N: Owned, E: Owned>(graph: Graph<N, E>, max_hops: Size) -> Search {
  Search {
    direction: graph.direction,
    max_hops,
    neighbors: graph.neighbors(),
    is_reached: List.filled(graph.nodes.size, false),
  }
}

// Adds the tree of shortest walks from one node to the end of `trees`.
fn Search.grow(edit self, root: Size, edit trees: List<Branch>) {
  first = trees.size
  trees.push(Branch { node: root, hops: 0 })
  @is_reached[root] = true

  // The tree is its own queue. In a dense graph it soon has every node, and the rest can be
  // skipped.
  full = first + @neighbors.size
  for parent in first..full {
    if parent == trees.size or trees.size == full or trees[parent].hops == @max_hops { break }
    Branch { node, hops, .. } = trees[parent]
    for next in @neighbors[node] {
      if @is_reached[next.node] { continue }
      @is_reached[next.node] = true
      trees.push(Branch { node: next.node, hops: hops + 1, edge: next.edge, parent })
    }
  }

  for branch in trees[first..] { @is_reached[branch.node] = false }
}

// An undirected pair is found from both ends, and gets its edge from the lower one.
fn Search.makes_edge(self, root: Size, node: Size) -> Bool {
  if @direction is :directed { root != node } else { root < node }
}

fn Search.count(edit self, stop_over: Limit?) -> Counts {
  var counts = Counts { nodes: @neighbors.size, edges: 0 }, tree = List<Branch>()
  for root in 0..@neighbors.size {
    if stop_over is some(limit) and not limit.allows(counts) { break }
    tree.clear()
    @grow(root, edit tree)
    counts.edges += tree.count(branch => @makes_edge(root, branch.node))
  }

  counts
}

fn Search.build(edit self) -> Power {
  var graph = Graph<Size, Route>.new(@direction, List.filled_by(@neighbors.size, node => node))
  var trees = List<Branch>(), tips = List<Size>()
  for root in 0..@neighbors.size {
    first = trees.size
    @grow(root, edit trees)
    for tip in first..trees.size {
      Branch { node, hops, .. } = trees[tip]
      if not @makes_edge(root, node) { continue }
      graph.join(root, node, Route { edge: tips.size, hops })
      tips.push(tip)
    }
  }

  Power { graph, trees, tips }
}
