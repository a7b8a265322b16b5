// Powers, which join the nodes that are within some number of hops of each other.

part of graphops

// The origin of a power's edge, which is a shortest walk in the original. `Power.walk_of(edge)`
// spells that walk out.
pub data Route { edge: Size, hops: Size }

// Walks from one node share their beginnings in `trees`, so a power's memory goes by its edges and
// not by how long their walks are. `tips` has the place there where each edge's walk ends.
pub type Power { pub readonly graph: Graph<Size, Route>, trees: List<Branch>, tips: List<Size> }

// The exact size of `power(original, hops, …)`. There's no formula for it, so this searches from
// every node as `power` does, but it only needs memory in proportion to the original.
pub fn power_size<N: Owned, E: Owned>(original: Graph<N, E>, hops: Size) -> Counts {
  claim result.nodes == original.nodes.size and result.edges == original.near_pairs(hops)

  var search = Search.of(original, hops)
  proof same_pairs(original, search.neighbors, hops, original.nodes.size)
  search.count(none)
}

// Builds a graph on the same nodes, with one edge from each node to every other that it can reach
// in at most `hops` edges. Each node's origin is its number.
//
// Self-loops are ignored and none are made. Of parallel edges, a route takes the first.
//
// Counting stops once it's over the limit, so a refusal may name fewer edges than `power_size`.
pub fn power<N: Owned, E: Owned>(original: Graph<N, E>, hops: Size, limit: Limit) -> Power
    fails TooLarge {
  claim succeeds
    == (original.nodes.size <= limit.nodes and original.near_pairs(hops) <= limit.edges)
  claim if power_size(original, hops) returns size {
    if succeeds { result.graph.counts() == size }
  }

  claim if succeeds {
    result.graph.is_within(limit) and result.comes_from(original)
  }

  claim if succeeds { result.joins_near_pairs(original, hops) }
  claim if fails { Search.build never called }

  var search = Search.of(original, hops)
  proof same_pairs(original, search.neighbors, hops, original.nodes.size)
  limit.check(search.count(limit))
  spec neighbors = search.neighbors
  near = search.build()
  proof near_is_reached(original, neighbors, hops)
  near
}

// The original's walk that an edge of the power stands for, from its `from` to its `to`.
pub fn Power.walk_of(self, edge: Size) -> Walk {
  require edge < @graph.edges.size
  claim every original: Original {
    if @comes_from(original) {
      original.has_walk(result)
        and result.nodes[0] == @graph.edges[edge].from
        and result.end() == @graph.edges[edge].to
        and result.edges.size == @graph.edges[edge].data.hops
    }
  }

  walk_from_root(@trees, @tips[edge])
}

// Returns the original's walk that takes each edge's route in turn.
pub fn Power.translate(self, walk: Walk) -> Walk fails NotAWalk {
  claim succeeds == @graph.has_walk(walk)
  claim if succeeds {
    every original: Original {
      if @comes_from(original) {
        original.has_walk(result) and @goes_the_same_way(result, walk, walk.edges.size)
      }
    }
  }

  @graph.check_walk(walk)
  var path = Walk.at(walk.nodes[0])
  for at, edge in walk.edges {
    invariant every original: Original {
      if @comes_from(original) {
        original.has_walk(path) and @goes_the_same_way(path, walk, at)
      }
    }

    leg = @walk_of(edge)
    path.extend(if leg.nodes[0] == path.end() { leg } else { leg.reversed() })
  }

  path
}

// Each node is the original's with its number, and each edge names a route of real edges between
// its ends.
pub spec fn Power.comes_from<N: Owned, E: Owned>(self, original: Graph<N, E>) -> Bool {
  @graph.direction == original.direction
    and @graph.nodes.size == original.nodes.size
    and (every number, node in @graph.nodes { node == number })
    and original.has_forest(@trees)
    and are_routes(@graph.edges, @trees, @tips)
}

// Two different nodes have one edge if they're within `hops`, and otherwise none. No walk is
// shorter than an edge's route.
pub spec fn Power.joins_near_pairs<N: Owned, E: Owned>(
  self,
  original: Graph<N, E>,
  hops: Int,
) -> Bool {
  @graph.is_simple()
    and (every edge in @graph.edges {
      edge.data.hops <= hops
        and original.reaches(edge.from, edge.to, edge.data.hops)
        and not original.reaches(edge.from, edge.to, edge.data.hops - 1)
    })
    and every from in 0..original.nodes.size {
      every to in 0..original.nodes.size {
        if is_simple_edge(from, to, original.nodes.size, original.direction)
            and original.reaches(from, to, hops) {
          has_edge(@graph.edges, from, to)
        }
      }
    }
}

spec fn are_routes(edges: [Edge<Route>], trees: [Branch], tips: [Size]) -> Bool {
  is_forest(trees) and tips.size == edges.size and every at, edge in edges {
    tip = tips[at]
    tip < trees.size
      and edge.data.edge == at
      and edge.data.hops == trees[tip].hops
      and edge.from == trees[ancestor(trees, tip, 0)].node
      and edge.to == trees[tip].node
  }
}

// The path passes the nodes of the walk's first `count` steps, each a route's length after the
// last.
spec fn Power.goes_the_same_way(self, path: Walk, walk: Walk, count: Int) -> Bool {
  require @graph.has_walk(walk) and 0 <= count <= walk.edges.size

  path.edges.size == @hops_before(walk, count) and every at in 0..=count {
    @hops_before(walk, at) <= path.edges.size
      and path.nodes[@hops_before(walk, at)] == walk.nodes[at]
  }
}

spec fn Power.hops_before(self, walk: Walk, at: Int) -> Int {
  require @graph.has_walk(walk) and 0 <= at <= walk.edges.size
  claim result >= 0

  if at == 0 {
    0
  } else {
    @hops_before(walk, at - 1) + @graph.edges[walk.edges[at - 1]].data.hops
  }
}

// Whether some walk of at most `hops` edges leads from one node to the other.
pub spec fn Graph.reaches(self, from: Int, to: Int, hops: Int) -> Bool {
  decreases hops

  if hops <= 0 { return hops == 0 and from == to }
  from == to or any via in 0..@nodes.size {
    @reaches(from, via, hops - 1) and any edge in @edges { edge.leads(via, to, @direction) }
  }
}

// The number of pairs of different nodes that are within `hops`. An undirected pair counts once.
pub spec fn Graph.near_pairs(self, hops: Int) -> Int {
  range_list(0, @nodes.size).sum(from => @near_pairs_from(from, hops))
}

spec fn Graph.near_pairs_from(self, from: Int, hops: Int) -> Int {
  range_list(0, @nodes.size)
    .count(to => is_simple_edge(from, to, @nodes.size, @direction) and @reaches(from, to, hops))
}

// A breadth-first search that can be run from one node after another. Between runs, `reached` and
// `covered` are empty.
type Search {
  direction: Direction,
  max_hops: Size,
  neighbors: List<List<Neighbor>>,
  hubs: Hubs,
  covered: Covered,
  reached: BitSet,
}
  claim every node: Int { not @reached.has(node) }
  claim every place: Int { not @covered.has(place) }
  claim @hubs.are_for(@neighbors)
  claim every list in @neighbors {
    every next in list { next.node < @neighbors.size }
  }

fn Search.of<N: Owned, E: Owned>(graph: Graph<N, E>, max_hops: Size) -> Search {
  neighbors = graph.neighbors()
  hubs = Hubs.of(neighbors)
  covered = Covered.new(hubs)
  Search { direction: graph.direction, max_hops, neighbors, hubs, covered, reached: BitSet.new() }
}

// Adds the tree of shortest walks from one node to the end of `trees`.
fn Search.grow(edit self, root: Size, edit trees: List<Branch>) {
  require root < @neighbors.size
  claim @direction == old @direction and @max_hops == old @max_hops and @neighbors == old @neighbors
  claim (old trees).is_prefix_of(trees)
  claim is_tree(trees, old trees.size, root, @neighbors, @max_hops)
  claim is_explored(trees, old trees.size, trees.size, @neighbors, @max_hops)

  first = trees.size
  trees.push(Branch { node: root, hops: 0 })
  @reached.add(root)

  // The tree is its own queue. In a dense graph it soon has every node, and the rest can be
  // skipped.
  full = first + @neighbors.size
  for parent in first..full {
    invariant (old trees).is_prefix_of(trees) and parent <= trees.size
    invariant is_tree(trees, first, root, @neighbors, @max_hops)
    invariant is_explored(trees, first, parent, @neighbors, @max_hops)
    invariant marks_tree(@reached, trees, first)
    invariant @covered.are_reached(@hubs.places, @reached)
    invariant parent == trees.size or trees[trees.size - 1].hops <= trees[parent].hops + 1

    if parent == trees.size or trees.size == full or trees[parent].hops == @max_hops { break }
    Branch { node, hops, .. } = trees[parent]
    spec before = trees

    // Only a hub has a shortcut, which hubs.stet explains.
    to_try: ToTry = if @hubs.by_node[node] is some(hub) {
      @covered.visit(hub, @neighbors[node], @hubs.places, @reached)
    } else {
      :all
    }

    onward = match to_try {
      :all => @neighbors[node][..]
      :only(few) => few[..]
    }

    for done, next in onward {
      invariant before.is_prefix_of(trees) and trees[trees.size - 1].hops <= hops + 1
      invariant is_tree(trees, first, root, @neighbors, @max_hops)
      invariant every earlier in 0..done { @reached.has(onward[earlier].node) }

      if not @reached.add(next.node) { continue }
      trees.push(Branch { node: next.node, hops: hops + 1, edge: next.edge, parent })
    }
  }

  // If the search stopped with a full tree, it has every node, so nothing was missed.
  proof tree_fits(trees, first, root, @neighbors, @max_hops)
  for at in first..trees.size {
    invariant marks_tree(@reached, trees, at)

    @reached.remove(trees[at].node)
  }

  @covered.clear()
}

// An undirected pair is found from both ends, and gets its edge from the lower one.
fn Search.makes_edge(self, root: Size, node: Size) -> Bool {
  if @direction is :directed { root != node } else { root < node }
}

fn Search.count(edit self, stop_over: Limit?) -> Counts {
  spec all_edges = old edges_before(@neighbors.size, @neighbors, @direction, @max_hops)
  claim @direction == old @direction and @max_hops == old @max_hops and @neighbors == old @neighbors
  claim result.nodes == @neighbors.size and result.edges <= all_edges
  claim result.edges == all_edges or (stop_over is some(limit) and not limit.allows(result))

  var counts = Counts { nodes: @neighbors.size, edges: 0 }, tree = List<Branch>()
  for root in 0..@neighbors.size {
    invariant counts.edges == edges_before(root, @neighbors, @direction, @max_hops)

    proof edges_add_up(root, @neighbors.size, @neighbors, @direction, @max_hops)
    if stop_over is some(limit) and not limit.allows(counts) { break }
    tree.clear()
    @grow(root, edit tree)
    proof tree_counts_edges(tree, 0, root, @neighbors, @direction, @max_hops)
    counts.edges += tree.count(branch => @makes_edge(root, branch.node))
  }

  counts
}

fn Search.build(edit self) -> Power {
  claim result.graph.nodes.size == old @neighbors.size
  claim result.graph.edges.size
    == old edges_before(@neighbors.size, @neighbors, @direction, @max_hops)

  claim result.graph.direction == old @direction
  claim every number, node in result.graph.nodes { node == number }
  claim are_routes(result.graph.edges, result.trees, result.tips)
  claim follows_neighbors(result.trees, old @neighbors)
  claim are_near_pairs(result.graph.edges, old @neighbors, old @direction, old @max_hops)
  claim has_near_pairs(
    result.graph.edges,
    old @neighbors.size,
    old @neighbors,
    old @direction,
    old @max_hops,
  )

  var graph = Graph<Size, Route>.new(@direction, List.filled_by(@neighbors.size, node => node))
  var trees = List<Branch>(), tips = List<Size>()
  for root in 0..@neighbors.size {
    invariant graph.edges.size == edges_before(root, @neighbors, @direction, @max_hops)
    invariant are_routes(graph.edges, trees, tips) and follows_neighbors(trees, @neighbors)

    first = trees.size
    spec earlier = trees
    @grow(root, edit trees)
    proof forest_grows(earlier, trees, root, @neighbors, @max_hops)
    proof tree_counts_edges(trees, first, root, @neighbors, @direction, @max_hops)
    proof tree_has_distances(trees, first, root, @neighbors, @max_hops)
    spec before = graph.edges.size
    for tip in first..trees.size {
      invariant graph.edges.size
        == before + trees[first..tip].count(
          branch => is_simple_edge(root, branch.node, @neighbors.size, @direction)
        )

      invariant are_routes(graph.edges, trees, tips)
      invariant are_near_pairs(graph.edges, @neighbors, @direction, @max_hops)
      invariant every at, edge in graph.edges {
        edge.from < root or (edge.from == root and first <= tips[at] < tip)
      }

      invariant every at in first..tip {
        if is_simple_edge(root, trees[at].node, @neighbors.size, @direction) {
          has_edge(graph.edges, root, trees[at].node)
        }
      }

      Branch { node, hops, .. } = trees[tip]
      if not @makes_edge(root, node) { continue }
      graph.join(root, node, Route { edge: tips.size, hops })
      tips.push(tip)
    }
  }

  Power { graph, trees, tips }
}
