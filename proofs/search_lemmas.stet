// Lemmas about the breadth-first search that powers use.

part of graphops

// The branches from `first` on are a tree from the root, nearest first, with no node twice.
spec fn is_tree(
  trees: [Branch],
  first: Int,
  root: Int,
  neighbors: [List<Neighbor>],
  max_hops: Int,
) -> Bool {
  0 <= first < trees.size
    and trees[first].node == root
    and trees[first].hops == 0
    and (every at in first..trees.size {
      trees[at].node < neighbors.size and trees[at].hops <= max_hops
    })
    and (every at in first + 1..trees.size {
      branch = trees[at]
      first <= branch.parent < at
        and branch.hops == trees[branch.parent].hops + 1
        and neighbors[trees[branch.parent].node].has(Neighbor {
          node: branch.node,
          edge: branch.edge,
        })
    })
    and every at in first..trees.size {
      every earlier in first..at {
        trees[earlier].node != trees[at].node and trees[earlier].hops <= trees[at].hops
      }
    }
}

// Each branch before `end` that may go further has its neighbors in the tree, at most a hop later.
spec fn is_explored(
  trees: [Branch],
  first: Int,
  end: Int,
  neighbors: [List<Neighbor>],
  max_hops: Int,
) -> Bool {
  0 <= first <= end <= trees.size and every at in first..end {
    branch = trees[at]
    branch.node < neighbors.size
      and if branch.hops < max_hops {
        every next in neighbors[branch.node] {
          has_branch(trees, first, next.node, branch.hops + 1)
        }
      }
  }
}

spec fn has_branch(trees: [Branch], first: Int, node: Int, max_hops: Int) -> Bool {
  first >= 0
    and any at in first..trees.size { trees[at].node == node and trees[at].hops <= max_hops }
}

spec fn marks_tree(marks: BitSet, trees: [Branch], first: Size) -> Bool {
  every node: Int {
    marks.has(node) == any at in first..trees.size { trees[at].node == node }
  }
}

// A tree has no more branches than there are nodes, and if it has as many, it has every node.
proof fn tree_fits(
  trees: [Branch],
  first: Int,
  root: Int,
  neighbors: [List<Neighbor>],
  max_hops: Int,
) {
  require is_tree(trees, first, root, neighbors, max_hops)
  claim trees.size <= first + neighbors.size
  claim if trees.size == first + neighbors.size {
    every node in 0..neighbors.size { has_branch(trees, first, node, trees[trees.size - 1].hops) }
  }

  pigeonhole_in_range(trees[first..], branch => branch.node, 0, neighbors.size)
}

// The same as `Graph.reaches`, for a search, which only has the graph's neighbors.
spec fn is_near(neighbors: [List<Neighbor>], from: Int, to: Int, hops: Int) -> Bool {
  decreases hops

  if hops <= 0 { return hops == 0 and from == to }
  from == to or any via in 0..neighbors.size {
    is_near(neighbors, from, via, hops - 1) and leads_to(neighbors[via], to)
  }
}

proof fn stays_near(neighbors: [List<Neighbor>], from: Int, to: Int, hops: Int) {
  decreases hops
  claim if is_near(neighbors, from, to, hops) { is_near(neighbors, from, to, hops + 1) }

  if hops > 0 {
    prove every via in 0..neighbors.size {
      if is_near(neighbors, from, via, hops - 1) { is_near(neighbors, from, via, hops) }
    } by {
      stays_near(neighbors, from, via, hops - 1)
    }
  }
}

proof fn same_reach<N: Owned, E: Owned>(
  original: Graph<N, E>,
  neighbors: [List<Neighbor>],
  from: Int,
  to: Int,
  hops: Int,
) {
  require original.has_neighbors(neighbors)
  decreases hops
  claim original.reaches(from, to, hops) == is_near(neighbors, from, to, hops)

  if hops > 0 {
    prove every via in 0..neighbors.size {
      original.reaches(from, via, hops - 1) == is_near(neighbors, from, via, hops - 1)
    } by {
      same_reach(original, neighbors, from, via, hops - 1)
    }

    stays_near(neighbors, from, to, hops - 1)
  }
}

// A finished tree has just the nodes that are near its root, each at its distance.
proof fn tree_has_near_nodes(
  trees: [Branch],
  first: Int,
  root: Int,
  neighbors: [List<Neighbor>],
  max_hops: Int,
  node: Int,
  hops: Int,
) {
  require is_tree(trees, first, root, neighbors, max_hops)
  require is_explored(trees, first, trees.size, neighbors, max_hops) and hops <= max_hops
  decreases hops
  claim has_branch(trees, first, node, hops) == is_near(neighbors, root, node, hops)

  if hops > 0 {
    prove every via in 0..neighbors.size {
      has_branch(trees, first, via, hops - 1) == is_near(neighbors, root, via, hops - 1)
    } by {
      tree_has_near_nodes(trees, first, root, neighbors, max_hops, via, hops - 1)
    }
  }
}

spec fn edges_from(root: Int, neighbors: [List<Neighbor>], direction: Direction, hops: Int) -> Int {
  range_list(0, neighbors.size).count(
    to => is_simple_edge(root, to, neighbors.size, direction) and is_near(neighbors, root, to, hops)
  )
}

// The number of edges that the power has from the nodes before this one.
spec fn edges_before(
  end: Int,
  neighbors: [List<Neighbor>],
  direction: Direction,
  hops: Int,
) -> Int {
  range_list(0, end).sum(root => edges_from(root, neighbors, direction, hops))
}

proof fn same_pairs<N: Owned, E: Owned>(
  original: Graph<N, E>,
  neighbors: [List<Neighbor>],
  hops: Int,
  end: Int,
) {
  require original.has_neighbors(neighbors) and end == neighbors.size
  claim original.near_pairs(hops) == edges_before(end, neighbors, original.direction, hops)

  prove every from in 0..end {
    original.near_pairs_from(from, hops) == edges_from(from, neighbors, original.direction, hops)
  } by {
    prove every to in 0..end {
      original.reaches(from, to, hops) == is_near(neighbors, from, to, hops)
    } by {
      same_reach(original, neighbors, from, to, hops)
    }
  }
}

proof fn tree_counts_edges(
  trees: [Branch],
  first: Int,
  root: Int,
  neighbors: [List<Neighbor>],
  direction: Direction,
  max_hops: Int,
) {
  require is_tree(trees, first, root, neighbors, max_hops)
  require is_explored(trees, first, trees.size, neighbors, max_hops)
  claim trees[first..].count(branch => is_simple_edge(root, branch.node, neighbors.size, direction))
    == edges_from(root, neighbors, direction, max_hops)

  prove every node in 0..neighbors.size {
    has_node(trees[first..], node) == is_near(neighbors, root, node, max_hops)
  } by {
    tree_has_near_nodes(trees, first, root, neighbors, max_hops, node, max_hops)
  }

  count_by_node(trees[first..], root, neighbors.size, direction)
}

spec fn has_node(tree: [Branch], node: Int) -> Bool {
  any branch in tree { branch.node == node }
}

// If no node is in a tree twice, counting its branches is counting its nodes.
proof fn count_by_node(tree: [Branch], root: Int, node_count: Int, direction: Direction) {
  require tree.all_distinct(branch => branch.node)
    and every branch in tree { branch.node < node_count }
  claim tree.count(branch => is_simple_edge(root, branch.node, node_count, direction))
    == range_list(0, node_count)
      .count(to => is_simple_edge(root, to, node_count, direction) and has_node(tree, to))

  if tree.last() is some(last) {
    rest = tree[..tree.size - 1]
    count_by_node(rest, root, node_count, direction)
    count_differs_at(
      range_list(0, node_count),
      last.node,
      to => is_simple_edge(root, to, node_count, direction) and has_node(tree, to),
      to => is_simple_edge(root, to, node_count, direction) and has_node(rest, to),
    )
  }
}

proof fn edges_add_up(
  root: Int,
  end: Int,
  neighbors: [List<Neighbor>],
  direction: Direction,
  hops: Int,
) {
  require 0 <= root < end
  claim edges_before(root + 1, neighbors, direction, hops)
    == edges_before(root, neighbors, direction, hops) + edges_from(root, neighbors, direction, hops)
  claim edges_before(root + 1, neighbors, direction, hops)
    <= edges_before(end, neighbors, direction, hops)
}

spec fn follows_neighbors(trees: [Branch], neighbors: [List<Neighbor>]) -> Bool {
  is_forest(trees) and every branch in trees {
    branch.node < neighbors.size
      and if branch.hops > 0 {
        from = trees[branch.parent].node
        from < neighbors.size
          and neighbors[from].has(Neighbor { node: branch.node, edge: branch.edge })
      }
  }
}

// Adding a tree leaves the roots of the earlier branches as they were.
proof fn forest_grows(
  earlier: [Branch],
  trees: [Branch],
  root: Int,
  neighbors: [List<Neighbor>],
  max_hops: Int,
) {
  require follows_neighbors(earlier, neighbors) and earlier.is_prefix_of(trees)
  require is_tree(trees, earlier.size, root, neighbors, max_hops)
  claim follows_neighbors(trees, neighbors)
  claim every tip in 0..trees.size {
    ancestor(trees, tip, 0)
      == if tip < earlier.size { ancestor(earlier, tip, 0) } else { earlier.size }
  }

  prove every tip in 0..trees.size {
    ancestor(trees, tip, 0)
      == if tip < earlier.size { ancestor(earlier, tip, 0) } else { earlier.size }
  }
}

spec fn is_distance(neighbors: [List<Neighbor>], from: Int, to: Int, hops: Int) -> Bool {
  is_near(neighbors, from, to, hops) and not is_near(neighbors, from, to, hops - 1)
}

// Each edge joins a pair that no other does, and has its distance.
spec fn are_near_pairs(
  edges: [Edge<Route>],
  neighbors: [List<Neighbor>],
  direction: Direction,
  max_hops: Int,
) -> Bool {
  every at, edge in edges {
    is_simple_edge(edge.from, edge.to, neighbors.size, direction)
      and edge.data.hops <= max_hops
      and is_distance(neighbors, edge.from, edge.to, edge.data.hops)
      and every earlier in 0..at {
        edges[earlier].from != edge.from or edges[earlier].to != edge.to
      }
  }
}

// The nodes before `end` have all of their edges.
spec fn has_near_pairs(
  edges: [Edge<Route>],
  end: Int,
  neighbors: [List<Neighbor>],
  direction: Direction,
  max_hops: Int,
) -> Bool {
  every from in 0..end {
    every to in 0..neighbors.size {
      if is_simple_edge(from, to, neighbors.size, direction)
          and is_near(neighbors, from, to, max_hops) {
        has_edge(edges, from, to)
      }
    }
  }
}

proof fn tree_has_distances(
  trees: [Branch],
  first: Int,
  root: Int,
  neighbors: [List<Neighbor>],
  max_hops: Int,
) {
  require is_tree(trees, first, root, neighbors, max_hops)
  require is_explored(trees, first, trees.size, neighbors, max_hops)
  claim every at in first..trees.size {
    is_distance(neighbors, root, trees[at].node, trees[at].hops)
  } by {
    tree_has_near_nodes(trees, first, root, neighbors, max_hops, trees[at].node, trees[at].hops)
    tree_has_near_nodes(trees, first, root, neighbors, max_hops, trees[at].node, trees[at].hops - 1)
  }

  claim every node in 0..neighbors.size {
    has_branch(trees, first, node, max_hops) == is_near(neighbors, root, node, max_hops)
  } by {
    tree_has_near_nodes(trees, first, root, neighbors, max_hops, node, max_hops)
  }
}

proof fn near_is_reached<N: Owned, E: Owned>(
  original: Graph<N, E>,
  neighbors: [List<Neighbor>],
  max_hops: Int,
) {
  require original.has_neighbors(neighbors)
  claim every from in 0..neighbors.size, to in 0..neighbors.size, hops in -1..=max_hops {
    original.reaches(from, to, hops) == is_near(neighbors, from, to, hops)
  } by {
    same_reach(original, neighbors, from, to, hops)
  }
}
