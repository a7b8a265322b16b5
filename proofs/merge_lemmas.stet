// Lemmas about quotients and unions by key.

part of graphops

proof fn quotient_obeys<N: Owned, E: Owned, K: Key + Copy + Owned>(
  original: Graph<N, E>,
  plan: MergePlan<K>,
  graph: Graph<Group<K, Size>, List<Size>>,
  policy: Policy,
) {
  require are_placed(original, plan.new_nodes, plan.new_edges, plan.ends, policy)
  require obeys_parallels(plan.new_edges, plan.ends, graph.direction, policy.parallels)
  require lists_sources(graph.edges, plan.new_edges) and graph.edges.size == plan.ends.size
  require every at, edge in graph.edges { (edge.from, edge.to) == plan.ends[at] }
  claim policy.is_obeyed_by(graph)

  // Two sources of one edge would share it.
  prove every edge in graph.edges {
    if edge.data.size > 1 {
      edge.data[0] < edge.data[1] and plan.new_edges[edge.data[0]] == plan.new_edges[edge.data[1]]
    }
  }
}

proof fn keyed_union_obeys<K: Key + Copy + Owned>(united: KeyedUnion<K>, policy: Policy) {
  spec plan = united.plan

  require are_placed(united.apart.graph, plan.new_nodes, plan.new_edges, plan.ends, policy)
  require obeys_parallels(plan.new_edges, plan.ends, united.graph.direction, policy.parallels)
  require united.names_edges() and united.graph.edges.size == plan.ends.size
  require every at, edge in united.graph.edges { (edge.from, edge.to) == plan.ends[at] }

  claim policy.is_obeyed_by(united.graph)

  // Two sources of one edge would share it.
  prove every edge in united.graph.edges {
    if edge.data.size > 1 {
      first = edge.data[0].place(united.apart.left_edge_count)
      second = edge.data[1].place(united.apart.left_edge_count)
      first != second and plan.new_edges[first] == plan.new_edges[second]
    }
  }
}

// Each branch is in the group at its position, which it shares with its parent unless its edge is
// behind the walk's step.
spec fn Quotient.keeps_to(self, walk: Walk, tree: [Branch], positions: [Size]) -> Bool {
  @graph.has_walk(walk)
    and is_forest(tree)
    and positions.size == tree.size
    and every at, branch in tree {
      position = positions[at]
      position <= walk.edges.size
        and @graph.nodes[walk.nodes[position]].members.has(branch.node)
        and if branch.hops == 0 {
          position == 0
        } else {
          position == positions[branch.parent]
            or (position == positions[branch.parent] + 1
              and @graph.edges[walk.edges[position - 1]].data.has(branch.edge))
        }
    }
}

proof fn path_keeps_to_walk<K: Key + Copy + Owned>(
  merged: Quotient<K>,
  walk: Walk,
  tree: [Branch],
  positions: [Size],
  tip: Int,
  path: Walk,
  length: Int,
) {
  require is_forest(tree) and 0 <= tip < tree.size and is_path_to(tree, tip, path)
  require 0 <= length <= path.edges.size
  decreases length
  claim if merged.keeps_to(walk, tree, positions) {
    merged.goes_the_same_way(path, length, walk, positions[ancestor(tree, tip, length)])
  }

  if length > 0 {
    path_keeps_to_walk(merged, walk, tree, positions, tip, path, length - 1)
  }
}
