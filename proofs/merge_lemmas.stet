// Lemmas about quotients and unions by key.

part of graphops

proof fn quotient_obeys<N: Owned, E: Owned, K: Key + Copy + Owned>(
  original: Graph<N, E>,
  plan: MergePlan<K>,
  graph: Graph<Group<K, Size>, List<Size>>,
  policy: Policy,
) {
  require are_placed(original, plan.new_nodes, plan.new_edges, plan.ends, policy)
  require obeys_parallels(plan.new_edges, plan.ends, graph.direction, policy.parallels)
  require lists_sources(graph.edges, plan.new_edges) and graph.edges.size == plan.ends.size
  require every at, edge in graph.edges { (edge.from, edge.to) == plan.ends[at] }
  claim policy.is_obeyed_by(graph)

  // Two sources of one edge would share it.
  prove every edge in graph.edges {
    if edge.data.size > 1 {
      edge.data[0] < edge.data[1] and plan.new_edges[edge.data[0]] == plan.new_edges[edge.data[1]]
    }
  }
}

proof fn keyed_union_obeys<K: Key + Copy + Owned>(united: KeyedUnion<K>, policy: Policy) {
  spec plan = united.plan

  require are_placed(united.apart.graph, plan.new_nodes, plan.new_edges, plan.ends, policy)
  require obeys_parallels(plan.new_edges, plan.ends, united.graph.direction, policy.parallels)
  require united.names_edges() and united.graph.edges.size == plan.ends.size
  require every at, edge in united.graph.edges { (edge.from, edge.to) == plan.ends[at] }

  claim policy.is_obeyed_by(united.graph)

  // Two sources of one edge would share it.
  prove every edge in united.graph.edges {
    if edge.data.size > 1 {
      first = edge.data[0].place(united.apart.left_edge_count)
      second = edge.data[1].place(united.apart.left_edge_count)
      first != second and plan.new_edges[first] == plan.new_edges[second]
    }
  }
}
