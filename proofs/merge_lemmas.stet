// Lemmas about quotients and unions by key.

part of graphops

proof fn keyed_union_obeys<K: Key + Copy + Owned>(united: KeyedUnion<K>, policy: Policy) {
  spec plan = united.plan

  require are_placed(united.apart.graph, plan.new_nodes, plan.new_edges, plan.ends, policy)
  require obeys_parallels(plan.new_edges, plan.ends, united.graph.direction, policy.parallels)
  require united.names_edges() and united.graph.edges.size == plan.ends.size
  require every at, edge in united.graph.edges { (edge.from, edge.to) == plan.ends[at] }

  claim policy.is_obeyed_by(united.graph)
}
