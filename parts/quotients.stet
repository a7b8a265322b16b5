// Quotients, which merge the nodes that share a key.

part of graphops

// The origin of each edge is the list of the original's edges that became it, in order.
pub type Quotient<K: Key + Copy + Owned> {
  pub readonly graph: Graph<Group<K, Size>, List<Size>>,
  plan: MergePlan<K>,
}

// The exact size of `quotient(original, key, policy, …)`.
pub fn quotient_size<N: Owned, E: Owned, K: Key + Copy + Owned>(
  original: Graph<N, E>,
  key: fn(Size, N) -> K,
  policy: Policy,
) -> Counts {
  plan_merge(original, key, policy).counts()
}

// Builds a graph with a node for each key, in the order that the keys first appear. `key` is called
// once for each node, with its number and its data.
pub fn quotient<N: Owned, E: Owned, K: Key + Copy + Owned>(
  original: Graph<N, E>,
  key: fn(Size, N) -> K,
  policy: Policy,
  limit: Limit,
) -> Quotient<K> fails TooLarge {
  claim succeeds == limit.allows(quotient_size(original, key, policy))
  claim if succeeds {
    result.graph.counts() == quotient_size(original, key, policy)
  }

  claim if succeeds {
    result.graph.is_within(limit) and result.comes_from(original, policy)
  }

  claim if fails { MergePlan.build never called }

  plan = plan_merge(original, key, policy)
  limit.check(plan.counts())
  Quotient { graph: plan.build(), plan }
}

// Applies a policy to a graph's own self-loops and parallel edges. The nodes keep their numbers.
pub fn simplify<N: Owned, E: Owned>(
  original: Graph<N, E>,
  policy: Policy,
  limit: Limit,
) -> Quotient<Size> fails TooLarge {
  quotient(original, (node, _) => node, policy, limit)
}

// The quotient's node for a node of the original.
pub fn Quotient.node_of(self, node: Int) -> Size fails NoSuchNode {
  @plan.new_nodes.get(node) else fail NoSuchNode { node }
}

// The quotient's node for a key, if any node had that key.
pub fn Quotient.node_with(self, key: K) -> Size? { @plan.groups.get(key) }

// The original's edges that the policy dropped.
pub fn Quotient.dropped_edges(self) -> List<Size> {
  var dropped = List<Size>()
  for edge, new_edge in @plan.new_edges {
    if new_edge is none { dropped.push(edge) }
  }

  dropped
}

// Each edge of the original is either dropped by the policy, or named by an edge between its
// groups.
pub spec fn Quotient.comes_from<K: Key + Copy + Owned, N: Owned, E: Owned>(
  self,
  original: Graph<N, E>,
  policy: Policy,
) -> Bool {
  @plan.new_edges.size == original.edges.size
    and @graph.edges.size == @plan.ends.size
    and are_placed(original, @plan.new_nodes, @plan.new_edges, @plan.ends, policy)
    and lists_sources(@graph.edges, @plan.new_edges)
    and every at, edge in @graph.edges { (edge.from, edge.to) == @plan.ends[at] }
}
