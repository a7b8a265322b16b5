// Quotients, which merge the nodes that share a key.

part of graphops

// The origin of each edge is the list of the original's edges that became it, in order.
pub type Quotient<K: Key + Copy + Owned> {
  pub readonly graph: Graph<Group<K, Size>, List<Size>>,
  plan: MergePlan<K>,
  // For each of the original's nodes, the ways to take a step, and to move inside its group.
  step_exits: List<List<Neighbor>>,
  inner_exits: List<List<Neighbor>>,
}

// The original can't follow a quotient's walk across the group at this position in its nodes.
pub data NoWayThrough { position: Size }

NoWayThrough is Shown {
  fn text(self) -> Text {
    "the original has no way through the group at position {@position}"
  }
}

// The exact size of `quotient(original, key, policy, …)`.
pub fn quotient_size<N: Owned, E: Owned, K: Key + Copy + Owned>(
  original: Graph<N, E>,
  key: fn(Size, N) -> K,
  policy: Policy,
) -> Counts {
  plan_merge(original, key, policy).counts()
}

// Builds a graph with a node for each key, in the order that the keys first appear. `key` is called
// once for each node, with its number and its data.
pub fn quotient<N: Owned, E: Owned, K: Key + Copy + Owned>(
  original: Graph<N, E>,
  key: fn(Size, N) -> K,
  policy: Policy,
  limit: Limit,
) -> Quotient<K> fails TooLarge {
  claim succeeds == limit.allows(quotient_size(original, key, policy))
  claim if succeeds {
    result.graph.counts() == quotient_size(original, key, policy)
  }

  claim if succeeds {
    result.graph.is_within(limit) and result.comes_from(original, policy)
  }

  claim if succeeds {
    result.is_grouped_by(original, key) and policy.is_obeyed_by(result.graph)
  }

  claim if fails { MergePlan.build never called }

  plan = plan_merge(original, key, policy)
  limit.check(plan.counts())
  graph = plan.build()
  proof quotient_obeys(original, plan, graph, policy)
  step_exits = plan.step_exits(original)
  inner_exits = plan.inner_exits(original)
  Quotient { graph, plan, step_exits, inner_exits }
}

// As `sorted_exits`, but with just the first of the edges that take the same step to the same node.
fn MergePlan.step_exits<K: Key + Copy + Owned, N: Owned, E: Owned>(
  self,
  original: Graph<N, E>,
) -> List<List<Neighbor>> {
  claim original.has_exits(result)

  var lists = original.exits()
  for edit list in lists {
    list.sort_by(exit => (@rank(exit), exit.node))
    list.dedup_by(exit => (@rank(exit), exit.node))
  }

  lists
}

// For each node, its neighbors in its own group.
fn MergePlan.inner_exits<K: Key + Copy + Owned, N: Owned, E: Owned>(
  self,
  original: Graph<N, E>,
) -> List<List<Neighbor>> {
  claim original.has_exits(result) and stay_in_groups(result, @new_nodes)

  var lists = original.neighbors()
  for node, edit list in lists {
    list.retain(exit => @new_nodes[exit.node] == @new_nodes[node])
  }

  lists
}

// Applies a policy to a graph's own self-loops and parallel edges. The nodes keep their numbers.
pub fn simplify<N: Owned, E: Owned>(
  original: Graph<N, E>,
  policy: Policy,
  limit: Limit,
) -> Quotient<Size> fails TooLarge {
  claim if fails TooLarge(refusal) { refusal.limit == limit and not limit.allows(refusal.needed) }
  claim if succeeds {
    result.graph.is_within(limit)
      and result.comes_from(original, policy)
      and result.is_grouped_by(original, (node, _) => node)
      and policy.is_obeyed_by(result.graph)
  }

  claim if fails { MergePlan.build never called }

  quotient(original, (node, _) => node, policy, limit)
}

// The quotient's node for a node of the original.
pub fn Quotient.node_of(self, node: Int) -> Size fails NoSuchNode {
  @plan.new_nodes.get(node) else fail NoSuchNode { node }
}

// The quotient's node for a key, if any node had that key.
pub fn Quotient.node_with(self, key: K) -> Size? { @plan.groups.get(key) }

// The original's edges that the policy dropped, in order.
pub fn Quotient.dropped_edges(self) -> List<Size> { @plan.dropped_edges() }

// Returns a walk in the original that takes one of the edges behind each step, and between those
// stays inside a group. It has as few edges as it can. `from` and `to` choose the original's nodes
// that it starts and ends at.
//
// Nodes that share a key needn't be connected, so there may be no such walk.
pub fn Quotient.translate(self, walk: Walk, from: Int? = none, to: Int? = none) -> Walk
    fails NotAWalk | NoSuchNode | NoWayThrough {
  claim (fails NotAWalk) == not @graph.has_walk(walk)
  claim every original: Original, policy: Policy {
    if @comes_from(original, policy) {
      (fails NoSuchNode) == (@graph.has_walk(walk) and (original.lacks(from) or original.lacks(to)))
        and if fails NoSuchNode(missing) {
          if original.lacks(from) { from == missing.node } else { to == missing.node }
        }
    }
  }

  claim if succeeds {
    every original: Original, policy: Policy {
      if @comes_from(original, policy) {
        original.has_walk(result)
          and @goes_the_same_way(result, result.edges.size, walk, walk.edges.size)
          and (from is none or from == result.nodes[0])
          and (to is none or to == result.end())
      }
    }
  }

  @graph.check_walk(walk)
  @check_node(from)
  @check_node(to)
  @shortest_way(walk, from, to)
}

// Fails if a node was given, and the original doesn't have it.
fn Quotient.check_node(self, node: Int?) fails NoSuchNode {
  if node is some(number) and not 0 <= number < @plan.new_nodes.size {
    fail NoSuchNode { node: number }
  }
}

// A number was given, and it isn't one of this graph's nodes.
spec fn Graph.lacks(self, node: Int?) -> Bool {
  node is some(number) and not 0 <= number < @nodes.size
}

spec fn stay_in_groups(lists: [List<Neighbor>], new_nodes: [Size]) -> Bool {
  every node, list in lists {
    every exit in list { new_nodes.get(exit.node) == new_nodes.get(node) }
  }
}

// The path's first `length` edges get to this position in the walk. Each of them is either behind
// the walk's next step, or stays inside a group.
spec fn Quotient.goes_the_same_way(
  self,
  path: Walk,
  length: Int,
  walk: Walk,
  position: Int,
) -> Bool {
  require @graph.has_walk(walk)
  require 0 <= length <= path.edges.size and 0 <= position <= walk.edges.size
  decreases length

  if not @graph.nodes[walk.nodes[position]].members.has(path.nodes[length]) { return false }
  if length == 0 { return position == 0 }
  @goes_the_same_way(path, length - 1, walk, position)
    or (position > 0
      and @graph.edges[walk.edges[position - 1]].data.has(path.edges[length - 1])
      and @goes_the_same_way(path, length - 1, walk, position - 1))
}

// Each node of the original is a member of one group. Each edge is either dropped by the policy, or
// named by one edge, between the groups of its ends.
pub spec fn Quotient.comes_from<K: Key + Copy + Owned, N: Owned, E: Owned>(
  self,
  original: Graph<N, E>,
  policy: Policy,
) -> Bool {
  @graph.direction == original.direction
    and @plan.new_edges.size == original.edges.size
    and @graph.edges.size == @plan.ends.size
    and are_placed(original, @plan.new_nodes, @plan.new_edges, @plan.ends, policy)
    and lists_members(@graph.nodes, @plan.new_nodes)
    and original.has_exits(@step_exits)
    and original.has_exits(@inner_exits)
    and stay_in_groups(@inner_exits, @plan.new_nodes)
    and lists_sources(@graph.edges, @plan.new_edges)
    and every at, edge in @graph.edges { (edge.from, edge.to) == @plan.ends[at] }
}

// There's one group for each key that some node has, and its members are the nodes with that key.
pub spec fn Quotient.is_grouped_by<K: Key + Copy + Owned, N: Owned, E: Owned>(
  self,
  original: Graph<N, E>,
  key: fn(Size, N) -> K,
) -> Bool {
  groups = @graph.nodes
  @plan.new_nodes.size == original.nodes.size
    and lists_members(groups, @plan.new_nodes)
    and groups.all_distinct(group => group.key)
    and (every at, group in groups { group.members.size > 0 and @node_with(group.key) == at })
    and every number, node in original.nodes {
      groups[@plan.new_nodes[number]].key == key(number, node)
    }
}
