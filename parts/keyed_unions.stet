// Unions in which the nodes that share a key become one. Each is a quotient of the disjoint union.

part of graphops

pub type KeyedUnion<K: Key + Copy + Owned> {
  pub readonly graph: Graph<Group<K, Source>, List<Source>>,
  apart: Union,
  plan: MergePlan<K>,
  exits: List<List<Neighbor>>,
}

// A stretch of a union's walk that lies in one original.
pub data Leg { side: Side, walk: Walk }

// The exact size of `union_by_key(left, right, key, policy, …)`.
pub fn union_by_key_size<N: Owned, E: Owned, F: Owned, K: Key + Copy + Owned>(
  left: Graph<N, E>,
  right: Graph<N, F>,
  key: fn(Size, N) -> K,
  policy: Policy,
) -> Counts fails MixedDirections {
  (_, plan) = plan_union(left, right, key, policy)
  plan.counts()
}

// Builds a graph with a node for each key, and the edges of both originals. `key` is called once
// for each node, with its number in its own graph and its data. Nodes of the same graph merge too.
pub fn union_by_key<N: Owned, E: Owned, F: Owned, K: Key + Copy + Owned>(
  left: Graph<N, E>,
  right: Graph<N, F>,
  key: fn(Size, N) -> K,
  policy: Policy,
  limit: Limit,
) -> KeyedUnion<K> fails MixedDirections | TooLarge {
  claim succeeds
    == (left.direction == right.direction
      and limit.allows(union_by_key_size(left, right, key, policy)))
  claim if succeeds {
    result.graph.counts() == union_by_key_size(left, right, key, policy)
  }

  claim if succeeds { result.graph.is_within(limit) }
  claim if succeeds { result.comes_from(left, right, policy) }
  claim if succeeds { result.is_grouped_by(left, right, key) }
  claim if succeeds { policy.is_obeyed_by(result.graph) }
  claim if fails { MergePlan.build never called }

  (apart, plan) = plan_union(left, right, key, policy)
  limit.check(plan.counts())
  united = build_keyed_union(apart, plan)
  proof keyed_union_obeys(united, policy)
  united
}

fn build_keyed_union<K: Key + Copy + Owned>(
  take apart: Union,
  take plan: MergePlan<K>,
) -> KeyedUnion<K> {
  proved require apart.is_in_order()
  proved require plan.new_nodes.size == apart.graph.nodes.size
  proved require plan.new_edges.size == apart.graph.edges.size
  claim identical(result.apart, apart) and identical(result.plan, plan)
  claim result.graph.counts() == plan.counts() and result.graph.direction == plan.direction
  claim every at, edge in result.graph.edges { (edge.from, edge.to) == plan.ends[at] }
  claim every at, group in result.graph.nodes { group.key == plan.groups.entry_list()[at].key }
  claim result.names_nodes()
  claim result.names_edges()

  graph = plan.build().map(
    group => Group { key: group.key, members: group.members.map(node => apart.graph.nodes[node]) },
    edges => edges.map(edge => apart.graph.edges[edge].data),
  )

  exits = plan.sorted_exits(apart.graph)
  KeyedUnion { graph, apart, plan, exits }
}

fn plan_union<N: Owned, E: Owned, F: Owned, K: Key + Copy + Owned>(
  left: Graph<N, E>,
  right: Graph<N, F>,
  key: fn(Size, N) -> K,
  policy: Policy,
) -> (Union, MergePlan<K>) fails MixedDirections {
  if left.direction != right.direction { fail MixedDirections {} }
  apart = build_union(left, right)
  plan = plan_merge(
    apart.graph,
    (_, source) => match source.side {
      :left => key(source.number, left.nodes[source.number])
      :right => key(source.number, right.nodes[source.number])
    },
    policy,
  )

  (apart, plan)
}

// The union's node for a node of one original.
pub fn KeyedUnion.node_of(self, side: Side, node: Int) -> Size fails NoSuchNode {
  @plan.new_nodes[@apart.node_of(side, node)]
}

// The union's node for a key, if any node had that key.
pub fn KeyedUnion.node_with(self, key: K) -> Size? { @plan.groups.get(key) }

// The originals' edges that the policy dropped, in order, and the left one's first.
pub fn KeyedUnion.dropped_edges(self) -> List<Source> {
  @plan.dropped_edges().map(edge => @apart.graph.edges[edge].data)
}

// Splits a walk into legs, each of which starts at a node with the key that the last one ended at.
// Of merged edges, a step takes the first that carries on its leg, or else the first of all.
pub fn KeyedUnion.translate(self, walk: Walk) -> List<Leg> fails NotAWalk {
  claim succeeds == @graph.has_walk(walk)
  claim if succeeds {
    result.size > 0 and every a: Original, b: Original, policy: Policy {
      if @comes_from(a, b, policy) {
        are_real_legs(result, a, b) and @goes_the_same_way(result, walk, walk.edges.size)
      }
    }
  }

  @graph.check_walk(walk)
  if walk.edges.is_empty() { return [Leg.at(@graph.nodes[walk.nodes[0]].members[0])] }

  var legs = List<Leg>()
  for at, edge in walk.edges {
    invariant at == 0 or legs.size > 0
    invariant every a: Original, b: Original, policy: Policy {
      if @comes_from(a, b, policy) {
        are_real_legs(legs, a, b) and @goes_the_same_way(legs, walk, at)
      }
    }

    choices = @crossings(@source_for(edge, legs), walk.nodes[at])
    onward = choices.find_where(choice => legs.last() is some(leg) and leg.end() == choice.start)
    if onward is none { legs.push(Leg.at(choices[0].start)) }
    chosen = choices[onward else 0]
    proof crossing_takes_step(self, chosen, walk, at)
    prove legs[legs.size - 1].side == chosen.start.side
      and legs[legs.size - 1].walk.end() == chosen.start.number
    prove every a: Original, b: Original, policy: Policy {
      if @comes_from(a, b, policy) {
        @is_crossing(chosen, walk.nodes[at], a, b) and are_real_legs(legs, a, b)
      }
    }

    legs[legs.size - 1].walk.step(chosen.edge, chosen.to)
  }

  legs
}

// Of the edges that became this one, the first that carries on the last leg, or else the first.
fn KeyedUnion.source_for(self, edge: Size, legs: [Leg]) -> Source {
  if legs.last() is some(leg)
      and @plan.skip_to(edge, @exits[@apart.place_of(leg.end())]).first() is some(exit)
      and @plan.new_edges[exit.edge] == edge {
    return @apart.graph.edges[exit.edge].data
  }

  @graph.edges[edge].data[0]
}

// One way to follow an edge of an original.
data Crossing { start: Source, edge: Size, to: Size }

// The ways to follow an original's edge from a node in this group.
fn KeyedUnion.crossings(self, source: Source, group: Size) -> List<Crossing> {
  claim every a: Original, b: Original, policy: Policy {
    if @comes_from(a, b, policy)
        and source.number < (if source.side is :left { a } else { b }).edges.size {
      every crossing in result {
        crossing.start.side == source.side
          and crossing.edge == source.number
          and @is_crossing(crossing, group, a, b)
      }
    }
  }

  edge = @apart.graph.edges[@apart.edge_of(source)]
  var ways: List<(Size, Size)> = [(edge.from, edge.to)]
  if edge.is_two_way(@graph.direction) { ways.push((edge.to, edge.from)) }
  ways.retain(((from, _)) => @plan.new_nodes[from] == group)
  ways.map(((from, to)) => Crossing {
    start: @apart.graph.nodes[from],
    edge: source.number,
    to: @apart.graph.nodes[to].number,
  })
}

fn Leg.at(node: Source) -> Leg { Leg { side: node.side, walk: Walk.at(node.number) } }

fn Leg.end(self) -> Source { Source { side: @side, number: @walk.end() } }

// The crossing follows a real edge, from a member of the group.
spec fn KeyedUnion.is_crossing(
  self,
  crossing: Crossing,
  group: Size,
  left: Original,
  right: Original,
) -> Bool {
  original = if crossing.start.side is :left { left } else { right }
  group < @graph.nodes.size
    and @graph.nodes[group].members.has(crossing.start)
    and crossing.edge < original.edges.size
    and original.edges[crossing.edge].leads(crossing.start.number, crossing.to, original.direction)
}

spec fn are_real_legs(legs: [Leg], left: Original, right: Original) -> Bool {
  every leg in legs {
    if leg.side is :left { left.has_walk(leg.walk) } else { right.has_walk(leg.walk) }
  }
}

// End to end, the legs take an edge behind each of the walk's first `count` steps, and no others.
spec fn KeyedUnion.goes_the_same_way(self, legs: [Leg], walk: Walk, count: Int) -> Bool {
  require @graph.has_walk(walk)
  decreases legs.size

  last = legs.last() else return count == 0
  first = count - last.walk.edges.size
  0 <= first
    and count <= walk.edges.size
    and @goes_the_same_way(legs[..legs.size - 1], walk, first)
    and (every at, number in last.walk.nodes {
      @graph.nodes[walk.nodes[first + at]].members.has(Source { side: last.side, number })
    })
    and every at, number in last.walk.edges {
      @graph.edges[walk.edges[first + at]].data.has(Source { side: last.side, number })
    }
}

// Each node of both originals is a member of one group. Each edge is either dropped by the policy,
// or named by one edge, between the groups of its ends. Nothing else is named, and nothing twice.
pub spec fn KeyedUnion.comes_from<K: Key + Copy + Owned, A: Owned, E: Owned, B: Owned, F: Owned>(
  self,
  left: Graph<A, E>,
  right: Graph<B, F>,
  policy: Policy,
) -> Bool {
  apart = @apart.graph
  @apart.comes_from(left, right)
    and @graph.direction == apart.direction
    and @plan.new_edges.size == apart.edges.size
    and are_placed(apart, @plan.new_nodes, @plan.new_edges, @plan.ends, policy)
    and @graph.edges.size == @plan.ends.size
    and (every at, edge in @graph.edges { (edge.from, edge.to) == @plan.ends[at] })
    and @names_nodes()
    and @names_edges()
}

spec fn KeyedUnion.names_nodes(self) -> Bool {
  sources = @apart.graph.nodes
  (every at, group in @graph.nodes {
    group.members.all_distinct(member => member) and every member in group.members {
      place = member.place(@apart.left_node_count)
      sources.get(place) == member and @plan.new_nodes.get(place) == at
    }
  })
    and every place, at in @plan.new_nodes {
      place < sources.size
        and at < @graph.nodes.size
        and @graph.nodes[at].members.has(sources[place])
    }
}

spec fn KeyedUnion.names_edges(self) -> Bool {
  sources = @apart.graph.edges
  (every at, edge in @graph.edges {
    edge.data.all_distinct(source => source) and every source in edge.data {
      place = source.place(@apart.left_edge_count)
      place < min(sources.size, @plan.new_edges.size)
        and sources[place].data == source
        and @plan.new_edges[place] == at
    }
  })
    and every place, new_edge in @plan.new_edges {
      if new_edge is some(at) {
        place < sources.size
          and at < @graph.edges.size
          and @graph.edges[at].data.has(sources[place].data)
      }
    }
}

// There's one group for each key that some node has, and each of its members has that key.
pub spec fn KeyedUnion.is_grouped_by<K: Key + Copy + Owned, N: Owned, E: Owned, F: Owned>(
  self,
  left: Graph<N, E>,
  right: Graph<N, F>,
  key: fn(Size, N) -> K,
) -> Bool {
  @graph.nodes.all_distinct(group => group.key) and every at, group in @graph.nodes {
    group.members.size > 0 and @node_with(group.key) == at and every member in group.members {
      nodes = if member.side is :left { left.nodes[..] } else { right.nodes[..] }
      member.number < nodes.size and key(member.number, nodes[member.number]) == group.key
    }
  }
}
