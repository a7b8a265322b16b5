// Unions in which the nodes that share a key become one. Each is a quotient of the disjoint union.

part of graphops

pub type KeyedUnion<K: Key + Copy + Owned> {
  pub readonly graph: Graph<Group<K, Source>, List<Source>>,
  apart: Union,
  plan: MergePlan<K>,
  exits: List<List<Neighbor>>,
}
  claim @apart.graph.has_exits(@exits) and @apart.graph.has_every_exit(@exits)
  claim every list in @exits { @plan.is_by_rank(list) }

// A stretch of a union's walk that lies in one original.
pub data Leg { side: Side, walk: Walk }

// The exact size of `union_by_key(left, right, key, policy, …)`.
pub fn union_by_key_size<N: Owned, E: Owned, F: Owned, K: Key + Copy + Owned>(
  left: Graph<N, E>,
  right: Graph<N, F>,
  key: fn(Size, N) -> K,
  policy: Policy,
) -> Counts fails MixedDirections {
  (_, plan) = plan_union(left, right, key, policy)
  plan.counts()
}

// Builds a graph with a node for each key, and the edges of both originals. `key` is called once
// for each node, with its number in its own graph and its data. Nodes of the same graph merge too.
pub fn union_by_key<N: Owned, E: Owned, F: Owned, K: Key + Copy + Owned>(
  left: Graph<N, E>,
  right: Graph<N, F>,
  key: fn(Size, N) -> K,
  policy: Policy,
  limit: Limit,
) -> KeyedUnion<K> fails MixedDirections | TooLarge {
  claim succeeds
    == (left.direction == right.direction
      and limit.allows(union_by_key_size(left, right, key, policy)))
  claim if succeeds {
    result.graph.counts() == union_by_key_size(left, right, key, policy)
  }

  claim if succeeds { result.graph.is_within(limit) }
  claim if succeeds { result.comes_from(left, right, policy) }
  claim if succeeds { result.is_grouped_by(left, right, key) }
  claim if succeeds { policy.is_obeyed_by(result.graph) }
  claim if fails { MergePlan.build never called }

  (apart, plan) = plan_union(left, right, key, policy)
  limit.check(plan.counts())
  united = build_keyed_union(apart, plan)
  proof keyed_union_obeys(united, policy)
  united
}

fn build_keyed_union<K: Key + Copy + Owned>(
  take apart: Union,
  take plan: MergePlan<K>,
) -> KeyedUnion<K> {
  proved require apart.is_in_order()
  proved require plan.new_nodes.size == apart.graph.nodes.size
  proved require plan.new_edges.size == apart.graph.edges.size
  claim identical(result.apart, apart) and identical(result.plan, plan)
  claim result.graph.counts() == plan.counts() and result.graph.direction == plan.direction
  claim every at, edge in result.graph.edges { (edge.from, edge.to) == plan.ends[at] }
  claim every at, group in result.graph.nodes { group.key == plan.groups.entry_list()[at].key }
  claim result.names_nodes()
  claim result.names_edges()

  graph = plan.build().map(
    group => Group { key: group.key, members: group.members.map(node => apart.graph.nodes[node]) },
    edges => edges.map(edge => apart.graph.edges[edge].data),
  )

  exits = plan.sorted_exits(apart.graph)
  KeyedUnion { graph, apart, plan, exits }
}

fn plan_union<N: Owned, E: Owned, F: Owned, K: Key + Copy + Owned>(
  left: Graph<N, E>,
  right: Graph<N, F>,
  key: fn(Size, N) -> K,
  policy: Policy,
) -> (Union, MergePlan<K>) fails MixedDirections {
  if left.direction != right.direction { fail MixedDirections {} }
  apart = build_union(left, right)
  plan = plan_merge(
    apart.graph,
    (_, source) => match source.side {
      :left => key(source.number, left.nodes[source.number])
      :right => key(source.number, right.nodes[source.number])
    },
    policy,
  )

  (apart, plan)
}

// The union's node for a node of one original.
pub fn KeyedUnion.node_of(self, side: Side, node: Int) -> Size fails NoSuchNode {
  @plan.new_nodes[@apart.node_of(side, node)]
}

// The union's node for a key, if any node had that key.
pub fn KeyedUnion.node_with(self, key: K) -> Size? { @plan.groups.get(key) }

// The originals' edges that the policy dropped, in order, and the left one's first.
pub fn KeyedUnion.dropped_edges(self) -> List<Source> {
  @plan.dropped_edges().map(edge => @apart.graph.edges[edge].data)
}

// Splits a walk into legs, each of which starts at a node with the key that the last one ended at.
// Each leg goes as far as any could from its first step, so there are as few as the walk allows.
pub fn KeyedUnion.translate(self, walk: Walk) -> List<Leg> fails NotAWalk {
  claim succeeds == @graph.has_walk(walk)
  claim if succeeds {
    result.size > 0 and every a: Original, b: Original, policy: Policy {
      if @comes_from(a, b, policy) {
        are_real_legs(result, a, b) and @goes_the_same_way(result, walk, walk.edges.size)
      }
    }
  }

  // However else the legs are chosen, they don't get through the walk with fewer changes.
  claim if succeeds {
    every a: Original, b: Original, policy: Policy, others: List<Leg> {
      if @comes_from(a, b, policy)
          and are_real_legs(others, a, b)
          and @goes_the_same_way(others, walk, walk.edges.size) {
        result.size <= max(others.size, 1)
      }
    }
  }

  @graph.check_walk(walk)
  if walk.edges.is_empty() { return [Leg.at(@graph.nodes[walk.nodes[0]].members[0])] }

  var legs = List<Leg>(), done: Size = 0
  while done < walk.edges.size {
    invariant done <= walk.edges.size and (done == 0 or legs.size > 0)
    invariant every a: Original, b: Original, policy: Policy {
      if @comes_from(a, b, policy) {
        are_real_legs(legs, a, b) and @goes_the_same_way(legs, walk, done)
      }
    }

    invariant every a: Original, b: Original, policy: Policy {
      if @comes_from(a, b, policy) {
        @legs_stop_by(done, legs.size, walk, a, b)
          and (legs.size == 0 or @legs_stop_by(walk.edges.size - 1, legs.size - 1, walk, a, b))
      }
    }

    leg = @longest_leg(walk, done)
    prove every a: Original, b: Original, policy: Policy {
      if @comes_from(a, b, policy) {
        @legs_stop_by(done + leg.walk.edges.size, legs.size + 1, walk, a, b)
      }
    } by {
      if @comes_from(a, b, policy) {
        one_more_leg(self, walk, legs.size, done, done + leg.walk.edges.size, a, b)
      }
    }

    done += leg.walk.edges.size
    legs.push(leg)
  }

  legs
}

// The first of the legs that start at this position in the walk, and go as far as any does.
fn KeyedUnion.longest_leg(self, walk: Walk, first: Size) -> Leg {
  proved require @graph.has_walk(walk) and first < walk.edges.size
  claim 0 < result.walk.edges.size <= walk.edges.size - first
  claim every a: Original, b: Original, policy: Policy {
    if @comes_from(a, b, policy) { result.is_real(a, b) and @takes_steps(result, walk, first) }
  }

  claim every a: Original, b: Original, policy: Policy {
    if @comes_from(a, b, policy) {
      @no_leg_passes(first + result.walk.edges.size, first, walk, a, b)
    }
  }

  var dead_ends = DeadEnds()
  if @first_leg(walk, first, walk.edges.size, edit dead_ends) is some(leg) { return leg }

  // Searching again is cheaper than copying the best leg so far each time that it's beaten.
  var furthest = first + 1
  for (position, _) in dead_ends { furthest = max(furthest, position) }
  prove every a: Original, b: Original, policy: Policy {
    if @comes_from(a, b, policy) { @no_leg_passes(furthest, first, walk, a, b) }
  } by {
    if @comes_from(a, b, policy) {
      dead_ends_stop_legs(self, walk, first, furthest, dead_ends, a, b, policy)
    }
  }

  dead_ends.clear()
  @first_leg(walk, first, furthest, edit dead_ends) else panic("the first search got this far")
}

// Each is a position in the walk, and a node of the disjoint union that can't get from there to a
// search's goal. Remembering them means that a search tries each edge at most once for each step
// and direction.
type DeadEnds = Set<(Int, Size)>

// A search came to `node` by `edge`, and has yet to try its exits from `untried` on.
data Fork { edge: Size, node: Size, untried: Size }

// The first leg from one position in the walk to another, in the order of the merged edges.
fn KeyedUnion.first_leg(
  self,
  walk: Walk,
  first: Size,
  goal: Size,
  edit dead_ends: DeadEnds,
) -> Leg? {
  proved require @graph.has_walk(walk) and first < goal <= walk.edges.size
  proved require @are_closed(dead_ends, walk)
  claim if result is none {
    @are_closed(dead_ends, walk) and every source in @graph.edges[walk.edges[first]].data {
      @leads_to_dead_ends(source, walk, first, dead_ends)
    }
  }

  claim if result is some(leg) { leg.walk.edges.size == goal - first }
  claim if result is some(leg) {
    every a: Original, b: Original, policy: Policy {
      if @comes_from(a, b, policy) { leg.is_real(a, b) and @takes_steps(leg, walk, first) }
    }
  }

  sources = @graph.edges[walk.edges[first]].data
  for tried, source in sources {
    invariant @are_closed(dead_ends, walk)
    invariant every at in 0..tried { @leads_to_dead_ends(sources[at], walk, first, dead_ends) }

    number = @apart.edge_of(source)
    edge = @apart.graph.edges[number]
    for (start, node) in [(edge.from, edge.to), (edge.to, edge.from)] {
      if @plan.new_nodes[start] == walk.nodes[first]
          and edge.leads(start, node, @graph.direction)
          and @trail_by(Neighbor { node, edge: number }, walk, first, goal, edit dead_ends)
            is some(trail) {
        leg = @leg_along(start, trail)
        prove every a: Original, b: Original, policy: Policy {
          if @comes_from(a, b, policy) { leg.is_real(a, b) and @takes_steps(leg, walk, first) }
        } by {
          if @comes_from(a, b, policy) {
            trail_makes_leg(self, walk, first, start, trail, leg, a, b, policy)
          }
        }

        return leg
      }
    }
  }

  none
}

// Takes the step at `first` by this exit, and searches depth first for a way on to the goal. It
// reads a node's next exit only if the last led to a dead end, so lucky first choices cost little.
fn KeyedUnion.trail_by(
  self,
  entry: Neighbor,
  walk: Walk,
  first: Size,
  goal: Size,
  edit dead_ends: DeadEnds,
) -> List<Fork>? {
  proved require first < goal <= walk.edges.size and @are_closed(dead_ends, walk)
  claim if result is none {
    @are_closed(dead_ends, walk) and dead_ends.has((first + 1, entry.node))
  }

  claim every end in old dead_ends { dead_ends.has(end) }
  claim if result is some(trail) {
    trail.size == goal - first and @is_trail(trail, entry, walk, first)
  }

  if dead_ends.has((first + 1, entry.node)) { return none }

  var trail: List<Fork> = [@fork_at(entry, walk, first + 1)]
  while trail.last() is some(fork) {
    invariant trail.is_empty() or @is_trail(trail, entry, walk, first)
    invariant trail.size > 0 or dead_ends.has((first + 1, entry.node))
    invariant every end in old dead_ends { dead_ends.has(end) }
    invariant @are_closed(dead_ends, walk)
    invariant @passed_only_dead_ends(trail, walk, first, dead_ends)

    position = first + trail.size
    if position == goal { return trail }

    if @exits[fork.node].get(fork.untried) is some(exit)
        and @plan.rank(exit) == walk.edges[position] {
      trail[trail.size - 1].untried += 1
      if not dead_ends.has((position + 1, exit.node)) {
        trail.push(@fork_at(exit, walk, position + 1))
      }
    } else {
      dead_ends.add((position, fork.node))
      _ = trail.pop()
    }
  }

  none
}

// Where an exit leads, with the node's exits skipped up to those behind the step at this position.
fn KeyedUnion.fork_at(self, exit: Neighbor, walk: Walk, position: Size) -> Fork {
  claim result.edge == exit.edge and result.node == exit.node and @is_ready(result, walk, position)
  claim position >= walk.edges.size or every passed in 0..result.untried {
    @plan.new_edges[@exits[exit.node][passed].edge] != walk.edges[position]
  }

  exits = @exits[exit.node]
  ahead = if walk.edges.get(position) is some(step) { @plan.skip_to(step, exits).size } else { 0 }
  Fork { edge: exit.edge, node: exit.node, untried: exits.size - ahead }
}

// Puts a trail in the numbers of its own original.
fn KeyedUnion.leg_along(self, start: Size, trail: [Fork]) -> Leg {
  claim @apart.spells(start, trail, result)

  var leg = Leg.at(@apart.graph.nodes[start])
  for fork in trail {
    leg.walk.step(@apart.graph.edges[fork.edge].data.number, @apart.graph.nodes[fork.node].number)
  }

  leg
}

fn Leg.at(node: Source) -> Leg { Leg { side: node.side, walk: Walk.at(node.number) } }

spec fn are_real_legs(legs: [Leg], left: Original, right: Original) -> Bool {
  every leg in legs { leg.is_real(left, right) }
}

spec fn Leg.is_real(self, left: Original, right: Original) -> Bool {
  if @side is :left { left.has_walk(@walk) } else { right.has_walk(@walk) }
}

// End to end, the legs take an edge behind each of the walk's first `count` steps, and no others.
spec fn KeyedUnion.goes_the_same_way(self, legs: [Leg], walk: Walk, count: Int) -> Bool {
  require @graph.has_walk(walk)
  decreases legs.size

  last = legs.last() else return count == 0
  first = count - last.walk.edges.size
  @takes_steps(last, walk, first) and @goes_the_same_way(legs[..legs.size - 1], walk, first)
}

// From this position on, the leg passes through the walk's groups, by an edge behind each step.
spec fn KeyedUnion.takes_steps(self, leg: Leg, walk: Walk, first: Int) -> Bool {
  require @graph.has_walk(walk)

  0 <= first
    and first + leg.walk.edges.size <= walk.edges.size
    and (every at, number in leg.walk.nodes {
      @graph.nodes[walk.nodes[first + at]].members.has(Source { side: leg.side, number })
    })
    and every at, number in leg.walk.edges {
      @graph.edges[walk.edges[first + at]].data.has(Source { side: leg.side, number })
    }
}

// Each node of both originals is a member of one group. Each edge is either dropped by the policy,
// or named by one edge, between the groups of its ends. Nothing else is named, and nothing twice.
pub spec fn KeyedUnion.comes_from<K: Key + Copy + Owned, A: Owned, E: Owned, B: Owned, F: Owned>(
  self,
  left: Graph<A, E>,
  right: Graph<B, F>,
  policy: Policy,
) -> Bool {
  apart = @apart.graph
  @apart.comes_from(left, right)
    and @graph.direction == apart.direction
    and @plan.new_edges.size == apart.edges.size
    and are_placed(apart, @plan.new_nodes, @plan.new_edges, @plan.ends, policy)
    and @graph.edges.size == @plan.ends.size
    and (every at, edge in @graph.edges { (edge.from, edge.to) == @plan.ends[at] })
    and @names_nodes()
    and @names_edges()
}

spec fn KeyedUnion.names_nodes(self) -> Bool {
  sources = @apart.graph.nodes
  (every at, group in @graph.nodes {
    group.members.all_distinct(member => member) and every member in group.members {
      place = member.place(@apart.left_node_count)
      sources.get(place) == member and @plan.new_nodes.get(place) == at
    }
  })
    and every place, at in @plan.new_nodes {
      place < sources.size
        and at < @graph.nodes.size
        and @graph.nodes[at].members.has(sources[place])
    }
}

spec fn KeyedUnion.names_edges(self) -> Bool {
  sources = @apart.graph.edges
  (every at, edge in @graph.edges {
    edge.data.all_distinct(source => source) and every source in edge.data {
      place = source.place(@apart.left_edge_count)
      place < min(sources.size, @plan.new_edges.size)
        and sources[place].data == source
        and @plan.new_edges[place] == at
    }
  })
    and every place, new_edge in @plan.new_edges {
      if new_edge is some(at) {
        place < sources.size
          and at < @graph.edges.size
          and @graph.edges[at].data.has(sources[place].data)
      }
    }
}

// There's one group for each key that some node has, and each of its members has that key.
pub spec fn KeyedUnion.is_grouped_by<K: Key + Copy + Owned, N: Owned, E: Owned, F: Owned>(
  self,
  left: Graph<N, E>,
  right: Graph<N, F>,
  key: fn(Size, N) -> K,
) -> Bool {
  @graph.nodes.all_distinct(group => group.key) and every at, group in @graph.nodes {
    group.members.size > 0 and @node_with(group.key) == at and every member in group.members {
      nodes = if member.side is :left { left.nodes[..] } else { right.nodes[..] }
      member.number < nodes.size and key(member.number, nodes[member.number]) == group.key
    }
  }
}
