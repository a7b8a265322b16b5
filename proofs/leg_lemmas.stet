// Lemmas about the search for a union by key's legs.

part of graphops

// The trail begins with `entry`, and each later fork is reached by an edge behind the next step.
spec fn KeyedUnion.is_trail(self, trail: [Fork], entry: Neighbor, walk: Walk, first: Size) -> Bool {
  0 < trail.size <= walk.edges.size - first
    and trail[0].edge == entry.edge
    and trail[0].node == entry.node
    and every at in 1..trail.size {
      @crosses(trail[at].edge, trail[at - 1].node, trail[at].node, walk.edges[first + at])
    }
}

// This edge of the disjoint union leads from one node to the other, and became `step`.
spec fn KeyedUnion.crosses(self, edge: Int, from: Int, to: Int, step: Size) -> Bool {
  0 <= edge < min(@apart.graph.edges.size, @plan.new_edges.size)
    and @apart.graph.edges[edge].leads(from, to, @apart.graph.direction)
    and @plan.new_edges[edge] == step
}

// The leg has the origins of the start and of each fork.
spec fn Union.spells(self, start: Size, trail: [Fork], leg: Leg) -> Bool {
  start < @graph.nodes.size
    and @graph.nodes[start] == Source { side: leg.side, number: leg.walk.nodes[0] }
    and leg.walk.edges.size == trail.size
    and every at, fork in trail {
      fork.edge < @graph.edges.size
        and fork.node < @graph.nodes.size
        and leg.walk.edges[at] == @graph.edges[fork.edge].data.number
        and leg.walk.nodes[at + 1] == @graph.nodes[fork.node].number
    }
}

proof fn trail_makes_leg<K: Key + Copy + Owned>(
  united: KeyedUnion<K>,
  walk: Walk,
  first: Size,
  start: Size,
  trail: [Fork],
  leg: Leg,
  a: Original,
  b: Original,
  policy: Policy,
) {
  require united.graph.has_walk(walk) and united.apart.spells(start, trail, leg)
  require trail.size > 0
  require united.is_trail(trail, Neighbor { node: trail[0].node, edge: trail[0].edge }, walk, first)
  require united.comes_from(a, b, policy) and united.plan.new_nodes[start] == walk.nodes[first]
  require united.crosses(trail[0].edge, start, trail[0].node, walk.edges[first])
  claim leg.is_real(a, b) and united.takes_steps(leg, walk, first)

  prove every at in 0..trail.size {
    united.apart.graph.nodes[trail[at].node].side == leg.side
      and united.plan.new_nodes[trail[at].node] == walk.nodes[first + at + 1]
  }
}

// None of the fork's untried exits is behind an edge that's numbered before the next step.
spec fn KeyedUnion.is_ready(self, fork: Fork, walk: Walk, position: Int) -> Bool {
  fork.node < @exits.size
    and fork.untried <= @exits[fork.node].size
    and if 0 <= position < walk.edges.size {
      every at in fork.untried..@exits[fork.node].size {
        @plan.rank(@exits[fork.node][at]) >= walk.edges[position]
      }
    }
}

// Each way to take the walk's next step from a dead end leads to another.
spec fn KeyedUnion.are_closed(self, dead_ends: DeadEnds, walk: Walk) -> Bool {
  every (position, node) in dead_ends {
    0 <= position < walk.edges.size and node < @exits.size and every exit in @exits[node] {
      if @plan.new_edges[exit.edge] == walk.edges[position] {
        dead_ends.has((position + 1, exit.node))
      }
    }
  }
}

// Each exit that a fork has tried for its step leads to a dead end, or to the trail's next fork.
spec fn KeyedUnion.passed_only_dead_ends(
  self,
  trail: [Fork],
  walk: Walk,
  first: Size,
  dead_ends: DeadEnds,
) -> Bool {
  every at, fork in trail {
    position = first + at + 1
    @is_ready(fork, walk, position) and every passed in 0..fork.untried {
      exit = @exits[fork.node][passed]
      if position < walk.edges.size and @plan.new_edges[exit.edge] == walk.edges[position] {
        dead_ends.has((position + 1, exit.node))
          or (at + 1 < trail.size and trail[at + 1].node == exit.node)
      }
    }
  }
}

// Each way to follow this edge from the group at `first` leads to a dead end.
spec fn KeyedUnion.leads_to_dead_ends(
  self,
  source: Source,
  walk: Walk,
  first: Size,
  dead_ends: DeadEnds,
) -> Bool {
  require first < walk.edges.size

  edge = @apart.graph.edges.get(source.place(@apart.left_edge_count)) else return false
  (@plan.new_nodes.get(edge.from) != walk.nodes[first] or dead_ends.has((first + 1, edge.to)))
    and (@graph.direction is :directed
      or @plan.new_nodes.get(edge.to) != walk.nodes[first]
      or dead_ends.has((first + 1, edge.from)))
}

// No leg that starts at or before `first` gets beyond `limit`.
spec fn KeyedUnion.no_leg_passes(
  self,
  limit: Int,
  first: Int,
  walk: Walk,
  a: Original,
  b: Original,
) -> Bool {
  require @graph.has_walk(walk)

  every leg: Leg, start: Size {
    if start <= first and leg.is_real(a, b) and @takes_steps(leg, walk, start) {
      start + leg.walk.edges.size <= limit
    }
  }
}

// From the walk's start, `count` legs can't get beyond `limit`.
spec fn KeyedUnion.legs_stop_by(
  self,
  limit: Int,
  count: Int,
  walk: Walk,
  a: Original,
  b: Original,
) -> Bool {
  require @graph.has_walk(walk)

  every legs: List<Leg>, end: Size {
    if legs.size <= count and are_real_legs(legs, a, b) and @goes_the_same_way(legs, walk, end) {
      end <= limit
    }
  }
}

// Once a leg has taken the step at `first`, it's at a dead end, and stays among them.
proof fn leg_stays_in_dead_ends<K: Key + Copy + Owned>(
  united: KeyedUnion<K>,
  walk: Walk,
  first: Size,
  dead_ends: DeadEnds,
  leg: Leg,
  start: Size,
  at: Int,
  a: Original,
  b: Original,
  policy: Policy,
) {
  require united.graph.has_walk(walk) and first < walk.edges.size
  require united.comes_from(a, b, policy) and united.are_closed(dead_ends, walk)
  require every source in united.graph.edges[walk.edges[first]].data {
    united.leads_to_dead_ends(source, walk, first, dead_ends)
  }

  require leg.is_real(a, b) and united.takes_steps(leg, walk, start)
  require start <= first < start + at and at <= leg.walk.edges.size
  decreases at

  spec to =
    Source { side: leg.side, number: leg.walk.nodes[at] }.place(united.apart.left_node_count)
  claim to < united.exits.size and dead_ends.has((start + at, to))

  spec from =
    Source { side: leg.side, number: leg.walk.nodes[at - 1] }.place(united.apart.left_node_count)
  spec source = Source { side: leg.side, number: leg.walk.edges[at - 1] }
  spec edge = source.place(united.apart.left_edge_count)
  prove united.graph.edges[walk.edges[start + at - 1]].data.has(source)
  prove united.crosses(edge, from, to, walk.edges[start + at - 1])
  if start + at - 1 > first {
    leg_stays_in_dead_ends(united, walk, first, dead_ends, leg, start, at - 1, a, b, policy)
    prove united.exits[from].has(Neighbor { node: to, edge })
  } else {
    prove united.plan.new_nodes[from] == walk.nodes[first]
    prove united.leads_to_dead_ends(source, walk, first, dead_ends)
  }
}

proof fn dead_ends_stop_legs<K: Key + Copy + Owned>(
  united: KeyedUnion<K>,
  walk: Walk,
  first: Size,
  furthest: Int,
  dead_ends: DeadEnds,
  a: Original,
  b: Original,
  policy: Policy,
) {
  require united.graph.has_walk(walk) and first < walk.edges.size
  require united.comes_from(a, b, policy) and united.are_closed(dead_ends, walk)
  require every source in united.graph.edges[walk.edges[first]].data {
    united.leads_to_dead_ends(source, walk, first, dead_ends)
  }

  require first <= furthest and every (position, _) in dead_ends { position <= furthest }
  claim united.no_leg_passes(furthest, first, walk, a, b)

  prove every leg: Leg, start: Size {
    if start <= first and leg.is_real(a, b) and united.takes_steps(leg, walk, start) {
      start + leg.walk.edges.size <= furthest
    }
  } by {
    spec length = leg.walk.edges.size
    if start <= first < start + length
        and leg.is_real(a, b)
        and united.takes_steps(leg, walk, start) {
      leg_stays_in_dead_ends(united, walk, first, dead_ends, leg, start, length, a, b, policy)
    }
  }
}

// Legs that go as far as they can are never overtaken: any rival's last leg starts no later.
proof fn one_more_leg<K: Key + Copy + Owned>(
  united: KeyedUnion<K>,
  walk: Walk,
  count: Int,
  first: Int,
  limit: Int,
  a: Original,
  b: Original,
) {
  require united.graph.has_walk(walk) and 0 <= first <= limit
  require united.legs_stop_by(first, count, walk, a, b)
  require united.no_leg_passes(limit, first, walk, a, b)
  claim united.legs_stop_by(limit, count + 1, walk, a, b)
}
