// Lemmas about the search for a union by key's legs.

part of graphops

// The trail begins with `entry`, and each later fork is reached by an edge behind the next step.
spec fn KeyedUnion.is_trail(self, trail: [Fork], entry: Neighbor, walk: Walk, first: Size) -> Bool {
  0 < trail.size <= walk.edges.size - first
    and trail[0].edge == entry.edge
    and trail[0].node == entry.node
    and every at in 1..trail.size {
      @crosses(trail[at].edge, trail[at - 1].node, trail[at].node, walk.edges[first + at])
    }
}

// This edge of the disjoint union leads from one node to the other, and became `step`.
spec fn KeyedUnion.crosses(self, edge: Int, from: Int, to: Int, step: Size) -> Bool {
  0 <= edge < min(@apart.graph.edges.size, @plan.new_edges.size)
    and @apart.graph.edges[edge].leads(from, to, @apart.graph.direction)
    and @plan.new_edges[edge] == step
}

// The leg has the origins of the start and of each fork.
spec fn Union.spells(self, start: Size, trail: [Fork], leg: Leg) -> Bool {
  start < @graph.nodes.size
    and @graph.nodes[start] == Source { side: leg.side, number: leg.walk.nodes[0] }
    and leg.walk.edges.size == trail.size
    and every at, fork in trail {
      fork.edge < @graph.edges.size
        and fork.node < @graph.nodes.size
        and leg.walk.edges[at] == @graph.edges[fork.edge].data.number
        and leg.walk.nodes[at + 1] == @graph.nodes[fork.node].number
    }
}

proof fn trail_makes_leg<K: Key + Copy + Owned>(
  united: KeyedUnion<K>,
  walk: Walk,
  first: Size,
  start: Size,
  trail: [Fork],
  leg: Leg,
  a: Original,
  b: Original,
  policy: Policy,
) {
  require united.graph.has_walk(walk) and united.apart.spells(start, trail, leg)
  require trail.size > 0
  require united.is_trail(trail, Neighbor { node: trail[0].node, edge: trail[0].edge }, walk, first)
  require united.comes_from(a, b, policy) and united.plan.new_nodes[start] == walk.nodes[first]
  require united.crosses(trail[0].edge, start, trail[0].node, walk.edges[first])
  claim leg.is_real(a, b) and united.takes_steps(leg, walk, first)

  prove every at in 0..trail.size {
    united.apart.graph.nodes[trail[at].node].side == leg.side
      and united.plan.new_nodes[trail[at].node] == walk.nodes[first + at + 1]
  }
}
