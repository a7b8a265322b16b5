// Makes walks from their nodes alone, one at a time or many together.

part of graphops

// Makes a walk from its nodes alone. Of parallel edges, it takes the first. It reads every edge of
// the graph once, so use `walks_through` to make many.
pub fn Graph.walk_through(self, nodes: [Size]) -> Walk fails NotAWalk {
  claim if succeeds { @is_walk_through(nodes, result) }
  claim if fails NotAWalk(failure) { @is_left_at(nodes, failure.position) }

  // `follow` checks this too, but only after the whole graph has been read.
  if not @has_start(nodes) { fail NotAWalk { position: 0 } }
  @follow(nodes, @first_edges([copy nodes]))
}

// What `walk_through` returns for some nodes, or fails with.
pub type WalkOutcome = walk(Walk) | not_a_walk(NotAWalk)

// Does what `walk_through` does for each list of nodes, and reads the graph just once for them all.
pub fn Graph.walks_through(self, trips: [List<Size>]) -> List<WalkOutcome> {
  claim result.size == trips.size and every at, outcome in result {
    match outcome {
      :walk(walk) => @is_walk_through(trips[at], walk)
      :not_a_walk(failure) => @is_left_at(trips[at], failure.position)
    }
  }

  first_edges = @first_edges(trips)
  trips.map(nodes => WalkOutcome.walk(@follow(nodes, first_edges)) catch e { :not_a_walk(e) })
}

// Either way gives the same walk or the same failure, whatever other trips come with it.
pub proof fn walks_are_the_same(graph: Original, trips: [List<Size>], at: Size) {
  require at < trips.size
  claim match graph.walks_through(trips)[at] {
    :walk(walk) => graph.walk_through(trips[at]) == walk
    :not_a_walk(failure) => graph.walk_through(trips[at]) fails NotAWalk(alone) and alone == failure
  }
}

// The first edge that makes each of some steps, if any does. A step's key is its `Direction.ends`.
type FirstEdges = Map<(Size, Size), Size?>

fn Graph.first_edges(self, trips: [List<Size>]) -> FirstEdges {
  claim @has_first_edges(result) and every nodes in trips { has_steps(result, nodes, @direction) }

  var first_edges = FirstEdges()
  for nodes in trips {
    for at in 1..nodes.size {
      first_edges[@direction.ends(nodes[at - 1], nodes[at])] = none
    }
  }

  for number, edge in reverse @edges {
    invariant every ends, first in first_edges {
      ends == @direction.ends(ends.0, ends.1) and @is_first_edge(first, ends.0, ends.1, number)
    }

    if edit first_edges.get(@direction.ends(edge.from, edge.to)) is some(first) { first = number }
  }

  first_edges
}

fn Graph.follow(self, nodes: [Size], first_edges: FirstEdges) -> Walk fails NotAWalk {
  proved require @has_first_edges(first_edges) and has_steps(first_edges, nodes, @direction)
  claim if succeeds { @is_walk_through(nodes, result) }
  claim if fails NotAWalk(failure) { @is_left_at(nodes, failure.position) }

  if not @has_start(nodes) { fail NotAWalk { position: 0 } }
  var walk = Walk.at(nodes[0])
  for position in 1..nodes.size {
    invariant @is_walk_through(nodes[..position], walk)

    ends = @direction.ends(nodes[position - 1], nodes[position])
    walk.step(first_edges[ends] else fail NotAWalk { position }, nodes[position])
  }

  walk
}

fn Graph.has_start(self, nodes: [Size]) -> Bool { not nodes.is_empty() and @has_node(nodes[0]) }

// The walk has these nodes, and takes the first edge that leads from each to the next.
pub spec fn Graph.is_walk_through(self, nodes: [Size], walk: Walk) -> Bool {
  walk.nodes == nodes and @has_walk(walk) and every at, edge in walk.edges {
    every earlier in 0..edge {
      not @edges[earlier].leads(nodes[at], nodes[at + 1], @direction)
    }
  }
}

// This is the first position in the nodes that a walk can't get to.
pub spec fn Graph.is_left_at(self, nodes: [Size], position: Int) -> Bool {
  if nodes.size == 0 or nodes[0] >= @nodes.size { return position == 0 }
  0 < position < nodes.size and every at in 1..=position {
    (at < position) == any edge in @edges { edge.leads(nodes[at - 1], nodes[at], @direction) }
  }
}

spec fn has_steps(first_edges: FirstEdges, nodes: [Size], direction: Direction) -> Bool {
  every at in 1..nodes.size { first_edges.has(direction.ends(nodes[at - 1], nodes[at])) }
}

spec fn Graph.has_first_edges(self, first_edges: FirstEdges) -> Bool {
  every ends, first in first_edges {
    ends == @direction.ends(ends.0, ends.1) and @is_first_edge(first, ends.0, ends.1, 0)
  }
}

// Of the edges from `start` on, this is the first that leads from one node to the other.
spec fn Graph.is_first_edge(self, first: Size?, from: Size, to: Size, start: Size) -> Bool {
  end = first else @edges.size
  (if first is some(number) {
    number < @edges.size and @edges[number].leads(from, to, @direction)
  }) and every earlier in start..end { not @edges[earlier].leads(from, to, @direction) }
}
