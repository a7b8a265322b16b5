// Line graphs. A node is an edge of the original, and an edge is a turn from one onto another.

part of graphops

// The origin of a line graph's node, which is an edge of the original with the same number.
pub data OldEdge { edge: Size, from: Size, to: Size }

// The origin of a line graph's edge: two edges of the original, and the node where they meet.
pub data Turn { from_edge: Size, node: Size, to_edge: Size }

pub type LineGraph { pub readonly graph: Graph<OldEdge, Turn> }

// The exact size of `line_graph(original, …)`.
pub fn line_graph_size<N: Owned, E: Owned>(original: Graph<N, E>) -> Counts {
  claim result.nodes == original.edges.size
  claim result.edges == original.turns_before(original.nodes.size)

  arriving = original.edges_by_node(:arriving)
  leaving = original.edges_by_node(:leaving)
  var edges: i128 = 0
  for node in 0..original.nodes.size {
    ways_in = i128(arriving[node].size)
    edges += match original.direction {
      :directed => ways_in * leaving[node].size
      :undirected => ways_in * (ways_in - 1) / 2
    }
  }

  Counts { nodes: original.edges.size, edges }
}

// Builds the graph whose nodes are the original's edges.
//
// A directed edge leads to each edge that starts where it ends, so a self-loop leads to itself too.
// Two different undirected edges are joined once for each node that they share, so parallel edges
// are joined twice, and nothing is joined to itself.
pub fn line_graph<N: Owned, E: Owned>(original: Graph<N, E>, limit: Limit) -> LineGraph
    fails TooLarge {
  claim succeeds == limit.allows(line_graph_size(original))
  claim if succeeds { result.graph.counts() == line_graph_size(original) }
  claim if succeeds {
    result.graph.is_within(limit) and result.comes_from(original)
  }

  claim if fails { build_line_graph never called }

  limit.check(line_graph_size(original))
  build_line_graph(original)
}

fn build_line_graph<N: Owned, E: Owned>(original: Graph<N, E>) -> LineGraph {
  claim result.graph.edges.size == original.turns_before(original.nodes.size)
  claim result.comes_from(original)

  arriving = original.edges_by_node(:arriving)
  leaving = original.edges_by_node(:leaving)
  var edges = List<Edge<Turn>>()
  for node in 0..original.nodes.size {
    add_turns(edit edges, arriving[node], node, leaving[node], original.direction)
  }

  nodes = List.filled_by(original.edges.size, edge => OldEdge {
    edge,
    from: original.edges[edge].from,
    to: original.edges[edge].to,
  })

  LineGraph { graph: Graph { direction: original.direction, nodes, edges } }
}

fn add_turns(
  edit edges: List<Edge<Turn>>,
  arriving: [Size],
  node: Size,
  leaving: [Size],
  direction: Direction,
) {
  require direction is :directed or arriving.size == leaving.size
  claim edges.size == old edges.size + turn_count(arriving.size, leaving.size, direction)
  claim only_adds_turns(old edges, edges, arriving, node, leaving)

  for at, from_edge in arriving {
    invariant edges.size + turn_count(arriving.size - at, leaving.size, direction)
      == old edges.size + turn_count(arriving.size, leaving.size, direction)

    // In an undirected graph the two lists are the same, and each pair is wanted once.
    onward = if direction is :directed { leaving } else { leaving[at + 1..] }
    for to_edge in onward {
      edges.push(Edge { from: from_edge, to: to_edge, data: Turn { from_edge, node, to_edge } })
    }
  }
}

// Returns the original's walk along the edges that this one visits.
//
// An undirected walk may turn onto an edge and off it again at the same node. The original's walk
// then goes along that edge and back, so that it's neither broken nor missing an edge.
pub fn LineGraph.translate(self, walk: Walk) -> Walk fails NotAWalk {
  claim succeeds == @graph.has_walk(walk)
  claim if succeeds {
    every original: Original {
      if @comes_from(original) {
        original.has_walk(result)
          and @goes_the_same_way(result, walk, walk.edges.size)
          and (original.direction is :undirected or result.edges == walk.nodes)
      }
    }
  }

  @graph.check_walk(walk)
  first = @graph.nodes[walk.nodes[0]]
  var path = Walk.at(
    if walk.edges.first() is some(turn) { first.far_end(@turning_node(turn)) } else { first.from }
  )
  path.cross(first)
  for at, turn in walk.edges {
    invariant every original: Original {
      if @comes_from(original) {
        original.has_walk(path)
          and original.edges[walk.nodes[at]].touches(path.end(), :arriving, original.direction)
      }
    }

    invariant every original: Original {
      if @comes_from(original) {
        @goes_the_same_way(path, walk, at)
          and (original.direction is :undirected or path.edges == walk.nodes[..at + 1])
          and if at > 0 {
            path.end() == @graph.nodes[walk.nodes[at]].far_end(@turning_node(walk.edges[at - 1]))
          } else {
            walk.edges.is_empty() or path.end() == @turning_node(walk.edges[0])
          }
      }
    }

    if path.end() != @turning_node(turn) { path.cross(@graph.nodes[walk.nodes[at]]) }
    path.cross(@graph.nodes[walk.nodes[at + 1]])
  }

  path
}

fn LineGraph.turning_node(self, turn: Size) -> Size { @graph.edges[turn].data.node }

fn OldEdge.far_end(self, near: Size) -> Size {
  if near == @from { @to } else { @from }
}

fn Walk.cross(edit self, edge: OldEdge) { @step(edge.edge, edge.far_end(@end())) }

// Each node is the original's edge with its number, and each edge is a real turn.
pub spec fn LineGraph.comes_from<N: Owned, E: Owned>(self, original: Graph<N, E>) -> Bool {
  @graph.direction == original.direction
    and @graph.nodes.size == original.edges.size
    and (every number, node in @graph.nodes {
      node.edge == number
        and node.from == original.edges[number].from
        and node.to == original.edges[number].to
    })
    and every edge in @graph.edges { original.has_turn(edge) }
}

// The path makes the walk's first `count` turns, in order, and has no other edges.
spec fn LineGraph.goes_the_same_way(self, path: Walk, walk: Walk, count: Int) -> Bool {
  require @graph.has_walk(walk) and 0 <= count <= walk.edges.size

  path.edges.size == @place_of_turn(walk, count - 1) + 1
    and path.edges[0] == walk.nodes[0]
    and every at in 0..count {
      place = @place_of_turn(walk, at)
      0 < place < path.edges.size
        and path.edges[place - 1] == walk.nodes[at]
        and path.nodes[place] == @graph.edges[walk.edges[at]].data.node
        and path.edges[place] == walk.nodes[at + 1]
    }
}

// How many edges a path has taken when it makes this turn. It takes one for each turn, or two if it
// has to come back to the node of the turn before.
spec fn LineGraph.place_of_turn(self, walk: Walk, at: Int) -> Int {
  require @graph.has_walk(walk) and -1 <= at < walk.edges.size
  claim result >= at + 1

  if at <= 0 { return at + 1 }
  edge = @graph.nodes[walk.nodes[at]]
  comes_back = edge.from != edge.to
    and @graph.edges[walk.edges[at - 1]].data.node == @graph.edges[walk.edges[at]].data.node
  @place_of_turn(walk, at - 1) + if comes_back { 2 } else { 1 }
}

spec fn Graph.has_turn(self, edge: Edge<Turn>) -> Bool {
  edge.from == edge.data.from_edge
    and edge.to == edge.data.to_edge
    and edge.from < @edges.size
    and edge.to < @edges.size
    and @edges[edge.from].touches(edge.data.node, :arriving, @direction)
    and @edges[edge.to].touches(edge.data.node, :leaving, @direction)
}

spec fn turn_count(arriving: Int, leaving: Int, direction: Direction) -> Int {
  if direction is :directed { arriving * leaving } else { arriving * (arriving - 1) / 2 }
}

// The number of turns at the nodes before this one.
spec fn Graph.turns_before(self, node: Int) -> Int {
  if node <= 0 { return 0 }
  @turns_before(node - 1)
    + turn_count(@degree(node - 1, :arriving), @degree(node - 1, :leaving), @direction)
}

spec fn only_adds_turns(
  before: [Edge<Turn>],
  after: [Edge<Turn>],
  arriving: [Size],
  node: Int,
  leaving: [Size],
) -> Bool {
  before.size <= after.size and every at, edge in after {
    if at < before.size {
      edge == before[at]
    } else {
      arriving.has(edge.from)
        and leaving.has(edge.to)
        and edge.data.node == node
        and edge.data.from_edge == edge.from
        and edge.data.to_edge == edge.to
    }
  }
}
