// Paths through a graph, which are what the constructions translate back.

part of graphops

// A path, which may repeat nodes and edges. `edges[i]` leads from `nodes[i]` to `nodes[i + 1]`.
pub data Walk { nodes: List<Size>, edges: List<Size> } where nodes.size == edges.size + 1

// `position` is the first place in the walk's nodes that it can't get to.
pub data NotAWalk { position: Size }

NotAWalk is Shown {
  fn text(self) -> Text { "the walk leaves the graph at position {@position}" }
}

// The walk that stays at one node.
pub fn Walk.at(node: Size) -> Walk { Walk { nodes: [node], edges: [] } }

pub fn Walk.step(edit self, edge: Size, to: Size) {
  @edges.push(edge)
  @nodes.push(to)
}

pub fn Walk.end(self) -> Size { @nodes[@edges.size] }

fn Walk.reversed(self) -> Walk {
  claim result.nodes == @nodes.reversed() and result.edges == @edges.reversed()
  claim every original: Original {
    if original.direction is :undirected and original.has_walk(self) { original.has_walk(result) }
  }

  Walk { nodes: @nodes.reversed(), edges: @edges.reversed() }
}

fn Walk.extend(edit self, rest: Walk) {
  require rest.nodes[0] == @end()
  claim @nodes == old @nodes + rest.nodes[1..] and @edges == old @edges + rest.edges
  claim every original: Original {
    if original.has_walk(old self) and original.has_walk(rest) { original.has_walk(self) }
  }

  for at, edge in rest.edges { @step(edge, rest.nodes[at + 1]) }
}

pub spec fn Graph.has_walk(self, walk: Walk) -> Bool {
  walk.nodes[0] < @nodes.size and every at, edge in walk.edges {
    edge < @edges.size and @edges[edge].leads(walk.nodes[at], walk.nodes[at + 1], @direction)
  }
}

// Fails unless the walk can be followed in this graph.
pub fn Graph.check_walk(self, walk: Walk) fails NotAWalk {
  claim succeeds == @has_walk(walk)

  if not @has_node(walk.nodes[0]) { fail NotAWalk { position: 0 } }
  for at, number in walk.edges {
    edge = @edges.get(number) else fail NotAWalk { position: at + 1 }
    if not edge.leads(walk.nodes[at], walk.nodes[at + 1], @direction) {
      fail NotAWalk { position: at + 1 }
    }
  }
}
