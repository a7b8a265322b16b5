// Disjoint unions, which set two graphs side by side.

part of graphops

pub type Side = left | right

// The origin of a union's node or edge: which original it's from, and its number there.
pub data Source { side: Side, number: Size }

pub type Union {
  pub readonly graph: Graph<Source, Source>,
  left_node_count: Size,
  left_edge_count: Size,
}
  claim @left_node_count <= @graph.nodes.size

// The exact size of `union(left, right, …)`.
pub fn union_size<A: Owned, E: Owned, B: Owned, F: Owned>(
  left: Graph<A, E>,
  right: Graph<B, F>,
) -> Counts fails MixedDirections {
  if left.direction != right.direction { fail MixedDirections {} }
  Counts { nodes: left.nodes.size + right.nodes.size, edges: left.edges.size + right.edges.size }
}

// Builds a graph with every node and edge of the left original, and then those of the right one.
// Nothing is merged or dropped. To merge the nodes that they share, use `union_by_key`.
pub fn union<A: Owned, E: Owned, B: Owned, F: Owned>(
  left: Graph<A, E>,
  right: Graph<B, F>,
  limit: Limit,
) -> Union fails MixedDirections | TooLarge {
  claim succeeds == (left.direction == right.direction and limit.allows(union_size(left, right)))
  claim if succeeds { result.graph.counts() == union_size(left, right) }
  claim if succeeds {
    result.graph.is_within(limit) and result.comes_from(left, right)
  }

  claim if fails { build_union never called }

  limit.check(union_size(left, right))
  build_union(left, right)
}

fn build_union<A: Owned, E: Owned, B: Owned, F: Owned>(
  left: Graph<A, E>,
  right: Graph<B, F>,
) -> Union {
  claim if left.direction == right.direction { result.comes_from(left, right) }

  left_node_count = left.nodes.size
  nodes = left.node_sources(:left) + right.node_sources(:right)
  edges = left.edge_sources(:left, 0) + right.edge_sources(:right, left_node_count)
  Union {
    graph: Graph { direction: left.direction, nodes, edges },
    left_node_count,
    left_edge_count: left.edges.size,
  }
}

fn Graph.node_sources(self, side: Side) -> List<Source> {
  List.filled_by(@nodes.size, number => Source { side, number })
}

fn Graph.edge_sources(self, side: Side, first_node: Size) -> List<Edge<Source>> {
  List.filled_by(@edges.size, number => Edge {
    from: first_node + @edges[number].from,
    to: first_node + @edges[number].to,
    data: Source { side, number },
  })
}

// The union's node for a node of one original.
pub fn Union.node_of(self, side: Side, node: Int) -> Size fails NoSuchNode {
  (first, end) = if side is :left {
    (0, @left_node_count)
  } else {
    (@left_node_count, @graph.nodes.size)
  }

  if not 0 <= node < end - first { fail NoSuchNode { node } }
  first + node
}

fn Union.edge_of(self, source: Source) -> Size {
  if source.side is :left { source.number } else { @left_edge_count + source.number }
}

// No edge joins the two sides, so a walk in the union is a walk in one original.
pub fn Union.translate(self, walk: Walk) -> (Side, Walk) fails NotAWalk {
  claim succeeds == @graph.has_walk(walk)
  claim if succeeds {
    every a: Original, b: Original {
      if @comes_from(a, b) {
        if result.0 is :left { a.has_walk(result.1) } else { b.has_walk(result.1) }
      }
    }
  }

  // It's the same walk, step for step.
  claim if succeeds {
    result.1.nodes == walk.nodes.map(node => @graph.nodes[node].number)
      and result.1.edges == walk.edges.map(edge => @graph.edges[edge].data.number)
      and result.0 == @graph.nodes[walk.nodes[0]].side
  }

  @graph.check_walk(walk)
  start = @graph.nodes[walk.nodes[0]]
  var path = Walk.at(start.number)
  for at, edge in walk.edges {
    invariant path.end() == @graph.nodes[walk.nodes[at]].number
    invariant every a: Original, b: Original {
      if @comes_from(a, b) {
        @graph.nodes[walk.nodes[at]].side == start.side
          and if start.side is :left { a.has_walk(path) } else { b.has_walk(path) }
      }
    }

    path.step(@graph.edges[edge].data.number, @graph.nodes[walk.nodes[at + 1]].number)
  }

  (start.side, path)
}

// Each node and edge of both originals is named once, in order, and each edge joins the same nodes
// as the one that it names.
pub spec fn Union.comes_from<A: Owned, E: Owned, B: Owned, F: Owned>(
  self,
  left: Graph<A, E>,
  right: Graph<B, F>,
) -> Bool {
  @graph.direction == left.direction
    and @graph.direction == right.direction
    and @left_node_count == left.nodes.size
    and @left_edge_count == left.edges.size
    and @graph.nodes.size == left.nodes.size + right.nodes.size
    and @graph.edges.size == left.edges.size + right.edges.size
    and @is_in_order()
    and @has_side(:left, left)
    and @has_side(:right, right)
}

spec fn Union.is_in_order(self) -> Bool {
  (every at, node in @graph.nodes { is_source_at(node, at, @left_node_count) })
    and every at, edge in @graph.edges { is_source_at(edge.data, at, @left_edge_count) }
}

spec fn is_source_at(source: Source, at: Int, left_count: Int) -> Bool {
  (source.side is :left) == (at < left_count) and source.place(left_count) == at
}

// Where a node or an edge is in a disjoint union, given how many the left original has.
spec fn Source.place(self, left_count: Int) -> Int {
  if @side is :left { @number } else { left_count + @number }
}

spec fn Union.has_side<N: Owned, E: Owned>(self, side: Side, original: Graph<N, E>) -> Bool {
  (every node in @graph.nodes { node.side != side or node.number < original.nodes.size })
    and every edge in @graph.edges {
      if edge.data.side == side {
        original.edges.get(edge.data.number) is some(source)
          and @graph.nodes[edge.from] == Source { side, number: source.from }
          and @graph.nodes[edge.to] == Source { side, number: source.to }
      }
    }
}
