// The graph that every construction takes and returns.

part of graphops

pub type Direction = directed | undirected

// In an undirected graph, `from` and `to` are just the two ends, in the order they were given.
pub data Edge<E: Owned> { from: Size, to: Size, data: E }

// Nodes and edges are numbered from 0, in the order they were added. A graph may have self-loops
// and parallel edges.
pub type Graph<N: Owned, E: Owned> {
  pub readonly direction: Direction,
  pub readonly nodes: List<N>,
  pub readonly edges: List<Edge<E>>,
}
  claim every edge in @edges { edge.from < @nodes.size and edge.to < @nodes.size }

// Stands for any graph in a claim about every original. A translation never reads a graph's data.
pub type Original = Graph<Int, Int>

pub data NoSuchNode { node: Int }

NoSuchNode is Shown {
  fn text(self) -> Text { "the graph has no node {@node}" }
}

// Makes a graph with these nodes and no edges.
pub fn Graph.new(direction: Direction, take nodes: List<N> = []) -> Graph<N, E> {
  Graph { direction, nodes, edges: [] }
}

// Makes a graph from its nodes, and a `(from, to, data)` for each edge.
pub fn Graph.of(
  direction: Direction,
  take nodes: List<N>,
  take edges: List<(Int, Int, E)>,
) -> Graph<N, E> fails NoSuchNode {
  var graph = Graph<N, E>.new(direction, nodes)
  for (from, to, data) in take edges { _ = graph.add_edge(from, to, data) }
  graph
}

// Returns the new node's number.
pub fn Graph.add_node(edit self, take data: N) -> Size {
  @nodes.push(data)
  @nodes.size - 1
}

// Returns the new edge's number.
pub fn Graph.add_edge(edit self, from: Int, to: Int, take data: E) -> Size fails NoSuchNode {
  if not @has_node(from) { fail NoSuchNode { node: from } }
  if not @has_node(to) { fail NoSuchNode { node: to } }
  @join(from, to, data)
  @edges.size - 1
}

fn Graph.join(edit self, from: Size, to: Size, take data: E) {
  require from < @nodes.size and to < @nodes.size

  @edges.push(Edge { from, to, data })
}

pub fn Graph.has_node(self, node: Int) -> Bool { 0 <= node < @nodes.size }

// Returns the same graph with other data, and the same numbers. On a derived graph, this replaces
// each origin with what you make of it, such as a name or a cost.
pub fn Graph.map<N: Owned, E: Owned, M: Owned, F: Owned>(
  self,
  node_data: fn(N) -> M,
  edge_data: fn(E) -> F,
) -> Graph<M, F> {
  Graph {
    direction: @direction,
    nodes: @nodes.map(node_data),
    edges: @edges.map(edge => Edge { from: edge.from, to: edge.to, data: edge_data(edge.data) }),
  }
}

pub fn Edge.is_loop(self) -> Bool { @from == @to }

// Whether this edge can be followed from one node to the other.
pub fn Edge.leads(self, from: Int, to: Int, direction: Direction) -> Bool {
  (@from == from and @to == to) or (direction is :undirected and @from == to and @to == from)
}

// Whether following this edge backward is a second way to follow it.
fn Edge.is_two_way(self, direction: Direction) -> Bool {
  direction is :undirected and not @is_loop()
}

fn Graph.two_way_count(self) -> Size { @edges.count(edge => edge.is_two_way(@direction)) }

// Two edges are parallel if this is the same for both.
fn Direction.ends(self, from: Size, to: Size) -> (Size, Size) {
  if self is :undirected and to < from { (to, from) } else { (from, to) }
}

// No edge is a self-loop, and no two are parallel.
pub spec fn Graph.is_simple(self) -> Bool {
  every at, edge in @edges {
    edge.from != edge.to
      and every earlier in 0..at { not @edges[earlier].leads(edge.from, edge.to, @direction) }
  }
}

// Whether a complement or a power on this many nodes could have this edge. They have no self-loops,
// and list an undirected pair just once, from its lower node.
spec fn is_simple_edge(from: Int, to: Int, node_count: Int, direction: Direction) -> Bool {
  0 <= to < node_count and if direction is :directed { from != to } else { from < to }
}

spec fn has_edge<E: Owned>(edges: [Edge<E>], from: Int, to: Int) -> Bool {
  any edge in edges { edge.from == from and edge.to == to }
}

// A directed graph can't be combined with an undirected one, since the result would be neither.
pub data MixedDirections {}

MixedDirections is Shown {
  fn text(self) -> Text { "one graph is directed and the other isn't" }
}
