// Hands a graph to the standard `graph` package, which has shortest paths, flows and components.

part of graphops

// The same graph with the same numbers, or none if it's over a Network's 2^30 nodes or edges.
pub fn Graph.network(self) -> algorithms.Network? {
  ends = @edges.map(edge => (Int(edge.from), Int(edge.to)))
  match @direction {
    :directed => algorithms.Network.from_edges(@nodes.size, ends)
    :undirected => algorithms.Network.undirected(@nodes.size, ends)
  }
}

// Turns a path that was found in a graph's network into a walk in that graph.
pub fn Walk.of(path: algorithms.ShortestPath) -> Walk {
  require path.nodes.size == path.edges.size + 1

  Walk { nodes: path.nodes.map(node => Size(node)), edges: path.edges.map(edge => Size(edge)) }
}
