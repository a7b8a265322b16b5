// The graphs that several scripts make. All their data is 0.
import graphops { Direction, Graph }

pub type Plain = Graph<Int, Int>

pub fn lone_nodes(direction: Direction, count: Size) -> Plain {
  Plain.new(direction, List.filled(count, 0))
}

pub fn chain(node_count: Size) -> Plain {
  var graph = lone_nodes(:undirected, node_count)
  for node in 1..node_count { _ = graph.add_edge(node - 1, node, 0) }
  graph
}

// Node 0 is the hub, and edge `n` leads to node `n + 1`.
pub fn star(leaves: Size) -> Plain {
  var graph = lone_nodes(:undirected, leaves + 1)
  for leaf in 1..=leaves { _ = graph.add_edge(0, leaf, 0) }
  graph
}

// Each two nodes of a group are joined.
pub fn clustered(node_count: Size, groups: [List<Int>]) -> Plain {
  var graph = lone_nodes(:undirected, node_count)
  for group in groups {
    for at, from in group {
      for to in group[at + 1..] { _ = graph.add_edge(from, to, 0) }
    }
  }

  graph
}

pub fn complete(node_count: Size) -> Plain { clustered(node_count, [spaced(0, node_count, 1)]) }

// The numbers of some nodes, with the same gap from each to the next.
pub fn spaced(first: Int, count: Size, gap: Int) -> List<Int> {
  List.filled_by(count, at => first + at * gap)
}
