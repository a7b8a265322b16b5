// Looks up a graph's edges by the nodes that they touch.

part of graphops

type Way = arriving | leaving

// An undirected edge both arrives at and leaves each of its ends.
spec fn Edge.touches(self, node: Int, way: Way, direction: Direction) -> Bool {
  if direction is :undirected { return @from == node or @to == node }
  if way is :leaving { @from == node } else { @to == node }
}

spec fn Graph.degree(self, node: Int, way: Way) -> Int {
  @edges.count(edge => edge.touches(node, way, @direction))
}

// For each node, the edges that arrive at it or leave it, in order. A self-loop is listed once.
fn Graph.edges_by_node(self, way: Way) -> List<List<Size>> {
  claim result.size == @nodes.size
  claim every node, list in result { list.size == @degree(node, way) }
  claim every node, list in result {
    every edge in list {
      edge < @edges.size and @edges[edge].touches(node, way, @direction)
    }
  }

  var lists = List.filled(@nodes.size, List<Size>())
  for number, edge in @edges {
    (near, far) = if way is :leaving { (edge.from, edge.to) } else { (edge.to, edge.from) }
    lists[near].push(number)
    if edge.is_two_way(@direction) { lists[far].push(number) }
  }

  lists
}

data Neighbor { node: Size, edge: Size }

// For each node, every edge that leaves it, in order, and where that leads.
fn Graph.exits(self) -> List<List<Neighbor>> {
  var lists = List.filled(@nodes.size, List<Neighbor>())
  for number, edge in @edges {
    lists[edge.from].push(Neighbor { node: edge.to, edge: number })
    if edge.is_two_way(@direction) {
      lists[edge.to].push(Neighbor { node: edge.from, edge: number })
    }
  }

  lists
}

// For each node, the other nodes that it leads to, each once and with the first edge that does.
fn Graph.neighbors(self) -> List<List<Neighbor>> {
  var lists = @exits()
  for node, edit list in lists {
    list.retain(neighbor => neighbor.node != node)
    list.sort_by(neighbor => neighbor.node)
    list.dedup_by(neighbor => neighbor.node)
  }

  lists
}
