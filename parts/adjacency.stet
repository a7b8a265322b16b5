// Looks up a graph's edges by the nodes that they touch.

part of graphops

type Way = arriving | leaving

// An undirected edge both arrives at and leaves each of its ends.
spec fn Edge.touches(self, node: Int, way: Way, direction: Direction) -> Bool {
  if direction is :undirected { return @from == node or @to == node }
  if way is :leaving { @from == node } else { @to == node }
}

spec fn Graph.degree(self, node: Int, way: Way) -> Int {
  @edges.count(edge => edge.touches(node, way, @direction))
}

// For each node, the edges that arrive at it or leave it, in order. A self-loop is listed once.
fn Graph.edges_by_node(self, way: Way) -> List<List<Size>> {
  claim result.size == @nodes.size
  claim every node, list in result { list.size == @degree(node, way) }
  claim every node, list in result {
    every edge in list {
      edge < @edges.size and @edges[edge].touches(node, way, @direction)
    }
  }

  var lists = List.filled(@nodes.size, List<Size>())
  for number, edge in @edges {
    (near, far) = if way is :leaving { (edge.from, edge.to) } else { (edge.to, edge.from) }
    lists[near].push(number)
    if edge.is_two_way(@direction) { lists[far].push(number) }
  }

  lists
}

data Neighbor { node: Size, edge: Size }

// For each node, every edge that leaves it, in order, and where that leads.
fn Graph.exits(self) -> List<List<Neighbor>> {
  claim @has_neighbors(result) and @has_every_exit(result)
  claim every list in result { is_by_edge(list) }

  var lists = List.filled(@nodes.size, List<Neighbor>())
  for number, edge in @edges {
    lists[edge.from].push(Neighbor { node: edge.to, edge: number })
    if edge.is_two_way(@direction) {
      lists[edge.to].push(Neighbor { node: edge.from, edge: number })
    }
  }

  lists
}

// For each node, the other nodes that it leads to, in order and with the first edge that does.
fn Graph.neighbors(self) -> List<List<Neighbor>> {
  claim @has_neighbors(result) and every list in result { is_by_node(list) }

  var lists = @exits()
  for node, edit list in lists { keep_first_to_each(edit list, node) }
  lists
}

fn keep_first_to_each(edit exits: List<Neighbor>, from: Size) {
  claim every exit in exits { (old exits).has(exit) }
  claim every exit in old exits { exit.node == from or leads_to(exits, exit.node) }
  claim is_by_node(exits)

  exits.retain(neighbor => neighbor.node != from)
  exits.sort_by(neighbor => neighbor.node)
  proof dedup_keeps_nodes(exits)
  exits.dedup_by(neighbor => neighbor.node)
}

// There's a list for each node, and each exit in it is a real edge from there.
spec fn Graph.has_exits(self, lists: [List<Neighbor>]) -> Bool {
  lists.size == @nodes.size and every node, list in lists {
    every exit in list {
      exit.edge < @edges.size and @edges[exit.edge].leads(node, exit.node, @direction)
    }
  }
}

// Each edge is listed at each node that it can be followed from.
spec fn Graph.has_every_exit(self, lists: [List<Neighbor>]) -> Bool {
  lists.size == @nodes.size and every number, edge in @edges {
    lists[edge.from].has(Neighbor { node: edge.to, edge: number })
      and (@direction is :directed
        or lists[edge.to].has(Neighbor { node: edge.from, edge: number }))
  }
}

// The lists have only real edges, and every way from one node to another.
spec fn Graph.has_neighbors(self, lists: [List<Neighbor>]) -> Bool {
  @has_exits(lists) and every edge in @edges { lists_edge(lists, edge.from, edge.to, @direction) }
}

spec fn lists_edge(lists: [List<Neighbor>], from: Size, to: Size, direction: Direction) -> Bool {
  from < lists.size
    and to < lists.size
    and if from != to {
      leads_to(lists[from], to) and (direction is :directed or leads_to(lists[to], from))
    }
}

spec fn is_by_edge(exits: [Neighbor]) -> Bool {
  every at, exit in exits {
    every earlier in 0..at { exits[earlier].edge < exit.edge }
  }
}

spec fn is_by_node(exits: [Neighbor]) -> Bool {
  every at, exit in exits {
    every earlier in 0..at { exits[earlier].node <= exit.node }
  }
}

spec fn leads_to(exits: [Neighbor], node: Int) -> Bool {
  any exit in exits { exit.node == node }
}
