import graphops {
  Counts, Direction, Graph, Limit, MixedDirections, NoSuchNode, Side, Source, TooLarge, union,
}
import ./samples { Sketch, chain, ends_of, is_walk, roomy, wander }

test "a union has each node and edge of both graphs once" (
  a: Sketch,
  b: Sketch,
  direction: Direction,
  side: Side,
) {
  both = union(a.graph(direction), b.graph(direction), roomy)
  original = if side is :left { a.graph(direction) } else { b.graph(direction) }
  for number in 0..original.nodes.size {
    expect both.graph.nodes[both.node_of(side, number)] == Source { side, number }
  }

  edges = both.graph.edges.filter(edge => edge.data.side == side)
  expect edges.map(edge => (edge.from, edge.to, Int(edge.data.number))) == original.edges.map(
    edge => (both.node_of(side, edge.from), both.node_of(side, edge.to), edge.data)
  )
}

test "a walk in a union is a walk in one original" (
  a: Sketch,
  b: Sketch,
  direction: Direction,
  choices: List<u8>,
) {
  both = union(a.graph(direction), b.graph(direction), roomy)
  walk = wander(both.graph, choices) else return
  (side, path) = both.translate(walk)
  expect is_walk(if side is :left { a.graph(direction) } else { b.graph(direction) }, path)
  expect path.nodes.map(node => both.node_of(side, node)) == walk.nodes
}

unique type Ticket { seat: Int }

test "the graphs may hold different data, even data that can't be copied" {
  var tickets = Graph<Ticket, Ticket>.new(:directed)
  only = tickets.add_node(Ticket { seat: 1 })
  _ = tickets.add_edge(only, only, Ticket { seat: 2 })
  expect ends_of(union(chain(:directed, 1), tickets, roomy).graph) == [(0, 1), (2, 2)]
}

test "a union keeps to its limit, its direction and its nodes" {
  edge = chain(:directed, 1)
  both = union(edge, edge, Limit { nodes: 4, edges: 2 })
  expect both.node_of(each(Side.all), 2) fails NoSuchNode { node: 2 }
  limit = each(Limit { nodes: 3, edges: 2 }, Limit { nodes: 4, edges: 1 })
  expect union(edge, edge, limit) fails TooLarge { needed: Counts { nodes: 4, edges: 2 }, .. }
  expect union(edge, chain(:undirected, 1), roomy) fails MixedDirections {}
}
