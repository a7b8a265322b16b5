import graphops {
  Counts, Direction, Graph, Leg, Limit, MixedDirections, Policy, Source, TooLarge, Walk, keep_all,
  simple, union_by_key, union_by_key_size,
}
import ./samples { Sketch, chain, is_walk, roomy, wander }

test "two networks are joined at the stops that they share" {
  bus = Graph<Text, Int>.of(:undirected, ["Mill", "Square", "Park"], [(0, 1, 5), (1, 2, 5)])
  tram = Graph<Text, F64>.of(:undirected, ["Zoo", "Park", "Square"], [(0, 1, 2.5), (1, 2, 2.5)])
  city = union_by_key(bus, tram, (_, stop) => stop, simple, Limit { nodes: 4, edges: 3 })
  expect city.node_with("Zoo") == 3
  expect city.graph.nodes[1].members
    == [Source { side: :left, number: 1 }, Source { side: :right, number: 2 }]
  expect city.graph.edges[1].data
    == [Source { side: :left, number: 1 }, Source { side: :right, number: 1 }]

  // Both go from Park to Square, and the walk stays on the tram.
  expect city.translate(city.graph.walk_through([3, 2, 1, 0])) == [
    Leg { side: :right, walk: Walk { nodes: [0, 1, 2], edges: [0, 1] } },
    Leg { side: :left, walk: Walk { nodes: [1, 0], edges: [0] } },
  ]
}

test "a union by key accounts for every edge, and its walks are real legs" (
  a: Sketch,
  b: Sketch,
  direction: Direction,
  policy: Policy,
  choices: List<u8>,
) {
  left = a.graph(direction)
  right = b.graph(direction)
  both = union_by_key(left, right, (node, _) => node % 4, policy, roomy)
  expect both.graph.counts() == union_by_key_size(left, right, (node, _) => node % 4, policy)
  sources = both.graph.edges.flat_map(edge => edge.data) + both.dropped_edges()
  expect sources.size == left.edges.size + right.edges.size and Set.of(sources).size == sources.size

  walk = wander(both.graph, choices) else return
  var done = 0
  for leg in both.translate(walk) {
    expect is_walk(if leg.side is :left { left } else { right }, leg.walk)
    for at, node in leg.walk.nodes { expect both.node_of(leg.side, node) == walk.nodes[done + at] }
    for number in leg.walk.edges {
      expect both.graph.edges[walk.edges[done]].data.has(Source { side: leg.side, number })
      done += 1
    }
  }

  expect done == walk.edges.size
}

test "a union by key keeps to its limit and its direction" {
  edge = chain(:directed, 1)
  expect union_by_key(edge, edge, (node, _) => node, keep_all, Limit {
    nodes: 2,
    edges: 1,
  }) fails TooLarge { needed: Counts { nodes: 2, edges: 2 }, .. }

  expect union_by_key(
    edge,
    chain(:undirected, 1),
    (node, _) => node,
    simple,
    roomy,
  ) fails MixedDirections {}
}
