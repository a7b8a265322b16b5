import graphops {
  Counts, Direction, Graph, Leg, Limit, MixedDirections, NoSuchNode, Policy, Side, Source, TooLarge,
  Walk, keep_all, simple, union_by_key, union_by_key_size,
}
import ./samples {
  Sketch, arcs_of, bundles_by_definition, chain, ends_of, is_walk, roomy, sample, wander,
}

test "two networks are joined at the stops that they share" {
  bus = Graph<Text, Int>.of(:undirected, ["Mill", "Square", "Park"], [(0, 1, 5), (1, 2, 5)])
  tram = Graph<Text, F64>.of(:undirected, ["Zoo", "Park", "Square"], [(0, 1, 2.5), (1, 2, 2.5)])
  city = union_by_key(bus, tram, (_, stop) => stop, simple, Limit { nodes: 4, edges: 3 })
  expect city.node_with("Zoo") == 3
  expect city.graph.nodes[1].members
    == [Source { side: :left, number: 1 }, Source { side: :right, number: 2 }]
  expect city.graph.edges[1].data
    == [Source { side: :left, number: 1 }, Source { side: :right, number: 1 }]

  // Both go from Park to Square, and the walk stays on the tram.
  expect city.translate(city.graph.walk_through([3, 2, 1, 0])) == [
    Leg { side: :right, walk: Walk { nodes: [0, 1, 2], edges: [0, 1] } },
    Leg { side: :left, walk: Walk { nodes: [1, 0], edges: [0] } },
  ]
}

// Reads both a node's number and its data, so that it matters which graph each comes from.
fn key_of(number: Size, data: u8) -> Int { (number + Int(data)) % 4 }

test "a union by key matches its definition" (
  a: Sketch,
  b: Sketch,
  data: [[u8; 6]; 2],
  direction: Direction,
  policy: Policy,
) {
  left = a.graph(direction).map(node => data[0][node], edge => edge)
  right = b.graph(direction).map(node => data[1][node], edge => edge)
  var keyed_nodes = List<(Int, Source)>(), edges = List<Source>(), ends = List<(Int, Int)>()
  for side in Side.all {
    graph = if side is :left { left } else { right }
    for number, node in graph.nodes {
      keyed_nodes.push((key_of(number, node), Source { side, number }))
    }

    for number, edge in graph.edges {
      edges.push(Source { side, number })
      ends.push((key_of(edge.from, graph.nodes[edge.from]), key_of(edge.to, graph.nodes[edge.to])))
    }
  }

  both = union_by_key(left, right, key_of, policy, roomy)
  keys = both.graph.nodes.map(group => group.key)
  expect both.graph.direction == direction
  expect keys == Set.of(keyed_nodes.map(node => node.0)).keys()
  for number, group in both.graph.nodes {
    expect group.members == keyed_nodes.filter(node => node.0 == group.key).map(node => node.1)
    expect group.members.all(node => both.node_of(node.side, node.number) == number)
    expect both.node_with(group.key) == number
  }

  expect both.node_of(:left, left.nodes.size) fails NoSuchNode { node: left.nodes.size }
  expect both.node_of(:right, -1) fails NoSuchNode { node: -1 }

  bundles = bundles_by_definition(ends, direction, policy)
  expect both.graph.edges.map(edge => edge.data)
    == bundles.map(bundle => bundle.map(edge => edges[edge]))
  expect ends_of(both.graph).map(((from, to)) => (keys[from], keys[to]))
    == bundles.map(bundle => ends[bundle[0]])
  kept = both.graph.edges.flat_map(edge => edge.data)
  expect both.dropped_edges() == edges.filter(edge => not kept.has(edge))
}

test "a step takes the first merged edge that carries on its leg, or else the first of all" {
  left = sample(:directed, 4, [(1, 2), (1, 2), (2, 3), (2, 3)])
  right = sample(:directed, 2, [(0, 1), (0, 1)])
  both = union_by_key(left, right, (node, _) => node, simple, roomy)
  expect both.translate(both.graph.walk_through([0, 1, 2, 3])) == [
    Leg { side: :right, walk: Walk { nodes: [0, 1], edges: [0] } },
    Leg { side: :left, walk: Walk { nodes: [1, 2, 3], edges: [0, 2] } },
  ]

  expect both.translate(Walk.at(1)) == [Leg { side: :left, walk: Walk.at(1) }]
}

test "each step takes the first merged edge that it should" (
  a: Sketch,
  b: Sketch,
  direction: Direction,
  policy: Policy,
  choices: List<u8>,
) {
  left = a.graph(direction)
  right = b.graph(direction)
  both = union_by_key(left, right, (node, _) => node % 2, policy, roomy)
  walk = wander(both.graph, choices) else return
  var done = 0, last: Source? = none
  for leg in both.translate(walk) {
    for at, number in leg.walk.edges {
      merged = both.graph.edges[walk.edges[done]].data
      onward = merged.find_where(source => {
        arcs = arcs_of(if source.side is :left { left } else { right })
        arcs.any(((from, _, edge)) => {
          edge == source.number and last == Source { side: source.side, number: from }
        })
      })

      expect Source { side: leg.side, number } == merged[onward else 0]
      expect (at == 0) == (onward is none)
      last = Source { side: leg.side, number: leg.walk.nodes[at + 1] }
      done += 1
    }
  }
}

test "a union by key accounts for every edge, and its walks are real legs" (
  a: Sketch,
  b: Sketch,
  direction: Direction,
  policy: Policy,
  choices: List<u8>,
) {
  left = a.graph(direction)
  right = b.graph(direction)
  both = union_by_key(left, right, (node, _) => node % 4, policy, roomy)
  expect both.graph.counts() == union_by_key_size(left, right, (node, _) => node % 4, policy)
  sources = both.graph.edges.flat_map(edge => edge.data) + both.dropped_edges()
  expect sources.size == left.edges.size + right.edges.size and Set.of(sources).size == sources.size

  walk = wander(both.graph, choices) else return
  var done = 0
  for leg in both.translate(walk) {
    expect is_walk(if leg.side is :left { left } else { right }, leg.walk)
    for at, node in leg.walk.nodes { expect both.node_of(leg.side, node) == walk.nodes[done + at] }
    for number in leg.walk.edges {
      expect both.graph.edges[walk.edges[done]].data.has(Source { side: leg.side, number })
      done += 1
    }
  }

  expect done == walk.edges.size
}

test "a union by key keeps to its limit and its direction" {
  edge = chain(:directed, 1)
  expect union_by_key(edge, edge, (node, _) => node, keep_all, Limit {
    nodes: 2,
    edges: 1,
  }) fails TooLarge { needed: Counts { nodes: 2, edges: 2 }, .. }

  expect union_by_key(
    edge,
    chain(:undirected, 1),
    (node, _) => node,
    simple,
    roomy,
  ) fails MixedDirections {}
}

// This runs out of time if each step reads all of the edges that were merged.
test "a long walk along heavily merged edges is translated" {
  line = chain(:directed, 100_000)
  both = union_by_key(line, line, (node, _) => node % 2, simple, roomy)
  walk = both.graph.walk_through(line.nodes.map(node => Size(node % 2)))
  expect both.translate(walk)
    == [Leg { side: :left, walk: line.walk_through(line.nodes.map(node => Size(node))) }]
}
