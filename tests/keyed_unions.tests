import graphops {
  Counts, Direction, Graph, KeyedUnion, Leg, Limit, MixedDirections, NoSuchNode, Policy, Side,
  Source, TooLarge, Walk, keep_all, simple, union_by_key, union_by_key_size,
}
import ./samples {
  Sample, Sketch, arcs_of, bundles_by_definition, chain, ends_of, is_walk, roomy, sample, wander,
}

test "two networks are joined at the stops that they share" {
  bus = Graph<Text, Int>.of(:undirected, ["Mill", "Square", "Park"], [(0, 1, 5), (1, 2, 5)])
  tram = Graph<Text, F64>.of(:undirected, ["Zoo", "Park", "Square"], [(0, 1, 2.5), (1, 2, 2.5)])
  city = union_by_key(bus, tram, (_, stop) => stop, simple, Limit { nodes: 4, edges: 3 })
  expect city.node_with("Zoo") == 3
  expect city.graph.nodes[1].members
    == [Source { side: :left, number: 1 }, Source { side: :right, number: 2 }]
  expect city.graph.edges[1].data
    == [Source { side: :left, number: 1 }, Source { side: :right, number: 1 }]

  // Both go from Park to Square, and the walk stays on the tram.
  expect city.translate(city.graph.walk_through([3, 2, 1, 0])) == [
    Leg { side: :right, walk: Walk { nodes: [0, 1, 2], edges: [0, 1] } },
    Leg { side: :left, walk: Walk { nodes: [1, 0], edges: [0] } },
  ]
}

test "a union by key asks for each node's key once, the left graph's first" {
  var asked = List<Size>()
  (left, right) = (chain(:undirected, 2), chain(:undirected, 1))
  _ = union_by_key(left, right, (node, _) => {
    asked.push(node)
    node
  }, simple, roomy)

  expect asked == [0, 1, 2, 0, 1]
}

// Reads both a node's number and its data, so that it matters which graph each comes from.
fn key_of(number: Size, data: u8) -> Int { (number + Int(data)) % 4 }

test "a union by key matches its definition" (
  a: Sketch,
  b: Sketch,
  data: [[u8; 6]; 2],
  direction: Direction,
  policy: Policy,
) {
  left = a.graph(direction).map(node => data[0][node], edge => edge)
  right = b.graph(direction).map(node => data[1][node], edge => edge)
  var keyed_nodes = List<(Int, Source)>(), edges = List<Source>(), ends = List<(Int, Int)>()
  for side in Side.all {
    graph = if side is :left { left } else { right }
    for number, node in graph.nodes {
      keyed_nodes.push((key_of(number, node), Source { side, number }))
    }

    for number, edge in graph.edges {
      edges.push(Source { side, number })
      ends.push((key_of(edge.from, graph.nodes[edge.from]), key_of(edge.to, graph.nodes[edge.to])))
    }
  }

  both = union_by_key(left, right, key_of, policy, roomy)
  keys = both.graph.nodes.map(group => group.key)
  expect both.graph.direction == direction
  expect keys == Set.of(keyed_nodes.map(node => node.0)).keys()
  for number, group in both.graph.nodes {
    expect group.members == keyed_nodes.filter(node => node.0 == group.key).map(node => node.1)
    expect group.members.all(node => both.node_of(node.side, node.number) == number)
    expect both.node_with(group.key) == number
  }

  expect both.node_of(:left, left.nodes.size) fails NoSuchNode { node: left.nodes.size }
  expect both.node_of(:right, -1) fails NoSuchNode { node: -1 }

  bundles = bundles_by_definition(ends, direction, policy)
  expect both.graph.edges.map(edge => edge.data)
    == bundles.map(bundle => bundle.map(edge => edges[edge]))
  expect ends_of(both.graph).map(((from, to)) => (keys[from], keys[to]))
    == bundles.map(bundle => ends[bundle[0]])
  kept = both.graph.edges.flat_map(edge => edge.data)
  expect both.dropped_edges() == edges.filter(edge => not kept.has(edge))
}

test "of parallel edges that go equally far, a leg takes the first" {
  left = sample(:directed, 4, [(1, 2), (1, 2), (2, 3), (2, 3)])
  right = sample(:directed, 2, [(0, 1), (0, 1)])
  both = union_by_key(left, right, (node, _) => node, simple, roomy)
  expect both.translate(both.graph.walk_through([0, 1, 2, 3])) == [
    Leg { side: :right, walk: Walk { nodes: [0, 1], edges: [0] } },
    Leg { side: :left, walk: Walk { nodes: [1, 2, 3], edges: [0, 2] } },
  ]

  expect both.translate(Walk.at(1)) == [Leg { side: :left, walk: Walk.at(1) }]
}

// Each letter is a node, and is its key.
fn lettered(direction: Direction, keys: Str, edges: [(Int, Int)]) -> Graph<u8, Int> {
  sample(direction, keys.size, edges).map(node => keys[node], edge => edge)
}

fn legs_through(both: KeyedUnion<u8>, keys: Str) -> List<Leg> {
  nodes = keys.bytes.map(key => both.node_with(key) else panic("some node has each key"))
  both.translate(both.graph.walk_through(nodes))
}

fn leg_in(side: Side, nodes: [Size], edges: [Size]) -> Leg {
  Leg { side, walk: Walk { nodes, edges } }
}

test "a ride that can stay on the tram doesn't start on the bus" {
  bus = lettered(:undirected, "AB", [(0, 1)])
  tram = lettered(:undirected, "ABC", [(0, 1), (1, 2)])
  merged = union_by_key(bus, tram, (_, key) => key, simple, roomy)
  expect legs_through(merged, "ABC") == [leg_in(:right, [0, 1, 2], [0, 1])]

  // Here the walk itself chooses the bus.
  kept = union_by_key(bus, tram, (_, key) => key, keep_all, roomy)
  expect kept.translate(Walk { nodes: [0, 1, 2], edges: [0, 2] })
    == [leg_in(:left, [0, 1], [0]), leg_in(:right, [1, 2], [1])]
}

test "a leg doesn't jump between nodes that share a key if there's an unbroken path" {
  left = lettered(:directed, "ABBC", [(0, 1), (0, 2), (2, 3)])
  both = union_by_key(left, lettered(:directed, "", []), (_, key) => key, simple, roomy)
  expect legs_through(both, "ABC") == [leg_in(:left, [0, 2, 3], [1, 2])]
}

test "each leg goes as far as it can, and a tie goes to the first edge" {
  left = lettered(:undirected, "ABCCDE", [(0, 1), (1, 2), (3, 4), (4, 5)])
  right = lettered(:undirected, "ABCD", [(0, 1), (1, 2), (2, 3)])
  both = union_by_key(left, right, (_, key) => key, simple, roomy)
  expect legs_through(both, "ABCDE")
    == [leg_in(:right, [0, 1, 2, 3], [0, 1, 2]), leg_in(:left, [4, 5], [3])]
  expect legs_through(both, "ABC") == [leg_in(:left, [0, 1, 2], [0, 1])]
}

test "an edge whose ends share a key is followed backward only if that goes further" {
  left = lettered(:undirected, "AAB", [(0, 1), (0, 2)])
  policy = Policy { loops: :keep, parallels: :merge }
  both = union_by_key(left, lettered(:undirected, "", []), (_, key) => key, policy, roomy)
  expect legs_through(both, "AAB") == [leg_in(:left, [1, 0, 2], [0, 1])]
  expect legs_through(both, "AA") == [leg_in(:left, [0, 1], [0])]
}

// Every leg of one edge that takes this step of the walk, in the order that breaks ties.
fn ways_to_step(both: KeyedUnion<Int>, originals: [Sample; 2], walk: Walk, at: Size) -> List<Leg> {
  var ways = List<Leg>()
  for source in both.graph.edges[walk.edges[at]].data {
    for (from, to, edge) in arcs_of(originals[Int(source.side)]) {
      if edge == source.number and both.node_of(source.side, from) == walk.nodes[at] {
        ways.push(leg_in(source.side, [from, to], [edge]))
      }
    }
  }

  ways
}

// Lists every leg that starts at a step, one length at a time, and takes the first of the longest.
fn legs_by_definition(both: KeyedUnion<Int>, originals: [Sample; 2], walk: Walk) -> List<Leg> {
  var legs = List<Leg>(), longest = List<Leg>()
  for at, _ in walk.edges {
    ways = ways_to_step(both, originals, walk, at)
    var longer = List<Leg>()
    for leg in longest {
      for way in ways.filter(way => way.side == leg.side and way.walk.nodes[0] == leg.walk.end()) {
        longer.push(
          leg_in(leg.side, leg.walk.nodes + [way.walk.end()], leg.walk.edges + way.walk.edges)
        )
      }
    }

    if longer.is_empty() { legs.extend(longest.first_items(1)) }
    longest = if longer.is_empty() { ways } else { longer }
  }

  legs.extend(longest.first_items(1))
  legs
}

// With few keys, most steps have several edges behind them.
type KeyCount = Int where 1 <= it <= 4

test "each leg is the first of those that go furthest" (
  a: Sketch,
  b: Sketch,
  direction: Direction,
  policy: Policy,
  keys: KeyCount,
  choices: [u8; 6],
) {
  (left, right) = (a.graph(direction), b.graph(direction))
  both = union_by_key(left, right, (_, node) => node % keys, policy, roomy)
  walk = wander(both.graph, choices) else return
  if walk.edges.is_empty() { return }
  expect both.translate(walk) == legs_by_definition(both, [left, right], walk)
}

test "a union by key accounts for every edge, and its walks are real legs" (
  a: Sketch,
  b: Sketch,
  direction: Direction,
  policy: Policy,
  choices: List<u8>,
) {
  left = a.graph(direction)
  right = b.graph(direction)
  both = union_by_key(left, right, (node, _) => node % 4, policy, roomy)
  expect both.graph.counts() == union_by_key_size(left, right, (node, _) => node % 4, policy)
  sources = both.graph.edges.flat_map(edge => edge.data) + both.dropped_edges()
  expect sources.size == left.edges.size + right.edges.size and Set.of(sources).size == sources.size

  walk = wander(both.graph, choices) else return
  var done = 0
  for leg in both.translate(walk) {
    expect is_walk(if leg.side is :left { left } else { right }, leg.walk)
    for at, node in leg.walk.nodes { expect both.node_of(leg.side, node) == walk.nodes[done + at] }
    for number in leg.walk.edges {
      expect both.graph.edges[walk.edges[done]].data.has(Source { side: leg.side, number })
      done += 1
    }
  }

  expect done == walk.edges.size
}

test "a union by key keeps to its limit and its direction" {
  edge = chain(:directed, 1)
  expect union_by_key(edge, edge, (node, _) => node, keep_all, Limit {
    nodes: 2,
    edges: 1,
  }) fails TooLarge { needed: Counts { nodes: 2, edges: 2 }, .. }

  expect union_by_key(
    edge,
    chain(:undirected, 1),
    (node, _) => node,
    simple,
    roomy,
  ) fails MixedDirections {}
}

// This runs out of time if each step reads all of the edges that were merged.
test "a long walk along heavily merged edges is translated" {
  line = chain(:directed, 100_000)
  both = union_by_key(line, line, (node, _) => node % 2, simple, roomy)
  walk = both.graph.walk_through(line.nodes.map(node => Size(node % 2)))
  expect both.translate(walk)
    == [Leg { side: :left, walk: line.walk_through(line.nodes.map(node => Size(node))) }]
}

// For each key below `count`, two nodes of their own with that key and the next, and an edge.
fn pieces(count: Size) -> Sample {
  edges = List.filled_by(count, at => (2 * at, 2 * at + 1))
  sample(:directed, 2 * count, edges).map(node => (node + 1) / 2, edge => edge)
}

// This and the next three tests run out of time if looking ahead repeats its work, or reads edges
// that aren't behind the walk's steps.
test "a long walk is one leg along a chain, and a leg for each piece without it" {
  length = 200_000
  line = chain(:directed, length)
  stops = line.nodes.map(node => Size(node))
  both = union_by_key(pieces(length), line, (_, key) => key, simple, roomy)
  expect both.translate(both.graph.walk_through(stops)) == [leg_in(:right, stops, stops[..length])]

  alone = union_by_key(pieces(length), Sample.new(:directed), (_, key) => key, simple, roomy)
  expect alone.translate(alone.graph.walk_through(stops))
    == List.filled_by(length, at => leg_in(:left, [2 * at, 2 * at + 1], [at]))
}

// The left has a chain that's one step short of the walk, and the right has pieces for all of it.
fn expect_one_change(left: Sample, length: Size, first_edges: [Size]) {
  both = union_by_key(left, pieces(length + 1), (_, key) => key, simple, roomy)
  stops = List.filled_by(length + 2, at => Size(at))
  expect both.translate(both.graph.walk_through(stops)) == [
    leg_in(:left, stops[..length + 1], first_edges),
    leg_in(:right, [2 * length, 2 * length + 1], [length]),
  ]
}

test "a long leg passes a dead end at every step" {
  length = 100_000
  var comb = Sample.new(:directed, List.filled_by(length + 1, key => Int(key)))
  var main_line = List<Size>()
  for at in 0..length {
    // A spur at the last step would go just as far.
    if at < length - 1 { _ = comb.add_edge(at, comb.add_node(at + 1), 0) }
    main_line.push(comb.add_edge(at, at + 1, 0))
  }

  expect_one_change(comb, length, main_line)
}

test "a long leg has two ways to take every step" {
  length = 100_000
  doubled = sample(:directed, length + 1, List.filled_by(2 * length, at => (at / 2, at / 2 + 1)))
  expect_one_change(doubled, length, List.filled_by(length, at => 2 * at))
}

test "a tour changes at a hub that has many other edges" {
  leaves = 100_000
  out = sample(:directed, leaves + 1, List.filled_by(leaves, leaf => (0, leaf + 1)))
  back = sample(:directed, leaves + 1, List.filled_by(leaves, leaf => (leaf + 1, 0)))
  both = union_by_key(out, back, (_, key) => key, simple, roomy)
  stops = List.filled_by(2 * leaves + 1, at => Size(if at % 2 == 0 { 0 } else { at / 2 + 1 }))
  expect both.translate(both.graph.walk_through(stops))
    == List.filled_by(2 * leaves, at => leg_in(Side.all[at % 2], stops[at..at + 2], [at / 2]))
}
