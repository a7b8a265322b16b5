import graphops { Direction, Edge, Graph, NoSuchNode, NotAWalk, Walk, WalkOutcome }
import ./samples { Sample, Sketch, arcs_of, chain, is_walk, sample, wander }

test "an edge to a node that isn't there is refused, and changes nothing" {
  var roads = Graph<Text, F64>.new(:directed)
  mill = roads.add_node("Mill")
  expect roads.add_edge(mill, 1, 2.5) fails NoSuchNode { node: 1 }
  expect roads.add_edge(-1, mill, 2.5) fails NoSuchNode { node: -1 }
  expect roads.add_edge(mill, mill, 2.5) == 0
}

test "map changes the data and keeps the numbers" {
  roads = Graph<Text, Int>.of(:undirected, ["Mill", "Harbor"], [(1, 0, 7)])
  mapped = roads.map(name => name.size, km => "{km} km")
  expect mapped.direction == :undirected and mapped.nodes == [4, 6]
  expect mapped.edges == [Edge<Text> { from: 1, to: 0, data: "7 km" }]
}

test "only an undirected edge can be walked backward" {
  back = Walk { nodes: [0, 1, 0], edges: [0, 0] }
  chain(:undirected, 1).check_walk(back)
  expect chain(:directed, 1).check_walk(back) fails NotAWalk { position: 2 }
  expect chain(:directed, 1).walk_through([0, 1, 0]) fails NotAWalk { position: 2 }
}

test "a walk can't use a node or an edge that isn't there" {
  graph = chain(each(Direction.all), 1)
  expect graph.check_walk(Walk.at(2)) fails NotAWalk { position: 0 }
  expect graph.check_walk(Walk { nodes: [0, 1], edges: [1] }) fails NotAWalk { position: 1 }
  expect graph.walk_through([]) fails NotAWalk { position: 0 }
  expect graph.walk_through([0, 2]) fails NotAWalk { position: 1 }
}

test "a walk through nodes takes the first of parallel edges" {
  expect sample(:undirected, 2, [(1, 1), (1, 0), (0, 1)]).walk_through([0, 1, 1]).edges == [1, 0]
}

test "a walk's nodes lead to a walk" (sketch: Sketch, direction: Direction, choices: List<u8>) {
  graph = sketch.graph(direction)
  walk = wander(graph, choices) else return
  found = graph.walk_through(walk.nodes)
  expect found.nodes == walk.nodes and is_walk(graph, found)
}

fn takes(nodes: [Size], edges: [Size]) -> WalkOutcome { :walk(Walk { nodes, edges }) }
fn fails_at(position: Size) -> WalkOutcome { :not_a_walk(NotAWalk { position }) }

fn one_by_one(graph: Sample, trips: [List<Size>]) -> List<WalkOutcome> {
  trips.map(nodes => WalkOutcome.walk(graph.walk_through(nodes)) catch e { :not_a_walk(e) })
}

test "trips that aren't walks say where, and the others are still made" {
  graph = sample(:undirected, 3, [(0, 1), (1, 0), (1, 2)])
  trips: List<List<Size>> = [[2, 1, 0], [0, 2], [0, 1, 7], [7], [], [1]]
  made = [
    takes([2, 1, 0], [2, 0]),
    fails_at(1),
    fails_at(2),
    fails_at(0),
    fails_at(0),
    takes([1], []),
  ]
  expect graph.walks_through(trips) == made
  expect one_by_one(graph, trips) == made
  expect graph.walks_through([]).is_empty()
}

test "trips in a directed graph only follow its edges forward" {
  graph = sample(:directed, 3, [(0, 1), (1, 0), (1, 2)])
  trips: List<List<Size>> = [[1, 0, 1, 2], [2, 1]]
  made = [takes([1, 0, 1, 2], [1, 0, 2]), fails_at(1)]
  expect graph.walks_through(trips) == made
  expect one_by_one(graph, trips) == made
}

fn outcome_by_definition(graph: Sample, nodes: [Size]) -> WalkOutcome {
  if nodes.is_empty() or nodes[0] >= graph.nodes.size { return fails_at(0) }
  var edges = List<Size>()
  for at in 1..nodes.size {
    ways = arcs_of(graph).filter(((from, to, _)) => from == nodes[at - 1] and to == nodes[at])
    edges.push(ways.map(way => way.2).min() else return fails_at(at))
  }

  takes(nodes, edges)
}

// Each list of choices makes a real walk, and then any nodes, of which one isn't in the graph.
test "walks are the same together as one by one" (
  sketch: Sketch,
  direction: Direction,
  choices: List<List<u8>>,
) {
  graph = sketch.graph(direction)
  trips = choices.filter_map(picks => wander(graph, picks)?.nodes)
    + choices.map(picks => picks.map(pick => Size(Int(pick) % (graph.nodes.size + 1))))

  made = trips.map(nodes => outcome_by_definition(graph, nodes))
  expect graph.walks_through(trips) == made
  expect one_by_one(graph, trips) == made
}

test "a network has the graph's numbers and direction" {
  edges = [(0, 1), (0, 1), (2, 1)]
  two_way = sample(:undirected, 3, edges).network() else panic("it's small")
  expect two_way.shortest_path(0, 2, [9, 1, 1]).map(Walk.of)
    == Walk { nodes: [0, 1, 2], edges: [1, 2] }

  one_way = sample(:directed, 3, edges).network() else panic("it's small")
  expect one_way.shortest_path(0, 2, [9, 1, 1]) is none
}
