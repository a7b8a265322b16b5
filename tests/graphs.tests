import graphops { Direction, Edge, Graph, NoSuchNode, NotAWalk, Walk }
import ./samples { Sketch, chain, is_walk, sample, wander }

test "an edge to a node that isn't there is refused, and changes nothing" {
  var roads = Graph<Text, F64>.new(:directed)
  mill = roads.add_node("Mill")
  expect roads.add_edge(mill, 1, 2.5) fails NoSuchNode { node: 1 }
  expect roads.add_edge(-1, mill, 2.5) fails NoSuchNode { node: -1 }
  expect roads.add_edge(mill, mill, 2.5) == 0
}

test "map changes the data and keeps the numbers" {
  roads = Graph<Text, Int>.of(:undirected, ["Mill", "Harbor"], [(1, 0, 7)])
  mapped = roads.map(name => name.size, km => "{km} km")
  expect mapped.direction == :undirected and mapped.nodes == [4, 6]
  expect mapped.edges == [Edge<Text> { from: 1, to: 0, data: "7 km" }]
}

test "only an undirected edge can be walked backward" {
  back = Walk { nodes: [0, 1, 0], edges: [0, 0] }
  chain(:undirected, 1).check_walk(back)
  expect chain(:directed, 1).check_walk(back) fails NotAWalk { position: 2 }
  expect chain(:directed, 1).walk_through([0, 1, 0]) fails NotAWalk { position: 2 }
}

test "a walk can't use a node or an edge that isn't there" {
  graph = chain(each(Direction.all), 1)
  expect graph.check_walk(Walk.at(2)) fails NotAWalk { position: 0 }
  expect graph.check_walk(Walk { nodes: [0, 1], edges: [1] }) fails NotAWalk { position: 1 }
  expect graph.walk_through([]) fails NotAWalk { position: 0 }
  expect graph.walk_through([0, 2]) fails NotAWalk { position: 1 }
}

test "a walk through nodes takes the first of parallel edges" {
  expect sample(:undirected, 2, [(1, 1), (1, 0), (0, 1)]).walk_through([0, 1, 1]).edges == [1, 0]
}

test "a walk's nodes lead to a walk" (sketch: Sketch, direction: Direction, choices: List<u8>) {
  graph = sketch.graph(direction)
  walk = wander(graph, choices) else return
  found = graph.walk_through(walk.nodes)
  expect found.nodes == walk.nodes and is_walk(graph, found)
}

test "a network has the graph's numbers and direction" {
  edges = [(0, 1), (0, 1), (2, 1)]
  two_way = sample(:undirected, 3, edges).network() else panic("it's small")
  expect two_way.shortest_path(0, 2, [9, 1, 1]).map(Walk.of)
    == Walk { nodes: [0, 1, 2], edges: [1, 2] }

  one_way = sample(:directed, 3, edges).network() else panic("it's small")
  expect one_way.shortest_path(0, 2, [9, 1, 1]) is none
}
