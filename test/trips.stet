// Checks that making many walks from their nodes reads the graph just once, even through a hub.
import graphops { Direction, Walk, WalkOutcome }
import random
import ./helpers/shapes { Plain, lone_nodes, star }
import ./helpers/timing { best_time, check, check_none_slow }

const time_allowed = 10s

// Reading the graph, or a hub's edges, again for each walk is hundreds of times slower.
const max_slowdown = 10

// How many nodes each end of an edge is drawn from.
table Shape | froms: Int | tos: Int {
  sparse    | 100_000    | 100_000
  dense     | 1000       | 1000
  hubs      | 3          | 100_000
  parallel  | 3          | 3
}

fn check_walks(case: Str, graph: Plain, walks: [Walk]) {
  trips = walks.map(walk => walk.nodes)
  expected = walks.map(walk => WalkOutcome.walk(walk))
  check(case, time_allowed, () => graph.walks_through(trips) == expected)
}

fn check_grid() {
  side = 1000
  var grid = lone_nodes(:undirected, side * side), walks = List<Walk>()
  for node in 0..side * side {
    if node % side > 0 { _ = grid.add_edge(node - 1, node, 0) }
    if node + side >= side * side { continue }
    down = grid.add_edge(node, node + side, 0)
    if node < 10_000 {
      walks.push(Walk { nodes: [node, node + side], edges: [down] })
    }
  }

  check_walks("a grid", grid, walks)
}

fn check_star() {
  var walks = List<Walk>()
  for leaf in 990_000..1_000_000 {
    walks.push(Walk { nodes: [leaf, 0, leaf + 1], edges: [leaf - 1, leaf] })
  }

  check_walks("a star", star(1_000_000), walks)
}

fn time_walks(graph: Plain, trips: [List<Size>]) -> Duration {
  best_time(10, () => {
    if graph.walks_through(trips).any(made => made is :not_a_walk(_)) {
      panic("each trip is a walk")
    }
  })
}

// The steps are few beside the edges, so all the trips should take about as long as one does.
fn is_slowed_down(shape: Shape, direction: Direction) -> Bool {
  var rng = random.new(0), graph = lone_nodes(direction, 100_000)
  for _ in 0..1_000_000 {
    _ = graph.add_edge(rng.below(shape.froms), rng.below(shape.tos), 0)
  }

  var exits = List.filled(graph.nodes.size, List<Size>())
  for edge in graph.edges {
    exits[edge.from].push(edge.to)
    if direction is :undirected { exits[edge.to].push(edge.from) }
  }

  trips = List.filled_by(2000, _ => {
    var trip: List<Size> = [rng.below(shape.froms)]
    for at in 0..1 + rng.below(9) { trip.push(rng.choice(exits[trip[at]]) else break) }
    trip
  })

  time_walks(graph, trips) > time_walks(graph, trips[..1]) * max_slowdown
}

fn main() {
  var slow: Size = 0
  for shape in Shape.all {
    for direction in Direction.all {
      if not is_slowed_down(shape, direction) { continue }
      Log.line("{direction} {shape} is over {max_slowdown} times slower with many trips")
      slow += 1
    }
  }

  check_none_slow(slow)
  check_grid()
  check_star()
}
