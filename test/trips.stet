// Checks that making many walks from their nodes reads the graph just once, even through a hub.
import graphops { Direction, Graph, Walk, WalkOutcome }
import random

const time_allowed = 10s

// Reading the graph, or a hub's edges, again for each walk is hundreds of times slower.
const max_slowdown = 10

type Plain = Graph<Int, Int>

// How many nodes each end of an edge is drawn from.
table Shape | froms: Int | tos: Int {
  sparse    | 100_000    | 100_000
  dense     | 1000       | 1000
  hubs      | 3          | 100_000
  parallel  | 3          | 3
}

data WrongWalks { case: Text }
data TooSlow { case: Text, time: Duration }

fn check(case: Str, graph: Plain, walks: [Walk]) {
  trips = walks.map(walk => walk.nodes)
  start = Clock.monotonic()
  made = graph.walks_through(trips)
  time = Clock.monotonic() - start
  if time > time_allowed { fail TooSlow { case, time } }
  if made != walks.map(walk => WalkOutcome.walk(walk)) { fail WrongWalks { case } }
  Log.line("{case}: {time}")
}

fn check_grid() {
  side = 1000
  var grid = Plain.new(:undirected, List.filled(side * side, 0)), walks = List<Walk>()
  for node in 0..side * side {
    if node % side > 0 { _ = grid.add_edge(node - 1, node, 0) }
    if node + side >= side * side { continue }
    down = grid.add_edge(node, node + side, 0)
    if node < 10_000 {
      walks.push(Walk { nodes: [node, node + side], edges: [down] })
    }
  }

  check("a grid", grid, walks)
}

fn check_star() {
  var star = Plain.new(:undirected, [0]), walks = List<Walk>()
  for _ in 0..1_000_000 { _ = star.add_edge(0, star.add_node(0), 0) }
  for leaf in 990_000..1_000_000 {
    walks.push(Walk { nodes: [leaf, 0, leaf + 1], edges: [leaf - 1, leaf] })
  }

  check("a star", star, walks)
}

// The best of several tries leaves out noise.
fn time_walks(graph: Plain, trips: [List<Size>]) -> Duration {
  var best = 1h
  for _ in 0..10 {
    start = Clock.monotonic()
    if graph.walks_through(trips).any(made => made is :not_a_walk(_)) {
      panic("each trip is a walk")
    }

    best = min(best, Clock.monotonic() - start)
  }

  best
}

// The steps are few beside the edges, so all the trips should take about as long as one does.
fn check_drawn(shape: Shape, direction: Direction) {
  var rng = random.new(0), graph = Plain.new(direction, List.filled(100_000, 0))
  for _ in 0..1_000_000 {
    _ = graph.add_edge(rng.below(shape.froms), rng.below(shape.tos), 0)
  }

  var exits = List.filled(graph.nodes.size, List<Size>())
  for edge in graph.edges {
    exits[edge.from].push(edge.to)
    if direction is :undirected { exits[edge.to].push(edge.from) }
  }

  trips = List.filled_by(2000, _ => {
    var trip: List<Size> = [rng.below(shape.froms)]
    for at in 0..1 + rng.below(9) { trip.push(rng.choice(exits[trip[at]]) else break) }
    trip
  })

  time = time_walks(graph, trips)
  if time > time_walks(graph, trips[..1]) * max_slowdown {
    fail TooSlow { case: "{direction} and {shape}", time }
  }
}

fn main() {
  for shape in Shape.all {
    for direction in Direction.all { check_drawn(shape, direction) }
  }

  check_grid()
  check_star()
}
