// Checks that making many walks from their nodes reads the graph just once, even through a hub.
import graphops { Graph, Walk }

const time_allowed = 10s

type Plain = Graph<Int, Int>

data WrongWalks { case: Text }
data TooSlow { case: Text, time: Duration }

// It gives up once it's out of time.
fn walks_through(graph: Plain, trips: [List<Size>]) -> List<Walk> {
  start = Clock.monotonic()
  var walks = List<Walk>()
  for trip in trips {
    if Clock.monotonic() - start > time_allowed { break }
    walks.push(graph.walk_through(trip))
  }

  walks
}

fn check(case: Str, graph: Plain, walks: [Walk]) {
  trips = walks.map(walk => walk.nodes)
  start = Clock.monotonic()
  made = walks_through(graph, trips)
  time = Clock.monotonic() - start
  if time > time_allowed { fail TooSlow { case, time } }
  if made != walks { fail WrongWalks { case } }
  Log.line("{case}: {time}")
}

fn check_grid() {
  side = 1000
  var grid = Plain.new(:undirected, List.filled(side * side, 0)), walks = List<Walk>()
  for node in 0..side * side {
    if node % side > 0 { _ = grid.add_edge(node - 1, node, 0) }
    if node + side >= side * side { continue }
    down = grid.add_edge(node, node + side, 0)
    if node < 10_000 {
      walks.push(Walk { nodes: [node, node + side], edges: [down] })
    }
  }

  check("a grid", grid, walks)
}

fn check_star() {
  var star = Plain.new(:undirected, [0]), walks = List<Walk>()
  for _ in 0..1_000_000 { _ = star.add_edge(0, star.add_node(0), 0) }
  for leaf in 990_000..1_000_000 {
    walks.push(Walk { nodes: [leaf, 0, leaf + 1], edges: [leaf - 1, leaf] })
  }

  check("a star", star, walks)
}

fn main() {
  check_grid()
  check_star()
}
