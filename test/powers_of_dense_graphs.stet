// Checks that a power's search doesn't read all of a dense graph's edges again from every node,
// whatever the graph's shape. Each is timed against a complete graph, whose searches take one step.
import graphops { Direction }
import ./helpers/shapes { Plain, lone_nodes }
import ./helpers/timing { best_time, check_none_slow }

const size = 2000
const hops = 3

// Reading every edge from every node is tens or hundreds of times slower.
const max_slowdown = 10

type Shape =
  | complete
  | two_halves  // Each is complete, and their nodes alternate.
  | two_sides   // Each is joined to all of the other.
  | leaves      // A complete half, with a leaf on each node.
  | tail        // A complete half, with a chain that leads away.
  | ranked      // Each edge leads to a later node.

fn Shape.joins(self, from: Int, to: Int) -> Bool {
  half = size / 2
  match self {
    :complete => true
    :two_halves => from % 2 == to % 2
    :two_sides => from % 2 != to % 2
    :leaves => max(from, to) < half or to == from + half
    :tail => max(from, to) < half or to == from + 1
    :ranked => from < to
  }
}

fn graph_of(direction: Direction, joins: fn(Int, Int) -> Bool) -> Plain {
  var graph = lone_nodes(direction, size)
  for from in 0..size {
    for to in 0..size {
      if (from < to or direction is :directed) and joins(from, to) {
        _ = graph.add_edge(from, to, 0)
      }
    }
  }

  graph
}

fn time_power(graph: Plain) -> Duration {
  best_time(3, () => {
    if graphops.power_size(graph, hops).edges == 0 { panic("each shape has edges") }
  })
}

fn main() {
  var slow: Size = 0
  for direction in Direction.all {
    complete = time_power(graph_of(direction, (_, _) => true))
    for shape in Shape.all {
      // Node 0 is left apart, so that no search can stop because it has every node.
      time =
        time_power(graph_of(direction, (from, to) => min(from, to) > 0 and shape.joins(from, to)))
      if time > complete * max_slowdown {
        Log.line("{direction} {shape} took {time}, and a complete graph took {complete}")
        slow += 1
      }
    }
  }

  check_none_slow(slow)
}
