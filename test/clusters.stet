// Checks that a power of a large graph with dense parts is predicted, built or refused in seconds.
import graphops { Counts, Graph, Limit, Power, TooLarge, power, power_size }

const hops = 2
const roomy = Limit { nodes: 10_000_000, edges: 10_000_000 }
const tight = Limit { ..roomy, edges: 1_000_000 }
const time_allowed = 10s

type Plain = Graph<Int, Int>

data WrongAnswer { case: Text }
data TooSlow { case: Text, time: Duration }

fn check<F>(case: Str, is_right: fn() -> Bool fails F) {
  start = Clock.monotonic()
  if not is_right() { fail WrongAnswer { case } }
  time = Clock.monotonic() - start
  if time > time_allowed { fail TooSlow { case, time } }
  Log.line("{case}: {time}")
}

fn check_power(case: Str, graph: Plain, edges: Int, has_right_routes: fn(Power) -> Bool) {
  size = Counts { nodes: graph.nodes.size, edges }
  check("{case}, predicted", () => power_size(graph, hops) == size)
  check("{case}, built", () => {
    near = power(graph, hops, roomy)
    near.graph.counts() == size and has_right_routes(near)
  })

  check("{case}, refused", () => {
    _ = power(graph, hops, tight) catch TooLarge(_) { return true }
    false
  })
}

fn has_single_hops(near: Power) -> Bool { near.graph.edges.all(edge => edge.data.hops == 1) }

// Each two nodes of a group are joined.
fn clustered(node_count: Size, groups: [List<Int>]) -> Plain {
  var graph = Plain.new(:undirected, List.filled(node_count, 0))
  for group in groups {
    for at, from in group {
      for to in group[at + 1..] { _ = graph.add_edge(from, to, 0) }
    }
  }

  graph
}

fn spaced(first: Int, count: Size, gap: Int) -> List<Int> {
  List.filled_by(count, at => first + at * gap)
}

fn check_large_graphs() {
  check_power("the first", clustered(203_000, [spaced(0, 3000, 1)]), 4_498_500, has_single_hops)

  blocks = List.filled_by(100, group => spaced(300 * group, 300, 1))
  check_power("consecutive groups", clustered(30_000, blocks), 4_485_000, has_single_hops)
}

fn main() { check_large_graphs() }
