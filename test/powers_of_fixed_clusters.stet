// Checks that a power of a large graph with complete clusters is predicted, built or refused in
// seconds, under several numberings. The graphs are fixed, so their powers' sizes are checked too.
import graphops { Counts, Limit, Power, TooLarge, power, power_size }
import random
import ./helpers/shapes { Plain, clustered, spaced }
import ./helpers/timing { check }

const hops = 2
const roomy = Limit { nodes: 10_000_000, edges: 10_000_000 }
const tight = Limit { ..roomy, edges: 1_000_000 }
const time_allowed = 10s

fn check_power(case: Str, graph: Plain, edges: Int, has_right_routes: fn(Power) -> Bool) {
  size = Counts { nodes: graph.nodes.size, edges }
  check("{case}, predicted", time_allowed, () => power_size(graph, hops) == size)
  check("{case}, built", time_allowed, () => {
    near = power(graph, hops, roomy)
    near.graph.counts() == size and has_right_routes(near)
  })

  check("{case}, refused", time_allowed, () => {
    _ = power(graph, hops, tight) catch TooLarge(_) { return true }
    false
  })
}

fn has_single_hops(near: Power) -> Bool { near.graph.edges.all(edge => edge.data.hops == 1) }

fn check_large_graphs() {
  check_power("the first", clustered(203_000, [spaced(0, 3000, 1)]), 4_498_500, has_single_hops)

  blocks = List.filled_by(100, group => spaced(300 * group, 300, 1))
  check_power("consecutive groups", clustered(30_000, blocks), 4_485_000, has_single_hops)
}

fn check_numberings() {
  var rng = random.new(1)
  drawn = rng.sample(spaced(0, 183_000, 1), 3000)
  last = spaced(180_000, 3000, 1)
  check_power("the last", clustered(183_000, [last]), 4_498_500, has_single_hops)
  check_power("every 61st", clustered(183_000, [spaced(0, 3000, 61)]), 4_498_500, has_single_hops)
  check_power("drawn", clustered(183_000, [drawn]), 4_498_500, has_single_hops)

  mixed = List.filled_by(100, group => spaced(group, 300, 100))
  check_power("mixed groups", clustered(30_000, mixed), 4_485_000, has_single_hops)

  var tailed = clustered(183_000, [last])
  for node in 0..180_000 { _ = tailed.add_edge(node, node + 1, 0) }
  check_power("after a chain", tailed, 4_861_498, near => {
    across = near.graph.edges.find_where(edge => edge.from == 179_999 and edge.to == 182_999)
    across is some(number) and near.walk_of(number).nodes == [179_999, 180_000, 182_999]
  })
}

fn main() {
  check_numberings()
  check_large_graphs()
}
