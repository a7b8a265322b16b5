// Checks that a restricted product's time doesn't go by the whole product, which has 10^8 pairs or
// more in each case.
import graphops {
  Counts, Limit, Pair, TooLarge, Transition, restricted_product, restricted_product_size,
  undirected_restricted_product, undirected_restricted_product_size,
}
import ./helpers/shapes { chain, lone_nodes, star }
import ./helpers/timing { check }

const many = 100_000
const roomy = Limit { nodes: 2_000_000, edges: 2_000_000 }
const time_allowed = 5s

fn are_close(pair: Pair) -> Bool { (pair.left - pair.right).abs() <= 1 }

fn check_chains() {
  long = chain(many)
  size = Counts { nodes: 299_998, edges: 1_599_980 }
  check("two chains, predicted", time_allowed, () => {
    restricted_product_size(long, long, :strong, [(0, 0)], roomy, are_close) == size
  })

  check("two chains, built and walked", time_allowed, () => {
    band = restricted_product(long, long, :strong, [(0, 0)], roomy, are_close)
    var diagonal = List<Size>()
    for node in 0..many { diagonal.push(band.node_of(node, node) else return false) }
    (left, right) = band.translate(band.graph.walk_through(diagonal))
    band.graph.counts() == size and left == right and left.edges.size == many - 1
  })
}

fn are_near(pair: Pair) -> Bool {
  rows = (pair.left / 100 - pair.right / 100).abs()
  1 <= rows + (pair.left % 100 - pair.right % 100).abs() <= 2
}

fn shares_no_edge(step: Transition) -> Bool {
  not (step.move.left is :follows(a) and step.move.right is :follows(b) and a == b)
}

fn check_robots() {
  floor = graphops.product(chain(100), chain(100), :cartesian, roomy).graph
  check("two robots on a floor", time_allowed, () => {
    robots = restricted_product(floor, floor, :strong, [(0, 1)], roomy, are_near)
    robots.graph.nodes.size == 118_004
  })

  exact = Limit { nodes: 118_004, edges: 741_688 }
  size = Counts { nodes: 118_004, edges: 741_688 }
  check("two robots, undirected and predicted", time_allowed, () => {
    undirected_restricted_product_size(
      floor,
      floor,
      :strong,
      [(0, 1)],
      exact,
      are_near,
      shares_no_edge,
    ) == size
  })

  check("two robots, undirected and built", time_allowed, () => {
    robots = undirected_restricted_product(
      floor,
      floor,
      :strong,
      [(0, 1)],
      exact,
      are_near,
      shares_no_edge,
    )
    robots.graph.counts() == size
  })
}

// The start alone has 10^10 moves.
fn check_hubs() {
  hub = star(many)
  limit = Limit { nodes: 1000, edges: 1000 }
  check("two hubs, predicted", time_allowed, () => {
    _ = restricted_product_size(hub, hub, :tensor, [(0, 0)], limit) catch TooLarge(_) {
      return true
    }

    false
  })

  check("two hubs, built", time_allowed, () => {
    _ = restricted_product(hub, hub, :tensor, [(0, 0)], limit) catch TooLarge(_) { return true }
    false
  })

  check("two hubs, undirected", time_allowed, () => {
    _ = undirected_restricted_product(hub, hub, :tensor, [(0, 0)], limit) catch TooLarge(_) {
      return true
    }

    false
  })
}

// A hub that's paired with a dead end has no move in both, so its edges mustn't be read.
fn check_dead_ends() {
  hub = star(many)
  dead_ends = lone_nodes(:directed, many)
  size = Counts { nodes: many, edges: 0 }
  check("a hub and dead ends", time_allowed, () => {
    starts = List.filled_by(many, node => (0, Int(node)))
    mirrored = starts.map(((left, right)) => (right, left))
    restricted_product(hub, dead_ends, :tensor, starts, roomy).graph.counts() == size
      and restricted_product(dead_ends, hub, :tensor, mirrored, roomy).graph.counts() == size
  })
}

fn main() {
  check_chains()
  check_robots()
  check_hubs()
  check_dead_ends()
}
