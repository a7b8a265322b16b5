import graphops {
  Counts, DirectedOriginal, Direction, ForbiddenStart, Limit, Move, NoSuchNode, OneWayMove, Pair,
  ProductKind, RestrictedProduct, TooLarge, Transition, Walk, restricted_product,
  undirected_restricted_product, undirected_restricted_product_size,
}
import ./restrictions { Restriction, are_apart, junction, moves_of, pairs_of, shares_no_edge }
import ./samples { arcs_of, chain, roomy, sample }

const no_room = Limit { nodes: 0, edges: 0 }

fn robots_size(starts: [(Int, Int)], limit: Limit) -> Counts {
  floor = junction()
  undirected_restricted_product_size(
    floor, floor, :strong, starts, limit, are_apart, shares_no_edge,
  )
}

fn robots(starts: [(Int, Int)], limit: Limit) -> RestrictedProduct {
  floor = junction()
  undirected_restricted_product(floor, floor, :strong, starts, limit, are_apart, shares_no_edge)
}

test "a move and its reverse share an edge, so the result joins other undirected graphs" {
  hall = chain(:undirected, 1)
  pairs = undirected_restricted_product(hall, hall, :strong, [(0, 0)], roomy)
  expect pairs.graph.direction is :undirected
  expect pairs_of(pairs) == [(0, 0), (1, 0), (0, 1), (1, 1)]
  expect moves_of(pairs)
    == "0-1 [0, stays], 0-2 [stays, 0], 0-3 [0, 0], 1-3 [stays, 0], 1-2 [0, 0], 2-3 [0, stays]"
  expect graphops.union(pairs.graph, hall, roomy).graph.counts() == Counts { nodes: 6, edges: 7 }

  directed = restricted_product(hall, hall, :strong, [(0, 0)], roomy).graph
  expect directed.direction is :directed and directed.edges.size == 12
}

test "parallel edges stay apart, and a move from a pair to itself is one self-loop" {
  left = sample(:undirected, 2, [(0, 1), (1, 0), (1, 1)])
  right = sample(:undirected, 1, [(0, 0)])
  singles = ["0-1 [0, stays], 0-1 [1, stays], 0-0 [stays, 0]", "1-1 [2, stays], 1-1 [stays, 0]"]
  doubles = ["0-1 [0, 0], 0-1 [1, 0]", "1-1 [2, 0]"]

  kind = each(ProductKind.all)
  pairs = undirected_restricted_product(left, right, kind, [(0, 0)], roomy)
  expect pairs_of(pairs) == [(0, 0), (1, 0)]
  expect moves_of(pairs) == match kind {
    :cartesian => "{singles[0]}, {singles[1]}"
    :tensor => "{doubles[0]}, {doubles[1]}"
    :strong => "{singles[0]}, {doubles[0]}, {singles[1]}, {doubles[1]}"
  }
}

test "a walk that follows its edges backward translates" {
  both = robots([(0, 2)], roomy)
  expect both.graph.counts() == Counts { nodes: 12, edges: 18 }
  expect both.node_of(2, 0) == 11

  walk = both.graph.walk_through([11, 8, 4, 1, 0])
  expect walk.edges == [14, 9, 4, 0]
  (left, right) = both.translate(walk)
  expect left == Walk { nodes: [2, 1, 3, 1, 0], edges: [1, 2, 2, 0] }
  expect right == Walk { nodes: [0, 1, 2], edges: [0, 1] }
}

test "undirected edges are what count against the limit" {
  exact = Limit { nodes: 12, edges: 18 }
  size = Counts { nodes: 12, edges: 18 }
  expect robots_size([(0, 2)], exact) == size and robots([(0, 2)], exact).graph.counts() == size

  (limit, needed) = each(
    (Limit { nodes: 12, edges: 17 }, Counts { nodes: 12, edges: 18 }),
    (Limit { nodes: 11, edges: 18 }, Counts { nodes: 12, edges: 15 }),
  )
  expect robots_size([(0, 2)], limit) fails TooLarge { needed, limit }
  expect robots([(0, 2)], limit) fails TooLarge { needed, limit }
}

test "an edge has the ends of the move that made it, and no starts make an empty graph" {
  (hall, dot) = (chain(:undirected, 2), chain(:undirected, 0))
  pairs = undirected_restricted_product(hall, dot, :cartesian, [(2, 0), (0, 0)], roomy)
  expect pairs_of(pairs) == [(2, 0), (0, 0), (1, 0)]
  expect moves_of(pairs) == "0-2 [1, stays], 1-2 [0, stays]"

  empty = undirected_restricted_product(hall, dot, :cartesian, [], no_room).graph
  expect empty.direction is :undirected and empty.counts() == Counts { nodes: 0, edges: 0 }
}

test "a directed original is reported before the starts are looked at" {
  (a, b) = (each(Direction.all), each(Direction.all))
  if a is :undirected and b is :undirected { return }
  (left, right) = (chain(a, 1), chain(b, 1))
  starts = each([(0, 0)][..], [(0, 7)][..], [])
  expect undirected_restricted_product_size(
    left, right, :strong, starts, roomy,
  ) fails DirectedOriginal {}
  expect undirected_restricted_product(
    left, right, :strong, starts, roomy,
  ) fails DirectedOriginal {}
}

test "a missing node is named, as in a directed result" {
  hall = chain(:undirected, 1)
  expect undirected_restricted_product_size(hall, hall, :strong, [(0, 7)], roomy) fails NoSuchNode {
    node: 7,
  }

  expect undirected_restricted_product(hall, hall, :strong, [(0, 7)], roomy) fails NoSuchNode {
    node: 7,
  }

  expect robots_size([(1, 1), (0, 7), (9, 0)], no_room) fails NoSuchNode { node: 7 }
  expect robots([(1, 1), (0, 7), (9, 0)], no_room) fails NoSuchNode { node: 7 }
}

test "a forbidden start is reported before the size, as in a directed result" {
  starts = [(0, 2), (0, 2), (1, 1), (3, 3)]
  expect robots_size(starts, no_room) fails ForbiddenStart { position: 2 }
  expect robots(starts, no_room) fails ForbiddenStart { position: 2 }
}

// A hall of three nodes, in which one move is forbidden.
fn hall_size(start: Int, forbidden: (Int, Int), limit: Limit) -> Counts {
  undirected_restricted_product_size(
    chain(:undirected, 2),
    chain(:undirected, 0),
    :cartesian,
    [(start, 0)],
    limit,
    allows_move: step => (Int(step.from.left), Int(step.to.left)) != forbidden,
  )
}

fn hall_product(start: Int, forbidden: (Int, Int), limit: Limit) -> RestrictedProduct {
  undirected_restricted_product(
    chain(:undirected, 2),
    chain(:undirected, 0),
    :cartesian,
    [(start, 0)],
    limit,
    allows_move: step => (Int(step.from.left), Int(step.to.left)) != forbidden,
  )
}

test "a move that's allowed one way only is refused, once the size is known to fit" {
  step = Transition {
    from: Pair { left: 0, right: 0 },
    move: Move { left: :follows(0), right: :stays(0) },
    to: Pair { left: 1, right: 0 },
  }

  expect hall_size(0, (1, 0), roomy) fails OneWayMove { step }
  expect hall_product(0, (1, 0), roomy) fails OneWayMove { step }
  expect "{OneWayMove { step }}"
    == "a move from (0, 0) to (1, 0) is allowed one way only, so the result can't be undirected"

  (limit, needed) = (Limit { nodes: 3, edges: 1 }, Counts { nodes: 3, edges: 2 })
  expect hall_size(0, (1, 0), limit) fails TooLarge { needed, limit }
  expect hall_product(0, (1, 0), limit) fails TooLarge { needed, limit }
}

test "a one-way move that the starts don't reach does no harm" {
  expect hall_size(2, (1, 0), roomy) == Counts { nodes: 2, edges: 1 }
  expect moves_of(hall_product(2, (1, 0), roomy)) == "0-1 [1, stays]"
}

fn check_graph(given: Restriction) {
  pairs = given.build_undirected(roomy)
  expected = given.by_definition().undirected()
  expect pairs.graph.direction is :undirected
  expect pairs.graph.nodes == expected.nodes and pairs.graph.edges == expected.edges

  directed = given.build(roomy)
  expect pairs.graph.nodes == directed.graph.nodes
  for left in 0..given.a.node_count {
    for right in 0..given.b.node_count {
      expect pairs.node_of(left, right) == directed.node_of(left, right)
    }
  }
}

test "an undirected restricted product matches its definition, and has the directed one's nodes" (
  given: Restriction,
  seed: u64,
) {
  check_graph(given.undirected(is_symmetric: true))
  check_graph(Restriction.busy(seed).undirected(is_symmetric: true))
}

fn check_refusals(given: Restriction, most_nodes: u8, most_edges: u8) {
  directed = given.by_definition()
  expected = directed.undirected()
  size = Counts { nodes: expected.nodes.size, edges: expected.edges.size }
  for limit in [
    Limit { nodes: expected.nodes.size, edges: expected.edges.size },
    Limit { ..roomy, nodes: max(expected.nodes.size - 1, 0) },
    Limit { ..roomy, edges: max(expected.edges.size - 1, 0) },
    Limit { nodes: Int(most_nodes) % 16, edges: Int(most_edges) % 64 },
  ] {
    over = expected.history.first_where(it => it.nodes > limit.nodes or it.edges > limit.edges)
    if over is some(needed) {
      expect given.undirected_size(limit) fails TooLarge { needed, limit }
      expect given.build_undirected(limit) fails TooLarge { needed, limit }
    } else if directed.first_one_way() is some(step) {
      expect given.undirected_size(limit) fails OneWayMove { step }
      expect given.build_undirected(limit) fails OneWayMove { step }
    } else {
      expect given.undirected_size(limit) == size
      expect given.build_undirected(limit).graph.counts() == size
    }
  }
}

test "it's refused exactly when it's over the limit, or else has a one-way move" (
  given: Restriction,
  seed: u64,
  most_nodes: u8,
  most_edges: u8,
) {
  for is_symmetric in [true, false] {
    check_refusals(given.undirected(is_symmetric), most_nodes, most_edges)
    check_refusals(Restriction.busy(seed).undirected(is_symmetric), most_nodes, most_edges)
  }
}

test "whatever the rules, no edge can be followed in a way that they forbid" (given: Restriction) {
  rules = given.undirected(is_symmetric: false)
  graph = (rules.build_undirected(roomy) catch OneWayMove(_) { return }).graph
  for (from, to, edge) in arcs_of(graph) {
    step = Transition { from: graph.nodes[from], move: graph.edges[edge].data, to: graph.nodes[to] }
    expect rules.allows_pair(step.to) and rules.allows_move(step)
  }
}
