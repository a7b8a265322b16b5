import graphops {
  Counts, DirectedOriginal, Direction, Limit, Move, NoSuchNode, OneWayMove, Pair, ProductKind,
  TooLarge, Transition, Walk, restricted_product, undirected_restricted_product,
  undirected_restricted_product_size,
}
import ./restrictions {
  Request, Restriction, alone, check_refusals, junction, moves_of, no_room, pairs_of, robots,
}
import ./samples { arcs_of, chain, roomy, sample }

test "a move and its reverse share an edge, so the result joins other undirected graphs" {
  hall = chain(:undirected, 1)
  pairs = undirected_restricted_product(hall, hall, :strong, [(0, 0)], roomy)
  expect pairs.graph.direction is :undirected
  expect pairs_of(pairs) == [(0, 0), (1, 0), (0, 1), (1, 1)]
  expect moves_of(pairs)
    == "0-1 [0, stays], 0-2 [stays, 0], 0-3 [0, 0], 1-3 [stays, 0], 1-2 [0, 0], 2-3 [0, stays]"
  expect graphops.union(pairs.graph, hall, roomy).graph.counts() == Counts { nodes: 6, edges: 7 }

  directed = restricted_product(hall, hall, :strong, [(0, 0)], roomy).graph
  expect directed.direction is :directed and directed.edges.size == 12
}

test "parallel edges stay apart, and a move from a pair to itself is one self-loop" {
  left = sample(:undirected, 2, [(0, 1), (1, 0), (1, 1)])
  right = sample(:undirected, 1, [(0, 0)])
  singles = ["0-1 [0, stays], 0-1 [1, stays], 0-0 [stays, 0]", "1-1 [2, stays], 1-1 [stays, 0]"]
  doubles = ["0-1 [0, 0], 0-1 [1, 0]", "1-1 [2, 0]"]

  kind = each(ProductKind.all)
  pairs = undirected_restricted_product(left, right, kind, [(0, 0)], roomy)
  expect pairs_of(pairs) == [(0, 0), (1, 0)]
  expect moves_of(pairs) == match kind {
    :cartesian => "{singles[0]}, {singles[1]}"
    :tensor => "{doubles[0]}, {doubles[1]}"
    :strong => "{singles[0]}, {doubles[0]}, {singles[1]}, {doubles[1]}"
  }
}

test "a walk that follows its edges backward translates" {
  both = robots(:undirected, junction(), [(0, 2)]).build(roomy)
  expect both.graph.counts() == Counts { nodes: 12, edges: 18 }
  expect both.node_of(2, 0) == 11

  walk = both.graph.walk_through([11, 8, 4, 1, 0])
  expect walk.edges == [14, 9, 4, 0]
  (left, right) = both.translate(walk)
  expect left == Walk { nodes: [2, 1, 3, 1, 0], edges: [1, 2, 2, 0] }
  expect right == Walk { nodes: [0, 1, 2], edges: [0, 1] }
}

test "undirected edges are what count against the limit" {
  request = robots(:undirected, junction(), [(0, 2)])
  exact = Limit { nodes: 12, edges: 18 }
  size = Counts { nodes: 12, edges: 18 }
  expect request.size(exact) == size and request.build(exact).graph.counts() == size

  (limit, needed) = each(
    (Limit { nodes: 12, edges: 17 }, Counts { nodes: 12, edges: 18 }),
    (Limit { nodes: 11, edges: 18 }, Counts { nodes: 12, edges: 15 }),
  )
  expect request.size(limit) fails TooLarge { needed, limit }
  expect request.build(limit) fails TooLarge { needed, limit }
}

test "an edge has the ends of the move that made it, and no starts make an empty graph" {
  (hall, dot) = (chain(:undirected, 2), chain(:undirected, 0))
  pairs = undirected_restricted_product(hall, dot, :cartesian, [(2, 0), (0, 0)], roomy)
  expect pairs_of(pairs) == [(2, 0), (0, 0), (1, 0)]
  expect moves_of(pairs) == "0-2 [1, stays], 1-2 [0, stays]"

  empty = undirected_restricted_product(hall, dot, :cartesian, [], no_room).graph
  expect empty.direction is :undirected and empty.counts() == Counts { nodes: 0, edges: 0 }
}

test "a directed original is reported before the starts are looked at" {
  (a, b) = (each(Direction.all), each(Direction.all))
  if a is :undirected and b is :undirected { return }
  (left, right) = (chain(a, 1), chain(b, 1))
  starts = each([(0, 0)][..], [(0, 7)][..], [])
  expect undirected_restricted_product_size(
    left, right, :strong, starts, roomy,
  ) fails DirectedOriginal {}
  expect undirected_restricted_product(
    left, right, :strong, starts, roomy,
  ) fails DirectedOriginal {}
}

test "a missing node is named, as in a directed result" {
  hall = chain(:undirected, 1)
  expect undirected_restricted_product_size(hall, hall, :strong, [(0, 7)], roomy) fails NoSuchNode {
    node: 7,
  }

  expect undirected_restricted_product(hall, hall, :strong, [(0, 7)], roomy) fails NoSuchNode {
    node: 7,
  }
}

fn avoids_way_back(step: Transition) -> Bool { not (step.from.left == 1 and step.to.left == 0) }

// A hall of three nodes, in which the move from node 1 to node 0 is forbidden.
fn one_way_hall(start: Int) -> Request {
  Request { ..alone(:undirected, chain(:undirected, 2), [start]), allows_move: avoids_way_back }
}

test "a move that's allowed one way only is refused, once the size is known to fit" {
  step = Transition {
    from: Pair { left: 0, right: 0 },
    move: Move { left: :follows(0), right: :stays(0) },
    to: Pair { left: 1, right: 0 },
  }

  expect one_way_hall(0).size(roomy) fails OneWayMove { step }
  expect one_way_hall(0).build(roomy) fails OneWayMove { step }
  expect "{OneWayMove { step }}"
    == "a move from (0, 0) to (1, 0) is allowed one way only, so the result can't be undirected"

  (limit, needed) = (Limit { nodes: 3, edges: 1 }, Counts { nodes: 3, edges: 2 })
  expect one_way_hall(0).size(limit) fails TooLarge { needed, limit }
  expect one_way_hall(0).build(limit) fails TooLarge { needed, limit }
}

test "a one-way move that the starts don't reach does no harm" {
  expect one_way_hall(2).size(roomy) == Counts { nodes: 2, edges: 1 }
  expect moves_of(one_way_hall(2).build(roomy)) == "0-1 [1, stays]"
}

fn check_graph(request: Request) {
  pairs = request.build(roomy)
  expected = request.by_definition().undirected()
  expect pairs.graph.direction is :undirected
  expect pairs.graph.nodes == expected.nodes and pairs.graph.edges == expected.edges

  directed = Request { ..request, direction: :directed }.build(roomy)
  expect pairs.graph.nodes == directed.graph.nodes
  for left in 0..request.left.nodes.size {
    for right in 0..request.right.nodes.size {
      expect pairs.node_of(left, right) == directed.node_of(left, right)
    }
  }
}

test "an undirected restricted product matches its definition, and has the directed one's nodes" (
  given: Restriction,
  seed: u64,
) {
  check_graph(given.undirected(is_symmetric: true))
  check_graph(Restriction.busy(seed).undirected(is_symmetric: true))
}

test "it's refused exactly when it's over the limit, or else has a one-way move" (
  given: Restriction,
  seed: u64,
  most_nodes: u8,
  most_edges: u8,
) {
  for is_symmetric in [true, false] {
    check_refusals(given.undirected(is_symmetric), most_nodes, most_edges)
    check_refusals(Restriction.busy(seed).undirected(is_symmetric), most_nodes, most_edges)
  }
}

test "whatever the rules, no edge can be followed in a way that they forbid" (given: Restriction) {
  request = given.undirected(is_symmetric: false)
  graph = (request.build(roomy) catch OneWayMove(_) { return }).graph
  for (from, to, edge) in arcs_of(graph) {
    step = Transition { from: graph.nodes[from], move: graph.edges[edge].data, to: graph.nodes[to] }
    expect request.allows_pair(step.to) and request.allows_move(step)
  }
}
