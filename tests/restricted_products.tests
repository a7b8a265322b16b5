import graphops {
  Counts, Direction, ForbiddenStart, Graph, Limit, Motion, NoSuchNode, NotAWalk, Pair, ProductKind,
  RestrictedProduct, TooLarge, Transition, Walk, restricted_product, restricted_product_size,
}
import ./restrictions {
  Request, Restriction, alone, are_apart, check_refusals, junction, moves_of, no_room, pairs_of,
  robots, shares_no_edge,
}
import ./samples { Sample, chain, is_walk, roomy, sample, wander }

fn roads() -> Graph<Int, Text> {
  Graph<Int, Text>.of(
    :undirected,
    [0, 1, 2, 3],
    [(0, 1, "toll"), (1, 2, "toll"), (0, 2, "free"), (2, 3, "toll")],
  )
}

fn one_toll() -> Graph<Int, Text> {
  Graph<Int, Text>.of(:directed, [0, 1], [(0, 0, "free"), (0, 1, "toll"), (1, 1, "free")])
}

fn has_same_data(left: Graph<Int, Text>, right: Graph<Int, Text>, step: Transition) -> Bool {
  step.move.left is :follows(a)
    and step.move.right is :follows(b)
    and left.edges[a].data == right.edges[b].data
}

fn toll_size(limit: Limit) -> Counts {
  (left, right) = (roads(), one_toll())
  restricted_product_size(
    left,
    right,
    :tensor,
    [(0, 0)],
    limit,
    allows_move: step => has_same_data(left, right, step),
  )
}

fn toll_trips(limit: Limit) -> RestrictedProduct {
  (left, right) = (roads(), one_toll())
  restricted_product(
    left,
    right,
    :tensor,
    [(0, 0)],
    limit,
    allows_move: step => has_same_data(left, right, step),
  )
}

fn star(leaves: Size) -> Sample {
  sample(:undirected, leaves + 1, List.filled_by(leaves, at => (0, at + 1)))
}

test "an undirected map pairs with a directed automaton" {
  trips = toll_trips(roomy)
  expect trips.graph.direction is :directed
  expect pairs_of(trips) == [(0, 0), (1, 1), (2, 0), (3, 1)]
  expect moves_of(trips) == "0→1 [0, 1], 0→2 [2, 0], 2→1 [1, 1], 2→0 [2, 0], 2→3 [3, 1]"
  expect trips.node_of(3, 1) == 3
  expect trips.node_of(2, 1) is none
  expect trips.node_of(0, 2) fails NoSuchNode { node: 2 }
  expect trips.node_of(4, -1) fails NoSuchNode { node: 4 }
}

test "a trip translates to the roads and to the automaton, but not backward" {
  trips = toll_trips(roomy)
  expect trips.translate(trips.graph.walk_through([0, 2, 3]))
    == (Walk { nodes: [0, 2, 3], edges: [2, 3] }, Walk { nodes: [0, 0, 1], edges: [0, 1] })
  expect trips.translate(Walk { nodes: [1, 0], edges: [0] }) fails NotAWalk { position: 1 }
}

test "only what's reached counts toward the limit" {
  exact = Limit { nodes: 4, edges: 5 }
  needed = Counts { nodes: 4, edges: 5 }
  expect toll_size(exact) == needed and toll_trips(exact).graph.counts() == needed
  limit = each(Limit { nodes: 3, edges: 5 }, Limit { nodes: 4, edges: 4 })
  expect toll_size(limit) fails TooLarge { needed, limit }
  expect toll_trips(limit) fails TooLarge { needed, limit }
}

test "two robots can swap ends only if there's a siding" {
  both = robots(:directed, junction(), [(0, 2)]).build(roomy)
  expect both.graph.counts() == Counts { nodes: 12, edges: 36 }
  expect both.node_of(2, 0) == 11
  network = both.graph.network() else panic("it's small")
  expect network.shortest_path(0, 11, List.filled(36, u32(1)))?.cost == 4

  stuck = robots(:directed, chain(:undirected, 2), [(0, 2)]).build(roomy)
  expect pairs_of(stuck) == [(0, 2), (1, 2), (0, 1)]
  expect stuck.graph.edges.size == 6
  expect stuck.node_of(2, 0) is none
}

test "each parallel edge makes its own moves, and a self-loop makes one" {
  left = sample(:undirected, 2, [(0, 1), (1, 0), (1, 1)])
  right = sample(:undirected, 1, [(0, 0)])
  singles = [
    "0→1 [0, stays], 0→1 [1, stays], 0→0 [stays, 0]",
    "1→0 [0, stays], 1→0 [1, stays], 1→1 [2, stays], 1→1 [stays, 0]",
  ]
  doubles = ["0→1 [0, 0], 0→1 [1, 0]", "1→0 [0, 0], 1→0 [1, 0], 1→1 [2, 0]"]

  kind = each(ProductKind.all)
  pairs = restricted_product(left, right, kind, [(0, 0)], roomy)
  expect pairs_of(pairs) == [(0, 0), (1, 0)]
  expect moves_of(pairs) == match kind {
    :cartesian => "{singles[0]}, {singles[1]}"
    :tensor => "{doubles[0]}, {doubles[1]}"
    :strong => "{singles[0]}, {doubles[0]}, {singles[1]}, {doubles[1]}"
  }
}

fn goes_up(step: Transition) -> Bool { step.to.left > step.from.left }

fn uphill(starts: [Int]) -> Request {
  Request { ..alone(:directed, chain(:undirected, 2), starts), allows_move: goes_up }
}

test "a move may be allowed one way only" {
  pairs = uphill([1]).build(roomy)
  expect pairs_of(pairs) == [(1, 0), (2, 0)]
  expect moves_of(pairs) == "0→1 [1, stays]"
}

test "the starts are numbered first, and a repeat counts once" {
  pairs = uphill([2, 0, 2]).build(roomy)
  expect pairs_of(pairs) == [(2, 0), (0, 0), (1, 0)]
  expect moves_of(pairs) == "1→2 [0, stays], 2→0 [1, stays]"
}

test "with no starts, the graph is empty" {
  expect uphill([]).build(no_room).graph.counts() == Counts { nodes: 0, edges: 0 }
}

test "in either direction, a missing node comes before a forbidden start, whatever the limit" {
  (starts, node) = each(([(1, 1), (0, 7), (9, 0)][..], 7), ([(-1, 7)][..], -1))
  request = robots(each(Direction.all), junction(), starts)
  expect request.size(no_room) fails NoSuchNode { node }
  expect request.build(no_room) fails NoSuchNode { node }
}

test "in either direction, the first forbidden start is reported, whatever the limit" {
  request = robots(each(Direction.all), junction(), [(0, 2), (0, 2), (1, 1), (3, 3)])
  expect request.size(no_room) fails ForbiddenStart { position: 2 }
  expect request.build(no_room) fails ForbiddenStart { position: 2 }
}

fn unasked() -> Bool { panic("a rule was asked") }

test "the rules aren't asked about starts that have a missing node" {
  (left, right) = (chain(:directed, 2), chain(:directed, 1))
  (starts, node) = each(([(0, 0), (3, 0)], 3), ([(0, 0), (2, 2)], 2))
  expect restricted_product_size(
    left,
    right,
    :strong,
    starts,
    roomy,
    _ => unasked(),
  ) fails NoSuchNode { node }
  expect restricted_product(left, right, :strong, starts, roomy, _ => unasked()) fails NoSuchNode {
    node,
  }
}

// How often building asks about each move of two robots.
fn times_asked() -> Map<Transition, Int> {
  var asked = Map<Transition, Int>()
  _ = robots(:directed, junction(), [(0, 2)]).build_by(roomy, are_apart, step => {
    asked.increment(step)
    shares_no_edge(step)
  })

  asked
}

test "the rule for moves only sees allowed pairs" {
  asked = times_asked()
  expect asked.size > 36
  expect asked.all((step, _) => are_apart(step.from) and are_apart(step.to))
}

// Callers aren't promised this, since a rule may be asked any number of times. It's only here to
// catch a change that adds a pass over the moves.
test "for speed, building makes no more than two passes over the moves" {
  expect times_asked().all((_, times) => times <= 2)
}

test "a refusal stops partway through one pair's moves" {
  hub = star(100_000)
  limit = Limit { nodes: 1000, edges: 1000 }
  needed = Counts { nodes: 1001, edges: 1000 }
  expect restricted_product_size(hub, hub, :tensor, [(0, 0)], limit) fails TooLarge {
    needed,
    limit,
  }

  expect restricted_product(hub, hub, :tensor, [(0, 0)], limit) fails TooLarge { needed, limit }
}

fn check_graph(request: Request) {
  pairs = request.build(roomy)
  expected = request.by_definition()
  expect pairs.graph.direction is :directed
  expect pairs.graph.nodes == expected.nodes and pairs.graph.edges == expected.edges
  for left in 0..request.left.nodes.size {
    for right in 0..request.right.nodes.size {
      expect pairs.node_of(left, right) == expected.nodes.find(Pair { left, right })
    }
  }
}

fn check_walk(request: Request, choices: [u8]) {
  pairs = request.build(roomy)
  walk = wander(pairs.graph, choices) else return
  (left, right) = pairs.translate(walk)
  expect is_walk(request.left, left) and is_walk(request.right, right)
  expect pairs.node_of(left.nodes[0], right.nodes[0]) == walk.nodes[0]
  expect pairs.node_of(left.end(), right.end()) == walk.end()

  moves = walk.edges.map(edge => pairs.graph.edges[edge].data)
  expect left.edges == moves.filter_map(move => followed(move.left))
  expect right.edges == moves.filter_map(move => followed(move.right))
}

fn followed(motion: Motion) -> Size? {
  if motion is :follows(edge) { edge } else { none }
}

test "a restricted product matches its definition, and finds each of its pairs" (
  given: Restriction,
  seed: u64,
) {
  check_graph(given.directed())
  check_graph(Restriction.busy(seed).directed())
}

test "a restricted product and its prediction are refused exactly when they're over the limit" (
  given: Restriction,
  seed: u64,
  most_nodes: u8,
  most_edges: u8,
) {
  check_refusals(given.directed(), most_nodes, most_edges)
  check_refusals(Restriction.busy(seed).directed(), most_nodes, most_edges)
}

test "a walk in a restricted product is a walk in each original" (
  given: Restriction,
  seed: u64,
  choices: List<u8>,
) {
  for drawn in [given, Restriction.busy(seed)] {
    check_walk(drawn.directed(), choices)
    check_walk(drawn.undirected(is_symmetric: true), choices)
  }
}

test "busy restrictions often reach many pairs, and often leave many out" {
  givens = List.filled_by(100, seed => Restriction.busy(u64(seed)))
  sizes = givens.map(
    given => (given.directed().size(roomy).nodes, given.a.node_count * given.b.node_count)
  )
  expect sizes.count(((reached, _)) => reached >= 10) >= 30
  expect sizes.count(((reached, all)) => 1 < reached <= all / 2) >= 15
}
