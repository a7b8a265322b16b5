// Fixed and generated requests for a restricted product, and a plain definition of its result.
import graphops {
  Counts, Direction, Edge, Limit, Motion, Move, OneWayMove, Pair, ProductKind, RestrictedProduct,
  TooLarge, Transition,
}
import random
import ./samples { Sample, Sketch, arcs_of, roomy, sample }

pub const no_room = Limit { nodes: 0, edges: 0 }

// All of a restricted product's arguments but the limit. `direction` is the result's.
pub data Request {
  direction: Direction,
  left: Sample,
  right: Sample,
  kind: ProductKind,
  starts: List<(Int, Int)>,
  allows_pair: fn(Pair) -> Bool = graphops.any_pair,
  allows_move: fn(Transition) -> Bool = graphops.any_move,
}

pub fn Request.size(self, limit: Limit) -> Counts {
  Request { left, right, kind, starts, allows_pair, allows_move, .. } = self
  match @direction {
    :directed =>
      graphops.restricted_product_size(left, right, kind, starts, limit, allows_pair, allows_move)
    :undirected => graphops.undirected_restricted_product_size(
      left, right, kind, starts, limit, allows_pair, allows_move,
    )
  }
}

pub fn Request.build(self, limit: Limit) -> RestrictedProduct {
  @build_by(limit, @allows_pair, @allows_move)
}

// Builds by other rules than its own, which may be closures that remember what they were asked.
pub fn Request.build_by(
  self,
  limit: Limit,
  allows_pair: fn(Pair) -> Bool,
  allows_move: fn(Transition) -> Bool,
) -> RestrictedProduct {
  Request { left, right, kind, starts, .. } = self
  match @direction {
    :directed =>
      graphops.restricted_product(left, right, kind, starts, limit, allows_pair, allows_move)
    :undirected => graphops.undirected_restricted_product(
      left, right, kind, starts, limit, allows_pair, allows_move,
    )
  }
}

// Two robots on one floor, which never share a room or a doorway.
pub fn robots(direction: Direction, floor: Sample, starts: [(Int, Int)]) -> Request {
  Request {
    direction,
    left: floor,
    right: floor,
    kind: :strong,
    starts,
    allows_pair: are_apart,
    allows_move: shares_no_edge,
  }
}

// A product with one node, so its pairs and moves are those of the one graph.
pub fn alone(direction: Direction, graph: Sample, starts: [Int]) -> Request {
  Request {
    direction,
    left: graph,
    right: sample(:undirected, 1, []),
    kind: :cartesian,
    starts: starts.map(node => (node, 0)),
  }
}

// A corridor from 0 to 2, with a siding in the middle.
pub fn junction() -> Sample { sample(:undirected, 4, [(0, 1), (1, 2), (1, 3)]) }

pub fn are_apart(pair: Pair) -> Bool { pair.left != pair.right }

pub fn shares_no_edge(step: Transition) -> Bool {
  not (step.move.left is :follows(a) and step.move.right is :follows(b) and a == b)
}

pub fn pairs_of(pairs: RestrictedProduct) -> List<(Size, Size)> {
  pairs.graph.nodes.map(pair => (pair.left, pair.right))
}

// Each move's two nodes, and then the edge that it follows in the left and in the right.
pub fn moves_of(pairs: RestrictedProduct) -> Text {
  link = if pairs.graph.direction is :directed { "→" } else { "-" }
  pairs.graph.edges
    .map(edge => "{edge.from}{link}{edge.to} [{spell(edge.data.left)}, {spell(edge.data.right)}]")
    .join(", ")
}

fn spell(motion: Motion) -> Text {
  if motion is :follows(edge) { "{edge}" } else { "stays" }
}

// What a test generates to make a request from. The seeds choose which pairs and moves are
// forbidden, and a symmetric rule treats a move and its reverse alike.
pub data Restriction {
  a: Sketch,
  b: Sketch,
  directions: (Direction, Direction),
  kind: ProductKind,
  picks: List<(u8, u8)>,
  pair_seed: u8,
  move_seed: u8,
  is_symmetric: Bool = false,
} where picks.size <= 4

// Generated values lean so small that a search seldom gets far. These have well-joined graphs.
pub fn Restriction.busy(seed: u64) -> Restriction {
  var rng = random.new(seed)
  Restriction {
    a: Sketch { node_count: 3 + rng.below(4), edges: byte_pairs(edit rng, 5 + rng.below(8)) },
    b: Sketch { node_count: 3 + rng.below(4), edges: byte_pairs(edit rng, 5 + rng.below(8)) },
    directions: (Direction.all[rng.below(2)], Direction.all[rng.below(2)]),
    kind: ProductKind.all[rng.below(3)],
    picks: byte_pairs(edit rng, 1 + rng.below(4)),
    pair_seed: u8(rng.below(256)),
    move_seed: u8(rng.below(256)),
  }
}

fn byte_pairs(edit rng: random.Rng, count: Size) -> List<(u8, u8)> {
  List.filled_by(count, _ => (u8(rng.below(256)), u8(rng.below(256))))
}

pub fn Restriction.directed(self) -> Request {
  Request {
    direction: :directed,
    left: @a.graph(@directions.0),
    right: @b.graph(@directions.1),
    kind: @kind,
    starts: @starts(),
    allows_pair: allows_most_pairs(_, @pair_seed),
    allows_move: allows_most_moves(_, @move_seed, @is_symmetric),
  }
}

pub fn Restriction.undirected(self, is_symmetric: Bool) -> Request {
  two_way = Restriction { ..self, directions: (:undirected, :undirected), is_symmetric }
  Request { ..two_way.directed(), direction: :undirected }
}

// Real and allowed pairs, which may repeat.
fn Restriction.starts(self) -> List<(Int, Int)> {
  if @a.node_count == 0 or @b.node_count == 0 { return [] }
  @picks
    .map(((left, right)) => (Int(left) % @a.node_count, Int(right) % @b.node_count))
    .filter(((left, right)) => allows_most_pairs(Pair { left, right }, @pair_seed))
}

fn allows_most_pairs(pair: Pair, seed: u8) -> Bool { mostly(seed, [pair.left, pair.right]) }

fn allows_most_moves(step: Transition, seed: u8, is_symmetric: Bool) -> Bool {
  Transition { from, move, to } = step
  edges = [move.left, move.right].map(motion => if motion is :follows(edge) { edge } else { 99 })
  is_flipped = is_symmetric and (to.left, to.right) < (from.left, from.right)
  (a, b) = if is_flipped { (to, from) } else { (from, to) }
  mostly(seed, [a.left, a.right, edges[0], edges[1], b.left, b.right])
}

// True about four times in five.
fn mostly(seed: u8, numbers: [Int]) -> Bool {
  var hash = Int(seed) + 1
  for number in numbers { hash = (hash * hash + 31 * number + 7) % 10_007 }
  hash % 5 != 0
}

// Tries limits at the size, just under it and anywhere. A refusal has the first counts that were
// over, and only a request that fits is refused for a one-way move.
pub fn check_refusals(request: Request, most_nodes: u8, most_edges: u8) {
  directed = request.by_definition()
  is_undirected = request.direction is :undirected
  expected = if is_undirected { directed.undirected() } else { directed }
  size = Counts { nodes: expected.nodes.size, edges: expected.edges.size }
  for limit in [
    Limit { nodes: expected.nodes.size, edges: expected.edges.size },
    Limit { ..roomy, nodes: max(expected.nodes.size - 1, 0) },
    Limit { ..roomy, edges: max(expected.edges.size - 1, 0) },
    Limit { nodes: Int(most_nodes) % 16, edges: Int(most_edges) % 64 },
  ] {
    over = expected.history.first_where(it => it.nodes > limit.nodes or it.edges > limit.edges)
    if over is some(needed) {
      expect request.size(limit) fails TooLarge { needed, limit }
      expect request.build(limit) fails TooLarge { needed, limit }
    } else if is_undirected and directed.first_one_way() is some(step) {
      expect request.size(limit) fails OneWayMove { step }
      expect request.build(limit) fails OneWayMove { step }
    } else {
      expect request.size(limit) == size and request.build(limit).graph.counts() == size
    }
  }
}

// `history` has the counts after each start and each edge.
pub data Definition { nodes: List<Pair>, edges: List<Edge<Move>>, history: List<Counts> }

// The directed result, whichever direction is asked for.
pub fn Request.by_definition(self) -> Definition {
  var nodes = List<Pair>(), edges = List<Edge<Move>>(), history = List<Counts>()
  for (left, right) in @starts {
    nodes.push_unique(Pair { left, right })
    history.push(Counts { nodes: nodes.size, edges: 0 })
  }

  var from: Size = 0
  while from < nodes.size {
    for step in moves_in_order(@left, @right, @kind, nodes[from]) {
      if not @allows_move(step) or not @allows_pair(step.to) { continue }
      nodes.push_unique(step.to)
      to = nodes.find(step.to) else panic("it was just added")
      edges.push(Edge { from, to, data: step.move })
      history.push(Counts { nodes: nodes.size, edges: edges.size })
    }

    from += 1
  }

  Definition { nodes, edges, history }
}

// Each move of a directed result becomes an edge, unless its reverse was found earlier.
pub fn Definition.undirected(self) -> Definition {
  start_count = @history.size - @edges.size
  var edges = List<Edge<Move>>(), history = copy @history[..start_count]
  for at, edge in @edges {
    if not @edges[..at].has(backward(edge)) { edges.push(edge) }
    history.push(Counts { nodes: @history[start_count + at].nodes, edges: edges.size })
  }

  Definition { nodes: @nodes, edges, history }
}

// The first move of a directed result whose reverse isn't in it.
fn Definition.first_one_way(self) -> Transition? {
  edge = try @edges.first_where(edge => not @edges.has(backward(edge)))
  Transition { from: @nodes[edge.from], move: edge.data, to: @nodes[edge.to] }
}

fn backward(edge: Edge<Move>) -> Edge<Move> {
  Edge { from: edge.to, to: edge.from, data: edge.data }
}

fn moves_in_order(left: Sample, right: Sample, kind: ProductKind, from: Pair) -> List<Transition> {
  // Whether it moves in the left, and in the right.
  stages: List<(Bool, Bool)> = match kind {
    :cartesian => [(true, false), (false, true)]
    :tensor => [(true, true)]
    :strong => [(true, false), (false, true), (true, true)]
  }

  var steps = List<Transition>()
  for (in_left, in_right) in stages {
    for a in motions(left, from.left, in_left) {
      for b in motions(right, from.right, in_right) {
        move = Move { left: a.0, right: b.0 }
        steps.push(Transition { from, move, to: Pair { left: a.1, right: b.1 } })
      }
    }
  }

  steps
}

// Each has the node that it ends at.
fn motions(graph: Sample, node: Size, is_moving: Bool) -> List<(Motion, Size)> {
  if not is_moving { return [(:stays(node), node)] }
  arcs_of(graph)
    .filter(((from, _, _)) => from == node)
    .map(((_, to, edge)) => (Motion.follows(edge), to))
}
