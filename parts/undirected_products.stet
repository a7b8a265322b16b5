// Restricted products in which a move and its reverse share one undirected edge.

part of graphops

// An undirected result needs both originals to be undirected.
pub data DirectedOriginal {}

DirectedOriginal is Shown {
  fn text(self) -> Text { "an original is directed, so the result can't be undirected" }
}

// The starts reach this move, and the rules allow it but not its reverse. An undirected edge would
// let a walk make the forbidden reverse, and with no edge the allowed move would be lost.
pub data OneWayMove { step: Transition }

OneWayMove is Shown {
  fn text(self) -> Text {
    Transition { from, to, .. } = @step
    "a move from ({from.left}, {from.right}) to ({to.left}, {to.right}) is allowed one way only, "
      + "so the result can't be undirected"
  }
}

// The exact size of `undirected_restricted_product` with the same arguments. This searches, and
// fails just as building would. It keeps the pairs that it finds, but no edges.
pub fn undirected_restricted_product_size<A: Owned, E: Owned, B: Owned, F: Owned>(
  left: Graph<A, E>,
  right: Graph<B, F>,
  kind: ProductKind,
  starts: [(Int, Int)],
  limit: Limit,
  allows_pair: fn(Pair) -> Bool = any_pair,
  allows_move: fn(Transition) -> Bool = any_move,
) -> Counts fails DirectedOriginal | NoSuchNode | ForbiddenStart | TooLarge | OneWayMove {
  if left.direction is :directed or right.direction is :directed { fail DirectedOriginal {} }
  pairs = start_pairs(starts, left.nodes.size, right.nodes.size, allows_pair)
  moves = MoveTable.of(left, right, kind)
  survey_both_ways(moves, pairs, limit, allows_pair, allows_move).counts()
}

// Builds `restricted_product` as an undirected graph, with the same nodes in the same order. Each
// move makes an edge with its ends and its origin, unless its reverse has already made one.
//
// Both originals have to be undirected, and the rules have to allow the reverse of each move that's
// reached. That's checked last, after the starts and the size.
pub fn undirected_restricted_product<A: Owned, E: Owned, B: Owned, F: Owned>(
  left: Graph<A, E>,
  right: Graph<B, F>,
  kind: ProductKind,
  starts: [(Int, Int)],
  limit: Limit,
  allows_pair: fn(Pair) -> Bool = any_pair,
  allows_move: fn(Transition) -> Bool = any_move,
) -> RestrictedProduct
    fails DirectedOriginal | NoSuchNode | ForbiddenStart | TooLarge | OneWayMove {
  if left.direction is :directed or right.direction is :directed { fail DirectedOriginal {} }
  pairs = start_pairs(starts, left.nodes.size, right.nodes.size, allows_pair)
  moves = MoveTable.of(left, right, kind)
  found = survey_both_ways(moves, pairs, limit, allows_pair, allows_move)
  graph = found.build(moves, step => allows_pair(step.to) and allows_move(step))
  RestrictedProduct {
    graph,
    numbers: found.numbers,
    left_count: left.nodes.size,
    right_count: right.nodes.size,
  }
}

// A prediction and a building both search by this, so they find the same and are refused alike.
fn survey_both_ways(
  moves: MoveTable,
  starts: [Pair],
  limit: Limit,
  allows_pair: fn(Pair) -> Bool,
  allows_move: fn(Transition) -> Bool,
) -> Survey fails TooLarge | OneWayMove {
  found = survey_by_rules(moves, starts, :undirected, limit, allows_pair, allows_move)
  check_reverses(moves, found.pairs, step => allows_pair(step.to) and allows_move(step))
  found
}

// Fails for the first allowed move from these pairs whose reverse is forbidden.
fn check_reverses(moves: MoveTable, pairs: [Pair], allows: fn(Transition) -> Bool)
    fails OneWayMove {
  for from in pairs {
    for at in 0..moves.count(from) {
      step = moves.get(from, at)
      if allows(step) and not allows(step.reversed()) { fail OneWayMove { step } }
    }
  }
}
