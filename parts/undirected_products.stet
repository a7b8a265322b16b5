// Restricted products in which a move and its reverse share one undirected edge.

part of graphops

// An undirected result needs both originals to be undirected.
pub data DirectedOriginal {}

DirectedOriginal is Shown {
  fn text(self) -> Text { "an original is directed, so the result can't be undirected" }
}

// The exact size of `undirected_restricted_product` with the same arguments. This searches, and
// fails just as building would. It keeps the pairs that it finds, but no edges.
pub fn undirected_restricted_product_size<A: Owned, E: Owned, B: Owned, F: Owned>(
  left: Graph<A, E>,
  right: Graph<B, F>,
  kind: ProductKind,
  starts: [(Int, Int)],
  limit: Limit,
  allows_pair: fn(Pair) -> Bool = any_pair,
  allows_move: fn(Transition) -> Bool = any_move,
) -> Counts fails DirectedOriginal | NoSuchNode | ForbiddenStart | TooLarge {
  if left.direction is :directed or right.direction is :directed { fail DirectedOriginal {} }
  pairs = start_pairs(starts, left.nodes.size, right.nodes.size, allows_pair)
  moves = MoveTable.of(left, right, kind)
  survey_by_rules(moves, pairs, :undirected, limit, allows_pair, allows_move).counts()
}
