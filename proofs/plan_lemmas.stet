// Lemmas that restate what a survey finds in terms of the caller's graphs, starts and rules.
//
// A closure can't be kept in a variable, so each step has to make the two rules into one again.

part of graphops

spec fn are_starts(pairs: [Pair], starts: [(Int, Int)]) -> Bool {
  pairs.size == starts.size and every at, pair in pairs { starts[at] == (pair.left, pair.right) }
}

proof fn reached_stays_in<A: Owned, E: Owned, B: Owned, F: Owned>(
  moves: MoveTable,
  pairs: [Pair],
  left: Graph<A, E>,
  right: Graph<B, F>,
  kind: ProductKind,
  starts: [(Int, Int)],
  allows_pair: fn(Pair) -> Bool,
  allows_move: fn(Transition) -> Bool,
) {
  require moves.lists_product(left, right, kind) and are_starts(pairs, starts)
  claim every whole: Graph<Pair, Move> {
    if has_all_reached(whole, left, right, kind, starts, allows_pair, allows_move) {
      moves.stays_in(whole, pairs, step => step.is_allowed(allows_pair, allows_move))
    }
  }
}

proof fn plan_is_real<A: Owned, E: Owned, B: Owned, F: Owned>(
  plan: ProductPlan,
  left: Graph<A, E>,
  right: Graph<B, F>,
  kind: ProductKind,
) {
  require plan.moves.is_for(left, right, kind) and plan.moves.lists_product(left, right, kind)
  require plan.found.direction is :directed
    or (left.direction is :undirected and right.direction is :undirected)
  claim plan.builds_part_of(left, right)
}

proof fn plan_is_reached<A: Owned, E: Owned, B: Owned, F: Owned>(
  plan: ProductPlan,
  pairs: [Pair],
  left: Graph<A, E>,
  right: Graph<B, F>,
  kind: ProductKind,
  starts: [(Int, Int)],
  allows_pair: fn(Pair) -> Bool,
  allows_move: fn(Transition) -> Bool,
) {
  spec moves = plan.moves
  spec found = plan.found

  require moves.is_for(left, right, kind) and moves.lists_product(left, right, kind)
  require found.direction is :directed
    or (left.direction is :undirected and right.direction is :undirected)
  require are_starts(pairs, starts)
  require every pair in pairs { allows_pair(pair) and found.pairs.has(pair) }
  require moves.reaches(found.pairs, pairs, step => step.is_allowed(allows_pair, allows_move))

  claim plan.builds_reached(left, right, kind, starts, allows_pair, allows_move)
  claim every whole: Graph<Pair, Move> {
    if moves.stays_in(whole, pairs, step => step.is_allowed(allows_pair, allows_move)) {
      every pair in found.pairs { whole.nodes.has(pair) }
    }
  }

  prove every graph: Graph<Pair, Move> {
    if plan.has_parts_of(graph) and transitions(graph) == plan.edges(allows_pair, allows_move) {
      has_all_reached(graph, left, right, kind, starts, allows_pair, allows_move)
        and has_only_reached(graph, left, right, kind, starts, allows_pair, allows_move)
        and has_each_once(transitions(graph), found.direction)
    }
  } by {
    edges_are_reached(moves, graph, pairs, step => step.is_allowed(allows_pair, allows_move))
  }

  all_pairs_are_needed(moves, found.pairs, pairs, step => step.is_allowed(allows_pair, allows_move))
}
