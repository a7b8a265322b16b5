// A function that takes a closure is only proved for the closures that it's given. Here a node's
// key is looked up by its number and its data, which covers every function of those two.
import ./graphops {
  Graph, KeyedUnion, Leg, Limit, Pair, Policy, ProductKind, Quotient, RestrictedProduct, Transition,
  Walk,
}

pub type KeyTable = Map<(Size, Int), Int>

pub fn quotient_by_table(
  graph: Graph<Int, Int>,
  keys: KeyTable,
  policy: Policy,
  limit: Limit,
) -> Quotient<Int> {
  graphops.quotient(graph, (number, data) => keys.get((number, data)) else 0, policy, limit)
}

pub fn union_by_table(
  left: Graph<Int, Int>,
  right: Graph<Int, Int>,
  keys: KeyTable,
  policy: Policy,
  limit: Limit,
) -> KeyedUnion<Int> {
  graphops.union_by_key(
    left,
    right,
    (number, data) => keys.get((number, data)) else 0,
    policy,
    limit,
  )
}

// Two graphs have only so many pairs and moves, so these sets cover every rule.
pub data Allowed { pairs: Set<Pair>, moves: Set<Transition> }

pub fn product_by_sets(
  left: Graph<Int, Int>,
  right: Graph<Int, Int>,
  kind: ProductKind,
  starts: [(Int, Int)],
  limit: Limit,
  allowed: Allowed,
) -> RestrictedProduct {
  graphops.restricted_product(
    left,
    right,
    kind,
    starts,
    limit,
    pair => allowed.pairs.has(pair),
    step => allowed.moves.has(step),
  )
}

pub fn undirected_product_by_sets(
  left: Graph<Int, Int>,
  right: Graph<Int, Int>,
  kind: ProductKind,
  starts: [(Int, Int)],
  limit: Limit,
  allowed: Allowed,
) -> RestrictedProduct {
  graphops.undirected_restricted_product(
    left,
    right,
    kind,
    starts,
    limit,
    pair => allowed.pairs.has(pair),
    step => allowed.moves.has(step),
  )
}

// What each rule says each time that it's asked, last first. A call only asks so many times, so
// these cover every rule that changes its answer too.
pub data Answers { pairs: List<Bool>, moves: List<Bool> }

pub fn product_by_answers(
  left: Graph<Int, Int>,
  right: Graph<Int, Int>,
  kind: ProductKind,
  starts: [(Int, Int)],
  limit: Limit,
  take answers: Answers,
) -> RestrictedProduct {
  claim if succeeds { result.graph.is_within(limit) }

  graphops.restricted_product(
    left,
    right,
    kind,
    starts,
    limit,
    _ => answers.pairs.pop() else false,
    _ => answers.moves.pop() else false,
  )
}

pub fn undirected_product_by_answers(
  left: Graph<Int, Int>,
  right: Graph<Int, Int>,
  kind: ProductKind,
  starts: [(Int, Int)],
  limit: Limit,
  take answers: Answers,
) -> RestrictedProduct {
  claim if succeeds { result.graph.is_within(limit) }

  graphops.undirected_restricted_product(
    left,
    right,
    kind,
    starts,
    limit,
    _ => answers.pairs.pop() else false,
    _ => answers.moves.pop() else false,
  )
}

// A translation's claims are about any original that its graph comes from. These show that they do
// apply to the graphs that a caller passed in.
pub fn walk_behind_quotient(
  graph: Graph<Int, Int>,
  keys: KeyTable,
  policy: Policy,
  limit: Limit,
  walk: Walk,
) -> Walk {
  claim if succeeds { graph.has_walk(result) }

  quotient_by_table(graph, keys, policy, limit).translate(walk)
}

pub fn legs_behind_union(
  left: Graph<Int, Int>,
  right: Graph<Int, Int>,
  keys: KeyTable,
  policy: Policy,
  limit: Limit,
  walk: Walk,
) -> List<Leg> {
  claim if succeeds {
    result.size > 0 and every leg in result {
      if leg.side is :left { left.has_walk(leg.walk) } else { right.has_walk(leg.walk) }
    }
  }

  union_by_table(left, right, keys, policy, limit).translate(walk)
}

pub fn walks_behind_restricted_product(
  left: Graph<Int, Int>,
  right: Graph<Int, Int>,
  kind: ProductKind,
  starts: [(Int, Int)],
  limit: Limit,
  allowed: Allowed,
  walk: Walk,
) -> (Walk, Walk) {
  claim if succeeds { left.has_walk(result.0) and right.has_walk(result.1) }

  product_by_sets(left, right, kind, starts, limit, allowed).translate(walk)
}

pub fn walks_behind_undirected_product(
  left: Graph<Int, Int>,
  right: Graph<Int, Int>,
  kind: ProductKind,
  starts: [(Int, Int)],
  limit: Limit,
  allowed: Allowed,
  walk: Walk,
) -> (Walk, Walk) {
  claim if succeeds { left.has_walk(result.0) and right.has_walk(result.1) }

  undirected_product_by_sets(left, right, kind, starts, limit, allowed).translate(walk)
}
