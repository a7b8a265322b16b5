// Restricted products in which a move and its reverse share one undirected edge.
//
// The claims here repeat some of `restricted_product`'s, so that each states all that it promises.

part of graphops

// An undirected result needs both originals to be undirected.
pub data DirectedOriginal {}

DirectedOriginal is Shown {
  fn text(self) -> Text { "an original is directed, so the result can't be undirected" }
}

// The starts reach this move, and the rules allow it but not its reverse. An undirected edge would
// let a walk make the forbidden reverse, and with no edge the allowed move would be lost.
pub data OneWayMove { step: Transition }

OneWayMove is Shown {
  fn text(self) -> Text {
    Transition { from, to, .. } = @step
    "a move from ({from.left}, {from.right}) to ({to.left}, {to.right}) is allowed one way only, "
      + "so the result can't be undirected"
  }
}

// The exact size of `undirected_restricted_product` with the same arguments. This searches, and
// fails just as building would. It keeps the pairs that it finds, but no edges.
pub fn undirected_restricted_product_size<A: Owned, E: Owned, B: Owned, F: Owned>(
  left: Graph<A, E>,
  right: Graph<B, F>,
  kind: ProductKind,
  starts: [(Int, Int)],
  limit: Limit,
  allows_pair: fn(Pair) -> Bool = any_pair,
  allows_move: fn(Transition) -> Bool = any_move,
) -> Counts fails DirectedOriginal | NoSuchNode | ForbiddenStart | TooLarge | OneWayMove {
  check_undirected(left.direction, right.direction)
  plan = plan_product(left, right, kind, starts, :undirected, limit, allows_pair, allows_move)
  plan.check_reverses(allows_pair, allows_move)
  plan.counts()
}

// Builds `restricted_product` as an undirected graph, with the same nodes in the same order. Each
// move makes an edge with its ends and its origin, unless its reverse has already made one.
//
// Both originals have to be undirected, and the rules have to allow the reverse of each move that's
// reached. That's checked last, after the starts and the size.
pub fn undirected_restricted_product<A: Owned, E: Owned, B: Owned, F: Owned>(
  left: Graph<A, E>,
  right: Graph<B, F>,
  kind: ProductKind,
  starts: [(Int, Int)],
  limit: Limit,
  allows_pair: fn(Pair) -> Bool = any_pair,
  allows_move: fn(Transition) -> Bool = any_move,
) -> RestrictedProduct
    fails DirectedOriginal | NoSuchNode | ForbiddenStart | TooLarge | OneWayMove {
  claim if succeeds {
    result.graph.direction is :undirected and is_part_of_product(result.graph, left, right)
  }

  claim if succeeds {
    has_all_reached(result.graph, left, right, kind, starts, allows_pair, allows_move)
      and has_only_reached(result.graph, left, right, kind, starts, allows_pair, allows_move)
  }

  // Following an edge backward makes a move that's allowed, and that has no other edge.
  claim if succeeds {
    every step in transitions(result.graph) {
      allows_move(step.reversed())
        and (step.from == step.to or not transitions(result.graph).has(step.reversed()))
    }
  }

  claim if succeeds { result.graph.is_within(limit) }
  claim if succeeds {
    result.graph.counts() == undirected_restricted_product_size(
      left, right, kind, starts, limit, allows_pair, allows_move,
    )
  }

  claim if undirected_restricted_product_size(
    left, right, kind, starts, limit, allows_pair, allows_move,
  ) returns _ {
    succeeds
  }

  // Any undirected graph with all that's reached is at least as large as a refusal says.
  claim if fails TooLarge(refusal) {
    refusal.limit == limit and not limit.allows(refusal.needed) and every whole: Graph<Pair, Move> {
      if whole.direction is :undirected
          and has_all_reached(whole, left, right, kind, starts, allows_pair, allows_move) {
        refusal.needed.nodes <= whole.nodes.size and refusal.needed.edges <= whole.edges.size
      }
    }
  }

  // The move really is allowed one way only, and any graph with all that's reached has its pair.
  claim if fails OneWayMove(refusal) {
    refusal.step.is_in_product(left, right, kind)
      and allows_pair(refusal.step.to)
      and allows_move(refusal.step)
      and not allows_move(refusal.step.reversed())
      and every whole: Graph<Pair, Move> {
        if has_all_reached(whole, left, right, kind, starts, allows_pair, allows_move) {
          whole.nodes.has(refusal.step.from)
        }
      }
  }

  claim (fails DirectedOriginal) == (left.direction is :directed or right.direction is :directed)
  claim (fails NoSuchNode)
    == (not (fails DirectedOriginal)
      and any (a, b) in starts { not left.has_node(a) or not right.has_node(b) })
  claim (fails ForbiddenStart)
    == (not (fails DirectedOriginal)
      and not (fails NoSuchNode)
      and any (a, b) in starts { not allows_pair(Pair { left: a, right: b }) })
  claim if fails { Survey.build never called }

  check_undirected(left.direction, right.direction)
  plan = plan_product(left, right, kind, starts, :undirected, limit, allows_pair, allows_move)
  plan.check_reverses(allows_pair, allows_move)
  plan.build(limit, allows_pair, allows_move)
}

// The two products may have different limits, since the directed one has more edges.
pub proof fn direction_keeps_nodes(
  left: Original,
  right: Original,
  kind: ProductKind,
  starts: [(Int, Int)],
  limits: (Limit, Limit),
  allows_pair: fn(Pair) -> Bool,
  allows_move: fn(Transition) -> Bool,
) {
  claim if restricted_product(
    left, right, kind, starts, limits.0, allows_pair, allows_move,
  ) returns directed {
    if undirected_restricted_product(
      left, right, kind, starts, limits.1, allows_pair, allows_move,
    ) returns undirected {
      undirected.graph.nodes == directed.graph.nodes
    }
  }
}

fn check_undirected(left: Direction, right: Direction) fails DirectedOriginal {
  if left is :directed or right is :directed { fail DirectedOriginal {} }
}

// Fails for the first allowed move from a reached pair whose reverse is forbidden.
fn ProductPlan.check_reverses(
  self,
  allows_pair: fn(Pair) -> Bool,
  allows_move: fn(Transition) -> Bool,
) fails OneWayMove {
  claim if succeeds {
    every from in @found.pairs {
      every step in @moves.all(from) {
        if step.is_allowed(allows_pair, allows_move) {
          step.reversed().is_allowed(allows_pair, allows_move)
        }
      }
    }
  }

  claim if fails OneWayMove(refusal) {
    @found.pairs.has(refusal.step.from)
      and @moves.all(refusal.step.from).has(refusal.step)
      and refusal.step.is_allowed(allows_pair, allows_move)
      and not refusal.step.reversed().is_allowed(allows_pair, allows_move)
  }

  for from in @found.pairs {
    proof moves_differ(@moves, from)
    for at in 0..@moves.count(from) {
      step = @moves.get(from, at)
      if not step.is_allowed(allows_pair, allows_move) { continue }
      if not step.reversed().is_allowed(allows_pair, allows_move) { fail OneWayMove { step } }
    }
  }
}
