// Restricted products in which a move and its reverse share one undirected edge.

part of graphops

// An undirected result needs both originals to be undirected.
pub data DirectedOriginal {}

DirectedOriginal is Shown {
  fn text(self) -> Text { "an original is directed, so the result can't be undirected" }
}

// The starts reach this move, and the rules allow it but not its reverse. An undirected edge would
// let a walk make the forbidden reverse, and with no edge the allowed move would be lost.
pub data OneWayMove { step: Transition }

OneWayMove is Shown {
  fn text(self) -> Text {
    Transition { from, to, .. } = @step
    "a move from ({from.left}, {from.right}) to ({to.left}, {to.right}) is allowed one way only, "
      + "so the result can't be undirected"
  }
}

// The exact size of `undirected_restricted_product` with the same arguments. This searches, and
// fails just as building would. It keeps the pairs that it finds, but no edges.
pub fn undirected_restricted_product_size<A: Owned, E: Owned, B: Owned, F: Owned>(
  left: Graph<A, E>,
  right: Graph<B, F>,
  kind: ProductKind,
  starts: [(Int, Int)],
  limit: Limit,
  allows_pair: fn(Pair) -> Bool = any_pair,
  allows_move: fn(Transition) -> Bool = any_move,
) -> Counts fails DirectedOriginal | NoSuchNode | ForbiddenStart | TooLarge | OneWayMove {
  if left.direction is :directed or right.direction is :directed { fail DirectedOriginal {} }
  pairs = start_pairs(starts, left.nodes.size, right.nodes.size, allows_pair)
  moves = MoveTable.of(left, right, kind)
  survey_both_ways(moves, pairs, limit, allows_pair, allows_move).counts()
}

// Builds `restricted_product` as an undirected graph, with the same nodes in the same order. Each
// move makes an edge with its ends and its origin, unless its reverse has already made one.
//
// Both originals have to be undirected, and the rules have to allow the reverse of each move that's
// reached. That's checked last, after the starts and the size.
pub fn undirected_restricted_product<A: Owned, E: Owned, B: Owned, F: Owned>(
  left: Graph<A, E>,
  right: Graph<B, F>,
  kind: ProductKind,
  starts: [(Int, Int)],
  limit: Limit,
  allows_pair: fn(Pair) -> Bool = any_pair,
  allows_move: fn(Transition) -> Bool = any_move,
) -> RestrictedProduct
    fails DirectedOriginal | NoSuchNode | ForbiddenStart | TooLarge | OneWayMove {
  claim if succeeds {
    result.graph.direction is :undirected and is_part_of_product(result.graph, left, right)
  }

  claim if succeeds {
    has_all_reached(result.graph, left, right, kind, starts, allows_pair, allows_move)
      and has_only_reached(result.graph, left, right, kind, starts, allows_pair, allows_move)
  }

  // Following an edge backward makes a move that's allowed, and that has no other edge.
  claim if succeeds {
    every step in transitions(result.graph) {
      allows_move(step.reversed())
        and (step.from == step.to or not transitions(result.graph).has(step.reversed()))
    }
  }

  claim if succeeds { result.graph.is_within(limit) }
  claim if succeeds {
    result.graph.counts() == undirected_restricted_product_size(
      left, right, kind, starts, limit, allows_pair, allows_move,
    )
  }

  claim if undirected_restricted_product_size(
    left, right, kind, starts, limit, allows_pair, allows_move,
  ) returns _ {
    succeeds
  }

  // Any undirected graph with all that's reached is at least as large as a refusal says.
  claim if fails TooLarge(refusal) {
    refusal.limit == limit and not limit.allows(refusal.needed) and every whole: Graph<Pair, Move> {
      if whole.direction is :undirected
          and has_all_reached(whole, left, right, kind, starts, allows_pair, allows_move) {
        refusal.needed.nodes <= whole.nodes.size and refusal.needed.edges <= whole.edges.size
      }
    }
  }

  // The move really is allowed one way only, and any graph with all that's reached has its pair.
  claim if fails OneWayMove(refusal) {
    refusal.step.is_in_product(left, right, kind)
      and allows_pair(refusal.step.to)
      and allows_move(refusal.step)
      and not allows_move(refusal.step.reversed())
      and every whole: Graph<Pair, Move> {
        if has_all_reached(whole, left, right, kind, starts, allows_pair, allows_move) {
          whole.nodes.has(refusal.step.from)
        }
      }
  }

  claim (fails DirectedOriginal) == (left.direction is :directed or right.direction is :directed)
  claim (fails NoSuchNode)
    == (not (fails DirectedOriginal)
      and any (a, b) in starts { not left.has_node(a) or not right.has_node(b) })
  claim (fails ForbiddenStart)
    == (not (fails DirectedOriginal)
      and not (fails NoSuchNode)
      and any (a, b) in starts { not allows_pair(Pair { left: a, right: b }) })
  claim if fails { Survey.build never called }

  if left.direction is :directed or right.direction is :directed { fail DirectedOriginal {} }
  pairs = start_pairs(starts, left.nodes.size, right.nodes.size, allows_pair)
  moves = MoveTable.of(left, right, kind)
  prove every step: Transition {
    moves.all(step.from).has(step) == step.is_in_product(left, right, kind)
  } by {
    moves_are_listed(moves, left, right, kind, step)
  }

  // This makes the proofs about a refusal quick.
  prove every whole: Graph<Pair, Move> {
    if has_all_reached(whole, left, right, kind, starts, allows_pair, allows_move) {
      moves.stays_in(whole, pairs, step => allows_pair(step.to) and allows_move(step))
    }
  }

  proof moves_go_both_ways(moves, left, right, kind)
  found = survey_both_ways(moves, pairs, limit, allows_pair, allows_move)
  graph = found.build(moves, limit, step => allows_pair(step.to) and allows_move(step))

  // This is quicker to prove before the lemmas add their facts.
  prove transitions(graph)
    == moves.edges(graph.nodes, graph.direction, step => allows_pair(step.to) and allows_move(step))
  proof edges_are_listed(
    moves,
    found.pairs,
    :undirected,
    step => allows_pair(step.to) and allows_move(step),
  )
  proof edges_cover(
    moves,
    found.pairs,
    :undirected,
    step => allows_pair(step.to) and allows_move(step),
  )
  proof edges_reach(moves, graph, pairs, step => allows_pair(step.to) and allows_move(step))
  prove every step in transitions(graph) {
    step.is_in_product(left, right, kind) and allows_pair(step.to) and allows_move(step)
  }

  proof steps_are_real(graph, left, right, kind)
  RestrictedProduct {
    graph,
    numbers: found.numbers,
    left_count: left.nodes.size,
    right_count: right.nodes.size,
  }
}

// The two products may have different limits, since the directed one has more edges.
pub proof fn direction_keeps_nodes(
  left: Original,
  right: Original,
  kind: ProductKind,
  starts: [(Int, Int)],
  limits: (Limit, Limit),
  allows_pair: fn(Pair) -> Bool,
  allows_move: fn(Transition) -> Bool,
) {
  claim if restricted_product(
    left, right, kind, starts, limits.0, allows_pair, allows_move,
  ) returns directed {
    if undirected_restricted_product(
      left, right, kind, starts, limits.1, allows_pair, allows_move,
    ) returns undirected {
      undirected.graph.nodes == directed.graph.nodes
    }
  }
}

// A prediction and a building both search by this, so they find the same and are refused alike.
fn survey_both_ways(
  moves: MoveTable,
  starts: [Pair],
  limit: Limit,
  allows_pair: fn(Pair) -> Bool,
  allows_move: fn(Transition) -> Bool,
) -> Survey fails TooLarge | OneWayMove {
  claim if fails OneWayMove(refusal) {
    moves.all(refusal.step.from).has(refusal.step)
      and allows_pair(refusal.step.to)
      and allows_move(refusal.step)
      and if starts.all(start => allows_pair(start)) { not allows_move(refusal.step.reversed()) }
  }

  claim if fails OneWayMove(refusal) {
    every whole: Graph<Pair, Move> {
      if moves.stays_in(whole, starts, step => allows_pair(step.to) and allows_move(step)) {
        whole.nodes.has(refusal.step.from)
      }
    }
  }

  found = survey_by_rules(moves, starts, :undirected, limit, allows_pair, allows_move)
  proof all_pairs_are_needed(
    moves,
    found.pairs,
    starts,
    step => allows_pair(step.to) and allows_move(step),
  )
  prove every pair in found.pairs { starts.has(pair) or allows_pair(pair) }
  check_reverses(moves, found.pairs, step => allows_pair(step.to) and allows_move(step))
  found
}

// Fails for the first allowed move from these pairs whose reverse is forbidden.
fn check_reverses(moves: MoveTable, pairs: [Pair], allows: fn(Transition) -> Bool)
    fails OneWayMove {
  claim if succeeds {
    every from in pairs {
      every step in moves.all(from) {
        if allows(step) { allows(step.reversed()) }
      }
    }
  }

  claim if fails OneWayMove(refusal) {
    pairs.has(refusal.step.from)
      and moves.all(refusal.step.from).has(refusal.step)
      and allows(refusal.step)
      and not allows(refusal.step.reversed())
  }

  for from in pairs {
    proof moves_differ(moves, from)
    for at in 0..moves.count(from) {
      step = moves.get(from, at)
      if allows(step) and not allows(step.reversed()) { fail OneWayMove { step } }
    }
  }
}
