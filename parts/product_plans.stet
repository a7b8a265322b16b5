// What the directed and the undirected restricted product share. A plan checks the caller's starts
// and surveys what they reach, which gives the result's size before it's built.

part of graphops

data ProductPlan { moves: MoveTable, found: Survey }

// The caller's two rules as one. The rule for moves only hears of moves to allowed pairs.
fn Transition.is_allowed(
  self,
  allows_pair: fn(Pair) -> Bool,
  allows_move: fn(Transition) -> Bool,
) -> Bool {
  allows_pair(@to) and allows_move(self)
}

// Predicting and building both start here, so they find the same and are refused alike.
fn plan_product<A: Owned, E: Owned, B: Owned, F: Owned>(
  left: Graph<A, E>,
  right: Graph<B, F>,
  kind: ProductKind,
  starts: [(Int, Int)],
  direction: Direction,
  limit: Limit,
  allows_pair: fn(Pair) -> Bool,
  allows_move: fn(Transition) -> Bool,
) -> ProductPlan fails NoSuchNode | ForbiddenStart | TooLarge {
  proved require direction is :directed
    or (left.direction is :undirected and right.direction is :undirected)
  claim if succeeds { result.moves.lists_product(left, right, kind) }
  claim if succeeds {
    result.found.edge_count == result.edges(allows_pair, allows_move).size
  }

  claim if succeeds { result.builds_part_of(left, right) }
  claim if succeeds {
    result.builds_reached(left, right, kind, starts, allows_pair, allows_move)
  }

  // It finds nothing that a graph with all that's reached could do without.
  claim if succeeds {
    every whole: Graph<Pair, Move> {
      if has_all_reached(whole, left, right, kind, starts, allows_pair, allows_move) {
        every pair in result.found.pairs { whole.nodes.has(pair) }
      }
    }
  }

  claim if fails TooLarge(refusal) {
    every whole: Graph<Pair, Move> {
      if whole.direction == direction
          and has_all_reached(whole, left, right, kind, starts, allows_pair, allows_move) {
        refusal.needed.nodes <= whole.nodes.size and refusal.needed.edges <= whole.edges.size
      }
    }
  }

  pairs = start_pairs(starts, left.nodes.size, right.nodes.size, allows_pair)
  moves = MoveTable.of(left, right, kind)
  proof table_lists_product(moves, left, right, kind)
  proof reached_stays_in(moves, pairs, left, right, kind, starts, allows_pair, allows_move)
  found = survey(moves, pairs, step => step.is_allowed(allows_pair, allows_move), direction, limit)
  plan = ProductPlan { moves, found }
  proof plan_is_real(plan, left, right, kind)
  proof plan_is_reached(plan, pairs, left, right, kind, starts, allows_pair, allows_move)
  plan
}

// The rule isn't asked until every start is known to be real.
fn start_pairs(
  starts: [(Int, Int)],
  left_count: Size,
  right_count: Size,
  allows_pair: fn(Pair) -> Bool,
) -> List<Pair> fails NoSuchNode | ForbiddenStart {
  claim (fails NoSuchNode)
    == any (a, b) in starts { not (0 <= a < left_count and 0 <= b < right_count) }
  claim (fails ForbiddenStart)
    == (not (fails NoSuchNode)
      and any (a, b) in starts { not allows_pair(Pair { left: a, right: b }) })
  claim if succeeds {
    result.size == starts.size
      and every at, pair in result { starts[at] == (pair.left, pair.right) and allows_pair(pair) }
  }

  var pairs = List<Pair>()
  for (left, right) in starts { pairs.push(real_pair(left, right, left_count, right_count)) }
  for position, pair in pairs {
    if not allows_pair(pair) { fail ForbiddenStart { position } }
  }

  pairs
}

fn ProductPlan.counts(self) -> Counts { @found.counts() }

fn ProductPlan.build(
  take self,
  limit: Limit,
  allows_pair: fn(Pair) -> Bool,
  allows_move: fn(Transition) -> Bool,
) -> RestrictedProduct {
  claim @has_parts_of(result.graph)
  claim transitions(result.graph) == @edges(allows_pair, allows_move)

  graph = @found.build(@moves, limit, step => step.is_allowed(allows_pair, allows_move))
  RestrictedProduct {
    graph,
    numbers: @found.numbers,
    left_count: @moves.left.size,
    right_count: @moves.right.size,
  }
}

// The graph has the plan's direction and pairs, and each edge is one of its pair's moves.
spec fn ProductPlan.has_parts_of(self, graph: Graph<Pair, Move>) -> Bool {
  graph.direction == @found.direction
    and graph.nodes == @found.pairs
    and (every pair in graph.nodes {
      pair.left < @moves.left.size and pair.right < @moves.right.size
    })
    and every step in transitions(graph) { @moves.all(step.from).has(step) }
}

// The moves that make the result's edges, in order.
spec fn ProductPlan.edges(
  self,
  allows_pair: fn(Pair) -> Bool,
  allows_move: fn(Transition) -> Bool,
) -> [Transition] {
  @moves.edges(@found.pairs, @found.direction, step => step.is_allowed(allows_pair, allows_move))
}

// What's built from the plan has only real pairs and moves, whatever the rules answer.
spec fn ProductPlan.builds_part_of<A: Owned, E: Owned, B: Owned, F: Owned>(
  self,
  left: Graph<A, E>,
  right: Graph<B, F>,
) -> Bool {
  every graph: Graph<Pair, Move> {
    if @has_parts_of(graph) { is_part_of_product(graph, left, right) }
  }
}

// If the rules keep their answers, what's built from the plan is just what the starts reach.
spec fn ProductPlan.builds_reached<A: Owned, E: Owned, B: Owned, F: Owned>(
  self,
  left: Graph<A, E>,
  right: Graph<B, F>,
  kind: ProductKind,
  starts: [(Int, Int)],
  allows_pair: fn(Pair) -> Bool,
  allows_move: fn(Transition) -> Bool,
) -> Bool {
  opaque

  (every pair in @found.pairs { allows_pair(pair) }) and every graph: Graph<Pair, Move> {
    if @has_parts_of(graph) and transitions(graph) == @edges(allows_pair, allows_move) {
      has_all_reached(graph, left, right, kind, starts, allows_pair, allows_move)
        and has_only_reached(graph, left, right, kind, starts, allows_pair, allows_move)
        and has_each_once(transitions(graph), graph.direction)
    }
  }
}
