// The part of a product that some starting pairs can reach, by the pairs and moves that the caller
// allows.

part of graphops

pub type RestrictedProduct {
  pub readonly graph: Graph<Pair, Move>,
  numbers: Map<Pair, Size>,
  left_count: Size,
  right_count: Size,
}

// The rule for pairs forbids the start at this position in the caller's list.
pub data ForbiddenStart { position: Size }

ForbiddenStart is Shown {
  fn text(self) -> Text { "the start at position {@position} is a forbidden pair" }
}

// The exact size of `restricted_product` with the same arguments. There's no formula for it, so
// this searches, and fails just as building would. It keeps the pairs that it finds, but no edges.
pub fn restricted_product_size<A: Owned, E: Owned, B: Owned, F: Owned>(
  left: Graph<A, E>,
  right: Graph<B, F>,
  kind: ProductKind,
  starts: [(Int, Int)],
  limit: Limit,
  allows_pair: fn(Pair) -> Bool = any_pair,
  allows_move: fn(Transition) -> Bool = any_move,
) -> Counts fails NoSuchNode | ForbiddenStart | TooLarge {
  plan_product(left, right, kind, starts, :directed, limit, allows_pair, allows_move).counts()
}

// Builds the directed graph of the starts, and of the allowed pairs and moves that they reach. The
// starts are numbered first, and the rest in the order that a breadth-first search finds them.
//
// The originals may differ in direction. Each way to follow an edge is a move of its own, and a
// self-loop has just one.
//
// A rule may be asked the same thing again, and has to give the same answer. If it doesn't,
// building panics rather than go over the limit. The search stops once it's over the limit, so a
// refusal only has the counts so far.
pub fn restricted_product<A: Owned, E: Owned, B: Owned, F: Owned>(
  left: Graph<A, E>,
  right: Graph<B, F>,
  kind: ProductKind,
  starts: [(Int, Int)],
  limit: Limit,
  allows_pair: fn(Pair) -> Bool = any_pair,
  allows_move: fn(Transition) -> Bool = any_move,
) -> RestrictedProduct fails NoSuchNode | ForbiddenStart | TooLarge {
  claim if succeeds {
    result.graph.direction is :directed and is_part_of_product(result.graph, left, right)
  }

  claim if succeeds {
    has_all_reached(result.graph, left, right, kind, starts, allows_pair, allows_move)
      and has_only_reached(result.graph, left, right, kind, starts, allows_pair, allows_move)
  }

  claim if succeeds { result.graph.is_within(limit) }
  claim if succeeds {
    result.graph.counts()
      == restricted_product_size(left, right, kind, starts, limit, allows_pair, allows_move)
  }

  claim if restricted_product_size(
    left, right, kind, starts, limit, allows_pair, allows_move,
  ) returns _ {
    succeeds
  }

  // Any directed graph with all that's reached is at least as large as a refusal says.
  claim if fails TooLarge(refusal) {
    refusal.limit == limit and not limit.allows(refusal.needed) and every whole: Graph<Pair, Move> {
      if whole.direction is :directed
          and has_all_reached(whole, left, right, kind, starts, allows_pair, allows_move) {
        refusal.needed.nodes <= whole.nodes.size and refusal.needed.edges <= whole.edges.size
      }
    }
  }

  claim (fails NoSuchNode) == any (a, b) in starts { not left.has_node(a) or not right.has_node(b) }
  claim (fails ForbiddenStart)
    == (not (fails NoSuchNode)
      and any (a, b) in starts { not allows_pair(Pair { left: a, right: b }) })
  claim if fails { Survey.build never called }

  plan = plan_product(left, right, kind, starts, :directed, limit, allows_pair, allows_move)
  plan.build(limit, allows_pair, allows_move)
}

// The node for a node of each original, or none if that pair wasn't reached.
pub fn RestrictedProduct.node_of(self, left: Int, right: Int) -> Size? fails NoSuchNode {
  @numbers.get(real_pair(left, right, @left_count, @right_count))
}

// Splits a walk into its walks in the left and the right original, as a whole product does.
pub fn RestrictedProduct.translate(self, walk: Walk) -> (Walk, Walk) fails NotAWalk {
  claim succeeds == @graph.has_walk(walk)
  claim if succeeds {
    every a: Original, b: Original {
      if is_part_of_product(@graph, a, b) {
        a.has_walk(result.0)
          and b.has_walk(result.1)
          and has_same_ends(@graph, walk, result.0, result.1)
      }
    }
  }

  claim if succeeds { has_same_edges(@graph, walk, result.0, result.1) }

  split_walk(@graph, walk)
}

// The graph has the starts, and each allowed move from a pair that it has.
pub spec fn has_all_reached<A: Owned, E: Owned, B: Owned, F: Owned>(
  graph: Graph<Pair, Move>,
  left: Graph<A, E>,
  right: Graph<B, F>,
  kind: ProductKind,
  starts: [(Int, Int)],
  allows_pair: fn(Pair) -> Bool,
  allows_move: fn(Transition) -> Bool,
) -> Bool {
  (every (a, b) in starts {
    any pair in graph.nodes { pair.left == a and pair.right == b }
  })
    and every step: Transition {
      if graph.nodes.has(step.from)
          and step.is_in_product(left, right, kind)
          and allows_pair(step.to)
          and allows_move(step) {
        has_move(transitions(graph), graph.direction, step)
      }
    }
}

// Each pair and move is there once, and is allowed. Each pair is a start, or has a move into it
// from an earlier pair.
pub spec fn has_only_reached<A: Owned, E: Owned, B: Owned, F: Owned>(
  graph: Graph<Pair, Move>,
  left: Graph<A, E>,
  right: Graph<B, F>,
  kind: ProductKind,
  starts: [(Int, Int)],
  allows_pair: fn(Pair) -> Bool,
  allows_move: fn(Transition) -> Bool,
) -> Bool {
  graph.nodes.all_distinct(pair => pair)
    and transitions(graph).all_distinct(step => step)
    and (every step in transitions(graph) {
      step.is_in_product(left, right, kind) and allows_move(step)
    })
    and every node, pair in graph.nodes {
      allows_pair(pair)
        and (starts.has((pair.left, pair.right))
          or any edge in graph.edges { edge.from < node and edge.to == node })
    }
}

// Whether one of these edges can be followed to make the move.
pub spec fn has_move(edges: [Transition], direction: Direction, step: Transition) -> Bool {
  edges.has(step) or (direction is :undirected and edges.has(step.reversed()))
}

pub spec fn transitions(graph: Graph<Pair, Move>) -> [Transition] {
  graph.edges.map(edge => Transition {
    from: graph.nodes[edge.from],
    move: edge.data,
    to: graph.nodes[edge.to],
  })
}

// The rules that allow everything.
pub fn any_pair(_pair: Pair) -> Bool { true }
pub fn any_move(_step: Transition) -> Bool { true }
