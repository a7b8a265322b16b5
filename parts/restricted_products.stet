// The part of a product that some starting pairs can reach, by the pairs and moves that the caller
// allows.

part of graphops

pub type RestrictedProduct {
  pub readonly graph: Graph<Pair, Move>,
  numbers: Map<Pair, Size>,
  left_count: Size,
  right_count: Size,
}

// The rule for pairs forbids the start at this position in the caller's list.
pub data ForbiddenStart { position: Size }

ForbiddenStart is Shown {
  fn text(self) -> Text { "the start at position {@position} is a forbidden pair" }
}

// The exact size of `restricted_product` with the same arguments. There's no formula for it, so
// this searches, and fails just as building would. It keeps the pairs that it finds, but no edges.
pub fn restricted_product_size<A: Owned, E: Owned, B: Owned, F: Owned>(
  left: Graph<A, E>,
  right: Graph<B, F>,
  kind: ProductKind,
  starts: [(Int, Int)],
  limit: Limit,
  allows_pair: fn(Pair) -> Bool = any_pair,
  allows_move: fn(Transition) -> Bool = any_move,
) -> Counts fails NoSuchNode | ForbiddenStart | TooLarge {
  pairs = start_pairs(starts, left.nodes.size, right.nodes.size, allows_pair)
  moves = MoveTable.of(left, right, kind)
  survey(moves, pairs, step => allows_pair(step.to) and allows_move(step), limit).counts()
}

// Builds the directed graph of the starts, and of the allowed pairs and moves that they reach. The
// starts are numbered first, and the rest in the order that a breadth-first search finds them.
//
// The originals may differ in direction. Each way to follow an edge is a move of its own, and a
// self-loop has just one.
//
// A rule may be asked the same thing again, and has to give the same answer. The search stops once
// it's over the limit, so a refusal only has the counts so far.
pub fn restricted_product<A: Owned, E: Owned, B: Owned, F: Owned>(
  left: Graph<A, E>,
  right: Graph<B, F>,
  kind: ProductKind,
  starts: [(Int, Int)],
  limit: Limit,
  allows_pair: fn(Pair) -> Bool = any_pair,
  allows_move: fn(Transition) -> Bool = any_move,
) -> RestrictedProduct fails NoSuchNode | ForbiddenStart | TooLarge {
  pairs = start_pairs(starts, left.nodes.size, right.nodes.size, allows_pair)
  moves = MoveTable.of(left, right, kind)
  found = survey(moves, pairs, step => allows_pair(step.to) and allows_move(step), limit)
  graph = found.build(moves, step => allows_pair(step.to) and allows_move(step))
  RestrictedProduct {
    graph,
    numbers: found.numbers,
    left_count: left.nodes.size,
    right_count: right.nodes.size,
  }
}

// The node for a node of each original, or none if that pair wasn't reached.
pub fn RestrictedProduct.node_of(self, left: Int, right: Int) -> Size? fails NoSuchNode {
  @numbers.get(real_pair(left, right, @left_count, @right_count))
}

// Splits a walk into its walks in the left and the right original, as a whole product does.
pub fn RestrictedProduct.translate(self, walk: Walk) -> (Walk, Walk) fails NotAWalk {
  claim succeeds == @graph.has_walk(walk)
  claim if succeeds {
    every a: Original, b: Original {
      if is_part_of_product(@graph, a, b) {
        a.has_walk(result.0)
          and b.has_walk(result.1)
          and has_same_ends(@graph, walk, result.0, result.1)
      }
    }
  }

  claim if succeeds { has_same_edges(@graph, walk, result.0, result.1) }

  split_walk(@graph, walk)
}

// The rules that allow everything.
pub fn any_pair(_pair: Pair) -> Bool { true }
pub fn any_move(_step: Transition) -> Bool { true }

// The rule isn't asked until every start is known to be real.
fn start_pairs(
  starts: [(Int, Int)],
  left_count: Size,
  right_count: Size,
  allows_pair: fn(Pair) -> Bool,
) -> List<Pair> fails NoSuchNode | ForbiddenStart {
  var pairs = List<Pair>()
  for (left, right) in starts { pairs.push(real_pair(left, right, left_count, right_count)) }
  for position, pair in pairs {
    if not allows_pair(pair) { fail ForbiddenStart { position } }
  }

  pairs
}

// The pairs that a search has found, in order and by their numbers, and how many moves join them.
type Survey { pairs: List<Pair> = [], numbers: Map<Pair, Size> = Map(), edge_count: Int = 0 }

fn Survey.add(edit self, pair: Pair) {
  if @numbers.has(pair) { return }
  @numbers[pair] = @pairs.size
  @pairs.push(pair)
}

fn Survey.counts(self) -> Counts { Counts { nodes: @pairs.size, edges: @edge_count } }

// Searches breadth first, and stops as soon as it's over the limit.
fn survey(moves: MoveTable, starts: [Pair], allows: fn(Transition) -> Bool, limit: Limit) -> Survey
    fails TooLarge {
  var found = Survey {}
  for start in starts {
    found.add(start)
    limit.check(found.counts())
  }

  // The list of pairs is its own queue.
  var node: Size = 0
  while node < found.pairs.size {
    from = found.pairs[node]
    for at in 0..moves.count(from) {
      step = moves.get(from, at)
      if not allows(step) { continue }
      found.add(step.to)
      found.edge_count += 1
      limit.check(found.counts())
    }

    node += 1
  }

  found
}

// Tries the same moves again, and this time keeps them.
fn Survey.build(self, moves: MoveTable, allows: fn(Transition) -> Bool) -> Graph<Pair, Move> {
  var graph = Graph<Pair, Move>.new(:directed, @pairs)
  for node, from in @pairs {
    for at in 0..moves.count(from) {
      step = moves.get(from, at)
      if not allows(step) { continue }
      to = @numbers.get(step.to) else panic("a rule has changed its answer")
      graph.join(node, to, step.move)
    }
  }

  graph
}
