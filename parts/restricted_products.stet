// The part of a product that some starting pairs can reach, by the pairs and moves that the caller
// allows.

part of graphops

// The rule for pairs forbids the start at this position in the caller's list.
pub data ForbiddenStart { position: Size }

ForbiddenStart is Shown {
  fn text(self) -> Text { "the start at position {@position} is a forbidden pair" }
}

// The exact size of `restricted_product` with the same arguments. There's no formula for it, so
// this searches, and fails just as building would. It keeps the pairs that it finds, but no edges.
pub fn restricted_product_size<A: Owned, E: Owned, B: Owned, F: Owned>(
  left: Graph<A, E>,
  right: Graph<B, F>,
  kind: ProductKind,
  starts: [(Int, Int)],
  limit: Limit,
  allows_pair: fn(Pair) -> Bool = any_pair,
  allows_move: fn(Transition) -> Bool = any_move,
) -> Counts fails NoSuchNode | ForbiddenStart | TooLarge {
  pairs = start_pairs(starts, left.nodes.size, right.nodes.size)
  if pairs.find_where(pair => not allows_pair(pair)) is some(position) {
    fail ForbiddenStart { position }
  }

  moves = MoveTable.of(left, right, kind)
  survey(moves, pairs, step => allows_pair(step.to) and allows_move(step), limit).counts()
}

// The rules that allow everything.
pub fn any_pair(_pair: Pair) -> Bool { true }
pub fn any_move(_step: Transition) -> Bool { true }

fn start_pairs(starts: [(Int, Int)], left_count: Size, right_count: Size) -> List<Pair> {
  var pairs = List<Pair>()
  for (left, right) in starts { pairs.push(real_pair(left, right, left_count, right_count)) }
  pairs
}

// The pairs that a search has found, in order and by their numbers, and how many moves join them.
type Survey { pairs: List<Pair> = [], numbers: Map<Pair, Size> = Map(), edge_count: Int = 0 }

fn Survey.add(edit self, pair: Pair) {
  if @numbers.has(pair) { return }
  @numbers[pair] = @pairs.size
  @pairs.push(pair)
}

fn Survey.counts(self) -> Counts { Counts { nodes: @pairs.size, edges: @edge_count } }

// Searches breadth first, and stops as soon as it's over the limit.
fn survey(moves: MoveTable, starts: [Pair], allows: fn(Transition) -> Bool, limit: Limit) -> Survey
    fails TooLarge {
  var found = Survey {}
  for start in starts {
    found.add(start)
    limit.check(found.counts())
  }

  // The list of pairs is its own queue.
  var node: Size = 0
  while node < found.pairs.size {
    from = found.pairs[node]
    for at in 0..moves.count(from) {
      step = moves.get(from, at)
      if not allows(step) { continue }
      found.add(step.to)
      found.edge_count += 1
      limit.check(found.counts())
    }

    node += 1
  }

  found
}
