// Lemmas about the order of a restricted product's pairs, which doesn't depend on its direction.

part of graphops

spec fn without_repeats(pairs: [Pair]) -> [Pair] {
  pair = pairs.last() else return []
  before = without_repeats(pairs[..pairs.size - 1])
  if before.has(pair) { before } else { before + [pair] }
}

// Adds each new pair that an allowed move leads to.
spec fn with_ends(pairs: [Pair], steps: [Transition], allows: fn(Transition) -> Bool) -> [Pair] {
  step = steps.last() else return pairs
  before = with_ends(pairs, steps[..steps.size - 1], allows)
  if allows(step) and not before.has(step.to) { before + [step.to] } else { before }
}

// The pairs that have been found once these have tried their moves.
spec fn MoveTable.found_by(
  self,
  tried: [Pair],
  starts: [Pair],
  allows: fn(Transition) -> Bool,
) -> [Pair] {
  from = tried.last() else return without_repeats(starts)
  with_ends(@found_by(tried[..tried.size - 1], starts, allows), @all(from), allows)
}

// Each pair is the next of those that were found before its turn.
spec fn MoveTable.is_in_turn(
  self,
  tried: [Pair],
  starts: [Pair],
  allows: fn(Transition) -> Bool,
) -> Bool {
  from = tried.last() else return true
  earlier = tried[..tried.size - 1]
  @is_in_turn(earlier, starts, allows)
    and @found_by(earlier, starts, allows).get(earlier.size) == from
}

// A breadth-first search finds just these pairs, in this order.
spec fn MoveTable.is_search(
  self,
  pairs: [Pair],
  starts: [Pair],
  allows: fn(Transition) -> Bool,
) -> Bool {
  @is_in_turn(pairs, starts, allows) and @found_by(pairs, starts, allows) == pairs
}

proof fn turns_agree(
  moves: MoveTable,
  short: [Pair],
  long: [Pair],
  starts: [Pair],
  allows: fn(Transition) -> Bool,
) {
  require moves.is_in_turn(short, starts, allows) and moves.is_in_turn(long, starts, allows)
  require short.size <= long.size
  decreases long.size
  claim short == long[..short.size]
  claim short.size == long.size or moves.found_by(short, starts, allows).size > short.size

  if short.size < long.size {
    turns_agree(moves, short, long[..long.size - 1], starts, allows)
  } else if short.size > 0 {
    turns_agree(moves, short[..short.size - 1], long[..long.size - 1], starts, allows)
  }
}

proof fn searches_agree(
  moves: MoveTable,
  a: [Pair],
  b: [Pair],
  starts: [Pair],
  allows: fn(Transition) -> Bool,
) {
  about moves.is_search(a, starts, allows), moves.is_search(b, starts, allows)
  claim if moves.is_search(a, starts, allows) and moves.is_search(b, starts, allows) { a == b }

  if moves.is_search(a, starts, allows) and moves.is_search(b, starts, allows) {
    // The shorter search is the start of the longer, and has found nothing more to try.
    if a.size <= b.size {
      turns_agree(moves, a, b, starts, allows)
    } else {
      turns_agree(moves, b, a, starts, allows)
    }
  }
}
