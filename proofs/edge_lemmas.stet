// Lemmas about which moves make a restricted product's edges.

part of graphops

// The move's reverse was found among the moves of the `earlier` pairs, and has the edge.
spec fn is_shared(
  step: Transition,
  earlier: [Pair],
  direction: Direction,
  allows: fn(Transition) -> Bool,
) -> Bool {
  direction is :undirected and earlier.has(step.to) and allows(step.reversed())
}

// Of a pair's moves, those that make edges.
spec fn new_edges(
  steps: [Transition],
  earlier: [Pair],
  direction: Direction,
  allows: fn(Transition) -> Bool,
) -> [Transition] {
  steps.filter(step => allows(step) and not is_shared(step, earlier, direction, allows))
}

// The moves that make edges, from each pair in turn.
spec fn MoveTable.edges(
  self,
  pairs: [Pair],
  direction: Direction,
  allows: fn(Transition) -> Bool,
) -> [Transition] {
  range_list(0, pairs.size)
    .flat_map(node => new_edges(@all(pairs[node]), pairs[..node], direction, allows))
}

// One more pair adds its own edges, and leaves the others alone.
proof fn edges_grow(
  moves: MoveTable,
  pairs: [Pair],
  direction: Direction,
  allows: fn(Transition) -> Bool,
  node: Int,
) {
  require 0 <= node < pairs.size
  claim moves.edges(pairs[..node + 1], direction, allows)
    == moves.edges(pairs[..node], direction, allows)
      + new_edges(moves.all(pairs[node]), pairs[..node], direction, allows)

  (before, after) = (pairs[..node], pairs[..node + 1])
  flat_map_same(
    range_list(0, node),
    at => new_edges(moves.all(before[at]), before[..at], direction, allows),
    range_list(0, node),
    at => new_edges(moves.all(after[at]), after[..at], direction, allows),
  )
}

// No move is there twice, nor beside its reverse if they'd share an edge.
spec fn has_each_once(steps: [Transition], direction: Direction) -> Bool {
  steps.all_distinct(step => step) and every step in steps {
    direction is :directed or step.from == step.to or not steps.has(step.reversed())
  }
}

spec fn MoveTable.is_two_way(self) -> Bool {
  every step: Transition {
    if @all(step.from).has(step) { @all(step.to).has(step.reversed()) }
  }
}

// This is only proved for rules that can't panic, such as those in proved.stet. A script here whose
// rule indexes a list may fail it.
proof fn new_edges_are_listed(
  moves: MoveTable,
  from: Pair,
  earlier: [Pair],
  direction: Direction,
  allows: fn(Transition) -> Bool,
) {
  claim new_edges(moves.all(from), earlier, direction, allows).all_distinct(step => step)
  claim every step: Transition {
    new_edges(moves.all(from), earlier, direction, allows).has(step)
      == (step.from == from
        and moves.all(from).has(step)
        and allows(step)
        and not is_shared(step, earlier, direction, allows))
  }

  moves_differ(moves, from)
}

proof fn edges_are_listed(
  moves: MoveTable,
  pairs: [Pair],
  direction: Direction,
  allows: fn(Transition) -> Bool,
) {
  require pairs.all_distinct(pair => pair)
  decreases pairs.size
  claim has_each_once(moves.edges(pairs, direction, allows), direction)
  claim every step in moves.edges(pairs, direction, allows) {
    pairs.has(step.from) and moves.all(step.from).has(step) and allows(step)
  }

  if pairs.last() is some(from) {
    earlier = pairs[..pairs.size - 1]
    edges_grow(moves, pairs, direction, allows, earlier.size)
    edges_are_listed(moves, earlier, direction, allows)
    new_edges_are_listed(moves, from, earlier, direction, allows)
    prove not earlier.has(from)
    join_once(
      moves.edges(earlier, direction, allows),
      new_edges(moves.all(from), earlier, direction, allows),
      direction,
    )
  }
}

proof fn join_once(first: [Transition], second: [Transition], direction: Direction) {
  require has_each_once(first, direction) and has_each_once(second, direction)
  require every step in second { not has_move(first, direction, step) }
  claim has_each_once(first + second, direction)
}

// Each allowed move from the pairs can be made by one of their edges.
proof fn edges_cover(
  moves: MoveTable,
  pairs: [Pair],
  direction: Direction,
  allows: fn(Transition) -> Bool,
) {
  require direction is :directed or moves.is_two_way()
  claim every step: Transition {
    if pairs.has(step.from) and moves.all(step.from).has(step) and allows(step) {
      has_move(moves.edges(pairs, direction, allows), direction, step)
    }
  } by {
    move_has_edge(moves, pairs, direction, allows, step)
  }
}

proof fn move_has_edge(
  moves: MoveTable,
  pairs: [Pair],
  direction: Direction,
  allows: fn(Transition) -> Bool,
  step: Transition,
) {
  require moves.all(step.from).has(step) and allows(step) and pairs.has(step.from)
  require direction is :directed or moves.all(step.to).has(step.reversed())
  decreases pairs.size
  claim has_move(moves.edges(pairs, direction, allows), direction, step)

  earlier = pairs[..pairs.size - 1]
  edges_grow(moves, pairs, direction, allows, earlier.size)
  if earlier.has(step.from) {
    move_has_edge(moves, earlier, direction, allows, step)
  } else if is_shared(step, earlier, direction, allows) {
    move_has_edge(moves, earlier, direction, allows, step.reversed())
  }
}

proof fn new_edges_are_kept(
  moves: MoveTable,
  pairs: [Pair],
  direction: Direction,
  allows: fn(Transition) -> Bool,
  node: Int,
) {
  require 0 <= node < pairs.size
  decreases pairs.size
  claim every step in moves.all(pairs[node]) {
    if allows(step) and not pairs[..node].has(step.to) {
      moves.edges(pairs, direction, allows).has(step)
    }
  }

  edges_grow(moves, pairs, direction, allows, pairs.size - 1)
  if node < pairs.size - 1 {
    new_edges_are_kept(moves, pairs[..pairs.size - 1], direction, allows, node)
  }
}

proof fn each_needs_an_edge(steps: [Transition], edges: [Transition], direction: Direction) {
  require has_each_once(steps, direction)
    and every step in steps { has_move(edges, direction, step) }
  claim steps.size <= edges.size

  pigeonhole(steps, step => if edges.has(step) { step } else { step.reversed() }, edges)
}
