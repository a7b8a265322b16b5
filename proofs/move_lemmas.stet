// Lemmas about the moves that a MoveTable lists.

part of graphops

proof fn double_move_at(from: Pair, lefts: [Neighbor], rights: [Neighbor], at: Int) {
  require 0 <= at < lefts.size * rights.size
  decreases lefts.size
  claim rights.size > 0 and 0 <= at / rights.size < lefts.size
  claim double_moves(from, lefts, rights)[at]
    == transition(from, lefts[at / rights.size], rights[at % rights.size])

  if at < (lefts.size - 1) * rights.size {
    double_move_at(from, lefts[..lefts.size - 1], rights, at)
  }
}

// Whether a move does what one of a node's exits does.
spec fn takes_exit(exits: [Neighbor], motion: Motion, to: Size) -> Bool {
  motion is :follows(edge) and exits.has(Neighbor { node: to, edge })
}

proof fn double_moves_are_listed(
  from: Pair,
  lefts: [Neighbor],
  rights: [Neighbor],
  step: Transition,
) {
  decreases lefts.size
  claim double_moves(from, lefts, rights).has(step)
    == (step.from == from
      and takes_exit(lefts, step.move.left, step.to.left)
      and takes_exit(rights, step.move.right, step.to.right))

  if lefts.size > 0 {
    double_moves_are_listed(from, lefts[..lefts.size - 1], rights, step)
  }
}

proof fn double_moves_differ(from: Pair, lefts: [Neighbor], rights: [Neighbor]) {
  require is_by_edge(lefts) and is_by_edge(rights)
  decreases lefts.size
  claim double_moves(from, lefts, rights).all_distinct(step => step)

  if lefts.size > 0 {
    earlier = lefts[..lefts.size - 1]
    double_moves_differ(from, earlier, rights)
    prove every step in double_moves(from, earlier, rights) {
      takes_exit(earlier, step.move.left, step.to.left)
    } by {
      double_moves_are_listed(from, earlier, rights, step)
    }
  }
}

proof fn moves_differ(moves: MoveTable, from: Pair) {
  claim moves.all(from).all_distinct(step => step)
  claim every step in moves.all(from) { step.from == from }

  if from.left < moves.left.size and from.right < moves.right.size {
    (lefts, rights) = (moves.left[from.left], moves.right[from.right])
    double_moves_differ(from, lefts, rights)
    prove every step in double_moves(from, lefts, rights) {
      step.from == from and step.move.left is :follows(_) and step.move.right is :follows(_)
    } by {
      double_moves_are_listed(from, lefts, rights, step)
    }
  }
}

proof fn moves_are_listed<A: Owned, E: Owned, B: Owned, F: Owned>(
  moves: MoveTable,
  left: Graph<A, E>,
  right: Graph<B, F>,
  kind: ProductKind,
  step: Transition,
) {
  require moves.is_for(left, right, kind)
  claim moves.all(step.from).has(step) == step.is_in_product(left, right, kind)

  from = step.from
  if from.left < moves.left.size and from.right < moves.right.size {
    (lefts, rights) = (moves.left[from.left], moves.right[from.right])
    double_moves_are_listed(from, lefts, rights, step)
    prove takes_exit(lefts, step.move.left, step.to.left)
      == (step.move.left is :follows(_)
        and left.has_motion(step.move.left, from.left, step.to.left))
    prove takes_exit(rights, step.move.right, step.to.right)
      == (step.move.right is :follows(_)
        and right.has_motion(step.move.right, from.right, step.to.right))
  }
}

// The table has just the moves of the whole product.
spec fn MoveTable.lists_product<A: Owned, E: Owned, B: Owned, F: Owned>(
  self,
  left: Graph<A, E>,
  right: Graph<B, F>,
  kind: ProductKind,
) -> Bool {
  every step: Transition {
    @all(step.from).has(step) == step.is_in_product(left, right, kind)
  }
}

proof fn table_lists_product<A: Owned, E: Owned, B: Owned, F: Owned>(
  moves: MoveTable,
  left: Graph<A, E>,
  right: Graph<B, F>,
  kind: ProductKind,
) {
  require moves.is_for(left, right, kind)
  claim moves.lists_product(left, right, kind)

  prove every step: Transition {
    moves.all(step.from).has(step) == step.is_in_product(left, right, kind)
  } by {
    moves_are_listed(moves, left, right, kind, step)
  }
}
