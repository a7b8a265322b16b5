// The moves that a product's pair can make, which are worked out one at a time. A single pair can
// have too many to list.

part of graphops

// A move, with the pairs before and after it.
pub data Transition { from: Pair, move: Move, to: Pair }

type MoveTable { kind: ProductKind, left: List<List<Neighbor>>, right: List<List<Neighbor>> }

fn MoveTable.of<A: Owned, E: Owned, B: Owned, F: Owned>(
  left: Graph<A, E>,
  right: Graph<B, F>,
  kind: ProductKind,
) -> MoveTable {
  MoveTable { kind, left: left.exits(), right: right.exits() }
}

fn MoveTable.count(self, from: Pair) -> Int {
  (lefts, rights) = (@left[from.left].size, @right[from.right].size)
  (if @kind.moves_one { lefts + rights } else { 0 })
    + if @kind.moves_both { lefts * rights } else { 0 }
}

// A pair's moves are in the left alone, in the right alone, and then in both. Within each of those,
// they go by the left edge's number, and then the right's.
fn MoveTable.get(self, from: Pair, at: Int) -> Transition {
  lefts = @left[from.left]
  rights = @right[from.right]
  singles = if @kind.moves_one { lefts.size + rights.size } else { 0 }
  if at >= singles {
    transition(from, lefts[(at - singles) / rights.size], rights[(at - singles) % rights.size])
  } else if at < lefts.size {
    transition(from, lefts[at], none)
  } else {
    transition(from, none, rights[at - lefts.size])
  }
}

// The move that takes these exits, and stays put where it has none.
fn transition(from: Pair, left: Neighbor?, right: Neighbor?) -> Transition {
  Transition {
    from,
    move: Move {
      left: if left is some(exit) { :follows(exit.edge) } else { :stays(from.left) },
      right: if right is some(exit) { :follows(exit.edge) } else { :stays(from.right) },
    },
    to: Pair { left: left?.node else from.left, right: right?.node else from.right },
  }
}
