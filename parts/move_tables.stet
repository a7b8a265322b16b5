// The moves that a product's pair can make, which are worked out one at a time. A single pair can
// have too many to list.

part of graphops

// A move, with the pairs before and after it.
pub data Transition { from: Pair, move: Move, to: Pair }

// The move that goes back between the same two pairs, by the same edges of the originals.
pub fn Transition.reversed(self) -> Transition { Transition { from: @to, move: @move, to: @from } }

type MoveTable { kind: ProductKind, left: List<List<Neighbor>>, right: List<List<Neighbor>> }
  claim every list in @left { is_by_edge(list) }
  claim every list in @right { is_by_edge(list) }

fn MoveTable.of<A: Owned, E: Owned, B: Owned, F: Owned>(
  left: Graph<A, E>,
  right: Graph<B, F>,
  kind: ProductKind,
) -> MoveTable {
  claim result.is_for(left, right, kind)

  MoveTable { kind, left: left.exits(), right: right.exits() }
}

fn MoveTable.count(self, from: Pair) -> Int {
  claim result == @all(from).size

  (lefts, rights) = (@left[from.left].size, @right[from.right].size)
  (if @kind.moves_one { lefts + rights } else { 0 })
    + if @kind.moves_both { lefts * rights } else { 0 }
}

// A pair's moves are in the left alone, in the right alone, and then in both. Within each of those,
// they go by the left edge's number, and then the right's.
fn MoveTable.get(self, from: Pair, at: Int) -> Transition {
  proved require 0 <= at < @all(from).size
  claim result == @all(from)[at]

  lefts = @left[from.left]
  rights = @right[from.right]
  singles = if @kind.moves_one { lefts.size + rights.size } else { 0 }
  if at >= singles {
    proof double_move_at(from, lefts, rights, at - singles)
    transition(from, lefts[(at - singles) / rights.size], rights[(at - singles) % rights.size])
  } else if at < lefts.size {
    transition(from, lefts[at], none)
  } else {
    transition(from, none, rights[at - lefts.size])
  }
}

// The move that takes these exits, and stays put where it has none.
fn transition(from: Pair, left: Neighbor?, right: Neighbor?) -> Transition {
  Transition {
    from,
    move: Move {
      left: if left is some(exit) { :follows(exit.edge) } else { :stays(from.left) },
      right: if right is some(exit) { :follows(exit.edge) } else { :stays(from.right) },
    },
    to: Pair { left: left?.node else from.left, right: right?.node else from.right },
  }
}

// Whether the whole product of this kind has the move, going this way.
pub spec fn Transition.is_in_product<A: Owned, E: Owned, B: Owned, F: Owned>(
  self,
  left: Graph<A, E>,
  right: Graph<B, F>,
  kind: ProductKind,
) -> Bool {
  @from.left < left.nodes.size
    and @from.right < right.nodes.size
    and left.has_motion(@move.left, @from.left, @to.left)
    and right.has_motion(@move.right, @from.right, @to.right)
    and match (@move.left, @move.right) {
      (:stays(_), :stays(_)) => false
      (:follows(_), :follows(_)) => kind is :tensor | :strong
      else => kind is :cartesian | :strong
    }
}

spec fn MoveTable.is_for<A: Owned, E: Owned, B: Owned, F: Owned>(
  self,
  left: Graph<A, E>,
  right: Graph<B, F>,
  kind: ProductKind,
) -> Bool {
  @kind == kind
    and left.has_exits(@left)
    and left.has_every_exit(@left)
    and right.has_exits(@right)
    and right.has_every_exit(@right)
}

// The list that `count` and `get` stand for.
spec fn MoveTable.all(self, from: Pair) -> [Transition] {
  opaque

  if from.left >= @left.size or from.right >= @right.size { return [] }
  (lefts, rights) = (@left[from.left], @right[from.right])
  (if @kind.moves_one { single_moves(from, lefts, rights) } else { [] })
    + if @kind.moves_both { double_moves(from, lefts, rights) } else { [] }
}

spec fn single_moves(from: Pair, lefts: [Neighbor], rights: [Neighbor]) -> [Transition] {
  lefts.map(exit => transition(from, exit, none)) + rights.map(exit => transition(from, none, exit))
}

spec fn double_moves(from: Pair, lefts: [Neighbor], rights: [Neighbor]) -> [Transition] {
  claim result.size == lefts.size * rights.size

  last = lefts.last() else return []
  double_moves(from, lefts[..lefts.size - 1], rights)
    + rights.map(exit => transition(from, last, exit))
}
