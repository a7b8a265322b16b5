import graphops {
  Counts, DirectedOriginal, Direction, ForbiddenStart, Limit, Move, NoSuchNode, OneWayMove, Pair,
  TooLarge, Transition, undirected_restricted_product_size,
}
import ./restrictions { are_apart, junction, shares_no_edge }
import ./samples { chain, roomy }

const no_room = Limit { nodes: 0, edges: 0 }

fn robots_size(starts: [(Int, Int)], limit: Limit) -> Counts {
  floor = junction()
  undirected_restricted_product_size(
    floor, floor, :strong, starts, limit, are_apart, shares_no_edge,
  )
}

test "undirected edges are what count against the limit" {
  expect robots_size([(0, 2)], Limit { nodes: 12, edges: 18 }) == Counts { nodes: 12, edges: 18 }

  (limit, needed) = each(
    (Limit { nodes: 12, edges: 17 }, Counts { nodes: 12, edges: 18 }),
    (Limit { nodes: 11, edges: 18 }, Counts { nodes: 12, edges: 15 }),
  )
  expect robots_size([(0, 2)], limit) fails TooLarge { needed, limit }
}

test "a directed original is reported before the starts are looked at" {
  (a, b) = (each(Direction.all), each(Direction.all))
  if a is :undirected and b is :undirected { return }
  (left, right) = (chain(a, 1), chain(b, 1))
  starts = each([(0, 0)][..], [(0, 7)][..], [])
  expect undirected_restricted_product_size(
    left, right, :strong, starts, roomy,
  ) fails DirectedOriginal {}
}

test "a missing node is named, as in a directed result" {
  hall = chain(:undirected, 1)
  expect undirected_restricted_product_size(hall, hall, :strong, [(0, 7)], roomy) fails NoSuchNode {
    node: 7,
  }

  expect robots_size([(1, 1), (0, 7), (9, 0)], no_room) fails NoSuchNode { node: 7 }
}

test "a forbidden start is reported before the size, as in a directed result" {
  starts = [(0, 2), (0, 2), (1, 1), (3, 3)]
  expect robots_size(starts, no_room) fails ForbiddenStart { position: 2 }
}

// A hall of three nodes, in which one move is forbidden.
fn hall_size(start: Int, forbidden: (Int, Int), limit: Limit) -> Counts {
  undirected_restricted_product_size(
    chain(:undirected, 2),
    chain(:undirected, 0),
    :cartesian,
    [(start, 0)],
    limit,
    allows_move: step => (Int(step.from.left), Int(step.to.left)) != forbidden,
  )
}

test "a move that's allowed one way only is refused, once the size is known to fit" {
  step = Transition {
    from: Pair { left: 0, right: 0 },
    move: Move { left: :follows(0), right: :stays(0) },
    to: Pair { left: 1, right: 0 },
  }

  expect hall_size(0, (1, 0), roomy) fails OneWayMove { step }
  expect "{OneWayMove { step }}"
    == "a move from (0, 0) to (1, 0) is allowed one way only, so the result can't be undirected"

  limit = Limit { nodes: 3, edges: 1 }
  expect hall_size(0, (1, 0), limit) fails TooLarge { needed: Counts { nodes: 3, edges: 2 }, limit }
}

test "a one-way move that the starts don't reach does no harm" {
  expect hall_size(2, (1, 0), roomy) == Counts { nodes: 2, edges: 1 }
}
