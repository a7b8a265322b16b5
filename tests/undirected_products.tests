import graphops {
  Counts, DirectedOriginal, Direction, ForbiddenStart, Limit, NoSuchNode, TooLarge,
  undirected_restricted_product_size,
}
import ./restrictions { are_apart, junction, shares_no_edge }
import ./samples { chain, roomy }

const no_room = Limit { nodes: 0, edges: 0 }

fn robots_size(starts: [(Int, Int)], limit: Limit) -> Counts {
  floor = junction()
  undirected_restricted_product_size(
    floor, floor, :strong, starts, limit, are_apart, shares_no_edge,
  )
}

test "undirected edges are what count against the limit" {
  expect robots_size([(0, 2)], Limit { nodes: 12, edges: 18 }) == Counts { nodes: 12, edges: 18 }

  (limit, needed) = each(
    (Limit { nodes: 12, edges: 17 }, Counts { nodes: 12, edges: 18 }),
    (Limit { nodes: 11, edges: 18 }, Counts { nodes: 12, edges: 15 }),
  )
  expect robots_size([(0, 2)], limit) fails TooLarge { needed, limit }
}

test "a directed original is reported before the starts are looked at" {
  (a, b) = (each(Direction.all), each(Direction.all))
  if a is :undirected and b is :undirected { return }
  (left, right) = (chain(a, 1), chain(b, 1))
  starts = each([(0, 0)][..], [(0, 7)][..], [])
  expect undirected_restricted_product_size(
    left, right, :strong, starts, roomy,
  ) fails DirectedOriginal {}
}

test "a missing node is named, as in a directed result" {
  hall = chain(:undirected, 1)
  expect undirected_restricted_product_size(hall, hall, :strong, [(0, 7)], roomy) fails NoSuchNode {
    node: 7,
  }

  expect robots_size([(1, 1), (0, 7), (9, 0)], no_room) fails NoSuchNode { node: 7 }
}

test "a forbidden start is reported before the size, as in a directed result" {
  starts = [(0, 2), (0, 2), (1, 1), (3, 3)]
  expect robots_size(starts, no_room) fails ForbiddenStart { position: 2 }
}
