import graphops {
  Counts, ForbiddenStart, Graph, Limit, NoSuchNode, Pair, TooLarge, Transition,
  restricted_product_size,
}
import ./restrictions { Restriction }
import ./samples { Sample, chain, roomy, sample }

const no_room = Limit { nodes: 0, edges: 0 }

fn roads() -> Graph<Int, Text> {
  Graph<Int, Text>.of(
    :undirected,
    [0, 1, 2, 3],
    [(0, 1, "toll"), (1, 2, "toll"), (0, 2, "free"), (2, 3, "toll")],
  )
}

fn one_toll() -> Graph<Int, Text> {
  Graph<Int, Text>.of(:directed, [0, 1], [(0, 0, "free"), (0, 1, "toll"), (1, 1, "free")])
}

fn has_same_data(left: Graph<Int, Text>, right: Graph<Int, Text>, step: Transition) -> Bool {
  step.move.left is :follows(a)
    and step.move.right is :follows(b)
    and left.edges[a].data == right.edges[b].data
}

fn toll_size(limit: Limit) -> Counts {
  (left, right) = (roads(), one_toll())
  restricted_product_size(
    left,
    right,
    :tensor,
    [(0, 0)],
    limit,
    allows_move: step => has_same_data(left, right, step),
  )
}

// A corridor from 0 to 2, with a siding in the middle.
fn junction() -> Sample { sample(:undirected, 4, [(0, 1), (1, 2), (1, 3)]) }

fn are_apart(pair: Pair) -> Bool { pair.left != pair.right }

fn shares_no_edge(step: Transition) -> Bool {
  not (step.move.left is :follows(a) and step.move.right is :follows(b) and a == b)
}

fn robots_size(floor: Sample, starts: [(Int, Int)], limit: Limit) -> Counts {
  restricted_product_size(floor, floor, :strong, starts, limit, are_apart, shares_no_edge)
}

fn star(leaves: Size) -> Sample {
  sample(:undirected, leaves + 1, List.filled_by(leaves, at => (0, at + 1)))
}

test "only what's reached counts toward the limit" {
  expect toll_size(Limit { nodes: 4, edges: 5 }) == Counts { nodes: 4, edges: 5 }
  limit = each(Limit { nodes: 3, edges: 5 }, Limit { nodes: 4, edges: 4 })
  expect toll_size(limit) fails TooLarge { needed: Counts { nodes: 4, edges: 5 }, limit }
}

test "a missing node is reported first, and then a forbidden start, whatever the limit" {
  expect robots_size(junction(), [(0, 2), (0, 2), (1, 1), (3, 3)], no_room) fails ForbiddenStart {
    position: 2,
  }

  expect robots_size(junction(), [(1, 1), (0, 7), (9, 0)], no_room) fails NoSuchNode { node: 7 }
  expect robots_size(junction(), [(-1, 7)], no_room) fails NoSuchNode { node: -1 }
}

test "the rules aren't asked about starts that have a missing node" {
  (starts, node) = each(([(0, 0), (3, 0)], 3), ([(0, 0), (2, 2)], 2))
  expect restricted_product_size(
    chain(:directed, 2),
    chain(:directed, 1),
    :strong,
    starts,
    roomy,
    _ => panic("asked about a pair"),
    _ => panic("asked about a move"),
  ) fails NoSuchNode { node }
}

test "a refusal stops partway through one pair's moves" {
  hub = star(100_000)
  limit = Limit { nodes: 1000, edges: 1000 }
  expect restricted_product_size(hub, hub, :tensor, [(0, 0)], limit) fails TooLarge {
    needed: Counts { nodes: 1001, edges: 1000 },
    limit,
  }
}

test "the size is the definition's, and a refusal has the first counts that were over" (
  given: Restriction,
  most_nodes: u8,
  most_edges: u8,
) {
  expected = given.by_definition()
  size = Counts { nodes: expected.nodes.size, edges: expected.edges.size }
  expect given.size(Limit { nodes: expected.nodes.size, edges: expected.edges.size }) == size

  for limit in [
    Limit { ..roomy, nodes: max(expected.nodes.size - 1, 0) },
    Limit { ..roomy, edges: max(expected.edges.size - 1, 0) },
    Limit { nodes: Int(most_nodes) % 16, edges: Int(most_edges) % 64 },
  ] {
    over = expected.history.first_where(it => it.nodes > limit.nodes or it.edges > limit.edges)
    if over is some(needed) {
      expect given.size(limit) fails TooLarge { needed, limit }
    } else {
      expect given.size(limit) == size
    }
  }
}
