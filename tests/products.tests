import graphops {
  Counts, Direction, Limit, MixedDirections, Motion, Move, NoSuchNode, NotAWalk, Pair, ProductKind,
  TooLarge, Walk, product, product_size,
}
import ./samples { Sample, Sketch, arcs_of, chain, ends_of, is_walk, roomy, sample, wander }

test "the products of two edges are a square, a cross and both together" {
  edge = chain(:undirected, 1)
  expect ProductKind.all.map(kind => product_size(edge, edge, kind).edges) == [4, 2, 6]
}

test "a product's edges move in the left, then in the right, and then in both" {
  edge = chain(:undirected, 1)
  graph = product(edge, edge, :strong, roomy).graph
  expect graph.nodes.map(pair => (pair.left, pair.right)) == [(0, 0), (0, 1), (1, 0), (1, 1)]
  expect ends_of(graph) == [(0, 2), (1, 3), (0, 1), (2, 3), (0, 3), (1, 2)]
}

test "a tensor product with one self-loop is a copy of the graph" {
  direction = each(Direction.all)
  graph = sample(direction, 3, [(0, 1), (0, 1), (2, 2)])
  expect arcs_of(product(graph, sample(direction, 1, [(0, 0)]), :tensor, roomy).graph)
    == arcs_of(graph)
}

// The definition of a product, in terms of the ways to follow an edge.
fn moves_by_definition(left: Sample, right: Sample, kind: ProductKind) -> List<(Pair, Pair, Move)> {
  var moves = List<(Pair, Pair, Move)>()
  for a in motions(left) {
    for b in motions(right) {
      moving = Int(a.2 is :follows(_)) + Int(b.2 is :follows(_))
      is_edge = match kind {
        :cartesian => moving == 1
        :tensor => moving == 2
        :strong => moving >= 1
      }

      if not is_edge { continue }
      move = Move { left: a.2, right: b.2 }
      moves.push((Pair { left: a.0, right: b.0 }, Pair { left: a.1, right: b.1 }, move))
    }
  }

  moves
}

fn motions(graph: Sample) -> List<(Size, Size, Motion)> {
  var all = arcs_of(graph).map(((from, to, edge)) => (from, to, Motion.follows(edge)))
  for node in 0..graph.nodes.size { all.push((node, node, :stays(node))) }
  all
}

test "a product matches its definition and its prediction" (
  a: Sketch,
  b: Sketch,
  direction: Direction,
  kind: ProductKind,
) {
  left = a.graph(direction)
  right = b.graph(direction)
  pairs = product(left, right, kind, roomy)
  graph = pairs.graph
  expect graph.counts() == product_size(left, right, kind)
  expect graph.nodes.size == a.node_count * b.node_count
  for node, pair in graph.nodes { expect pairs.node_of(pair.left, pair.right) == node }

  built = arcs_of(graph)
    .map(((from, to, edge)) => (graph.nodes[from], graph.nodes[to], graph.edges[edge].data))
  expected = moves_by_definition(left, right, kind)
  expect built.size == expected.size and Set.of(built) == Set.of(expected)
}

test "a walk in a product is a walk in each original" (
  a: Sketch,
  b: Sketch,
  direction: Direction,
  kind: ProductKind,
  choices: List<u8>,
) {
  pairs = product(a.graph(direction), b.graph(direction), kind, roomy)
  walk = wander(pairs.graph, choices) else return
  (left, right) = pairs.translate(walk)
  expect is_walk(a.graph(direction), left) and is_walk(b.graph(direction), right)
  expect pairs.node_of(left.nodes[0], right.nodes[0]) == walk.nodes[0]
  expect pairs.node_of(left.end(), right.end()) == walk.end()

  moves = walk.edges.map(edge => pairs.graph.edges[edge].data)
  expect left.edges.size == moves.count(move => move.left is :follows(_))
  expect right.edges.size == moves.count(move => move.right is :follows(_))
}

test "a product refuses what isn't in it" {
  pairs = product(chain(:directed, 2), chain(:directed, 1), :cartesian, roomy)
  expect pairs.node_of(0, 2) fails NoSuchNode { node: 2 }
  expect pairs.node_of(3, 0) fails NoSuchNode { node: 3 }
  expect pairs.translate(Walk.at(6)) fails NotAWalk { position: 0 }
  expect product(
    chain(:directed, 1),
    chain(:undirected, 1),
    :tensor,
    roomy,
  ) fails MixedDirections {}
}

test "a product may be exactly at the limit" {
  edge = chain(:undirected, 1)
  _ = product(edge, edge, :strong, Limit { nodes: 4, edges: 6 })
  limit = each(Limit { nodes: 3, edges: 6 }, Limit { nodes: 4, edges: 5 })
  expect product(edge, edge, :strong, limit) fails TooLarge {
    needed: Counts { nodes: 4, edges: 6 },
    ..,
  }
}

test "a product that no memory could hold is refused" {
  long = chain(:undirected, 100_000)
  expect product(long, long, :tensor, roomy) fails TooLarge {
    needed: Counts { nodes: 10_000_200_001, edges: 20_000_000_000 },
    ..,
  }
}
