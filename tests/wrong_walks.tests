import graphops { Direction, Graph, NotAWalk, Policy, ProductKind, Walk }
import ./restrictions { Restriction }
import ./samples { Hops, Sketch, arcs_of, roomy, wander }

// Replaces one of a walk's nodes or edges, perhaps with one that the graph doesn't have.
data Slip { choices: [u8; 5], is_edge: Bool, at: u8, number: u8 }

// A walk that has left the graph, and the first position that it can't get to.
fn wrong_walk<N: Owned, E: Owned>(graph: Graph<N, E>, slip: Slip) -> (Walk, Size)? {
  var nodes = List<Size>(), edges = List<Size>()
  real = wander(graph, slip.choices) else Walk.at(0)
  nodes.extend(real.nodes)
  edges.extend(real.edges)
  if slip.is_edge and not edges.is_empty() {
    edges[Int(slip.at) % edges.size] = Int(slip.number) % (graph.edges.size + 1)
  } else {
    nodes[Int(slip.at) % nodes.size] = Int(slip.number) % (graph.nodes.size + 1)
  }

  walk = Walk { nodes, edges }
  if walk.nodes[0] >= graph.nodes.size { return (walk, 0) }
  arcs = arcs_of(graph)
  for at, edge in walk.edges {
    if not arcs.has((walk.nodes[at], walk.nodes[at + 1], edge)) { return (walk, at + 1) }
  }

  none
}

test "a union refuses a walk at its first wrong step" (
  a: Sketch,
  b: Sketch,
  direction: Direction,
  slip: Slip,
) {
  both = graphops.union(a.graph(direction), b.graph(direction), roomy)
  (walk, position) = wrong_walk(both.graph, slip) else return
  expect both.translate(walk) fails NotAWalk { position }
}

test "a union by key refuses a walk at its first wrong step" (
  a: Sketch,
  b: Sketch,
  direction: Direction,
  policy: Policy,
  slip: Slip,
) {
  (left, right) = (a.graph(direction), b.graph(direction))
  both = graphops.union_by_key(left, right, (node, _) => node % 4, policy, roomy)
  (walk, position) = wrong_walk(both.graph, slip) else return
  expect both.translate(walk) fails NotAWalk { position }
}

test "a product refuses a walk at its first wrong step" (
  a: Sketch,
  b: Sketch,
  direction: Direction,
  kind: ProductKind,
  slip: Slip,
) {
  pairs = graphops.product(a.graph(direction), b.graph(direction), kind, roomy)
  (walk, position) = wrong_walk(pairs.graph, slip) else return
  expect pairs.translate(walk) fails NotAWalk { position }
}

test "a restricted product refuses a walk at its first wrong step" (
  given: Restriction,
  slip: Slip,
) {
  pairs = given.directed().build(roomy)
  (walk, position) = wrong_walk(pairs.graph, slip) else return
  expect pairs.translate(walk) fails NotAWalk { position }
}

test "an undirected restricted product refuses a walk at its first wrong step" (
  given: Restriction,
  slip: Slip,
) {
  pairs = given.undirected(is_symmetric: true).build(roomy)
  (walk, position) = wrong_walk(pairs.graph, slip) else return
  expect pairs.translate(walk) fails NotAWalk { position }
}

test "a power refuses a walk at its first wrong step" (
  sketch: Sketch,
  direction: Direction,
  hops: Hops,
  slip: Slip,
) {
  near = graphops.power(sketch.graph(direction), hops, roomy)
  (walk, position) = wrong_walk(near.graph, slip) else return
  expect near.translate(walk) fails NotAWalk { position }
}

test "a line graph refuses a walk at its first wrong step" (
  sketch: Sketch,
  direction: Direction,
  slip: Slip,
) {
  lines = graphops.line_graph(sketch.graph(direction), roomy)
  (walk, position) = wrong_walk(lines.graph, slip) else return
  expect lines.translate(walk) fails NotAWalk { position }
}

test "a quotient refuses a walk at its first wrong step" (
  sketch: Sketch,
  direction: Direction,
  policy: Policy,
  slip: Slip,
) {
  merged = graphops.quotient(sketch.graph(direction), (node, _) => node % 3, policy, roomy)
  (walk, position) = wrong_walk(merged.graph, slip) else return
  expect merged.translate(walk) fails NotAWalk { position }
}
