import graphops { Counts, Direction, Limit, NotAWalk, TooLarge, Walk, power, power_size }
import random
import ./samples { Hops, Sample, Sketch, arcs_of, chain, is_walk, roomy, sample, wander }

fn distance(graph: Sample, from: Size, to: Size) -> Int? {
  var ends = Set.of([from])
  for hops in 0..graph.nodes.size {
    if ends.has(to) { return hops }
    ends = Set.of(arcs_of(graph).filter(arc => ends.has(arc.0)).map(arc => arc.1))
  }

  none
}

test "a power joins the nodes that are near enough, by a shortest walk" (
  sketch: Sketch,
  direction: Direction,
  hops: Hops,
) {
  original = sketch.graph(direction)
  near = power(original, hops, roomy)
  expect near.graph.counts() == power_size(original, hops)
  expect near.graph.direction == direction
  expect near.graph.nodes.map(node => Int(node)) == original.nodes

  arcs = arcs_of(near.graph)
  for from in 0..original.nodes.size {
    for to in 0..original.nodes.size {
      is_near = distance(original, from, to) is some(far) and 1 <= far <= hops
      expect arcs.count(arc => arc.0 == from and arc.1 == to) == Int(is_near)
    }
  }

  for edge in near.graph.edges {
    walk = near.walk_of(edge.data.edge)
    expect is_walk(original, walk) and walk.nodes[0] == edge.from and walk.end() == edge.to
    expect walk.edges.size == edge.data.hops
    expect distance(original, edge.from, edge.to) == edge.data.hops
  }
}

// The first few nodes have most of the edges, and many of those are parallel.
fn graph_with_hubs(direction: Direction, seed: u64) -> Sample {
  var rng = random.new(seed), edges = List<(Int, Int)>()
  for number in 0..300 {
    edges.push((rng.below(if number % 4 == 0 { 70 } else { 5 }), rng.below(70)))
  }

  sample(direction, 70, edges)
}

test "routes through hubs are shortest, and take the first of parallel edges" (
  direction: Direction,
  seed: u64,
  hops: Hops,
) {
  original = graph_with_hubs(direction, seed)
  near = power(original, hops, roomy)
  network = original.network() else panic("it's small")
  var expected = Set<(Size, Size, Int)>()
  for from in 0..original.nodes.size {
    paths = network.shortest_paths([from], List.filled(original.edges.size, u32(1)))
    for to in (if direction is :directed { 0 } else { from })..original.nodes.size {
      if paths.cost(to) is some(far) and 1 <= far <= hops { expected.add((from, to, far)) }
    }
  }

  expect Set.of(near.graph.edges.map(edge => (edge.from, edge.to, Int(edge.data.hops)))) == expected
  for edge in near.graph.edges {
    route = near.walk_of(edge.data.edge)
    expect route == original.walk_through(route.nodes)
  }
}

// From each node in turn, a search tries every node's neighbors in order, by the first edge to
// each.
fn routes_by_definition(graph: Sample, hops: Hops) -> List<Walk> {
  var exits = List.filled(graph.nodes.size, List<(Size, Size)>()), routes = List<Walk>()
  for (from, to, edge) in arcs_of(graph).sorted() { exits[from].push((to, edge)) }
  for root in 0..graph.nodes.size {
    var found = List.filled(1, Walk.at(root)), at: Size = 0
    var is_found = List.filled_by(graph.nodes.size, node => node == root)
    while at < found.size and found[at].edges.size < hops {
      for (to, edge) in exits[found[at].end()] {
        if replace(edit is_found[to], true) { continue }
        var longer = found[at]
        longer.step(edge, to)
        found.push(longer)
      }

      at += 1
    }

    routes.append(found[1..].filter(route => graph.direction is :directed or route.end() > root))
  }

  routes
}

// The clusters overlap, and their numbers are scattered. The other edges give their nodes a few
// neighbors outside, and some self-loops and parallel edges.
fn graph_with_clusters(direction: Direction, seed: u64) -> Sample {
  var rng = random.new(seed)
  nodes = List.filled_by(80 + rng.below(100), node => Int(node))
  var edges = List.filled_by(rng.below(200), _ => (rng.below(nodes.size), rng.below(nodes.size)))
  for _ in 0..1 + rng.below(3) {
    cluster = rng.sample(nodes, 35 + rng.below(40))
    for at, from in cluster {
      for to in cluster[..if direction is :directed { cluster.size } else { at }] {
        if rng.chance(0.95) { edges.push((from, to)) }
      }
    }
  }

  rng.shuffle(edit edges)
  sample(direction, nodes.size, edges)
}

test "a power of dense clusters has a plain search's edges, in its order and by its routes" (
  direction: Direction,
  seed: u64,
  hops: Hops,
) {
  original = graph_with_clusters(direction, seed)
  near = power(original, hops, roomy)
  routes = routes_by_definition(original, hops)
  expect near.graph.edges.map(edge => near.walk_of(edge.data.edge)) == routes
  expect power_size(original, hops).edges == routes.size
}

// Nodes 0 and 1 have too few neighbors to be hubs, then just enough, and then more than one word.
test "a hub's neighbors are tried by their numbers, whatever order their edges came in" {
  (count, edge_count) = each((31, 528), (32, 561), (65, 2211))
  shared = List.filled_by(count, at => at + 2)
  edges = [1, 0].flat_map(hub => shared.reversed().map(node => (hub, node)))
  near = power(sample(:undirected, count + 2, edges), 2, roomy)
  expect near.graph.edges.size == edge_count
  expect near.graph.edges.filter(edge => edge.from == 0).map(edge => Int(edge.to)) == shared + [1]
  expect near.translate(near.graph.walk_through([0, 1])).nodes == [0, 2, 1]
  expect near.translate(near.graph.walk_through([2, 3])).nodes == [2, 0, 3]
}

test "a walk in a power of a line graph translates back through both" {
  lines = graphops.line_graph(sample(:directed, 4, [(0, 1), (1, 2), (2, 3), (3, 0)]), roomy)
  near = power(lines.graph, 2, roomy)
  expect near.graph.counts() == Counts { nodes: 4, edges: 8 }

  made = near.graph.walks_through([[0, 2, 3], [0, 3]])
  expect made[1] == :not_a_walk(NotAWalk { position: 1 })
  :walk(walk) = made[0] else panic("the first trip is a walk")
  turns = near.translate(walk)
  expect turns.nodes == [0, 1, 2, 3]
  expect lines.translate(turns) == Walk { nodes: [0, 1, 2, 3, 0], edges: [0, 1, 2, 3] }
}

test "a walk in a power passes its nodes in the original" (
  sketch: Sketch,
  direction: Direction,
  hops: Hops,
  choices: List<u8>,
) {
  original = sketch.graph(direction)
  near = power(original, hops, roomy)
  walk = wander(near.graph, choices) else return
  path = near.translate(walk)
  expect is_walk(original, path) and path.end() == walk.end()
  for at, node in walk.nodes {
    expect path.nodes[walk.edges[..at].sum(edge => near.graph.edges[edge].data.hops)] == node
  }
}

test "a route skips self-loops and takes the first of parallel edges" {
  near = power(sample(:undirected, 3, [(1, 1), (1, 0), (0, 1), (1, 2)]), 2, roomy)
  expect near.translate(near.graph.walk_through([2, 0])) == Walk { nodes: [2, 1, 0], edges: [3, 1] }
  expect near.translate(Walk.at(3)) fails NotAWalk { position: 0 }
}

test "a power may be exactly at the limit" {
  path = chain(each(Direction.all), 3)
  _ = power(path, 1 << 56, Limit { nodes: 4, edges: 6 })
  limit = each(Limit { nodes: 3, edges: 6 }, Limit { nodes: 4, edges: 5 })
  expect power(path, 1 << 56, limit) fails TooLarge { .. }
}

test "a power is refused without counting all of it" {
  limit = Limit { nodes: 101, edges: 150 }
  expect power(chain(:directed, 100), 100, limit) fails TooLarge {
    needed: Counts { nodes: 101, edges: 199 },
    ..,
  }
}

// This runs out of time if each search reads all of the edges.
test "a dense graph with one node apart has a power" {
  size = 2000
  var graph = sample(:undirected, size + 1, [])
  for to in 0..size {
    for from in 0..to { _ = graph.add_edge(from, to, 0) }
  }

  expect power_size(graph, 2) == graph.counts()
}
