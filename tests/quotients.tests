import graphops {
  Counts, Direction, Limit, NoSuchNode, NoWayThrough, NotAWalk, Walk, Policy, TooLarge, keep_all,
  quotient, quotient_size, simple, simplify,
}
import ./samples {
  Sample, Sketch, arcs_of, bundles_by_definition, chain, ends_of, is_walk, roomy, sample, wander,
}

// Nodes are grouped by their numbers modulo this.
type Modulus = Int where 1 <= it <= 6

test "a quotient matches its definition and its prediction" (
  sketch: Sketch,
  direction: Direction,
  modulus: Modulus,
  policy: Policy,
) {
  original = sketch.graph(direction)
  merged = quotient(original, (_, node) => node % modulus, policy, roomy)
  graph = merged.graph
  expect graph.counts() == quotient_size(original, (_, node) => node % modulus, policy)
  expect graph.nodes.size == min(modulus, sketch.node_count)
  for number, group in graph.nodes {
    expect group.members.map(node => Int(node))
      == original.nodes.filter(node => node % modulus == group.key)
    expect group.members.all(node => merged.node_of(node) == number)
    expect merged.node_with(group.key) == number
  }

  ends = ends_of(original).map(((from, to)) => (from % modulus, to % modulus))
  expect graph.direction == direction
  expect graph.edges.map(edge => edge.data) == bundles_by_definition(ends, direction, policy)
  expect ends_of(graph) == graph.edges.map(edge => ends[edge.data[0]])
  expect merged.dropped_edges().is_sorted()
  accounted_for = graph.edges.flat_map(edge => edge.data) + merged.dropped_edges()
  expect accounted_for.sorted() == List.filled_by(original.edges.size, edge => edge)
}

test "groups come in the order that their keys first appear" {
  keys: List<Text> = ["west", "east", "west"]
  merged = quotient(chain(:directed, 2), (node, _) => keys[node], keep_all, roomy)
  expect merged.graph.nodes.map(group => group.key) == ["west", "east"]
  expect ends_of(merged.graph) == [(0, 1), (1, 0)]
  expect merged.node_with("north") is none
  expect merged.node_of(3) fails NoSuchNode { node: 3 }
}

test "a quotient asks for each node's key once" {
  var asked = List<Size>()
  _ = quotient(chain(:undirected, 2), (node, _) => {
    asked.push(node)
    node
  }, simple, roomy)

  expect asked == [0, 1, 2]
}

fn simplified(direction: Direction, policy: Policy) -> List<List<Size>> {
  graph = sample(direction, 2, [(0, 1), (1, 0), (0, 1), (1, 1), (1, 1)])
  simplify(graph, policy, roomy).graph.edges.map(edge => edge.data)
}

test "each policy does what it says" {
  expect simplified(:undirected, keep_all) == [[0], [1], [2], [3], [4]]
  expect simplified(:undirected, simple) == [[0, 1, 2]]
  expect simplified(:directed, simple) == [[0, 2], [1]]
  expect simplified(:undirected, Policy { loops: :keep, parallels: :merge }) == [[0, 1, 2], [3, 4]]
  expect simplified(:undirected, Policy { loops: :drop, parallels: :keep }) == [[0], [1], [2]]
}

test "the limit is on the quotient, and not on the original" {
  limit = Limit { nodes: 2, edges: 1 }
  _ = quotient(chain(:undirected, 9), (_, node) => node % 2, simple, limit)
  expect quotient(chain(:undirected, 9), (_, node) => node % 2, keep_all, limit) fails TooLarge {
    needed: Counts { nodes: 2, edges: 9 },
    ..,
  }
}

// Follows every walk of the original at once, and returns the length of the first that's done.
fn fewest_edges(
  graph: Sample,
  modulus: Modulus,
  steps: [List<Size>],
  from: Size,
  to: Size,
) -> Int? {
  var states = Set.of([(0, from)])
  for length in 0..(steps.size + 1) * graph.nodes.size {
    if states.has((steps.size, to)) { return length }
    var next = Set<(Int, Size)>()
    for (near, far, edge) in arcs_of(graph) {
      for (done, node) in states {
        if node != near { continue }
        if near % modulus == far % modulus { next.add((done, far)) }
        if done < steps.size and steps[done].has(edge) { next.add((done + 1, far)) }
      }
    }

    states = next
  }

  none
}

test "a quotient's walk is translated whenever it can be, by the fewest edges" (
  sketch: Sketch,
  direction: Direction,
  modulus: Modulus,
  policy: Policy,
  choices: [u8; 5],
) {
  original = sketch.graph(direction)
  merged = quotient(original, (_, node) => node % modulus, policy, roomy)
  walk = wander(merged.graph, choices) else return
  steps = walk.edges.map(edge => merged.graph.edges[edge].data)
  for from in merged.graph.nodes[walk.nodes[0]].members {
    for to in merged.graph.nodes[walk.end()].members {
      length = fewest_edges(original, modulus, steps, from, to) else {
        expect merged.translate(walk, from, to) fails NoWayThrough { .. }
        continue
      }

      path = merged.translate(walk, from, to)
      expect is_walk(original, path) and path.nodes[0] == from and path.end() == to
      expect path.edges.size == length
      expect without_repeats(path.nodes.map(node => merged.node_of(node)))
        == without_repeats(walk.nodes)
    }
  }
}

test "a quotient's translation chooses the best node for each end that's left open" (
  sketch: Sketch,
  direction: Direction,
  modulus: Modulus,
  policy: Policy,
  choices: [u8; 4],
) {
  original = sketch.graph(direction)
  merged = quotient(original, (_, node) => node % modulus, policy, roomy)
  walk = wander(merged.graph, choices) else return
  steps = walk.edges.map(edge => merged.graph.edges[edge].data)
  firsts = merged.graph.nodes[walk.nodes[0]].members
  lasts = merged.graph.nodes[walk.end()].members
  open_ends: [(Size?, Size?); 3] = [(none, none), (firsts.last(), none), (none, lasts.last())]
  for (from, to) in open_ends {
    starts = firsts.filter(node => from is none or from == node)
    ends = lasts.filter(node => to is none or to == node)
    lengths = starts.flat_map(
      start => ends.filter_map(end => fewest_edges(original, modulus, steps, start, end))
    )

    length = lengths.min() else {
      expect merged.translate(walk, from, to) fails NoWayThrough { .. }
      continue
    }

    path = merged.translate(walk, from, to)
    expect is_walk(original, path) and starts.has(path.nodes[0]) and ends.has(path.end())
    expect path.edges.size == length
  }
}

test "a translation starts at a later member if the first has no way on" {
  merged = quotient(sample(:directed, 3, [(1, 2)]), (node, _) => node / 2, simple, roomy)
  expect merged.translate(merged.graph.walk_through([0, 1])) == Walk { nodes: [1, 2], edges: [0] }
}

fn without_repeats(take nodes: List<Size>) -> List<Size> {
  nodes.dedup()
  nodes
}

test "a translation passes over a merged edge that leads to a dead end" {
  graph = sample(:directed, 5, [(0, 1), (0, 2), (2, 3), (3, 4)])
  merged = quotient(graph, (node, _) => [0, 1, 1, 1, 2][node], simple, roomy)
  expect merged.translate(merged.graph.walk_through([0, 1, 2])).nodes == [0, 2, 3, 4]
  expect merged.translate(Walk.at(1), from: 2, to: 3).nodes == [2, 3]
}

test "a walk that only the merging made possible is refused" {
  merged = quotient(
    sample(:undirected, 4, [(0, 1), (2, 3)]),
    (node, _) => [0, 1, 1, 2][node],
    simple,
    roomy,
  )
  expect merged.translate(merged.graph.walk_through([0, 1, 2])) fails NoWayThrough { position: 1 }
  expect merged.translate(Walk.at(0), from: 3) fails NoWayThrough { position: 0 }
  expect merged.translate(Walk.at(0), from: 4) fails NoSuchNode { node: 4 }
  expect merged.translate(Walk.at(3)) fails NotAWalk { position: 0 }
}

test "a start or an end that isn't a node is named" {
  graph = sample(:directed, 4, [(0, 2), (0, 1), (1, 3)])
  merged = quotient(graph, (node, _) => node / 2, simple, roomy)
  walk = merged.graph.walk_through([0, 1])
  expect merged.translate(walk, 0, 3) == Walk { nodes: [0, 1, 3], edges: [1, 2] }
  expect merged.translate(walk, 2, 3) fails NoWayThrough { position: 0 }
  expect merged.translate(walk, 0, 1) fails NoWayThrough { position: 1 }
  expect merged.translate(walk, 4, 3) fails NoSuchNode { node: 4 }
  expect merged.translate(walk, 0, 7) fails NoSuchNode { node: 7 }
  expect merged.translate(walk, 2, 7) fails NoSuchNode { node: 7 }
  expect merged.translate(walk, 9, 7) fails NoSuchNode { node: 9 }
  expect merged.translate(walk, from: -1) fails NoSuchNode { node: -1 }
  expect merged.translate(walk, to: -1) fails NoSuchNode { node: -1 }

  backward = Walk { nodes: [1, 0], edges: [0] }
  expect merged.translate(backward, 9, 7) fails NotAWalk { position: 1 }
}

test "a simplified graph names a start or an end that isn't a node" {
  merged = simplify(chain(:undirected, 1), simple, roomy)
  expect merged.translate(Walk.at(0), from: 2) fails NoSuchNode { node: 2 }
  expect merged.translate(Walk.at(0), to: 2) fails NoSuchNode { node: 2 }
}

test "a refusal names the furthest group that the original can get to" {
  graph = sample(:directed, 7, [(0, 1), (1, 3), (0, 2), (2, 5), (5, 6)])
  merged = quotient(graph, (node, _) => [0, 1, 1, 2, 3, 1, 1][node], simple, roomy)
  walk = merged.graph.walk_through([0, 1, 2])
  expect merged.translate(walk, to: 4) fails NoWayThrough { position: 2 }
}

test "a simplified graph's walk always translates" (
  sketch: Sketch,
  direction: Direction,
  policy: Policy,
  choices: List<u8>,
) {
  original = sketch.graph(direction)
  merged = simplify(original, policy, roomy)
  expect merged.graph.nodes.map(group => (group.key, copy group.members))
    == original.nodes.map(node => (Size(node), List.filled(1, Size(node))))
  walk = wander(merged.graph, choices) else return
  path = merged.translate(walk)
  expect is_walk(original, path) and path.nodes == walk.nodes
}

// This and the next test run out of time if a translation reads what it has no use for.
test "a tour that keeps coming back to a hub is translated" {
  leaves = 200_000
  star = sample(:undirected, leaves + 1, List.filled_by(leaves, leaf => (0, leaf + 1)))
  merged = simplify(star, simple, roomy)
  stops = List.filled_by(2 * leaves, at => Size(if at % 2 == 0 { 0 } else { at / 2 + 1 }))
  tour = star.walk_through(stops)
  expect merged.translate(tour) == tour
}

test "a step is translated from each member of a large group" {
  length = 400_000
  merged = quotient(chain(:directed, length), (node, _) => node % 2, simple, roomy)
  step = merged.graph.walk_through([0, 1])
  for from in 0..length by 2 {
    expect merged.translate(step, from).nodes == [from, from + 1]
  }
}
