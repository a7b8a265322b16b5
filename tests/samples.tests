// Graphs and walks for the other tests.
import graphops { Direction, Graph, Limit, Policy, Walk }

pub const roomy = Limit { nodes: 1_000_000, edges: 1_000_000 }

// The data of each node and edge is its number.
pub type Sample = Graph<Int, Int>

// The most is more than any shortest walk in a sketch.
pub type Hops = Int where 0 <= it <= 7

// With so few nodes, self-loops and parallel edges are common.
pub type NodeCount = Int where 0 <= it <= 6
pub data Sketch { node_count: NodeCount, edges: List<(u8, u8)> } where edges.size <= 12

pub fn Sketch.graph(self, direction: Direction) -> Sample {
  count = @node_count
  if count == 0 { return sample(direction, 0, []) }
  sample(direction, count, @edges.map(((from, to)) => (Int(from) % count, Int(to) % count)))
}

pub fn sample(direction: Direction, node_count: Size, edges: [(Int, Int)]) -> Sample {
  var graph = Sample.new(direction, List.filled_by(node_count, node => Int(node)))
  for number, (from, to) in edges { _ = graph.add_edge(from, to, number) }
  graph
}

pub fn chain(direction: Direction, edge_count: Size) -> Sample {
  sample(direction, edge_count + 1, List.filled_by(edge_count, at => (Int(at), at + 1)))
}

pub fn ends_of<N: Owned, E: Owned>(graph: Graph<N, E>) -> List<(Int, Int)> {
  graph.edges.map(edge => (Int(edge.from), Int(edge.to)))
}

// Each way to follow an edge, as `(from, to, edge)`. An undirected self-loop has just one.
pub fn arcs_of<N: Owned, E: Owned>(graph: Graph<N, E>) -> List<(Size, Size, Size)> {
  var arcs = List<(Size, Size, Size)>()
  for number, edge in graph.edges {
    arcs.push((edge.from, edge.to, number))
    if graph.direction is :undirected and edge.from != edge.to {
      arcs.push((edge.to, edge.from, number))
    }
  }

  arcs
}

// The first choice picks a node, and each of the others picks a way on from there.
pub fn wander<N: Owned, E: Owned>(graph: Graph<N, E>, choices: [u8]) -> Walk? {
  if graph.nodes.is_empty() or choices.is_empty() { return none }
  arcs = arcs_of(graph)
  var walk = Walk.at(Int(choices[0]) % graph.nodes.size)
  for choice in choices[1..] {
    ways = arcs.filter(((from, _, _)) => from == walk.end())
    if ways.is_empty() { break }
    (_, to, edge) = ways[Int(choice) % ways.size]
    walk.step(edge, to)
  }

  walk
}

pub fn is_walk<N: Owned, E: Owned>(graph: Graph<N, E>, walk: Walk) -> Bool {
  arcs = arcs_of(graph)
  for at, edge in walk.edges {
    if not arcs.has((walk.nodes[at], walk.nodes[at + 1], edge)) { return false }
  }

  walk.nodes[0] < graph.nodes.size
}

// The edges that become each edge of a merged graph, given the keys at each one's ends.
pub fn bundles_by_definition(
  ends: [(Int, Int)],
  direction: Direction,
  policy: Policy,
) -> List<List<Size>> {
  var bundles = List<List<Size>>()
  for number, (from, to) in ends {
    if from == to and policy.loops is :drop { continue }
    parallel = bundles.find_where(bundle => {
      ends[bundle[0]] == (from, to) or (direction is :undirected and ends[bundle[0]] == (to, from))
    })

    if policy.parallels is :merge and parallel is some(at) {
      bundles[at].push(number)
    } else {
      bundles.push([number])
    }
  }

  bundles
}
