import graphops {
  Counts, Direction, Limit, NoSuchNode, Policy, TooLarge, keep_all, quotient, quotient_size, simple,
  simplify,
}
import ./samples { Sample, Sketch, chain, ends_of, roomy, sample }

// Nodes are grouped by their numbers modulo this.
type Modulus = Int where 1 <= it <= 6

fn bundles_by_definition(graph: Sample, modulus: Modulus, policy: Policy) -> List<List<Size>> {
  ends = ends_of(graph).map(((from, to)) => (from % modulus, to % modulus))
  var bundles = List<List<Size>>()
  for number, (from, to) in ends {
    if from == to and policy.loops is :drop { continue }
    parallel = bundles.find_where(bundle => {
      ends[bundle[0]] == (from, to)
        or (graph.direction is :undirected and ends[bundle[0]] == (to, from))
    })

    if policy.parallels is :merge and parallel is some(at) {
      bundles[at].push(number)
    } else {
      bundles.push([number])
    }
  }

  bundles
}

test "a quotient matches its definition and its prediction" (
  sketch: Sketch,
  direction: Direction,
  modulus: Modulus,
  policy: Policy,
) {
  original = sketch.graph(direction)
  merged = quotient(original, (_, node) => node % modulus, policy, roomy)
  graph = merged.graph
  expect graph.counts() == quotient_size(original, (_, node) => node % modulus, policy)
  expect graph.nodes.size == min(modulus, sketch.node_count)
  for number, group in graph.nodes {
    expect group.members.map(node => Int(node))
      == original.nodes.filter(node => node % modulus == group.key)
    expect group.members.all(node => merged.node_of(node) == number)
    expect merged.node_with(group.key) == number
  }

  expect graph.edges.map(edge => edge.data) == bundles_by_definition(original, modulus, policy)
  accounted_for = graph.edges.flat_map(edge => edge.data) + merged.dropped_edges()
  expect accounted_for.sorted() == List.filled_by(original.edges.size, edge => edge)
}

test "groups come in the order that their keys first appear" {
  keys: List<Text> = ["west", "east", "west"]
  merged = quotient(chain(:directed, 2), (node, _) => keys[node], keep_all, roomy)
  expect merged.graph.nodes.map(group => group.key) == ["west", "east"]
  expect ends_of(merged.graph) == [(0, 1), (1, 0)]
  expect merged.node_with("north") is none
  expect merged.node_of(3) fails NoSuchNode { node: 3 }
}

fn simplified(direction: Direction, policy: Policy) -> List<List<Size>> {
  graph = sample(direction, 2, [(0, 1), (1, 0), (0, 1), (1, 1), (1, 1)])
  simplify(graph, policy, roomy).graph.edges.map(edge => edge.data)
}

test "each policy does what it says" {
  expect simplified(:undirected, keep_all) == [[0], [1], [2], [3], [4]]
  expect simplified(:undirected, simple) == [[0, 1, 2]]
  expect simplified(:directed, simple) == [[0, 2], [1]]
  expect simplified(:undirected, Policy { loops: :keep, parallels: :merge }) == [[0, 1, 2], [3, 4]]
  expect simplified(:undirected, Policy { loops: :drop, parallels: :keep }) == [[0], [1], [2]]
}

test "the limit is on the quotient, and not on the original" {
  limit = Limit { nodes: 2, edges: 1 }
  _ = quotient(chain(:undirected, 9), (_, node) => node % 2, simple, limit)
  expect quotient(chain(:undirected, 9), (_, node) => node % 2, keep_all, limit) fails TooLarge {
    needed: Counts { nodes: 2, edges: 9 },
    ..,
  }
}
