// Complements, which have an edge wherever the original has none.

part of graphops

// The origin of a complement's edge: two nodes that no edge of the original leads between.
pub data Gap { from: Size, to: Size }

// The exact size of `complement(original, …)`.
pub fn complement_size<N: Owned, E: Owned>(original: Graph<N, E>) -> Counts {
  count_gaps(original.partners(), original.direction)
}

// Builds a graph on the same nodes, with one edge wherever the original has none. Each node's
// origin is its number.
//
// Self-loops are ignored and none are made, and parallel edges count as one.
pub fn complement<N: Owned, E: Owned>(original: Graph<N, E>, limit: Limit) -> Graph<Size, Gap>
    fails TooLarge {
  claim succeeds == limit.allows(complement_size(original))
  claim if succeeds {
    result.counts() == complement_size(original) and result.is_within(limit)
  }

  claim if succeeds {
    every edge in result.edges {
      edge.data == Gap { from: edge.from, to: edge.to }
        and not edge.is_loop()
        and every other in original.edges {
          not other.leads(edge.from, edge.to, original.direction)
        }
    }
  }

  // It has the original's nodes, and each gap once.
  claim if succeeds {
    result.direction == original.direction
      and result.nodes.size == original.nodes.size
      and (every number, node in result.nodes { node == number })
      and result.is_simple()
      and every from in 0..original.nodes.size, to in 0..original.nodes.size {
        if is_simple_edge(from, to, original.nodes.size, original.direction) {
          has_edge(result.edges, from, to)
            or any edge in original.edges { edge.leads(from, to, original.direction) }
        }
      }
  }

  claim if fails { build_complement never called }

  partners = original.partners()
  limit.check(count_gaps(partners, original.direction))
  build_complement(partners, original.direction)
}

// For each node, the other nodes that it leads to. An undirected edge is listed at its lower end.
fn Graph.partners(self) -> List<Set<Int>> {
  claim result.size == @nodes.size and are_simple_edges(result, @direction)
  claim every edge in @edges { is_listed(edge.from, edge.to, result, @direction) }
  claim every from, joined in result {
    every to in joined {
      any edge in @edges { edge.leads(from, to, @direction) }
    }
  }

  var partners = List.filled(@nodes.size, Set<Int>())
  for edge in @edges {
    (from, to) = @direction.ends(edge.from, edge.to)
    if from != to { partners[from].add(to) }
  }

  partners
}

fn count_gaps(partners: [Set<Int>], direction: Direction) -> Counts {
  claim result.nodes == partners.size
    and result.edges == gaps_before(partners.size, partners, direction)

  var edges: i128 = 0
  for from, joined in partners {
    edges += partners.size - direction.first_partner(from) - 1 - joined.size
  }

  Counts { nodes: partners.size, edges }
}

fn build_complement(partners: [Set<Int>], direction: Direction) -> Graph<Size, Gap> {
  proved require are_simple_edges(partners, direction)
  claim result.direction == direction and result.nodes.size == partners.size
  claim every number, node in result.nodes { node == number }
  claim result.edges.size == gaps_before(partners.size, partners, direction)
  claim are_gaps(result.edges, partners, direction)
  claim has_gaps_before(result.edges, partners.size, 0, partners, direction)

  var edges = List<Edge<Gap>>()
  for from, joined in partners {
    first = direction.first_partner(from)
    spec before = edges.size
    for to in first..partners.size {
      invariant edges.size == before + to - first - Int(to > from) - count_below(joined.keys(), to)
      invariant has_gaps_before(edges, from, to, partners, direction)

      if to != from and not joined.has(to) { edges.push(Edge { from, to, data: Gap { from, to } }) }
    }
  }

  Graph { direction, nodes: List.filled_by(partners.size, node => node), edges }
}

// Where to start looking for a node's partners, so that an undirected pair comes up just once.
fn Direction.first_partner(self, node: Size) -> Size {
  if self is :directed { 0 } else { node }
}

spec fn are_simple_edges(partners: [Set<Int>], direction: Direction) -> Bool {
  every from, joined in partners {
    every to in joined { is_simple_edge(from, to, partners.size, direction) }
  }
}

spec fn is_listed(from: Size, to: Size, partners: [Set<Int>], direction: Direction) -> Bool {
  (low, high) = direction.ends(from, to)
  from == to or (low < partners.size and partners[low].has(high))
}

spec fn are_gaps(edges: [Edge<Gap>], partners: [Set<Int>], direction: Direction) -> Bool {
  every edge in edges {
    edge.from < partners.size
      and is_simple_edge(edge.from, edge.to, partners.size, direction)
      and not partners[edge.from].has(edge.to)
      and edge.data == Gap { from: edge.from, to: edge.to }
  }
}

// The edges are all different and come before this pair of nodes, and no gap before it is left out.
spec fn has_gaps_before(
  edges: [Edge<Gap>],
  from: Int,
  to: Int,
  partners: [Set<Int>],
  direction: Direction,
) -> Bool {
  (every at, edge in edges {
    (edge.from < from or (edge.from == from and edge.to < to)) and every earlier in 0..at {
      edges[earlier].from != edge.from or edges[earlier].to != edge.to
    }
  })
    and every a in 0..partners.size, b in 0..partners.size {
      if (a < from or (a == from and b < to)) and is_simple_edge(a, b, partners.size, direction) {
        partners[a].has(b) or has_edge(edges, a, b)
      }
    }
}

// The number of edges that the complement has from the nodes before this one.
spec fn gaps_before(node: Int, partners: [Set<Int>], direction: Direction) -> Int {
  if not 0 < node <= partners.size { return 0 }
  possible = if direction is :directed { partners.size - 1 } else { partners.size - node }
  gaps_before(node - 1, partners, direction) + possible - partners[node - 1].size
}

spec fn count_below(numbers: [Int], end: Int) -> Int { numbers.count(number => number < end) }
