import graphops { Counts, Direction, Limit, TooLarge, complement, complement_size }
import ./samples { Sketch, arcs_of, chain, ends_of, roomy, sample }

test "two different nodes are joined in a graph or once in its complement" (
  sketch: Sketch,
  direction: Direction,
) {
  original = sketch.graph(direction)
  graph = complement(original, roomy)
  expect graph.counts() == complement_size(original)
  expect graph.nodes.map(node => Int(node)) == original.nodes

  old_arcs = arcs_of(original)
  new_arcs = arcs_of(graph)
  for from in 0..original.nodes.size {
    for to in 0..original.nodes.size {
      is_gap = from != to and not old_arcs.any(arc => arc.0 == from and arc.1 == to)
      expect new_arcs.count(arc => arc.0 == from and arc.1 == to) == Int(is_gap)
    }
  }
}

test "a complement ignores self-loops and counts parallel edges once" {
  graph = sample(:undirected, 3, [(0, 1), (1, 0), (2, 2)])
  expect ends_of(complement(graph, Limit { nodes: 3, edges: 2 })) == [(0, 2), (1, 2)]
}

test "a directed complement's edges are in the order of their ends" {
  graph = sample(:directed, 3, [(0, 1), (0, 1), (2, 2), (2, 0)])
  expect ends_of(complement(graph, roomy)) == [(0, 2), (1, 0), (1, 2), (2, 1)]
}

test "the complement of a large, sparse graph is refused" {
  expect complement(chain(:directed, 100_000), roomy) fails TooLarge {
    needed: Counts { nodes: 100_001, edges: 10_000_000_000 },
    ..,
  }
}
