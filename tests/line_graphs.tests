import graphops {
  Counts, Direction, Limit, NotAWalk, TooLarge, Turn, Walk, line_graph, line_graph_size,
}
import ./samples { Sample, Sketch, chain, ends_of, is_walk, roomy, sample, wander }

fn turns_by_definition(graph: Sample) -> List<Turn> {
  var turns = List<Turn>()
  for from_edge, a in graph.edges {
    for to_edge, b in graph.edges {
      for node in 0..graph.nodes.size {
        is_turn = match graph.direction {
          :directed => a.to == node and b.from == node
          :undirected =>
            from_edge < to_edge and [a.from, a.to].has(node) and [b.from, b.to].has(node)
        }

        if is_turn { turns.push(Turn { from_edge, node, to_edge }) }
      }
    }
  }

  turns
}

test "a line graph matches its definition and its prediction" (
  sketch: Sketch,
  direction: Direction,
) {
  original = sketch.graph(direction)
  graph = line_graph(original, roomy).graph
  expected = turns_by_definition(original)
  expect line_graph_size(original) == Counts { nodes: original.edges.size, edges: expected.size }
  expect graph.counts() == line_graph_size(original)
  expect Set.of(graph.edges.map(edge => edge.data)) == Set.of(expected)
}

test "parallel undirected edges meet twice, and a self-loop meets each of them once" {
  lines = line_graph(sample(:undirected, 2, [(0, 1), (1, 0), (1, 1)]), roomy)
  expect ends_of(lines.graph) == [(0, 1), (0, 1), (0, 2), (1, 2)]
}

test "line graphs of two directed self-loops are the de Bruijn graphs" {
  once = line_graph(sample(:directed, 1, [(0, 0), (0, 0)]), roomy)
  twice = line_graph(once.graph, roomy)
  expect line_graph(twice.graph, roomy).graph.counts() == Counts { nodes: 8, edges: 16 }
}

test "a walk in a line graph follows its edges in the original" (
  sketch: Sketch,
  direction: Direction,
  choices: List<u8>,
) {
  original = sketch.graph(direction)
  lines = line_graph(original, roomy)
  walk = wander(lines.graph, choices) else return
  path = lines.translate(walk)
  expect is_walk(original, path)

  var followed = copy path.edges
  if direction is :undirected { followed.dedup() }
  expect followed == walk.nodes
}

test "a walk around a star goes out and back along the middle edge" {
  lines = line_graph(sample(:undirected, 4, [(0, 1), (0, 2), (0, 3)]), roomy)
  expect lines.translate(lines.graph.walk_through([0, 1, 2])).nodes == [1, 0, 2, 0, 3]
  expect lines.translate(lines.graph.walk_through([2, 0])).nodes == [3, 0, 1]
  expect lines.translate(Walk.at(1)).nodes == [0, 2]
  expect lines.translate(Walk.at(3)) fails NotAWalk { position: 0 }
}

test "a line graph may be exactly at the limit" {
  path = chain(each(Direction.all), 3)
  _ = line_graph(path, Limit { nodes: 3, edges: 2 })
  limit = each(Limit { nodes: 2, edges: 2 }, Limit { nodes: 3, edges: 1 })
  expect line_graph(path, limit) fails TooLarge { needed: Counts { nodes: 3, edges: 2 }, .. }
}

test "the line graph of a large star is refused" {
  star = sample(:undirected, 100_001, List.filled_by(100_000, leaf => (0, leaf + 1)))
  expect line_graph(star, roomy) fails TooLarge {
    needed: Counts { nodes: 100_000, edges: 4_999_950_000 },
    ..,
  }
}
