// Runs each construction on a million edges or more, and checks its size against a known formula.
import graphops { Counts, Graph, Limit, Walk, simple }

const side = 1000
const limit = Limit { nodes: 10_000_000, edges: 10_000_000 }

data WrongSize { construction: Text, counts: Counts }
data WrongWalk { construction: Text, edges: Size }

fn chain(node_count: Size) -> Graph<Size, Int> {
  var graph = Graph<Size, Int>.new(:undirected, List.filled_by(node_count, node => node))
  for node in 1..node_count { _ = graph.add_edge(node - 1, node, 0) }
  graph
}

fn check_size(construction: Str, nodes: Int, edges: Int, counts: Counts) {
  if counts != Counts { nodes, edges } { fail WrongSize { construction, counts } }
  Log.line("{construction}: {nodes} nodes and {edges} edges")
}

fn check_length(construction: Str, edges: Int, walk: Walk) {
  if walk.edges.size != edges { fail WrongWalk { construction, edges: walk.edges.size } }
}

fn main() {
  row = chain(side)
  grid = graphops.product(row, row, :cartesian, limit).graph
  nodes = side * side
  edges = 2 * side * (side - 1)
  check_size("product", nodes, edges, grid.counts())

  turns = 6 * (side - 2) * (side - 2) + 12 * (side - 2) + 4
  check_size("line graph", edges, turns, graphops.line_graph(grid, limit).graph.counts())
  check_size("union", 2 * nodes, 2 * edges, graphops.union(grid, grid, limit).graph.counts())
  check_size(
    "union by key",
    nodes,
    edges,
    graphops.union_by_key(grid, grid, (_, pair) => pair, simple, limit).graph.counts(),
  )

  near = edges + 2 * side * (side - 2) + 2 * (side - 1) * (side - 1)
  check_size("power", nodes, near, graphops.power(grid, 2, limit).graph.counts())
  check_size(
    "deep power",
    2000,
    2000 * 1999 / 2,
    graphops.power(chain(2000), 2000, limit).graph.counts(),
  )
  check_size("complement", 3000, 2999 * 2998 / 2, graphops.complement(chain(3000), limit).counts())

  rows = graphops.quotient(grid, (_, pair) => pair.left, simple, limit)
  check_size("quotient", side, side - 1, rows.graph.counts())
  corner_to_corner = rows.translate(rows.graph.walk_through(row.nodes), 0, nodes - 1)
  check_length("quotient", 2 * (side - 1), corner_to_corner)
}
