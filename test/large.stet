// Runs each construction on a million edges or more, and checks its size against a known formula.
import graphops { Counts, Graph, Limit, Move, Pair, Walk, simple }
import ./helpers/shapes { chain }

const side = 1000
const limit = Limit { nodes: 10_000_000, edges: 10_000_000 }

data WrongSize { construction: Text, counts: Counts }
data WrongWalk { construction: Text, edges: Size }

fn first_nodes(count: Size) -> List<Size> { List.filled_by(count, node => node) }

fn check_size(construction: Str, nodes: Int, edges: Int, counts: Counts) {
  if counts != Counts { nodes, edges } { fail WrongSize { construction, counts } }
  Log.line("{construction}: {nodes} nodes and {edges} edges")
}

fn check_length(construction: Str, edges: Int, walk: Walk) {
  if walk.edges.size != edges { fail WrongWalk { construction, edges: walk.edges.size } }
}

// A grid's union with itself is that grid, and its first row is a walk.
fn check_keyed_union(grid: Graph<Pair, Move>) {
  both = graphops.union_by_key(grid, grid, (_, pair) => pair, simple, limit)
  check_size("union by key", side * side, 2 * side * (side - 1), both.graph.counts())
  row = both.graph.walk_through(first_nodes(side))
  check_length("union by key", side - 1, both.translate(row)[0].walk)
}

// Each walk goes from one end of a long chain to the other.
fn translate_long_walks() {
  length = 200_000
  long = chain(length + 1)

  near = graphops.power(long, 2, limit)
  strides = List.filled_by(length / 2 + 1, stride => Size(2 * stride))
  check_length("power", length, near.translate(near.graph.walk_through(strides)))

  lines = graphops.line_graph(long, limit)
  check_length("line graph", length, lines.translate(lines.graph.walk_through(first_nodes(length))))

  both = graphops.union_by_key(long, long, (node, _) => node, simple, limit)
  end_to_end = both.graph.walk_through(first_nodes(length + 1))
  check_length("union by key", length, both.translate(end_to_end)[0].walk)
}

fn main() {
  row = chain(side)
  grid = graphops.product(row, row, :cartesian, limit).graph
  nodes = side * side
  edges = 2 * side * (side - 1)
  check_size("product", nodes, edges, grid.counts())

  turns = 6 * (side - 2) * (side - 2) + 12 * (side - 2) + 4
  check_size("line graph", edges, turns, graphops.line_graph(grid, limit).graph.counts())
  check_size("union", 2 * nodes, 2 * edges, graphops.union(grid, grid, limit).graph.counts())
  check_keyed_union(grid)

  near = edges + 2 * side * (side - 2) + 2 * (side - 1) * (side - 1)
  check_size("power", nodes, near, graphops.power(grid, 2, limit).graph.counts())
  check_size(
    "deep power",
    2000,
    2000 * 1999 / 2,
    graphops.power(chain(2000), 2000, limit).graph.counts(),
  )
  check_size("complement", 3000, 2999 * 2998 / 2, graphops.complement(chain(3000), limit).counts())

  rows = graphops.quotient(grid, (_, pair) => pair.left, simple, limit)
  check_size("quotient", side, side - 1, rows.graph.counts())
  corner_to_corner = rows.translate(rows.graph.walk_through(first_nodes(side)), 0, nodes - 1)
  check_length("quotient", 2 * (side - 1), corner_to_corner)
  translate_long_walks()
}
