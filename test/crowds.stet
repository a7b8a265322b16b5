// Checks that no translation is slowed down by nodes and edges that its walk has no use for.
//
// Each walk goes back and forth between nodes 0 and 1. It's timed in a bare graph, and again with
// a crowd around those nodes.
import graphops { Direction, Graph, Limit, Loops, Parallels, Policy, Walk }
import ./helpers/timing { best_time, check_none_slow }

const limit = Limit { nodes: 1_000_000, edges: 1_000_000 }
const crowd_size = 20_000

// A union by key may read the far relatives' edges once to look ahead, since they're merged behind
// its walk's steps. With this many steps, that's a small part of the time.
const steps = 5000

// Reading the crowd at each step is from fifty to thousands of times slower.
const max_slowdown = 20

type Construction = union | union_by_key | product | power | line_graph | quotient

type Crowd =
  | parallel_edges
  | self_loops
  | leaves           // Each has a key of its own.
  | far_relatives    // They have node 0's key, and their edges lead to relatives of node 1.
  | edges_in_groups  // Parallel edges from node 0 to one relative.

data Case { construction: Construction, crowd: Crowd, direction: Direction, policy: Policy }

// A node's data is its key. The crowd's edges come first, so a search in order has to pass them.
fn crowded(case: Case, size: Size) -> Graph<Int, Int> {
  var graph = Graph<Int, Int>.new(case.direction, [0, 1, 0])
  for number in 0..size {
    (from, to) = match case.crowd {
      :parallel_edges => (0, 1)
      :self_loops => (0, 0)
      :leaves => (0, graph.add_node(2 + number))
      :far_relatives => (graph.add_node(0), graph.add_node(1))
      :edges_in_groups => (0, 2)
    }

    _ = graph.add_edge(from, to, 0)
  }

  _ = graph.add_edge(0, 1, 0)
  _ = graph.add_edge(1, 0, 0)
  graph
}

// Takes the last of parallel edges, which isn't the crowd's.
fn back_and_forth<N: Owned, E: Owned>(graph: Graph<N, E>, ends: [Size; 2], length: Size) -> Walk {
  edges = [0, 1].map(at => {
    graph.edges.find_last_where(edge => edge.leads(ends[at], ends[1 - at], graph.direction))
      else panic("the ends are joined both ways")
  })

  var walk = Walk.at(ends[0])
  for at in 0..length { walk.step(edges[at % 2], ends[1 - at % 2]) }
  walk
}

// The time for one long walk and as many short ones.
fn time_walks<N: Owned, E: Owned, F>(
  derived: Graph<N, E>,
  ends: [Size; 2],
  translate: fn(Walk) -> Size fails F,
) -> Duration {
  long = back_and_forth(derived, ends, steps)
  short = back_and_forth(derived, ends, 1)
  best_time(5, () => {
    var length = translate(long)
    for _ in 0..steps { length += translate(short) }
    if length < 2 * steps { panic("each step has an edge behind it") }
  })
}

fn time_case(case: Case, size: Size) -> Duration {
  // A line graph's size is the square of a crowd's.
  graph = crowded(case, if case.construction is :line_graph { Size(size.isqrt()) } else { size })
  point = Graph<Int, Int>.new(case.direction, [0])
  match case.construction {
    :union => {
      both = graphops.union(graph, point, limit)
      time_walks(both.graph, [0, 1], walk => both.translate(walk).1.edges.size)
    }
    :union_by_key => {
      both = graphops.union_by_key(graph, point, (_, key) => key, case.policy, limit)
      time_walks(
        both.graph,
        [0, 1],
        walk => Size(both.translate(walk).sum(leg => leg.walk.edges.size)),
      )
    }
    :product => {
      pairs = graphops.product(graph, point, :strong, limit)
      time_walks(pairs.graph, [0, 1], walk => pairs.translate(walk).0.edges.size)
    }
    :power => {
      near = graphops.power(graph, 1, limit)
      time_walks(near.graph, [0, 1], walk => near.translate(walk).edges.size)
    }
    :line_graph => {
      lines = graphops.line_graph(graph, limit)
      last = graph.edges.size - 1
      time_walks(lines.graph, [last - 1, last], walk => lines.translate(walk).edges.size)
    }
    :quotient => {
      merged = graphops.quotient(graph, (_, key) => key, case.policy, limit)
      time_walks(merged.graph, [0, 1], walk => merged.translate(walk, from: 0).edges.size)
    }
  }
}

fn all_cases() -> List<Case> {
  var cases = List<Case>()
  policies =
    Loops.all.flat_map(loops => Parallels.all.map(parallels => Policy { loops, parallels }))
  for construction in Construction.all {
    for crowd in Crowd.all {
      for direction in Direction.all {
        for policy in policies { cases.push(Case { construction, crowd, direction, policy }) }
      }
    }
  }

  cases
}

fn main() {
  var slow: Size = 0
  for case in all_cases() {
    bare = time_case(case, 1)
    busy = time_case(case, crowd_size)
    if busy > bare * max_slowdown {
      Log.line("{case} took {busy} in a crowd, and {bare} without")
      slow += 1
    }
  }

  check_none_slow(slow)
}
