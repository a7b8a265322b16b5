// Lemmas about the search for a restricted product's pairs.

part of graphops

// Each pair is a start, or an allowed move leads to it from an earlier one.
spec fn MoveTable.reaches(
  self,
  pairs: [Pair],
  starts: [Pair],
  allows: fn(Transition) -> Bool,
) -> Bool {
  every node, pair in pairs {
    starts.has(pair) or any earlier in 0..node {
      any step in @all(pairs[earlier]) { allows(step) and step.to == pair }
    }
  }
}

// The graph has the starts, and each allowed move from a pair that it has.
spec fn MoveTable.stays_in(
  self,
  whole: Graph<Pair, Move>,
  starts: [Pair],
  allows: fn(Transition) -> Bool,
) -> Bool {
  (every start in starts { whole.nodes.has(start) }) and every step: Transition {
    if whole.nodes.has(step.from) and @all(step.from).has(step) and allows(step) {
      has_move(transitions(whole), whole.direction, step)
    }
  }
}

spec fn MoveTable.needs(
  self,
  counts: Counts,
  direction: Direction,
  starts: [Pair],
  allows: fn(Transition) -> Bool,
) -> Bool {
  every whole: Graph<Pair, Move> {
    if whole.direction == direction and @stays_in(whole, starts, allows) {
      counts.nodes <= whole.nodes.size and counts.edges <= whole.edges.size
    }
  }
}

proof fn reached_pairs_are_in(
  moves: MoveTable,
  pairs: [Pair],
  starts: [Pair],
  allows: fn(Transition) -> Bool,
  whole: Graph<Pair, Move>,
  count: Int,
) {
  require moves.reaches(pairs, starts, allows) and moves.stays_in(whole, starts, allows)
  require 0 <= count <= pairs.size
  decreases count
  claim every node in 0..count { whole.nodes.has(pairs[node]) }

  if count > 0 {
    reached_pairs_are_in(moves, pairs, starts, allows, whole, count - 1)
    prove every earlier in 0..count - 1 {
      every step in moves.all(pairs[earlier]) {
        if allows(step) { whole.nodes.has(step.to) }
      }
    } by {
      moves_differ(moves, pairs[earlier])
    }
  }
}

proof fn all_pairs_are_needed(
  moves: MoveTable,
  pairs: [Pair],
  starts: [Pair],
  allows: fn(Transition) -> Bool,
) {
  require moves.reaches(pairs, starts, allows)
  claim every whole: Graph<Pair, Move> {
    if moves.stays_in(whole, starts, allows) {
      every pair in pairs { whole.nodes.has(pair) }
    }
  } by {
    reached_pairs_are_in(moves, pairs, starts, allows, whole, pairs.size)
  }
}

proof fn starts_are_needed(
  moves: MoveTable,
  found: Survey,
  starts: [Pair],
  allows: fn(Transition) -> Bool,
) {
  require found.edge_count == 0 and every pair in found.pairs { starts.has(pair) }
  claim moves.needs(found.counts(), found.direction, starts, allows)

  prove every whole: Graph<Pair, Move> {
    if moves.stays_in(whole, starts, allows) { found.pairs.size <= whole.nodes.size }
  } by {
    pigeonhole(found.pairs, pair => pair, whole.nodes)
  }
}

// The search has tried the moves of the pairs before `node`, and the first `tried` of that one's.
proof fn found_is_needed(
  moves: MoveTable,
  found: Survey,
  starts: [Pair],
  allows: fn(Transition) -> Bool,
  node: Int,
  tried: Int,
) {
  require 0 <= node < found.pairs.size and 0 <= tried <= moves.all(found.pairs[node]).size
  require moves.reaches(found.pairs, starts, allows)
  require found.edge_count
    == moves.edges(found.pairs[..node], found.direction, allows).size
      + new_edges(
        moves.all(found.pairs[node])[..tried],
        found.pairs[..node],
        found.direction,
        allows,
      ).size
  claim moves.needs(found.counts(), found.direction, starts, allows)

  (direction, earlier) = (found.direction, found.pairs[..node])
  steps = moves.edges(found.pairs[..node + 1], direction, allows)
  edges_grow(moves, found.pairs, direction, allows, node)
  prove found.edge_count <= steps.size
  edges_are_listed(moves, found.pairs[..node + 1], direction, allows)
  prove every whole: Graph<Pair, Move> {
    if whole.direction == direction and moves.stays_in(whole, starts, allows) {
      found.pairs.size <= whole.nodes.size and steps.size <= whole.edges.size
    }
  } by {
    reached_pairs_are_in(moves, found.pairs, starts, allows, whole, found.pairs.size)
    pigeonhole(found.pairs, pair => pair, whole.nodes)
    each_needs_an_edge(steps, transitions(whole), direction)
  }
}

// Each node is a start, or has an edge into it from an earlier one.
spec fn grows_from(graph: Graph<Pair, Move>, starts: [Pair]) -> Bool {
  every node, pair in graph.nodes {
    starts.has(pair) or any edge in graph.edges { edge.from < node and edge.to == node }
  }
}

proof fn edges_reach(
  moves: MoveTable,
  graph: Graph<Pair, Move>,
  starts: [Pair],
  allows: fn(Transition) -> Bool,
) {
  require graph.nodes.all_distinct(pair => pair) and moves.reaches(graph.nodes, starts, allows)
  require transitions(graph) == moves.edges(graph.nodes, graph.direction, allows)
  claim grows_from(graph, starts)

  prove every node, from in graph.nodes {
    every step in moves.all(from) {
      step.from == from
        and if allows(step) and not graph.nodes[..node].has(step.to) {
          transitions(graph).has(step)
        }
    }
  } by {
    moves_differ(moves, from)
    new_edges_are_kept(moves, graph.nodes, graph.direction, allows, node)
  }
}

// A graph that's built from a survey has each allowed move from its pairs once, and no others.
proof fn edges_are_reached(
  moves: MoveTable,
  graph: Graph<Pair, Move>,
  starts: [Pair],
  allows: fn(Transition) -> Bool,
) {
  require graph.direction is :directed or moves.is_two_way()
  require graph.nodes.all_distinct(pair => pair) and moves.reaches(graph.nodes, starts, allows)
  require every start in starts { graph.nodes.has(start) }
  require transitions(graph) == moves.edges(graph.nodes, graph.direction, allows)
  claim moves.stays_in(graph, starts, allows) and grows_from(graph, starts)
  claim has_each_once(transitions(graph), graph.direction)
  claim every step in transitions(graph) { allows(step) }

  edges_are_listed(moves, graph.nodes, graph.direction, allows)
  edges_cover(moves, graph.nodes, graph.direction, allows)
  edges_reach(moves, graph, starts, allows)
}
