// The search for a restricted product's pairs and edges. It's made once to count them, and again to
// build them. It knows the originals only by their MoveTable, and has one rule for what's allowed.

part of graphops

// The pairs that a search has found, in order and by their numbers, and how many edges join them.
type Survey {
  direction: Direction,
  pairs: List<Pair> = [],
  numbers: Map<Pair, Size> = Map(),
  edge_count: Int = 0,
}
  claim every node, pair in @pairs { @numbers.get(pair) == node }
  claim every pair, node in @numbers { node < @pairs.size and @pairs[node] == pair }

fn Survey.add(edit self, pair: Pair) {
  claim @pairs == if (old @pairs).has(pair) { old @pairs } else { old @pairs + [pair] }
  claim @direction == old @direction and @edge_count == old @edge_count

  if @numbers.has(pair) { return }
  @numbers[pair] = @pairs.size
  @pairs.push(pair)
}

fn Survey.counts(self) -> Counts { Counts { nodes: @pairs.size, edges: @edge_count } }

// Whether an allowed move from this node shares the edge of its reverse. Each earlier node has
// tried all its moves, so this needs no record of the edges.
fn Survey.has_reverse(self, node: Size, step: Transition, allows: fn(Transition) -> Bool) -> Bool {
  proved require node <= @pairs.size
  claim result == is_shared(step, @pairs[..node], @direction, allows)

  @direction is :undirected
    and @numbers.get(step.to) is some(to)
    and to < node
    and allows(step.reversed())
}

// Searches breadth first, and stops as soon as it's over the limit.
fn survey(
  moves: MoveTable,
  starts: [Pair],
  allows: fn(Transition) -> Bool,
  direction: Direction,
  limit: Limit,
) -> Survey fails TooLarge {
  claim if succeeds {
    result.direction == direction
      and limit.allows(result.counts())
      and result.edge_count == moves.edges(result.pairs, direction, allows).size
      and moves.reaches(result.pairs, starts, allows)
      and (every start in starts { result.pairs.has(start) })
      and every step in moves.edges(result.pairs, direction, allows) { result.pairs.has(step.to) }
  }

  // The direction has no say in which pairs are found, or in what order.
  claim if succeeds { moves.is_search(result.pairs, starts, allows) }

  claim if fails TooLarge(refusal) {
    refusal.limit == limit
      and not limit.allows(refusal.needed)
      and moves.needs(refusal.needed, direction, starts, allows)
  }

  var found = Survey { direction }
  for done, start in starts {
    invariant every at in 0..done { found.pairs.has(starts[at]) }
    invariant found.pairs == without_repeats(starts[..done])

    found.add(start)
    proof starts_are_needed(moves, found, starts, allows)
    limit.check(found.counts())
  }

  // The list of pairs is its own queue.
  var node: Size = 0
  while node < found.pairs.size {
    invariant node <= found.pairs.size and limit.allows(found.counts())
    invariant found.edge_count == moves.edges(found.pairs[..node], direction, allows).size
    invariant found.pairs == moves.found_by(found.pairs[..node], starts, allows)
    invariant moves.is_in_turn(found.pairs[..node], starts, allows)

    from = found.pairs[node]
    spec earlier = found.pairs[..node]
    for at in 0..moves.count(from) {
      invariant node < found.pairs.size
        and found.pairs[..node] == earlier
        and found.pairs[node] == from
      invariant moves.reaches(found.pairs, starts, allows)
      invariant found.pairs
        == with_ends(moves.found_by(earlier, starts, allows), moves.all(from)[..at], allows)
      invariant found.edge_count
        == moves.edges(earlier, direction, allows).size
          + new_edges(moves.all(from)[..at], earlier, direction, allows).size
      invariant every step in moves.edges(earlier, direction, allows) { found.pairs.has(step.to) }
      invariant every step in new_edges(moves.all(from)[..at], earlier, direction, allows) {
        found.pairs.has(step.to)
      }

      step = moves.get(from, at)
      if not allows(step) or found.has_reverse(node, step, allows) { continue }
      found.add(step.to)
      found.edge_count += 1
      proof found_is_needed(moves, found, starts, allows, node, at + 1)
      limit.check(found.counts())
    }

    proof edges_grow(moves, found.pairs, direction, allows, node)
    node += 1
  }

  found
}

const changed_answer = "a rule has changed its answer"

// Tries the same moves again, and this time keeps them. A rule that changes its answer may now
// allow a move that the survey didn't count.
fn Survey.build(
  self,
  moves: MoveTable,
  limit: Limit,
  allows: fn(Transition) -> Bool,
) -> Graph<Pair, Move> {
  claim result.direction == @direction and result.nodes == @pairs
  claim result.edges.size <= limit.edges
  claim every pair in @pairs {
    pair.left < moves.left.size and pair.right < moves.right.size
  }

  claim every step in transitions(result) { moves.all(step.from).has(step) }
  claim transitions(result) == moves.edges(@pairs, @direction, allows)

  var graph = Graph<Pair, Move>.new(@direction, @pairs)
  for node, from in @pairs {
    invariant transitions(graph) == moves.edges(@pairs[..node], @direction, allows)

    proof moves_differ(moves, from)
    proof edges_grow(moves, @pairs, @direction, allows, node)
    for at in 0..moves.count(from) {
      invariant transitions(graph)
        == moves.edges(@pairs[..node], @direction, allows)
          + new_edges(moves.all(from)[..at], @pairs[..node], @direction, allows)

      step = moves.get(from, at)
      if not allows(step) or @has_reverse(node, step, allows) { continue }
      to = @numbers.get(step.to) else panic(changed_answer)
      if graph.edges.size >= limit.edges { panic(changed_answer) }
      graph.join(node, to, step.move)
    }
  }

  graph
}
