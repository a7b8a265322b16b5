// The breadth-first search for an original's way through the groups of a quotient's walk.

part of graphops

// Each branch is at a node of the original, and at the place in the walk that `positions` has for
// it. A way may pass a node again later in the walk, so `seen` has each `(position, node)`.
type WaySearch { tree: List<Branch>, positions: List<Size>, seen: Set<(Size, Size)> }
  claim is_forest(@tree) and @positions.size == @tree.size

fn WaySearch.new(starts: [Size]) -> WaySearch {
  WaySearch {
    tree: starts.map(node => Branch { node, hops: 0 }),
    positions: List.filled(starts.size, Size(0)),
    seen: Set.of(starts.map(node => (Size(0), node))),
  }
}

// Adds a branch for an exit from `parent`, unless its node has been reached at that position.
fn WaySearch.add(edit self, parent: Size, exit: Neighbor, position: Size) {
  if not @seen.add((position, exit.node)) { return }
  @tree.push(Branch { node: exit.node, hops: @tree[parent].hops + 1, edge: exit.edge, parent })
  @positions.push(position)
}

// Does the search for `translate`, which has checked the arguments. It's inline to keep short
// translations quick.
inline fn Quotient.shortest_way(self, walk: Walk, from: Int?, to: Int?) -> Walk fails NoWayThrough {
  proved require @graph.has_walk(walk)
  claim if succeeds {
    every original: Original, policy: Policy {
      if @comes_from(original, policy) {
        original.has_walk(result)
          and @goes_the_same_way(result, result.edges.size, walk, walk.edges.size)
      }
    }
  }

  claim if succeeds {
    (from is none or from == result.nodes[0]) and (to is none or to == result.end())
  }

  // The tree is its own queue.
  var search = WaySearch.new(@starts_in(walk.nodes[0], from)), tip: Size = 0
  while tip < search.tree.size {
    invariant @is_on_track(search, walk, from)

    if search.positions[tip] == walk.edges.size and (to is none or to == search.tree[tip].node) {
      path = walk_from_root(search.tree, tip)
      proof path_keeps_to_walk(
        self, walk, search.tree, search.positions, tip, path, path.edges.size,
      )
      return path
    }

    for (exit, position) in @ways_on(search.tree[tip].node, walk, search.positions[tip]) {
      search.add(tip, exit, position)
    }

    tip += 1
  }

  fail NoWayThrough { position: search.positions.max() else 0 }
}

// The members of a group that a translation may start at.
fn Quotient.starts_in(self, group: Size, from: Int?) -> List<Size> {
  node = from else return @graph.nodes[group].members
  if @plan.new_nodes.get(node) == group { [node] } else { [] }
}

// The exits that take the walk's next step or stay in the group, each with the position after it.
fn Quotient.ways_on(self, node: Size, walk: Walk, position: Size) -> List<(Neighbor, Size)> {
  claim every (exit, next) in result {
    (next == position and @inner_exits[node].has(exit))
      or (next == position + 1
        and position < walk.edges.size
        and @step_exits[node].has(exit)
        and exit.edge < @plan.new_edges.size
        and @plan.new_edges[exit.edge] == walk.edges[position])
  }

  var ways = List<(Neighbor, Size)>()
  if walk.edges.get(position) is some(step) {
    for exit in @plan.skip_to(step, @step_exits[node]) {
      if @plan.new_edges[exit.edge] != step { break }
      ways.push((exit, position + 1))
    }
  }

  for exit in @inner_exits[node] { ways.push((exit, position)) }
  ways
}

// Each root is at `from`, if that's given, and each branch is a real way to its position in the
// walk.
spec fn Quotient.is_on_track(self, search: WaySearch, walk: Walk, from: Int?) -> Bool {
  (every branch in search.tree { branch.hops > 0 or from is none or from == branch.node })
    and every original: Original, policy: Policy {
      if @comes_from(original, policy) {
        original.has_forest(search.tree) and @keeps_to(walk, search.tree, search.positions)
      }
    }
}
