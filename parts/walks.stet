// Paths through a graph, which are what the constructions translate back.

part of graphops

// A path, which may repeat nodes and edges. `edges[i]` leads from `nodes[i]` to `nodes[i + 1]`.
pub data Walk { nodes: List<Size>, edges: List<Size> } where nodes.size == edges.size + 1

// `position` is the first place in the walk's nodes that it can't get to.
pub data NotAWalk { position: Size }

NotAWalk is Shown {
  fn text(self) -> Text { "the walk leaves the graph at position {@position}" }
}

// The walk that stays at one node.
pub fn Walk.at(node: Size) -> Walk { Walk { nodes: [node], edges: [] } }

pub fn Walk.step(edit self, edge: Size, to: Size) {
  @edges.push(edge)
  @nodes.push(to)
}

pub fn Walk.end(self) -> Size { @nodes[@edges.size] }

fn Walk.reversed(self) -> Walk {
  claim result.nodes == @nodes.reversed() and result.edges == @edges.reversed()
  claim every original: Original {
    if original.direction is :undirected and original.has_walk(self) { original.has_walk(result) }
  }

  Walk { nodes: @nodes.reversed(), edges: @edges.reversed() }
}

fn Walk.extend(edit self, rest: Walk) {
  require rest.nodes[0] == @end()
  claim @nodes == old @nodes + rest.nodes[1..] and @edges == old @edges + rest.edges
  claim every original: Original {
    if original.has_walk(old self) and original.has_walk(rest) { original.has_walk(self) }
  }

  for at, edge in rest.edges { @step(edge, rest.nodes[at + 1]) }
}

pub spec fn Graph.has_walk(self, walk: Walk) -> Bool {
  walk.nodes[0] < @nodes.size and every at, edge in walk.edges {
    edge < @edges.size and @edges[edge].leads(walk.nodes[at], walk.nodes[at + 1], @direction)
  }
}

// Fails unless the walk can be followed in this graph.
pub fn Graph.check_walk(self, walk: Walk) fails NotAWalk {
  claim succeeds == @has_walk(walk)

  if not @has_node(walk.nodes[0]) { fail NotAWalk { position: 0 } }
  for at, number in walk.edges {
    edge = @edges.get(number) else fail NotAWalk { position: at + 1 }
    if not edge.leads(walk.nodes[at], walk.nodes[at + 1], @direction) {
      fail NotAWalk { position: at + 1 }
    }
  }
}

// Makes a walk from its nodes alone. Of parallel edges, it takes the first. It reads every edge of
// the graph once, so use `walks_through` to make many.
pub fn Graph.walk_through(self, nodes: [Size]) -> Walk fails NotAWalk {
  claim if succeeds { @is_walk_through(nodes, result) }
  claim if fails NotAWalk(failure) { @is_left_at(nodes, failure.position) }

  if not @has_start(nodes) { fail NotAWalk { position: 0 } }
  @follow(nodes, @first_edges([copy nodes]))
}

// What `walk_through` returns for some nodes, or fails with.
pub type WalkOutcome = walk(Walk) | not_a_walk(NotAWalk)

// Does what `walk_through` does for each list of nodes, and reads the graph just once for them all.
pub fn Graph.walks_through(self, trips: [List<Size>]) -> List<WalkOutcome> {
  claim result.size == trips.size and every at, outcome in result {
    match outcome {
      :walk(walk) => @is_walk_through(trips[at], walk)
      :not_a_walk(failure) => @is_left_at(trips[at], failure.position)
    }
  }

  first_edges = @first_edges(trips)
  trips.map(nodes => WalkOutcome.walk(@follow(nodes, first_edges)) catch e { :not_a_walk(e) })
}

// Either way gives the same walk or the same failure, whatever other trips come with it.
pub proof fn walks_are_the_same(graph: Original, trips: [List<Size>], at: Size) {
  require at < trips.size
  claim match graph.walks_through(trips)[at] {
    :walk(walk) => graph.walk_through(trips[at]) == walk
    :not_a_walk(failure) => graph.walk_through(trips[at]) fails NotAWalk(alone) and alone == failure
  }
}

// The first edge that makes each of some steps, if any does. A step's key is its `Direction.ends`.
type FirstEdges = Map<(Size, Size), Size?>

fn Graph.first_edges(self, trips: [List<Size>]) -> FirstEdges {
  claim @has_first_edges(result) and every nodes in trips { has_steps(result, nodes, @direction) }

  var first_edges = FirstEdges()
  for nodes in trips {
    for at in 1..nodes.size {
      first_edges[@direction.ends(nodes[at - 1], nodes[at])] = none
    }
  }

  for number, edge in reverse @edges {
    invariant every ends, first in first_edges {
      ends == @direction.ends(ends.0, ends.1) and @is_first_edge(first, ends.0, ends.1, number)
    }

    if edit first_edges.get(@direction.ends(edge.from, edge.to)) is some(first) { first = number }
  }

  first_edges
}

fn Graph.follow(self, nodes: [Size], first_edges: FirstEdges) -> Walk fails NotAWalk {
  proved require @has_first_edges(first_edges) and has_steps(first_edges, nodes, @direction)
  claim if succeeds { @is_walk_through(nodes, result) }
  claim if fails NotAWalk(failure) { @is_left_at(nodes, failure.position) }

  if not @has_start(nodes) { fail NotAWalk { position: 0 } }
  var walk = Walk.at(nodes[0])
  for position in 1..nodes.size {
    invariant @is_walk_through(nodes[..position], walk)

    ends = @direction.ends(nodes[position - 1], nodes[position])
    walk.step(first_edges[ends] else fail NotAWalk { position }, nodes[position])
  }

  walk
}

fn Graph.has_start(self, nodes: [Size]) -> Bool { not nodes.is_empty() and @has_node(nodes[0]) }

// The walk has these nodes, and takes the first edge that leads from each to the next.
pub spec fn Graph.is_walk_through(self, nodes: [Size], walk: Walk) -> Bool {
  walk.nodes == nodes and @has_walk(walk) and every at, edge in walk.edges {
    every earlier in 0..edge {
      not @edges[earlier].leads(nodes[at], nodes[at + 1], @direction)
    }
  }
}

// This is the first position in the nodes that a walk can't get to.
pub spec fn Graph.is_left_at(self, nodes: [Size], position: Int) -> Bool {
  if nodes.size == 0 or nodes[0] >= @nodes.size { return position == 0 }
  0 < position < nodes.size and every at in 1..=position {
    (at < position) == any edge in @edges { edge.leads(nodes[at - 1], nodes[at], @direction) }
  }
}

spec fn has_steps(first_edges: FirstEdges, nodes: [Size], direction: Direction) -> Bool {
  every at in 1..nodes.size { first_edges.has(direction.ends(nodes[at - 1], nodes[at])) }
}

spec fn Graph.has_first_edges(self, first_edges: FirstEdges) -> Bool {
  every ends, first in first_edges {
    ends == @direction.ends(ends.0, ends.1) and @is_first_edge(first, ends.0, ends.1, 0)
  }
}

// Of the edges from `start` on, this is the first that leads from one node to the other.
spec fn Graph.is_first_edge(self, first: Size?, from: Size, to: Size, start: Size) -> Bool {
  end = first else @edges.size
  (if first is some(number) {
    number < @edges.size and @edges[number].leads(from, to, @direction)
  }) and every earlier in start..end { not @edges[earlier].leads(from, to, @direction) }
}

// A node that a search has reached, by `edge` from the branch at `parent`. A root has 0 hops, and
// its `edge` and `parent` mean nothing.
data Branch { node: Size, hops: Size, edge: Size = 0, parent: Size = 0 }

fn walk_from_root(tree: [Branch], tip: Size) -> Walk {
  claim if is_forest(tree) and tip < tree.size { is_path_to(tree, tip, result) }

  var branch = tree[tip], backward = Walk.at(branch.node)
  spec hops = branch.hops
  for done in 0..branch.hops {
    invariant if is_forest(tree) {
      branch == tree[ancestor(tree, tip, hops - done)]
        and (every at, node in backward.nodes { node == tree[ancestor(tree, tip, hops - at)].node })
        and every at, edge in backward.edges { edge == tree[ancestor(tree, tip, hops - at)].edge }
    }

    backward.step(branch.edge, tree[branch.parent].node)
    branch = tree[branch.parent]
  }

  backward.reversed()
}

// Each branch is a root, or is one hop beyond an earlier one.
spec fn is_forest(trees: [Branch]) -> Bool {
  every at, branch in trees {
    branch.hops == 0 or (branch.parent < at and branch.hops == trees[branch.parent].hops + 1)
  }
}

// Each branch is at a real node, and got there by a real edge.
spec fn Graph.has_forest(self, trees: [Branch]) -> Bool {
  is_forest(trees) and every branch in trees {
    branch.node < @nodes.size
      and if branch.hops > 0 {
        branch.edge < @edges.size
          and @edges[branch.edge].leads(trees[branch.parent].node, branch.node, @direction)
      }
  }
}

spec fn is_path_to(tree: [Branch], tip: Int, path: Walk) -> Bool {
  require is_forest(tree) and 0 <= tip < tree.size

  path.edges.size == tree[tip].hops
    and (every at, node in path.nodes { node == tree[ancestor(tree, tip, at)].node })
    and every at, edge in path.edges { edge == tree[ancestor(tree, tip, at + 1)].edge }
}

// The branch on the way to `tip` that's this many hops from the root.
spec fn ancestor(trees: [Branch], tip: Int, hops: Int) -> Int {
  require is_forest(trees) and 0 <= tip < trees.size and hops >= 0
  decreases tip
  claim 0 <= result <= tip and trees[result].hops == min(hops, trees[tip].hops)

  if trees[tip].hops <= hops { tip } else { ancestor(trees, trees[tip].parent, hops) }
}
