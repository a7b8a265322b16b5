// Paths through a graph, which are what the constructions translate back.

part of graphops

// A path, which may repeat nodes and edges. `edges[i]` leads from `nodes[i]` to `nodes[i + 1]`.
pub data Walk { nodes: List<Size>, edges: List<Size> } where nodes.size == edges.size + 1

// `position` is the first place in the walk's nodes that it can't get to.
pub data NotAWalk { position: Size }

NotAWalk is Shown {
  fn text(self) -> Text { "the walk leaves the graph at position {@position}" }
}

// The walk that stays at one node.
pub fn Walk.at(node: Size) -> Walk { Walk { nodes: [node], edges: [] } }

pub fn Walk.step(edit self, edge: Size, to: Size) {
  @edges.push(edge)
  @nodes.push(to)
}

pub fn Walk.end(self) -> Size { @nodes[@edges.size] }

fn Walk.reversed(self) -> Walk {
  claim result.nodes == @nodes.reversed() and result.edges == @edges.reversed()
  claim every original: Original {
    if original.direction is :undirected and original.has_walk(self) { original.has_walk(result) }
  }

  Walk { nodes: @nodes.reversed(), edges: @edges.reversed() }
}

fn Walk.extend(edit self, rest: Walk) {
  require rest.nodes[0] == @end()
  claim @nodes == old @nodes + rest.nodes[1..] and @edges == old @edges + rest.edges
  claim every original: Original {
    if original.has_walk(old self) and original.has_walk(rest) { original.has_walk(self) }
  }

  for at, edge in rest.edges { @step(edge, rest.nodes[at + 1]) }
}

pub spec fn Graph.has_walk(self, walk: Walk) -> Bool {
  walk.nodes[0] < @nodes.size and every at, edge in walk.edges {
    edge < @edges.size and @edges[edge].leads(walk.nodes[at], walk.nodes[at + 1], @direction)
  }
}

// Fails unless the walk can be followed in this graph.
pub fn Graph.check_walk(self, walk: Walk) fails NotAWalk {
  claim succeeds == @has_walk(walk)

  if not @has_node(walk.nodes[0]) { fail NotAWalk { position: 0 } }
  for at, number in walk.edges {
    edge = @edges.get(number) else fail NotAWalk { position: at + 1 }
    if not edge.leads(walk.nodes[at], walk.nodes[at + 1], @direction) {
      fail NotAWalk { position: at + 1 }
    }
  }
}

// Makes a walk from its nodes alone. Of parallel edges, it takes the first. It reads every edge of
// the graph once.
pub fn Graph.walk_through(self, nodes: [Size]) -> Walk fails NotAWalk {
  if nodes.is_empty() or not @has_node(nodes[0]) { fail NotAWalk { position: 0 } }

  var first_edges = Map<(Size, Size), Size?>()
  for at in 1..nodes.size {
    first_edges[@direction.ends(nodes[at - 1], nodes[at])] = none
  }

  for number, edge in reverse @edges {
    if edit first_edges.get(@direction.ends(edge.from, edge.to)) is some(first) { first = number }
  }

  var walk = Walk.at(nodes[0])
  for position in 1..nodes.size {
    ends = @direction.ends(nodes[position - 1], nodes[position])
    walk.step(first_edges[ends] else fail NotAWalk { position }, nodes[position])
  }

  walk
}

// A node that a search has reached, by `edge` from the branch at `parent`. A root has 0 hops, and
// its `edge` and `parent` mean nothing.
data Branch { node: Size, hops: Size, edge: Size = 0, parent: Size = 0 }

fn walk_from_root(tree: [Branch], tip: Size) -> Walk {
  claim if is_forest(tree) and tip < tree.size { is_path_to(tree, tip, result) }

  var branch = tree[tip], backward = Walk.at(branch.node)
  spec hops = branch.hops
  for done in 0..branch.hops {
    invariant if is_forest(tree) {
      branch == tree[ancestor(tree, tip, hops - done)]
        and (every at, node in backward.nodes { node == tree[ancestor(tree, tip, hops - at)].node })
        and every at, edge in backward.edges { edge == tree[ancestor(tree, tip, hops - at)].edge }
    }

    backward.step(branch.edge, tree[branch.parent].node)
    branch = tree[branch.parent]
  }

  backward.reversed()
}

// Each branch is a root, or is one hop beyond an earlier one.
spec fn is_forest(trees: [Branch]) -> Bool {
  every at, branch in trees {
    branch.hops == 0 or (branch.parent < at and branch.hops == trees[branch.parent].hops + 1)
  }
}

// Each branch is at a real node, and got there by a real edge.
spec fn Graph.has_forest(self, trees: [Branch]) -> Bool {
  is_forest(trees) and every branch in trees {
    branch.node < @nodes.size
      and if branch.hops > 0 {
        branch.edge < @edges.size
          and @edges[branch.edge].leads(trees[branch.parent].node, branch.node, @direction)
      }
  }
}

spec fn is_path_to(tree: [Branch], tip: Int, path: Walk) -> Bool {
  require is_forest(tree) and 0 <= tip < tree.size

  path.edges.size == tree[tip].hops
    and (every at, node in path.nodes { node == tree[ancestor(tree, tip, at)].node })
    and every at, edge in path.edges { edge == tree[ancestor(tree, tip, at + 1)].edge }
}

// The branch on the way to `tip` that's this many hops from the root.
spec fn ancestor(trees: [Branch], tip: Int, hops: Int) -> Int {
  require is_forest(trees) and 0 <= tip < trees.size and hops >= 0
  decreases tip
  claim 0 <= result <= tip and trees[result].hops == min(hops, trees[tip].hops)

  if trees[tip].hops <= hops { tip } else { ancestor(trees, trees[tip].parent, hops) }
}
