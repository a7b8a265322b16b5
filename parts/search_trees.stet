// The trees that the searches of powers and quotients grow, and the walks from their roots.

part of graphops

// A node that a search has reached, by `edge` from the branch at `parent`. A root has 0 hops, and
// its `edge` and `parent` mean nothing.
data Branch { node: Size, hops: Size, edge: Size = 0, parent: Size = 0 }

fn walk_from_root(tree: [Branch], tip: Size) -> Walk {
  claim if is_forest(tree) and tip < tree.size { is_path_to(tree, tip, result) }

  var branch = tree[tip], backward = Walk.at(branch.node)
  spec hops = branch.hops
  for done in 0..branch.hops {
    invariant if is_forest(tree) {
      branch == tree[ancestor(tree, tip, hops - done)]
        and (every at, node in backward.nodes { node == tree[ancestor(tree, tip, hops - at)].node })
        and every at, edge in backward.edges { edge == tree[ancestor(tree, tip, hops - at)].edge }
    }

    backward.step(branch.edge, tree[branch.parent].node)
    branch = tree[branch.parent]
  }

  backward.reversed()
}

// Each branch is a root, or is one hop beyond an earlier one.
spec fn is_forest(trees: [Branch]) -> Bool {
  every at, branch in trees {
    branch.hops == 0 or (branch.parent < at and branch.hops == trees[branch.parent].hops + 1)
  }
}

// Each branch is at a real node, and got there by a real edge.
spec fn Graph.has_forest(self, trees: [Branch]) -> Bool {
  is_forest(trees) and every branch in trees {
    branch.node < @nodes.size
      and if branch.hops > 0 {
        branch.edge < @edges.size
          and @edges[branch.edge].leads(trees[branch.parent].node, branch.node, @direction)
      }
  }
}

spec fn is_path_to(tree: [Branch], tip: Int, path: Walk) -> Bool {
  require is_forest(tree) and 0 <= tip < tree.size

  path.edges.size == tree[tip].hops
    and (every at, node in path.nodes { node == tree[ancestor(tree, tip, at)].node })
    and every at, edge in path.edges { edge == tree[ancestor(tree, tip, at + 1)].edge }
}

// The branch on the way to `tip` that's this many hops from the root.
spec fn ancestor(trees: [Branch], tip: Int, hops: Int) -> Int {
  require is_forest(trees) and 0 <= tip < trees.size and hops >= 0
  decreases tip
  claim 0 <= result <= tip and trees[result].hops == min(hops, trees[tip].hops)

  if trees[tip].hops <= hops { tip } else { ancestor(trees, trees[tip].parent, hops) }
}

proof fn ancestor_is_parent(trees: [Branch], tip: Int, hops: Int) {
  require is_forest(trees) and 0 <= tip < trees.size and 0 <= hops < trees[tip].hops

  about ancestor(trees, tip, hops)

  decreases tip

  claim ancestor(trees, tip, hops) == trees[ancestor(trees, tip, hops + 1)].parent

  if trees[tip].hops > hops + 1 { ancestor_is_parent(trees, trees[tip].parent, hops) }
}
