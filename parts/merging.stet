// Merges the nodes that share a key, and applies the caller's policy to the edges.

part of graphops

pub type Loops = keep | drop
pub type Parallels = keep | merge

// What to do with the edges that are self-loops or parallel once the nodes are merged, whether or
// not they were before. Self-loops on one node are parallel to each other.
pub data Policy { loops: Loops, parallels: Parallels }

pub const keep_all: Policy = Policy { loops: :keep, parallels: :keep }
pub const simple: Policy = Policy { loops: :drop, parallels: :merge }

// The origin of a merged node: the nodes that have this key, in order.
pub data Group<K: Owned, Member: Owned> { key: K, members: List<Member> }

// Where each node and edge of an original will go. This gives the result's size before it's built.
type MergePlan<K: Key + Copy + Owned> {
  direction: Direction,
  groups: Map<K, Size>,
  new_nodes: List<Size>,
  new_edges: List<Size?>,
  ends: List<(Size, Size)>,
}
  claim every pair in @ends { pair.0 < @groups.size and pair.1 < @groups.size }
  // Groups are numbered in the Map's order, and each has a node.
  claim every at, entry in @groups.entry_list() { entry.value == at and @new_nodes.has(at) }

fn plan_merge<N: Owned, E: Owned, K: Key + Copy + Owned>(
  original: Graph<N, E>,
  key: fn(Size, N) -> K,
  policy: Policy,
) -> MergePlan<K> {
  claim result.direction == original.direction and result.new_nodes.size == original.nodes.size
  claim every number, node in original.nodes {
    result.groups.get(key(number, node)) == result.new_nodes[number]
  }

  claim result.new_edges.size == original.edges.size
  claim are_placed(original, result.new_nodes, result.new_edges, result.ends, policy)
  claim obeys_parallels(result.new_edges, result.ends, original.direction, policy.parallels)

  var groups = Map<K, Size>(), new_nodes = List<Size>()
  for number, node in original.nodes {
    invariant every at, entry in groups.entry_list() { entry.value == at and new_nodes.has(at) }
    invariant every at in 0..number { groups.get(key(at, original.nodes[at])) == new_nodes[at] }

    unused = groups.size
    new_nodes.push(groups.get_or_insert(key(number, node), unused))
  }

  (new_edges, ends) = place_edges(original, new_nodes, policy)
  MergePlan { direction: original.direction, groups, new_nodes, new_edges, ends }
}

// Returns the new edge for each old one, or none if it's dropped, and the ends of each new edge.
fn place_edges<N: Owned, E: Owned>(
  original: Graph<N, E>,
  new_nodes: [Size],
  policy: Policy,
) -> (List<Size?>, List<(Size, Size)>) {
  require new_nodes.size == original.nodes.size
  claim every pair in result.1 { new_nodes.has(pair.0) and new_nodes.has(pair.1) }
  claim result.0.size == original.edges.size
  claim are_placed(original, new_nodes, result.0, result.1, policy)
  claim obeys_parallels(result.0, result.1, original.direction, policy.parallels)

  var new_edges = List<Size?>(), ends = List<(Size, Size)>(), merged = Map<(Size, Size), Size>()
  for edge in original.edges {
    invariant every pair, at in merged {
      at < ends.size and pair == original.direction.ends(ends[at].0, ends[at].1)
    }

    invariant if policy.parallels is :merge {
      every at, pair in ends { merged.get(original.direction.ends(pair.0, pair.1)) == at }
    }

    (from, to) = (new_nodes[edge.from], new_nodes[edge.to])
    if from == to and policy.loops is :drop {
      new_edges.push(none)
      continue
    }

    new_edge = match policy.parallels {
      :keep => ends.size
      :merge => merged.get_or_insert(original.direction.ends(from, to), ends.size)
    }

    new_edges.push(new_edge)
    if new_edge == ends.size { ends.push((from, to)) }
  }

  (new_edges, ends)
}

fn MergePlan.counts(self) -> Counts { Counts { nodes: @groups.size, edges: @ends.size } }

fn MergePlan.dropped_edges(self) -> List<Size> {
  var dropped = List<Size>()
  for edge, new_edge in @new_edges {
    if new_edge is none { dropped.push(edge) }
  }

  dropped
}

// For each node, the edges that leave it, in order of the new edges that they became, and then in
// their own order.
fn MergePlan.sorted_exits<K: Key + Copy + Owned, N: Owned, E: Owned>(
  self,
  original: Graph<N, E>,
) -> List<List<Neighbor>> {
  proved require @new_edges.size == original.edges.size
  claim original.has_exits(result) and original.has_every_exit(result)
  claim every list in result { @is_by_rank(list) }

  var lists = original.exits()
  for edit list in lists { list.sort_by(exit => @rank(exit)) }
  lists
}

// The new edge that an exit became. Those that were dropped come first.
fn MergePlan.rank(self, exit: Neighbor) -> Int { @new_edges[exit.edge] else -1 }

spec fn MergePlan.is_by_rank(self, exits: [Neighbor]) -> Bool {
  every at, exit in exits {
    exit.edge < @new_edges.size and every earlier in 0..at {
      exits[earlier].edge < @new_edges.size and @rank(exits[earlier]) <= @rank(exit)
    }
  }
}

// A node's sorted exits, from the first that became this edge, if any did.
fn MergePlan.skip_to(self, new_edge: Size, exits: [Neighbor]) -> [Neighbor] {
  exits[exits.partition_point(exit => @rank(exit) < new_edge)..]
}

fn MergePlan.build(self) -> Graph<Group<K, Size>, List<Size>> {
  claim result.counts() == @counts() and result.direction == @direction
  claim every at, edge in result.edges { (edge.from, edge.to) == @ends[at] }
  claim lists_sources(result.edges, @new_edges)
  claim lists_members(result.nodes, @new_nodes)
  claim every at, group in result.nodes { group.key == @groups.entry_list()[at].key }

  var nodes = @groups.map((key, _) => Group<K, Size> { key, members: [] })
  for node, group in @new_nodes { nodes[group].members.push(node) }

  var edges = @ends.map(((from, to)) => Edge { from, to, data: List<Size>() })
  for number, new_edge in @new_edges {
    if new_edge is some(at) { edges[at].data.push(number) }
  }

  Graph { direction: @direction, nodes, edges }
}

// An edge is dropped exactly when the policy says so. Any other goes to an edge between its groups.
spec fn are_placed<N: Owned, E: Owned>(
  original: Graph<N, E>,
  new_nodes: [Size],
  new_edges: [Size?],
  ends: [(Size, Size)],
  policy: Policy,
) -> Bool {
  new_nodes.size == original.nodes.size
    and new_edges.size <= original.edges.size
    and every number, new_edge in new_edges {
      from = new_nodes[original.edges[number].from]
      to = new_nodes[original.edges[number].to]
      (new_edge is none) == (from == to and policy.loops is :drop)
        and if new_edge is some(at) {
          at < ends.size
            and (ends[at] == (from, to)
              or (original.direction is :undirected and ends[at] == (to, from)))
        }
    }
}

// Each new edge has an old one behind it. If parallel edges are kept, no two old edges share a new
// one, and if they're merged, no two new edges are parallel.
spec fn obeys_parallels(
  new_edges: [Size?],
  ends: [(Size, Size)],
  direction: Direction,
  parallels: Parallels,
) -> Bool {
  (every at, _ in ends { new_edges.has(at) }) and match parallels {
    :keep => every number, new_edge in new_edges {
      every earlier in 0..number { new_edge is none or new_edges[earlier] != new_edge }
    }
    :merge => every at, (from, to) in ends {
      every earlier in 0..at {
        ends[earlier] != (from, to) and (direction is :directed or ends[earlier] != (to, from))
      }
    }
  }
}

// Each new edge names all of the old edges that went to it, in order, and no others.
spec fn lists_sources(edges: [Edge<List<Size>>], new_edges: [Size?]) -> Bool {
  (every at, edge in edges {
    is_rising(edge.data)
      and every source in edge.data { source < new_edges.size and new_edges[source] == at }
  })
    and every source, new_edge in new_edges {
      if new_edge is some(at) { at < edges.size and edges[at].data.has(source) }
    }
}

// Each group names all of the nodes that went to it, in order, and no others.
spec fn lists_members<K: Owned>(groups: [Group<K, Size>], new_nodes: [Size]) -> Bool {
  (every at, group in groups {
    is_rising(group.members)
      and every member in group.members { member < new_nodes.size and new_nodes[member] == at }
  }) and every node, at in new_nodes { at < groups.size and groups[at].members.has(node) }
}

spec fn is_rising(numbers: [Size]) -> Bool {
  every at, number in numbers {
    every earlier in 0..at { numbers[earlier] < number }
  }
}

// What a policy promises, in terms of the merged graph alone, whose edges list their sources.
pub spec fn Policy.is_obeyed_by<N: Owned, S: Owned>(self, graph: Graph<N, List<S>>) -> Bool {
  every at, edge in graph.edges {
    edge.data.size > 0 and (@loops is :keep or edge.from != edge.to) and match @parallels {
      :keep => edge.data.size == 1
      :merge => every earlier in 0..at {
        not graph.edges[earlier].leads(edge.from, edge.to, graph.direction)
      }
    }
  }
}
