// Merges the nodes that share a key, and applies the caller's policy to the edges.

part of graphops

pub type Loops = keep | drop
pub type Parallels = keep | merge

// What to do with the edges that are self-loops or parallel once the nodes are merged, whether or
// not they were before. Self-loops on one node are parallel to each other.
pub data Policy { loops: Loops, parallels: Parallels }

pub const keep_all: Policy = Policy { loops: :keep, parallels: :keep }
pub const simple: Policy = Policy { loops: :drop, parallels: :merge }

// The origin of a merged node: the nodes that have this key, in order.
pub data Group<K: Owned, Member: Owned> { key: K, members: List<Member> }

// Where each node and edge of an original will go. This gives the result's size before it's built.
type MergePlan<K: Key + Copy + Owned> {
  direction: Direction,
  groups: Map<K, Size>,
  new_nodes: List<Size>,
  new_edges: List<Size?>,
  ends: List<(Size, Size)>,
}
  claim every pair in @ends { pair.0 < @groups.size and pair.1 < @groups.size }
  // Groups are numbered in the Map's order, and each has a node.
  claim every at, entry in @groups.entry_list() { entry.value == at and @new_nodes.has(at) }

fn plan_merge<N: Owned, E: Owned, K: Key + Copy + Owned>(
  original: Graph<N, E>,
  key: fn(Size, N) -> K,
  policy: Policy,
) -> MergePlan<K> {
  claim result.direction == original.direction and result.new_nodes.size == original.nodes.size
  claim every number, node in original.nodes {
    result.groups.get(key(number, node)) == result.new_nodes[number]
  }

  claim result.new_edges.size == original.edges.size
  claim are_placed(original, result.new_nodes, result.new_edges, result.ends, policy)

  var groups = Map<K, Size>(), new_nodes = List<Size>()
  for number, node in original.nodes {
    invariant every at, entry in groups.entry_list() { entry.value == at and new_nodes.has(at) }
    invariant every at in 0..number { groups.get(key(at, original.nodes[at])) == new_nodes[at] }
    invariant every group in new_nodes { group < groups.size }

    unused = groups.size
    new_nodes.push(groups.get_or_insert(key(number, node), unused))
  }

  (new_edges, ends) = place_edges(original, new_nodes, policy)
  MergePlan { direction: original.direction, groups, new_nodes, new_edges, ends }
}

// Returns the new edge for each old one, or none if it's dropped, and the ends of each new edge.
fn place_edges<N: Owned, E: Owned>(
  original: Graph<N, E>,
  new_nodes: [Size],
  policy: Policy,
) -> (List<Size?>, List<(Size, Size)>) {
  require new_nodes.size == original.nodes.size
  claim every pair in result.1 { new_nodes.has(pair.0) and new_nodes.has(pair.1) }
  claim result.0.size == original.edges.size
  claim are_placed(original, new_nodes, result.0, result.1, policy)

  var new_edges = List<Size?>(), ends = List<(Size, Size)>(), merged = Map<(Size, Size), Size>()
  for edge in original.edges {
    invariant every pair, at in merged {
      at < ends.size and pair == original.direction.ends(ends[at].0, ends[at].1)
    }

    (from, to) = (new_nodes[edge.from], new_nodes[edge.to])
    if from == to and policy.loops is :drop {
      new_edges.push(none)
      continue
    }

    new_edge = match policy.parallels {
      :keep => ends.size
      :merge => merged.get_or_insert(original.direction.ends(from, to), ends.size)
    }

    new_edges.push(new_edge)
    if new_edge == ends.size { ends.push((from, to)) }
  }

  (new_edges, ends)
}

fn MergePlan.counts(self) -> Counts { Counts { nodes: @groups.size, edges: @ends.size } }

fn MergePlan.dropped_edges(self) -> List<Size> {
  var dropped = List<Size>()
  for edge, new_edge in @new_edges {
    if new_edge is none { dropped.push(edge) }
  }

  dropped
}

fn MergePlan.build(self) -> Graph<Group<K, Size>, List<Size>> {
  claim result.counts() == @counts() and result.direction == @direction
  claim every at, edge in result.edges { (edge.from, edge.to) == @ends[at] }
  claim lists_sources(result.edges, @new_edges)
  claim lists_members(result.nodes, @new_nodes)
  claim every at, group in result.nodes { group.key == @groups.entry_list()[at].key }

  var nodes = @groups.map((key, _) => Group<K, Size> { key, members: [] })
  for node, group in @new_nodes { nodes[group].members.push(node) }

  var edges = @ends.map(((from, to)) => Edge { from, to, data: List<Size>() })
  for number, new_edge in @new_edges {
    if new_edge is some(at) { edges[at].data.push(number) }
  }

  Graph { direction: @direction, nodes, edges }
}

// An edge is dropped exactly when the policy says so. Any other goes to an edge between its groups.
spec fn are_placed<N: Owned, E: Owned>(
  original: Graph<N, E>,
  new_nodes: [Size],
  new_edges: [Size?],
  ends: [(Size, Size)],
  policy: Policy,
) -> Bool {
  new_nodes.size == original.nodes.size
    and new_edges.size <= original.edges.size
    and every number, new_edge in new_edges {
      from = new_nodes[original.edges[number].from]
      to = new_nodes[original.edges[number].to]
      (new_edge is none) == (from == to and policy.loops is :drop)
        and if new_edge is some(at) {
          at < ends.size
            and (ends[at] == (from, to)
              or (original.direction is :undirected and ends[at] == (to, from)))
        }
    }
}

// Each new edge names all of the old edges that went to it, and no others.
spec fn lists_sources(edges: [Edge<List<Size>>], new_edges: [Size?]) -> Bool {
  (every at, edge in edges {
    every source in edge.data { source < new_edges.size and new_edges[source] == at }
  })
    and every source, new_edge in new_edges {
      if new_edge is some(at) { at < edges.size and edges[at].data.has(source) }
    }
}

// Each group names all of the nodes that went to it, in order, and no others.
spec fn lists_members<K: Owned>(groups: [Group<K, Size>], new_nodes: [Size]) -> Bool {
  (every at, group in groups {
    is_rising(group.members)
      and every member in group.members { member < new_nodes.size and new_nodes[member] == at }
  }) and every node, at in new_nodes { at < groups.size and groups[at].members.has(node) }
}

spec fn is_rising(numbers: [Size]) -> Bool {
  every at in 1..numbers.size { numbers[at - 1] < numbers[at] }
}
