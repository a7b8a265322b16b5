// Products of two graphs. A node is a place in each graph, and an edge is a move in one or both.

part of graphops

pub table ProductKind | moves_one: Bool | moves_both: Bool {
  cartesian           | true            | false
  tensor              | false           | true
  strong              | true            | true
}

// The origin of a product's node, which is a node of each original.
pub data Pair { left: Size, right: Size }

// What an edge of a product does in one original: it stays at a node, or follows an edge.
pub type Motion = stays(Size) | follows(Size)

// The origin of a product's edge.
pub data Move { left: Motion, right: Motion }

pub type Product { pub readonly graph: Graph<Pair, Move>, left_count: Size, right_count: Size }

// The exact size of `product(left, right, kind, …)`.
pub fn product_size<A: Owned, E: Owned, B: Owned, F: Owned>(
  left: Graph<A, E>,
  right: Graph<B, F>,
  kind: ProductKind,
) -> Counts fails MixedDirections {
  if left.direction != right.direction { fail MixedDirections {} }

  var edges: i128 = 0
  if kind.moves_one {
    edges += i128(left.edges.size) * right.nodes.size + i128(right.edges.size) * left.nodes.size
  }

  if kind.moves_both {
    edges += i128(left.edges.size) * right.edges.size
    edges += i128(left.two_way_count()) * right.two_way_count()
  }

  Counts { nodes: i128(left.nodes.size) * right.nodes.size, edges }
}

// Builds the graph whose nodes are pairs. An edge moves in exactly one of the originals
// (:cartesian), in both (:tensor), or in either way (:strong).
//
// Each parallel edge and self-loop is a move of its own. Two undirected edges make two moves in
// both, which cross like an X, or just one if either is a self-loop.
pub fn product<A: Owned, E: Owned, B: Owned, F: Owned>(
  left: Graph<A, E>,
  right: Graph<B, F>,
  kind: ProductKind,
  limit: Limit,
) -> Product fails MixedDirections | TooLarge {
  claim succeeds
    == (left.direction == right.direction and limit.allows(product_size(left, right, kind)))
  claim if succeeds { result.graph.counts() == product_size(left, right, kind) }
  claim if succeeds {
    result.graph.is_within(limit) and result.comes_from(left, right)
  }

  claim if fails { build_product never called }

  limit.check(product_size(left, right, kind))
  build_product(left, right, kind)
}

fn build_product<A: Owned, E: Owned, B: Owned, F: Owned>(
  left: Graph<A, E>,
  right: Graph<B, F>,
  kind: ProductKind,
) -> Product {
  var edges = List<Edge<Move>>()
  if kind.moves_one { add_single_moves(edit edges, left, right) }
  if kind.moves_both { add_double_moves(edit edges, left, right) }
  Product {
    graph: Graph {
      direction: left.direction,
      nodes: all_pairs(left.nodes.size, right.nodes.size),
      edges,
    },
    left_count: left.nodes.size,
    right_count: right.nodes.size,
  }
}

fn pair_number(left: Size, right: Size, right_count: Size) -> Size { left * right_count + right }

fn all_pairs(left_count: Size, right_count: Size) -> List<Pair> {
  List.filled_by(left_count * right_count, node => Pair {
    left: node / right_count,
    right: node % right_count,
  })
}

fn add_single_moves<A: Owned, E: Owned, B: Owned, F: Owned>(
  edit edges: List<Edge<Move>>,
  left: Graph<A, E>,
  right: Graph<B, F>,
) {
  claim edges.size
    == old edges.size + left.edges.size * right.nodes.size + right.edges.size * left.nodes.size
  claim if are_true_moves(old edges, left, right) { are_true_moves(edges, left, right) }

  width = right.nodes.size
  for number, edge in left.edges {
    for node in 0..right.nodes.size {
      move = Move { left: :follows(number), right: :stays(node) }
      edges.push(move_edge((edge.from, node), (edge.to, node), move, width))
    }
  }

  for number, edge in right.edges {
    for node in 0..left.nodes.size {
      move = Move { left: :stays(node), right: :follows(number) }
      edges.push(move_edge((node, edge.from), (node, edge.to), move, width))
    }
  }
}

fn add_double_moves<A: Owned, E: Owned, B: Owned, F: Owned>(
  edit edges: List<Edge<Move>>,
  left: Graph<A, E>,
  right: Graph<B, F>,
) {
  claim edges.size
    == old edges.size
      + left.edges.size * right.edges.size
      + left.two_way_count() * right.two_way_count()
  claim if are_true_moves(old edges, left, right) { are_true_moves(edges, left, right) }

  width = right.nodes.size
  for left_number, a in left.edges {
    // Each pair of edges has made one move, and a second if both are two-way.
    invariant edges.size
      == old edges.size
        + left_number * right.edges.size
        + left.two_way_before(left_number) * right.two_way_count()

    spec before = edges.size
    for right_number, b in right.edges {
      invariant edges.size
        == before
          + right_number
          + if a.is_two_way(left.direction) { right.two_way_before(right_number) } else { 0 }

      move = Move { left: :follows(left_number), right: :follows(right_number) }
      edges.push(move_edge((a.from, b.from), (a.to, b.to), move, width))
      if a.is_two_way(left.direction) and b.is_two_way(right.direction) {
        edges.push(move_edge((a.from, b.to), (a.to, b.from), move, width))
      }
    }
  }
}

fn move_edge(from: (Size, Size), to: (Size, Size), move: Move, right_count: Size) -> Edge<Move> {
  Edge {
    from: pair_number(from.0, from.1, right_count),
    to: pair_number(to.0, to.1, right_count),
    data: move,
  }
}

// The product's node for a node of each original.
pub fn Product.node_of(self, left: Int, right: Int) -> Size fails NoSuchNode {
  pair = real_pair(left, right, @left_count, @right_count)
  pair_number(pair.left, pair.right, @right_count)
}

fn real_pair(left: Int, right: Int, left_count: Size, right_count: Size) -> Pair fails NoSuchNode {
  if not 0 <= left < left_count { fail NoSuchNode { node: left } }
  if not 0 <= right < right_count { fail NoSuchNode { node: right } }
  Pair { left, right }
}

// Splits a walk in the product into its walks in the left and the right original. A step that stays
// put in one is left out of that one's walk.
pub fn Product.translate(self, walk: Walk) -> (Walk, Walk) fails NotAWalk {
  claim succeeds == @graph.has_walk(walk)
  claim if succeeds {
    every a: Original, b: Original {
      if @comes_from(a, b) {
        a.has_walk(result.0)
          and b.has_walk(result.1)
          and has_same_ends(@graph, walk, result.0, result.1)
      }
    }
  }

  claim if succeeds { has_same_edges(@graph, walk, result.0, result.1) }

  split_walk(@graph, walk)
}

fn split_walk(graph: Graph<Pair, Move>, walk: Walk) -> (Walk, Walk) fails NotAWalk {
  claim succeeds == graph.has_walk(walk)
  claim if succeeds {
    every a: Original, b: Original {
      if is_part_of_product(graph, a, b) {
        a.has_walk(result.0)
          and b.has_walk(result.1)
          and has_same_ends(graph, walk, result.0, result.1)
      }
    }
  }

  claim if succeeds { has_same_edges(graph, walk, result.0, result.1) }

  graph.check_walk(walk)
  start = graph.nodes[walk.nodes[0]]
  var left = Walk.at(start.left), right = Walk.at(start.right)
  for at, number in walk.edges {
    invariant every a: Original, b: Original {
      if is_part_of_product(graph, a, b) {
        a.has_walk(left)
          and b.has_walk(right)
          and graph.nodes[walk.nodes[at]] == Pair { left: left.end(), right: right.end() }
      }
    }

    move = graph.edges[number].data
    pair = graph.nodes[walk.nodes[at + 1]]
    if move.left is :follows(edge) { left.step(edge, pair.left) }
    if move.right is :follows(edge) { right.step(edge, pair.right) }
  }

  (left, right)
}

pub spec fn Product.comes_from<A: Owned, E: Owned, B: Owned, F: Owned>(
  self,
  left: Graph<A, E>,
  right: Graph<B, F>,
) -> Bool {
  @graph.direction == left.direction
    and @graph.direction == right.direction
    and is_part_of_product(@graph, left, right)
}

// Each node is a pair of real nodes, and each edge does in both originals what its origin says. If
// an edge can be followed backward, so can theirs.
pub spec fn is_part_of_product<A: Owned, E: Owned, B: Owned, F: Owned>(
  graph: Graph<Pair, Move>,
  left: Graph<A, E>,
  right: Graph<B, F>,
) -> Bool {
  pairs = graph.nodes
  (graph.direction is :directed
      or (left.direction is :undirected and right.direction is :undirected))
    and (every pair in pairs {
      pair.left < left.nodes.size and pair.right < right.nodes.size
    })
    and every edge in graph.edges {
      left.has_motion(edge.data.left, pairs[edge.from].left, pairs[edge.to].left)
        and right.has_motion(edge.data.right, pairs[edge.from].right, pairs[edge.to].right)
    }
}

// The two walks start and end at the pairs that a product's walk does.
pub spec fn has_same_ends(graph: Graph<Pair, Move>, walk: Walk, left: Walk, right: Walk) -> Bool {
  require graph.has_walk(walk)

  graph.nodes[walk.nodes[0]] == Pair { left: left.nodes[0], right: right.nodes[0] }
    and graph.nodes[walk.end()] == Pair { left: left.end(), right: right.end() }
}

// Each takes the edges that the walk's moves follow in its original, in order.
pub spec fn has_same_edges(graph: Graph<Pair, Move>, walk: Walk, left: Walk, right: Walk) -> Bool {
  require graph.has_walk(walk)

  left.edges == walk.edges.filter_map(edge => graph.edges[edge].data.left.edge())
    and right.edges == walk.edges.filter_map(edge => graph.edges[edge].data.right.edge())
}

spec fn Motion.edge(self) -> Size? {
  if self is :follows(edge) { edge } else { none }
}

spec fn Graph.has_motion(self, motion: Motion, from: Int, to: Int) -> Bool {
  match motion {
    :stays(node) => from == node and to == node
    :follows(edge) => edge < @edges.size and @edges[edge].leads(from, to, @direction)
  }
}

spec fn are_true_moves<A: Owned, E: Owned, B: Owned, F: Owned>(
  edges: [Edge<Move>],
  left: Graph<A, E>,
  right: Graph<B, F>,
) -> Bool {
  width = right.nodes.size
  every edge in edges {
    width > 0
      and edge.from < left.nodes.size * width
      and edge.to < left.nodes.size * width
      and left.has_motion(edge.data.left, edge.from / width, edge.to / width)
      and right.has_motion(edge.data.right, edge.from % width, edge.to % width)
  }
}

spec fn Graph.two_way_before(self, end: Int) -> Int {
  require 0 <= end <= @edges.size

  @edges[..end].count(edge => edge.is_two_way(@direction))
}
