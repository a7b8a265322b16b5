import graphops { Counts, Direction, Limit, MixedDirections, Policy, ProductKind, TooLarge }
import ./samples { Hops, Sample, Sketch, chain, roomy }

type Construction =
  | union
  | union_by_key
  | complement
  | product
  | power
  | line_graph
  | quotient
  | simplify

// Each construction uses the ones that it needs.
data Options { kind: ProductKind, hops: Hops, policy: Policy }

fn built_size(
  construction: Construction,
  left: Sample,
  right: Sample,
  options: Options,
  limit: Limit,
) -> Counts {
  Options { kind, hops, policy } = options
  match construction {
    :union => graphops.union(left, right, limit).graph.counts()
    :union_by_key =>
      graphops.union_by_key(left, right, (node, _) => node % 4, policy, limit).graph.counts()
    :complement => graphops.complement(left, limit).counts()
    :product => graphops.product(left, right, kind, limit).graph.counts()
    :power => graphops.power(left, hops, limit).graph.counts()
    :line_graph => graphops.line_graph(left, limit).graph.counts()
    :quotient => graphops.quotient(left, (node, _) => node % 3, policy, limit).graph.counts()
    :simplify => graphops.simplify(left, policy, limit).graph.counts()
  }
}

test "each construction is built if it fits, and refused if it's one node or edge over" (
  a: Sketch,
  b: Sketch,
  direction: Direction,
  options: Options,
) {
  left = a.graph(direction)
  right = b.graph(direction)
  for construction in Construction.all {
    size = built_size(construction, left, right, options, roomy)
    exact = Limit { nodes: Size(size.nodes), edges: Size(size.edges) }
    expect built_size(construction, left, right, options, exact) == size

    var short_limits = List<Limit>()
    if size.nodes > 0 { short_limits.push(Limit { ..roomy, nodes: exact.nodes - 1 }) }
    if size.edges > 0 { short_limits.push(Limit { ..roomy, edges: exact.edges - 1 }) }
    for limit in short_limits {
      expect built_size(construction, left, right, options, limit) fails TooLarge { .. }
      _ = built_size(construction, left, right, options, limit) catch TooLarge(refusal) {
        // A power that has too many nodes is refused before any edge is counted.
        is_uncounted = construction is :power and limit.nodes < size.nodes
        needed = if is_uncounted { Counts { ..size, edges: 0 } } else { size }
        expect refusal == TooLarge { needed, limit }
      }
    }
  }
}

test "graphs of different directions have no union or product, and no size for one" {
  (left, right) =
    each((chain(:directed, 1), chain(:undirected, 1)), (chain(:undirected, 1), chain(:directed, 1)))

  options = Options { kind: :strong, hops: 1, policy: graphops.simple }
  for construction in [Construction.union, :union_by_key, :product] {
    expect built_size(construction, left, right, options, roomy) fails MixedDirections {}
  }

  expect graphops.union_size(left, right) fails MixedDirections {}
  expect graphops.product_size(left, right, :strong) fails MixedDirections {}
  expect graphops.union_by_key_size(
    left,
    right,
    (node, _) => node,
    options.policy,
  ) fails MixedDirections {}
}
