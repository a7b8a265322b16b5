// A function that takes a closure is only proved for the closures that it's given. Here each node's
// data is its key, which covers every way to group the nodes.
import ./graphops { Graph, KeyedUnion, Limit, Policy, Quotient }

pub fn quotient_by_data(graph: Graph<Int, Int>, policy: Policy, limit: Limit) -> Quotient<Int> {
  graphops.quotient(graph, (_, key) => key, policy, limit)
}

pub fn union_by_data(
  left: Graph<Int, Int>,
  right: Graph<Int, Int>,
  policy: Policy,
  limit: Limit,
) -> KeyedUnion<Int> {
  graphops.union_by_key(left, right, (_, key) => key, policy, limit)
}
