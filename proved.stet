// A function that takes a closure is only proved for the closures that it's given. Here a node's
// key is looked up by its number and its data, which covers every function of those two.
import ./graphops { Graph, KeyedUnion, Limit, Policy, Quotient }

pub type KeyTable = Map<(Size, Int), Int>

pub fn quotient_by_table(
  graph: Graph<Int, Int>,
  keys: KeyTable,
  policy: Policy,
  limit: Limit,
) -> Quotient<Int> {
  graphops.quotient(graph, (number, data) => keys.get((number, data)) else 0, policy, limit)
}

pub fn union_by_table(
  left: Graph<Int, Int>,
  right: Graph<Int, Int>,
  keys: KeyTable,
  policy: Policy,
  limit: Limit,
) -> KeyedUnion<Int> {
  graphops.union_by_key(
    left,
    right,
    (number, data) => keys.get((number, data)) else 0,
    policy,
    limit,
  )
}
