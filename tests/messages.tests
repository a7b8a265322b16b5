// The words of each failure.
import graphops { Graph }
import ./restrictions { are_apart }
import ./samples { chain, roomy, sample }

fn message_of<T, F: Shown>(call: fn() -> T fails F) -> Text {
  _ = call() catch failure { return "{failure}" }
  panic("the call didn't fail")
}

test "a graph names the first node that its edges lack" {
  expect message_of(
    () => Graph<Int, Int>.of(:undirected, [0, 1], [(0, 1, 0), (5, 7, 1), (9, 0, 2)])
  ) == "the graph has no node 5"
}

test "a walk says where it leaves the graph" {
  expect message_of(() => chain(:directed, 1).walk_through([0, 1, 0]))
    == "the walk leaves the graph at position 2"
}

test "a directed graph and an undirected one say why they can't be combined" {
  (one_way, two_way) = (chain(:directed, 1), chain(:undirected, 1))
  expect message_of(() => graphops.union(one_way, two_way, roomy))
    == "one graph is directed and the other isn't"
  expect message_of(
    () => graphops.undirected_restricted_product(one_way, two_way, :strong, [(0, 0)], roomy)
  ) == "an original is directed, so the result can't be undirected"
}

test "a restricted product says which start is forbidden" {
  edge = chain(:undirected, 1)
  expect message_of(
    () => graphops.restricted_product(edge, edge, :strong, [(0, 1), (1, 1)], roomy, are_apart)
  ) == "the start at position 1 is a forbidden pair"
}

test "a quotient says which group has no way through" {
  original = sample(:undirected, 4, [(0, 1), (2, 3)])
  merged = graphops.quotient(original, (node, _) => [0, 1, 1, 2][node], graphops.simple, roomy)
  walk = merged.graph.walk_through([0, 1, 2])
  expect message_of(() => merged.translate(walk))
    == "the original has no way through the group at position 1"
}
