// Builds graphs from other graphs: unions, complements, products, powers, line graphs and
// quotients.
//
// A derived graph is an ordinary Graph, in which the data of each node and edge is its origin. Each
// construction works out its size first, and refuses to go over the caller's Limit.

pub module

part parts/graphs, parts/walks, parts/adjacency, parts/limits, parts/products, parts/line_graphs
