// Builds graphs from other graphs: unions, complements, products, powers, line graphs and
// quotients.
//
// A derived graph is an ordinary Graph, in which the data of each node and edge is its origin. Each
// construction works out its size first, and refuses to go over the caller's Limit.

pub module

import bitset { BitSet }
import graph as algorithms
import random

part parts/graphs
part parts/walks
part parts/trips
part parts/search_trees
part parts/adjacency
part parts/limits
part parts/products
part parts/move_tables
part parts/surveys
part parts/product_plans
part parts/restricted_products
part parts/undirected_products
part parts/line_graphs
part parts/unions
part parts/complements
part parts/powers
part parts/hubs
part parts/merging
part parts/quotients
part parts/ways_through
part parts/keyed_unions
part parts/networks
part proofs/adjacency_lemmas
part proofs/merge_lemmas
part proofs/search_lemmas
part proofs/leg_lemmas
part proofs/move_lemmas
part proofs/edge_lemmas
part proofs/reach_lemmas
part proofs/order_lemmas
part proofs/plan_lemmas
