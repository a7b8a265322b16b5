// Lemmas about the lists of a node's neighbors.

part of graphops

proof fn dedup_keeps_nodes(exits: [Neighbor]) {
  spec kept = exits.deduped_by(exit => exit.node)
  claim every exit in kept { exits.has(exit) }
  claim every exit in exits { leads_to(kept, exit.node) }

  if exits.size > 0 { dedup_keeps_nodes(exits[..exits.size - 1]) }
}
