// Predicted sizes, and the caller's limit on them.

part of graphops

// These are wider than an Int so that a graph that's far too large still has an exact size.
pub data Counts { nodes: i128, edges: i128 }

// The most nodes and edges that a construction may build.
pub data Limit { nodes: Size, edges: Size }

pub data TooLarge { needed: Counts, limit: Limit }

TooLarge is Shown {
  fn text(self) -> Text {
    "the graph needs at least {@needed.nodes} nodes and {@needed.edges} edges, "
      + "but the limit is {@limit.nodes} nodes and {@limit.edges} edges"
  }
}

pub fn Graph.counts(self) -> Counts { Counts { nodes: @nodes.size, edges: @edges.size } }

pub fn Limit.allows(self, counts: Counts) -> Bool {
  claim result == not (counts.nodes > @nodes or counts.edges > @edges)

  counts.nodes <= @nodes and counts.edges <= @edges
}

fn Limit.check(self, needed: Counts) fails TooLarge {
  if not @allows(needed) { fail TooLarge { needed, limit: self } }
}

// Looks at what was really built, and at no prediction.
pub spec fn Graph.is_within(self, limit: Limit) -> Bool {
  @nodes.size <= limit.nodes and @edges.size <= limit.edges
}
