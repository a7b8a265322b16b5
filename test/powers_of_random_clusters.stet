// Checks that a power's time goes by the original and the result, on random graphs with dense
// clusters of any shape, among any other nodes, and with any numbering. Each is timed against a
// complete graph, whose searches take one step.
import graphops { Direction, Limit }
import random
import ./helpers/shapes { Plain, complete }
import ./helpers/timing { check_none_slow, time_of }

const draws = 24
const roomy = Limit { nodes: 100_000_000, edges: 100_000_000 }

// Reading a dense part's edges again from each of its nodes is tens or hundreds of times slower.
const max_slowdown = 10

type Shape =
  | complete
  | two_sides  // Each is joined to all of the other.
  | half_full  // A coin decides each edge.
  | band       // Each node is joined to the nearest half.
  | leaves     // A complete part, with a leaf on each node.

type Others =
  | lone
  | chain
  | attached  // A chain, with a few edges to each dense part.
  | stars     // Each hub has one node of a dense part among its leaves.

type Numbering = parts_first | parts_last | shuffled

data Draw {
  direction: Direction,
  hops: Size,
  shape: Shape,
  part_size: Size,
  others: Others,
  other_count: Size,
  numbering: Numbering,
}

fn Draw.any(edit rng: random.Rng) -> Draw {
  Draw {
    direction: Direction.all[rng.below(Direction.all.size)],
    hops: 2 + rng.below(2),
    shape: Shape.all[rng.below(Shape.all.size)],
    part_size: 400 + rng.below(800),
    others: Others.all[rng.below(Others.all.size)],
    other_count: 20_000 + rng.below(200_000),
    numbering: Numbering.all[rng.below(Numbering.all.size)],
  }
}

fn Shape.joins(self, from: Int, to: Int, size: Size, edit rng: random.Rng) -> Bool {
  match self {
    :complete => true
    :two_sides => from % 2 != to % 2
    :half_full => rng.chance(0.5)
    :band => (from - to).abs() < size / 4
    :leaves => max(from, to) < size * 2 / 3 or to == from + size * 2 / 3
  }
}

// The dense parts have the first `dense` nodes.
fn Draw.edges(self, dense: Size, edit rng: random.Rng) -> List<(Int, Int)> {
  var edges = List<(Int, Int)>()
  for node in 0..dense {
    from = node % @part_size
    for to in (if @direction is :directed { 0 } else { from })..@part_size {
      if @shape.joins(from, to, @part_size, edit rng) { edges.push((node, node - from + to)) }
    }
  }

  for at in 1..@other_count {
    node = dense + at
    match @others {
      :lone => {}
      :chain | :attached => edges.push((node - 1, node))
      :stars => if at % 40 > 0 { edges.push((node - at % 40, node)) }
    }

    is_attached = @others is :attached | :stars and at % 4000 == 0
    if is_attached { edges.push((node, rng.below(dense))) }
  }

  edges
}

fn Draw.graph(self, edit rng: random.Rng) -> Plain {
  dense = 1_500_000 / (@part_size * @part_size) * @part_size
  var numbers = List.filled_by(dense + @other_count, node => Int(node))
  match @numbering {
    :parts_first => {}
    :parts_last => numbers.reverse()
    :shuffled => rng.shuffle(edit numbers)
  }

  edges = @edges(dense, edit rng).map(((from, to)) => (numbers[from], numbers[to], 0))
  Plain.of(@direction, numbers, edges) catch _ { panic("each edge is between its nodes") }
}

// The time to predict and build a power, for each million nodes and edges of the original and the
// result.
fn pace(graph: Plain, hops: Size) -> Duration {
  var made = 0
  time = time_of(() => {
    size = graphops.power_size(graph, hops)
    near = graphops.power(graph, hops, roomy).graph
    if near.counts() != size { panic("a prediction is exact") }
    made = near.nodes.size + near.edges.size
  })

  time * 1_000_000 / (made + graph.edges.size)
}

fn main() {
  reference = complete(1200)
  var slow: Size = 0
  for seed in 0..draws {
    var rng = random.new(seed)
    draw = Draw.any(edit rng)
    graph = draw.graph(edit rng)

    // Another try leaves out noise.
    if not [1, 2, 3].any(_ => pace(graph, draw.hops) <= pace(reference, 2) * max_slowdown) {
      Log.line("{draw} is over {max_slowdown} times slower than a complete graph")
      slow += 1
    }
  }

  check_none_slow(slow)
}
