// Rules that don't keep their answers, which may stop a restricted product but never get it over
// its limit.
import graphops { Counts, Direction, Limit, Pair, ProductKind, Transition }
import random
import runtime
import sim
import tasks
import ./restrictions { Restriction }
import ./samples { Sample, roomy, sample }

type Outcome = built(Counts) | failed | stopped(Text)

const changed = Outcome.stopped("a rule has changed its answer")

data Request {
  left: Sample,
  right: Sample,
  kind: ProductKind,
  starts: List<(Int, Int)>,
  limit: Limit,
  direction: Direction,
}

// Each rule's answer goes by how many times it has been asked before.
fn Request.outcome(
  self,
  allows_pair: concurrent fn(Int) -> Bool,
  allows_move: concurrent fn(Int) -> Bool,
) -> Outcome {
  sim.allow_panics(1)
  tasks.isolated(() => {
    var pairs = 0, moves = 0
    Outcome.built(
      @size(
        _ => allows_pair(replace(edit pairs, pairs + 1)),
        _ => allows_move(replace(edit moves, moves + 1)),
      )
    ) catch _ {
      :failed
    }
  }) catch tasks.StopReport(_) {
    :stopped(runtime.last_stop()?.message else "")
  }
}

fn Request.size(
  self,
  allows_pair: fn(Pair) -> Bool,
  allows_move: fn(Transition) -> Bool,
) -> Counts {
  Request { left, right, kind, starts, limit, .. } = self
  match @direction {
    :directed => graphops.restricted_product(
      left, right, kind, starts, limit, allows_pair, allows_move,
    ).graph.counts()
    :undirected => graphops.undirected_restricted_product(
      left, right, kind, starts, limit, allows_pair, allows_move,
    ).graph.counts()
  }
}

fn three_roads(direction: Direction, limit: Limit) -> Request {
  Request {
    left: sample(:undirected, 2, [(0, 1), (0, 1), (0, 1)]),
    right: sample(:undirected, 1, []),
    kind: :cartesian,
    starts: [(0, 0), (1, 0)],
    limit,
    direction,
  }
}

const no_edges = Limit { nodes: 2, edges: 0 }

fn has_no_edges(outcome: Outcome) -> Bool {
  outcome is :failed or outcome == changed or outcome == :built(Counts { nodes: 2, edges: 0 })
}

test "a rule for moves that starts to say yes doesn't get past the limit" {
  noes = each(0..=30)
  outcome = three_roads(each(Direction.all), no_edges).outcome(_ => true, asked => asked >= noes)
  expect has_no_edges(outcome)
}

test "a rule for pairs that starts to say yes doesn't get past the limit" {
  noes = each(0..=30)
  request = three_roads(each(Direction.all), no_edges)
  expect has_no_edges(request.outcome(asked => asked < 2 or asked >= 2 + noes, _ => true))
}

test "building stops and says that a rule has changed its answer" {
  expect three_roads(:directed, no_edges).outcome(_ => true, asked => asked >= 6) == changed
  expect three_roads(:undirected, no_edges).outcome(_ => true, asked => asked >= 12) == changed
}

test "building stops at a pair that wasn't counted, though the limit has room" {
  request = Request {
    left: sample(:undirected, 2, [(0, 1)]),
    right: sample(:undirected, 1, []),
    kind: :cartesian,
    starts: [(0, 0)],
    limit: roomy,
    direction: :directed,
  }

  expect request.outcome(_ => true, asked => asked >= 1) == changed
}

test "a change that stays within the limit goes unnoticed" {
  var asked = 0
  request = three_roads(:directed, Limit { nodes: 2, edges: 6 })
  size = request.size(graphops.any_pair, _ => replace(edit asked, asked + 1) >= 6)
  expect size == Counts { nodes: 2, edges: 6 }
}

// Says yes nine times in ten.
fn tosses(seed: u64, asked: Int) -> Bool { random.stream(seed, asked).chance(0.9) }

// The limit is near the size, so that a few more yeses would go over it.
test "rules that answer at random never get a graph over the limit" (
  seed: u64,
  direction: Direction,
) {
  drawn = Restriction.busy(seed).undirected(true)
  var request = Request {
    left: drawn.left(),
    right: drawn.right(),
    kind: drawn.kind,
    starts: drawn.starts(),
    limit: roomy,
    direction,
  }

  whole = request.size(graphops.any_pair, graphops.any_move)
  for percent in 70..=100 by 5 {
    request.limit = Limit { nodes: Size(whole.nodes), edges: Size(whole.edges * percent / 100) }
    for outcome in [
      request.outcome(_ => true, asked => tosses(seed, asked)),
      request.outcome(asked => tosses(seed, asked), _ => true),
    ] {
      match outcome {
        :built(size) =>
          expect size.nodes <= request.limit.nodes and size.edges <= request.limit.edges
        :stopped(_) => expect outcome == changed
        :failed => {}
      }
    }
  }
}
