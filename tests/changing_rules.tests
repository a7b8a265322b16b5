// Rules that don't keep their answers, which may stop a restricted product but never get it over
// its limit.
import graphops { Counts, Direction, Limit }
import random
import runtime
import sim
import tasks
import ./restrictions { Request, Restriction, alone }
import ./samples { roomy, sample }

type Outcome = built(Counts) | failed | stopped(Text)

const changed = Outcome.stopped("a rule has changed its answer")

// Each rule's answer goes by how many times it has been asked before.
fn outcome_of(
  request: Request,
  limit: Limit,
  allows_pair: concurrent fn(Int) -> Bool,
  allows_move: concurrent fn(Int) -> Bool,
) -> Outcome {
  sim.allow_panics(1)
  tasks.isolated(() => {
    var pairs = 0, moves = 0
    Outcome.built(
      request
        .build_by(
          limit,
          _ => allows_pair(replace(edit pairs, pairs + 1)),
          _ => allows_move(replace(edit moves, moves + 1)),
        ).graph
        .counts()
    ) catch _ {
      :failed
    }
  }) catch tasks.StopReport(_) {
    :stopped(runtime.last_stop()?.message else "")
  }
}

fn three_roads(direction: Direction) -> Request {
  alone(direction, sample(:undirected, 2, [(0, 1), (0, 1), (0, 1)]), [0, 1])
}

const no_edges = Limit { nodes: 2, edges: 0 }

fn has_no_edges(outcome: Outcome) -> Bool {
  outcome is :failed or outcome == changed or outcome == :built(Counts { nodes: 2, edges: 0 })
}

test "a rule for moves that starts to say yes doesn't get past the limit" {
  noes = each(0..=30)
  request = three_roads(each(Direction.all))
  expect has_no_edges(outcome_of(request, no_edges, _ => true, asked => asked >= noes))
}

test "a rule for pairs that starts to say yes doesn't get past the limit" {
  noes = each(0..=30)
  request = three_roads(each(Direction.all))
  outcome = outcome_of(request, no_edges, asked => asked < 2 or asked >= 2 + noes, _ => true)
  expect has_no_edges(outcome)
}

test "building stops and says that a rule has changed its answer" {
  expect outcome_of(three_roads(:directed), no_edges, _ => true, asked => asked >= 6) == changed
  expect outcome_of(three_roads(:undirected), no_edges, _ => true, asked => asked >= 12) == changed
}

test "building stops at a pair that wasn't counted, though the limit has room" {
  request = alone(:directed, sample(:undirected, 2, [(0, 1)]), [0])
  expect outcome_of(request, roomy, _ => true, asked => asked >= 1) == changed
}

test "a change that stays within the limit goes unnoticed" {
  var asked = 0
  built = three_roads(:directed).build_by(
    Limit { nodes: 2, edges: 6 },
    graphops.any_pair,
    _ => replace(edit asked, asked + 1) >= 6,
  )
  expect built.graph.counts() == Counts { nodes: 2, edges: 6 }
}

// Says yes nine times in ten.
fn tosses(seed: u64, asked: Int) -> Bool { random.stream(seed, asked).chance(0.9) }

// The limit is near the size, so that a few more yeses would go over it.
test "rules that answer at random never get a graph over the limit" (
  seed: u64,
  direction: Direction,
) {
  request = Request { ..Restriction.busy(seed).undirected(is_symmetric: true), direction }
  whole = request.build_by(roomy, graphops.any_pair, graphops.any_move).graph.counts()
  for percent in 70..=100 by 5 {
    limit = Limit { nodes: Size(whole.nodes), edges: Size(whole.edges * percent / 100) }
    for outcome in [
      outcome_of(request, limit, _ => true, asked => tosses(seed, asked)),
      outcome_of(request, limit, asked => tosses(seed, asked), _ => true),
    ] {
      match outcome {
        :built(size) => expect size.nodes <= limit.nodes and size.edges <= limit.edges
        :stopped(_) => expect outcome == changed
        :failed => {}
      }
    }
  }
}
