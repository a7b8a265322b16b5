// How the scripts time the package, and how they fail.

data WrongAnswer { case: Text }
data TooSlow { case: Text, time: Duration }
data SlowedDown { cases: Size }

// Fails if the answer is wrong, or if it takes too long.
pub fn check<F>(case: Str, time_allowed: Duration, is_right: fn() -> Bool fails F) {
  time = time_of(() => if not is_right() { fail WrongAnswer { case } })
  if time > time_allowed { fail TooSlow { case, time } }
  Log.line("{case}: {time}")
}

pub fn time_of<F>(work: fn() fails F) -> Duration {
  start = Clock.monotonic()
  work()
  Clock.monotonic() - start
}

// The best of several tries leaves out noise.
pub fn best_time<F>(tries: Size, work: fn() fails F) -> Duration {
  var best = 1h
  for _ in 0..tries { best = min(best, time_of(work)) }
  best
}

// A script that compares times logs each case that's slow, and then calls this with their number.
pub fn check_none_slow(cases: Size) {
  if cases > 0 { fail SlowedDown { cases } }
}
