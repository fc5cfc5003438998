// Times jobs, in ways that a busy machine can't upset.

import ./checks { check, million }

// Each job takes well under a second when it's optimized.
const time_limit = 30s

pub fn timed<E>(job: Str, steps: Int, work: fn() fails E) fails E {
  elapsed = time_of(work)
  Console.print("{job}: {elapsed.ms()} ms, or {elapsed.micros() * 1000 / steps} ns each")
  check(elapsed < time_limit, "it takes less than {time_limit}")
}

pub fn time_of<E>(work: fn() fails E) -> Duration fails E {
  start = Clock.monotonic()
  work()
  Clock.monotonic() - start
}

pub fn keep_best_time<E>(edit best: Duration, work: fn() fails E) fails E {
  best = min(best, time_of(work))
}

// Checks that a step takes about as long in a drawing of a million as in one of a thousand. The two
// take turns, and only the best of many short runs counts.
pub fn compare_small_and_large<D: Owned, E>(
  job: Str,
  draw: fn(Size) -> D fails E,
  step: fn(edit D) fails E,
) fails E {
  var small = draw(1000), large = draw(million)
  var in_small = 1h, in_large = 1h
  for _ in 0..100 {
    keep_best_time(edit in_small, () => for _ in 0..200 { step(edit small) })
    keep_best_time(edit in_large, () => for _ in 0..200 { step(edit large) })
  }

  Console.print("{job} take {in_small} among 1000, and {in_large} among {million}")
  check(in_large < in_small * 5, "their cost doesn't grow with the drawing")
}
