// Times the editing session. The arguments are the number of sessions and the drawing's size.

import ./editor { run_session }

fn number_argument(at: Int, default: Int) -> Int {
  arguments = Env.args()
  argument = arguments.get(at) else return default
  argument.to_int() else panic("usage: bench [SESSIONS [OBJECTS]]")
}

fn main() {
  sessions = number_argument(0, 5)
  objects = number_argument(1, 1_000_000)
  var times = Map<Text, Duration>()
  for seed in 0..sessions {
    var start = Clock.monotonic()
    totals = run_session(objects, seed, (part, _) => {
      now = Clock.monotonic()
      times.get_or_insert(part, 0s) += now - start
      start = now
    })

    Console.print("{totals}")
  }

  // These go to standard error, so that two builds' answers can be compared.
  for part, time in times { Log.line("{part}: {(time / sessions).micros()} us") }
}
