// What the claims in runs.stet mean, and the lemmas that their proofs use.

part of runs

pub spec fn times_in(runs: [Run], slot: Slot) -> Int {
  runs.sum(run => if run.slot == slot { Int(run.times) } else { 0 })
}

pub proof fn one_more_run(runs: [Run], at: Int) {
  require 0 <= at < runs.size
  claim times_in(runs[..at], runs[at].slot) + runs[at].times <= times_in(runs, runs[at].slot)
}
