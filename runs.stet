// Lists a bag of slots by saying how many times each is there. A slot may be in several runs.

part proofs/runs

import ./arena { Slot }

// Some copies of one slot.
pub data Run { slot: Slot, times: u32 }

// Returns a run for each of a table's entries.
pub fn runs_of(table: Map<Slot, u32>) -> List<Run> {
  claim never panics
  claim every slot: Slot { times_in(result, slot) == (table.get(slot) else 0) }

  table.map((slot, times) => Run { slot, times })
}

// Returns each slot as many times as the runs have it.
pub fn spell_out(runs: [Run], except: Set<Slot> = Set()) -> List<Slot> {
  claim never panics
  claim every slot: Slot {
    result.count_of(slot) == if except.has(slot) { 0 } else { times_in(runs, slot) }
  }

  var slots = List<Slot>()
  for done, run in runs {
    invariant every slot: Slot {
      slots.count_of(slot) == if except.has(slot) { 0 } else { times_in(runs[..done], slot) }
    }

    if not except.has(run.slot) { slots.grow_by(run.times, run.slot) }
  }

  slots
}

// Whether the runs have no more than this many slots, counting repeats.
pub fn fit_in(runs: [Run], room: u8) -> Bool {
  claim never panics
  claim if result {
    every slot: Slot { times_in(runs, slot) <= room }
  }

  runs.size <= room and runs.sum(run => Int(run.times)) <= room
}
