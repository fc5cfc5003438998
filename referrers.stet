// Each link again, kept at its target, so that finding who points at an object takes no scan.
//
// These aren't in the graph's nodes, since a collection reads far more objects than it frees, and
// would have twice as much to bring into the cache.

part proofs/referrers

import ./arena { Slot }
import ./capacities { trim_list, trim_map }
import ./links { Links, Overflow, count_link, counts_leave_room, repack }
import ./runs { Run, fit_in, spell_out, times_in }
import ./shelf { Shelf }
import ./tally { Tally, VacantBuckets }

pub type Referrers {
  incoming: List<Links> = [],  // Each target's links, whose peers are their sources.
  overflow: Overflow = Overflow.new(),

  // The rest of the sources, for each target that has more than fit in a block.
  tallies: Map<Slot, Tally> = Map(),
  vacant_buckets: VacantBuckets = VacantBuckets.new(),
}
  claim are_kept_in(@incoming, @overflow)
  claim every target, _ in @tallies { target < @incoming.size }

pub fn Referrers.new() -> Referrers {
  claim result.is_valid() and result.slot_count() == 0
  claim every source: Slot {
    every target: Slot { result.links_between(source, target) == 0 }
  }

  Referrers {}
}

pub fn Referrers.add_slot(edit self, slot: Slot) {
  proved require @is_valid() and slot == @slot_count()
  claim @is_valid() and @slot_count() == slot + 1
  claim every source: Slot {
    every target: Slot {
      @links_between(source, target) == (old self).links_between(source, target)
    }
  }

  @incoming.push(Links.new(slot))
}

pub inline fn Referrers.add(edit self, source: Slot, target: Slot) {
  proved require @is_valid() and target < @slot_count()
  proved require @links_between(source, target) < 0xffff_ffff
  claim never panics
  claim @has_changed_by(old self, 1, source, target)

  if @incoming[target].needs_table() {
    @add_to_tally(source, target)
  } else {
    @incoming[target].add(edit @overflow, source)
    proof others_are_kept(@incoming, @overflow, old @incoming, old @overflow, target)
  }
}

fn Referrers.add_to_tally(edit self, source: Slot, target: Slot) {
  proved require @is_valid() and target < @slot_count()
  proved require @links_between(source, target) < 0xffff_ffff
  claim @has_changed_by(old self, 1, source, target)

  edit tally = @tallies.get_or_insert_by(target, () => Tally.new(edit @vacant_buckets))
  tally.add(edit @vacant_buckets, source)
}

// The link has to be there. Callers can't prove that the referrers are still exact unless it is.
pub fn Referrers.remove(edit self, source: Slot, target: Slot) {
  require target < @incoming.size
  claim terminates
  claim never panics
  claim if (old self).is_valid() and (old self).links_between(source, target) > 0 {
    @has_changed_by(old self, -1, source, target)
  }

  proof count_of_positive(@sources(target), source)
  if @incoming[target].remove(edit @overflow, object: target, peer: source) {
    proof others_are_kept(@incoming, @overflow, old @incoming, old @overflow, target)
    return
  }

  if edit @tallies.get(target) is some(tally) {
    tally.remove(edit @vacant_buckets, source)
    if tally.is_empty() { @drop_tally(target) }
  }
}

// Forgets every link to the target.
pub inline fn Referrers.clear(edit self, target: Slot) {
  proved require @is_valid() and target < @slot_count()
  claim never panics
  claim @is_valid() and @slot_count() == (old self).slot_count()
  claim every from: Slot {
    every to: Slot {
      @links_between(from, to) == if to == target { 0 } else { (old self).links_between(from, to) }
    }
  }

  @incoming[target].clear(edit @overflow, target)
  proof others_are_kept(@incoming, @overflow, old @incoming, old @overflow, target)
  @drop_tally(target)
}

inline fn Referrers.drop_tally(edit self, target: Slot) {
  if @tallies.swap_remove(target) is some(tally) { tally.give_back(edit @vacant_buckets) }
}

// Returns the source of each link to the target. Leaving out a source takes no longer if it has
// very many links.
pub fn Referrers.list(self, target: Slot, except: Set<Slot> = Set()) -> List<Slot> {
  proved require @is_valid() and target < @slot_count()
  claim never panics except [count_link]
  claim every source: Slot {
    result.count_of(source) == if except.has(source) { 0 } else { @links_between(source, target) }
  }

  var sources = List<Slot>()
  if @tallies.get(target) is some(tally) { sources = spell_out(tally.runs(), except) }
  spec (in_tally, others) = (sources, @sources(target))
  @incoming[target].each(@overflow, (_done, source) => {
    invariant 0 <= _done <= others.size and every slot: Slot {
      sources.count_of(slot)
        == in_tally.count_of(slot)
          + if except.has(slot) { 0 } else { others[.._done].count_of(slot) }
    }

    prove _done < others.size and others[.._done + 1] == others[.._done] + [source]
    if not except.has(source) { sources.push(source) }
  })

  sources
}

// Drops the slots from `slot_count` on, and forgets any links to them.
pub fn Referrers.trim(edit self, slot_count: Size) {
  proved require @is_valid() and slot_count <= @slot_count()
  claim never panics
  claim @is_valid() and @slot_count() == slot_count
  claim every source: Slot {
    every target: Slot {
      @links_between(source, target)
        == if target < slot_count { (old self).links_between(source, target) } else { 0 }
    }
  }

  @incoming.truncate(slot_count)
  trim_list(edit @incoming)
  @tallies.retain((target, _) => target < slot_count)
  prove every source: Slot {
    every target: Slot {
      @links_between(source, target)
        == if target < slot_count { (old self).links_between(source, target) } else { 0 }
    }
  }

  @trim_tallies()
  repack(edit @incoming, edit @overflow)
}

// Builds each tally again. Its sources go in the target's block instead if they now fit there.
fn Referrers.trim_tallies(edit self) {
  proved require @is_valid()
  claim never panics
  claim @has_same_links(old self)

  targets = @tallies.keys()
  var shelf = Shelf<Run>.new()
  for done, target in targets {
    invariant shelf.lists.size == done and every at in 0..done {
      every source: Slot {
        times_in(shelf.lists[at], source) == @tallies[targets[at]].times(source)
      }
    }

    shelf.put(@tallies[target].runs())
  }

  @tallies = Map()
  @vacant_buckets = VacantBuckets.new()
  for done, next in targets {
    invariant @is_valid() and @slot_count() == (old self).slot_count() and every target: Slot {
      is_shelved = targets[done..].has(target)
      (if is_shelved { not @tallies.has(target) }) and every source: Slot {
        shelved = if is_shelved { (old @tallies).get(target)?.times(source) else 0 } else { 0 }
        @links_between(source, target) == (old self).links_between(source, target) - shelved
      }
    }

    @put_back(shelf.get(done), next)
  }

  trim_map(edit @tallies)
}

fn Referrers.put_back(edit self, runs: [Run], target: Slot) {
  proved require @is_valid() and target < @slot_count() and not @tallies.has(target)
  proved require every source: Slot { times_in(runs, source) <= 0xffff_ffff }
  claim never panics
  claim every other: Slot {
    other == target or @tallies.has(other) == (old @tallies).has(other)
  }

  claim @is_valid() and @slot_count() == (old self).slot_count() and every from: Slot {
    every to: Slot {
      @links_between(from, to)
        == (old self).links_between(from, to) + if to == target { times_in(runs, from) } else { 0 }
    }
  }

  if fit_in(runs, @incoming[target].room()) {
    proof counts_leave_room(@incoming[target], @overflow)
    @incoming[target].add_all(edit @overflow, spell_out(runs))
    proof others_are_kept(@incoming, @overflow, old @incoming, old @overflow, target)
  } else {
    @tallies[target] = Tally.of(runs)
  }
}
