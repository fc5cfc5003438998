// The slow, plain definitions that the graph's claims use. No build includes them.

part of graph

// Whether the counts are the references really held, and the suspects lead to all of the garbage.
fn Graph.is_sound(self) -> Bool {
  if @marks.size != @nodes.size or not @pending.is_empty() or not @on_trial.is_empty() {
    return false
  }

  @has_exact_counts()
    and @has_exact_suspects()
    and every slot, node in @nodes { is_ready_for_survey(Slot(slot), node, @marks[slot]) }
    and @reachable_from(@held_slots() + @suspect_slots()) == @slots_in_use()
}

fn Graph.has_exact_counts(self) -> Bool {
  var references = Map<Slot, Int>()
  for node in @nodes {
    node.links.each(@overflow, target => references.increment(target))
  }

  for slot in @held_slots() { references.get_or_insert(slot, 0) += @holds(slot) }
  references == Map.of(@slots_in_use().keys(), slot => (slot, Int(@count(slot))))
}

// Whether the buffer and the marks agree on who the suspects are.
fn Graph.has_exact_suspects(self) -> Bool {
  @marks.count(mark => mark.is_suspect()) == @suspects.size
    and Set.of(@suspect_slots()).size == @suspects.size
}

fn Graph.suspect_slots(self) -> List<Slot> {
  @suspects.entries.filter(slot => @marks[slot].is_suspect())
}

fn is_ready_for_survey(slot: Slot, node: Node, mark: Mark) -> Bool {
  is_held = node.holds > 0
  mark.is_reached() == is_held
    and mark.is_alive() == is_held
    and (is_held or not mark.has_balance())
    and (node.links.place is not :cells
      or node.links.cells[node.links.size..].all(cell => cell == slot))
}

fn Graph.slots_in_use(self) -> Set<Slot> { Set.of(@slots_where(node => node.count > 0)) }

fn Graph.held_slots(self) -> List<Slot> { @slots_where(node => node.holds > 0) }

fn Graph.slots_where(self, matches: fn(Node) -> Bool) -> List<Slot> {
  List.filled_by(@nodes.size, slot => Slot(slot)).filter(slot => matches(@nodes[slot]))
}

// A full trace.
fn Graph.reachable_from(self, starts: [Slot]) -> Set<Slot> {
  var found = Set<Slot>(), to_visit = copy starts
  while to_visit.pop() is some(slot) {
    if found.has(slot) { continue }
    found.add(slot)
    @nodes[slot].links.each(@overflow, target => to_visit.push(target))
  }

  found
}

fn Graph.reachable(self) -> Set<Slot> { @reachable_from(@held_slots()) }

// The suspects, and all that they reach without entering or leaving a held object.
fn Graph.slots_to_examine(self) -> Set<Slot> {
  var found = Set<Slot>(), to_visit = @suspect_slots()
  while to_visit.pop() is some(slot) {
    if found.has(slot) { continue }
    found.add(slot)
    if @holds(slot) > 0 { continue }
    @each_target(slot, target => if @holds(target) == 0 { to_visit.push(target) })
  }

  found
}
