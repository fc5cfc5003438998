// A plain version of the store, written from SPEC.md. It keeps no counts, never reuses a number,
// and collects by tracing everything.

pub data Link { source: Int, target: Int }

pub data Model {
  alive: Set<Int> = Set(),
  holds: List<Int> = [],  // An object is here once for each hold.
  links: List<Link> = [],
  suspects: Set<Int> = Set(),
  is_recording: Bool = false,
  record: List<Int> = [],
}

pub fn Model.count(self, object: Int) -> Int {
  @holds.count(held => held == object) + @links.count(link => link.target == object)
}

pub fn Model.targets(self, object: Int) -> List<Int> {
  @links.filter(link => link.source == object).map(link => link.target).sorted()
}

pub fn Model.referrers(self, object: Int) -> List<Int> {
  @links.filter(link => link.target == object).map(link => link.source).sorted()
}

pub fn Model.reachable_from(self, starts: [Int]) -> Set<Int> {
  var found = Set.of(starts)
  loop {
    before = found.size
    for link in @links {
      if found.has(link.source) { found.add(link.target) }
    }

    if found.size == before { return found }
  }
}

// The suspects, and all that they reach without entering or leaving a held object.
pub fn Model.to_examine(self) -> Set<Int> {
  links = @links.filter(link => not @holds.has(link.source) and not @holds.has(link.target))
  Model { links }.reachable_from(@suspects.keys())
}

// Follows up the loss of a reference to an object, and returns how many objects were freed.
pub fn Model.lose_reference(edit self, object: Int) -> Int {
  before = @alive.size
  @suspects.add(object)
  while @alive.keys().first_where(other => @count(other) == 0) is some(dead) {
    @suspects.extend(@targets(dead))
    @free(dead)
  }

  before - @alive.size
}

// Returns how many objects were freed.
pub fn Model.collect(edit self) -> Int {
  garbage = @alive.difference(@reachable_from(@holds))
  for object in garbage { @free(object) }
  @suspects = Set()
  garbage.size
}

fn Model.free(edit self, object: Int) {
  if @is_recording { @record.push(object) }
  @alive.swap_remove(object)
  @suspects.swap_remove(object)
  @links.retain(link => link.source != object)
}
