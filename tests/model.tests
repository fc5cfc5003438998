// A plain version of the store, written from SPEC.md and the tickets. It keeps no counts, never
// reuses a number, and collects by tracing everything.

pub data Link { source: Int, target: Int }

pub data Cut { objects: Set<Int>, links: List<Link> }

pub data Model {
  alive: Set<Int> = Set(),
  holds: List<Int> = [],        // An object is here once for each of the editor's holds.
  cuts: Map<Int, Cut> = Map(),  // Just the open ones.
  links: List<Link> = [],
  suspects: Set<Int> = Set(),
  is_recording: Bool = false,
  record: List<Int> = [],
}

fn Model.all_holds(self) -> List<Int> {
  @holds + @cuts.values().flat_map(cut => cut.objects.keys())
}

pub fn Model.count(self, object: Int) -> Int {
  @all_holds().count(held => held == object) + @links.count(link => link.target == object)
}

pub fn Model.targets(self, object: Int) -> List<Int> {
  @links.filter(link => link.source == object).map(link => link.target).sorted()
}

pub fn Model.referrers(self, object: Int) -> List<Int> {
  @links.filter(link => link.target == object).map(link => link.source).sorted()
}

pub fn Model.reachable_from(self, starts: [Int]) -> Set<Int> {
  var found = Set.of(starts)
  loop {
    before = found.size
    for link in @links {
      if found.has(link.source) { found.add(link.target) }
    }

    if found.size == before { return found }
  }
}

// The suspects, and all that they reach without entering or leaving a held object.
pub fn Model.to_examine(self) -> Set<Int> {
  held = @all_holds()
  links = @links.filter(link => not held.has(link.source) and not held.has(link.target))
  Model { links }.reachable_from(@suspects.keys())
}

// Follows up the loss of a reference to an object, and returns how many objects were freed.
pub fn Model.lose_reference(edit self, object: Int) -> Int {
  @suspects.add(object)
  @free_unreferenced()
}

pub fn Model.cut(edit self, name: Int, selection: [Int]) {
  objects = Set.of(selection)
  links = @links.filter(link => objects.has(link.target) and not objects.has(link.source))
  @links.retain(link => not links.has(link))
  for link in links { @suspects.add(link.target) }
  @cuts[name] = Cut { objects, links }
}

// Returns how many links were restored, and how many objects were freed.
pub fn Model.restore(edit self, name: Int) -> (Int, Int) {
  links = @cuts[name].links.filter(link => @alive.has(link.source))
  @links.extend(links)
  (links.size, @discard(name))
}

// Returns how many objects were freed.
pub fn Model.discard(edit self, name: Int) -> Int {
  cut = @cuts.swap_remove(name) else panic("the cut has ended")
  @suspects.add_all(cut.objects)
  @free_unreferenced()
}

fn Model.free_unreferenced(edit self) -> Int {
  before = @alive.size
  while @alive.keys().first_where(other => @count(other) == 0) is some(dead) {
    @suspects.extend(@targets(dead))
    @free(dead)
  }

  before - @alive.size
}

// Returns how many objects were freed.
pub fn Model.collect(edit self) -> Int {
  garbage = @alive.difference(@reachable_from(@all_holds()))
  for object in garbage { @free(object) }
  @suspects = Set()
  garbage.size
}

fn Model.free(edit self, object: Int) {
  if @is_recording { @record.push(object) }
  @alive.swap_remove(object)
  @suspects.swap_remove(object)
  @links.retain(link => link.source != object)
}
