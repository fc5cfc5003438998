// An editing session in a large drawing, written as an ordinary caller would write it.

import cycles { Handle, Store }
import random

type Object = Handle<Shape>

data Step { owner: Object, neighbor: Object?, label: u32 }  // It was drawn beside its neighbor.
data Connector { owner: Object, from: Object, to: Object }

type Shape =
  | style
  | page
  | layer
  | group(Object)  // It has its owner.
  | discarded_group
  | box(Step)
  | connector(Connector)

// Somewhere to make edits. The lists stand in for a click at a random place, and a shape that has
// been freed stays in them until it's picked.
type Area {
  surfaces: List<Object> = [],  // The pages or the layer.
  groups: List<Object> = [],
  boxes: List<Object> = [],
  connectors: List<Object> = [],
}

// Sums of the store's answers. None depends on the order of an object's links.
pub data Totals { examined: Int = 0, freed: Int = 0, suspects: Int = 0, read: Int = 0 }

pub type Editor {
  pub readonly store: Store<Shape>,
  pub readonly totals: Totals = Totals {},
  rng: random.Rng,
  styles: List<Object>,
  pages: List<Object> = [],
}

pub fn Editor.new(seed: Int) -> Editor {
  var store = Store<Shape>.new(1)
  styles = List.filled_by(50, _ => store.insert(:style))
  Editor { store, rng: random.new(seed), styles }
}

fn Editor.link_both_ways(edit self, a: Object, b: Object) {
  @store.link(a, b)
  @store.link(b, a)
}

fn Editor.unlink_both_ways(edit self, a: Object, b: Object) {
  @totals.freed += @store.unlink(a, b)
  @totals.freed += @store.unlink(b, a)
}

fn Editor.add_member(edit self, owner: Object, take shape: Shape) -> Object {
  member = @store.insert_under(owner, shape)
  @store.link(member, owner)
  member
}

fn Editor.add_page(edit self) -> Object {
  page = @store.insert(:page)
  @pages.push(page)
  page
}

fn Editor.add_box(edit self, edit area: Area, owner: Object, neighbor: Object?) -> Object {
  box = @add_member(owner, :box(Step { owner, neighbor, label: u32(@rng.below(1000)) }))
  @store.link(box, @styles[@rng.below(@styles.size)])
  area.boxes.push(box)
  if neighbor is some(to) { @connect(edit area, owner, box, to) }
  box
}

fn Editor.connect(edit self, edit area: Area, owner: Object, from: Object, to: Object) {
  connector = @add_member(owner, :connector(Connector { owner, from, to }))
  @link_both_ways(connector, from)
  @link_both_ways(connector, to)
  area.connectors.push(connector)
}

// Draws boxes and connectors that are all joined up, each box to one of the 20 before it.
fn Editor.fill(edit self, edit area: Area, owner: Object, members: Int) {
  first = @add_box(edit area, owner, none)
  var last = first
  for drawn in 1..=(members - 1) / 2 {
    neighbor = area.boxes[area.boxes.size - 1 - @rng.below(min(drawn, 20))]
    last = @add_box(edit area, owner, neighbor)
  }

  if members % 2 == 0 { @connect(edit area, owner, first, last) }
}

fn Editor.pick(edit self, edit objects: List<Object>) -> Object? {
  while not objects.is_empty() {
    at = @rng.below(objects.size)
    if @store.has(objects[at]) { return objects[at] }
    objects.swap_remove(at)
  }

  none
}

fn Editor.pick_shape(edit self, edit area: Area) -> Object? {
  if @rng.below(2) == 0 { @pick(edit area.boxes) } else { @pick(edit area.connectors) }
}

fn Editor.pick_surface(edit self, area: Area) -> Object {
  area.surfaces[@rng.below(area.surfaces.size)]
}

// A tenth of the groups go inside another.
fn Editor.pick_owner(edit self, edit area: Area) -> Object {
  if @rng.below(10) == 0 and @pick(edit area.groups) is some(group) { return group }
  @pick_surface(area)
}

fn Editor.draw_group(edit self, edit area: Area) {
  owner = @pick_owner(edit area)
  group = @add_member(owner, :group(owner))
  area.groups.push(group)
  @fill(edit area, group, @rng.between(4, 40))
}

fn Editor.select_and_deselect(edit self, edit area: Area) {
  shape = @pick_shape(edit area) else return
  @store.hold(shape)
  @totals.freed += @store.release(shape)
}

fn Editor.label(self, object: Object) -> Int {
  if @store.get(object) is some(:box(step)) { step.label } else { 1 }
}

fn Editor.read_shape(edit self, edit area: Area) {
  shape = @pick_shape(edit area) else return
  @totals.read += @label(shape)
  for target in @store.targets(shape) { @totals.read += @label(target) }
}

fn Editor.add_connected_box(edit self, edit area: Area) {
  neighbor = @pick(edit area.boxes) else return
  some(:box(step)) = @store.get(neighbor) else panic("it was picked from the boxes")
  _ = @add_box(edit area, step.owner, neighbor)
}

fn Editor.connector(self, object: Object) -> Connector {
  some(:connector(connector)) = @store.get(object) else panic("it was picked from the connectors")
  connector
}

// Moves a connector's end to the next box along, or back to its start if there's none.
fn Editor.reroute_connector(edit self, edit area: Area) {
  object = @pick(edit area.connectors) else return
  connector = @connector(object)
  some(:box(step)) = @store.get(connector.to) else panic("a connector ends at a box")
  to = step.neighbor else connector.from
  @unlink_both_ways(object, connector.to)
  @link_both_ways(object, to)
  if edit @store.get(object) is some(shape) { shape = :connector(Connector { ..connector, to }) }
}

fn Editor.delete_connector(edit self, edit area: Area) {
  object = @pick(edit area.connectors) else return
  connector = @connector(object)
  @unlink_both_ways(object, connector.from)
  @unlink_both_ways(object, connector.to)
  @unlink_both_ways(object, connector.owner)
}

fn Editor.is_inside(self, object: Object, group: Object) -> Bool {
  var at = object
  while at != group {
    some(:group(owner)) = @store.get(at) else return false
    at = owner
  }

  true
}

// Cuts a group to the clipboard, and then pastes it somewhere or discards it.
fn Editor.cut_group(edit self, edit area: Area) {
  group = @pick(edit area.groups) else return
  some(:group(old_owner)) = @store.get(group) else return
  @store.hold(group)
  @unlink_both_ways(group, old_owner)
  var cut = Shape.discarded_group
  if @rng.below(2) == 0 {
    var owner = @pick_owner(edit area)
    if @is_inside(owner, group) { owner = @pick_surface(area) }
    @link_both_ways(group, owner)
    cut = :group(owner)
  }

  if edit @store.get(group) is some(shape) { shape = cut }
  @totals.freed += @store.release(group)
}

// With these odds, the drawing stays at about the same size.
fn Editor.make_edit(edit self, edit area: Area) {
  match @rng.below(100) {
    0..=29 => @select_and_deselect(edit area)
    30..=54 => @read_shape(edit area)
    55..=64 => @add_connected_box(edit area)
    65..=74 => @reroute_connector(edit area)
    75..=84 => @delete_connector(edit area)
    85..=94 => @cut_group(edit area)
    else => @draw_group(edit area)
  }
}

fn Editor.collect(edit self) {
  @totals.suspects += @store.suspect_count()
  collection = @store.collect()
  @totals.examined += collection.examined
  @totals.freed += collection.freed
}

// Runs a session on a drawing of `objects` objects, and calls `finished` after each part of it.
pub fn run_session(objects: Int, seed: Int, finished: fn(Str, Editor)) -> Totals {
  var editor = Editor.new(seed), pages = Area {}, flowchart = Area {}
  for page in 1..=9 {
    pages.surfaces = [editor.add_page()]
    while editor.store.size() < objects / 10 * page { editor.draw_group(edit pages) }
  }

  pages.surfaces = editor.pages
  layer = editor.add_member(editor.add_page(), :layer)
  flowchart.surfaces = [layer]
  editor.fill(edit flowchart, layer, objects / 10)
  finished("draw", editor)

  for _ in 0..objects {
    editor.make_edit(edit pages)
    editor.collect()
  }

  finished("edit the pages", editor)
  for edits in 1..=objects / 100 {
    editor.make_edit(edit flowchart)
    if edits % 100 == 0 { editor.collect() }
  }

  finished("edit the flowchart", editor)
  while editor.pages.pop() is some(page) {
    editor.totals.freed += editor.store.release(page)
    editor.collect()
  }

  finished("close", editor)
  editor.totals
}
