// The drawing that the scripts build on.

import cycles { Handle, Store }

pub type Object = Handle<Int>

// A script lists the objects that it wants to find again. The lists last as long as the store, so
// their memory is the same on both sides of a trim.
pub data Drawing {
  store: Store<Int>,
  page: Object,
  styles: List<Object> = [],
  groups: List<Object> = [],
  boxes: List<Object> = [],
}

// It starts with just a held page.
pub fn Drawing.new() -> Drawing {
  var store = Store<Int>.new(1)
  Drawing { page: store.insert(0), store }
}

pub fn Drawing.with_large_page() -> Drawing {
  var drawing = Drawing.new()
  drawing.insert_boxes(drawing.page, 1_040_000)
  drawing
}

pub fn Drawing.with_large_groups() -> Drawing {
  var drawing = Drawing.new()
  for _ in 0..10_000 { _ = drawing.insert_plain_group(100) }
  drawing
}

// A box has one link, from its owner.
pub fn Drawing.insert_box(edit self, owner: Object) -> Object { @store.insert_under(owner, 0) }

pub fn Drawing.insert_boxes(edit self, owner: Object, count: Size) {
  for _ in 0..count { _ = @insert_box(owner) }
}

// Adds a group under the page, with boxes under it. Nothing links back.
pub fn Drawing.insert_plain_group(edit self, box_count: Size) -> Object {
  group = @insert_box(@page)
  @insert_boxes(group, box_count)
  group
}

// A member is a box that links back to its owner.
pub fn Drawing.insert_member(edit self, owner: Object) -> Object {
  member = @insert_box(owner)
  @store.link(member, owner)
  member
}

pub fn Drawing.insert_styled_member(edit self, owner: Object) -> Object {
  member = @insert_member(owner)
  @link_to_all_styles(member)
  member
}

// Adds four members: a group, its two boxes, and a connector between them.
pub fn Drawing.insert_connected_group(edit self, owner: Object) -> Object {
  group = @insert_member(owner)
  connector = @insert_member(group)
  for _ in 0..2 {
    box = @insert_member(group)
    @store.link(box, connector)
    @store.link(connector, box)
  }

  group
}

// Puts the styles under the page.
pub fn Drawing.add_styles(edit self, count: Size) {
  for _ in 0..count { @styles.push(@insert_box(@page)) }
}

pub fn Drawing.link_to_all_styles(edit self, box: Object) {
  for style in @styles { @store.link(box, style) }
}

// The boxes take the styles in turn, `count` at a time, and this is the nth box.
pub fn Drawing.link_to_next_styles(edit self, box: Object, n: Int, count: Size) {
  for k in 0..count { @store.link(box, @styles[(n * count + k) % @styles.size]) }
}
