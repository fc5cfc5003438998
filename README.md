# cycles
This package is a store of reference-counted objects that may point at each other in cycles. It's meant for a diagram editor, where boxes point at their connectors and connectors point back, so that counting alone would leak.

An object is freed as soon as its count reaches zero. If its count drops but stays positive, it becomes a *suspect*. When you call `collect`, the store frees the dead cycles, and visits only what the suspects reach. So deleting a small group stays cheap in a drawing of a million objects.

## Getting started
Add the package to your program with `stet add PATH/TO/THIS/FOLDER diagram/cycles`. This program draws a box and a connector that point at each other, and then deletes them.

```stet
import diagram/cycles { Store }

fn main() {
  var store = Store<Text>.new(1)                    // Give each drawing a fresh number.
  page = store.insert("page")                       // You hold the page.
  box = store.insert_under(page, "box")             // The page points at the box,
  connector = store.insert_under(box, "connector")  // the box at its connector,
  store.link(connector, box)                        // and the connector points back.

  store.unlink(page, box)  // The connector still points at the box, so it's a suspect.
  Console.print("The collection freed {store.collect().freed} objects.")
  Console.print("Is the box there? {store.has(box)}")
}
```

```text
The collection freed 2 objects.
Is the box there? false
```

An object's count is its *holds*, which are your references from outside the store, plus the *links* to it from objects. A `Handle` only names an object, and keeps nothing alive. You can compare handles, and use them as keys. demo/main.stet is a longer example.

| Call | What it does |
|-|-|
| `Store<T>.new(number)` | Makes an empty store, with any number from 0 to 2^32 - 1. |
| `insert(value)` | Adds an object with one hold, and returns its handle. |
| `insert_under(owner, value)` | Adds an object with one link from its owner, and no hold. |
| `hold(object)`, `release(object)` | Add or give up one hold. |
| `link(source, target)`, `unlink(source, target)` | Add or remove one link. Links may repeat, or lead back to their source. |
| `collect()` | Frees all that no held object reaches, and says how many objects it `examined` and `freed`. |
| `get(object)` | Returns the value, which you can change in place, or none if the object isn't there. |
| `has(object)`, `count(object)` | Say whether the object is there, and what its count is. |
| `targets(object)`, `referrers(object)` | List the other end of each link from it, or to it. |
| `size()`, `suspect_count()`, `each(visit)` | Count the objects, count the suspects, and visit every object. |
| `record_freed(is_on)`, `take_freed()` | Keep a record of the handles that are freed, and take them out of it. The record starts off, and turning it off empties it. |

`release` and `unlink` return how many objects they freed. A value's cleanup runs in the call that frees it. A call fails with a `Refusal` if an object has been freed or belongs to another store, or if there's no such hold or link. It also fails past 2^32 - 1 slots in the store, or that many references to one object.

## Advice
- **You choose when to collect,** such as after each command or when the editor is idle. Until then, a dead cycle's handles still work, and holding one brings it back.
- **Hold the page, and any large layer.** A collection stops at held objects and nowhere else, so a group that points back at an unheld layer costs a walk of that layer.
- **Links have no order.** Keep a stacking order, or which end of a connector is which, in the value.
- **Never reuse a store's number,** even a closed drawing's. A handle or a cut from a store with another number is refused with `:wrong_store`, ahead of any other refusal. Stores with the same number can't be told apart.
- **Take care with copies.** A copy of a store keeps its number, and has its own objects, open cuts and record. If you undo by going back to a copy, drop every handle and cut that was made since, because they may now name others.

## Deleting with undo
To delete a selection whatever points at it, *cut* it. `cut` removes and remembers every link into the selection from outside, and holds each selected object. `restore` puts those links back, and `discard` forgets them. Both give up the cut's holds, and say how many objects that freed.

```stet
import diagram/cycles { Store }

fn main() {
  var store = Store<Text>.new(1)
  page = store.insert("page")
  box = store.insert_under(page, "box")
  store.link(store.insert_under(page, "note"), box)

  deleted = store.cut([box])
  Console.print("Undo restored {store.restore(deleted).restored} links.")

  deleted_again = store.cut([box])
  Console.print("Forgetting that step freed {store.discard(deleted_again)} object.")
}
```

```text
Undo restored 2 links.
Forgetting that step freed 1 object.
```

- **End every cut,** by restoring it or by discarding it when it drops off the undo list. Like a handle, a `Cut` is only a name, so dropping one leaves its objects held. You can't `release` a cut's holds. Cuts can end in any order, and one that has ended is refused with `:spent`.
- A selection may be empty, repeat a handle, include uncollected garbage or overlap another cut's. One freed or foreign handle refuses the whole cut.
- Links within the selection and out of it stay, so a deleted box is still one of its style's referrers.
- A cut doesn't keep its links' sources alive, and restoring skips the links of those that have been freed.
- A cut or a restore is refused if it would leave a count above 2^32 - 1. A refused restore leaves its cut open.

## Memory and speed
A store stays as large as it has ever been until you call `trim()`. Trimming frees no object, so collect first. It takes up to about 150 ms for a million objects, and briefly needs more memory, so do it when the editor is idle.

- Once an import has been freed, a trim gives back at least three quarters of its memory. It may give back less if many of the import's objects had more than five links in, or more than five out.
- Objects never move, so **one object that was added during or after an import can keep nearly all of that memory,** until it's freed and you trim again. New objects reuse the space.
- A trim never leaves a drawing more than a twentieth larger. The exception is the first trim of a copy, which may go a little past that at a few sizes in a thousand.
- These limits allow 2 MB for noise. Let the runtime sit idle for a few seconds before you measure, and read `runtime.read(:memory)`, since the system's figure may fall by less.

An object with an Int value and up to five links each way takes about 81 bytes, and a handle takes 12. Adding or removing a reference takes constant time on average, plus the work of freeing, though a growing drawing may pause to make room. Listing referrers, cutting, restoring and discarding cost no more in a large drawing, on average. Collecting a small group is quick every time, and takes about a microsecond among a million objects.

These figures are for native builds. For a large drawing in a browser, build as Wasm, since JavaScript is several times slower and can run out of memory.

## What's proved
These rules are proved of the code that you run, for Int and Text values and the demo's shapes. `stet prove` in your own program checks some of them again for your types, which can take a few minutes the first time. The claims are in cycles.stet and proved.stet.

- **Nothing that you can reach from a held object is ever freed.** After a collection, the survivors are exactly those that a full trace would find.
- **Each count equals the object's holds plus its links,** and the call that takes a count to zero frees the object. `targets` and `referrers` list exactly its links.
- **A freed object's handle never finds anything again,** even when its slot has been reused. A handle from a store with another number never finds, changes or frees anything, and a store never calls its own handles foreign.
- The suspects are just the objects that have lost a reference since the last collection, held or not, and are still there. `examined` counts those and all that they reach, stopping at held objects.
- `release`, `unlink`, `discard` and `restore` leave an existing dead cycle for `collect`. The number that a call says it freed is the fall in `size()`, and the record, if it's on, gains just those objects.
- The store never changes a value, and `each` visits every object once.
- A cut takes just the links into its selection from outside. Whatever calls come between, its objects stay while it's open, and restoring it puts back exactly the links that it took from objects that are still there. A cut that has ended is refused for good.
- Trimming frees nothing, and each object keeps its handle, its value, its holds and its links. The suspects, the record and what each cut would restore stay as they were.
- A refused call changes nothing, and a call is refused only for the reasons above. For a restore that takes a count near its limit, see below.
- Inserting, linking, freeing, collecting, cutting, restoring, discarding and trimming never loop forever. They don't panic either, apart from such a restore, or sizes as extreme as 2^56 links or 2^63 cuts.

The proofs follow one store, and can't tell it from another with the same number, such as a copy. They don't cover running out of memory, or your own code in a cleanup or a visit.

## What's only tested
- All that this page says about time and memory is only tested, by the scripts in test/ and by tests/costs.tests. So is freeing a chain of five million objects without overflowing the stack.
- A restore that takes a count near 2^32 - 1 doesn't panic, and is refused just when the count would end up too high.
- A restore leaves for `collect` a dead cycle that its own links complete.
- A value's cleanup runs once, in the call that frees it, and `each` stops when a visit fails.
- A copy is independent of its original, and an ended cut leaves nothing behind in memory.
- A program that imports the package can compare handles and cuts, and the examples on this page print what's shown.

The tests in tests/ also compare the store with a separate, plain model, on generated calls and long random sessions.
