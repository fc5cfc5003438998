# cycles
A store of reference-counted objects for a diagram editor, whose boxes, connectors and groups point at each other. An object is freed as soon as its count reaches zero. One whose count drops but stays positive becomes a *suspect*, and `collect` frees the dead cycles by trial deletion, visiting only what the suspects reach.

Add it to a program with `stet add PATH/TO/THIS/FOLDER diagram/cycles`.

```stet
import diagram/cycles { Store }

fn main() {
  var store = Store<Text>.new(1)                    // Each drawing gets a fresh number.
  page = store.insert("page")                       // You hold the page.
  box = store.insert_under(page, "box")             // The page points at the box,
  connector = store.insert_under(box, "connector")  // the box at its connector,
  store.link(connector, box)                        // and the connector points back.

  store.unlink(page, box)  // The box's count drops to 1, so it's a suspect.
  Console.print("freed {store.collect().freed}")  // freed 2
  Console.print("{store.has(box)}")               // false
}
```

To delete a selection whatever points at it, *cut* it. Restoring the cut is the undo.

```stet
import diagram/cycles { Store }

fn main() {
  var store = Store<Text>.new(1)
  page = store.insert("page")
  box = store.insert_under(page, "box")
  note = store.insert_under(page, "note")
  store.link(note, box)

  deleted = store.cut([box])                           // Delete the box.
  Console.print("{store.referrers(box).size}")         // 0
  Console.print("{store.restore(deleted).restored}")   // Undo puts back 2 links.

  store.record_freed(true)
  again = store.cut([box])                             // Delete it again,
  store.discard(again)                                 // and let that drop off the undo list.
  Console.print("{store.take_freed() == [box]}")       // true
}
```

demo/main.stet is a longer example, with groups and a clipboard. Build it with `stet build demo/main.stet -o tmp/demo`.

## Using it
An object's count is its *holds*, which are your references from outside the store, plus the *links* to it from objects. A `Handle` is only a name, so copying one, or keeping one inside a value, keeps nothing alive. Handles can be compared with `==`, and be the keys of a `Set` or a `Map`, whatever the values' type is.

| Call | What it does |
|-|-|
| `Store<T>.new(number)` | Makes an empty store. You choose its number, from 0 to 2^32 - 1. |
| `insert(value)` | Adds an object with one hold, and returns its handle. |
| `insert_under(owner, value)` | Adds an object with one link from its owner, and no hold. |
| `hold(object)`, `release(object)` | Add or give up a hold. |
| `link(source, target)`, `unlink(source, target)` | Add or remove one link. Repeated links and links to oneself are fine. |
| `collect()` | Frees all that no held object reaches, and says how many objects it `examined` and `freed`. |
| `get(object)` | Returns the value, which you can change in place, or none if it was freed or the handle is foreign. |
| `has(object)`, `count(object)`, `targets(object)` | Say whether it's still there, what its count is and what it links to. |
| `referrers(object)` | Returns the source of each link to it, once for each link. That includes itself and uncollected garbage. |
| `cut(selection)` | Removes and remembers every link into the selection from outside it, holds each selected object, and returns a `Cut<T>`. |
| `restore(cut)` | Puts back the cut's links and gives up its holds. Says how many links it `restored`, and how many objects it `freed`. |
| `discard(cut)` | Forgets the cut's links and gives up its holds. |
| `record_freed(is_on)`, `take_freed()` | Turn the record of freed objects on or off, and take the handles out of it. It starts off, and turning it off empties it. |
| `trim()` | Gives back the memory that freed objects have left. It frees no object, and is never refused. |
| `size()`, `suspect_count()`, `each(visit)` | Count the objects, count the suspects, and visit every object. |

- `release`, `unlink` and `discard` return how many objects they freed. A freed value is dropped at once, so its cleanup runs then.
- A call fails with a `Refusal` if its object was freed, or if there's no such hold or link. It also fails past 2^32 - 1 slots, or that many references to one object.
- **You choose when to collect,** such as after a command or when the editor is idle. Until then a dead cycle's handles still work, and holding one brings it back.
- **Hold the page.** A collection stops at held objects, so a group that points back at a held page costs only its own size. Hold a large layer too, or a group that points back at it costs a walk of the layer.
- Links have no order. Keep a stacking order, or which end of a connector is which, in the value.
- A handle belongs to its store's number, and is *foreign* to a store with any other. There `get` and `count` give none, `has` gives false, and the other calls fail with `:wrong_store`. That comes before any other refusal, at either end of a link, whether or not the object or its store is still there. Handles of different numbers are never equal.
- **Use a fresh number for each drawing that's opened,** such as from a counter, and don't reuse a closed drawing's. Stores with the same number can't be told apart, so one may take the other's handle for its own.
- A copy of a store keeps its number, and knows only the handles that were made before the copy. After that, the two give out the same handles for different objects. So if you undo by going back to a copy, drop every handle and every cut that was made since, such as those in the selection and on the undo list. Don't restore or discard those cuts, since they may now name others.

### Cuts
- **End each cut,** by restoring it or, when it drops off the undo list, discarding it. A `Cut` is only a name, which you can copy, compare and use as a key, so dropping one leaves its objects held. Cuts can end in any order, and one that has ended is refused with `:spent`.
- A selection may be empty, repeat a handle, include uncollected garbage or overlap another cut's. Any foreign handle refuses the whole cut with `:wrong_store`, and otherwise any freed one does with `:freed`.
- Links within the selection, and out of it, stay. So a deleted box is still one of its style's referrers.
- A cut's hold counts like any other, and a collection stops at it, but you can't `release` it.
- A cut doesn't keep its links' sources alive, and restoring skips the links of those that have been freed.
- Restoring and discarding free promptly, and leave dead cycles for `collect`. An object that loses a link or a hold to any of the three calls becomes a suspect, if it survives.
- A cut or a restore that would leave a count above 2^32 - 1 is refused with `:too_many_references`. A refused restore leaves its cut open.
- A cut belongs to its store's number, as a handle does. A copy of a store has its own copy of each open cut and of the record, and knows only the cuts that were made before the copy.

### Trimming
A store stays as large as it has ever been until you call `trim()`, such as when the editor is idle. That doesn't collect, so collect first to get a dead cycle's memory back. The objects, the suspects and the record stay as they are, and freed handles stay refused. An open cut forgets the links of sources that have been freed, and restores just what it would have.

Objects never move, so a trim only drops the slots above the last one in use. It also packs the links again, so that their memory depends on what's linked now and not on what once was, and drops what collections and ended cuts have left. It doesn't leave a drawing more than a twentieth larger, except that the first trim of a copy may go a little past that at a few sizes in a thousand. **It keeps:**
- **Every slot below an object that's still there,** at about 85 bytes each with Int values. So one object that was added after an import can keep nearly all of the import's memory, until it's freed and you trim again. New objects reuse those slots, and a trim puts the lowest first in line. A slot that's been retired, after 2^32 - 1 uses, keeps those below it for good.
- 4 bytes for each slot that it drops, which is how that slot's old handles stay refused.
- 12 bytes for each handle in the record, and for each link that an open cut could still restore.
- Room to grow by up to one object in 512, so that your next edit seldom has to copy the drawing.

These are from test/trim_imports.stet and test/trim_growth.stet, where each import is a million objects with Int values. They vary by 2 MB or so.

| Deleted import | Before the trim | After |
|-|-|-|
| Groups of four | 88 MB | about 5 MB |
| The same, with a note that was added afterward and is still there | 85 MB | 80 MB |
| Connectors, with five links each to 100,000 older boxes | 256 MB | about 4 MB |
| Boxes whose links to five older styles are in an open cut | 145 MB | about 4 MB |
| Boxes that were cut and discarded, and are all in the record | 160 MB | 16 MB |

Ten drawings that each import, delete and trim those groups peak at about 150 MB together. What's given back is free for the rest of your program. Stet's runtime may keep some of it ready for that, so the system's figure for the process can fall by less. Even `runtime.read(:memory)` counts up to 4 MB of it for a second or two, so wait before you measure a small change.

A trim takes time in proportion to the largest that the drawing has been. That's about 10 ms once a million objects have been freed, and 50 to 150 ms if they're still there. It copies what it keeps, so it briefly needs more memory.

## Speed
**All of the times and sizes in this file are for native builds.** For a large drawing in a browser, build as Wasm. Drawing and trimming a million objects under node peaks at about 0.3 GB as Wasm, and at 1 GB as JavaScript, where it's also several times slower and a copy of the store can run out of memory.

Adding or removing a hold or a link takes constant time on average, plus the work of freeing, even on a page that links to 250,000 groups. Nothing recurses. Each link is kept at both of its ends. An object's first five links each way need no allocation, and an object with an Int value takes about 81 bytes. A handle takes 12 bytes wherever you keep one, including in a value. Freed slots are reused, and the store only shrinks when you trim it.

**Collecting a small group is quick every time,** and not just on average, however large the drawing and whatever held objects the group links to. As a drawing of four million objects in one style is deleted a group at a time, the slowest collection takes under 0.1 ms. Making a drawing larger may pause to make room.

On average, `referrers`, `cut`, `restore`, `discard` and `take_freed` cost only the objects and links that they list, hold, remove, restore or free, however large the drawing and however many cuts are open. A cut also takes a step for each pair of selected objects that are linked, to see that those links stay. An open cut keeps a handle for each link that it took, and an ended one keeps nothing.

A collection has two rounds. The survey (survey.stet) visits all that the suspects reach, subtracts in one byte for each object, and usually shows that it's all alive. Only what it leaves in doubt has its real counts subtracted and restored (trial.stet). So survivors are usually visited once, and garbage twice.

bench/ is an editing session in a drawing of a million objects. It takes about 1.8 s and 152 MB, including the editor's own work and lists, and the handles that it keeps in each value. Build it with `stet build bench/main.stet -o tmp/bench`. Most of its time is spent on cache misses, so it can take twice as long on a busy machine. Before the store kept referrers, it took 1.4 s and 117 MB.

| Part of the session | Time |
|-|-|
| Draw ten pages | 120 ms |
| Make 1,000,000 edits among groups of 4 to 40, and collect after each | 1,400 ms |
| Make 10,000 edits in a connected flowchart of 100,000, and collect after every 100 | 130 ms |
| Close the pages, and collect after each | 170 ms |

These times are the medians of three runs of test/scale.stet and test/undo.stet, each built as in `stet build test/scale.stet -o tmp/scale`.

| Job | Time |
|-|-|
| Discard, collect and redraw a group of 4, among 1,000 objects | 0.3 µs |
| The same among 1,000,000, where it also examines 4 objects but misses the cache | 0.8 µs |
| Collect that whole drawing of 1,000,000 | 80 ms |
| Free a chain of 5,000,000 by counting | 80 ms |
| Examine a two-way chain of 5,000,000 that survives | 50 ms |
| Collect that chain | 140 ms |
| Ask for a box's referrers, cut it, restore it and collect, among 1,000,000 | 0.4 µs |
| Cut and restore a style that 1,000,000 boxes link to | 130 ms |
| Cut and discard all of those boxes, and take the record | 320 ms |

## What's proved, and what's tested
These rules are **proved** of the code that you run, for values of Int, Text and this package's example shapes. `stet prove` in your own program checks some of them again for your types, which can take a few minutes the first time.

Freeing:
- **Nothing reachable is freed.** If you hold an object and follow its links, what you find stays until you release that object, or unlink or cut one of those links. `insert`, `insert_under`, `hold`, `link` and `cut` free nothing.
- **A collection's survivors are exactly those of a full trace.** While `suspect_count()` is 0, there's no garbage.
- **Each count equals the holds plus the links,** and an object is freed by the call that takes its count to zero.
- `release`, `unlink` and `discard` leave a dead cycle, and all that it reaches, for `collect`. So does `restore`, for a cycle that was whole before the call.
- The suspects are just the objects that have lost a reference since the last collection, and are still there. `examined` is the number of those and of all that they reach, stopping at held objects.
- The number that a call says it freed is the fall in `size()`.
- While the record is on, each call adds to it just the objects that it frees, once each. `take_freed` returns it and empties it.
- **Trimming frees nothing. Each object that's there keeps its handle, its value, its holds and its links.** The suspects and the record stay as they were too. An open cut keeps its objects, and just those of its links whose source is still there.

Values and links:
- A new object's handle finds the value that was inserted, and the store never changes that value.
- Adding or removing a hold or a link changes no other, except that a freed object's links go with it.
- **An object's referrers are exactly the links that point at it.** Its targets are exactly the links from it, and none leads to a freed object.
- `each` visits every object once, with its own value, and visits nothing else.

Cuts:
- A cut takes just the links into its selection from outside.
- **Whatever calls come between, an open cut's objects are there, and restoring it puts back exactly the links that it took from objects that are still there.**
- A discard changes no survivor's links. Cutting, restoring and discarding don't change your own holds, or another cut.
- An open cut can always be discarded. It can be restored if each count has room for the links that come back.
- A cut that has ended is refused with `:spent`, whatever calls follow. A cut from a store with another number is refused with `:wrong_store`.

Handles and refusals:
- **Once an object is freed, its handle never finds anything again,** whatever calls follow, including trims.
- **A handle from a store with another number never finds, changes or frees anything,** whatever calls came before. A store keeps its number, and never calls one of its own handles foreign, even once the object is freed.
- A call that can refuse a handle fails with `:wrong_store` if any is foreign, and otherwise with `:freed` if any finds nothing. Beyond that it's refused just if there's no such hold or link, or a count or the store is full, and the refusal says which.
- A refused call leaves the store as it was.
- The calls that change the store, and `count`, `targets`, `referrers` and `each`, never loop forever. They don't panic either, but for the exceptions below.

**Where the proofs stop:**
- **They follow one store through its calls, and don't tell apart stores with the same number, such as copies.** If you go back to a copy, a handle or a cut that was made since may name another object or cut, and isn't refused. So drop them all, including the cuts on your undo list.
- They set no limit on time or memory, and don't cover running out of memory, or your own code in a cleanup or a visit.
- They don't rule out a panic in a restore that takes a count near its limit of 2^32 - 1. That's only tested.
- Nor do they rule one out when one object has 2^63 links or one cut has 2^56, or after 2^63 cuts.

The claims are in cycles.stet and proved.stet. They speak of a plain list of holds and links (proofs/model.stet), which is proved to be what the store really has. proofs/ has their terms and lemmas.

**Only tested:**
- That `each` stops when a visit fails. tests/ compares the store with a separate, plain model on generated calls, long random sessions and every graph of three objects.
- That no chain overflows the stack, and that a small group is cheap to collect in a large drawing. test/scale.stet frees, surveys, restores and collects chains of five million, compares a small group's time among a thousand and a million objects, and checks a random million-object graph against a full trace. test/session.stet checks that the editing session's answers add up to those of the first, plain version of the store.
- That a restore near the limit doesn't panic, and is refused just when a count would end up above it (cycles.tests). That a restore leaves for `collect` a dead cycle that its own links complete.
- That the cost of a small cut doesn't grow with the drawing or the open cuts (test/undo.stet), and that an ended cut leaves nothing behind (open_cuts.tests).
- That no single small collection stalls. test/stalls.stet times each step among one and four million objects, and tests/costs.tests limits what each allocates in random drawings.
- How much memory a trim gives back or adds, and how long it takes. test/trim_imports.stet and test/trim_growth.stet have fixed cases, and test/trim_random.stet has random drawings and imports.
- That a value's cleanup runs in the call that frees it, and that blocks and tables are used again.
- That a copy of a store keeps its number, knows the earlier handles and cuts, and is independent of the original.
- That a program which imports the package can compare handles and cuts, and that handles of different numbers are different keys (test/importer.sh).

**Checked at run time:** the indexes and arithmetic that aren't proved, so a bug there panics.
