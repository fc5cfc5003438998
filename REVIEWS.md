# Reviews

## 2027-01-07, at ca07f05
One bug was found, in how much a trim gives back. Nothing that was tried freed a reachable object, gave a wrong count or panicked.

### What was tried
Apart from a run of test/trim.stet, this was all from a separate program that imports the package. Memory is `runtime.read(:memory)`, as in that test, and varies by a megabyte or two.
- Imports into older groups of 20 to 1,000,000 members, into drawings that had and hadn't been trimmed, and with a cut open. test/trim.stet's own figures come out about as README.md says.
- Four million repeated links and links to oneself, through a cut, two trims, a restore and a collection.
- Two million rounds of discard, insert, cut and collect, with up to 500,000 cuts open, before and after a trim.
- A count filled by 2^32 - 2 real calls of `hold`, and then cut and restored at the limit. A slot used until it retired, with a trim just before.
- Values of `Int?`, `Bool?`, `Text?`, `Bool`, `u8`, `F64` and `List<Int>`, including none as a value. `stet prove` passes in that program.
- The time of each single collection while a drawing is deleted a group at a time, and the gaps that README.md names.

### Bug 1: a trim keeps most of an import's memory if the import took older groups past 64 links
**Input,** with Int values:
1. Insert a page, 16,000 groups under it, and 64 boxes under each group. Trim. That's 93 MB.
2. Import one more box under each group, by `insert_under`.
3. Unlink each imported box from its group, which frees it. Collect, and trim.

**Right answer:** at least three quarters of what the import took comes back, as TICKET.md and the last rule in NOTES.md say. Neither exception applies, since nothing that was added is still there, and each imported object had one link in and none out. No cut is open and the record is off. README.md's list of what a trim keeps doesn't have this either.

**What it did:** the import took 68 MB, and 64 MB of that was still kept after the trim. A second trim made no real difference. The drawing has the same objects and links as in step 1, in 157 MB.

It also happens with smaller groups, and in a drawing that was never trimmed before.

| Older drawing | Deleted import | It took | Kept | Given back |
|-|-|-|-|-|
| 16,000 groups of 64, trimmed | 1 box in each | 68 MB | 64 MB | 5% |
| 100,000 groups of 64, never trimmed | 10 in each, so a million | 437 MB | 255 MB | 41% |
| 100,000 groups of 60, trimmed | 5 in each of 15,000 | 65 MB | 32 MB | about 50% |
| 100,000 groups of 50, trimmed | 15 in each of 5,000 | 22 MB | 11 to 12 MB | about 50% |

Other drawings can't use what's kept. Ten open drawings of 10,000 groups of 64 peak at 604 MB with no import, and at 999 MB if each imports a box for each group, deletes those and trims. With groups of 63, the same import peaks at 582 MB.

### For the owner to decide
1. **Should one small collection be allowed to stall?** Rule 6 in NOTES.md says that a collection costs no more than its suspects reach, and unlike rule 14 it doesn't say "on average". Take 250,000 groups of four whose objects all link to one held style, and unlink and collect the groups one at a time. Each collection examines 4 objects, and they average under 2 µs, but four or five take over 5 ms, and the worst takes 100 to 150 ms. If the groups only link back to the held page, the worst is about 18 ms, and about 100 ms among four million objects. Either the rule should say "on average", or this is a bug.
2. **May an open cut make a trim miss three quarters?** Import a million boxes that each link to five older styles, cut the styles, free the import and trim. It keeps 68 of 149 MB, and with two styles 30 of 111 MB. README.md says that a cut keeps its links from freed objects, but TICKET.md and NOTES.md have no such exception.
3. **Is it acceptable that going back to a copy can delete the wrong object?** Copy a store, cut box A, go back to the copy, and cut box B. Discarding A's cut now frees B, with no refusal. In the same way, a handle from after the copy finds another object, and a store releases and frees its own page when given the page of another store with the same number. README.md warns of these, but its advice on undoing by a copy only says to drop the handles, and not the cuts on the undo list.
4. **Is a walk of an unheld layer acceptable?** Collecting a dead group of two that links back to an unheld layer of a million examines 1,000,003 objects, in 50 ms. README.md says to hold such a layer.

## 2027-01-07, second review, at bb6debd
Two more bugs were found, both in how much a trim gives back. In neither does the import take an older object past 64 links, so they aren't bug 1, which is still open. Nothing that was tried freed a reachable object, gave a wrong count or panicked.

### What was tried
This was from separate programs that import the package, and from a scratch clone. Memory is measured as above, and a peak is the system's figure for the process.
- Trimming drawings that already had large groups or shared styles, with and without an import. Ten imports whose values own Texts and Lists, and imports that leave up to five million suspects with the record on, got 85% or more back.
- 300 random sessions of 1,500 steps against a new plain model, with bursts of up to 130 links around a few hubs, overlapping cuts, trims and copies. They all agreed.
- A drawing inside a value, 1,000 deep, and a drawing's copy inside itself. `stet release` passes in that program.
- Emptying a slot through `get`, forging a handle, editing the store during `each`, keeping a borrowed value across an edit, and mixing two value types' handles or cuts. The compiler refuses each.
- The project's tests as JavaScript and as Wasm, where the 79 that can run pass, and drawings of a million objects in both.
- The first edit after a trim, which took under 0.4 ms among a million objects, and links and cuts among evenly spaced slots, which took 1 to 4 µs an object.
- The editing session before and after the trimming ticket. Its peak is the same, and its time is the same within the noise.

### Bug 2: a trim makes a drawing with large groups bigger, and so misses three quarters
**Input,** with Int values, in a drawing that hasn't been trimmed before:
1. Insert a page, and 1,040,000 boxes under it. That's 103 MB.
2. Import a layer under the page, with a million boxes under the layer. They have no other links.
3. Unlink the layer from the page, which frees the whole import. Collect, and trim.

**Right answer:** at least three quarters of what the import took comes back, as TICKET.md and the last rule in NOTES.md say. Nothing that was added is still there, only the layer had more than one link, no cut is open and the record is off. And a call that's meant to give back memory shouldn't leave a drawing a third larger, where README.md says that it keeps "a little room to grow".

**What it did:** the import took 102 MB, and 38 MB was still kept after the trim. With no import at all, the trim alone took the drawing from 103 MB to 137 MB. A second trim made no real difference.

| Older drawing | A trim with no import | The import took | Kept | Given back | Given back over ten open drawings |
|-|-|-|-|-|-|
| 1,040,000 boxes under the page | 103 to 137 MB | 102 MB | 38 MB | 62% | 55% |
| 8,000 groups of 125 | 113 to 148 MB | 102 MB | 39 MB | 61% | 72% |
| 10,000 groups of 100 | 121 to 159 MB | 103 MB | 42 MB | 59% | 74% |
| A million boxes in groups of 65 | 144 to 186 MB | 103 MB | 44 MB | 57% | 82% |
| A million boxes in groups of 64, for comparison | 86 to 83 MB | 100 MB | 2 MB | 98% | not tried |

So with groups, later drawings can use some of what the trim adds, but not all. Ten open drawings of 8,000 groups of 125, with no import, peak at 1,118 MB if they're never trimmed, and at 1,375 MB if each is trimmed once.

### Bug 3: a small import that links to older styles gets almost nothing back
**Input,** with Int values:
1. Insert a page, with 40,000 styles and 250,000 groups under it, and four boxes under each group. Link each box to five styles, taking the styles in turn, so that each has 125 boxes. Trim. That's 149 MB.
2. Import a layer under the page, with 8,000 boxes under it. Link each to five styles in the same way, so that each style gets one more.
3. Unlink the layer from the page, which frees the whole import. Collect, and trim.

**Right answer:** at least three quarters comes back, as for bug 2. Each imported box had one link in and five out, so neither exception applies.

**What it did:** the drawing had grown by 11 MB once the import was freed, and 10 to 12 MB was still kept after the trim. That's about 1,400 bytes for each imported box. Ten such drawings take 1,480 MB with no import, 1,591 MB with the import deleted, and 1,585 MB with it deleted and trimmed, so 5% comes back.

With just five styles, which all of the boxes link to, the trim itself adds the memory. Ten drawings take 1,447 MB with no import, 1,449 MB with it deleted, and 1,496 MB with it deleted and trimmed. Imports of 100,000 and of a million boxes leave only a little more behind, so they do get three quarters back.

### For the owner to decide
5. **Should a JavaScript build manage a drawing of a million?** NOTES.md has web pages in mind, and README.md's figures don't say that they're for native builds. The ticket's case 7, for one drawing and with one more trim before the cut, peaks at 1.6 GB and takes 11 s under `stet test --js`. A drawing of a million and one copy of it ran node out of its 2 GB heap. As Wasm both pass, and the first peaks at 230 MB. If the editor will run in a browser, README.md could say to build it as Wasm.
