# Reviews

## 2027-01-07, at ca07f05
One bug was found, in how much a trim gives back. Nothing that was tried freed a reachable object, gave a wrong count or panicked.

### What was tried
Apart from a run of test/trim.stet, this was all from a separate program that imports the package. Memory is `runtime.read(:memory)`, as in that test, and varies by a megabyte or two.
- Imports into older groups of 20 to 1,000,000 members, into drawings that had and hadn't been trimmed, and with a cut open. test/trim.stet's own figures come out about as README.md says.
- Four million repeated links and links to oneself, through a cut, two trims, a restore and a collection.
- Two million rounds of discard, insert, cut and collect, with up to 500,000 cuts open, before and after a trim.
- A count filled by 2^32 - 2 real calls of `hold`, and then cut and restored at the limit. A slot used until it retired, with a trim just before.
- Values of `Int?`, `Bool?`, `Text?`, `Bool`, `u8`, `F64` and `List<Int>`, including none as a value. `stet prove` passes in that program.
- The time of each single collection while a drawing is deleted a group at a time, and the gaps that README.md names.

### Bug 1: a trim keeps most of an import's memory if the import took older groups past 64 links
**Input,** with Int values:
1. Insert a page, 16,000 groups under it, and 64 boxes under each group. Trim. That's 93 MB.
2. Import one more box under each group, by `insert_under`.
3. Unlink each imported box from its group, which frees it. Collect, and trim.

**Right answer:** at least three quarters of what the import took comes back, as TICKET.md and the last rule in NOTES.md say. Neither exception applies, since nothing that was added is still there, and each imported object had one link in and none out. No cut is open and the record is off. README.md's list of what a trim keeps doesn't have this either.

**What it did:** the import took 68 MB, and 64 MB of that was still kept after the trim. A second trim made no real difference. The drawing has the same objects and links as in step 1, in 157 MB.

It also happens with smaller groups, and in a drawing that was never trimmed before.

| Older drawing | Deleted import | It took | Kept | Given back |
|-|-|-|-|-|
| 16,000 groups of 64, trimmed | 1 box in each | 68 MB | 64 MB | 5% |
| 100,000 groups of 64, never trimmed | 10 in each, so a million | 437 MB | 255 MB | 41% |
| 100,000 groups of 60, trimmed | 5 in each of 15,000 | 65 MB | 32 MB | about 50% |
| 100,000 groups of 50, trimmed | 15 in each of 5,000 | 22 MB | 11 to 12 MB | about 50% |

Other drawings can't use what's kept. Ten open drawings of 10,000 groups of 64 peak at 604 MB with no import, and at 999 MB if each imports a box for each group, deletes those and trims. With groups of 63, the same import peaks at 582 MB.

### For the owner to decide
1. **Should one small collection be allowed to stall?** Rule 6 in NOTES.md says that a collection costs no more than its suspects reach, and unlike rule 14 it doesn't say "on average". Take 250,000 groups of four whose objects all link to one held style, and unlink and collect the groups one at a time. Each collection examines 4 objects, and they average under 2 µs, but four or five take over 5 ms, and the worst takes 100 to 150 ms. If the groups only link back to the held page, the worst is about 18 ms, and about 100 ms among four million objects. Either the rule should say "on average", or this is a bug.
2. **May an open cut make a trim miss three quarters?** Import a million boxes that each link to five older styles, cut the styles, free the import and trim. It keeps 68 of 149 MB, and with two styles 30 of 111 MB. README.md says that a cut keeps its links from freed objects, but TICKET.md and NOTES.md have no such exception.
3. **Is it acceptable that going back to a copy can delete the wrong object?** Copy a store, cut box A, go back to the copy, and cut box B. Discarding A's cut now frees B, with no refusal. In the same way, a handle from after the copy finds another object, and a store releases and frees its own page when given the page of another store with the same number. README.md warns of these, but its advice on undoing by a copy only says to drop the handles, and not the cuts on the undo list.
4. **Is a walk of an unheld layer acceptable?** Collecting a dead group of two that links back to an unheld layer of a million examines 1,000,003 objects, in 50 ms. README.md says to hold such a layer.
