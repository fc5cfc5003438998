# Notes

## Rules that must always hold
1. Nothing that I can still reach, from an object that I hold, is ever freed. After a collection, the
   survivors are exactly those that a full trace would find.
2. An object's referrers are exactly the links that point at it, and its count is those plus its
   holds. It's freed by the call that takes its count to zero.
3. A store refuses for good the handle of an object that it has freed, even when the slot has been
   reused.
4. A handle from a store with another number never finds, changes or frees anything in mine,
   whatever calls came before. A store never calls one of its own handles foreign.
5. A call that's refused changes nothing.
6. Whatever calls come between, an open cut's objects are there, and restoring it puts back exactly
   the links that it took from objects that are still there. A cut that has ended is refused for
   good, and ended cuts don't pile up in memory.
7. While the record is on, it gets each freed object's handle once, whichever call frees it.
8. Trimming frees nothing. Each object that's there keeps its handle, its value, its holds and its
   links.
9. No chain is so long that it overflows the call stack.
10. A collection costs no more than what its suspects reach, every time and not just on average,
    however large the drawing is and whatever held objects they link to.
11. On average, asking for referrers, cutting, restoring, discarding and taking the record cost no
    more in a large drawing, or with many cuts open.

The two rules on memory are measured once the runtime is idle, and each allows 2 MB for noise.

12. A trim never leaves a drawing more than a twentieth larger, except that the first trim of a copy
    may go a little past that at rare sizes.
13. After an import has been freed, a trim gives back at least three quarters of the memory that it
    took, whatever older objects it was linked with. That's measured against the same drawing,
    trimmed, with no import. It may give back less only if objects that were added during or after
    the import are still there, or if many of the import's objects had more than five links in, or
    more than five out.

## Other rules
- A survivor that loses references to a collection's garbage doesn't become a suspect, since that
  collection has just found it alive.
- Garbage that hasn't been collected is still there, so `referrers`, `each` and `size` include it.
- `get` and `count` give none for a foreign handle, and `has` gives false. Handles from stores with
  different numbers are never equal.
- Objects that are freed by the same call are dropped in no promised order.
- A cut also takes a step for each pair of selected objects that are linked.
- A restore counts each link whose source is there when it's called, even if it then frees that
  source.
- A restore is judged by the counts that it would leave once it has freed what it frees. If that
  refuses it, it still costs what it would have restored and freed.
- A trim keeps every slot below the last one in use, and has new objects take the lowest first. It
  also keeps 4 bytes for each slot that it drops, 12 for each handle in the record and each link that
  an open cut could still restore, and room to grow by up to one object in 512.
- A slot is retired after 2^32 - 1 uses, so that its old handles stay refused. Trimming doesn't
  reset or add to a slot's uses, and treats a retired slot like an object that's still there.
- A store can be copied, since a web page's state can't hold a `unique type`.
