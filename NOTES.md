# Notes

## Open questions
1. **May the first trim of a copy go a little past a twentieth, at rare sizes?** A copy has no room to
   grow, and a trim can't tell, so it adds up to one object in 512. At a few sizes in a thousand, that
   takes a list into the allocator's next size. A copy of 701,600 objects went from 56 to 61 MB. With
   no room at all, the first insert after each trim would copy the drawing, so the room stays.
2. **May a drawing's memory be measured once the runtime is idle?** Rules 16 and 17 assume so. For a
   second or two, the runtime's figure includes up to 4 MB that has been freed, which is more than
   they allow for noise. A trim that keeps 0.3 MB of 8,000 boxes can seem to keep 3.7 MB until then.

## Rules that must always hold
1. Nothing that I can still reach, from an object that I hold, is ever freed.
2. After a collection, the survivors are exactly those that a full trace would find.
3. Each count equals the references really held, and an object is freed by the call that takes its
   count to zero.
4. A store refuses for good the handle of an object that it has freed, even when the slot has been
   reused.
5. A call that's refused changes nothing.
6. A collection costs no more than what its suspects reach, every time and not just on average,
   however large the drawing is and whatever held objects they link to.
7. No chain is so long that it overflows the call stack.
8. A handle from a store with another number never finds, changes or frees anything in mine,
   whatever calls came before.
9. A store never calls one of its own handles foreign.
10. An object's referrers are exactly the links that point at it.
11. Whatever calls come between, an open cut's objects are there, and restoring it puts back exactly
    the links that it took from objects that are still there.
12. A cut that has ended is refused for good, and ended cuts don't pile up in memory.
13. While the record is on, it gets each freed object's handle once, whichever call frees it.
14. On average, asking for referrers, cutting, restoring, discarding and taking the record cost no
    more in a large drawing, or with many cuts open.
15. Trimming frees nothing. Each object that's there keeps its handle, its value, its holds and its
    links.
16. A trim never leaves a drawing more than a twentieth larger, allowing 2 MB for noise.
17. After an import has been freed, a trim gives back at least three quarters of the memory that it
    took, whatever older objects it was linked with. That's measured against the same drawing,
    trimmed, with no import, and allows 2 MB for noise. It may give back less only if objects that
    were added during or after the import are still there, or if many of the import's objects had
    more than five links in, or more than five out.

## Other rules
- A collection stops at held objects, though SPEC.md says "everything the suspects reach". The same
  objects are freed.
- It doesn't stop at other objects that it could show to be alive, so `examined` counts those.
- A store is copyable, since a web page's state can't hold a `unique type`. A copy keeps its store's
  number.
- A held object is buffered as a suspect like any other, and the next collection clears it.
- A survivor that loses references to a collection's garbage doesn't become a suspect, since that
  collection has just found it alive.
- A slot is retired after 2^32 - 1 uses, so that its old handles stay refused. Trimming doesn't
  reset or add to a slot's uses, and treats a retired slot like an object that's still there.
- Objects that are freed by the same call are dropped in no promised order.
- A restore counts each link whose source is there when it's called, even if it then frees that
  source.
- A restore is judged by the counts that it would leave once it has freed what it frees. If that
  refuses it, it still costs what it would have restored and freed.
