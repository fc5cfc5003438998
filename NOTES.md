# Notes

## Open questions
- SPEC.md says that a collection subtracts the references in "everything the suspects reach". Here
  it stops at an object that the editor holds, since that and all that it reaches must survive. The
  same objects are freed. Otherwise a discarded group that still points at its page would cost a
  walk of the whole drawing.
- May a collection also stop at an object that it can cheaply show to be alive, such as one whose
  owner's owner is held? An edit in a large flowchart would then not cost a walk of the flowchart.
  For now it doesn't, since that's further from SPEC.md's method, and would change `examined`.
- Should a store be copyable? It is, so an editor can keep a snapshot. But if the editor goes back to
  the snapshot, a handle that was made since can find a new object, even if its own was freed.
  Declaring Store a `unique type` would rule that out, and snapshots with it.
- Should a store refuse another store's handles? It doesn't, so an editor with two drawings open
  could release an object in the wrong one. Each store would need an id, from its caller or from the
  Random port, and each handle would grow to carry it. That wouldn't tell copies apart.

## Rules that must always hold
1. Nothing that I can still reach, from an object that I hold, is ever freed.
2. After a collection, the survivors are exactly those that a full trace would find.
3. Each count equals the references really held, and an object is freed by the call that takes its
   count to zero.
4. A store refuses for good the handle of an object that it has freed, even when the slot has been
   reused.
5. A call that's refused changes nothing.
6. A collection costs no more than what its suspects reach, however large the drawing is.
7. No chain is so long that it overflows the call stack.

## Other rules
- A held object is buffered as a suspect like any other, and the next collection clears it.
- A survivor that loses references to a collection's garbage doesn't become a suspect, since that
  collection has just found it alive.
- A slot is retired after 2^32 - 1 uses, so that its old handles stay refused.
- Objects that are freed by the same call are dropped in no promised order.
