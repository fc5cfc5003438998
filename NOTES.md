# Notes

## Open questions
- SPEC.md says that a collection subtracts the references in "everything the suspects reach". Here
  it stops at an object that the editor holds, since that and all that it reaches must survive. The
  same objects are freed. Otherwise a discarded group that still points at its page would cost a
  walk of the whole drawing.

## Rules that must always hold
1. Nothing that I can still reach, from an object that I hold, is ever freed.
2. After a collection, the survivors are exactly those that a full trace would find.
3. Each count equals the references really held, and an object is freed by the call that takes its
   count to zero.
4. A handle to a freed object is refused for good, even when its slot has been reused.
5. A call that's refused changes nothing.
6. A collection costs no more than what its suspects reach, however large the drawing is.
7. No chain is so long that it overflows the call stack.
