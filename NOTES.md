# Notes

## Open questions
- **What if the designer's own shape misses a limit?** Then there's no best shape yet. The search
  moves to shapes that miss by less (volume first, then tipping), and calls none of them best.
- **What does "resist tipping" mean?** Here, that the bottle stands on a slope of a stated angle, both
  empty and with its stated volume inside. Fills in between, and the weight of a cap, aren't measured.
- **Must a bottle hold exactly its volume?** Here, at least that much. Spare room costs glass, so the
  search removes it.
- **Are bottles round?** Here, yes: an outline is turned about its axis.
- **How large may a bottle be?** The spec gives no limit, but every slice takes memory, so a single
  length above 10 m is refused as a mistake.

## Rules that must always hold
1. My best shape is replaced only by one that meets every limit and uses less glass.
2. A late failure around an abandoned shape never shrinks the current steps.
3. No shape is evaluated twice.
4. Every dimension is a whole number of hundredths of a millimeter, within the range that I gave.
5. Once the search has moved on, no worker starts a trial that was queued for the old shape.
6. No worker waits while there's a nudge left to try, however slow the other trials are.
7. The outline that's printed really holds its volume and stands on its slope.

## Other rules
