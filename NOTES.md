# Notes

## Open questions
- **What if the designer's own shape misses a limit?** Then there's no best shape yet. The search
  moves to shapes that miss by less (volume first, then tipping), and calls none of them best.
- **What does "resist tipping" mean?** Here, that the bottle stands on a slope of a stated angle, both
  empty and with its stated volume inside. Fills in between, and the weight of a cap, aren't measured.
  No perfume spills from a tilted bottle, as if it were stoppered.
- **May the workers wait for the designer's own shape?** Here, it's measured before they start, since
  every trial is judged against it. Rule 6 holds from then on.
- **Must a bottle hold exactly its volume?** Here, at least that much. Spare room costs glass, so the
  search removes it.
- **Are bottles round?** Here, yes: an outline is turned about its axis.
- **How large may a bottle be?** The spec gives no limit, but every slice takes memory, so a single
  length above 10 m is refused as a mistake.

## Rules that must always hold
1. My best shape is replaced only by one that meets every limit and uses less glass.
2. A late failure around an abandoned shape never shrinks the current steps.
3. No shape is evaluated twice.
4. Every dimension is a whole number of hundredths of a millimeter, within the range that I gave.
5. Once the search has moved on, no worker starts a trial that was queued for the old shape.
6. No worker waits while there's a nudge left to try, however slow the other trials are.
7. The outline that's printed really holds its volume and stands on its slope.

## Other rules
- A direction's first step is a quarter of its dimension's range. A failure cuts it to half of the
  nudge that failed, down to 0.01 mm.
- A success, even a late one, raises every step to at least the winning nudge, and its own to twice that.
- A step stops at the end of its range, and is halved to pass over a shape that has been tried.
- When the queue runs dry, shorter nudges are queued before the longer ones have failed.
- A trial that's running isn't withdrawn, and wins if it beats the shape that's current when it ends.
- On a tie, the earlier shape stays.
- Capacity is rounded down to 0.001 ml, tilt to 0.01 degree and glass to 0.01 mm³, before comparing.
- Where the outline is no wider than two walls, the bottle is closed, and all that's below is solid glass.
- A fitted dimension that can't make the bottle hold enough takes its largest size.
- A dimension that the outline doesn't use is refused, and so is fitting the wall or the base.
