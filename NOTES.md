# Notes

## Open questions
- **May a fitted dimension be larger than the volume needs?** Here, never, and its start is only a
  first guess. So a tube whose width is fitted can be reported to tip, though it would stand at the
  designer's own width. The alternative is to fit the least size that meets both limits.
- **How narrow may the opening be?** Here, any opening will do, so an adjustable mouth can end with a
  bore of 0.01 mm unless its range prevents that. The alternative is a line for the least bore.
- **What if the designer's own shape misses a limit?** Then there's no best shape yet. The search
  moves to shapes that miss by less (volume first, then tipping), and calls none of them best. Closed
  bottles all hold nothing, so from one it gives up unless a nudge of a quarter range opens it.
- **What does "resist tipping" mean?** Here, that the bottle stands on a slope of a stated angle. The
  weight of a cap isn't measured, but no perfume spills, as if it were stoppered.
- **May the workers wait for the designer's own shape?** Here, it's measured before they start, since
  every trial is judged against it. That's about 4% of the flask's run, and 10% of the vat's in
  test/large.sh. Rule 6 holds from then on. The alternative is to hand out its nudges at once, and
  hold their results until it has its own.
- **Must a bottle hold exactly its volume?** Here, at least that much. Spare room costs glass, so the
  search removes it.
- **Are bottles round?** Here, yes: an outline is turned about its axis.
- **How large may a bottle be?** The spec gives no limit, but every slice takes memory, so a single
  length above 10 m is refused as a mistake. Their sum isn't limited, and a worker needs at least
  3 MB for each meter of height.

## Rules that must always hold
1. My best shape is replaced only by one that meets every limit, partly used too, and uses less glass.
2. A late failure around an abandoned shape never shrinks the current steps.
3. No shape is evaluated twice.
4. Every dimension is a whole number of hundredths of a millimeter, within the range that I gave.
5. Once the search has moved on, no worker starts a trial that was queued for the old shape.
6. No worker waits while there's a nudge left to try, however slow the other trials are.
7. The outline that's printed really holds its volume.
8. A bottle really stands on the slope that's printed for it, however much of its perfume has been
   used. On 0.01 degree more, some amount tips it.

## Other rules
- A direction's first step is a quarter of its dimension's range. A failure cuts it to half of the
  nudge that failed, down to 0.01 mm.
- A success, even a late one, raises every step to at least the winning nudge, and its own to twice that.
- A step stops at the end of its range, and is halved to pass over a shape that has been tried.
- When the queue runs dry, shorter nudges are queued before the longer ones have failed.
- A trial that's running isn't withdrawn, and wins if it beats the shape that's current when it ends.
- On a tie, the earlier shape stays.
- Capacity is rounded down to 0.001 ml, tilt to 0.01 degree and glass to 0.01 mm³, before comparing.
- Where the outline is no wider than two walls, the bottle is closed, and all that's below is solid glass.
- A fitted dimension that can't make the bottle hold enough takes its largest size.
- A dimension that the outline doesn't use is refused, and so is fitting the wall or the base.
