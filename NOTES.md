# Notes

## Open questions
- Does rule 12 cover a shape that sticks out of the carton, but is marked `too small` or `too tight`?
  For now it doesn't. Those marks rank lower, so the search may take on overhang to cure them.

## Rules that must always hold
1. My best shape is replaced only by one that meets every limit, partly used too, and uses less glass.
   The pump's bore and the carton's height and width are limits too.
2. A late failure around an abandoned shape never shrinks the current steps.
3. No shape is evaluated twice.
4. Every dimension is a whole number of hundredths of a millimeter, within the range that I gave.
5. Once the search has moved on, no worker starts a trial that was queued for the old shape.
6. Once my own shape has been measured, no worker waits while there's a nudge left to try, however
   slow the other trials are.
7. The outline that's printed really holds its volume.
8. A bottle really stands on the slope that's printed for it, with its pump in and its cap on or off,
   however much of its perfume has been used. On 0.01 degree more, some such state tips it.
9. The outline that's printed really takes my pump and goes into my carton.
10. With a `round` line, every size that the program chooses is a multiple of my unit.
11. The measurements that are printed are those of the rounded bottle, and it's called best only if
    it meets every limit.
12. Of two shapes that miss my carton, the search never moves to the one with more overhang.
13. A best outline with an opening under 3 mm, or solid above its base, always says so.
14. No line of my design is silently ignored, however it ends.

## Other rules
- A direction's first step is a quarter of its dimension's range, as that's written. A failure cuts
  it to half of the nudge that failed. Each step and half is rounded down to whole units, and is at
  least one. Without a `round` line, the unit is 0.01 mm.
- A success, even a late one, raises every step to at least the winning nudge, and its own to twice that.
- A step stops at the last multiple in its range, and is halved to pass over a shape that has been tried.
- When the queue runs dry, shorter nudges are queued before the longer ones have failed.
- A trial that's running isn't withdrawn, and wins if it beats the shape that's current when it ends.
- On a tie, the earlier shape stays.
- A `Still searching` line is dropped, and not written later, if standard error has no room for it.
- Capacity is rounded down to 0.001 ml, tilt to 0.01 degree and glass to 0.01 mm³, before comparing.
- A pump that ends exactly on top of the base hasn't reached solid glass. One that's 0.01 mm longer has,
  and so has one that's longer than the bottle.
- The packed weight is added up first, and then rounded to the nearest 0.1 g.
- A fitted dimension that can't make the bottle hold enough takes the largest multiple in its range.
- A dimension that the outline doesn't use is refused, and so is fitting the wall or the base.
- A vertical tab, a form feed, U+0085, U+2028 and U+2029 don't end a line. A comment in which words
  follow one of them, without a new `#`, is refused, since those would look like a line of their own.
