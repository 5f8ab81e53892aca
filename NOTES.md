# Notes

## Rules that must always hold
1. The outline that's printed as best really meets every limit, and the measurements that are printed
   are its own, at its rounded sizes. It holds its volume, takes my pump, goes into my carton and
   stands on my slope, partly used too. My best shape is replaced only by one that does all that with
   less glass.
2. A bottle really stands on the slope that's printed for it, with its pump in and its cap on or off,
   however much of its perfume has been used. On 0.01 degree more, some such state tips it.
3. Every size that the program chooses is within the range that I gave, and is a multiple of my unit,
   which is a whole number of hundredths of a millimeter.
4. Of two shapes that are each marked `too tall` or `too wide`, the search never moves to the one with
   more overhang. It may take on overhang to cure `too small` or `too tight`.
5. No shape is evaluated twice.
6. A late failure around an abandoned shape never shrinks the current steps.
7. Once the search has moved on, no worker starts a trial that was queued for the old shape.
8. Once my own shape has been measured, no worker waits while there's a nudge left to try, however
   slow the other trials are.
9. A best outline with an opening under 3 mm, or solid above its base, always says so.
10. No line of my design is silently ignored, however it ends.

## Other rules
- A direction's first step is a quarter of its dimension's range, as that's written. A failure cuts
  it to half of the nudge that failed. Each step and half is rounded down to whole units, and is at
  least one.
- A success, even a late one, raises every step to at least the winning nudge, and its own to twice that.
- A step stops at the last multiple in its range, and is halved to pass over a shape that has been tried.
- When the queue runs dry, shorter nudges are queued before the longer ones have failed.
- A trial that's running isn't withdrawn, and wins if it beats the shape that's current when it ends.
  On any tie, the earlier shape stays.
- A `Still searching` line that standard error has no room for isn't written later.
- Capacity is rounded down to 0.001 ml, tilt to 0.01 degree and glass to 0.01 mm³, before comparing.
- A pump that ends exactly on top of the base hasn't reached solid glass. One that's 0.01 mm longer has,
  and so has one that's longer than the bottle.
- The packed weight is added up first, and then rounded to the nearest 0.1 g.
- A fitted dimension that can't make the bottle hold enough takes the largest multiple in its range.
- A dimension that the outline doesn't use is refused, and so is fitting the wall or the base.
- A vertical tab, a form feed, U+0085, U+2028 and U+2029 don't end a line. A comment in which words
  follow one of them, without a new `#`, is refused, since those would look like a line of their own.
