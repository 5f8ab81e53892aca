# Bottle Shape Search

Tunes a round perfume bottle to hold its volume and resist tipping with little glass. Worker threads
measure trial shapes in slices of 0.01 mm, while an asynchronous pattern search nudges one dimension
at a time and acts on each result as it comes.

    stet build
    tmp/main designs/flask.txt
    tmp/main --workers 1 designs/flask.txt

It prints each shape that the search moved to, and then the best outline, with a drawing. The exit
code is 0 if there's a best outline, 1 if no shape met the limits, 2 for bad input and 3 if the
output was lost.

The search ends where no nudge of one unit helps, which is 0.01 mm unless you ask for round sizes.
That needn't be the lightest bottle there is, so starting again from it can find a lighter one, and
an exit with 1 doesn't prove that no shape would do, least of all without a `fit` line. Where it ends
depends on the order of the results, so only a run with one worker repeats exactly. The flask goes
from 65 g of glass to about 56 to 58 g, in about 0.1 s on four cores.

A search can take minutes, though. After each 1000 shapes, counting your own, it writes a line such
as `Still searching: 1000 shapes measured.` to standard error. If that can't be written, the search
goes on without it.

## A design
[designs/flask.txt](designs/flask.txt) is a whole one. Lengths are in millimeters, from 0.01 to
10000, with at most two places. `#` begins a comment. A line ends with LF, CR LF or a lone CR.

| Line | Meaning |
|-|-|
| `volume 50` | The milliliters of perfume. |
| `headspace 3` | Optional: more milliliters that it has to hold, up to the brim. |
| `tilt 25` | The slope, in degrees, on which it has to stay on its foot, with any amount from none to its volume. |
| `adjust belly 40 from 30 to 60` | A dimension for the search, with its start and its range. Below this line, its name can stand for a length in the outline. |
| `fit body 45 from 2 to 90` | Optional: one dimension that each trial makes just large enough to hold the volume. More of it should always hold more. |
| `wall 2.5` | The thickness of the side, measured square to its surface. |
| `base 6` | The thickness of the bottom. |
| `foot 34` | The diameter that it stands on. |
| `straight 12 15` | The next section up, with its height and the diameter of its top. |

In place of `straight`, a section can be a `bowl`, which starts level and ends upright, a `dome`,
which does the opposite, or an `ogee`, an S. Glass weighs 2.5 g/ml, and perfume 0.85. In a tilted
bottle, the perfume runs downhill and settles under one level surface, even across a waist. So a wide
bottle on a small foot tips soonest when it's partly used. The tilt that's printed is that of the
worst amount, from none to the stated volume. More than that doesn't count, whatever the headspace.

Give a `fit` line if you can. Without one, the search stops soon after the bottle has no room to
spare, since a single nudge can't trade height for width.

## A pump, a cap and a carton
[designs/packed_flask.txt](designs/packed_flask.txt) is the flask as it's sold. It adds these three
lines. Each is optional, and may come once, anywhere.

| Line | Meaning |
|-|-|
| `pump 6 center 4 top 14 bore 9 depth 18` | A pump of 6 g, whose weight is on the axis 4 mm above the mouth, and which ends 14 mm above it. It reaches 18 mm down, and needs an opening of 9 mm all that way. |
| `cap 15 center 10 top 24` | A cap of 15 g, whose weight is 10 mm above the mouth, and which ends 24 mm above it. |
| `carton 90 50` | The carton's inside height and width. |

A weight is from 0.01 to 10000 grams, with at most two places. These lengths are never names, and a
`center` can't be above its `top`.

The pump is always in, and the tilt is the steepest slope that the bottle stands on with its cap
both on and off. A cap makes a tall bottle tip sooner, but can hold a wide dish down. So the packed
flask keeps a foot of about 34 mm, where the bare one gets down to about 24, and ends with about 58
to 61 g of glass.

| The history's column | Given | What it is |
|-|-|-|
| `bore mm` | a pump | The least inside diameter within `depth` of the mouth, rounded down. It's 0 if the pump reaches solid glass. |
| `tall mm` | a carton | The glass's height plus the greater `top`, if any. |
| `wide mm` | a carton | The greatest diameter in the outline, foot included. |

With any of the three lines, a best outline's report ends with its packed height and width, and the
weight of its glass, pump, cap and stated volume of perfume. The drawing shows only the glass.

## Round sizes
Moulds are drawn to round sizes, and a bottle that's rounded afterwards may miss a limit. So give
your unit in this line, which is optional, and may come once, anywhere. It's a length, never a name.

    round 0.5

Every adjusted or fitted size is then a multiple of the unit, counted from zero, and it's the rounded
bottle that's measured and held to the limits. Without the line, the unit is 0.01 mm.
- A start goes to the nearest multiple in its range, and a half goes up, so 24.25 becomes 24.50.
- Your ranges still hold: `from 14.1 to 29.9` allows 14.50 to 29.50. A range with no multiple in it
  is bad input.
- The search nudges by whole units, and a fitted dimension is the least multiple that holds the
  volume and headspace.
- Lengths that you wrote as numbers in the outline stay as they are, and so do those of the pump, cap
  and carton. Slices are still 0.01 mm.

With the line above and one worker, the packed flask ends with a heel of 10.50 mm, a belly of 41.00
and a shoulder of 30.00. It holds 53.077 ml, and takes 60.9 g of glass.

## Warnings
A best outline may be hard to fill, or may have gone solid. It's still the best, and the exit code is
still 0, but its report ends with each of these that applies:

    Its narrowest opening is only 0.01 mm across.
    Its lowest 37.51 mm are solid glass.

- An opening is the mouth, or any slice that's narrower inside than some slice below it, so a tapered
  bottom is none. The least inside diameter of any is rounded down, and given if it's under 3.00 mm.
- Where the outline is no wider than two walls, the bottle is closed, and all that's below is solid
  glass. The solid height is given if it's more than the base.

## Limits
- The capacity, bore and tilt are those of the slices, and can differ a little from those of the
  curves as they're drawn.
- A fitted dimension is the least that holds the volume and headspace, and never grows to stop the
  bottle from tipping or to take the pump. So fit a height, and not the foot or the neck.
- Without a pump, or below its depth, any opening will do, even one of 0.01 mm. You get a warning,
  but it's your ranges that keep a mouth or a waist wide enough.
- Your start may miss a limit. The search then moves to nearer misses, and calls none of them best.
  A miss is marked with the first of `too small`, `too tight`, `too tall`, `too wide` and `tips` that
  applies. A later one is nearer, except that `too tall` and `too wide` rank alike. Meeting a limit
  exactly is enough. Only a shape that meets the first four is tilted. Closed bottles all hold
  nothing, and pumps that reach solid glass all have no bore, so the search may give up on either.
- Of two shapes that are each `too tall` or `too wide`, the nearer has less overhang. That's how much
  too tall it is, plus how much too wide its foot and each section's top are. On a tie, the shorter
  is nearer, then the one that holds more, and then the earlier stays.
- A tilted bottle spills nothing, as if it were stoppered.
- A pump and a cap have no width, and the pump takes no room from the capacity. So allow for them in
  the carton and the headspace.
- Bottles are round. They hold at least their volume and headspace, and may hold more.
- Each length is at most 10 m, and their sum has no limit. A worker needs about 5 MB of memory for
  each meter of height.
- Your own shape is measured before the workers start, so more workers don't speed up that trial.

## What's proved
The proofs cover the search's decisions, and some of the steps in measuring a shape. They take the
rest on trust: that a shape's sizes are put into the outline, and that the numbers worked out for it
are true of that outline. So it's only tested that the printed bottle has the chosen sizes, holds its
volume, takes its pump and stands on its slope.

Of the search (src/search.stet), for results in any order. The limits are the capacity, the tilt, the
pump's bore and the carton's height and width.
- The best shape is replaced only by one whose measurements meet every limit and show less glass,
  and such a result always replaces it. No result meets the limits with less glass than the best.
- From a shape that's `too tall` or `too wide`, it never moves to another such shape whose measured
  overhang is more, and always moves to one whose overhang is less.
- A result from around an abandoned shape never shrinks a step. If it's a failure, it leaves the
  steps and the queued nudges just as they were. The search never returns to an abandoned shape.
- A step shrinks only for a failure in its own direction, and to half of the nudge that failed, in
  whole units.
- A nudge is shorter than its step only where the range ends, or where it's half of a nudge to a
  shape that has been tried.
- No shape is handed out twice, and the start isn't handed out again.
- Each trial that's handed out differs from the current shape in one dimension, so none is outdated.
- Every adjusted size, in each trial and in the history, is a multiple of the unit. Each trial's
  sizes are within your ranges.
- The history that it keeps is the start, and then each result that the search moved to, in order,
  with the measurement that it came with.

Of starting, running and ending it, one function at a time:
- Rounding a start gives the nearest multiple in its range, and the larger of two that are as near.
  It fails only if the range has no multiple.
- The search gets the design's limits, ranges, unit and start, and that shape's own measurement.
- The search is run with the number of workers that you gave to `--workers`. That this many threads
  then do the work is only tested.
- A worker is told to wait only if every nudge of one unit within the ranges has been tried or is
  being measured, and a result is still to come. It's told to stop only if all those nudges have
  been tried, and every shape has its result.
- A worker that carries out a trial measures its shape once. That measurement reaches the search
  once, unchanged, and with the shape that the trial was a nudge of.
- Only the search's last shape is reported as best, and only if its measurements meet every limit.

Of measuring a shape, one function at a time:
- A fitted size is a multiple of the unit, within its range. That it's the least one that holds
  enough, and that the bottle is then measured at that size, are only tested.
- If a shape's measurement meets the limits, its outline goes into the carton with the pump and the
  cap on top. One that goes in is never called too tall or too wide. A shape has no overhang just
  when it goes in. How much the others have is only tested.
- No slice within the pump's depth is narrower than the bore that's found, to within 1e-10 mm, given
  radii from 0 to 10 m. That the bore isn't understated is only tested.
- In the same way, no opening is narrower than the narrowest that's found. That it isn't understated,
  and that the report then warns of it, are only tested.
- A bottle's tilt is measured just when it meets every other limit. That's done with your pump and
  cap, and with up to your volume of perfume, without the headspace.
- On each slope that's tried, a bottle is said to stand only if no level of perfume from empty to
  filled was passed over. Each level is checked with the cap on and off, or ruled safe by an estimate
  that covers a span of them. It's said to tip only if a level that's no higher than filled failed
  that check. The check's physics, the estimate, where empty and filled lie, and getting from these
  answers to the printed tilt are only tested.

## What's only tested
- The threads: that each trial is carried out, that waiting workers are woken, that a slow trial
  holds up no other, and that the search ends. These run in simulated time and many orders, and
  against a schedule in which no worker idles. A script counts the built program's busy threads,
  with `--workers` and without, where there's a /proc.
- The `Still searching` lines: that each comes on time and in order, and that the search goes on if
  standard error is closed, full or stalled.
- The measurements. They use floating point, and are compared with textbook solids, and to the last
  printed place with a plain model of small generated bottles (src/plain_bottle.tests), which covers
  every amount of perfume, with the cap on and off. That model is sliced too, so the wall is also
  compared with the outline as it's drawn, to within a slice. Slicing can move a capacity by a
  slice's worth at each flat shoulder or rib. A slice is 0.02 ml in a bottle that's 50 mm across.
- The first steps, how they grow after a success, and which of two shapes that miss a limit is better,
  where overhang doesn't decide it.
- The warnings. Those in the reports of small generated bottles are compared with the plain model's.
- The fitted dimension, which is compared with trying each size in turn.
- Reading a design, with its `round` line, printing the report, with its packed size and weight, and
  the exit code. A printed history is compared with the plain model row by row, and a printed
  outline, rounded or not, is read back and measured again.

## What's checked as it runs
A result is taken only for a shape that's being measured, and so only once. A design's starts are
multiples of its unit. Those, and any index or sum that isn't proved safe, stop the program if
they're wrong.
