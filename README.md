# Bottle Shape Search

This command tunes a round perfume bottle so that it holds its volume and resists tipping with little
glass. You give it an outline in which some dimensions are adjustable. It nudges one of them at a
time, measures each trial shape in slices of 0.01 mm, and keeps the best. Several worker threads
measure shapes at once, and the search acts on each result as it comes.

## Tune a bottle
Save this design as `small.txt`. It leaves the width to the search, and makes the body just tall
enough to hold the perfume.

```design
# A 10 ml bottle with a short neck.
volume 10
headspace 0.5
tilt 30
round 0.5

adjust width 36 from 20 to 40
fit body 15 from 5 to 50

wall 1.5
base 3
foot width
straight body width
dome 5 12
straight 5 12
```

Then build the program, and run it with one worker.

    stet build
    tmp/main --workers 1 small.txt

It prints each shape that the search moved to, and then the best outline, with a drawing.

```report
History
trial  width   body  holds ml   tilt  glass mm³
    1  36.00  12.50    10.772  65.59    6366.52
    2  31.00  17.00    10.712  56.49    5601.03
    6  26.00  24.50    10.542  42.90    5145.51
   10  23.00  32.50    10.623  32.62    5141.52
   11  24.50  28.00    10.555  37.90    5109.68

Shapes measured: 16
Results that came after the search had moved on: 0
Queued trials withdrawn: 6

Best outline
wall 1.50
base 3.00
foot 24.50
straight 28.00 24.50
dome 5.00 12.00
straight 5.00 12.00

       ██            ██
       ██            ██
       ██            ██
   ▄▄████            ████▄▄
 ▄███▀▀▀▀            ▀▀▀▀███▄
██▀                        ▀██
██                          ██
██                          ██
██                          ██
██                          ██
██                          ██
██                          ██
██                          ██
██                          ██
██                          ██
██                          ██
██                          ██
██                          ██
██                          ██
██                          ██
██                          ██
██                          ██
██████████████████████████████
██████████████████████████████

It holds 10.555 ml, and stands on a slope of 37.90 degrees.
It takes 5109.68 mm³ of glass, or 12.8 g.
```

Without `--workers`, there's a worker for each core. Where the search ends depends on the order of
the results, so only a run with one worker repeats exactly. The exit code is 0 if there's a best
outline, 1 if no shape met the limits, 2 for bad input and 3 if the output was lost.

There are two larger designs to try, and the bare one takes about 0.1 s on four cores.
[designs/flask.txt](designs/flask.txt) goes from 65 g of glass to about 56 to 58 g, with a foot of
about 24 mm. [designs/packed_flask.txt](designs/packed_flask.txt) is the same flask as it's sold. Its
cap makes it keep a foot of about 34 mm, and it ends with about 58 to 61 g.

A search can take minutes, though. After each 1000 shapes, counting your own, it writes a line such
as `Still searching: 1000 shapes measured.` to standard error. If that can't be written, the search
goes on without it.

## Write a design
Lengths are in millimeters, from 0.01 to 10000, with at most two places, and their sum has no limit.
A `#` begins a comment. A line ends with LF, CR LF or a lone CR.

| Line | Meaning |
|-|-|
| `volume 50` | The bottle is filled with 50 ml of perfume. |
| `headspace 3` | It has to hold 3 ml more, up to the brim. This line is optional. |
| `tilt 25` | It has to stay on its foot on a slope of 25 degrees, with any amount from none to its volume. |
| `adjust belly 40 from 30 to 60` | The search tunes this dimension, from this start and within this range. Below this line, its name can stand for a length in the outline. |
| `fit body 45 from 2 to 90` | Each trial makes this dimension just large enough to hold the volume and headspace. More of it should always hold more. A design may have one such line. |
| `wall 2.5` | The side is this thick, measured square to its surface. |
| `base 6` | The bottom is this thick. |
| `foot 34` | The bottle stands on this diameter. |
| `straight 12 15` | The next section up is 12 mm tall, and its top is 15 mm across. |

In place of `straight`, a section can be a `bowl`, which starts level and ends upright, a `dome`,
which does the opposite, or an `ogee`, which is an S.

Give a `fit` line if you can. Without one, the search stops soon after the bottle has no room to
spare, since a single nudge can't trade height for width. Fit a height, and not the foot or the neck,
because a fitted dimension never grows to stop the bottle from tipping or to take the pump.

Each of the next four lines is optional, and may come once, anywhere. Their lengths are never names.
A weight is from 0.01 to 10000 grams, with at most two places, and a `center` can't be above its `top`.

| Line | Meaning |
|-|-|
| `pump 6 center 4 top 14 bore 9 depth 18` | The pump weighs 6 g, on the axis 4 mm above the mouth, and ends 14 mm above it. It reaches 18 mm down, and needs an opening of 9 mm all that way. |
| `cap 15 center 10 top 24` | The cap weighs 15 g, at 10 mm above the mouth, and ends 24 mm above it. |
| `carton 90 50` | The carton is 90 mm tall and 50 mm wide inside. |
| `round 0.5` | Every adjusted or fitted size is a multiple of this unit, counted from zero. Without the line, the unit is 0.01 mm. |

Moulds are drawn to round sizes, and a bottle that's rounded afterwards may miss a limit. With a
`round` line, it's the rounded bottle that's measured and held to the limits.
- A start goes to the nearest multiple in its range, and a half goes up, so 24.25 becomes 24.50.
- Your ranges still hold, so `from 14.1 to 29.9` allows 14.50 to 29.50. A range with no multiple in it
  is bad input.
- The search nudges by whole units, and a fitted dimension is the least multiple that holds enough.
- Lengths that you wrote as numbers in the outline stay as they are, and so do those of the pump, cap
  and carton. Slices are still 0.01 mm.

With `round 0.5` and one worker, the packed flask ends with a heel of 10.50 mm, a belly of 41.00 and a
shoulder of 30.00. It holds 53.077 ml, and takes 60.9 g of glass.

## Read the report
### The limits
A bottle has to meet each of these limits, and meeting one exactly is enough. The history marks a
shape with the first one that it misses.

| Mark | Column | The limit |
|-|-|-|
| `too small` | `holds ml` | It holds at least its volume and headspace, and may hold more. |
| `too tight` | `bore mm` | It takes the pump's bore. The column has the least inside diameter within `depth` of the mouth, rounded down, or 0 if the pump reaches solid glass. |
| `too tall` | `tall mm` | The glass's height plus the greater `top`, if any, goes into the carton. |
| `too wide` | `wide mm` | The greatest diameter in the outline, foot included, goes into the carton. |
| `tips` | `tilt` | It stands on your slope. Only a shape that meets the other four is tilted. |

The bore is shown only if there's a pump, and the height and width only if there's a carton.

The tilt is the steepest slope that the bottle stands on with any amount from none to the stated
volume. More than that doesn't count, whatever the headspace. The perfume runs downhill and settles
under one level surface, even across a waist, so a wide bottle on a small foot tips soonest when it's
partly used. The pump is always in, and the bottle has to stand with its cap both on and off. A cap
makes a tall bottle tip sooner, but can hold a wide dish down. Glass weighs 2.5 g/ml, and perfume 0.85.

### Shapes that miss a limit
Your start may miss a limit. The search then moves to nearer misses, and calls none of them best. A
mark that's lower in the table is nearer, except that `too tall` and `too wide` rank alike.

Of two shapes that are each `too tall` or `too wide`, the nearer has less overhang. That's how much
too tall it is, plus how much too wide its foot and each section's top are. On a tie, the shorter is
nearer, then the one that holds more, and then the earlier stays.

### The best outline
The drawing shows only the glass. With a pump, a cap or a carton, the report goes on to give the packed
height and width, and the weight of the glass, pump, cap and stated volume of perfume.

A best outline may be hard to fill, or may have gone solid. It's still the best, and the exit code is
still 0, but its report ends with each of these warnings that applies.

    Its narrowest opening is only 0.01 mm across.
    Its lowest 37.51 mm are solid glass.

- An opening is the mouth, or any slice that's narrower inside than some slice below it, so a tapered
  bottom is none. The least inside diameter of any is rounded down, and given if it's under 3.00 mm.
- Where the outline is no wider than two walls, the bottle is closed, and all that's below is solid
  glass. The solid height is given if it's more than the base.

## Where the program falls short
- The search ends where no nudge of one unit helps. That needn't be the lightest bottle there is, so
  starting again from it can find a lighter one.
- An exit with 1 doesn't prove that no shape would do, least of all without a `fit` line. Closed
  bottles all hold nothing, and pumps that reach solid glass all have no bore, so the search may give
  up on either.
- The capacity, bore and tilt are those of the slices, and can differ a little from those of the
  curves as they're drawn. Slicing can move a capacity by a slice's worth at each flat shoulder or
  rib. A slice is 0.02 ml in a bottle that's 50 mm across.
- Without a pump, or below its depth, any opening will do, even one of 0.01 mm. You get a warning,
  but it's your ranges that keep a mouth or a waist wide enough.
- A pump and a cap have no width, and the pump takes no room from the capacity. So allow for them in
  the carton and the headspace.
- Every bottle is round, and spills nothing when it's tilted, as if it were stoppered.
- A worker needs about 5 MB of memory for each meter of height. Your own shape is measured before the
  workers start, so more workers don't speed up that trial.

## What's proved, and what's only tested
The proofs cover the search's decisions, and some single steps in running it and in measuring a shape.
They take on trust that a shape's sizes are put into the outline, and that the numbers worked out for
it are true of that outline. **So it's only tested that the printed bottle has the chosen sizes, holds
its volume, takes its pump and stands on its slope.**

These things are proved, for results in any order, and one function at a time outside the search.
- The best shape is replaced just when a result's measurements meet every limit and show less glass.
  Only the search's last shape is reported as best, and only if its measurements meet every limit.
- Between shapes that are `too tall` or `too wide`, the search always moves to less measured overhang,
  and never to more.
- Rounding a start gives the nearest multiple in its range. Every adjusted or fitted size is a multiple
  of your unit, and each trial's sizes are within your ranges.
- No shape is handed out twice, and the search never returns to one that it has left. Each trial is a
  nudge of the current shape, and its one measurement reaches the search unchanged. The history that
  the search keeps is the start and each move, in order.
- A step shrinks only for a failure in its own direction around the current shape, and then to half of
  that nudge. A late failure leaves the steps and the queue alone. A nudge falls short of its step only
  at the end of a range, or to pass over a shape that has been tried.
- A worker is told to wait or stop only when every nudge of one unit has been handed out. It
  waits only for a result that's still to come, and stops only when every result is in.
- If a shape's measurements meet the limits, its outline goes into the carton. One that goes in is
  never called too tall or too wide, and a shape has no overhang just when it goes in.
- The bore and the narrowest opening that are found don't overstate the slices' by more than 1e-10 mm,
  given radii from 0 to 10 m.
- A shape is tilted just when it meets the other limits, with your pump, your cap and up to your
  volume. It's said to stand on a trial slope only if each level of perfume from empty to filled was
  checked with the cap on and off, or ruled safe by an estimate. It's said to tip only if a level that's
  no higher than filled failed that check.

Everything else is only tested, and that includes the following.
- The measurements use floating point. They're compared with textbook solids, and to the last printed
  place with a plain model of small bottles. That model is sliced too, so the wall is also compared
  with the drawn outline, to within a slice.
- Only tests cover the physics of tipping, its estimate, where empty and filled lie, the printed tilt,
  the amount of overhang, and that a bore or an opening isn't understated.
- Tests check that a fitted size is the least that holds enough, and that the bottle is measured at it.
- Tests check the first steps, their growth, and how misses rank where overhang doesn't decide.
- Tests check that each trial is carried out, that waiting workers are woken, that a slow trial holds
  up no other, and that the search ends. Where there's a /proc, they also count the busy threads.
- Tests check the reading of a design, the report with its warnings, the `Still searching` lines and
  the exit code.

As it runs, the program checks that it takes each result only once, that a design's starts are
multiples of its unit, and any index or sum that isn't proved safe. It stops if one is wrong.

To run the proofs and the tests, use `stet prove` and `stet test --scripts`. NOTES.md has the finer
rules of the search.
