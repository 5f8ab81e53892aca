# Reviews

## 2027-01-08, at 80cc035
One bug, of speed. No printed outline missed a limit, and nothing panicked.

### Bug: a search can crawl for minutes
Run this 240 ml bottle with `--workers 1`, which README.md gives as the way to repeat a run:

    volume 240
    tilt 20
    pump 18.1 center 4 top 14 bore 17.9 depth 56.7
    cap 29 center 10 top 24
    carton 271.8 86
    adjust stem 55.3 from 17 to 154.84
    adjust heel 28 from 2.9 to 67
    adjust belly 48.1 from 23 to 137
    adjust body 33 from 3.84 to 54.81
    adjust chest 102 from 22.4 to 167.35
    adjust shoulder 22.03 from 2.6 to 33
    adjust neck 33.43 from 11.3 to 44
    fit plinth 60 from 1 to 400
    wall 2.9
    base 8.3
    foot 54
    straight plinth stem
    bowl heel belly
    dome body chest
    bowl shoulder neck
    straight 23 neck

- Right: an answer in seconds. With four workers, five runs took 1.6 to 3.2 s and 1,083 to 1,450
  shapes, and ended at 163.7 or 163.8 g. (With two or three, it stopped in 0.3 s at 186 g.)
- Seen: 89 to 131 s in three runs, with nothing printed meanwhile, for 18,898 shapes and 162.4 g. The
  history has 2,940 rows. In 2,551 of its moves no adjusted size changes by as much as 0.1 mm, while
  `heel` travels 38 mm and `chest` 36 mm.
- It's rare: 2 of 1,000 random designs took over a minute, with four running at once. More workers
  don't rule out a long run. Of 1,801 more with four workers, one took 42 s, and 1 to 2 s when repeated.

### For the owner to decide
README.md or NOTES.md allows each of these. "The flask" is designs/packed_flask.txt, with one worker.
1. **Two equal diameters that are too wide for the carton stop the search at its start.** Start the
   flask's `belly` and `chest` at 52. It never moves, and exits with 1: "The nearest is 52.00 mm wide,
   and the carton takes 50.00." With `belly` at 51.99, it finds a 61.0 g bottle. Rounding can make
   such a tie: 52.1 and 51.9 succeed, and fail with `round 0.5`. README.md warns that an exit with 1
   may be wrong, but not that a plain straight-sided start leads to one.
2. **A round search can stop well short.** With `round 0.5` the flask ends at 60.9 g. Yet a sole of
   34.5, belly 35, chest 50, heel 4, shoulder 30 and neck 20 meet every limit with 58.8 g, and those
   are each within 0.5 mm of the unrounded best. Nothing tells the designer to start from there.
3. **Without a pump, the best bottle may be all but sealed.** In designs/flask.txt, let the neck go from
   4 to 20, starting at 15, and the shoulder only to 10. The best neck is 5.01 mm, with a bore of 0.01.
4. **A fitted height doesn't grow to take the pump.** A 5 ml tube (wall 1, base 2, 22 mm across) with a
   pump of `depth 25` exits with 1 and "a bore of 0.00 mm", though a height of 27 is in range and works.
5. **The pump takes no room.** That tube is called best at 5.001 ml with a pump of `bore 15 depth 15`,
   which could displace 2.6 ml.
6. **A start can go to the farther multiple,** as NOTES.md asks about. With `round 0.5`,
   `20.1 from 20.1 to 20.9` starts at 20.50, where the ticket's words give 20.00, outside the range.

### What was tried
- 1,000 random designs, with 1 to 16 workers, and with and without packaging and `round`. Every size in
  each history was a multiple within its range. The 685 best outlines agreed with a separate model of
  the drawn curves in capacity, glass, bore, carton and tilt. 1,200 flasks of 50 ml to 1 l each took
  at most 8 s.
- 353 rounded, fitted results, read back as fixed outlines. Each measured the same, and was too small
  with one unit less.
- Odd units, numbers and names, the least and greatest lengths, CR LF, a BOM, UTF-16, a design given
  twice, cut short or through a link, the report piped back in, bad options and a full disk.
- Twenty flat ribs on a 50 mm bottle. It's said to hold 180.352 ml, and as drawn holds 180.50. That's
  on the safe side, but more than the one slice's worth that README.md gave.
- Four slips at once in a scratch copy, which left all 85 claims proved, but failed the tests: each
  adjusted size went into the outline 0.01 mm too large, a fitted size that was too small was kept,
  the measurements came from the fitted dimension's start, and the perfume's weight turned the wrong
  way.

## 2027-01-08, a second look, at 9ef0050
No new bug. The code is unchanged, so the crawl above is still open.

### For the owner to decide
README.md, NOTES.md or a ticket allows each of these. Runs have one worker, unless more are named.

7. **A carton that limits both height and width often ends the search with no bottle.** Start the
   flask's `chest` at 36, and change nothing else. It's 99.77 mm tall, so the search widens `belly`
   past the carton, and stops at 89.99 mm tall, with exit 1: "The nearest is 51.46 mm wide, and the
   carton takes 50.00." The same ranges hold a 58.3 g bottle. Unlike case 1, this needs no tie, and
   it's common: 86 of 300 random whole-millimeter starts within the flask's ranges exit with 1, all as
   too wide. With four workers, the start of 36 failed in 10 of 40 runs, so the exit code is a matter
   of chance. With `adjust body` in place of `fit body`, 201 of 300 fail. The bare flask never did.
8. **A pump doesn't keep a waist open.** README.md warns of a pinhole only "without a pump". This
   gourd's best waist is 5.01 mm, and its row shows a bore of 10.00. It's said to hold 43.353 ml, but
   about 29 of those are behind a hole of 0.01 mm, which the drawing shows as closed.

       volume 30
       tilt 15
       pump 6 center 4 top 14 bore 9 depth 18
       adjust waist 16 from 4 to 30
       wall 2.5
       base 6
       foot 30
       bowl 18 46
       dome 18 waist
       bowl 14 36
       dome 14 15
       straight 12 15

9. **The search may cure tipping by making a bulb solid.** Give that gourd `volume 10` and `tilt 28`.
   Its best waist is 4.00, which closes it, and takes the glass from 66.8 to 138.3 g. The outline still
   says `base 6.00`, though the lowest 36 mm are solid. The drawing shows that, but no sentence does.
   NOTES.md has the rule, and README.md doesn't.
10. **Rules 7 to 9 of NOTES.md hold of the slices, and not quite of the drawn curves.** The differences
    are likely too small for a mould to show.
    - Bore: a pump with `bore 9 depth 45` is said to have 9.13 mm in the outline `wall 2`, `base 1`,
      `foot 4`, `bowl 8 40`, `straight 26.08 40`, `dome 5 15`, `straight 8 15`. At its tip, in the
      round bottom, there's 8.95. It's under 0.005 mm too long.
    - Capacity can be overstated too. `wall 2.85`, `base 2.85`, `foot 58.4`, `straight 5.13 233.53`,
      `dome 5.05 16.41`, `straight 9.74 13.96` is said to hold 50.001 ml, and as drawn holds 49.963.
      That was the most, and is within README.md's one slice.
    - Tilt was too high in 85 of 2,075 outlines, in 76 of them by 0.01 degree. The most was 0.15, on a
      lip 0.04 mm tall and 117 mm across.

### What was tried
- 1,200 random designs with an adjusted wall or base, one name in several places, a fitted diameter,
  ranges from 0.01 mm, and deep pumps, on 1 to 64 workers. None took over 5 s. Each of the 722 best
  outlines read back the same, was too small with one unit less of any fitted size, and wasn't beaten
  by any nudge of one unit.
- 7,650 fixed outlines, with waists, fins and dishes, lengths from 0.01 mm to 10 m, caps of up to 10 kg,
  and from a drop of perfume to brim full. None panicked or took over 4 s. The 722 above and 1,353 of
  these were compared with a new model of the drawn curves, which gave case 10.
- Both sample flasks with every range from 0.01 to 10000 (2 s at most), and scaled up to 50 l (11 s).
  80 adjustable rings, 10,000 sections, and a tube 100 m tall, which took the 5 MB a meter that's stated.
- 2,000 short searches on 2 to 256 workers, 256 workers on one core, and runs that were stopped and
  continued over and over. None hung.
- A folder as the design, a slow pipe, closed input and output, decimal commas, no-break spaces, and
  accents and escape codes in names. A lone CR doesn't end a comment, so a `headspace` line after one
  is silently lost. A file with only such line ends is refused.
