# Reviews

## 2027-01-08, at 80cc035
One bug, of speed. No printed outline missed a limit, and nothing panicked.

### Bug: a search can crawl for minutes
Run this 240 ml bottle with `--workers 1`, which README.md gives as the way to repeat a run:

    volume 240
    tilt 20
    pump 18.1 center 4 top 14 bore 17.9 depth 56.7
    cap 29 center 10 top 24
    carton 271.8 86
    adjust stem 55.3 from 17 to 154.84
    adjust heel 28 from 2.9 to 67
    adjust belly 48.1 from 23 to 137
    adjust body 33 from 3.84 to 54.81
    adjust chest 102 from 22.4 to 167.35
    adjust shoulder 22.03 from 2.6 to 33
    adjust neck 33.43 from 11.3 to 44
    fit plinth 60 from 1 to 400
    wall 2.9
    base 8.3
    foot 54
    straight plinth stem
    bowl heel belly
    dome body chest
    bowl shoulder neck
    straight 23 neck

- Right: an answer in seconds. With four workers, five runs took 1.6 to 3.2 s and 1,083 to 1,450
  shapes, and ended at 163.7 or 163.8 g. (With two or three, it stopped in 0.3 s at 186 g.)
- Seen: 89 to 131 s in three runs, with nothing printed meanwhile, for 18,898 shapes and 162.4 g. The
  history has 2,940 rows. In 2,551 of its moves no adjusted size changes by as much as 0.1 mm, while
  `heel` travels 38 mm and `chest` 36 mm.
- It's rare: 2 of 1,000 random designs took over a minute, with four running at once. More workers
  don't rule out a long run. Of 1,801 more with four workers, one took 42 s, and 1 to 2 s when repeated.

### For the owner to decide
README.md or NOTES.md allows each of these. "The flask" is designs/packed_flask.txt, with one worker.
1. **Two equal diameters that are too wide for the carton stop the search at its start.** Start the
   flask's `belly` and `chest` at 52. It never moves, and exits with 1: "The nearest is 52.00 mm wide,
   and the carton takes 50.00." With `belly` at 51.99, it finds a 61.0 g bottle. Rounding can make
   such a tie: 52.1 and 51.9 succeed, and fail with `round 0.5`. README.md warns that an exit with 1
   may be wrong, but not that a plain straight-sided start leads to one.
2. **A round search can stop well short.** With `round 0.5` the flask ends at 60.9 g. Yet a sole of
   34.5, belly 35, chest 50, heel 4, shoulder 30 and neck 20 meet every limit with 58.8 g, and those
   are each within 0.5 mm of the unrounded best. Nothing tells the designer to start from there.
3. **Without a pump, the best bottle may be all but sealed.** In designs/flask.txt, let the neck go from
   4 to 20, starting at 15, and the shoulder only to 10. The best neck is 5.01 mm, with a bore of 0.01.
4. **A fitted height doesn't grow to take the pump.** A 5 ml tube (wall 1, base 2, 22 mm across) with a
   pump of `depth 25` exits with 1 and "a bore of 0.00 mm", though a height of 27 is in range and works.
5. **The pump takes no room.** That tube is called best at 5.001 ml with a pump of `bore 15 depth 15`,
   which could displace 2.6 ml.
6. **A start can go to the farther multiple,** as NOTES.md asks about. With `round 0.5`,
   `20.1 from 20.1 to 20.9` starts at 20.50, where the ticket's words give 20.00, outside the range.

### What was tried
- 1,000 random designs, with 1 to 16 workers, and with and without packaging and `round`. Every size in
  each history was a multiple within its range. The 685 best outlines agreed with a separate model of
  the drawn curves in capacity, glass, bore, carton and tilt. 1,200 flasks of 50 ml to 1 l each took
  at most 8 s.
- 353 rounded, fitted results, read back as fixed outlines. Each measured the same, and was too small
  with one unit less.
- Odd units, numbers and names, the least and greatest lengths, CR LF, a BOM, UTF-16, a design given
  twice, cut short or through a link, the report piped back in, bad options and a full disk.
- Twenty flat ribs on a 50 mm bottle. It's said to hold 180.352 ml, and as drawn holds 180.50. That's
  on the safe side, but more than the one slice's worth that README.md gave.
- Four slips at once in a scratch copy, which left all 85 claims proved, but failed the tests: each
  adjusted size went into the outline 0.01 mm too large, a fitted size that was too small was kept,
  the measurements came from the fitted dimension's start, and the perfume's weight turned the wrong
  way.
