# Notes

## Open questions
None.

## Rules that must always hold
1. The expanded elements add up to my line's length, to the micrometer, before and after monitors
   are placed.
2. The beam meets the elements in the order I described, also inside repeated and reversed
   sections, and their matrices are applied in that order.
3. No combined matrix swallows a magnet that I can adjust, or a monitor.
4. A monitor ends up exactly where I asked, or I'm told why it can't. Placing it never moves or
   cuts a magnet.
5. The program is as short as it can be: each fixed stretch is a single matrix.
6. The short program predicts what I'd get by following the beam through every element, up to
   rounding, and no setting changes a reading upstream of its magnet.
7. No answer is ever printed for a file with a bend whose edge is 90 degrees or more either way.
8. A beamline of more than 20,000,000 elements is never expanded, and none within that limit is
   refused for its count.
9. No kick beyond its limit is ever accepted or proposed, and `predict` accepts every setting that
   `steer` prints.
10. No other settings within the limits have a smaller sum, up to rounding, than those that `steer`
    finds before it puts them on whole steps. Effects that README.md doesn't count are taken as 0.
11. Steering changes only the free kickers.
12. Every setting that `steer` proposes for a kicker with a step is a whole number of its steps, to
    the six places printed.
13. A step never changes what `predict` prints, or the setting of any other kicker.
14. A kicker that can't move the beam at any goal keeps its setting, apart from rounding to six
    places and to its steps.
15. `steer` never proposes settings that raise the weighted rms miss by more than 0.001 mm without
    the warning.

## Other rules
- A monitor with `at=` goes after any elements of no length at the same distance, so it sees their
  kicks. Several at one distance keep the file's order.
- The copies of a repeated monitor are numbered in beam order, as `M[1]` and `M[2]`.
- The pieces of a split drift keep its name, and each counts as an element.
- A line with no monitors is valid, and its prediction is just the table's heading.
- A setting is refused if it's given twice, or isn't for an adjustable magnet in the beamline.
- A bend with a negative `angle` turns the other way. Its `edge` is signed like its `angle`, so
  negating both leaves its matrix the same.
- An `edge` that floats can't tell from 90 degrees, such as `1.5707963267948966rad`, counts as 90.
- A repeat count is at least 1, a group can't be empty, and a bend's length can't be 0.
- Names are case-sensitive. They start with a letter, and go on with letters, digits, `_` or `.`.
- A line of the file, and so a comment, ends at LF, CR LF or CR.
- A `matrix` is taken as it's written, whatever its determinant.
- One statement can nest 1,000 levels deep. Lines that name other lines can nest to any depth.
- Any section of 2^63 micrometers or more, or of more than 2^48 elements, is refused as too large,
  even if it isn't used. A beamline is checked for that first, then for its limit of elements, and
  then against its declared `length`. Only a file's first mistake is reported.
- When a kick, a limit or a whole number of steps is rounded to 0.000001 mrad, a half goes away from
  zero, in any unit.
- A positive limit that rounds to 0 is valid. Its kicker is steered to 0, and is listed as at its
  limit.
- `compile` prints a limit or a step to nine digits, as it does a kick, and not rounded to
  0.000001 mrad.
- If the nearest whole step is beyond a kicker's limit, compared as any kick is, the kicker gets the
  next one toward zero.
- The nearest whole step is chosen by its exact size, and is then rounded for printing. If it's too
  large for a float in mrad, that's an overflow.
- Lines of GOALS end as a beamline file's do, and only its first mistake is reported. GOALS that
  isn't UTF-8 is such a mistake (exit 2).
- `steer` takes a strength or a bend's angle of up to 15 digits just as it's written. So two kickers
  that only nearly cancel can be driven far by heavy goals, unless `--penalty` is raised.
- A rise that's within 1e-12 mm of 0.001 mm counts as exactly that, and gets no warning.
- Holding a kicker twice is the same as holding it once.
- `steer` checks its own options' values first, then FILE, `--set`, the free kickers and GOALS.
