# Notes

## Open questions
None.

## Rules that must always hold
1. The expanded elements add up to my line's length, to the micrometer, before and after monitors
   are placed.
2. The beam meets the elements in the order I described, also inside repeated and reversed
   sections, and their matrices are applied in that order.
3. Each fixed stretch is a single matrix, so the program is as short as it can be, and no matrix
   swallows a magnet that I can adjust, or a monitor.
4. A monitor ends up exactly where I asked, or I'm told why it can't. Placing it never moves or
   cuts a magnet.
5. The short program predicts what I'd get by following the beam through every element, up to
   rounding, and no setting changes a reading upstream of its magnet.
6. No answer is ever printed for a file with a bend whose edge is 90 degrees or more either way.
7. A beamline of more than 20,000,000 elements is never expanded, and none within that limit is
   refused for its count.
8. No kick beyond its limit is ever accepted or proposed, and `predict` accepts every setting that
   `steer` prints.
9. Every setting that `steer` proposes for a kicker with a step is a whole number of its steps, to
   the six places printed. A step never changes another kicker's setting, or what `predict` prints.
10. No other settings within the limits have a smaller sum, up to rounding, than those that `steer`
    finds before it puts them on whole steps. Effects that README.md doesn't count are taken as 0.
11. Steering changes only the free kickers. One that can't move the beam at any goal keeps its
    setting, apart from rounding to six places and to its steps.
12. `steer` never proposes settings that raise the weighted rms miss by more than 0.001 mm without
    the warning.

## Other rules

### Both kinds of file
- A line, and so a comment, ends at LF, CR LF or CR.
- Only a file's first mistake is reported. Text that isn't UTF-8 counts as a mistake in that file,
  so its exit code is 1 for a beamline and 2 for GOALS.

### Describing a line
- Names are case-sensitive. They start with a letter, and go on with letters, digits, `_` or `.`.
- A repeat count is at least 1, a group can't be empty, and a bend's length can't be 0.
- A bend with a negative `angle` turns the other way. Its `edge` is signed like its `angle`, so
  negating both leaves its matrix the same.
- An `edge` that floats can't tell from 90 degrees, such as `1.5707963267948966rad`, counts as 90.
- A `matrix` is taken as it's written, whatever its determinant.
- One statement can nest 1,000 levels deep. Lines that name other lines can nest to any depth.
- A section that's too large (README.md) is refused even if it isn't used. A beamline is checked for
  that first, then for its limit of elements, and then against its declared `length`.

### What's printed
- `expand` and `compile` count each piece of a split drift as an element.
- `compile` prints a kick, a limit or a step to nine digits, and not rounded to 0.000001 mrad.
- A line with no monitors is valid, and its prediction is just the table's heading.

### Steering
- A kick, a limit and a whole number of steps are all rounded to 0.000001 mrad in one way: a half
  goes away from zero, in any unit. The nearest whole step is chosen by its exact size, and then
  rounded, and compared with the limit as any kick is. If it's too large for a float in mrad, that's
  an overflow. A positive limit that rounds to 0 is valid, and its kicker is steered to 0 and listed
  as at its limit.
- `steer` takes a strength or a bend's angle of up to 15 digits just as it's written. So two kickers
  that only nearly cancel can be driven far by heavy goals, unless `--penalty` is raised.
- A rise that's within 1e-12 mm of 0.001 mm counts as exactly that, and gets no warning.
- Holding a kicker twice is the same as holding it once.
- `steer` checks its own options' values first, then FILE, `--set`, the free kickers and GOALS.
