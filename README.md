# beamline

`beamline` is a command for the operators of a particle accelerator. You describe a line of magnets
and beam position monitors in a text file. It then predicts where the beam will be at each monitor
for any setting of the adjustable magnets, and finds the settings of the steering magnets, or
kickers, that bring the beam to where you want it.

## Getting started

Build it with `stet build -o tmp/beamline`, and put that file on your PATH. Run the commands below
from this folder.

### 1. Describe the line

A file defines each element once, groups the elements into sections, and puts those together as the
beamline. This is examples/transfer.beam:

    drift gap  length=250mm
    drift long length=2m
    quad  QF   length=500mm k=0.9
    quad  QD   length=500mm k=-0.9
    bend  B    length=1.5m angle=3deg edge=1.5deg

    adjustable kicker H1 length=200mm kick=0mrad limit=2mrad
    adjustable kicker H2 length=200mm kick=0mrad limit=2mrad
    adjustable quad   QM length=600mm k=0.2

    monitor BPM
    monitor SCREEN at=3.5m  # This one splits the second long drift.

    line cell length=5m (QF gap B gap QD gap B gap)
    line arc (4*cell BPM 2*cell)

    beamline transfer length=67m (H1 long H2 long QM arc -arc long BPM)

A `drift` is empty space, a `quad` focuses or defocuses the beam, and a `bend` turns it. `4*cell`
repeats a section, and `-arc` runs through one backward. The `adjustable` magnets are the ones that
you can set later.

### 2. See what it compiles to

`compile` expands the sections, places the monitors, and multiplies each stretch of fixed elements
into one matrix, called a `map`. What's left is the short program that predictions run:

    $ beamline compile examples/transfer.beam
    transfer: 107 elements in 13 steps, 67.000000 m
     from (m)     to (m)
     0.000000   0.200000  adjust  H1  # kicker, nominal kick=0rad, limit=0.002rad
     0.200000   2.200000  map     [1 2; 0 1]  # long
     2.200000   2.400000  adjust  H2  # kicker, nominal kick=0rad, limit=0.002rad
     2.400000   3.500000  map     [1 1.1; 0 1]  # long
     3.500000   3.500000  read    SCREEN
     3.500000   4.400000  map     [1 0.9; 0 1]  # long
     4.400000   5.000000  adjust  QM  # quad, nominal k=0.2
     5.000000  25.000000  map     [1.40408073 -7.56247001; 0.504742093 -2.00636394]  # QF ... gap, 32 elements
    25.000000  25.000000  read    BPM[1]
    25.000000  45.000000  map     [-4.46190327 10.8900418; 1.73631847 -4.46190327]  # QF ... QF, 32 elements
    45.000000  45.000000  read    BPM[2]
    45.000000  67.000000  map     [-0.996879755 -4.75430856; 0.504742093 1.40408073]  # gap ... long, 33 elements
    67.000000  67.000000  read    BPM[3]

The copies of a repeated monitor are numbered in beam order, as `BPM[1]`, `BPM[2]` and so on. To
list every element instead, run `beamline expand examples/transfer.beam`.

### 3. Predict the readings

`predict` prints the beam's position and angle at each monitor. Here two magnets are set, and the
beam comes in 1 mm off center:

    $ beamline predict examples/transfer.beam --set H1=0.5mrad --set QM=0.35 --position 1mm
    monitor     at (m)  position (mm)  angle (mrad)
    SCREEN    3.500000       2.700000      0.500000
    BPM[1]   25.000000       5.912234      1.997953
    BPM[2]   45.000000      -4.622027      1.350849
    BPM[3]   67.000000      -1.814748     -0.436230

### 4. Steer the beam

`beamline steer FILE GOALS` finds the kickers' settings. To center a beam, list where it was seen in
a file of goals. This is examples/measured.goals:

    # Positions that were measured in transfer.beam, with both kickers off.
    BPM[1] seen=3.3mm weight=3  # The gap is narrow here.
    BPM[2] seen=-1.7mm
    BPM[3] seen=-0.2mm

Then run:

    $ beamline steer examples/transfer.beam examples/measured.goals
    kicker  now (mrad)  new (mrad)
    H1        0.000000   -0.770708
    H2        0.000000    0.472794

    monitor   now (mm)  want (mm)  after (mm)
    BPM[1]    3.300000   0.000000    0.000601
    BPM[2]   -1.700000   0.000000    0.011787
    BPM[3]   -0.200000   0.000000   -0.012401

    rms miss: 2.146315 mm now, 0.009884 mm after

The first table has the settings to apply, and the second says where they should put the beam.
`predict` accepts them as they're printed, as in `--set H1=-0.770708mrad`.

## What you can rely on

Some of the program's rules are proved, which means that they hold for every beamline, in every run
that finishes. The rest are only tested.

It's proved that the expanded elements come in the order that you described, and that their lengths
add up exactly. Each monitor is placed just where you asked, or refused. No map swallows a monitor
or an adjustable magnet, and a setting can't change a reading upstream of its magnet. Steering
proposes settings only for the adjustable kickers that you haven't held, and checks each against its
limit.

The magnets' formulas, the arithmetic on matrices and the size of its rounding errors are only
tested. So are reading the files and options, and printing the answers. That `steer` finds the best
settings, and is right about what they'll do, is tested against a separate model, and isn't proved.

[Proofs and tests in full](#proofs-and-tests-in-full), at the end of this page, has the exact list.

## The beamline file

A file describes one transverse plane, so write a second file for the other.

| Statement | Parameters | Meaning |
|-|-|-|
| `drift` | `length` | Empty space |
| `quad` | `length`, `k` in 1/m² | A thick quadrupole, which focuses if `k` is positive |
| `lens` | `power` in 1/m | A thin lens, with a focal length of 1/`power` |
| `kicker` | `length`, `kick`, optional `limit` and `step` | A steering magnet, which adds the angle `kick` at its middle |
| `bend` | `length`, `angle`, optional `edge` | A dipole. `edge` turns both faces: 0 is a sector magnet, and half of `angle` a rectangular one |
| `matrix` | `length`, `r11`, `r12`, `r21`, `r22` | Any other element, by its whole matrix in meters and radians |
| `monitor` | optional `at` | Goes in a line by name, or with `at`, at that distance from the beamline's start |
| `line` | optional `length`, then `(items)` | A named section. If it has a `length`, its elements have to add up to that |
| `beamline` | the same | The line to compile. A file has exactly one |

- `adjustable` can go before `quad`, `lens` or `kicker`. The strength in the file is used unless
  `--set` gives another. All the copies of a magnet share one setting, so magnets that are set apart
  need different names.
- Only an adjustable kicker can have a `limit`, a positive angle that's its largest kick either way.
  A kick and its limit are both rounded to 0.000001 mrad, and may then be equal. A `kick` beyond it
  is a mistake in the file, even if the beamline doesn't use that kicker, and a `--set` beyond it is
  refused.
- Only an adjustable kicker can have a `step`, the angle that its power supply moves by. It's taken
  as it's written, and isn't rounded. It must be at least 0.000001 mrad, in any unit, even if the
  beamline doesn't use that kicker. It only changes what `steer` proposes: a `kick` or a `--set`
  needn't be a whole number of steps, and is used as it's given. `compile` ends the kicker's row
  with it, as in `, step=0.0001rad`.
- A monitor with `at` goes after any elements of no length at the same distance, so it sees their
  kicks. Several at one distance keep the file's order.
- A `quad` of no length is valid, but does nothing. For a thin one, use a `lens`.
- A bend's `edge` must be less than 90 degrees either way, in any unit, even if the beamline doesn't
  use that bend. So a rectangular magnet turns by less than 180 degrees. `angle` itself has no bound.
- An item is a name that's defined above, a group `(A B)`, a repeat `3*A` or a reversal `-A`.
- Reversing changes only the order of the elements, and never turns a `matrix` around. To mirror one,
  define a second `matrix` with `r11` and `r22` swapped, and if its determinant, `r11*r22 - r12*r21`,
  isn't 1, divide all four entries by that.
- Lengths are in `m`, `cm`, `mm` or `um`, and must be whole micrometers. Angles are in `rad`,
  `mrad`, `urad` or `deg`. Line breaks are free, and `#` starts a comment.

## Compiling and predicting

A `map` multiplies (position; angle), in meters and radians, by its matrix, and then adds any fixed
kicks, which are shown as `+ [position; angle]`.

`--position` and `--angle` describe the incoming beam, and are 0 by default. If either is given more
than once, the last counts. In every command, FILE may be `-`, for standard input.

If any map or reading overflows, the whole prediction is refused, even the readings before it.

A reading that's lost to rounding isn't flagged. A line that magnifies the beam hugely and then
shrinks it again loses about two of its 16 digits for each factor of ten, so about four are left at
a million times, and none at 100 million.

## Steering

### The goals

GOALS has 1 to 1,000 monitors, one on each line, named just as `predict` prints them. Blank lines
and `#` comments are skipped. Either file may be `-`, but not both. Leave a broken monitor out of
GOALS: without `seen`, its prediction is used as if it had been measured.

| Parameter | Meaning | Default |
|-|-|-|
| `seen` | The position that's measured now. Steering adds the predicted change to it | The prediction |
| `want` | The position that's wanted | 0 |
| `weight` | A positive number, at most 1,000,000, that multiplies the miss | 1 |

### How the settings are chosen

`--set`, `--position` and `--angle` describe the machine now, as for `predict`. The free kickers are
the beamline's adjustable ones, except those that a `--hold NAME` names, and there have to be 1 to
300. Copies of a kicker count once. Every other magnet stays as it is.

Of all the settings within the limits, `steer` chooses the one with the least sum of (`weight` ×
miss in mm)² for each goal, and (P × change in mrad)² for each free kicker. P is `--penalty`, which
is at least 0.001 and is that by default. The last one given counts. Raise it to stop kickers
fighting over noise. An overflow, even at a monitor with no goal, refuses the whole answer.

A kicker that can't move the beam at any goal keeps its setting, whatever the weights. One that
moves it by less than 1e-12 mm per mrad at every goal counts as such a kicker.

### Reading the answer

"After" comes from the new settings as they're printed. The rms is unweighted. If any new settings
are at their limits, another line names those kickers, as in `at limit: H1 H2`. A goal that's out of
reach isn't an error.

Rounding the settings to whole steps, or on an unstable line even to six places, can leave the beam
further off than it is now. If the weighted rms miss, √(Σ(`weight` × miss)² / Σ `weight`²), is more
than 0.001 mm larger after, the output ends with this line, and the exit code is still 0:

    warning: the new settings make the miss worse

### Power supplies that move in steps

If a kicker's power supply moves in steps, give it a `step`, such as `step=0.01mrad`. `steer` first
finds the settings as above, to six places. Then each free kicker with a step gets the nearest
setting within its limit that's a whole number of steps, even if steering would have left it alone.
So with that step, H1 in the example would get -0.770000, and "after" and its rms would come from
that.
- Steps count from 0, either way, and not from the setting now. A tie goes away from zero.
- Each kicker is rounded by itself, and no other makes up the difference, so the sum may no longer
  be the least.
- `at limit:` also names a kicker whose next whole step away from zero would be beyond its limit. So
  a kicker whose step is larger than its limit gets 0, and is named.

### Speed and accuracy

With 300 kickers and 1,000 goals it took under a second, on stable and unstable lines, however many
were at their limits. On lines of 20,000,000 elements it took up to 5 s and 3.6 GB. Where a line
magnifies the beam by more than about 1e10, rounding can keep `steer` from the best settings, and
past about 1e150 it usually overflows.

## Exit codes

The exit code is 1 for a mistake in the beamline or a result that overflows, 2 for a wrong option,
setting or goal or a file that can't be read, and 3 if the output can't be written. It's 102 if
memory can't be allocated, and 141 if the output's reader goes away, as after `| head`.

## How large a line can be

A beamline may expand to at most 20,000,000 elements. That counts each copy of each element,
including the monitors named in a line, before the monitors with `at` are placed. Every command
refuses a larger one at once, with its count. A larger `line` that the beamline doesn't use is fine.

The most memory that was measured at the limit is 9.0 GB, for `predict` on a line that's nearly all
copies of a monitor with a name of 16 characters. The output is held in memory, so longer names take
more. With names of one or two characters, the peaks were:

| 20,000,000 elements | `expand` | `compile` | `predict` |
|-|-:|-:|-:|
| Drifts, and one monitor | 1.1 GB | 0.3 GB | 0.3 GB |
| Fixed and adjustable magnets in turn | 1.1 GB | 4.1 GB | 2.4 GB |
| Only monitors | 0.8 GB | 3.0 GB | 8.3 GB |

## Proofs and tests in full

### What's proved

These rules hold for every beamline, in every run that finishes. None says how long a run takes, or
that it fits in memory. Reading the text of files, options and numbers, and printing the answers,
are only tested.

**Expanding a line**
- No beamline of more than 20,000,000 elements is accepted or expanded, and that check refuses no
  other. That nothing else in the parser limits the count is only tested.
- The elements come in the order that the sections describe, through any nesting, repeating and
  reversing.
- A section is refused as too large just when it has 2^63 micrometers or more, or more than 2^48
  elements.
- The elements' lengths add up exactly to the line's, also after placing monitors and combining.

**Placing monitors**
- Each monitor is placed exactly where it was asked for, and no magnet or other monitor is moved,
  cut or lost. Placing is refused only inside a magnet or a `matrix`, or past the end.
- A drift is split only where a monitor is asked for, and its pieces keep its name.
- At one distance, the line's own elements of no length keep their order, and the monitors with `at`
  come after them. That those monitors keep the file's order is only tested.

**Combining**
- The program covers every element once, in order. Each monitor and each adjustable magnet has a row
  to itself, and no two maps are neighbors.
- Each map takes in its elements' matrices in beam order. Multiplying two matrices, including which
  goes on the left, is only tested.

**Settings**
- Every setting goes to the magnet that it names, and to no other: as an angle for a kicker, and as
  a plain number for a quad or a lens.
- Settings are refused just when one names no adjustable magnet of the line, repeats a name, can't
  be read or is beyond its limit.
- The check of a limit passes every kick that's within it, and none that's more than 0.0000011 mrad
  beyond it, for angles of up to 1,000 rad. What happens in between is only tested.

**Predicting**
- An adjustable magnet acts at its setting, or at the file's strength if it has none. Its formula,
  and that a fixed magnet gets the same one, are only tested.
- A prediction has one reading for each monitor, with its name and distance. It's made by running
  just the program's rows before that monitor, in order, so a setting downstream can't change it.
  Applying one matrix to the beam is only tested.
- Once the monitors are placed and the settings read, `predict` refuses only if a map or a reading
  overflows. One such reading refuses the whole prediction.

**Steering**

It isn't proved that `steer` gives an answer, that its settings are the best or even help, or that
its positions, rms and warning are right. When it does answer:
- The free kickers are just the adjustable kickers that aren't held, once each, with their own
  limits, steps and settings. Their order is only tested.
- There's a new setting for each free kicker, and for nothing else.
- The predictions for "now" and "after" leave every other magnet as it is. That the search for the
  new settings does so too is only tested.
- A new setting for a kicker with a `step` is within 0.0000005 mrad of a whole number of its steps.
- Rounding to steps finds the nearest whole number of them, and a tie goes away from zero. That
  `steer` proposes that number, or the next toward zero if it would pass the limit, is only tested.

### What's only tested

- Parsing the file and the command line, passing each stage's result to the next in src/main.stet,
  printing, and the exit codes are tested by running the commands. The tests run this page's
  examples, and compare all of their output.
- A quad's formula is compared with its equation of motion, and a bend's, in both directions, with a
  particle that's traced by geometry. A rectangular bend has to act as a drift.
- The reduced program has to agree, up to float rounding, with a model that walks the beam through
  every element while several magnets are set. No limit on that rounding is proved.
- The least sum that `steer` finds, and the positions that it gives, are compared with a model that
  tries every way to put three kickers at their limits, at any weight. Its settings for unstable
  lines are compared with a formula. It computes with about 32 digits, since large weights magnify
  rounding, but no limit on that rounding is proved.

These rules are only tested too:
- A bend is refused just when its `edge`, as it's written in any unit, is 90 degrees or more.
- A kicker that can't move the beam at any goal keeps its setting.
- The warning is printed just when the weighted rms miss rises by more than 0.001 mm.
- `at limit:` names the right kickers, and a kick is printed alike whatever its unit.
- Unstable lines of 300 kickers are steered within seconds.
- `predict` accepts the settings for 300 kickers, with and without steps, and agrees on where they
  put the beam.
- A `step` is refused just when it's bad, and never changes what `predict` prints.
- Twenty million elements, or sections nested a million deep, neither crash nor stall the tool.

### What's checked at run time

A declared `length`, that a monitor has no length, that every bend's `edge` is under 90 degrees, and
that every matrix and reading printed is finite, are checked on every run. So is that each `kick`
in the file is within its limit. Each new setting that `steer` proposes is read back as `--set` would
read it and checked against its limit, and it's proved that none skips that check.
