# Reviews

## 2027-01-08, at bce86d5

Two bugs were found, both in `steer`.

### What was tried
- 4,000 random nested, repeated and reversed lines, with up to 10 kickers, limits, steps, holds and
  weights of up to 1e6. Every new setting and every "after" agreed with a separate 90-digit model.
- About 2,200 timed runs of 30 to 300 kickers and up to 1,000 goals, on stable and unstable lines,
  with known answers, twin kickers and kickers that start at their limits. See bug 1.
- 20,000,000 elements and one more, odd spellings and extremes of numbers, and halves in each unit.
  See bug 2.
- Files that were cut short, doubled, linked or piped, the tool's output as its input, and a full
  disk.

### Bug 1: `steer` takes a minute and a half on a line of 1,200 elements
In bash:

    { echo 'drift D length=2m monitor M lens F power=1.2 lens G power=-1.2'
      for k in {A,B}{1..150}; do echo "adjustable kicker $k length=0m kick=0mrad limit=1mrad"; done
      echo "beamline L ($(for i in {1..150}; do echo A$i B$i F D M G D M; done))"
    } > slow.beam
    for i in {1..300}; do echo "M[$i] seen=$((i * i % 11 - 5))mm"; done > slow.goals
    time beamline steer slow.beam slow.goals

**Right:** an answer or an overflow within seconds. The steering ticket (242aa55) says that 300
kickers and 1,000 goals "should take seconds at most, even with many kickers at their limits", and
README.md says under a second.

**Seen:** 89 s and 261 MB, and then exit 0, with an rms of 3.003331 mm now and about 1e48 mm after.
It takes 0.1 s or less with powers of 0.9, with no limits, or with kickers of 200 mm.

Dozens of similar inputs were stopped after 6 or 15 s, some with 200 kickers. Three more that were
left to finish took 34 to 46 s. Every slow line was unstable, as a mistyped strength can make one.
No stable line took more than a second.

### Bug 2: `steer` rounds a half toward zero, depending on its unit
With just `M` as GOALS:

    adjustable kicker H length=0m kick=0.1234565mrad limit=0.1234565mrad
    monitor M
    beamline L (M H)

**Right:** NOTES.md says that when a kick is rounded to 0.000001 mrad, "a half goes away from zero,
in any unit". Steering leaves H alone, so it should get 0.123457, which is its rounded limit.

**Seen,** with these parameters for H:

| Parameters | Right new setting | Printed |
|-|-|-|
| `kick=0.1234565mrad limit=0.1234565mrad` | 0.123457, and `at limit: H` | 0.123456, and no such line |
| `kick=123.4565urad limit=123.4565urad` | the same | right |
| `kick=0.0049995mrad step=0.01mrad` | 0.010000, as 0.005000 is a tie | 0.000000 |
| `kick=4.9995urad step=0.01mrad` | the same | right |

The "now" column is off in the same way. Of 300 random halves, 133 went toward zero in mrad, 202 in
urad and 147 in rad. The harm is small, but one kick in two units can end up a whole step apart.

### For the owner to decide
These follow the written rules, or are gaps that README.md or NOTES.md names. Each exits with 0 and
gives no warning.
1. **Should `steer` warn when its answer is worse than changing nothing?** Only the numbers show it.
   - Give both kickers in examples/transfer.beam `step=0.01mrad`, and let the three BPMs see -0.02,
     0.01 and -0.01 mm. It moves H1 from 0 to 0.01 mrad, and the rms rises from 0.014142 to
     0.021179 mm. The rms rose for 26 of 1,000 random sets of readings within 0.1 mm.
   - On an unstable line, rounding to six places is enough. Take 20 cells of `H F D G D M`, each with
     its own kicker of no length, with lenses of power 1.1 and -1.1, drifts of 2 m, and `seen=1mm` at
     every monitor. The settings are right to six places, yet the rms rises from 1 to 13.747809 mm.
2. **Should a step that's larger than its limit be refused?** With `limit=1mrad`, and `step=0.01rad`
   typed for `0.01mrad`, a kicker that centers the beam at 0.8 mrad is steered to 0.
3. **Should a kicker that has run out at its last step be named?** This is NOTES.md's open question.
   With `limit=1mrad step=0.3mrad` and a goal that needs 5 mrad, it gets 0.9, and no `at limit:`.
4. **Should `weight` have an upper bound?** Take `(H1 D H2 D H3 3*(D M))`, with kickers of no length,
   drifts of 1 m, and 1, -1 and 1 mm seen. H2 should stay at 0, and does with weights of 1e9. It gets
   0.011066 mrad with weights of 1e12, -0.885247 with 1e13, and -15108.221728 with 1e15.

A line that magnifies the beam and shrinks it again lost about as many digits as README.md says. The
owner has already settled that.

## 2027-01-08, second review, at 8475e2c

One more bug was found, again in `steer`, and none in `expand`, `compile` or `predict`. The code is
the same as at the review above, so its bugs and questions are still open. The numbers go on from it.

### What was tried
- About 6,000 random files through `expand`, `compile` and `predict`, with every kind of element, all
  the units, keywords as names, mixed line ends, and monitors with `at` on a boundary or 1 um from it.
  Every row, map and reading agreed with a separate 50-digit model, as did the 2,168 refusals.
- 60,000 runs on damaged beamlines and goals, with extreme numbers, control characters and invalid
  UTF-8. None panicked, stalled, printed NaN or printed part of an answer.
- Mistyped, misplaced and negative options, swapped files, and closed input and output.
- A million monitors with `at`, 50,000 `--set`s or `--hold`s, nesting at its limit, and 4.9 GB of
  output. A stable line of nearly 20,000,000 elements was predicted right to all six places.
- `steer` on 120 lines of 60 to 300 kickers, with bends, thick quads, several turns, mirrored halves
  and weights of up to 1,000, checked against a 70-digit model. See bug 3.
- `steer` with a kicker that's imaged onto its monitor, and with two kickers that cancel. See bug 3.
- `steer` on nearly 20,000,000 elements, where half were a `matrix` that shrinks the beam. It took
  23 s, and README.md's slowest is 5 s. No real line is likely to meet that, so it isn't counted.

### Bug 3: `steer` moves a kicker that can't help, as far as its limit
With `M seen=5mm weight=20000` as GOALS:

    adjustable kicker H length=0m kick=0mrad limit=2mrad
    drift A length=6m  lens F power=0.3  drift B length=7.5m  monitor M
    beamline L (H A F B M)

**Right:** H stays at 0, whatever the weight. The lens images H onto M, since 6 + 7.5 - 0.3 × 6 × 7.5
is 0. So no kick moves the beam at M, and any change only adds to the penalty. `predict` agrees: it
gives 0.000000 mm for H at -2, 0 and 2 mrad.

**Seen,** each time with exit 0, no warning, and 5.000000 mm both now and after:

| `weight` | New setting of H (mrad) |
|-:|-|
| 1 | 0.000000, which is right |
| 100 | -0.000089 |
| 1000 | -0.008882 |
| 10000 | -0.888178 |
| 20000 | -2.000000, and `at limit: H` |
| 100000, with no `limit` | -88.817842 |

An operator who applies -2 mrad gains nothing, and sends the beam on from M at an angle of 1.6 mrad.
A monitor with no goal also changes the answer: with a weight of 10000, adding `monitor S at=3m`
gives -0.444089, and `monitor S at=4m` gives 0. Of 53 such lines with round lengths and powers, 30
drove H to its limit with a weight of 100000.

Kickers that do help go wrong too. These two are half an oscillation apart, so equal kicks cancel:

    adjustable kicker H1 length=0m kick=0mrad limit=2mrad
    adjustable kicker H2 length=0m kick=0mrad limit=2mrad
    drift A length=1.3m  drift B length=3.7m  lens F power=0.2  lens G power=-0.2  monitor M
    line cell (B F A B G A)
    beamline L (H1 3*cell H2 cell M cell M)

Take the goals `M[1] seen=3mm` and `M[2] seen=-1mm`, with equal weights. Both readings move by
6.638 mm for each mrad of H1 - H2, so the right settings are 0.075324 and -0.075324. It prints those
with weights of 1, but 0.186346 and 0.035698 with 10000, and 2.000000 and 1.849352 with 100000.

Of the 120 large random lines, five had a setting that was off by more than 0.000001 mrad, and the
worst by 0.002 mrad.

In the two examples the sum is still the least "up to rounding", and README.md says that no limit on
rounding is proved. It's counted as a bug because the steering ticket (242aa55) says that there's one
best answer, and the settings, which are what an operator applies, miss it by as much as a kicker's
limit. It also bears on question 4 above: settings are visibly wrong long before a weight of 1e12.

### For the owner to decide
These follow the written rules. Each exits with 0 and gives no warning.

5. **Should GOALS that ends in the middle of a line be refused?** Without its last two bytes,
   examples/measured.goals ends in `seen=-0.2m`, which is valid, and 1,000 times too large. Both
   kickers are sent to their limits of 2 mrad. The "now" column does show -200 mm.
6. **Should `steer` show which positions were measured?** Leave `seen=3.3mm` out of
   examples/measured.goals, as for a monitor that's broken. Its row then looks like a measured
   0.000000 mm, and H1 gets 0.062696 mrad in place of -0.770708.
7. **Should a quad of no length be refused, as a bend of no length is?** `adjustable quad Q length=0m
   k=0.2`, written for a thin `lens`, is accepted and can be set, but never does anything.
