# Reviews

## 2027-01-08, at bce86d5

Two bugs were found, both in `steer`.

### What was tried
- 4,000 random nested, repeated and reversed lines, with up to 10 kickers, limits, steps, holds and
  weights of up to 1e6. Every new setting and every "after" agreed with a separate 90-digit model.
- About 2,200 timed runs of 30 to 300 kickers and up to 1,000 goals, on stable and unstable lines,
  with known answers, twin kickers and kickers that start at their limits. See bug 1.
- 20,000,000 elements and one more, odd spellings and extremes of numbers, and halves in each unit.
  See bug 2.
- Files that were cut short, doubled, linked or piped, the tool's output as its input, and a full
  disk.

### Bug 1: `steer` takes a minute and a half on a line of 1,200 elements
In bash:

    { echo 'drift D length=2m monitor M lens F power=1.2 lens G power=-1.2'
      for k in {A,B}{1..150}; do echo "adjustable kicker $k length=0m kick=0mrad limit=1mrad"; done
      echo "beamline L ($(for i in {1..150}; do echo A$i B$i F D M G D M; done))"
    } > slow.beam
    for i in {1..300}; do echo "M[$i] seen=$((i * i % 11 - 5))mm"; done > slow.goals
    time beamline steer slow.beam slow.goals

**Right:** an answer or an overflow within seconds. The steering ticket (242aa55) says that 300
kickers and 1,000 goals "should take seconds at most, even with many kickers at their limits", and
README.md says under a second.

**Seen:** 89 s and 261 MB, and then exit 0, with an rms of 3.003331 mm now and about 1e48 mm after.
It takes 0.1 s or less with powers of 0.9, with no limits, or with kickers of 200 mm.

Dozens of similar inputs were stopped after 6 or 15 s, some with 200 kickers. Three more that were
left to finish took 34 to 46 s. Every slow line was unstable, as a mistyped strength can make one.
No stable line took more than a second.

### Bug 2: `steer` rounds a half toward zero, depending on its unit
With just `M` as GOALS:

    adjustable kicker H length=0m kick=0.1234565mrad limit=0.1234565mrad
    monitor M
    beamline L (M H)

**Right:** NOTES.md says that when a kick is rounded to 0.000001 mrad, "a half goes away from zero,
in any unit". Steering leaves H alone, so it should get 0.123457, which is its rounded limit.

**Seen,** with these parameters for H:

| Parameters | Right new setting | Printed |
|-|-|-|
| `kick=0.1234565mrad limit=0.1234565mrad` | 0.123457, and `at limit: H` | 0.123456, and no such line |
| `kick=123.4565urad limit=123.4565urad` | the same | right |
| `kick=0.0049995mrad step=0.01mrad` | 0.010000, as 0.005000 is a tie | 0.000000 |
| `kick=4.9995urad step=0.01mrad` | the same | right |

The "now" column is off in the same way. Of 300 random halves, 133 went toward zero in mrad, 202 in
urad and 147 in rad. The harm is small, but one kick in two units can end up a whole step apart.

### For the owner to decide
These follow the written rules, or are gaps that README.md or NOTES.md names. Each exits with 0 and
gives no warning.
1. **Should `steer` warn when its answer is worse than changing nothing?** Only the numbers show it.
   - Give both kickers in examples/transfer.beam `step=0.01mrad`, and let the three BPMs see -0.02,
     0.01 and -0.01 mm. It moves H1 from 0 to 0.01 mrad, and the rms rises from 0.014142 to
     0.021179 mm. The rms rose for 26 of 1,000 random sets of readings within 0.1 mm.
   - On an unstable line, rounding to six places is enough. Take 20 cells of `H F D G D M`, each with
     its own kicker of no length, with lenses of power 1.1 and -1.1, drifts of 2 m, and `seen=1mm` at
     every monitor. The settings are right to six places, yet the rms rises from 1 to 13.747809 mm.
2. **Should a step that's larger than its limit be refused?** With `limit=1mrad`, and `step=0.01rad`
   typed for `0.01mrad`, a kicker that centers the beam at 0.8 mrad is steered to 0.
3. **Should a kicker that has run out at its last step be named?** This is NOTES.md's open question.
   With `limit=1mrad step=0.3mrad` and a goal that needs 5 mrad, it gets 0.9, and no `at limit:`.
4. **Should `weight` have an upper bound?** Take `(H1 D H2 D H3 3*(D M))`, with kickers of no length,
   drifts of 1 m, and 1, -1 and 1 mm seen. H2 should stay at 0, and does with weights of 1e9. It gets
   0.011066 mrad with weights of 1e12, -0.885247 with 1e13, and -15108.221728 with 1e15.

A line that magnifies the beam and shrinks it again lost about as many digits as README.md says. The
owner has already settled that.
