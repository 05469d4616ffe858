#!/bin/sh
# Runs the largest lines through each command of the built program, $PROGRAM.
set -eu

cat > ring.beam <<'END'
drift D length=1000001um
quad QF length=0.5m k=0.9
quad QD length=0.5m k=-0.9
adjustable kicker K length=0m kick=0rad
monitor M
monitor S at=1m
beamline ring length=7500005m (5000*(250*(QF D QD D) K M -250*(D QD D QF) K M))
END

"$PROGRAM" expand ring.beam | tail -n 1 > out
echo '7500005.000000  7500005.000000  monitor     M' | diff - out

"$PROGRAM" compile ring.beam > out
grep -qxF 'ring: 10,020,002 elements in 30,002 steps, 7500005.000000 m' out

"$PROGRAM" predict ring.beam --set K=1urad > out
test "$(wc -l < out)" -eq 10002
grep -qE '^M\[10000\] +7500005\.000000 ' out

# This beamline is at the limit. S, the piece that it splits off and the spare line don't count.
cat > limit.beam <<'END'
drift D length=2um
monitor M
monitor S at=3um
line spare (100000000000*D)
beamline L (19999999*D M)
END

"$PROGRAM" expand limit.beam | tail -n 1 > out
echo '39.999998  39.999998  monitor     M' | diff - out

"$PROGRAM" compile limit.beam > out
grep -qxF 'L: 20,000,002 elements in 4 steps, 39.999998 m' out

"$PROGRAM" predict limit.beam --angle 1mrad > out
diff - out <<'END'
monitor     at (m)  position (mm)  angle (mrad)
S         0.000003       0.000003      1.000000
M        39.999998      39.999998      1.000000
END
