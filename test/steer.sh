#!/bin/sh
# Steers with 300 kickers and 1,000 goals in the built program, $PROGRAM.
set -eu

# Writes a ring of $1 turns. Each of its 300 cells has a kicker with a limit of $2, and the items $3.
# The kickers also get any parameters in $4.
write_ring() {
  awk -v turns="$1" -v limit="$2" -v items="$3" -v more="${4-}" 'BEGIN {
    print "drift D length=1.3m quad QF length=0.5m k=0.6 quad QD length=0.5m k=-0.6 monitor M"
    for (i = 1; i <= 300; i++) {
      print "adjustable kicker K" i " length=0.1m kick=0mrad limit=" limit, more
      cells = cells " K" i " " items
    }
    print "beamline ring (" turns "*(" cells "))"
  }' > ring.beam
}

# Steers, and checks that at least $1 kickers run out. Predict has to accept the new settings, and
# agree about where they put the beam.
check_steering() {
  (ulimit -t 30; exec "$PROGRAM" steer ring.beam goals --position 2mm) > out
  test "$(sed -n 's/^at limit://p' out | wc -w)" -ge "$1"
  awk '/^rms miss/ { exit !($6 < $3) }' out

  "$PROGRAM" predict ring.beam --position 2mm $(awk '/^K/ { print "-s", $1 "=" $3 "mrad" }' out) > new
  awk 'NR > 1 && NR <= 1001 { print $1, $3 }' new > expected
  awk '/^M/ { print $1, $4 }' out | diff expected -
}

awk 'BEGIN { for (i = 1; i <= 1000; i++) printf "M[%d] want=%dmm\n", i, i * i % 13 - 6 }' > goals

write_ring 1 0.1mrad '4*(D M)'
check_steering 100

write_ring 4 0.1mrad 'QF D QD D M'
check_steering 100

# The nearest step to this limit is beyond it, so the kickers that run out have to stop short.
write_ring 4 0.1mrad 'QF D QD D M' step=15urad
check_steering 100
awk '/^K/ { sub(/[.]/, "", $3); if ($3 % 15000 != 0) exit 1 }' out
test "$(grep -c '^K.*0[.]090000$' out)" -ge 100

# This has 900,000 instructions, which mustn't be run again for each kicker.
write_ring 1000 0.1mrad 'QF D QD D M'
check_steering 100
