#!/bin/sh
# Steers unstable lines of 300 kickers in the built program, $PROGRAM, with 10 s for each.
set -eu

# Steers 150 cells that each have two kickers with a limit of $2, and then the items $3. The lenses
# have powers of $1 and -$1.
steer() {
  awk -v power="$1" -v limit="$2" -v items="$3" 'BEGIN {
    print "drift D length=2m monitor M lens F power=" power " lens G power=-" power
    for (i = 1; i <= 150; i++) {
      print "adjustable kicker A" i " length=0m kick=0mrad limit=" limit
      print "adjustable kicker B" i " length=0m kick=0mrad limit=" limit
      cells = cells " A" i " B" i " " items
    }
    print "beamline L (" cells ")"
  }' > line.beam
  (ulimit -t 10; exec "$PROGRAM" steer line.beam goals) > out
}

awk 'BEGIN { for (i = 1; i <= 300; i++) printf "M[%d] seen=%dmm\n", i, i * i % 11 - 5 }' > goals

# These settings were checked by a separate model with 300 digits.
steer 1.2 1mrad 'F D M G D M'
awk '/^(A1|B2|A75|B148|A150) / { print $1, $3 }' out > some
diff - some <<'END'
A1 0.053013
B2 0.166974
A75 0.271517
B148 -0.421728
A150 1.000000
END

# This line magnifies their rounding to six places.
test "$(tail -n 1 out)" = 'warning: the new settings make the miss worse'

# A cell's two kickers are alike, so the best settings give them equal shares.
for power in 1.05 1.2 1.5; do
  for limit in 0.01mrad 1mrad 5mrad; do
    for items in 'F D M G D M' 'F D M M G D M' 'M D F M D G'; do
      steer $power $limit "$items"
      test "$(awk '/^A/ { a = $3 } /^B/ && $3 == a' out | wc -l)" -eq 150
    done
  done
done
