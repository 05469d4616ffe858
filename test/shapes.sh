#!/bin/sh
# Gives the built program, $PROGRAM, files of extreme shapes. None may crash it or keep it busy.
set -eu

# Writes a file of $1 lines that each have the items $2, and a beamline with the items $3. In both,
# @ stands for the line before.
write_chain() {
  awk -v count="$1" -v items="$2" -v top="$3" 'BEGIN {
    sub(/@/, "L%d", items)
    print "drift D length=1m line L0 (D)"
    for (i = 1; i <= count; i++) printf "line L%d (" items ")\n", i, i - 1
    gsub(/@/, "L" count, top)
    print "beamline main (" top ")"
  }' > in
}

# Each file should take about a second of CPU time. One whose cost is quadratic would take minutes.
compile() {
  (ulimit -t 20; exec "$PROGRAM" compile in) > out 2>&1
}

expect_meters() {
  compile && grep -qF "map     [1 $1; 0 1]" out || {
    echo "expected a drift of $1 m from lines like '$(sed -n 2p in)', but got: $(head -n 3 out)"
    exit 1
  }
}

# Sections nest to any depth through their names, in each way that they can nest.
for items in '@ D' 'D @' '-@ D' '-(D -@)' '1*@ D' 'D ((@))'; do
  write_chain 1000000 "$items" @
  expect_meters 1000001
done

# A row's summary counts every element of a chain.
write_chain 10000 '-@ L0' @
expect_meters 10001
grep -qF '[1 10001; 0 1]  # D ... D, 10,001 elements' out

# Each name in a chain can also be nested 200 levels deep in its own statement.
write_chain 10000 "$(printf '%200s' '' | tr ' ' -)@" @
expect_meters 1
grep -qF '[1 1; 0 1]  # D' out

# The way down to an element isn't walked again for each of its copies.
for items in '@' '-@' '1*@' '-(1*(@))'; do
  for top in '1000000*@' '-500000*(@ -@)'; do
    write_chain 100000 "$items" "$top"
    expect_meters 1000000
  done
done

# One statement has a million different parameters.
awk 'BEGIN {
  print "drift D length=1m"
  for (i = 1; i <= 1000000; i++) printf "p%d=1\n", i
}' > in
compile || test $? = 1
echo 'beamline: in:2:1: a drift has no p1' | diff - out
