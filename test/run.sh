#!/bin/sh
# Tests the output and exit codes of the built program, $PROGRAM. It runs in an empty folder.
set -eu

# Runs a command, saves what it prints in the files out and err, and checks its exit code.
expect_exit() {
  expected_code=$1
  shift
  code=0
  "$@" > out 2> err || code=$?
  if [ "$code" != "$expected_code" ]; then
    echo "$*: expected exit code $expected_code, but got $code: $(cat err)"
    exit 1
  fi
}

expect_text() {
  grep -qF -- "$2" "$1" || { echo "expected '$2' in $1, but got: $(cat "$1")"; exit 1; }
}

echo 'drift D length=1.5m beamline main (3*D)' > in
expect_exit 0 "$PROGRAM" expand in
expect_text out 'main: 3 elements, 4.500000 m'

expect_exit 2 "$PROGRAM" expand missing
expect_text err 'no such file or folder'

expect_exit 0 "$PROGRAM" --help
expect_text out usage

if [ -c /dev/full ]; then
  expect_exit 3 sh -c '"$PROGRAM" expand in > /dev/full'
  expect_text err 'the output is incomplete'
fi

# The largest beamline that can be counted, of 2^48 elements, is refused before it's expanded.
echo 'monitor M beamline main (281474976710656*M)' > in
expect_exit 1 "$PROGRAM" expand in
expect_text err 'in:1:11: main has 281,474,976,710,656 elements, but the limit is 20,000,000'
