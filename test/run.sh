#!/bin/sh
# Tests the output and exit codes of the built program, $PROGRAM. It runs in an empty folder.
set -eu
tests=$(dirname "$0")

# Runs a command, saves what it prints in the files out and err, and checks its exit code.
expect_exit() {
  expected_code=$1
  shift
  code=0
  "$@" > out 2> err || code=$?
  if [ "$code" != "$expected_code" ]; then
    echo "$*: expected exit code $expected_code, but got $code: $(cat err)"
    exit 1
  fi
}

expect_text() {
  grep -qF -- "$2" "$1" || { echo "expected '$2' in $1, but got: $(cat "$1")"; exit 1; }
}

expect_exit 2 "$PROGRAM" missing
expect_text err 'no such file or folder'

expect_exit 0 "$PROGRAM" --help
expect_text out usage

# Checks that the line of out that begins with a label has a value within three uncertainties of the
# truth, and an uncertainty that's no more than the given one.
expect_near() {
  sed -n "s/^$1  *//p" out | awk -v truth="$2" -v most="$3" '
    { ok = ($1 - truth) ^ 2 <= (3 * $3) ^ 2 && $3 <= most }
    END { exit !ok }
  ' || { echo "expected $1 near $2, but got: $(cat out)"; exit 1; }
}

# These are the true values in night.awk, where the shadow moves along neither axis of the plane.
expect_truth() {
  expect_near 'Long axis' 52 "$1"
  expect_near 'Short axis' 34 "$1"
  expect_near 'Position angle' 115 "$2"
  expect_near 'Center' 4 "$1"
}

expect_exit 0 "$PROGRAM" "$tests/../example"
expect_truth 2 4
expect_text out 'not used: a gap'
expect_text out 'From 5 chords and 2 misses: an ellipse.'
expect_text out 'North is 23 degrees clockwise from up.'

# README.md shows just what the example prints.
sed -n '/^```text$/,/^```$/p' "$tests/../README.md" | grep -v '^```' | diff - out

if [ -w /dev/full ]; then
  expect_exit 3 sh -c '"$PROGRAM" "$1" > /dev/full' sh "$tests/../example"
  expect_text err 'output was lost'
fi

# A large campaign: 200 observers, and one more with a million frames.
mkdir large
awk 'BEGIN {
  for (i = 0; i < 200; i++) print "S" i, i % 7, 0.3 * i - 33, 30, 60, 0.1
  print "Fast", 0, 0, 10000, 100, 0.2
}' | awk -v folder=large -f "$tests/night.awk"
expect_exit 0 "$PROGRAM" large
expect_truth 0.5 1

# The same campaign, with every clock uncertain, and the fast camera's off by 0.3 s.
sed -e 's/"record"/"clock_uncertainty_s": 0.2, &/' -e 's/"Fast",/& "clock_correction_s": 0.3,/' \
  large/event.json > uncertain.json
mv uncertain.json large/event.json
expect_exit 0 "$PROGRAM" large
expect_truth 0.6 1
expect_text out "Fast's chord fits best 0."

# The same again, with half of the observers set aside, and the fast camera too. S15's miss is the
# nearest on its side, and the fit crosses it unless it's there to hold that back.
sed -e 's/"S[0-9]*[13579]",/& "set_aside": true,/' -e 's/"Fast",/& "set_aside": true,/' \
  large/event.json > aside.json
cp aside.json large/event.json
expect_exit 1 "$PROGRAM" large
expect_text out "because the best fit crosses S15's miss."

sed '/"S15"/s/true/false/' aside.json > large/event.json
expect_exit 0 "$PROGRAM" large
expect_truth 0.8 1.5
expect_text out "The outline rests against S15's miss"
[ "$(grep -c ' (set aside)$' out)" = 100 ] || { echo "expected 100 rows to be set aside"; exit 1; }
[ "$(grep -c Fast out)" = 1 ] || { echo "expected Fast in the table alone"; exit 1; }
