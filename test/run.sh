#!/bin/sh
# Tests the output and exit codes of the built program, $PROGRAM. It runs in an empty folder.
set -eu

# Runs a command, saves what it prints in the files out and err, and checks its exit code.
expect_exit() {
  expected_code=$1
  shift
  code=0
  "$@" > out 2> err || code=$?
  if [ "$code" != "$expected_code" ]; then
    echo "$*: expected exit code $expected_code, but got $code: $(cat err)"
    exit 1
  fi
}

expect_text() {
  grep -qF -- "$2" "$1" || { echo "expected '$2' in $1, but got: $(cat "$1")"; exit 1; }
}

school="$(dirname "$0")/../examples/school.hall"
expect_exit 0 "$PROGRAM" "$school"
expect_text out 'No two courts run side by side within 0.3 m.'
expect_text out 'Total    586.175'

# With a small court fixed where that floor has it, the others still find their places around it.
awk '{ print } $0 == "court Volleyball" { print "at 8.433 5.905" }' "$school" > fixed.hall
expect_exit 0 "$PROGRAM" fixed.hall
expect_text out 'Volleyball  green       0°  8.433  5.905'
expect_text out 'No two courts run side by side within 0.3 m.'
expect_text out 'Total    586.175'

# Three of these courts can share one side, but there's a floor with less paint that doesn't.
sed -e 's/^hall .*/hall 36.5 21.8/' -e '/^court Basketball/,/^$/d' "$school" > four.hall
expect_exit 0 "$PROGRAM" four.hall
expect_text out 'No two courts run side by side within 0.3 m.'
awk '$1 == "Total" && $2 <= 397.929 { print "little enough paint" } { print }' out > judged
expect_text judged 'little enough paint'

# Four courts that were drawn by hand took 849.636 m of paint, with 2.863 m of near-parallel. A meter
# of that costs 3 to 6 m, so the drawing is charged the least here, and the example the most.
four_court="$(dirname "$0")/../examples/four-court.hall"
expect_exit 0 "$PROGRAM" "$four_court"
expect_text out 'Badminton 4  white'
awk '$1 == "Total" { cost += $2 } /, for / { cost += 6 * $(NF - 4) } /^Warning/ { warned = 1 } { print }
  END { if (!warned && cost <= 849.636 + 3 * 2.863) print "as good as the drawing" }' out > judged
expect_text judged 'as good as the drawing'

expect_exit 2 "$PROGRAM" missing
expect_text err 'no such file or folder'

expect_exit 0 "$PROGRAM" --help
expect_text out usage
