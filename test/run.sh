#!/bin/sh
# Tests the output and exit codes of the built program, $PROGRAM. It runs in an empty folder.
set -eu

# Runs a command, saves what it prints in the files out and err, and checks its exit code.
expect_exit() {
  expected_code=$1
  shift
  code=0
  "$@" > out 2> err || code=$?
  if [ "$code" != "$expected_code" ]; then
    echo "$*: expected exit code $expected_code, but got $code: $(cat err)"
    exit 1
  fi
}

expect_text() {
  grep -qF -- "$2" "$1" || { echo "expected '$2' in $1, but got: $(cat "$1")"; exit 1; }
}

school="$(dirname "$0")/../examples/school.hall"
expect_exit 0 "$PROGRAM" "$school"
expect_text out 'No two courts run side by side within 0.3 m.'
expect_text out 'Total    586.175'

# With a small court fixed where that floor has it, the others still find their places around it.
awk '{ print } $0 == "court Volleyball" { print "at 8.433 5.905" }' "$school" > fixed.hall
expect_exit 0 "$PROGRAM" fixed.hall
expect_text out 'Volleyball  green       0°  8.433  5.905'
expect_text out 'No two courts run side by side within 0.3 m.'
expect_text out 'Total    586.175'

# Three of these courts can share one side, but there's a floor with less paint that doesn't.
sed -e 's/^hall .*/hall 36.5 21.8/' -e '/^court Basketball/,/^$/d' "$school" > four.hall
expect_exit 0 "$PROGRAM" four.hall
expect_text out 'No two courts run side by side within 0.3 m.'
awk '$1 == "Total" && $2 <= 397.929 { print "little enough paint" } { print }' out > judged
expect_text judged 'little enough paint'

# Four courts that were drawn by hand took 849.636 m of paint, with 2.863 m of near-parallel. A meter
# of that costs 3 to 6 m, so the drawing is charged the least here, and the example the most.
four_court="$(dirname "$0")/../examples/four-court.hall"
expect_exit 0 "$PROGRAM" "$four_court"
expect_text out 'Badminton 4  white'
awk '$1 == "Total" { cost += $2 } /, for / { cost += 6 * $(NF - 4) } /^Warning/ { warned = 1 } { print }
  END { if (!warned && cost <= 849.636 + 3 * 2.863) print "as good as the drawing" }' out > judged
expect_text judged 'as good as the drawing'

# Dodgeball needs no paint on an old floor's volleyball court, though that has near-parallels.
awk 'BEGIN { split("3.25 2.5,2 2.375,8.5 6,5.5 3,18.5 10", positions, ",") }
  { print } $1 == "court" { print "at", positions[++courts] }
  END { print "court Dodgeball\ncolor blue\npriority 0\nmargin 1\nrectangle 0 0 18 9\nline 9 0 9 9" }' \
  "$school" > old.hall
expect_exit 0 "$PROGRAM" old.hall
diff - out <<'END'
The hall is 34.5 m from west to east and 20 m from south to north. Lengths are in meters.

Court       Color   Turned    West   South  Painted  Shared  Broken
Basketball  black       0°   3.250   2.500  205.290   0.000   0.000
Netball     red         0°   2.000   2.375  154.134   0.000   1.480
Volleyball  green       0°   8.500   6.000   79.000   0.000   2.000
Tennis      yellow      0°   5.500   3.000  139.683   0.000   6.797
Badminton   white       0°  18.500  10.000   94.085   0.000   5.555
Dodgeball   blue        0°   8.500   6.000    0.000  63.000   0.000

Color   To paint
black    205.290
red      154.134
green     79.000
yellow   139.683
white     94.085
Total    672.192

These still run side by side within 0.3 m:
  Netball and Basketball, for 28.000 m around (17.250, 2.375)
  Netball and Basketball, for 28.000 m around (17.250, 17.625)
  Volleyball and Basketball, for 9.000 m around (17.500, 10.500)
  Volleyball and Netball, for 1.416 m around (17.500, 10.000)
  Tennis and Basketball, for 3.550 m around (7.275, 12.600)
  Tennis and Basketball, for 3.820 m around (27.360, 12.600)
  Tennis and Basketball, for 1.632 m around (10.985, 10.000)
  Tennis and Basketball, for 1.517 m around (10.985, 7.330)
  Tennis and Basketball, for 2.560 m around (23.785, 10.000)
  Tennis and Basketball, for 1.247 m around (23.785, 6.749)
  Tennis and Basketball, for 2.910 m around (17.250, 8.485)
  Badminton and Basketball, for 1.440 m around (26.860, 16.100)
  Badminton and Basketball, for 6.100 m around (31.140, 13.050)
  Badminton and Basketball, for 2.835 m around (23.220, 11.418)
END

expect_exit 2 "$PROGRAM" missing
expect_text err 'no such file or folder'

expect_exit 0 "$PROGRAM" --help
expect_text out usage
