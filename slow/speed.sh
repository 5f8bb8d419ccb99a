#!/bin/sh
# Times the built program, $PROGRAM, on four and on twelve badminton courts among the other sports.
# Run it by hand in an empty folder, while the machine is idle.
set -eu

four_court="$(dirname "$0")/../examples/four-court.hall"
timeout 5 "$PROGRAM" "$four_court" > summary
grep -q '^Badminton 4 ' summary

sed -e 's/^hall .*/hall 60 34.5/' -e 's/count 4/count 12/' "$four_court" > twelve
timeout 60 "$PROGRAM" twelve > summary
grep -q '^Badminton 12 ' summary
