#!/bin/sh
# Lays out a description with far more lines than any real hall, twice, and expects the same files.
set -eu

# Takes a number of seconds, and a command that has to succeed in that time.
within() {
  python3 -c 'import subprocess, sys; subprocess.run(sys.argv[2:], check=True, timeout=int(sys.argv[1]))' "$@"
}

awk 'BEGIN {
  print "hall 60 40"
  for (court = 0; court < 8; court++) {
    printf "court c%d\ncolor #%d0%d0ff\npriority %d\nmargin 2\n", court, court, court, court
    for (mark = 1; mark <= 14; mark++) {
      x = (mark * 137 + court * 71) % 1500 / 100
      y = (mark * 311 + court * 53) % 1500 / 100
      print "rectangle", x, y, x + mark, y + court + 1
      if (mark % 3 == 0) print "arc", x, y, mark / 4, 10, 200
    }
  }
}' > hall

"$PROGRAM" hall --rounds 1 --out first > summary
"$PROGRAM" hall --rounds 1 --out second > /dev/null
cmp summary first/summary.txt
diff -r first second
[ "$(ls first | wc -l)" -eq 18 ]

# A line of 3,000 dashes should take about a second.
awk 'BEGIN {
  print "hall 1000 20\ncourt Dashes\ncolor red\npriority 1\nmargin 1"
  for (dash = 0; dash < 3000; dash++) print "line", dash * 0.3, 0, dash * 0.3 + 0.15, 0
}' > dashes

within 45 "$PROGRAM" dashes --rounds 0 > summary
grep -q 'Total  *450.000' summary

# So should the diagram of 2,000 lines of one color.
awk 'BEGIN {
  print "hall 60 40\ncourt Many\ncolor red\npriority 1\nmargin 1"
  for (mark = 0; mark < 1000; mark++) {
    x = mark * 7919 % 50000 / 1000
    y = mark * 3571 % 30000 / 1000
    print "line", x, y, x + 1, y "\ncircle", x, y, 0.5
  }
}' > many

within 45 "$PROGRAM" many --rounds 0 --out crowded > /dev/null
grep -q '>2000</text>' crowded/taping-red.svg

# Twelve badminton courts among the other sports. slow/speed.sh times the whole search.
sed -e 's/^hall .*/hall 60 34.5/' -e 's/count 4/count 12/' \
  "$(dirname "$0")/../examples/four-court.hall" > twelve
within 60 "$PROGRAM" twelve --rounds 5 > summary
grep -q '^Badminton 12 ' summary

# The same twelve, fixed in four rows of three, with the other sports laid around them.
awk '{ print } $0 == "court Badminton" {
  for (copy = 0; copy < 12; copy++) print "at", 1.5 + copy % 3 * 20, 1.5 + int(copy / 3) * 8
}' twelve > fixed
within 60 "$PROGRAM" fixed --rounds 5 > summary
grep -q '^Badminton 12  *white  *0°  *41.500  *25.500 ' summary
