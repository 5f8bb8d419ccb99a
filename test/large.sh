#!/bin/sh
# Lays out a description with far more lines than any real hall, twice, and expects the same files.
set -eu

awk 'BEGIN {
  print "hall 60 40"
  for (court = 0; court < 8; court++) {
    printf "court c%d\ncolor #%d0%d0ff\npriority %d\nmargin 2\n", court, court, court, court
    for (mark = 1; mark <= 14; mark++) {
      x = (mark * 137 + court * 71) % 1500 / 100
      y = (mark * 311 + court * 53) % 1500 / 100
      print "rectangle", x, y, x + mark, y + court + 1
      if (mark % 3 == 0) print "arc", x, y, mark / 4, 10, 200
    }
  }
}' > hall

"$PROGRAM" hall --rounds 1 --out first > summary
"$PROGRAM" hall --rounds 1 --out second > /dev/null
cmp summary first/summary.txt
diff -r first second
[ "$(ls first | wc -l)" -eq 18 ]
