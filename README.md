# gymfloor

Lays several sports courts on one hall floor. It shifts and turns them to share lines and to avoid
confusing near-parallels, and decides which color breaks at each crossing.

    stet build -o gymfloor
    ./gymfloor examples/school.hall --out plan

That prints a summary, and saves these in plan/:

| File | What it has |
|-|-|
| plan.svg | The whole floor, and each court on its own with its safety margin |
| taping-red.txt, and so on | Every run of that color, measured from the west and south walls |
| taping-red.svg, and so on | A diagram of that color, numbered like its sheet |
| summary.txt | Where each court went, the length to paint, and any near-parallels that are left |

In the summary, a court is turned counterclockwise, and West and South are how far its nearest
lines are from those walls. Taping sheets from an earlier run in the same folder are removed.

The search finds a good layout, though not always the best. The example takes about a second, and
300 unrelated lines take about a minute. `--rounds N` trades time for quality, and is 100 by default.

The exit code is 1 for a mistake in the description or a court that doesn't fit, 2 for a wrong
option or a file that can't be read, and 3 if the output can't be written.

## Describing a hall

    hall 20 12          // west to east, then south to north
    line-width 0.05     // optional, and this is the default
    spacing 0.3         // optional: lines side by side are confusing if they're closer than this

    court Half court
      color blue        // or #rrggbb
      priority 2        // the higher number runs unbroken, and owns what's shared
      margin 1          // to every wall
      rectangle 0 0 14 9          // opposite corners
      line 7 0 7 9                // both ends
      circle 7 4.5 1.8            // center and radius
      arc 0 4.5 3 -90 90          // the same, then counterclockwise from one angle to the other

Lengths are in meters, up to 1,000, and angles are in degrees from east. Both may have three decimal
places. A court has its own coordinates, with x east and y north, which give the middle of each line.
The named colors are black, white, gray, red, orange, yellow, green, blue, purple, pink and brown.

## What's proved, and what isn't

Proved:
- Every court is in the layout, and is only turned and shifted. Its distances, radii and sweeps
  don't change, and it's never mirrored.
- The shifts that are open to a turned court are exactly those that keep its margin, and its paint,
  inside the walls. How far an arc reaches is only tested.
- Once lines are known to lie on the same straight line or circle, no part of it is painted twice.
  Recognizing those lines is only tested.
- A part of a line is left out just when a line that ranks above it shares that part, or is of
  another color and too close. So no line gives way to a lower priority. Finding what's too close,
  and that a tie goes to the first court, are only tested.

Checked on every run: the layout that the search chose keeps every margin inside the walls.

Only tested: reading the description, the quality of the search, gathering each court's lines with
its color and priority, the lengths, and the files.
test/audit.py measures the saved sheets and plan against the description, with its own geometry.
