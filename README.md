# gymfloor

Lays several sports courts on one hall floor. It shifts and turns them to share lines and to avoid
confusing near-parallels, and decides which color breaks at each crossing.

    stet build -o gymfloor
    ./gymfloor examples/school.hall --out plan

That prints a summary, and saves these in plan/:

| File | What it has |
|-|-|
| plan.svg | The whole floor, and each court on its own with its copies and safety margins |
| taping-red.txt, and so on | Every run of that color, measured from the west and south walls |
| taping-red.svg, and so on | A diagram of that color, numbered like its sheet |
| summary.txt | Where each court went, the length to paint, and any near-parallels that are left |

In the summary, a court is turned counterclockwise, and West and South are how far its nearest
lines are from those walls. Taping sheets from an earlier run in the same folder are removed.

In the plan, a long name moves the next small picture along, or starts a new row. One that's wider
than the page takes several lines.

In a diagram, each number is on its line or has a leader to it. Where lines are crowded, their
numbers go in a row beyond the east or north wall, and the page grows. With up to 100 lines of one
color, every figure and number is on the page and clear of the rest.

A *sliver* is a run that's shorter than the line is wide, with a break at either end. It isn't
painted, and counts as Broken. It only stays if the middle of a lower court's line of another color
crosses or touches its middle, since the higher line has to show there.

The search finds a good layout, though not always the best. For each court that has no `at` and no
copies, it also tries every place where that lies wholly on another court's lines. NOTES.md says how
it trades sharing against near-parallels and warnings.

The example takes under a second, and 300 unrelated lines take up to a minute. `--rounds N` trades
time for quality, and is 100 by default. With four badminton courts, as in examples/four-court.hall,
it takes about 2 seconds on four cores, and with twelve about 3. Twelve courts of each of the five
sports take a minute or two. Four handball courts with their dashed lines take about a second. Dashes
cost more where they meet other dashes, so it takes half a minute to lay a third handball court over
two copies. A court whose lines are all parallel can add several seconds if it outranks others, since
it may be tried at every millimeter along their lines.

The exit code is 1 for a mistake in the description or courts that don't fit or can't be where
they're fixed, 2 for a wrong option or a file that can't be read, and 3 if the output can't be written.

## Describing a hall

    hall 20 12          // west to east, then south to north
    line-width 0.05     // optional, and this is the default
    spacing 0.3         // optional: lines side by side are confusing if they're closer than this

    court Half court
      color blue        // or #rrggbb
      priority 2        // the higher number runs unbroken, and owns what's shared
      margin 1          // to every wall
      count 1           // optional, and this is the default: how many copies, up to 12
      between 1         // optional, and the margin by default: the least room between two copies
      at 3 1.5 0        // optional: fixes it at this West and South, with this turn
      rectangle 0 0 14 9          // opposite corners
      line 7 0 7 9                // both ends
      circle 7 4.5 1.8            // center and radius
      arc 0 4.5 3 -90 90          // the same, then counterclockwise from one angle to the other

Lengths are in meters, up to 1,000, and angles are in degrees from east. Both may have three decimal
places. A court has its own coordinates, with x east and y north, which give the middle of each line.
The named colors are black, white, gray, red, orange, yellow, green, blue, purple, pink and brown.

A court's copies are for play at the same time. They all have one turn, and stand in rows and
columns, which are at least `between` apart. That's measured between their *outlines*, the smallest
rectangles that hold the middles of their lines. The gaps may differ and a row needn't be full, which
the search uses to share lines. If they don't all fit, the message says how many would. They're named
`Badminton 1`, `Badminton 2` and so on, from the southernmost row, and west to east within a row. Each
is a court of its own in the summary and the sheets, and outranks the copies with higher numbers.

To fix a court where its hoops or post sockets are, give it `at WEST SOUTH` or `at WEST SOUTH TURN`.
Those are the summary's West, South and Turned, so you can copy them from an earlier plan, without the
°. WEST and SOUTH are from 0 to 1,000, and TURN is 0, 90, 180 or 270, and 0 by default. A court has
either no `at` or one for each copy, in any order. It goes just there, even if it then shares less or
has a near-parallel, and the search lays the other courts around it, whatever their priorities. Its
margin still has to be inside the walls, and its copies still need one turn, and rows and columns that
are `between` apart. If they aren't so, there's no plan, and the message names the position.

Before you tape, bear these in mind:
- A margin starts at the middle of a court's outermost line, so the bare floor beside it is half a
  line's width less than the margin.
- An arc's center may be beyond a wall. Its sheet still gives that center, with a distance that's
  negative or longer than the hall.
- A near-parallel beside a slant or an arc is judged line by line, and for each court's part of a
  shared line. So a chain of short ones isn't avoided or listed.
- A dashed line may share a solid one, and then it no longer looks dashed.

## What's proved, and what isn't

A *square* line is one that runs square to the walls. A court *outranks* those with a lower priority,
and those with the same one that are listed after it.

Slants and arcs are measured in floating point, and those measurements are only tested: how far an arc
reaches, how long a slanted or curved run is, and where a slant or an arc meets or comes too close to
another line. The rules below take them on trust. So, for example, it isn't proved that an arc keeps
its margin, or that a slant breaks in the right place. No proof rules out a crash.

Proved:
- Every copy of every court is in the layout, once, and is only turned and shifted. Its distances,
  radii and sweeps don't change, and it's never mirrored.
- A court is taken to fit at a place exactly when its margin and its paint are inside the walls there.
- Copies that can stand in rows and columns inside the walls are never refused for lack of room.
  That as many as the message gives really do fit is only tested.
- An `at` is refused as misplaced exactly when it takes a margin or paint past a wall, or when two
  copies would have different turns, be in one place, or not be in rows and columns `between` apart.
- The floor that the summary and the files are made from has the layout's line width, and just the
  lines of its courts, each with its court's color and priority.
- Two straight marks count as one line exactly when they're in line, and two arcs as one circle
  exactly when their centers and radii are equal.
- A part of a line is left out wherever a court that outranks its own shares that part, or has paint of
  another color too close to it. Paint on the same straight line or circle is never too close, so
  two colors may meet end to end.
- Between two square lines, too close means that their middles are less than a line width apart. The
  break is rounded outward to the millimeter.
- Nothing else is left out but slivers, so no line gives way to a lower one. It can still have a gap
  where it crosses a lower one, if a higher one is too close there.
- A square line's sliver stays if a lower square line of another color crosses or touches it at a right
  angle. Which other slivers stay, and that the rest are left out, is only tested.
- Each painted part of a line or a circle has one color, and is in exactly one run. Nothing else is
  in a run.
- A color's length to paint counts each of its runs once, and the total counts every run once. A
  square run's length is exact. Runs of one color that cross, or overlap side by side, each count in full.
- The lines that are picked for a color's sheet are just those that need that color, and their
  runs add up to its length to paint. Writing them out is only tested.

Checked on every run, and proved never to be skipped:
- The layout keeps every margin, and all the paint, inside the walls.
- A court's copies have one turn, stand in rows and columns, and are numbered in order. No two
  have lines that are closer than `between`.
- Each copy of a fixed court is at one of its `at` lines: it has that turn, and its outline is that
  far from the west and south walls. No two copies are at the same one.
- Before a file is written or removed, it's found not to be the description.

Only tested: reading the description, that the search finds a layout whenever there is one, how it
judges a layout and how good its choice is, that no court would do better wholly on another, the
Shared and Broken columns, the lists of shared stretches, the near-parallels and warnings, what the
summary and the files say and show, which old files are removed, and what a failed save leaves.

test/audit.py checks what the files say and show against a model that shares no code with the
program, to within 2 mm at each run or break. It covers every row of the sheets, the summary's
tables, near-parallels and warnings, and the lines, numbers and measurements in the plan and the
diagrams. Its halls have several line widths and spacings, ties, and courts of the same color.
It also checks that no label of a diagram is off the page or under another, in halls that are
crowded with up to 100 lines. test/copies.py does the same for halls with copies, and checks where
those stand and that their numbers are legible. slow/speed.sh times them, and is run by hand.
test/fixed.py audits halls with fixed courts, checks which are refused, and checks that a plan's
positions give the same files again when they're copied into `at` lines.
test/landed.py moves each free court onto the others' lines, and compares the summaries.
test/names.py audits halls with long names, and test/dashed.py times copies of dashed courts.
