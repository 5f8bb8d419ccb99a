# gymfloor

gymfloor plans the lines for a hall floor that has to serve several sports. You describe the hall, and
each court with its color, priority and safety margin. The program shifts and turns the courts so that
they share lines where they can, and avoids *near-parallels*, which are lines of two courts that run
confusingly close together. Where two colors cross, the court with the higher priority runs unbroken.
You get a plan of the floor, a taping sheet for each color, and the length to paint.

## A first plan

This description is in examples/small.hall. It has two courts in a hall of 22 by 13 meters.

    hall 22 13

    court Volleyball
      color green
      priority 2
      margin 2
      rectangle 0 0 18 9
      line 6 0 6 9
      line 9 0 9 9
      line 12 0 12 9

    court Badminton
      color white
      priority 1
      margin 1.5
      rectangle 0 0 13.4 6.1
      line 4.72 0 4.72 6.1
      line 8.68 0 8.68 6.1

Build the program, and run it on that file:

    stet build -o gymfloor
    ./gymfloor examples/small.hall --out plan

It prints this summary:

    The hall is 22 m from west to east and 13 m from south to north. Lengths are in meters.

    Court       Color  Turned   West  South  Painted  Shared  Broken
    Volleyball  green      0°  2.000  2.000   81.000   0.000   0.000
    Badminton   white      0°  5.320  4.900   31.250  19.500   0.450

    Color  To paint
    green    81.000
    white    31.250
    Total   112.250

    No two courts run side by side within 0.3 m.

- **Turned** is how far a court was turned counterclockwise. **West** and **South** are how far its
  nearest lines are from those walls.
- **Painted** is the length of its lines that's painted in its own color.
- **Shared** is the length that lies on a higher court's lines. That court paints it, so it's only counted once.
- **Broken** is the length that's left out to let a higher line of another color through.

Here the badminton court shares its north side and one service line with the volleyball court. Its other
lines stop just short of the green ones wherever they meet, which leaves out 0.450 m.

With `--out`, the program also saves these files in that folder, and removes any taping sheets that an
earlier run left there.

| File | What it has |
|-|-|
| plan.svg | The whole floor, and each court on its own with its copies and safety margins |
| taping-red.txt, and so on | Every run of that color, measured from the west and south walls |
| taping-red.svg, and so on | A diagram of that color, numbered like its sheet |
| summary.txt | Where each court went, the length to paint, and any near-parallels that are left |

For example, this is the first line on the white sheet. It's painted in four *runs*, with a break
between each and the next. W and S are meters from the west and south walls.

    1. Badminton: straight, 4.900 from the south wall
        from  W   5.320  S   4.900   to  W   7.950  S   4.900   length   2.630
        from  W   8.050  S   4.900   to  W  10.950  S   4.900   length   2.900
        from  W  11.050  S   4.900   to  W  13.950  S   4.900   length   2.900
        from  W  14.050  S   4.900   to  W  18.720  S   4.900   length   4.670

For a real hall with five sports, try examples/school.hall. examples/four-court.hall is the same hall
with four badminton courts.

## Describing a hall

A description gives the hall first, and then each court. This one shows all that it can say.

    hall 20 12          // west to east, then south to north
    line-width 0.05     // optional, and this is the default
    spacing 0.3         // optional: lines side by side are confusing if they're closer than this

    court Half court
      color blue        // or #rrggbb
      priority 2        // the higher number runs unbroken, and owns what's shared
      margin 1          // to every wall
      count 1           // optional, and this is the default: how many copies, up to 12
      between 1         // optional, and the margin by default: the least room between two copies
      at 3 1.5 0        // optional: fixes it at this West and South, with this turn
      rectangle 0 0 14 9          // opposite corners
      line 7 0 7 9                // both ends
      circle 7 4.5 1.8            // center and radius
      arc 0 4.5 3 -90 90          // the same, then counterclockwise from one angle to the other

Lengths are in meters, up to 1,000, and angles are in degrees from east. Both may have three decimal
places. A court has its own coordinates, with x east and y north, which give the middle of each line.
The named colors are black, white, gray, red, orange, yellow, green, blue, purple, pink and brown.

### Several copies of a court

A court's copies are for play at the same time. They all have one turn, and stand in rows and
columns, which are at least `between` apart. That's measured between their *outlines*, the smallest
rectangles that hold the middles of their lines. The gaps may differ and a row needn't be full, which
the search uses to share lines. If they don't all fit, the message says how many would. They're named
`Badminton 1`, `Badminton 2` and so on, from the southernmost row, and west to east within a row. Each
is a court of its own in the summary and the sheets, and outranks the copies with higher numbers.

### Fixing a court in place

To fix a court where its hoops or post sockets are, give it `at WEST SOUTH` or `at WEST SOUTH TURN`.
Those are the summary's West, South and Turned, so you can copy them from an earlier plan, without the
°. WEST and SOUTH are from 0 to 1,000, and TURN is 0, 90, 180 or 270, and 0 by default. A court has
either no `at` or one for each copy, in any order. It goes just there, even if it then shares less or
has a near-parallel, and the search lays the other courts around it, whatever their priorities. Its
margin still has to be inside the walls, and its copies still need one turn, and rows and columns that
are `between` apart. If they aren't so, there's no plan, and the message names the position.

## Options and exit codes

`--out FOLDER` saves the files, and without it the program only prints the summary. `--rounds N` says how
long to search, and is 100 by default. More rounds take longer, and may find a better layout.

The exit code is 1 for a mistake in the description or courts that don't fit or can't be where
they're fixed, 2 for a wrong option or a file that can't be read, and 3 if the output can't be written.

## Known limits

Before you tape, bear these in mind:
- A margin starts at the middle of a court's outermost line, so the bare floor beside it is half a
  line's width less than the margin.
- An arc's center may be beyond a wall. Its sheet still gives that center, with a distance that's
  negative or longer than the hall.
- A near-parallel beside a slant or an arc is judged line by line, and for each court's part of a
  shared line. So a chain of short ones isn't avoided or listed.
- A dashed line may share a solid one, and then it no longer looks dashed.
- A *sliver* is a run that's shorter than the line is wide, with a break at either end. It isn't
  painted, and counts as Broken. It only stays if the middle of a lower court's line of another color
  crosses or touches its middle, since the higher line has to show there.
- In a diagram, each number is on its line or has a leader to it. Where lines are crowded, their
  numbers go in a row beyond the east or north wall, and the page grows. With up to 100 lines of one
  color, every figure and number is on the page and clear of the rest.

The search finds a good layout, though not always the best. For each court that has no `at` and no
copies, it also tries every place where that lies wholly on another court's lines. [NOTES.md](NOTES.md)
says how it trades sharing against near-parallels and warnings, and gives the finer rules.

On four cores, the school hall takes under a second. With four badminton courts it takes about 2 seconds,
and with twelve about 3. Four handball courts with their dashed lines take about a second. Some halls are
much slower:
- A hall with 300 unrelated lines takes up to a minute, and one with twelve courts of each of the five
  sports takes a minute or two.
- Dashes cost more where they meet other dashes, so it takes half a minute to lay a third handball court
  over two copies.
- A court whose lines are all parallel can add several seconds if it has a higher priority than others,
  since it may be tried at every millimeter along their lines.

## What's proved, and what's only tested

In short, it's proved that courts keep their dimensions, that no line gives way to a lower one, and that a
shared stretch has one color and is counted once. The margins are checked on every run. How good a
layout is, and what the summary and the files say, are only tested.

A *square* line is one that runs square to the walls. A court *outranks* those with a lower priority,
and those with the same one that are listed after it.

Slants and arcs are measured in floating point, and those measurements are only tested: how far an arc
reaches, how long a slanted or curved run is, and where a slant or an arc meets or comes too close to
another line. The proofs take them on trust. So, for example, it isn't proved that an arc keeps
its margin, or that a slant breaks in the right place. No proof rules out a crash.

These rules are proved:
- Every copy of every court is in the layout, once, and is only turned and shifted. Its distances,
  radii and sweeps don't change, and it's never mirrored.
- A court is taken to fit at a place exactly when its margin and its paint are inside the walls there.
- Copies that can stand in rows and columns inside the walls are never refused for lack of room.
  That as many as the message gives really do fit is only tested.
- An `at` is refused as misplaced exactly when it takes a margin or paint past a wall, or when two
  copies would have different turns, be in one place, or not be in rows and columns `between` apart.
- The floor that the summary and the files are made from has the layout's line width, and just the
  lines of its courts, each with its court's color and priority.
- Two straight marks count as one line exactly when they're in line, and two arcs as one circle
  exactly when their centers and radii are equal.
- A part of a line is left out wherever a court that outranks its own shares that part, or has paint of
  another color too close to it. Paint on the same straight line or circle is never too close, so
  two colors may meet end to end.
- Between two square lines, too close means that their middles are less than a line width apart. The
  break is rounded outward to the millimeter.
- Nothing else is left out but slivers, so no line gives way to a lower one. It can still have a gap
  where it crosses a lower one, if a higher one is too close there.
- A square line's sliver stays if a lower square line of another color crosses or touches it at a right
  angle. Which other slivers stay, and that the rest are left out, is only tested.
- Each painted part of a line or a circle has one color, and is in exactly one run. Nothing else is
  in a run.
- A color's length to paint counts each of its runs once, and the total counts every run once. A
  square run's length is exact. Runs of one color that cross, or overlap side by side, each count in full.
- The lines that are picked for a color's sheet are just those that need that color, and their
  runs add up to its length to paint. Writing them out is only tested.

These rules are checked on every run, and the check is proved never to be skipped:
- The layout keeps every margin, and all the paint, inside the walls.
- A court's copies have one turn, stand in rows and columns, and are numbered in order. No two
  have lines that are closer than `between`.
- Each copy of a fixed court is at one of its `at` lines: it has that turn, and its outline is that
  far from the west and south walls. No two copies are at the same one.
- Before a file is written or removed, it's found not to be the description.

These jobs are only tested:
- The description is read as it's written.
- The search finds a layout whenever there is one, judges it by the trade, and chooses well. No court
  would do better wholly on another.
- The summary and the files say and show the right things. That includes the Shared and Broken columns,
  the lists of shared stretches, the near-parallels and the warnings.
- The right old files are removed, and a failed save doesn't leave a mix of two plans.

The main test of the files is an audit. It compares the sheets, the summary, the plan and the diagrams with
a model that shares no code with the program, to within 2 mm at each run or break. It also checks that no
label is off the page or under another.

## Working on the program

`stet prove --thorough` proves the claims, and `stet test --thorough --scripts` runs the tests.
slow/speed.sh times the search, and is run by hand.

| To change | Start in src/ with | Its whole-program tests |
|-|-|-|
| Descriptions, messages and exit codes | description, main | src/main.tests, test/run.sh |
| What's painted, shared and broken | floors | test/audit.py |
| Near-parallels and warnings | findings, parallels | src/cases/cautions.tests |
| How a layout is judged | trade, overlays, parts | src/cases/colors.tests |
| How the search moves courts | search, moves, slides | test/examples.py, test/large.sh |
| Copies | grids, fellows | src/cases/copies.tests, test/copies.py, test/dashed.py |
| Fixed courts | layouts, spots | src/cases/fixed_courts.tests, test/fixed.py |
| Landing one court on another | landings | src/cases/landings.tests, test/landed.py |
| The sheets and the pictures | sheets, diagrams, plan, insets | test/audit.py, test/names.py |
| Saving | documents | src/cases/saving.tests |

A module's own tests are beside it. The scripts in test/ run the built program through harness.py, and the
audit is in auditing.py. To make a script draw more halls than usual, give it a number.
