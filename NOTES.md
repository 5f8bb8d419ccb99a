# Notes

## Rules that must always hold
1. Every court keeps its exact dimensions.
2. Every court's safety margin stays inside the walls. If a court can't fit, there's no plan.
3. At every crossing the higher-priority line runs unbroken, and no color is painted over another.
4. A shared stretch of line is painted in one color and counted only once.
5. No line goes missing: each part is painted, shared, broken for a higher one's paint, or left out
   as a sliver.
6. The plan, the taping sheets and the length to paint all describe the same paint.
7. Every copy that's asked for is on the floor, and is a court of its own under all these rules.
8. A court's copies have one turn, and stand in rows and columns. No two overlap, or are closer than
   `between`.
9. Copies that have no `at`, and can stand in rows and columns, are never refused, however few the rounds.
10. In every plan, a fixed court and each of its copies is where its `at` puts it, to the millimeter, with
    the turn that's given. If that would break rule 2 or 8, there's no plan. Turns count as they're
    written, so copies at 0 and 180 are refused even if they look the same.
11. With the default rounds, no plan can be bettered, by the search's trade, just by moving one court
    that has no `at` and no copies so that it lies wholly on one other court's lines. This holds within
    [the limits of the search's measure](#the-search), just below.
12. Every court's name is on the plan's page, clear of other text and of the pictures.

## Other rules that a user would notice

### The search
- **The trade.** The search judges a layout by its whole floor. A stretch that three courts use saves
  twice its length, and a near-parallel or a warning counts as often as the summary lists it. The search
  gives up 3 to 6 m of sharing to avoid 1 m of near-parallel, and 30 m more for each meter that's lost to
  a long break, a swallowed mark or parallels that overlap. Lines of one color lose nothing to each other,
  so overlapping parallels of one color cost only their near-parallel.
- **The limits of its measure.** The search may overlook a long break that several courts make together,
  though the summary warns of it. Its measure of a loss can also differ a little from the warning's. It
  counts parallels that overlap just where they're level, however short that is. It takes every sliver to
  be left out, and a higher line to be painted even where that's broken.
- More rounds never give a layout that the search judges worse. It takes no credit for a break, so
  the length to paint can still rise a little, where fewer lines are broken.
- The search settles ties by centering the courts on each other, and by keeping a court's copies close
  together. For that, all the fixed courts count as one. If none is fixed, it then centers the courts in
  the hall as a group.
- Courts turn by quarter turns only, so one that would only fit diagonally is refused.

### Descriptions
- A named color is the same as its own code, and differs from every other code. So `red` and `#d62728`
  are one color, and `#ff0000` is another. The codes are in src/colors.stet.
- A turn in `at` is read like any angle, so `90.0` is 90. `90°`, `-90` and `360` are mistakes.
- A court can't have the name of another's copy, even if it has numbered copies itself. The mistake
  is reported at its own `court` line.
- A lone carriage return doesn't end a comment.

### Room for courts and copies
- A margin is at least half a line's width. But by default, `between` is the margin as it's written, so
  it's 0 for `margin 0`.
- Courts that are described separately may overlap, and so may their margins, with no warning. Only
  the copies of one court keep apart.
- An outline that ends on an arc is rounded outward to the millimeter, and `between` is measured from that.
- Copies of one straight line have outlines with no width. With `between 0` they may be a millimeter
  apart, though their paint then overlaps. The search avoids that where there's room, and the summary
  lists it as a near-parallel.
- Of the courts that don't fit or can't be where they're fixed, the first that's listed is reported. If
  it wouldn't fit anywhere, the message says that.

### Sharing and breaks
- Lines are only shared if they lie exactly on the same straight line or circle. Other lines of one color
  cross or overlap without a break, and each is counted in full.
- A shared stretch has the priority of its highest court. Where it ends, the lower line carries on
  with no gap, unless something crosses there.
- A lower line stops one line width short of the middle of a higher one, which leaves half a width
  of bare floor on each side of a square crossing. A line that's partly under a higher one is left out
  there and reported, and the plan isn't refused.
- A sliver that's left out makes one break with those beside it, and breaks no lower line. The break
  at a sliver's end may be in a stretch that its court shares with a higher one.
- A lower court's line keeps a sliver even where that line is shared. One that only runs along the
  sliver, or carries on from its end, doesn't keep it.

### The summary
- Each run's length is rounded to the millimeter, and the totals are the sums of those.
- Parallel lines of two courts are near-parallels wherever they're closer than the spacing. Others
  count where they stay that close for over four times the spacing, as at a crossing under 30°.
  That's measured along the part of the lower line that isn't shared. So a circle that's no longer than
  four times the spacing isn't listed as running beside a higher line.
- A near-parallel goes on through a dashed line's gaps, if they're under twice the spacing. Between
  parallel lines, just the dashes count.
- The summary warns of a break that's over ten line widths long, or that swallows a whole mark.
  It names every court that uses the line, though only the one that paints it counts it as Broken.

### The pictures and the files
- A line's number in a diagram never covers another line of that color. A center that's far beyond
  a wall is drawn nearer than it is, and its figures give the true distances.
- A court's small picture shows its lines without their breaks.
- In the plan, a long name moves the next small picture along, or starts a new row. One that's wider
  than the page takes several lines. A name gets the room that it needs in DejaVu Sans or Arial, whichever
  is wider. Beyond Latin, Greek and Cyrillic that's a generous guess. So a picture may move for a name
  that would just have fit in the viewer's font.
- In the plan, a copy's number is in its middle. If a court's copies are drawn too small for that,
  their numbers are in a row beyond the east or north wall, with leaders.
- A color whose lines are all shared still gets a sheet, with nothing to paint.
- The same description and rounds always give the same files.
- The description is never written over or removed, even if it's in the output folder.
- An old sheet is known by both its name and its heading. A file that only has such a name is
  kept, unless this run saves one under that name.
- A save that fails or is stopped may leave files missing, but never files of two plans.
