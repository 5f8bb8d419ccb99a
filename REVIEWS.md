# Reviews

## 2027-01-08, at 1222e52

I found three bugs: two in how the search judges a layout, and one in the plan's captions. I found no
wrong measurement or length, no court out of place, no lost file and no panic.

In the descriptions below, `;` stands for a new line.

### Bugs, worst first

**1. The search lays a line where it gets a long break, when it could avoid that for nothing.**

    hall 30 12
    court A; color black; priority 3; margin 1; at 9 1; line 0 0 0 10; line 0.14 0 0.14 10
    court B; color red; priority 2; margin 1; at 9.28 1; line 0 0 0 10; line 0.14 0 0.14 10
    court C; color green; priority 1; margin 1; line 0 0 11 0

- Right: a plan with no warning. NOTES.md says that the search judges the whole floor, counts a warning
  as often as the summary lists it, and centers only to settle a tie. With `at 12 6`, C is unbroken,
  and the sharing and near-parallels are the same.
- Seen: C goes across all four lines, at 3.710 6.000, with `Warning: a higher line leaves C unpainted
  for 0.520 m`. `--rounds 10000` gives the same. If the four lines are one court's, there's no warning.

**2. Between courts of one color, the search gives up sharing when there's nothing to avoid.**

    hall 12 8; line-width 0.04
    court A; color red; priority 2; margin 1; rectangle 0 0 10 6
    court B; color red; priority 1; margin 1; rectangle 0 0 1 6; circle 0.5 3 0.5

- Right: B at one end of A, sharing 8 m, with 41.142 m to paint. With `at 1 1` for B, the summary gives
  that, with no break, near-parallel or warning. So by NOTES.md there's nothing to trade the sharing for.
- Seen: B goes in the middle, sharing 2 m, with 47.142 m to paint. `--rounds 10000` gives the same.
  With `line-width 0.05` the search finds the right plan, though no line is broken at either width.

**3. A long court name is printed over its neighbor's in plan.svg.** In examples/school.hall, rename
`Basketball` to `Basketball (FIBA main competition court)`.

- Right: every small picture has a name that can be read. README.md puts no limit on a name.
- Seen: `court)` and `Netball` are on top of each other, and neither can be read. A name of 46
  characters for the fifth court runs off the page.

### For the owner to decide

README.md or NOTES.md allows each of these, but they could hurt a user.

- **May the search miss that a court could lie wholly on a fixed one?** It can, where the fixed courts
  have a near-parallel of their own, as an old floor may. Here C needs no paint `at 6 5`, and adds no
  near-parallel. The search paints 26.600 m of it, and still 18.400 m with `--rounds 10000`.

      hall 30 20
      court A; color black; priority 3; margin 1; at 6 5; rectangle 0 0 18 9; line 9 0 9 9
      court B; color red; priority 2; margin 1; at 5.9 4.9; rectangle 0 0 20 12
      court C; color green; priority 1; margin 1; rectangle 0 0 18 9

- **May a line break where it crosses a lower one, because a higher one ends nearby?** Here red has a
  gap of 0.1 m, and green runs through it unbroken. With B `at 5.04 1`, red's paint wouldn't touch
  black's, but both red and green break, and the crossing is bare. Neither gets a warning.

      hall 12 8
      court A; color black; priority 3; margin 1; at 1 4; line 0 0 4 0
      court B; color red; priority 2; margin 1; at 5.009 1; line 0 0 0 6
      court C; color green; priority 1; margin 1; at 1 4; line 0 0 10 0

- **Should staggered courts be kept apart?** NOTES.md says to describe them as separate courts, and
  then nothing checks them. Two badminton outlines `at 2 8` and `at 4 3` overlap by 1.1 m, with no warning.
- **Should lines of one color that are a millimeter apart be counted twice?** Two 10 m lines `at 1 4`
  and `at 1 4.001` give 20 m to paint, and a near-parallel. That rule was settled before there was
  `at`, where a slip in one digit now gives it.

Two gaps that the owner has already accepted are as README.md says. A chain of ten 1 m slants, 0.1 m
beside a line, gives `No two courts run side by side`. A dashed line vanishes into a solid one, with no
warning.

### What I tried

- About 3,300 new random halls through test/audit.py, with fixed and turned courts, copies, ties,
  tangents, and lines a millimeter or a width apart. It disagreed on 68. One had a run that was just
  over 2 mm off, one a run of just one width, and 66 differed in the summary's cautions. In those that I
  followed up, the audit's model took a lone arc's opening for a gap between dashes, or a line was
  exactly the spacing away at one point. Allowing for those, the near-parallels' lengths agreed, though
  I didn't recheck the halls with a spacing of 1 mm.
- About 1,900 halls from 4 cm to 1 km long, with lines from 1 mm to 20 m wide, for panics.
- 150 halls with a court that's made from some of a fixed one's marks. In 142 it shared everything.
- `at` on each side of the wall and `between` limits, twice at one place, and with odd numbers. Names
  with markup, other scripts or keywords in them.
- The description in the output folder, through a link and as standard input, and the summary piped
  back in. Links among the output, one plan inside another, six runs at once and a full standard output.
- The school's sports with a dashed handball court, copies and two fixed courts, which took 6 seconds.
  Twelve courts of each of five sports took about 2 minutes, as README.md says.

## 2027-01-08, a second review, at ee27be7

I found two more bugs, both in the search for a hall with copies. I found no wrong measurement, no
lost file and no panic. The code hasn't changed since the review above, and I didn't retry its bugs.

Again, `;` stands for a new line in a description.

### Bugs, worst first

**1. A court with close lines of its own doesn't land on an equal court that has copies.**

    hall 30 20
    court A; color black; priority 2; margin 1; count 4; rectangle 0 0 10 6; rectangle 0.2 0.2 9.8 5.8
    court B; color red; priority 1; margin 1; rectangle 0 0 10 6; rectangle 0.2 0.2 9.8 5.8

- Right: B on one of A's copies, with 249.600 m to paint and no near-parallel, as the summary gives with
  `at 1 1` for B. README.md allows a layout that isn't the best, but NOTES.md says that two equal courts
  land on top of each other, and that each copy is a court of its own.
- Seen: B shares 10.2 of its 62.4 m, with 300.600 m to paint and 0.2 m of near-parallel. `--rounds 10000`
  gives 264.800 m, and 0.8 m of near-parallel. Without `count 4`, B lands on A.
- It also happens if A and B have the example's badminton lines, in `hall 34.5 20` with `spacing 0.8`:
  438.800 m where 398.560 m would do. Unlike the first question in the review above, nothing is fixed.

**2. Four handball courts alone in a hall take four minutes.** Most of the marks are the dashes
of the free-throw lines. This Python prints the description:

    print("hall 86 46\ncourt Handball\ncolor red\npriority 1\nmargin 1\ncount 4")
    print("rectangle 0 0 40 20\nline 20 0 20 20\nline 6 8.5 6 11.5\nline 34 8.5 34 11.5")
    print("line 7 9.5 7 10.5\nline 33 9.5 33 10.5")
    for x, y, solid, dashed in (0, 11.5, 0, 0), (0, 8.5, 270, 290), (40, 11.5, 90, 110), (40, 8.5, 180, 180):
        print("arc", x, y, 6, solid, solid + 90)
        for i in range(37): print(f"arc {x} {y} 9 {dashed + 1.91 * i:.3f} {dashed + 1.91 * i + 0.955:.3f}")
    for x in 9, 31:
        for i in range(10): print(f"line {x} {8.55 + 0.3 * i:.2f} {x} {8.7 + 0.3 * i:.2f}")

- Right: a few seconds. There's no other sport, and the copies are at least 1 m apart, so nothing can be
  shared, crossed or too close. README.md warns of a minute for 300 unrelated lines, but here the lines
  have no bearing on the layout.
- Seen: 242 seconds on four cores. `--rounds 0` gives the same summary in under 3.

### For the owner to decide

The program seems to mean each of these, but they could hurt a user.

- **May the search give up a whole spot to share a few meters?** NOTES.md says that it gives up "30 m
  more" of sharing to avoid a swallowed mark. That's for each meter of the mark, so a spot is worth
  under 5 m. Here it leaves one of B's spots unpainted, with a warning, to share 10 m more than it would
  `at 1 4`, where there's no warning. If 30 m for each mark was meant, this is a bug.

      hall 12 9
      court A; color black; priority 2; margin 1; at 1 1; line 0 0 10 0; line 0 3 10 3; line 4 1 6 1
      court B; color red; priority 1; margin 1; line 0 0 10 0; line 0 3 10 3; circle 5 1 0.025; circle 5 2 0.025

- **Should a court's small picture show a line that won't be painted?** Fix the example's volleyball
  `at 3 3` and its badminton `at 5.3 3.025`. The summary warns that badminton's south line is unpainted
  for all its 13.4 m, and the large picture leaves it out. The small one draws it in badminton's color,
  though it draws shared lines as they're painted.
- **Should two circles that are close all the way around be a near-parallel?** They aren't if the lower
  is no longer than four times the spacing, so a stricter spacing can list less. Radii of 0.6 and 0.45
  about one center are listed with `spacing 0.3`. With `spacing 1`, the summary says `No two courts run
  side by side within 1 m`.
- **Should `red` and `#ff0000` be two colors?** They're counted apart, and one breaks for the other.
  README.md doesn't give the named colors' codes, and red's is #d62728.

### What I tried

- 84 random halls with two to five real sports, against a build of 45a5127, from before there was `at`.
  The output and files were the same. Then I fixed all the sports but one where the plan had them, in 292
  ways. The search never lost over 5 cm of sharing without gaining something for it.
- 600 pairs of courts with slants and circles, each against 150 random pairs of `at` lines, none of
  which beat the search on every count. Free copies over unevenly fixed ones in 30 halls, and equal
  courts with up to twelve copies and several spacings.
- The time for dashed courts with copies, and for one sport added to 25 fixed courts, which took 4 seconds.
- 100 runs killed during the save, and a limit on file size. Neither left files of two plans. An output
  folder that has a pipe, a folder or a looping link under an output's name, or a name that isn't UTF-8.
  One core gives the same files as four.
- Other line endings and encodings, invisible characters in names, huge and oddly written numbers, and
  arcs at the limits of their angles. A lone carriage return doesn't end a comment, so a mark after one
  is silently left out.
- Two plans and a taping diagram, as Chromium draws them.
