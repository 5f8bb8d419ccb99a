# Reviews

## 2027-01-08, at 1222e52

I found three bugs: two in how the search judges a layout, and one in the plan's captions. I found no
wrong measurement or length, no court out of place, no lost file and no panic.

In the descriptions below, `;` stands for a new line.

### Bugs, worst first

**1. The search lays a line where it gets a long break, when it could avoid that for nothing.**

    hall 30 12
    court A; color black; priority 3; margin 1; at 9 1; line 0 0 0 10; line 0.14 0 0.14 10
    court B; color red; priority 2; margin 1; at 9.28 1; line 0 0 0 10; line 0.14 0 0.14 10
    court C; color green; priority 1; margin 1; line 0 0 11 0

- Right: a plan with no warning. NOTES.md says that the search judges the whole floor, counts a warning
  as often as the summary lists it, and centers only to settle a tie. With `at 12 6`, C is unbroken,
  and the sharing and near-parallels are the same.
- Seen: C goes across all four lines, at 3.710 6.000, with `Warning: a higher line leaves C unpainted
  for 0.520 m`. `--rounds 10000` gives the same. If the four lines are one court's, there's no warning.

**2. Between courts of one color, the search gives up sharing when there's nothing to avoid.**

    hall 12 8; line-width 0.04
    court A; color red; priority 2; margin 1; rectangle 0 0 10 6
    court B; color red; priority 1; margin 1; rectangle 0 0 1 6; circle 0.5 3 0.5

- Right: B at one end of A, sharing 8 m, with 41.142 m to paint. With `at 1 1` for B, the summary gives
  that, with no break, near-parallel or warning. So by NOTES.md there's nothing to trade the sharing for.
- Seen: B goes in the middle, sharing 2 m, with 47.142 m to paint. `--rounds 10000` gives the same.
  With `line-width 0.05` the search finds the right plan, though no line is broken at either width.

**3. A long court name is printed over its neighbor's in plan.svg.** In examples/school.hall, rename
`Basketball` to `Basketball (FIBA main competition court)`.

- Right: every small picture has a name that can be read. README.md puts no limit on a name.
- Seen: `court)` and `Netball` are on top of each other, and neither can be read. A name of 46
  characters for the fifth court runs off the page.

### For the owner to decide

README.md or NOTES.md allows each of these, but they could hurt a user.

- **May the search miss that a court could lie wholly on a fixed one?** It can, where the fixed courts
  have a near-parallel of their own, as an old floor may. Here C needs no paint `at 6 5`, and adds no
  near-parallel. The search paints 26.600 m of it, and still 18.400 m with `--rounds 10000`.

      hall 30 20
      court A; color black; priority 3; margin 1; at 6 5; rectangle 0 0 18 9; line 9 0 9 9
      court B; color red; priority 2; margin 1; at 5.9 4.9; rectangle 0 0 20 12
      court C; color green; priority 1; margin 1; rectangle 0 0 18 9

- **May a line break where it crosses a lower one, because a higher one ends nearby?** Here red has a
  gap of 0.1 m, and green runs through it unbroken. With B `at 5.04 1`, red's paint wouldn't touch
  black's, but both red and green break, and the crossing is bare. Neither gets a warning.

      hall 12 8
      court A; color black; priority 3; margin 1; at 1 4; line 0 0 4 0
      court B; color red; priority 2; margin 1; at 5.009 1; line 0 0 0 6
      court C; color green; priority 1; margin 1; at 1 4; line 0 0 10 0

- **Should staggered courts be kept apart?** NOTES.md says to describe them as separate courts, and
  then nothing checks them. Two badminton outlines `at 2 8` and `at 4 3` overlap by 1.1 m, with no warning.
- **Should lines of one color that are a millimeter apart be counted twice?** Two 10 m lines `at 1 4`
  and `at 1 4.001` give 20 m to paint, and a near-parallel. That rule was settled before there was
  `at`, where a slip in one digit now gives it.

Two gaps that the owner has already accepted are as README.md says. A chain of ten 1 m slants, 0.1 m
beside a line, gives `No two courts run side by side`. A dashed line vanishes into a solid one, with no
warning.

### What I tried

- About 3,300 new random halls through test/audit.py, with fixed and turned courts, copies, ties,
  tangents, and lines a millimeter or a width apart. It disagreed on 68. One had a run that was just
  over 2 mm off, one a run of just one width, and 66 differed in the summary's cautions. In those that I
  followed up, the audit's model took a lone arc's opening for a gap between dashes, or a line was
  exactly the spacing away at one point. Allowing for those, the near-parallels' lengths agreed, though
  I didn't recheck the halls with a spacing of 1 mm.
- About 1,900 halls from 4 cm to 1 km long, with lines from 1 mm to 20 m wide, for panics.
- 150 halls with a court that's made from some of a fixed one's marks. In 142 it shared everything.
- `at` on each side of the wall and `between` limits, twice at one place, and with odd numbers. Names
  with markup, other scripts or keywords in them.
- The description in the output folder, through a link and as standard input, and the summary piped
  back in. Links among the output, one plan inside another, six runs at once and a full standard output.
- The school's sports with a dashed handball court, copies and two fixed courts, which took 6 seconds.
  Twelve courts of each of five sports took about 2 minutes, as README.md says.
