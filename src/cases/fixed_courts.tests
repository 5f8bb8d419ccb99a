// Courts that have an `at`: where they go, how the others are laid around them, and which are
// refused.
import server/scenarios { CommandResult, run_command }
import ../main { saved_files, with_hall }

test "a fixed court goes where it's put, and not in the middle" with scenarios {
  description = """
    hall 20 12
    court Main
      color black
      priority 1
      margin 1
      at 2.125 1.5
      rectangle -4 -2.5 4 2.5
    """
  stdout = """
    The hall is 20 m from west to east and 12 m from south to north. Lengths are in meters.

    Court  Color  Turned   West  South  Painted  Shared  Broken
    Main   black      0°  2.125  1.500   26.000   0.000   0.000

    Color  To paint
    black    26.000
    Total    26.000

    No two courts run side by side within 0.3 m.

    """
  with_hall(description, () => {
    expect run_command("hall --out plan") == CommandResult { stdout }
  })
}

test "fixed courts keep their turns, even where another would look the same" with scenarios {
  description = """
    hall 12 12
    court Goal
      color red
      priority 2
      margin 1
      line -3 0 3 0
      arc 0 0 3 0 180
      at 5 3 270
    court Lane
      color blue
      priority 1
      margin 1
      line 0 0 0 8
      at 5 2 180
    """
  stdout = """
    The hall is 12 m from west to east and 12 m from south to north. Lengths are in meters.

    Court  Color  Turned   West  South  Painted  Shared  Broken
    Goal   red      270°  5.000  3.000   15.425   0.000   0.000
    Lane   blue     180°  5.000  2.000    1.900   6.000   0.100

    Color  To paint
    red      15.425
    blue      1.900
    Total    17.325

    No two courts run side by side within 0.3 m.

    """
  with_hall(description, () => {
    expect run_command("hall --rounds 0") == CommandResult { stdout }
  })
}

test "fixed courts stay where they are, even if they run side by side" with scenarios {
  description = """
    hall 20 12
    court A
      color red
      priority 2
      margin 1
      at 2 2
      rectangle 0 0 4 6
    court B
      color blue
      priority 1
      margin 1
      at 6.2 2 0
      rectangle 0 0 4 6
    """
  stdout = """
    The hall is 20 m from west to east and 12 m from south to north. Lengths are in meters.

    Court  Color  Turned   West  South  Painted  Shared  Broken
    A      red        0°  2.000  2.000   20.000   0.000   0.000
    B      blue       0°  6.200  2.000   20.000   0.000   0.000

    Color  To paint
    red      20.000
    blue     20.000
    Total    40.000

    These still run side by side within 0.3 m:
      B and A, for 6.000 m around (6.200, 5.000)

    """
  with_hall(description, () => { expect run_command("hall") == CommandResult { stdout } })
}

test "fixed copies are numbered from the southwest, in whatever order they're given"
    with scenarios {
  description = """
    hall 20 14
    court Mini
      color green
      priority 1
      margin 1
      at 9 8 90
      at 2 2 90
      count 3
      rectangle 0 0 4 3
      at 9 2 90
    """
  stdout = """
    The hall is 20 m from west to east and 14 m from south to north. Lengths are in meters.

    Court   Color  Turned   West  South  Painted  Shared  Broken
    Mini 1  green     90°  2.000  2.000   14.000   0.000   0.000
    Mini 2  green     90°  9.000  2.000   14.000   0.000   0.000
    Mini 3  green     90°  9.000  8.000   14.000   0.000   0.000

    Color  To paint
    green    42.000
    Total    42.000

    No two courts run side by side within 0.3 m.

    """
  with_hall(description, () => {
    expect run_command("hall --out plan") == CommandResult { stdout }
  })
}

test "copies are laid on a fixed court's lines" with scenarios {
  description = """
    hall 24 14
    court Main
      color black
      priority 2
      margin 1
      at 2 3
      rectangle 0 0 12 6
      line 4 0 4 6
      line 8 0 8 6
    court Mini
      color blue
      priority 1
      margin 1
      count 2
      rectangle 0 0 4 6
    """
  stdout = """
    The hall is 24 m from west to east and 14 m from south to north. Lengths are in meters.

    Court   Color  Turned    West  South  Painted  Shared  Broken
    Main    black      0°   2.000  3.000   48.000   0.000   0.000
    Mini 1  blue       0°   2.000  3.000    0.000  20.000   0.000
    Mini 2  blue       0°  10.000  3.000    0.000  20.000   0.000

    Color  To paint
    black    48.000
    Total    48.000

    No two courts run side by side within 0.3 m.

    """
  with_hall(description, () => { expect run_command("hall") == CommandResult { stdout } })
}

test "a court that can share nothing is centered on all the fixed ones together" with scenarios {
  description = """
    hall 30 20
    court Box
      color green
      priority 1
      margin 1
      rectangle 0 0 2 1
    court A
      color black
      priority 3
      margin 1
      at 2 3
      circle 0 0 1
    court B
      color red
      priority 2
      margin 1
      at 12 9
      circle 0 0 1
    """
  stdout = """
    The hall is 30 m from west to east and 20 m from south to north. Lengths are in meters.

    Court  Color  Turned    West  South  Painted  Shared  Broken
    Box    green      0°   7.000  6.500    6.000   0.000   0.000
    A      black      0°   2.000  3.000    6.283   0.000   0.000
    B      red        0°  12.000  9.000    6.283   0.000   0.000

    Color  To paint
    black     6.283
    red       6.283
    green     6.000
    Total    18.566

    No two courts run side by side within 0.3 m.

    """
  with_hall(description, () => { expect run_command("hall") == CommandResult { stdout } })
}

test "a wrong turn is reported at its line, and too few 'at' lines at their court's"
    with scenarios {
  (lines, message) = each(
    ("at 5 3 45", "6: expected a turn of 0, 90, 180 or 270, but found '45'"),
    (
      "count 2\nat 2 2",
      "2: Mini has 2 copies and 1 'at' line, but needs one for each copy, or none",
    ),
  )
  court = "court Mini\ncolor green\npriority 1\nmargin 1\n{lines}\nrectangle 0 0 4 3"
  with_hall("hall 20 12\n{court}", () => {
    expect run_command("hall")
      == CommandResult { exit_code: 1, stderr: "gymfloor: hall:{message}\n" }
  })
}

test "a court that can't be where it's fixed is refused, and nothing is saved" with scenarios {
  apart = "have to stand in rows and columns, at least 1 m apart"
  (lines, message) = each(
    ("at 0.999 2", "Mini doesn't fit at 0.999 2, since its lines have to be 1 m inside the walls"),
    ("at 2 8 90", "Mini doesn't fit at 2 8 90, since its lines have to be 1 m inside the walls"),
    ("at 1 1\nline 0 0 19 0", "Mini needs 21 by 5 m with its margin, but the hall is 20 by 12 m"),
    (
      "count 2\nat 2 2\nat 9 2 180",
      "the Mini courts at 2 2 and at 9 2 180 have to have the same turn",
    ),
    ("count 2\nat 2 2\nat 6.5 2", "the Mini courts at 2 2 and at 6.5 2 {apart}"),
    ("count 2\nat 9 3\nat 2 2", "the Mini courts at 9 3 and at 2 2 {apart}"),
  )
  free = "court Free\ncolor red\npriority 2\nmargin 0\ncircle 0 0 1"
  court = "court Mini\ncolor green\npriority 1\nmargin 1\n{lines}\nrectangle 0 0 4 3"
  with_hall("hall 20 12\n{free}\n{court}", () => {
    expect run_command("hall --out plan")
      == CommandResult { exit_code: 1, stderr: "gymfloor: {message}\n" }
    expect saved_files().is_empty()
  })
}

test "a fixed court with no margin still needs room for its paint" with scenarios {
  court = "court Mini\ncolor green\npriority 1\nmargin 0\nat 0.024 2\nrectangle 0 0 4 3"
  message = "Mini doesn't fit at 0.024 2, since its lines have to be 0.025 m inside the walls"
  with_hall("hall 20 12\n{court}", () => {
    expect run_command("hall") == CommandResult { exit_code: 1, stderr: "gymfloor: {message}\n" }
  })
}
