// Where a court's copies stand, and which are refused.
import server/scenarios { CommandResult, read_file, run_command }
import ../main { saved_files, with_hall }

const four_badminton = """
  court Badminton
    color white
    priority 1
    margin 1.5
    count 4
    rectangle 0 0 13.4 6.1
    line 0 0.46 13.4 0.46
    line 0 5.64 13.4 5.64
    line 0.76 0 0.76 6.1
    line 12.64 0 12.64 6.1
    line 4.72 0 4.72 6.1
    line 8.68 0 8.68 6.1
    line 0 3.05 4.72 3.05
    line 8.68 3.05 13.4 3.05

  """

test "copies that only just fit are laid with no rounds, and each has its name" with scenarios {
  stdout = """
    The hall is 31.9 m from west to east and 16.4 m from south to north. Lengths are in meters.

    Court        Color  Turned    West  South  Painted  Shared  Broken
    Badminton 1  white     90°   1.500  1.500   99.640   0.000   0.000
    Badminton 2  white     90°   9.100  1.500   99.640   0.000   0.000
    Badminton 3  white     90°  16.700  1.500   99.640   0.000   0.000
    Badminton 4  white     90°  24.300  1.500   99.640   0.000   0.000

    Color  To paint
    white   398.560
    Total   398.560

    No two courts run side by side within 0.3 m.

    """
  with_hall("hall 31.9 16.4\n{four_badminton}", () => {
    expect run_command("hall --rounds 0 --out plan") == CommandResult { stdout }
    expect read_file("plan/taping-white.txt") is some(sheet)
      and sheet.contains(". Badminton 3: straight, 16.700 from the west wall")
  })
}

test "copies that touch share their sides, in order of number" with scenarios {
  description = """
    hall 10 8
    court Square
      color red
      priority 1
      margin 1
      count 4
      between 0
      rectangle 0 0 4 3
    """
  stdout = """
    The hall is 10 m from west to east and 8 m from south to north. Lengths are in meters.

    Court     Color  Turned   West  South  Painted  Shared  Broken
    Square 1  red        0°  1.000  1.000   14.000   0.000   0.000
    Square 2  red        0°  5.000  1.000   11.000   3.000   0.000
    Square 3  red        0°  1.000  4.000   10.000   4.000   0.000
    Square 4  red        0°  5.000  4.000    7.000   7.000   0.000

    Color  To paint
    red      42.000
    Total    42.000

    No two courts run side by side within 0.3 m.

    """
  with_hall(description, () => { expect run_command("hall") == CommandResult { stdout } })
}

test "two copies can be near-parallel to each other" with scenarios {
  description = """
    hall 12 8
    court A
      color red
      priority 2
      margin 1
      between 0.2
      rectangle 0 0 4.9 6
      count 2
    court B
      color blue
      priority 1
      margin 1
      rectangle 0 0 10 6
      line 0 3 10 3
    """
  stdout = """
    The hall is 12 m from west to east and 8 m from south to north. Lengths are in meters.

    Court  Color  Turned   West  South  Painted  Shared  Broken
    A 1    red        0°  1.000  1.000   21.800   0.000   0.000
    A 2    red        0°  6.100  1.000   21.800   0.000   0.000
    B      blue       0°  1.000  1.000    9.900  31.600   0.500

    Color  To paint
    red      43.600
    blue      9.900
    Total    53.500

    These still run side by side within 0.3 m:
      A 2 and A 1, for 6.000 m around (6.100, 4.000)

    """
  with_hall(description, () => { expect run_command("hall") == CommandResult { stdout } })
}

test "round copies keep their outlines apart, and each breaks a lower line" with scenarios {
  description = """
    hall 18 6
    court Ring
      color red
      priority 1
      margin 1
      count 3
      between 2
      circle 0 0 2
    court Lane
      color blue
      priority 1
      margin 3
      count 1
      between 5
      line 0 0 12 0
    """
  stdout = """
    The hall is 18 m from west to east and 6 m from south to north. Lengths are in meters.

    Court   Color  Turned    West  South  Painted  Shared  Broken
    Ring 1  red        0°   1.000  1.000   12.566   0.000   0.000
    Ring 2  red        0°   7.000  1.000   12.566   0.000   0.000
    Ring 3  red        0°  13.000  1.000   12.566   0.000   0.000
    Lane    blue       0°   3.000  3.000   11.600   0.000   0.400

    Color  To paint
    red      37.698
    blue     11.600
    Total    49.298

    No two courts run side by side within 0.3 m.

    """
  with_hall(description, () => { expect run_command("hall") == CommandResult { stdout } })
}

test "copies stand at unequal gaps to share another court's lines" with scenarios {
  description = """
    hall 26 8
    court Main
      color black
      priority 2
      margin 1
      rectangle 0 0 24 6
      line 4 0 4 6
      line 6 0 6 6
      line 10 0 10 6
      line 14 0 14 6
      line 18 0 18 6
      line 20 0 20 6
      line 0 3 24 3
    court Mini
      color blue
      priority 1
      margin 1
      count 4
      rectangle 0 0 4 6
      line 2 0 2 6
    """
  stdout = """
    The hall is 26 m from west to east and 8 m from south to north. Lengths are in meters.

    Court   Color  Turned    West  South  Painted  Shared  Broken
    Main    black      0°   1.000  1.000  120.000   0.000   0.000
    Mini 1  blue       0°   1.000  1.000    5.800  20.000   0.200
    Mini 2  blue       0°   7.000  1.000    5.800  20.000   0.200
    Mini 3  blue       0°  15.000  1.000    5.800  20.000   0.200
    Mini 4  blue       0°  21.000  1.000    5.800  20.000   0.200

    Color  To paint
    black   120.000
    blue     23.200
    Total   143.200

    No two courts run side by side within 0.3 m.

    """
  with_hall(description, () => { expect run_command("hall") == CommandResult { stdout } })
}

test "the first court whose copies don't all fit is refused, and nothing is saved" with scenarios {
  three = "court A\ncolor red\npriority 1\nmargin 1\ncount 3\nrectangle 0 0 3 2\n"
  (description, message) = each(
    ("hall 31.899 16.4\n{four_badminton}", "only 3 of 4 Badminton courts fit the hall"),
    ("hall 7 8\n{three}", "only 2 of 3 A courts fit the hall"),
    ("hall 7 8\n{three}{four_badminton}", "only 2 of 3 A courts fit the hall"),
    (
      "hall 7 8\n{four_badminton}{three}",
      "Badminton needs 16.4 by 9.1 m with its margin, but the hall is 7 by 8 m",
    ),
  )
  with_hall(description, () => {
    expect run_command("hall --out plan")
      == CommandResult { exit_code: 1, stderr: "gymfloor: {message}\n" }
    expect saved_files().is_empty()
  })
}

test "a court that has the name of another's copy is refused" with scenarios {
  mini = "court Mini\ncolor red\npriority 1\nmargin 1\ncount 2\nrectangle 0 0 4 3"
  other = "court Mini 2\ncolor blue\npriority 1\nmargin 1\nrectangle 0 0 5 3"
  with_hall("hall 30 20\n{mini}\n{other}", () => {
    expect run_command("hall") == CommandResult {
      exit_code: 1,
      stderr: "gymfloor: hall:8: Mini 2 is also the name of a copy of Mini\n",
    }
  })
}
