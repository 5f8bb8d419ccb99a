// These tests run the real main on a simulated machine. Those here are about what it prints and its
// exit codes. Those in cases/ use the same helpers, and have a file for each group of rules.
import server/scenarios { CommandResult, read_file, run_command, start_command }

// The hall is too tight for anything but one layout, in which the courts share two sides.
pub const two_courts = """
  hall 12 8
  court Long
    color blue
    priority 2
    margin 1
    rectangle 0 0 10 6
    circle 5 3 1
  court Square
    color red
    priority 1
    margin 1
    line 0 0 0 10
    line 6 0 6 10
    line 0 1 6 1
    line 0 9 6 9
    arc 3 5 1 0 180
  """

pub fn with_files(files: [(Str, [u8])], scene: fn()) {
  scenarios.run(main, autostart: false, files: files, scene)
}

pub fn with_hall(description: Str, scene: fn()) { with_files([("hall", description)], scene) }

// The files in plan/, apart from the hidden ones that an unfinished save leaves.
pub fn saved_files() -> Map<Text, List<u8>> {
  scenarios.main_host().edit_disk(disk => {
    disk.files.filter((path, _) => path.starts_with("plan/") and not path.starts_with("plan/."))
  })
}

test "prints where the courts went and the length to paint" with scenarios {
  stdout = """
    The hall is 12 m from west to east and 8 m from south to north. Lengths are in meters.

    Court   Color  Turned   West  South  Painted  Shared  Broken
    Long    blue       0°  1.000  1.000   38.283   0.000   0.000
    Square  red       90°  1.000  1.000   11.800  23.142   0.200

    Color  To paint
    blue     38.283
    red      11.800
    Total    50.083

    No two courts run side by side within 0.3 m.

    """
  with_hall(two_courts, () => {
    expect run_command("hall --rounds 1") == CommandResult { stdout }
  })
}

test "a short line that two courts already share doesn't draw a third from a long one"
    with scenarios {
  description = """
    hall 14 11
    court A
      color red
      priority 3
      margin 1
      line 0 0 12 9
      line 0 9 12 0
      line 3 4.5 9 4.5
      line 6 0 6 9
    court B
      color blue
      priority 2
      margin 1
      line 0 0 12 9
      line 0 9 12 0
      line 3 4.5 9 4.5
    court C
      color green
      priority 1
      margin 1
      line 0 0 9 0
    """
  stdout = """
    The hall is 14 m from west to east and 11 m from south to north. Lengths are in meters.

    Court  Color  Turned   West  South  Painted  Shared  Broken
    A      red        0°  1.000  1.000   45.000   0.000   0.000
    B      blue       0°  1.000  1.000    0.000  36.000   0.000
    C      green     90°  7.000  1.000    0.000   9.000   0.000

    Color  To paint
    red      45.000
    Total    45.000

    No two courts run side by side within 0.3 m.

    """
  with_hall(description, () => { expect run_command("hall") == CommandResult { stdout } })
}

test "says when lines can't be kept apart" with scenarios {
  description = """
    hall 12 2.05
    court Wide
      color blue
      priority 2
      margin 1
      line 0 0 10 0
      line 0 0.05 10 0.05
    court Narrow
      color red
      priority 1
      margin 1.02
      line 0 0 8 0
      line 0 0.01 1 0.01
    """
  with_hall(description, () => {
    stdout = run_command("hall --rounds 1").stdout
    expect stdout.contains("  Narrow and Wide, for 8.000 m around (6.000, 1.020)\n")
    expect stdout.contains(
      "Warning: a higher line leaves Narrow unpainted for 8.000 m around (6.000, 1.020)\n"
    )
  })
}

test "a court that doesn't fit is refused" with scenarios {
  with_hall(two_courts.replace("hall 12 8", "hall 12 7.999"), () => {
    expect run_command("hall") == CommandResult {
      exit_code: 1,
      stderr: "gymfloor: Long needs 12 by 8 m with its margin, but the hall is 12 by 7.999 m\n",
    }
  })
}

test "a mistake is reported with its line, and a missing file with its name" with scenarios {
  with_hall("hall 12 8\ncourt", () => {
    expect run_command("hall")
      == CommandResult { exit_code: 1, stderr: "gymfloor: hall:2: expected 'court NAME'\n" }
    expect run_command("x")
      == CommandResult { exit_code: 2, stderr: "gymfloor: \"x\": no such file or folder\n" }
    expect run_command("--help").stdout.contains("usage")
  })
}

test "a reader that goes away ends the tool with 141" with scenarios {
  with_hall(two_courts, () => {
    process = start_command("hall --rounds 1")
    process.close_output()
    expect process.wait_for_exit(1m) == 141
  })
}

test "a higher court turns and shifts onto a fixed one" with scenarios {
  description = """
    hall 20 12
    court Old
      color blue
      priority 1
      margin 1
      at 9.5 5.5
      rectangle 0 0 8 5
      line 2 0 2 5
      line 0 2 2 2
    court New
      color red
      priority 2
      margin 1
      rectangle 0 0 8 5
      line 6 0 6 5
    """
  stdout = """
    The hall is 20 m from west to east and 12 m from south to north. Lengths are in meters.

    Court  Color  Turned   West  South  Painted  Shared  Broken
    Old    blue       0°  9.500  5.500    1.900  31.000   0.100
    New    red      180°  9.500  5.500   31.000   0.000   0.000

    Color  To paint
    red      31.000
    blue      1.900
    Total    32.900

    No two courts run side by side within 0.3 m.

    """
  with_hall(description, () => { expect run_command("hall") == CommandResult { stdout } })
}

test "a circle may graze a line of its own color, so that its court shares a side" with scenarios {
  description = """
    hall 12 8
    line-width 0.04
    court A
      color red
      priority 2
      margin 1
      at 1 1
      line 0 0 10 0
      line 0 6 10 6
      line 0 0 0 6
    court B
      color red
      priority 1
      margin 1
      rectangle 0 0 1 6
      circle 0.5 3 0.5
    """
  stdout = """
    The hall is 12 m from west to east and 8 m from south to north. Lengths are in meters.

    Court  Color  Turned   West  South  Painted  Shared  Broken
    A      red        0°  1.000  1.000   26.000   0.000   0.000
    B      red        0°  1.000  1.000    9.142   8.000   0.000

    Color  To paint
    red      35.142
    Total    35.142

    No two courts run side by side within 0.3 m.

    """
  with_hall(description, () => { expect run_command("hall") == CommandResult { stdout } })
}

test "a spot may lie on a line of its own color, so that its court shares more" with scenarios {
  description = """
    hall 12 9
    court A
      color red
      priority 2
      margin 1
      at 1 1
      line 0 0 10 0
      line 0 3 10 3
      line 4 1 6 1
      line 0 6 8 6
    court B
      color red
      priority 1
      margin 1
      line 0 0 10 0
      line 0 3 10 3
      circle 5 1 0.025
      circle 5 2 0.025
    """
  stdout = """
    The hall is 12 m from west to east and 9 m from south to north. Lengths are in meters.

    Court  Color  Turned   West  South  Painted  Shared  Broken
    A      red        0°  1.000  1.000   30.000   0.000   0.000
    B      red        0°  1.000  1.000    0.314  20.000   0.000

    Color  To paint
    red      30.314
    Total    30.314

    No two courts run side by side within 0.3 m.

    """
  with_hall(description, () => { expect run_command("hall") == CommandResult { stdout } })
}

test "a spot is kept off a line of another color, though its court shares less" with scenarios {
  description = """
    hall 12 9
    court A
      color black
      priority 2
      margin 1
      at 1 1
      line 0 0 10 0
      line 0 3 10 3
      line 4 1 6 1
      line 0 6 8 6
    court B
      color red
      priority 1
      margin 1
      line 0 0 10 0
      line 0 3 10 3
      circle 5 1 0.025
      circle 5 2 0.025
    """
  stdout = """
    The hall is 12 m from west to east and 9 m from south to north. Lengths are in meters.

    Court  Color  Turned   West  South  Painted  Shared  Broken
    A      black      0°  1.000  1.000   30.000   0.000   0.000
    B      red        0°  1.000  4.000    2.314  18.000   0.000

    Color  To paint
    black    30.000
    red       2.314
    Total    32.314

    No two courts run side by side within 0.3 m.

    """
  with_hall(description, () => { expect run_command("hall") == CommandResult { stdout } })
}

test "a court lands on a fixed one that has a near-parallel of its own" with scenarios {
  description = """
    hall 30 20
    court A
      color black
      priority 3
      margin 1
      at 6 5
      rectangle 0 0 18 9
      line 9 0 9 9
    court B
      color red
      priority 2
      margin 1
      at 5.9 4.9
      rectangle 0 0 20 12
    court C
      color green
      priority 1
      margin 1
      rectangle 0 0 18 9
    """
  stdout = """
    The hall is 30 m from west to east and 20 m from south to north. Lengths are in meters.

    Court  Color  Turned   West  South  Painted  Shared  Broken
    A      black      0°  6.000  5.000   63.000   0.000   0.000
    B      red        0°  5.900  4.900   64.000   0.000   0.000
    C      green      0°  6.000  5.000    0.000  54.000   0.000

    Color  To paint
    black    63.000
    red      64.000
    Total   127.000

    These still run side by side within 0.3 m:
      B and A, for 18.000 m around (15.000, 4.900)
      B and A, for 9.000 m around (5.900, 9.500)

    """
  with_hall(description, () => { expect run_command("hall") == CommandResult { stdout } })
}

test "a court lands on the one copy of an equal court that its margin allows" with scenarios {
  description = """
    hall 34 22
    court A
      color black
      priority 2
      margin 1
      count 9
      rectangle 0 0 10 6
      rectangle 0.2 0.2 9.8 5.8
    court B
      color red
      priority 1
      margin 2
      rectangle 0 0 10 6
      rectangle 0.2 0.2 9.8 5.8
    """
  stdout = """
    The hall is 34 m from west to east and 22 m from south to north. Lengths are in meters.

    Court  Color  Turned    West   South  Painted  Shared  Broken
    A 1    black      0°   1.000   1.000   62.400   0.000   0.000
    A 2    black      0°  12.000   1.000   62.400   0.000   0.000
    A 3    black      0°  23.000   1.000   62.400   0.000   0.000
    A 4    black      0°   1.000   8.000   62.400   0.000   0.000
    A 5    black      0°  12.000   8.000   62.400   0.000   0.000
    A 6    black      0°  23.000   8.000   62.400   0.000   0.000
    A 7    black      0°   1.000  15.000   62.400   0.000   0.000
    A 8    black      0°  12.000  15.000   62.400   0.000   0.000
    A 9    black      0°  23.000  15.000   62.400   0.000   0.000
    B      red        0°  12.000   8.000    0.000  62.400   0.000

    Color  To paint
    black   561.600
    Total   561.600

    No two courts run side by side within 0.3 m.

    """
  with_hall(description, () => { expect run_command("hall") == CommandResult { stdout } })
}
