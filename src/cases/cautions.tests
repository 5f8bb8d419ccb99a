// The near-parallels and warnings at the end of the summary.
import server/scenarios { CommandResult, run_command }
import ../main { with_hall }

test "says when lines can't be kept apart" with scenarios {
  description = """
    hall 12 2.05
    court Wide
      color blue
      priority 2
      margin 1
      line 0 0 10 0
      line 0 0.05 10 0.05
    court Narrow
      color red
      priority 1
      margin 1.02
      line 0 0 8 0
      line 0 0.01 1 0.01
    """
  with_hall(description, () => {
    stdout = run_command("hall --rounds 1").stdout
    expect stdout.contains("  Narrow and Wide, for 8.000 m around (6.000, 1.020)\n")
    expect stdout.contains(
      "Warning: a higher line leaves Narrow unpainted for 8.000 m around (6.000, 1.020)\n"
    )
  })
}

test "each court that uses a lost line is warned, but only one counts it as Broken" with scenarios {
  description = """
    hall 12 8
    court A
      color blue
      priority 3
      margin 1
      at 1 4
      line 0 0 5 0
    court B
      color red
      priority 2
      margin 1
      at 3 4.03
      line 0 0 6 0
    court C
      color green
      priority 1
      margin 1
      at 4 4.03
      line 0 0 1 0
    """
  stdout = """
    The hall is 12 m from west to east and 8 m from south to north. Lengths are in meters.

    Court  Color  Turned   West  South  Painted  Shared  Broken
    A      blue       0°  1.000  4.000    5.000   0.000   0.000
    B      red        0°  3.000  4.030    2.960   0.000   3.040
    C      green      0°  4.000  4.030    0.000   1.000   0.000

    Color  To paint
    blue      5.000
    red       2.960
    Total     7.960

    These still run side by side within 0.3 m:
      B and A, for 3.000 m around (4.500, 4.030)
    Warning: a higher line leaves B unpainted for 3.040 m around (4.520, 4.030)
    Warning: a higher line leaves C unpainted for 1.000 m around (4.500, 4.030)

    """
  with_hall(description, () => { expect run_command("hall") == CommandResult { stdout } })
}

test "a crossing under 30 degrees is a near-parallel" with scenarios {
  description = """
    hall 12 8
    court A
      color black
      priority 2
      margin 1
      at 1 4
      line 0 0 10 0
    court B
      color red
      priority 1
      margin 1
      at 3.6 3.3
      line 0 0 4.8 1.4
    """
  stdout = """
    The hall is 12 m from west to east and 8 m from south to north. Lengths are in meters.

    Court  Color  Turned   West  South  Painted  Shared  Broken
    A      black      0°  1.000  4.000   10.000   0.000   0.000
    B      red        0°  3.600  3.300    4.642   0.000   0.357

    Color  To paint
    black    10.000
    red       4.642
    Total    14.642

    These still run side by side within 0.3 m:
      B and A, for 2.143 m around (6.000, 4.000)

    """
  with_hall(description, () => { expect run_command("hall") == CommandResult { stdout } })
}

test "a circle is only a near-parallel if it's over four times the spacing long" with scenarios {
  description = """
    hall 12 8
    court A
      color black
      priority 2
      margin 1
      at 3.9 3.9
      circle 0 0 0.1
      circle 4 0 0.1
    court B
      color red
      priority 1
      margin 1
      at 3.81 3.8
      circle 0 0 0.19
      circle 4 0 0.2
    """
  stdout = """
    The hall is 12 m from west to east and 8 m from south to north. Lengths are in meters.

    Court  Color  Turned   West  South  Painted  Shared  Broken
    A      black      0°  3.900  3.900    1.256   0.000   0.000
    B      red        0°  3.810  3.800    2.451   0.000   0.000

    Color  To paint
    black     1.256
    red       2.451
    Total     3.707

    These still run side by side within 0.3 m:
      B and A, for 1.257 m around (7.800, 4.000)

    """
  with_hall(description, () => { expect run_command("hall") == CommandResult { stdout } })
}
