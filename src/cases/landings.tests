// A free court goes wholly onto another's lines, where that's best.
import server/scenarios { CommandResult, run_command }
import ../main { with_hall }

test "a higher court turns and shifts onto a fixed one" with scenarios {
  description = """
    hall 20 12
    court Old
      color blue
      priority 1
      margin 1
      at 9.5 5.5
      rectangle 0 0 8 5
      line 2 0 2 5
      line 0 2 2 2
    court New
      color red
      priority 2
      margin 1
      rectangle 0 0 8 5
      line 6 0 6 5
    """
  stdout = """
    The hall is 20 m from west to east and 12 m from south to north. Lengths are in meters.

    Court  Color  Turned   West  South  Painted  Shared  Broken
    Old    blue       0°  9.500  5.500    1.900  31.000   0.100
    New    red      180°  9.500  5.500   31.000   0.000   0.000

    Color  To paint
    red      31.000
    blue      1.900
    Total    32.900

    No two courts run side by side within 0.3 m.

    """
  with_hall(description, () => { expect run_command("hall") == CommandResult { stdout } })
}

test "a short line that two courts already share doesn't draw a third from a long one"
    with scenarios {
  description = """
    hall 14 11
    court A
      color red
      priority 3
      margin 1
      line 0 0 12 9
      line 0 9 12 0
      line 3 4.5 9 4.5
      line 6 0 6 9
    court B
      color blue
      priority 2
      margin 1
      line 0 0 12 9
      line 0 9 12 0
      line 3 4.5 9 4.5
    court C
      color green
      priority 1
      margin 1
      line 0 0 9 0
    """
  stdout = """
    The hall is 14 m from west to east and 11 m from south to north. Lengths are in meters.

    Court  Color  Turned   West  South  Painted  Shared  Broken
    A      red        0°  1.000  1.000   45.000   0.000   0.000
    B      blue       0°  1.000  1.000    0.000  36.000   0.000
    C      green     90°  7.000  1.000    0.000   9.000   0.000

    Color  To paint
    red      45.000
    Total    45.000

    No two courts run side by side within 0.3 m.

    """
  with_hall(description, () => { expect run_command("hall") == CommandResult { stdout } })
}

test "a court lands on a fixed one that has a near-parallel of its own" with scenarios {
  description = """
    hall 30 20
    court A
      color black
      priority 3
      margin 1
      at 6 5
      rectangle 0 0 18 9
      line 9 0 9 9
    court B
      color red
      priority 2
      margin 1
      at 5.9 4.9
      rectangle 0 0 20 12
    court C
      color green
      priority 1
      margin 1
      rectangle 0 0 18 9
    """
  stdout = """
    The hall is 30 m from west to east and 20 m from south to north. Lengths are in meters.

    Court  Color  Turned   West  South  Painted  Shared  Broken
    A      black      0°  6.000  5.000   63.000   0.000   0.000
    B      red        0°  5.900  4.900   64.000   0.000   0.000
    C      green      0°  6.000  5.000    0.000  54.000   0.000

    Color  To paint
    black    63.000
    red      64.000
    Total   127.000

    These still run side by side within 0.3 m:
      B and A, for 18.000 m around (15.000, 4.900)
      B and A, for 9.000 m around (5.900, 9.500)

    """
  with_hall(description, () => { expect run_command("hall") == CommandResult { stdout } })
}

test "a court lands on the one copy of an equal court that its margin allows" with scenarios {
  description = """
    hall 34 22
    court A
      color black
      priority 2
      margin 1
      count 9
      rectangle 0 0 10 6
      rectangle 0.2 0.2 9.8 5.8
    court B
      color red
      priority 1
      margin 2
      rectangle 0 0 10 6
      rectangle 0.2 0.2 9.8 5.8
    """
  stdout = """
    The hall is 34 m from west to east and 22 m from south to north. Lengths are in meters.

    Court  Color  Turned    West   South  Painted  Shared  Broken
    A 1    black      0°   1.000   1.000   62.400   0.000   0.000
    A 2    black      0°  12.000   1.000   62.400   0.000   0.000
    A 3    black      0°  23.000   1.000   62.400   0.000   0.000
    A 4    black      0°   1.000   8.000   62.400   0.000   0.000
    A 5    black      0°  12.000   8.000   62.400   0.000   0.000
    A 6    black      0°  23.000   8.000   62.400   0.000   0.000
    A 7    black      0°   1.000  15.000   62.400   0.000   0.000
    A 8    black      0°  12.000  15.000   62.400   0.000   0.000
    A 9    black      0°  23.000  15.000   62.400   0.000   0.000
    B      red        0°  12.000   8.000    0.000  62.400   0.000

    Color  To paint
    black   561.600
    Total   561.600

    No two courts run side by side within 0.3 m.

    """
  with_hall(description, () => { expect run_command("hall") == CommandResult { stdout } })
}

test "a line that could land anywhere along another goes in its middle" with scenarios {
  description = """
    hall 30 20
    court Lane
      color black
      priority 1
      margin 1
      at 2 3
      line 0 0 10 0
    court Start
      color red
      priority 2
      margin 1
      line 0 0 0 3
    """
  stdout = """
    The hall is 30 m from west to east and 20 m from south to north. Lengths are in meters.

    Court  Color  Turned   West  South  Painted  Shared  Broken
    Lane   black      0°  2.000  3.000    7.000   3.000   0.000
    Start  red       90°  5.500  3.000    3.000   0.000   0.000

    Color  To paint
    red       3.000
    black     7.000
    Total    10.000

    No two courts run side by side within 0.3 m.

    """
  with_hall(description, () => { expect run_command("hall") == CommandResult { stdout } })
}
