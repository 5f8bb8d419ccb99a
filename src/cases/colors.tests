// Lines of one color don't break each other, and the search knows that.
import server/scenarios { CommandResult, run_command }
import ../main { with_hall }

test "a circle may graze a line of its own color, so that its court shares a side" with scenarios {
  description = """
    hall 12 8
    line-width 0.04
    court A
      color red
      priority 2
      margin 1
      at 1 1
      line 0 0 10 0
      line 0 6 10 6
      line 0 0 0 6
    court B
      color red
      priority 1
      margin 1
      rectangle 0 0 1 6
      circle 0.5 3 0.5
    """
  stdout = """
    The hall is 12 m from west to east and 8 m from south to north. Lengths are in meters.

    Court  Color  Turned   West  South  Painted  Shared  Broken
    A      red        0°  1.000  1.000   26.000   0.000   0.000
    B      red        0°  1.000  1.000    9.142   8.000   0.000

    Color  To paint
    red      35.142
    Total    35.142

    No two courts run side by side within 0.3 m.

    """
  with_hall(description, () => { expect run_command("hall") == CommandResult { stdout } })
}

test "a spot may lie on a line of its own color, so that its court shares more" with scenarios {
  description = """
    hall 12 9
    court A
      color red
      priority 2
      margin 1
      at 1 1
      line 0 0 10 0
      line 0 3 10 3
      line 4 1 6 1
      line 0 6 8 6
    court B
      color red
      priority 1
      margin 1
      line 0 0 10 0
      line 0 3 10 3
      circle 5 1 0.025
      circle 5 2 0.025
    """
  stdout = """
    The hall is 12 m from west to east and 9 m from south to north. Lengths are in meters.

    Court  Color  Turned   West  South  Painted  Shared  Broken
    A      red        0°  1.000  1.000   30.000   0.000   0.000
    B      red        0°  1.000  1.000    0.314  20.000   0.000

    Color  To paint
    red      30.314
    Total    30.314

    No two courts run side by side within 0.3 m.

    """
  with_hall(description, () => { expect run_command("hall") == CommandResult { stdout } })
}

test "a spot is kept off a line of another color, though its court shares less" with scenarios {
  description = """
    hall 12 9
    court A
      color black
      priority 2
      margin 1
      at 1 1
      line 0 0 10 0
      line 0 3 10 3
      line 4 1 6 1
      line 0 6 8 6
    court B
      color red
      priority 1
      margin 1
      line 0 0 10 0
      line 0 3 10 3
      circle 5 1 0.025
      circle 5 2 0.025
    """
  stdout = """
    The hall is 12 m from west to east and 9 m from south to north. Lengths are in meters.

    Court  Color  Turned   West  South  Painted  Shared  Broken
    A      black      0°  1.000  1.000   30.000   0.000   0.000
    B      red        0°  1.000  4.000    2.314  18.000   0.000

    Color  To paint
    black    30.000
    red       2.314
    Total    32.314

    No two courts run side by side within 0.3 m.

    """
  with_hall(description, () => { expect run_command("hall") == CommandResult { stdout } })
}

test "a named color is the same as its own code, and differs from any other" with scenarios {
  description = """
    hall 12 8
    court A
      color red
      priority 3
      margin 1
      at 1 4
      line 0 0 10 0
    court B
      color #D62728
      priority 2
      margin 1
      at 3 1
      line 0 0 0 6
    court C
      color #FF0000
      priority 1
      margin 1
      at 8 1
      line 0 0 0 6
    """
  stdout = """
    The hall is 12 m from west to east and 8 m from south to north. Lengths are in meters.

    Court  Color    Turned   West  South  Painted  Shared  Broken
    A      red          0°  1.000  4.000   10.000   0.000   0.000
    B      red          0°  3.000  1.000    6.000   0.000   0.000
    C      #ff0000      0°  8.000  1.000    5.900   0.000   0.100

    Color    To paint
    red        16.000
    #ff0000     5.900
    Total      21.900

    No two courts run side by side within 0.3 m.

    """
  with_hall(description, () => {
    expect run_command("hall --out plan") == CommandResult { stdout }
  })
}
