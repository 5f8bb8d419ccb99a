import ./description
import ./search

// The courts fill the hall and share their outline, so their other marks lie as they're described.
// This leaves out the summary's first paragraph.
fn summary_of(setting: Str, courts: [Text]) -> Text {
  var hall = "hall 12 8\n{setting}"
  for index, marks in courts {
    (name, color) = [("A", "red"), ("B", "blue"), ("C", "green")][index]
    hall.add("\ncourt {name}\ncolor {color}\npriority {3 - index}\nmargin 1")
    hall.add("\nrectangle 0 0 10 6\n{marks}")
  }

  layout = search.find_layout(description.parse(hall), 1)
  text(layout, Floor.of(layout)).cut_text("\n\n").1 else panic("there are several paragraphs")
}

// Lines from one side of a court to the other, at these distances from its west end.
fn across(distances: Str) -> Text { distances.words().map(x => "line {x} 0 {x} 6").join("\n") }

test "a run between two breaks is left out if it's shorter than the line is wide" {
  courts: List<Text> = [across("2 2.149 4.925 5.075 7.851 8"), "  line 0 3 10 3"]
  expect summary_of("", courts) == """
    Court  Color  Turned   West  South  Painted  Shared  Broken
    A      red        0°  1.000  1.000   68.000   0.000   0.000
    B      blue       0°  1.000  1.000    9.202  32.000   0.798

    Color  To paint
    red      68.000
    blue      9.202
    Total    77.202

    No two courts run side by side within 0.3 m.

    """
}

test "slivers join the breaks beside them into a long one" {
  courts: List<Text> = [across("4.67 4.89 5.11 5.33"), "  line 0 3 10 3"]
  expect summary_of("line-width 0.08", courts) == """
    Court  Color  Turned   West  South  Painted  Shared  Broken
    A      red        0°  1.000  1.000   56.000   0.000   0.000
    B      blue       0°  1.000  1.000    9.020  32.000   0.980

    Color  To paint
    red      56.000
    blue      9.020
    Total    65.020

    No two courts run side by side within 0.3 m.
    Warning: a higher line leaves B unpainted for 0.820 m around (6.000, 4.000)

    """
}

test "a mark that's only slivers is swallowed, but a spot stays" {
  courts: List<Text> = [across("5"), "  line 2 3 2.03 3\n  line 4.92 3 5.08 3\n  line 7.97 3 8 3"]
  expect summary_of("", courts) == """
    Court  Color  Turned   West  South  Painted  Shared  Broken
    A      red        0°  1.000  1.000   38.000   0.000   0.000
    B      blue       0°  1.000  1.000    0.060  32.000   0.160

    Color  To paint
    red      38.000
    blue      0.060
    Total    38.060

    No two courts run side by side within 0.3 m.
    Warning: a higher line leaves B unpainted for 0.160 m around (6.000, 4.000)

    """
}

test "a sliver stays where a lower line crosses it" {
  courts: List<Text> = [across("4.93 5.07"), "  line 0 3 10 3", "  line 5 1 5 5"]
  expect summary_of("spacing 0.05", courts) == """
    Court  Color  Turned   West  South  Painted  Shared  Broken
    A      red        0°  1.000  1.000   44.000   0.000   0.000
    B      blue       0°  1.000  1.000    9.700  32.000   0.300
    C      green      0°  1.000  1.000    3.900  32.000   0.100

    Color  To paint
    red      44.000
    blue      9.700
    green     3.900
    Total    57.600

    No two courts run side by side within 0.05 m.

    """
}

test "a sliver that's left out breaks no lower line" {
  courts: List<Text> = [
    across("4.93 5.07"),
    "  line 0 3 10 3",
    "  line 5 1 5 2.97\n  line 5 3.03 5 5",
  ]
  expect summary_of("spacing 0.05", courts) == """
    Court  Color  Turned   West  South  Painted  Shared  Broken
    A      red        0°  1.000  1.000   44.000   0.000   0.000
    B      blue       0°  1.000  1.000    9.660  32.000   0.340
    C      green      0°  1.000  1.000    3.940  32.000   0.000

    Color  To paint
    red      44.000
    blue      9.660
    green     3.940
    Total    57.600

    No two courts run side by side within 0.05 m.

    """
}
