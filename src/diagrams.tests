import ./samples { arc, color, court, line, overlaid }

test "figures for lines that are close together are moved apart" {
  expect spread_out([900, 100, 104, 100], 0.5) == [(100, 50.0), (104, 65.0), (900, 450.0)]
}

test "a diagram measures and numbers the lines of its own color" {
  layout = overlaid([
    court("red", 1, [line(0, -1000, 5000, -1000), arc(-3000, 2000, 1000, 0, 90)]),
    court("blue", 2, [line(400, -2000, 400, 0)]),
  ])
  diagram = svg(layout.hall.size, Floor.of(layout), color("red"))
  for shown in ["9.000", "7.000", "12.000", "1", "2"] { expect diagram.contains(">{shown}</text>") }
  for absent in ["10.400", "3"] { expect not diagram.contains(">{absent}</text>") }
  expect diagram.contains("Taping diagram for red: 6.471 m")
}
