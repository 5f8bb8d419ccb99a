import ./samples { CourtSketches, arc, color, court, line, overlaid }

test "a sheet lists each run from the two walls, and what's shared" {
  layout = overlaid([
    court("red", 1, [
      arc(-3000, 0, 1000, 270, 180),
      line(2000, 5000, 2000, 1000),
      line(0, -1000, 1000, -1000),
      line(5000, 0, 5300, 400),
      arc(7000, 0, 500, 0, 360),
    ]),
    court("blue", 2, [line(400, -2000, 400, 0), line(2000, 4000, 2000, 6000)]),
  ])
  expect text(layout, Floor.of(layout), color("red")) == """
    Taping sheet for red

    W is meters from the west wall, and S is meters from the south wall, to the middle of the line.
    Lines are 0.05 m wide. Arcs run counterclockwise.
    Paint only the runs that are listed. Between them, another line crosses or is shared.

    1. red: straight, 9.000 from the south wall
        from  W  10.000  S   9.000   to  W  10.350  S   9.000   length   0.350
        from  W  10.450  S   9.000   to  W  11.000  S   9.000   length   0.550

    2. red: straight, 12.000 from the west wall
        from  W  12.000  S  11.000   to  W  12.000  S  14.000   length   3.000

    3. red: straight, on a slant
        from  W  15.000  S  10.000   to  W  15.300  S  10.400   length   0.500

    4. red: radius 1.000, centered 7.000 from the west wall and 10.000 from the south
        from  W   7.000  S   9.000   to  W   7.000  S  11.000   length   3.142

    5. red: radius 0.500, centered 17.000 from the west wall and 10.000 from the south
        from  W  17.500  S  10.000   to  W  17.500  S  10.000   length   3.142  (the whole circle)

    To paint: 10.684 m

    Shared with another court, so not to be taped again:
      red uses blue's blue line
        from  W  12.000  S  14.000   to  W  12.000  S  15.000   length   1.000

    """
}

test "a sheet's rows add up to its length to paint" (sketches: CourtSketches) {
  layout = overlaid(sketches.map(sketch => sketch.court(300)))
  floor = Floor.of(layout)
  for paint in layout.hall.colors() {
    (rows, some(rest)) = text(layout, floor, paint).cut_text("To paint: ") else panic("no total")
    lengths = rows.lines().filter_map(row_text => row_text.cut_text("length ").1?.words().first())
    expect lengths.sum(word => units.parse_thousandths(word) else panic("it's a length"))
      == units.parse_thousandths(rest.cut(' ').0)
  }
}

test "a broken arc is listed from its start, even if it passes due east" {
  crossings = [line(-2000, -500, 2000, -500), line(-2000, 500, 2000, 500)]
  floor =
    Floor.of(overlaid([court("red", 1, [arc(0, 0, 1000, 270, 180)]), court("blue", 2, crossings)]))
  runs = runs_in_order(lines_to_tape(floor, color("red"))[0])
  expect runs.map(run => Point.nearest(run.start()).y) == [9000, 9550, 10_550]
}
