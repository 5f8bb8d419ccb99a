import ./samples { CourtSketch, Sketches, arc, court, line }
import ./shapes { Mark, Placement }

const usual_reach = Bounds { low: Point { x: -5, y: -7 }, high: Point { x: 8, y: 6 } }

fn shifts_onto(marks: [Mark], host: [Mark]) -> Set<Point> {
  hall = samples.overlaid([court("red", 1, marks)]).hall
  red = samples.color("red")
  guest = parts.parts_of(hall, marks, red, 1)
  found = landings_on(parts.parts_of(hall, host, red, 0), guest, usual_reach)
  Set.of(found.flat_map(landing => List.filled_by(landing.last + 1, steps => landing.shift(steps))))
}

test "a line slides along a longer one, but not over a gap in it" {
  expect shifts_onto([line(0, 0, 3, 0)], [line(0, 2, 4, 2), line(5, 2, 8, 2)])
    == Set.of([0, 1, 5].map(x => Point { x, y: 2 }))
}

test "an arc lands on a longer one that passes due east" {
  host = [arc(1, 2, 9, 270, 180), arc(3, 3, 9, 0, 180)]
  expect shifts_onto([arc(0, 0, 9, 350, 20)], host) == Set.of([Point { x: 1, y: 2 }])
}

test "the landings are just the shifts that add nothing to the host's lines" (
  sketches: Sketches,
  more: [Sketches; 4],
  is_included: Bool,
) {
  marks = sketches.first_items(each(1, 2, 4)).map(sketch => sketch.mark(1))
  var host = more.flat_map(several => several.map(sketch => sketch.mark(1)))
  if is_included { host.extend(marks) }
  lines = tracks.lines_of(host)
  var wanted = Set<Point>()
  for x in usual_reach.low.x..=usual_reach.high.x {
    for y in usual_reach.low.y..=usual_reach.high.y {
      shift = Point { x, y }
      moved = marks.map(mark => mark.placed(Placement { turn: :unturned, shift }))
      if tracks.lines_of(host + moved) == lines { wanted.add(shift) }
    }
  }

  expect shifts_onto(marks, host) == wanted
}

test "a line lands where it scores least, of all the millimeters along another" (
  sketches: [CourtSketch; 3],
  paint: samples.Paint,
  priority: samples.Rank,
) {
  length = each(40, 250)
  var courts = sketches.map(sketch => sketch.court(60))
  courts[0].marks.push(line(-300, 180, 900, 180))
  courts.push(court(paint.name, priority, [line(0, 0, length, 0)]))
  hall = Hall { size: Point { x: 9000, y: 8000 }, line_width: 20, spacing: each(10, 70), courts }
  others = List.filled_by(3, index => spots.poses_of(hall, index)[0].at([origin]))
  overlay = spots.overlay_of(hall, others)
  pose = spots.poses_of(hall, 3)[0]
  apart = pose.at([Point { x: 3000, y: 3000 }])
  lowest = (better_landing(hall, [pose], apart, others) else apart).score(hall, overlay)
  for x in -300..=900 - length {
    // A near-parallel that the line cuts in three is rounded three times.
    expect lowest <= pose.at([Point { x, y: 180 }]).score(hall, overlay) + 2
  }
}
