import ./findings
import ./floors { Floor }
import ./halls { Court }
import ./layouts { Layout }
import ./samples { CourtSketch, Rank, Sketch, arc, court, line }
import ./tracks { Stretch }

type Corner = Int where 0 <= it <= 3

fn turns_to_try(marks: [shapes.Mark]) -> List<Turn> {
  poses_of(samples.overlaid([court("red", 1, marks)]).hall, 0).map(pose => pose.turn)
}

test "a symmetrical court has fewer turns to try" {
  expect turns_to_try([arc(5, 5, 900, 0, 360)]) == [:unturned]
  expect turns_to_try([line(0, 0, 900, 0)]) == [:unturned, :left]
  expect turns_to_try([arc(5, 5, 900, 0, 90)]) == Turn.all
}

test "courts fit once they're centered, even from the edge of their reach" (
  sketches: [CourtSketch; 3],
  corners: [Corner; 3],
) {
  hall = Hall {
    size: Point { x: 9001, y: 8000 },
    courts: sketches.map(sketch => sketch.court(300)),
  }

  var spots = List<Spot>()
  for index, corner in corners {
    pose = poses_of(hall, index).last() else panic("each court fits")
    Bounds { low, high } = pose.at([origin]).reach(spots)
    spots.push(pose.at([Point { x: [low.x, high.x][corner % 2], y: [low.y, high.y][corner / 2] }]))
  }

  expect Layout.of(hall, centered(spots).flat_map(spot => spot.copies().placements())) is not none
  expect total_cost(hall, centered(spots).reversed()) == total_cost(hall, spots)
}

// What the search makes of courts that lie as they're described, leaving out how central they are.
fn score_of(hall: Hall) -> Int {
  laid = List.filled_by(hall.courts.size, index => poses_of(hall, index)[0].at([origin]))
  var cost = total_cost(hall, laid)
  for index, spot in laid {
    for other in laid[..index] {
      apart = spot.middle().minus(other.middle())
      cost -= apart.x.abs() + apart.y.abs()
    }
  }

  cost / score_weight
}

// Whether the search sees anything wrong with courts that share nothing.
fn is_charged(layout: Layout) -> Bool { score_of(layout.hall) > 0 }

test "any number of courts score what their floor saves, and each near-parallel on it once" (
  sketches: [CourtSketch; 5],
  is_square: Bool,
) {
  // On this grid, square near-parallels are all 0.2 m apart, and so cost 4 times their length.
  courts = sketches.map(sketch => {
    drawn = sketch.court(200)
    marks = drawn.marks.filter(mark => not is_square or Stretch.of(mark).track.is_square())
    Court { ..drawn, marks: marks + [line(0, 600, 200 * drawn.marks.size, 600)] }
  })

  layout = samples.overlaid(courts)
  floor = Floor.of(layout)
  near = findings.near_parallels(floor, 300).sum(finding => finding.stretch.length())
  penalty = score_of(layout.hall) + samples.saved_by_sharing(floor)
  if is_square { expect penalty == 4 * near } else { expect penalty >= 3 * near }
}

test "copies score as their floor does, toward each other too" (
  sketches: [CourtSketch; 2],
  counts: [halls.Count; 2],
) {
  // The copies touch, in rows of three. As above, a near-parallel costs 4 times its length.
  courts = List.filled_by(2, index => {
    drawn = sketches[index].court(200)
    marks = drawn.marks.filter(mark => Stretch.of(mark).track.is_square())
    Court { ..drawn, marks: marks + [line(0, 0, 600, 0), line(0, 0, 0, 600)], count: counts[index] }
  })

  hall = Hall { size: Point { x: 20_000, y: 20_000 }, courts }
  var laid = List<Spot>(), score = 0
  for index, count in counts {
    pose = poses_of(hall, index)[0]
    pitch = pose.grid.pitch
    spot = pose.at(
      List.filled_by(count, at => Point { x: at % 3 * pitch.x, y: at / 3 * pitch.y }).reversed()
    )
    score += spot.score(hall, overlay_of(hall, laid))
    laid.push(spot)
  }

  layout = Layout.of(hall, centered(laid).flat_map(spot => spot.copies().placements()))
    else panic("they fit")
  floor = Floor.of(layout)
  near = findings.near_parallels(floor, 300).sum(finding => finding.stretch.length())
  expect score == 4 * near - samples.saved_by_sharing(floor)
}

test "the search sees all that the summary would caution against for two marks" (
  sketches: [Sketch; 8],
  priorities: [Rank; 2],
) {
  unit = each(20, 100)
  for first in sketches {
    for second in sketches {
      layout = samples.overlaid([
        court("red", priorities[0], [first.mark(unit)]),
        court("blue", priorities[1], [second.mark(unit)]),
      ])
      floor = Floor.of(layout)
      near = findings.near_parallels(floor, layout.hall.spacing)
      expect (near.is_empty() and findings.losses(floor).is_empty()) or is_charged(layout)
    }
  }
}

// What the search holds against a floor, before the credit for sharing.
fn penalty_of(layout: Layout) -> Int {
  score_of(layout.hall) + samples.saved_by_sharing(Floor.of(layout))
}

test "courts of one color pay for their near-parallels, and for nothing else" (
  sketches: [CourtSketch; 4],
) {
  unit = each(20, 100)
  red = samples.color("red")
  layout = samples.overlaid(sketches.map(sketch => Court { ..sketch.court(unit), color: red }))
  near = findings.near_parallels(Floor.of(layout), 300).sum(finding => finding.stretch.length())
  expect 3 * near <= penalty_of(layout) <= 6 * near
}

test "a shared mark costs just what it loses, whatever the colors and priorities" (
  courts: [(samples.Paint, Rank); 3],
) {
  marks = [line(0, -900, 0, 900), line(each(-900, 0), 0, 900, 0), line(-40, 0, 40, 0)]
  layout = samples.overlaid(
    List.filled_by(3, index => court(courts[index].0.name, courts[index].1, [marks[index]]))
  )
  lost = findings.losses(Floor.of(layout)).sum(loss => loss.stretch.length())
  expect penalty_of(layout) == 30 * lost
}

test "a court that shares a lost line pays for its own warning" {
  old_floor = [court("blue", 3, [line(0, 25, 4000, 25)]), court("red", 2, [line(0, 0, 4000, 0)])]
  added = court(each("blue", "red", "green"), 1, [line(1000, 0, 3000, 0)])
  expect penalty_of(samples.overlaid([old_floor[0], old_floor[1], added]))
    == penalty_of(samples.overlaid(old_floor)) + 30 * 2000
}

test "the search sees a mark that's swallowed with its slivers" {
  high = court("blue", 2, [line(0, -900, 0, 900)])
  expect is_charged(samples.overlaid([high, court("red", 1, [line(-99, 0, 99, 0)])]))
  expect not is_charged(samples.overlaid([high, court("red", 1, [line(-99, 0, 100, 0)])]))
}

type Pitch = Int where 60 <= it <= 170
type Pitches = List<Pitch> where it.size <= 6
type Overhang = Int where 1 <= it <= 150

// A line that reaches some way past each side of a row of higher ones.
fn barred(pitches: [Int], overhang: Int) -> Layout {
  bars = List.filled_by(pitches.size + 1, index => pitches[..index].sum())
  samples.overlaid([
    court("blue", 2, bars.map(x => line(x, -900, x, 900))),
    court("red", 1, [line(-overhang, 0, pitches.sum() + overhang, 0)]),
  ])
}

test "the search sees a long break that slivers make of several square crossings" {
  expect is_charged(barred([140, 140, 140], 2000)) and not is_charged(barred([140, 150, 140], 2000))
}

test "the search charges for a row of crossings just when the summary would warn of it" (
  pitches: Pitches,
  overhang: Overhang,
) {
  layout = barred(pitches.map(pitch => Int(pitch)), overhang)
  expect is_charged(layout) == not findings.losses(Floor.of(layout)).is_empty()
}

type Offset = Int where -400 <= it <= 400

test "it does the same for a crossing beside the same court's circle" (x: Offset) {
  layout = samples.overlaid([
    court("blue", 2, [arc(0, 450, 450, 0, 360), line(x, -900, x, 900)]),
    court("red", 1, [line(-590, 0, 590, 0)]),
  ])
  expect is_charged(layout) == not findings.losses(Floor.of(layout)).is_empty()
}

// Cuts a mark into 15 equal pieces, and leaves out every other one.
fn dashed(mark: shapes.Mark) -> List<shapes.Mark> {
  List.filled_by(8, index => match mark {
    :arc(curve) => {
      sweep = curve.sweep / 15
      start = (curve.start + 2 * index * sweep) % shapes.full_turn
      shapes.Mark.arc(shapes.Arc { ..curve, start, sweep })
    }
    :line(segment) => {
      Point { x, y } = segment.to.minus(segment.from)
      from = segment.from.plus(Point { x: 2 * index * x / 15, y: 2 * index * y / 15 })
      line(from.x, from.y, from.x + x / 15, from.y + y / 15)
    }
  })
}

test "a near-parallel is still seen if either mark is dashed" (sketches: [Sketch; 5]) {
  for first in sketches.map(sketch => sketch.mark(150)) {
    for second in sketches.map(sketch => sketch.mark(150)) {
      solid = samples.overlaid([court("red", 1, [first]), court("blue", 2, [second])])
      if findings.near_parallels(Floor.of(solid), 300).is_empty() { continue }
      for layout in [
        samples.overlaid([court("red", 1, dashed(first)), court("blue", 2, [second])]),
        samples.overlaid([court("red", 1, [first]), court("blue", 2, dashed(second))]),
      ] {
        expect not findings.near_parallels(Floor.of(layout), 300).is_empty() and is_charged(layout)
      }
    }
  }
}

test "fixed courts score as one piece just as they do one by one" (
  sketches: [CourtSketch; 3],
  free: Corner,
) {
  hall = samples.overlaid(sketches.map(sketch => sketch.court(200))).hall
  var fixed = copy hall
  for index, court in hall.courts {
    corner = layouts.outline(court, :unturned).low.plus(Point { x: 9000, y: 9000 })
    if index != free {
      fixed.courts[index].fixed_at = [halls.Position { corner, turn: :unturned }]
    }
  }

  var score = 0, laid = List<Spot>()
  for movable in movables_of(fixed) {
    spot = match movable {
      :free_court(poses) => poses[0].at([Point { x: 9000, y: 9000 }])
      :fixed_courts(together) => together
    }

    score += spot.score(fixed, overlay_of(fixed, laid))
    laid.push(spot)
  }

  expect score == score_of(hall)
}
