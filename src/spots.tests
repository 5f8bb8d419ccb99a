import ./findings
import ./floors { Floor }
import ./layouts { Layout }
import ./samples { CourtSketch, Rank, Sketch, arc, court, line }

type Corner = Int where 0 <= it <= 3

fn turns_to_try(marks: [shapes.Mark]) -> List<Turn> {
  poses_of(samples.overlaid([court("red", 1, marks)]).hall, 0).map(pose => pose.turn)
}

test "a symmetrical court has fewer turns to try" {
  expect turns_to_try([arc(5, 5, 900, 0, 360)]) == [:unturned]
  expect turns_to_try([line(0, 0, 900, 0)]) == [:unturned, :left]
  expect turns_to_try([arc(5, 5, 900, 0, 90)]) == Turn.all
}

test "courts fit once they're centered, even from the edge of their reach" (
  sketches: [CourtSketch; 3],
  corners: [Corner; 3],
) {
  hall = Hall {
    size: Point { x: 9001, y: 8000 },
    courts: sketches.map(sketch => sketch.court(300)),
  }

  var spots = List<Spot>()
  for index, corner in corners {
    pose = poses_of(hall, index).last() else panic("each court fits")
    Bounds { low, high } = pose.at(origin).reach(spots)
    spots.push(pose.at(Point { x: [low.x, high.x][corner % 2], y: [low.y, high.y][corner / 2] }))
  }

  expect Layout.of(hall, centered(spots).map(spot => spot.placement)) is not none
  expect total_cost(hall, centered(spots).reversed()) == total_cost(hall, spots)
}

// Whether the search sees anything wrong with two courts that lie as they're described.
fn is_charged(layout: Layout) -> Bool {
  laid = [0, 1].map(index => poses_of(layout.hall, index)[0].at(origin))
  apart = laid[0].middle.minus(laid[1].middle)
  total_cost(layout.hall, laid) > apart.x.abs() + apart.y.abs()
}

test "the search sees all that the summary would caution against for two marks" (
  sketches: [Sketch; 8],
  priorities: [Rank; 2],
) {
  unit = each(20, 100)
  for first in sketches {
    for second in sketches {
      layout = samples.overlaid([
        court("red", priorities[0], [first.mark(unit)]),
        court("blue", priorities[1], [second.mark(unit)]),
      ])
      floor = Floor.of(layout)
      near = findings.near_parallels(floor, layout.hall.spacing)
      expect (near.is_empty() and findings.losses(floor).is_empty()) or is_charged(layout)
    }
  }
}

// Cuts a mark into 15 equal pieces, and leaves out every other one.
fn dashed(mark: shapes.Mark) -> List<shapes.Mark> {
  List.filled_by(8, index => match mark {
    :arc(curve) => {
      sweep = curve.sweep / 15
      start = (curve.start + 2 * index * sweep) % shapes.full_turn
      shapes.Mark.arc(shapes.Arc { ..curve, start, sweep })
    }
    :line(segment) => {
      Point { x, y } = segment.to.minus(segment.from)
      from = segment.from.plus(Point { x: 2 * index * x / 15, y: 2 * index * y / 15 })
      line(from.x, from.y, from.x + x / 15, from.y + y / 15)
    }
  })
}

test "a near-parallel is still seen if either mark is dashed" (sketches: [Sketch; 5]) {
  for first in sketches.map(sketch => sketch.mark(150)) {
    for second in sketches.map(sketch => sketch.mark(150)) {
      solid = samples.overlaid([court("red", 1, [first]), court("blue", 2, [second])])
      if findings.near_parallels(Floor.of(solid), 300).is_empty() { continue }
      for layout in [
        samples.overlaid([court("red", 1, dashed(first)), court("blue", 2, [second])]),
        samples.overlaid([court("red", 1, [first]), court("blue", 2, dashed(second))]),
      ] {
        expect not findings.near_parallels(Floor.of(layout), 300).is_empty() and is_charged(layout)
      }
    }
  }
}
