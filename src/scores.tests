import ./findings
import ./floors { Floor }
import ./samples { Grid, Sketch, Sketches, arc, court, line }

fn usual_hall() -> Hall { samples.overlaid([court("red", 1, [line(0, 0, 1, 0)])]).hall }
fn usual_parts(marks: [Mark]) -> List<Part> { parts_of(usual_hall(), marks) }
fn score(a: Mark, b: Mark) -> Int { of_courts(usual_hall(), usual_parts([a]), usual_parts([b])) }
fn score_at_gap(gap: Int) -> Int { score(line(0, 0, 1000, 0), line(0, gap, 5000, gap)) }

test score_at_gap {
  0   => -1000
  10  => 35_900
  50  => 5500
  299 => 3010
  300 => 0
}

test "sharing a circle saves its length, and following one closely costs more" {
  expect score(arc(0, 0, 1000, 0, 360), arc(0, 0, 1000, 270, 180)) == -3142
  expect score(arc(0, 0, 1000, 0, 360), arc(0, 0, 1100, 0, 360)) == 3 * 6283
}

test "the pairs that are ruled out would have scored nothing" (a: Sketch, b: Sketch) {
  first = a.mark(each(40, 400))
  second = b.mark(250)
  expect score(first, second)
    == of_pair(usual_hall(), usual_parts([first])[0], usual_parts([second])[0])
}

test "shifting a part is the same as shifting its mark" (sketch: Sketch, x: Grid, y: Grid) {
  shift = Point { x, y: -y }
  moved = sketch.mark(70).placed(shapes.Placement { turn: :unturned, shift })
  expect usual_parts([sketch.mark(70)])[0].shifted(shift) == usual_parts([moved])[0]
  expect usual_parts([moved])[0].bounds == moved.bounds()
}

test "two courts score just what they share, unless their floor has something to avoid" (
  common: Sketches,
  sketches: [Sketch; 2],
) {
  unit = each(100, 250)
  marks = sketches.map(extra => (common + [extra]).map(sketch => sketch.mark(unit)))
  layout = samples.overlaid([court("red", 1, marks[0]), court("blue", 2, marks[1])])
  hall = layout.hall
  floor = Floor.of(layout)
  shared = findings.shared_stretches(floor).sum(finding => finding.stretch.length())
  penalty = of_courts(hall, usual_parts(marks[0]), usual_parts(marks[1])) + shared
  if findings.near_parallels(floor, hall.spacing).is_empty() {
    expect penalty == 0 or not findings.losses(floor).is_empty()
  } else {
    expect penalty > 0
  }
}
