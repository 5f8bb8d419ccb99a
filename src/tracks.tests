import ./samples
import ./shapes { Angle, Arc, Segment, Sweep }

type Grid = Int where -4 <= it <= 4
type Coordinate = Int where -1_000_000 <= it <= 1_000_000

fn line(x1: Int, y1: Int, x2: Int, y2: Int) -> Stretch {
  Stretch.of(:line(Segment { from: Point { x: x1, y: y1 }, to: Point { x: x2, y: y2 } }))
}

test "two lines have the same track just when they're in line" (a: [Grid; 4], b: [Grid; 4]) {
  if (a[0], a[1]) == (a[2], a[3]) or (b[0], b[1]) == (b[2], b[3]) { return }
  is_in_line = [(b[0], b[1]), (b[2], b[3])].all(
    ((x, y)) => (a[2] - a[0]) * (y - a[1]) == (a[3] - a[1]) * (x - a[0])
  )
  expect (line(a[0], a[1], a[2], a[3]).track == line(b[0], b[1], b[2], b[3]).track) == is_in_line
}

test "a slanted line has one track, whatever its length and direction" {
  expect line(0, 1, 3000, 4001).track == line(9, 13, -3, -3).track
  expect line(0, 1, 3000, 4001).length() == 5000
}

test "a line keeps its ends and its length" (ends: [Coordinate; 4]) {
  from = Point { x: ends[0], y: ends[1] }.vector()
  to = Point { x: ends[2], y: ends[3] }.vector()
  if from == to { return }
  stretch = line(ends[0], ends[1], ends[2], ends[3])
  for end in [from, to] {
    expect [stretch.start(), stretch.end()].any(found => (found - end).length() < 0.000_001)
  }

  expect (F64(stretch.length()) - (to - from).length()).abs() <= 0.501
}

test "an arc comes back from its positions in one piece" (start: Angle, sweep: Sweep) {
  arc = Stretch.of(:arc(Arc { center: shapes.origin, radius: 1800, start, sweep }))
  expected = if sweep == full_turn {
    Stretch { ..arc, span: Span { start: 0, end: sweep } }
  } else {
    arc
  }

  expect arc.track.stretches(arc.positions()) == [expected]
}

test "a circle's length is its circumference" {
  circle = Arc { center: shapes.origin, radius: 1800, start: 0, sweep: full_turn }
  expect Stretch.of(:arc(circle)).length() == 11_310
}

test "a line aligns with either end of a parallel one" {
  expect line(0, 0, 3, 4).alignment_with(line(1, 2, 7, 10))
    == Alignment { at_start: Point { x: 1, y: 2 }, at_end: Point { x: 4, y: 6 } }
  expect line(0, 0, 3, 4).alignment_with(line(0, 0, 4, 3)) is none
}

test "an arc aligns with the circle of any other that has its radius" {
  arc = Stretch.of(samples.arc(0, 0, 5, 0, 90))
  expect arc.alignment_with(Stretch.of(samples.arc(1, 2, 5, 180, 45)))
    == Alignment { at_start: Point { x: 1, y: 2 }, at_end: Point { x: 1, y: 2 } }
  expect arc.alignment_with(Stretch.of(samples.arc(0, 0, 6, 0, 90))) is none
}
