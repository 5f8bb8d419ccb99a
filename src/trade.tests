import ./findings
import ./floors { Floor }
import ./overlays { Overlay }
import ./samples { Sketch, Sketches, arc, court, line }
import ./shapes { Mark }

fn usual_hall() -> Hall { samples.overlaid([court("red", 1, [line(0, 0, 1, 0)])]).hall }

fn usual_parts(marks: [Mark], rank: Size = 0) -> List<Part> {
  parts.parts_of(usual_hall(), marks, samples.color(if rank == 0 { "blue" } else { "red" }), rank)
}

fn score_of_courts(lower: [Mark], higher: [Mark]) -> Int {
  var overlay = Overlay.new()
  overlay.add(usual_hall(), usual_parts(higher))
  overlay.score_for(usual_hall(), usual_parts(lower, rank: 1))
}

fn score(a: Mark, b: Mark) -> Int { score_of_courts([a], [b]) }
fn score_at_gap(gap: Int) -> Int { score(line(0, 0, 1000, 0), line(0, gap, 5000, gap)) }

test score_at_gap {
  0   => -1000
  10  => 35_900
  50  => 5500
  299 => 3010
  300 => 0
}

test "sharing a circle saves its length, and following one closely costs more" {
  expect score(arc(0, 0, 1000, 0, 360), arc(0, 0, 1000, 270, 180)) == 3142 - 6283
  expect score(arc(0, 0, 1000, 0, 360), arc(0, 0, 1100, 0, 360)) == 3 * 6283
}

test "the pairs that are ruled out would have scored nothing" (a: Sketch, b: Sketch) {
  first = a.mark(each(40, 400))
  second = b.mark(250)
  lower = Stretch.of(first)
  higher = Stretch.of(second)
  if lower.track == higher.track {
    left = tracks.Line {
      track: lower.track,
      positions: lower.positions().without(higher.positions()),
    }

    expect score(first, second) == left.length() - lower.length()
    return
  }

  // Longer parallels pay for overlapping in `side_by_side_cost`.
  size = first.bounds().high.minus(first.bounds().low)
  is_paid_for = parallels.are_parallel(lower, higher) and max(size.x, size.y) > 150
  floor = Floor.of(samples.overlaid([court("red", 1, [first]), court("blue", 2, [second])]))
  lost = if is_paid_for { 0 } else { findings.losses(floor).sum(loss => loss.stretch.length()) }
  expect score(first, second)
    == side_by_side_cost(usual_hall(), lower, higher, is_one_color: false) + 30 * lost
}

test "two courts score just what they share, unless their floor has something to avoid" (
  common: Sketches,
  sketches: [Sketch; 2],
) {
  unit = each(100, 250)
  marks = sketches.map(extra => (common + [extra]).map(sketch => sketch.mark(unit)))
  layout = samples.overlaid([court("red", 1, marks[0]), court("blue", 2, marks[1])])
  hall = layout.hall
  floor = Floor.of(layout)
  penalty = score_of_courts(marks[0], marks[1]) + samples.saved_by_sharing(floor)
  if findings.near_parallels(floor, hall.spacing).is_empty() {
    expect penalty == 0 or not findings.losses(floor).is_empty()
  } else {
    expect penalty > 0
  }
}
