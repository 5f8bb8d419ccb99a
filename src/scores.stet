// Says how badly two courts go together, which is what the search tries to lower. A score is in
// millimeters of paint, so each one that's shared takes one off.
import ./findings
import ./halls { Hall }
import ./parallels { Form, Piece }
import ./proximity
import ./shapes { Bounds, Mark, Point }
import ./tracks { Stretch }

// A millimeter of near-parallel costs this much, and up to twice as much as the lines get closer.
const confusion_cost = 3.0

// This is added where the lines are so close that their paint would overlap, and one is left out.
const overlap_cost = 30.0

// A stretch, with what's needed to compare it quickly.
pub data Part {
  stretch: Stretch,
  form: Form,
  bounds: Bounds,
  is_whole: Bool = true,  // It isn't just what's left of a mark after sharing.
}

pub fn parts_of(hall: Hall, marks: [Mark]) -> List<Part> {
  pieces = tracks.lines_of(marks).flat_map(line => parallels.pieces_of(line, hall.spacing))
  pieces.map(piece => Part {
    stretch: piece.stretch,
    form: piece.form,
    bounds: piece.stretch.bounds(),
  })
}

fn Part.piece(self) -> Piece { Piece { stretch: @stretch, form: @form } }
pub fn Part.is_paint(self) -> Bool { @form != :dashed }

pub fn Part.shifted(self, shift: Point) -> Part {
  Part { ..self, stretch: @stretch.shifted(shift), bounds: @bounds.shifted(shift) }
}

// Parts that are at least this far apart have no effect on each other.
pub fn range(hall: Hall) -> Int { max(hall.spacing, hall.line_width) }

fn cost_per_millimeter(hall: Hall, gap: F64) -> F64 {
  if gap == 0.0 { return -1.0 }
  confusion = if gap < F64(hall.spacing) {
    confusion_cost * (2.0 - gap / F64(hall.spacing))
  } else {
    0.0
  }

  confusion + if gap < F64(hall.line_width) { overlap_cost } else { 0.0 }
}

pub fn of_stretches(hall: Hall, a: Stretch, b: Stretch) -> Int {
  if parallels.gap(a, b) is some(gap) {
    level = parallels.level_with(a, b) else return 0
    return shapes.round_nearest(cost_per_millimeter(hall, gap) * F64(level.length()))
  }

  if a.track == b.track {
    return -tracks.Line {
      track: a.track,
      positions: a.positions().intersection(b.positions()),
    }.length()
  }

  length = parallels.alongside(a, b, hall.spacing).sum(part => part.length())
  shapes.round_nearest(confusion_cost * F64(length))
}

// Whether a part could be lost in a square crossing, or just past the end of another.
fn Part.is_tiny(self, hall: Hall) -> Bool {
  size = @bounds.high.minus(@bounds.low)
  max(size.x, size.y) <= 3 * hall.line_width
}

// The length of the breaks in `a` that the summary would warn of.
fn length_lost(hall: Hall, a: Part, b: Part) -> Int {
  if a.stretch.track == b.stretch.track or not a.is_paint() or not b.is_paint() { return 0 }

  // Parallels pay for overlapping in `cost_per_millimeter`.
  if parallels.are_parallel(a.stretch, b.stretch) and not a.is_tiny(hall) { return 0 }
  breaks =
    a.stretch.track.stretches(proximity.positions_near(a.stretch, b.stretch, hall.line_width))
  breaks
    .filter(
      gap => findings.is_long_break(gap, hall.line_width) or (a.is_whole and gap == a.stretch)
    )
    .sum(gap => gap.length())
}

fn of_pair(hall: Hall, a: Part, b: Part) -> Int {
  var score = shapes.round_nearest(overlap_cost * F64(length_lost(hall, a, b)))
  if parallels.are_compared(a.piece(), b.piece()) {
    score += of_stretches(hall, a.stretch, b.stretch)
  }

  score
}

fn are_at_right_angles(a: Stretch, b: Stretch) -> Bool {
  (:straight(first), :straight(second)) = (a.track, b.track) else return false
  first.heading.dot(second.heading) == 0
}

// A quick way to rule out most pairs.
fn may_interact(hall: Hall, a: Part, b: Part) -> Bool {
  distance = range(hall)
  a.bounds.low.x < b.bounds.high.x + distance
    and b.bounds.low.x < a.bounds.high.x + distance
    and a.bounds.low.y < b.bounds.high.y + distance
    and b.bounds.low.y < a.bounds.high.y + distance
    and (a.is_tiny(hall) or not are_at_right_angles(a.stretch, b.stretch))
}

fn of_part(hall: Hall, part: Part, others: [Part]) -> Int {
  others.sum(other => if may_interact(hall, part, other) { of_pair(hall, part, other) } else { 0 })
}

// What's left of a part after sharing with others on its track.
fn Part.without(self, others: [Part]) -> List<Part> {
  var left = @stretch.positions()
  for other in others { left = left.without(other.stretch.positions()) }
  @stretch.track.stretches(left).map(stretch => Part {
    ..self,
    stretch,
    bounds: stretch.bounds(),
    is_whole: stretch == @stretch,
  })
}

// As in the summary, a near-parallel is measured along what the lower court doesn't share.
pub fn of_courts(hall: Hall, lower: [Part], higher: [Part]) -> Int {
  var score = 0
  for part in lower {
    in_line = higher.filter(other => other.stretch.track == part.stretch.track and other.is_paint())
    if in_line.is_empty() {
      score += of_part(hall, part, higher)
    } else {
      score += of_part(hall, part, in_line)
      score += part.without(in_line).sum(own => of_part(hall, own, higher))
    }
  }

  score
}
