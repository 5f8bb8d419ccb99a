// Says how badly two courts go together, which is what the search tries to lower. A score is in
// millimeters of paint, so each one that's shared takes one off.
import ./findings
import ./halls { Hall }
import ./parallels
import ./proximity
import ./shapes { Bounds, Mark, Point }
import ./tracks { Stretch }

// A millimeter of near-parallel costs this much, and up to twice as much as the lines get closer.
const confusion_cost = 3.0

// This is added where the lines are so close that their paint would overlap, and one is left out.
const overlap_cost = 30.0

// A stretch, with what's needed to compare it quickly.
pub data Part { stretch: Stretch, bounds: Bounds }

pub fn parts_of(marks: [Mark]) -> List<Part> {
  stretches = tracks.lines_of(marks).flat_map(line => line.stretches())
  stretches.map(stretch => Part { stretch, bounds: stretch.bounds() })
}

pub fn Part.shifted(self, shift: Point) -> Part {
  Part { stretch: @stretch.shifted(shift), bounds: @bounds.shifted(shift) }
}

// Parts that are at least this far apart have no effect on each other.
pub fn range(hall: Hall) -> Int { max(hall.spacing, hall.line_width) }

fn cost_per_millimeter(hall: Hall, gap: F64) -> F64 {
  if gap == 0.0 { return -1.0 }
  confusion = if gap < F64(hall.spacing) {
    confusion_cost * (2.0 - gap / F64(hall.spacing))
  } else {
    0.0
  }

  confusion + if gap < F64(hall.line_width) { overlap_cost } else { 0.0 }
}

fn length_alongside(a: Stretch, b: Stretch, distance: Int) -> F64 {
  F64(parallels.alongside(a, b, distance).sum(part => part.length()))
}

// The length of the breaks in `a` that would be too long for players to follow.
fn length_lost(a: Stretch, b: Stretch, line_width: Int) -> F64 {
  breaks = a.track.stretches(proximity.positions_near(a, b, line_width))
  F64(breaks.filter(part => findings.is_long_break(part, line_width)).sum(part => part.length()))
}

pub fn of_stretches(hall: Hall, a: Stretch, b: Stretch) -> Int {
  if parallels.gap(a, b) is some(gap) {
    level = parallels.level_with(a, b) else return 0
    return shapes.round_nearest(cost_per_millimeter(hall, gap) * F64(level.length()))
  }

  if a.track == b.track {
    return -tracks.Line {
      track: a.track,
      positions: a.positions().intersection(b.positions()),
    }.length()
  }

  shapes.round_nearest(
    confusion_cost * length_alongside(a, b, hall.spacing)
      + overlap_cost * length_lost(a, b, hall.line_width)
  )
}

fn are_at_right_angles(a: Stretch, b: Stretch) -> Bool {
  (:straight(first), :straight(second)) = (a.track, b.track) else return false
  first.heading.dot(second.heading) == 0
}

// A quick way to rule out most pairs.
fn may_interact(a: Part, b: Part, distance: Int) -> Bool {
  a.bounds.low.x < b.bounds.high.x + distance
    and b.bounds.low.x < a.bounds.high.x + distance
    and a.bounds.low.y < b.bounds.high.y + distance
    and b.bounds.low.y < a.bounds.high.y + distance
    and not are_at_right_angles(a.stretch, b.stretch)
}

fn of_part(hall: Hall, part: Part, others: [Part]) -> Int {
  distance = range(hall)
  var score = 0
  for other in others {
    if may_interact(part, other, distance) {
      score += of_stretches(hall, part.stretch, other.stretch)
    }
  }

  score
}

// What's left of a part after sharing with others on its track.
fn Part.without(self, others: [Part]) -> List<Part> {
  var left = @stretch.positions()
  for other in others { left = left.without(other.stretch.positions()) }
  @stretch.track.stretches(left).map(stretch => Part { stretch, bounds: stretch.bounds() })
}

// As in the summary, a near-parallel is measured along what the lower court doesn't share.
pub fn of_courts(hall: Hall, lower: [Part], higher: [Part]) -> Int {
  var score = 0
  for part in lower {
    in_line = higher.filter(other => other.stretch.track == part.stretch.track)
    if in_line.is_empty() {
      score += of_part(hall, part, higher)
    } else {
      score += of_part(hall, part, in_line)
      score += part.without(in_line).sum(own => of_part(hall, own, higher))
    }
  }

  score
}
