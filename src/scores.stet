// Says how badly courts go together on the floor, which is what the search tries to lower. A score
// is in millimeters of paint, so each one that a court leaves to another takes one off.
import ./findings
import ./halls { Hall }
import ./parallels
import ./parts { Part, unshared }
import ./shapes
import ./spans { Spans }
import ./tracks { Stretch }

// A millimeter of near-parallel costs this much, and up to twice as much as the lines get closer.
const confusion_cost = 3.0

// This is added where the lines are so close that their paint would overlap, and one is left out.
const overlap_cost = 30.0

fn cost_per_millimeter(hall: Hall, gap: F64, is_one_color: Bool) -> F64 {
  if gap == 0.0 { return -1.0 }
  confusion = if gap < F64(hall.spacing) {
    confusion_cost * (2.0 - gap / F64(hall.spacing))
  } else {
    0.0
  }

  confusion + if gap < F64(hall.line_width) and not is_one_color { overlap_cost } else { 0.0 }
}

pub fn of_stretches(hall: Hall, a: Stretch, b: Stretch, is_one_color: Bool) -> Int {
  if parallels.gap(a, b) is some(gap) {
    level = parallels.level_with(a, b) else return 0
    score = shapes.round_nearest(cost_per_millimeter(hall, gap, is_one_color) * F64(level.length()))

    // However small the spacing, paint of one color shouldn't overlap where there's room.
    return if 0.0 < gap < F64(hall.line_width) { max(score, 1) } else { score }
  }

  length = parallels.alongside(a, b, hall.spacing).sum(part => part.length())
  shapes.round_nearest(confusion_cost * F64(length))
}

// As in the summary, a near-parallel is measured along the lower court's line.
pub fn of_pair(hall: Hall, a: Part, b: Part) -> Int {
  if a.rank == b.rank or not a.is_in_range(hall, b) { return 0 }
  if parallels.are_at_right_angles(a.stretch, b.stretch) { return 0 }
  if not parallels.are_compared(a.piece(), b.piece()) { return 0 }
  if a.rank > b.rank {
    of_stretches(hall, a.stretch, b.stretch, a.color == b.color)
  } else {
    of_stretches(hall, b.stretch, a.stretch, a.color == b.color)
  }
}

pub fn length_of(parts: [Part]) -> Int {
  parts.sum(part => if part.is_paint() { part.stretch.length() } else { 0 })
}

pub fn of_part(hall: Hall, part: Part, others: [Part]) -> Int {
  others.sum(other => of_pair(hall, part, other))
}

// The length of some parts, and their near-parallels with each other and with the rest.
pub fn of_parts(hall: Hall, parts: [Part], rest: [Part]) -> Int {
  var score = length_of(parts)
  for index, part in parts {
    score += of_part(hall, part, parts[..index]) + of_part(hall, part, rest)
  }

  score
}

// The cost of the breaks in a mark that the summary would warn of, whichever court paints it.
pub fn of_losses(hall: Hall, mark: Part, parts: [Part]) -> Int {
  var threats = parts.filter(part => part.threatens(hall, mark))
  if threats.is_empty() { return 0 }

  // A shared stretch has the priority and the color of its highest court.
  owners = parts.filter(part => part.may_cover(hall, mark)).sorted_by(part => part.rank)
  var bare = Spans.empty()
  for owner in owners { owner.add_breaks(hall, threats, edit bare) }

  // Where a longer mark isn't shared, it pays for overlapping a parallel in `cost_per_millimeter`.
  if mark.extent() > 3 * hall.line_width {
    threats.retain(part => not parallels.are_parallel(part.stretch, mark.stretch))
  }

  for own in unshared(hall, [mark], owners) { own.add_breaks(hall, threats, edit bare) }
  if bare.is_empty() { return 0 }

  lost = mark.stretch.track.stretches(bare.intersection(mark.stretch.positions()))
    .filter(gap => findings.is_long_break(gap, hall.line_width) or gap == mark.stretch)
  shapes.round_nearest(overlap_cost * F64(lost.sum(gap => gap.length())))
}
