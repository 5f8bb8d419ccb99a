// The search's trade between paint, near-parallels and lost lines. Every cost is in millimeters of
// paint, so each one that a court leaves to another takes one off.
//
// Lines of two colors that overlap side by side pay `loss_rate` in one or both of two ways:
// - `side_by_side_rate` always charges for the length where the two are level.
// - `loss_cost` also charges for the break, if the lower mark is tiny or is shared there.
import ./findings
import ./halls { Hall }
import ./parallels
import ./parts { Part, unshared }
import ./shapes
import ./spans { Spans }
import ./tracks { Stretch }

// A millimeter of near-parallel costs this much, and up to twice as much as parallels get closer.
const near_parallel_rate = 3.0

// This is added for each millimeter that a line loses to a higher one of another color: in a long
// break, in a mark that's swallowed whole, or under a parallel whose paint would overlap its own.
const loss_rate = 30.0

// A mark of up to this many line widths is tiny. A parallel can swallow it though little or none of
// it is level, since a break reaches a width past the parallel's end, and a sliver almost one more.
const tiny_mark_widths = 3

fn is_tiny(hall: Hall, mark: Part) -> Bool { mark.extent() <= tiny_mark_widths * hall.line_width }

pub fn paint_cost(parts: [Part]) -> Int {
  parts.sum(part => if part.is_paint() { part.stretch.length() } else { 0 })
}

// What each millimeter costs where two parallel lines are level. With no gap, it's shared.
fn side_by_side_rate(hall: Hall, gap: F64, is_one_color: Bool) -> F64 {
  if gap == 0.0 { return -1.0 }
  confusion = if gap < F64(hall.spacing) {
    near_parallel_rate * (2.0 - gap / F64(hall.spacing))
  } else {
    0.0
  }

  confusion + if gap < F64(hall.line_width) and not is_one_color { loss_rate } else { 0.0 }
}

// What it costs for a stretch to run beside another, measured along the first.
pub fn side_by_side_cost(hall: Hall, stretch: Stretch, other: Stretch, is_one_color: Bool) -> Int {
  if parallels.gap(stretch, other) is some(gap) {
    level = parallels.level_with(stretch, other) else return 0
    cost = shapes.round_nearest(side_by_side_rate(hall, gap, is_one_color) * F64(level.length()))

    // However small the spacing, paint of one color shouldn't overlap where there's room.
    return if 0.0 < gap < F64(hall.line_width) { max(cost, 1) } else { cost }
  }

  length = parallels.alongside(stretch, other, hall.spacing).sum(part => part.length())
  shapes.round_nearest(near_parallel_rate * F64(length))
}

// As in the summary, only the parts of two courts make a near-parallel, and it's measured along the
// lower court's line.
pub fn near_parallel_cost(hall: Hall, a: Part, b: Part) -> Int {
  if a.rank == b.rank or not a.is_in_range(hall, b) { return 0 }
  if parallels.are_at_right_angles(a.stretch, b.stretch) { return 0 }
  if not parallels.are_compared(a.piece(), b.piece()) { return 0 }
  if a.rank > b.rank {
    side_by_side_cost(hall, a.stretch, b.stretch, a.color == b.color)
  } else {
    side_by_side_cost(hall, b.stretch, a.stretch, a.color == b.color)
  }
}

pub fn near_parallel_costs_between(hall: Hall, parts: [Part], others: [Part]) -> Int {
  parts.sum(part => others.sum(other => near_parallel_cost(hall, part, other)))
}

// What it costs to have some parts on a floor with the rest, apart from any losses. That's their
// paint, and their near-parallels with each other and with the rest.
pub fn cost_to_keep(hall: Hall, parts: [Part], rest: [Part]) -> Int {
  var cost = paint_cost(parts) + near_parallel_costs_between(hall, parts, rest)
  for index, part in parts {
    cost += parts[..index].sum(earlier => near_parallel_cost(hall, part, earlier))
  }

  cost
}

// The cost of the breaks in a mark that the summary would warn of, whichever court paints it.
pub fn loss_cost(hall: Hall, mark: Part, parts: [Part]) -> Int {
  var threats = parts.filter(part => part.threatens(hall, mark))
  if threats.is_empty() { return 0 }

  // A shared stretch has the priority and the color of its highest court.
  owners = parts.filter(part => part.may_cover(hall, mark)).sorted_by(part => part.rank)
  var bare = Spans.empty()
  for owner in owners { owner.add_breaks(hall, threats, edit bare) }

  // The rest of the mark has already paid for its parallels, at the `side_by_side_rate`.
  if not is_tiny(hall, mark) {
    threats.retain(part => not parallels.are_parallel(part.stretch, mark.stretch))
  }

  for own in unshared(hall, [mark], owners) { own.add_breaks(hall, threats, edit bare) }
  if bare.is_empty() { return 0 }

  lost = mark.stretch.track.stretches(bare.intersection(mark.stretch.positions()))
    .filter(gap => findings.is_long_break(gap, hall.line_width) or gap == mark.stretch)
  shapes.round_nearest(loss_rate * F64(lost.sum(gap => gap.length())))
}
