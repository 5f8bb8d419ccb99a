// The places that the search tries for a court, and what each adds to the cost of the floor.
//
// Only the courts' positions relative to each other affect the cost. So one court may go anywhere
// that would fit once the others had slid as a group, and `centered` does that sliding afterward.
import ./halls { Hall }
import ./layouts
import ./scores { Overlay, Part }
import ./shapes { Bounds, Placement, Point, Turn, origin }

// A court that's been turned but not shifted. `court` is its place in the description.
pub data Pose { court: Size, turn: Turn, parts: List<Part>, outline: Bounds, allowed: Bounds }

fn Pose.looks_like(self, other: Pose) -> Bool {
  shift = other.outline.low.minus(@outline.low)
  Set.of(@parts.map(part => part.stretch.shifted(shift)))
    == Set.of(other.parts.map(part => part.stretch))
}

// How many courts outrank this one.
fn rank_of(hall: Hall, index: Size) -> Size {
  priority = hall.courts[index].priority
  hall.courts[..index].count(other => other.priority >= priority)
    + hall.courts[index + 1..].count(other => other.priority > priority)
}

// The turns with which a court fits the hall, apart from any that looks like an earlier one.
pub fn poses_of(hall: Hall, index: Size) -> List<Pose> {
  court = hall.courts[index]
  var poses = List<Pose>()
  for turn in Turn.all {
    allowed = layouts.allowed_shifts(hall, court, turn) else continue
    marks = court.marks.map(mark => mark.placed(Placement { turn, shift: origin }))
    parts = scores.parts_of(hall, marks, rank_of(hall, index))
    pose = Pose { court: index, turn, parts, outline: layouts.outline(court, turn), allowed }
    if not poses.any(earlier => earlier.looks_like(pose)) { poses.push(pose) }
  }

  poses
}

pub data Spot {
  court: Size,
  placement: Placement,
  parts: List<Part>,
  middle: Point,
  slack: Bounds,  // The further shifts with which it fits the hall.
}

pub fn Pose.at(self, shift: Point) -> Spot {
  unshifted = Spot {
    court: @court,
    placement: Placement { turn: @turn, shift: origin },
    parts: @parts,
    middle: @outline.middle(),
    slack: @allowed,
  }

  unshifted.shifted(shift)
}

pub fn Spot.shifted(self, shift: Point) -> Spot {
  Spot {
    court: @court,
    placement: Placement { ..@placement, shift: @placement.shift.plus(shift) },
    parts: @parts.map(part => part.shifted(shift)),
    middle: @middle.plus(shift),
    slack: @slack.shifted(origin.minus(shift)),
  }
}

// The further shifts with which all of these courts fit.
fn group_slack(spots: [Spot]) -> Bounds {
  require spots.size > 0

  var slack = spots[0].slack
  for spot in spots {
    slack.low = Point {
      x: max(slack.low.x, spot.slack.low.x),
      y: max(slack.low.y, spot.slack.low.y),
    }

    slack.high = Point {
      x: min(slack.high.x, spot.slack.high.x),
      y: min(slack.high.y, spot.slack.high.y),
    }
  }

  slack
}

// The further shifts with which a court can join the others.
pub fn Spot.reach(self, others: [Spot]) -> Bounds {
  if others.is_empty() { return @slack }
  group = group_slack(others)
  Bounds { low: @slack.low.minus(group.high), high: @slack.high.minus(group.low) }
}

// Slides the courts as a group, to leave equal room on opposite sides.
pub fn centered(spots: [Spot]) -> List<Spot> {
  shift = group_slack(spots).middle()
  spots.map(spot => spot.shifted(shift))
}

// A millimeter of score counts as much as a meter between two courts' middles. That distance is
// there to settle ties, in favor of a symmetrical floor.
pub const score_weight = 1000

pub fn overlay_of(hall: Hall, spots: [Spot]) -> Overlay {
  var overlay = Overlay.new()
  for spot in spots { overlay.add(hall, spot.parts) }
  overlay
}

// `overlay` is that of the others.
pub fn Spot.cost(self, hall: Hall, others: [Spot], overlay: Overlay) -> Int {
  distance =
    others.sum(other => (@middle.x - other.middle.x).abs() + (@middle.y - other.middle.y).abs())
  score_weight * overlay.score_for(hall, @parts) + distance
}

pub fn total_cost(hall: Hall, spots: [Spot]) -> Int {
  var total = 0, overlay = Overlay.new()
  for index, spot in spots {
    total += spot.cost(hall, spots[..index], overlay)
    overlay.add(hall, spot.parts)
  }

  total
}
