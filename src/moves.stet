// Finds a good spot for one court while the others stay as they are.
import random { Rng }
import ./halls { Hall }
import ./parallels
import ./scores { Overlay, Part }
import ./shapes { Bounds, Point, origin }
import ./spots { Pose, Spot }

// How many of the spots that look promising are scored in full, in one move.
const shortlist_size = 6

type Axis = east | north

fn Axis.of(self, point: Point) -> Int {
  match self {
    :east => point.x
    :north => point.y
  }
}

fn Axis.across(self) -> Axis {
  match self {
    :east => :north
    :north => :east
  }
}

fn Axis.shift(self, step: Int) -> Point {
  match self {
    :east => Point { x: step, y: 0 }
    :north => Point { x: 0, y: step }
  }
}

data Choice { spot: Spot, cost: Int }

// What a court has to fit in with. `overlay` is that of the others.
data Setting { hall: read Hall, others: [Spot], overlay: Overlay }

fn Setting.judge(self, take spot: Spot) -> Choice {
  Choice { cost: spot.cost(@hall, @others, @overlay), spot }
}

fn Choice.keep_cheaper(edit self, take other: Choice) {
  if other.cost < @cost { self = other }
}

// Where parts begin and end along an axis.
fn sides(parts: [Part], axis: Axis) -> List<Int> {
  var found = parts.flat_map(part => [axis.of(part.bounds.low), axis.of(part.bounds.high)])
  found.sort()
  found.dedup()
  found
}

fn Setting.steps_to_middles(self, spot: Spot, axis: Axis) -> List<Int> {
  @others.map(other => axis.of(other.middle().minus(spot.middle())))
}

// The steps along an axis at which the cost can be lowest: where two parts line up, where they just
// clear each other, where the court is central, and against the walls.
fn Setting.stops(self, spot: Spot, reach: Bounds, axis: Axis) -> List<Int> {
  low = axis.of(reach.low)
  high = axis.of(reach.high)
  offsets = [0, @hall.spacing, -@hall.spacing, @hall.line_width, -@hall.line_width]
  var steps = @steps_to_middles(spot, axis).filter(step => low <= step <= high)
  steps.extend([low, high])
  their_sides = sides(@overlay.parts, axis)
  for mine in sides(spot.parts, axis) {
    for theirs in their_sides {
      for offset in offsets {
        step = theirs - mine + offset
        if low <= step <= high { steps.push(step) }
      }
    }
  }

  steps.sort_by_int(step => step)
  steps.dedup()
  steps
}

// Estimates the cost at each step from parallel straight lines alone, which are most of it and are
// quick to score. Each pair is only tried at the steps that bring it into range.
fn Setting.estimates(self, spot: Spot, axis: Axis, steps: [Int]) -> List<Int> {
  range = scores.range(@hall)
  central = @steps_to_middles(spot, axis)
  var costs = steps.map(step => central.sum(other => (other - step).abs()))
  for mine in spot.parts {
    for theirs in @overlay.parts {
      if not parallels.are_parallel(mine.stretch, theirs.stretch) { continue }
      if not (mine.is_paint() and theirs.is_paint()) { continue }
      low = theirs.bounds.low.minus(mine.bounds.high)
      high = theirs.bounds.high.minus(mine.bounds.low)
      if axis.across().of(low) >= range or axis.across().of(high) <= -range { continue }
      first = steps.partition_point(step => step <= axis.of(low) - range)
      for index in first..steps.partition_point(step => step < axis.of(high) + range) {
        moved = mine.stretch.shifted(axis.shift(steps[index]))
        costs[index] += spots.score_weight * scores.of_stretches(@hall, moved, theirs.stretch)
      }
    }
  }

  costs
}

fn Setting.slide(self, edit choice: Choice, axis: Axis) {
  start = copy choice.spot
  steps = @stops(start, start.reach(@others), axis)
  costs = @estimates(start, axis, steps)
  var order = List.filled_by(steps.size, index => index)
  order.sort_by_int(index => costs[index])
  for index in order.first_items(shortlist_size) {
    if steps[index] != 0 {
      choice.keep_cheaper(@judge(start.shifted(axis.shift(steps[index]))))
    }
  }
}

// The shifts that put one arc or slanted line on another. Sliding would rarely find these, since
// they have to be right along both axes at once.
fn shifts_to_share(mine: Part, theirs: Part) -> List<Point> {
  match (mine.stretch.track, theirs.stretch.track) {
    (:circle(a), :circle(b)) if a.radius == b.radius => [b.center.minus(a.center)]
    (:straight(a), :straight(b)) if a.heading == b.heading and a.heading.x * a.heading.y != 0 => [
      Point.nearest(theirs.stretch.start() - mine.stretch.start()),
      Point.nearest(theirs.stretch.end() - mine.stretch.end()),
    ]
    else => []
  }
}

fn Setting.jump(self, edit choice: Choice, edit rng: Rng) {
  start = copy choice.spot
  reach = start.reach(@others)
  var shifts = Set<Point>()
  for mine in start.parts {
    for theirs in @overlay.parts {
      shifts.extend(shifts_to_share(mine, theirs).filter(shift => reach.has(shift)))
    }
  }

  // Sliding can miss an equal court, since the estimates take close lines for near-parallels.
  for other in @others {
    shift = other.middle().minus(start.middle())
    if other.parts.size == start.parts.size and reach.has(shift) { shifts.add(shift) }
  }

  for shift in rng.sample(shifts.keys(), shortlist_size) {
    choice.keep_cheaper(@judge(start.shifted(shift)))
  }
}

fn Setting.improve(self, edit choice: Choice, first_axis: Axis, edit rng: Rng) {
  for axis in [first_axis, first_axis.across(), first_axis] { @slide(edit choice, axis) }
  @jump(edit choice, edit rng)
}

fn setting_of(hall: Hall, others: [Spot]) -> Setting {
  Setting { hall, others, overlay: spots.overlay_of(hall, others) }
}

// Returns a spot that costs no more than this one, with the same turn.
pub fn nudged(hall: Hall, spot: Spot, others: [Spot], edit rng: Rng) -> Spot {
  setting = setting_of(hall, others)
  var choice = setting.judge(spot)
  setting.improve(edit choice, :east, edit rng)
  choice.spot
}

// Drops a court at random in each of its poses, improves each, and returns the cheapest.
pub fn fresh_spot(hall: Hall, poses: [Pose], others: [Spot], edit rng: Rng) -> Spot {
  setting = setting_of(hall, others)
  var choices = List<Choice>()
  for pose in poses {
    count = hall.courts[pose.court].count
    start = pose.at(if count == 1 { [origin] } else { pose.grid.random_shifts(count, edit rng) })
    reach = start.reach(others)
    shift = Point {
      x: rng.between(reach.low.x, reach.high.x),
      y: rng.between(reach.low.y, reach.high.y),
    }

    var choice = setting.judge(start.shifted(shift))
    setting.improve(edit choice, if rng.chance(0.5) { :east } else { :north }, edit rng)
    choices.push(choice)
  }

  (choices.min_by(choice => choice.cost) else panic("a court that fits has a pose")).spot
}
