// Moves a spot as a whole to where it costs less. It slides along one axis at a time, and then
// jumps to a few places that sliding would miss.
import random { Rng }
import ./halls { Hall }
import ./overlays { Overlay }
import ./parallels
import ./parts { Part }
import ./shapes { Bounds, Point }
import ./spots { Spot }
import ./trade

// How many of the spots that look promising are scored in full, in one move.
const shortlist_size = 6

pub type Axis = east | north

pub fn Axis.of(self, point: Point) -> Int {
  match self {
    :east => point.x
    :north => point.y
  }
}

fn Axis.across(self) -> Axis {
  match self {
    :east => :north
    :north => :east
  }
}

// The axes to slide along in turn, starting with this one.
pub fn Axis.zigzag(self) -> [Axis; 3] { [self, @across(), self] }

pub fn Axis.shift(self, step: Int) -> Point {
  match self {
    :east => Point { x: step, y: 0 }
    :north => Point { x: 0, y: step }
  }
}

pub data Choice { spot: Spot, cost: Int }

fn Choice.keep_cheaper(edit self, take other: Choice) {
  if other.cost < @cost { self = other }
}

// What a spot has to fit in with. `overlay` is that of the others.
pub data Setting { hall: read Hall, others: [Spot], overlay: Overlay }

pub fn Setting.of(hall: Hall, others: [Spot]) -> Setting {
  Setting { hall, others, overlay: spots.overlay_of(hall, others) }
}

pub fn Setting.judge(self, take spot: Spot) -> Choice {
  Choice { cost: spot.cost(@hall, @others, @overlay), spot }
}

// Where parts begin and end along an axis.
pub fn sides(parts: [Part], axis: Axis) -> List<Int> {
  var found = parts.flat_map(part => [axis.of(part.bounds.low), axis.of(part.bounds.high)])
  found.sort()
  found.dedup()
  found
}

fn Setting.steps_to_middles(self, spot: Spot, axis: Axis) -> List<Int> {
  @others.map(other => axis.of(other.middle().minus(spot.middle())))
}

// The steps along an axis at which the cost can be lowest: where a part lines up with one of the
// guides or just clears it, where the spot is central, and against the walls.
pub fn Setting.stops(self, spot: Spot, guides: [Part], axis: Axis) -> List<Int> {
  reach = spot.reach(@others)
  low = axis.of(reach.low)
  high = axis.of(reach.high)
  offsets = [0, @hall.spacing, -@hall.spacing, @hall.line_width, -@hall.line_width]
  var steps = @steps_to_middles(spot, axis).filter(step => low <= step <= high)
  steps.extend([low, high])
  their_sides = sides(guides, axis)
  for mine in sides(spot.parts, axis) {
    for theirs in their_sides {
      for offset in offsets {
        step = theirs - mine + offset
        if low <= step <= high { steps.push(step) }
      }
    }
  }

  steps
}

fn straight_paint(parts: [Part]) -> List<Part> {
  parts.filter(part => part.is_paint() and part.stretch.track is :straight(_))
}

// Where the steps that bring one rectangle into range of another begin and end, in a sorted list.
fn Setting.window(self, mine: Bounds, theirs: Bounds, axis: Axis, steps: [Int]) -> (Size, Size) {
  range = parts.range(@hall)
  low = theirs.low.minus(mine.high)
  high = theirs.high.minus(mine.low)
  if axis.across().of(low) >= range or axis.across().of(high) <= -range { return (0, 0) }
  (
    steps.partition_point(step => step <= axis.of(low) - range),
    steps.partition_point(step => step < axis.of(high) + range),
  )
}

// Estimates the cost at each step from parallel straight lines alone, which are most of it and are
// quick to score. Each pair is only tried at the steps that bring it into range.
fn Setting.estimates(self, spot: Spot, axis: Axis, steps: [Int]) -> List<Int> {
  central = @steps_to_middles(spot, axis)
  var costs = steps.map(step => central.sum(other => (other - step).abs()))
  my_lines = straight_paint(spot.parts)
  for theirs in straight_paint(@overlay.parts) {
    (nearing, past) = @window(spot.outline, theirs.bounds, axis, steps)
    if nearing == past { continue }
    for mine in my_lines {
      if not parallels.are_parallel(mine.stretch, theirs.stretch) { continue }
      (first, end) = @window(mine.bounds, theirs.bounds, axis, steps)
      for index in first..end {
        moved = mine.stretch.shifted(axis.shift(steps[index]))
        score = trade.side_by_side_cost(@hall, moved, theirs.stretch, mine.color == theirs.color)
        costs[index] += spots.score_weight * score
      }
    }
  }

  costs
}

// Tries the few steps that have the lowest estimates.
pub fn Setting.slide(self, edit choice: Choice, axis: Axis, take steps: List<Int>) {
  steps.sort_by_int(step => step)
  steps.dedup()
  start = copy choice.spot
  costs = @estimates(start, axis, steps)
  var order = List.filled_by(steps.size, index => index)
  order.sort_by_int(index => costs[index])
  for index in order.first_items(shortlist_size) {
    if steps[index] != 0 {
      choice.keep_cheaper(@judge(start.shifted(axis.shift(steps[index]))))
    }
  }
}

// The middles of whatever another spot has that might be this one's equal: all of it, or one of the
// fixed courts. Counting parts is enough, since a jump is judged before it's taken.
//
// Sliding can miss an equal, since the estimates take close lines for near-parallels. Landing
// doesn't make up for that. It never moves a court with copies or the fixed courts, and it comes
// after a round, too late for the other courts to be laid around the pair.
fn middles_of_likely_equals(spot: Spot, other: Spot) -> List<Point> {
  if other.parts.size == spot.parts.size { return [other.middle()] }
  if other.occupant is :free_court(_) { return [] }
  other.parts_by_court()
    .filter(court => court.size == spot.parts.size)
    .map(court => parts.outline_of(court).middle())
}

// The shifts that are worth a jump.
pub fn Setting.jumps(self, spot: Spot, guides: [Part]) -> Set<Point> {
  reach = spot.reach(@others)
  var shifts = Set<Point>()

  // Sliding would rarely share an arc or a slant, which has to be right along both axes at once.
  for mine in spot.parts {
    if mine.stretch.track.is_square() { continue }
    for theirs in guides {
      alignment = mine.stretch.alignment_with(theirs.stretch) else continue
      for shift in [alignment.at_start, alignment.at_end] {
        if reach.has(shift) { shifts.add(shift) }
      }
    }
  }

  for other in @others {
    for middle in middles_of_likely_equals(spot, other) {
      shift = middle.minus(spot.middle())
      if reach.has(shift) { shifts.add(shift) }
    }
  }

  shifts
}

// Tries a few of the shifts, picked at random.
pub fn Setting.jump(self, edit choice: Choice, shifts: Set<Point>, edit rng: Rng) {
  start = copy choice.spot
  for shift in rng.sample(shifts.keys(), shortlist_size) {
    choice.keep_cheaper(@judge(start.shifted(shift)))
  }
}

pub fn Setting.improve(self, edit choice: Choice, first_axis: Axis, edit rng: Rng) {
  for axis in first_axis.zigzag() {
    steps = @stops(choice.spot, @overlay.parts, axis)
    @slide(edit choice, axis, steps)
  }

  shifts = @jumps(choice.spot, @overlay.parts)
  @jump(edit choice, shifts, edit rng)
}
