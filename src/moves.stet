// Finds a good spot for one court while the others stay as they are. Its copies move all together,
// then by columns and rows, and then one at a time.
import random { Rng }
import ./grids
import ./halls { Hall }
import ./overlays { Overlay }
import ./parallels
import ./parts { Part }
import ./shapes { Bounds, Point, origin }
import ./spots { Pose, Spot }
import ./trade

// How many of the spots that look promising are scored in full, in one move.
const shortlist_size = 6

type Axis = east | north

fn Axis.of(self, point: Point) -> Int {
  match self {
    :east => point.x
    :north => point.y
  }
}

fn Axis.across(self) -> Axis {
  match self {
    :east => :north
    :north => :east
  }
}

fn Axis.shift(self, step: Int) -> Point {
  match self {
    :east => Point { x: step, y: 0 }
    :north => Point { x: 0, y: step }
  }
}

data Choice { spot: Spot, cost: Int }

// The copies of a court that stay where they are, while the rest of them move.
data Fellows { shifts: List<Point>, pose: read Pose }

fn Fellows.allow(self, spot: Spot, shift: Point) -> Bool {
  pitch = @pose.grid.pitch
  spot.shifts.all(own => @shifts.all(other => grids.can_both_stand(own.plus(shift), other, pitch)))
}

// How far one copy might best be from the next along an axis: as near as it may be, or where their
// parts just clear each other.
fn Fellows.distances(self, hall: Hall, axis: Axis) -> List<Int> {
  pitch = axis.of(@pose.grid.pitch)
  own_sides = sides(@pose.parts, axis)
  var found: List<Int> = [pitch]
  for gap in [hall.spacing, hall.line_width] {
    for front in own_sides {
      for back in own_sides {
        if front + gap - back <= pitch { break }
        found.push(front + gap - back)
      }
    }
  }

  found
}

// The steps that put a copy in a fellow's row or column, or just beside it.
fn Fellows.stops(self, hall: Hall, spot: Spot, axis: Axis) -> List<Int> {
  offsets = @distances(hall, axis).flat_map(distance => [-distance, distance]) + [0]
  in_line = spot.shifts.flat_map(own => @shifts.map(other => axis.of(other.minus(own))))
  Set.of(in_line).keys().flat_map(step => offsets.map(offset => step + offset))
}

// The shifts that put a copy where one of their rows meets one of their columns.
fn Fellows.shifts_to_fill(self, spot: Spot) -> List<Point> {
  @shifts.flat_map(
    column => @shifts.map(row => Point { x: column.x, y: row.y }.minus(spot.shifts[0]))
  )
}

// What a court has to fit in with.
data Setting {
  hall: read Hall,
  others: [Spot],    // These include any fellows.
  overlay: Overlay,  // That of the others.
  // What to line up with. A copy can't lie on a fellow, so their parts are left out.
  guides: List<Part>,
  fellows: Fellows? = none,
}

fn Setting.judge(self, take spot: Spot) -> Choice {
  Choice { cost: spot.cost(@hall, @others, @overlay), spot }
}

fn Choice.keep_cheaper(edit self, take other: Choice) {
  if other.cost < @cost { self = other }
}

// Where parts begin and end along an axis.
fn sides(parts: [Part], axis: Axis) -> List<Int> {
  var found = parts.flat_map(part => [axis.of(part.bounds.low), axis.of(part.bounds.high)])
  found.sort()
  found.dedup()
  found
}

fn Setting.steps_to_middles(self, spot: Spot, axis: Axis) -> List<Int> {
  @others.map(other => axis.of(other.middle().minus(spot.middle())))
}

// The steps along an axis at which the cost can be lowest: where two parts line up, where they just
// clear each other, where the court is central, and against the walls.
fn Setting.stops(self, spot: Spot, reach: Bounds, axis: Axis) -> List<Int> {
  low = axis.of(reach.low)
  high = axis.of(reach.high)
  offsets = [0, @hall.spacing, -@hall.spacing, @hall.line_width, -@hall.line_width]
  var steps = @steps_to_middles(spot, axis).filter(step => low <= step <= high)
  steps.extend([low, high])
  their_sides = sides(@guides, axis)
  for mine in sides(spot.parts, axis) {
    for theirs in their_sides {
      for offset in offsets {
        step = theirs - mine + offset
        if low <= step <= high { steps.push(step) }
      }
    }
  }

  if @fellows is some(fellows) {
    steps.append(fellows.stops(@hall, spot, axis))
    steps.retain(step => low <= step <= high and fellows.allow(spot, axis.shift(step)))
  }

  steps.sort_by_int(step => step)
  steps.dedup()
  steps
}

fn straight_paint(parts: [Part]) -> List<Part> {
  parts.filter(part => part.is_paint() and part.stretch.track is :straight(_))
}

// Where the steps that bring one rectangle into range of another begin and end, in a sorted list.
fn Setting.window(self, mine: Bounds, theirs: Bounds, axis: Axis, steps: [Int]) -> (Size, Size) {
  range = parts.range(@hall)
  low = theirs.low.minus(mine.high)
  high = theirs.high.minus(mine.low)
  if axis.across().of(low) >= range or axis.across().of(high) <= -range { return (0, 0) }
  (
    steps.partition_point(step => step <= axis.of(low) - range),
    steps.partition_point(step => step < axis.of(high) + range),
  )
}

// Estimates the cost at each step from parallel straight lines alone, which are most of it and are
// quick to score. Each pair is only tried at the steps that bring it into range.
fn Setting.estimates(self, spot: Spot, axis: Axis, steps: [Int]) -> List<Int> {
  central = @steps_to_middles(spot, axis)
  var costs = steps.map(step => central.sum(other => (other - step).abs()))
  my_lines = straight_paint(spot.parts)
  for theirs in straight_paint(@overlay.parts) {
    (nearing, past) = @window(spot.outline, theirs.bounds, axis, steps)
    if nearing == past { continue }
    for mine in my_lines {
      if not parallels.are_parallel(mine.stretch, theirs.stretch) { continue }
      (first, end) = @window(mine.bounds, theirs.bounds, axis, steps)
      for index in first..end {
        moved = mine.stretch.shifted(axis.shift(steps[index]))
        score = trade.side_by_side_cost(@hall, moved, theirs.stretch, mine.color == theirs.color)
        costs[index] += spots.score_weight * score
      }
    }
  }

  costs
}

fn Setting.slide(self, edit choice: Choice, axis: Axis) {
  start = copy choice.spot
  steps = @stops(start, start.reach(@others), axis)
  costs = @estimates(start, axis, steps)
  var order = List.filled_by(steps.size, index => index)
  order.sort_by_int(index => costs[index])
  for index in order.first_items(shortlist_size) {
    if steps[index] != 0 {
      choice.keep_cheaper(@judge(start.shifted(axis.shift(steps[index]))))
    }
  }
}

// The shifts that put one arc or slanted line on another. Sliding would rarely find these, since
// they have to be right along both axes at once.
fn shifts_to_share(mine: Part, theirs: Part) -> List<Point> {
  match (mine.stretch.track, theirs.stretch.track) {
    (:circle(a), :circle(b)) if a.radius == b.radius => [b.center.minus(a.center)]
    (:straight(a), :straight(b)) if a.heading == b.heading and a.heading.x * a.heading.y != 0 => [
      Point.nearest(theirs.stretch.start() - mine.stretch.start()),
      Point.nearest(theirs.stretch.end() - mine.stretch.end()),
    ]
    else => []
  }
}

fn Setting.jump(self, edit choice: Choice, edit rng: Rng) {
  start = copy choice.spot
  reach = start.reach(@others)
  var shifts = Set<Point>()
  for mine in start.parts {
    for theirs in @guides {
      shifts.extend(shifts_to_share(mine, theirs).filter(shift => reach.has(shift)))
    }
  }

  // Sliding can miss an equal court, since the estimates take close lines for near-parallels.
  for other in @others {
    for middle in other.middles_to_match(@hall, start.parts.size) {
      shift = middle.minus(start.middle())
      if reach.has(shift) { shifts.add(shift) }
    }
  }

  if @fellows is some(fellows) {
    shifts.extend(fellows.shifts_to_fill(start))
    shifts.retain(shift => reach.has(shift) and fellows.allow(start, shift))
  }

  for shift in rng.sample(shifts.keys(), shortlist_size) {
    choice.keep_cheaper(@judge(start.shifted(shift)))
  }
}

fn Setting.improve(self, edit choice: Choice, first_axis: Axis, edit rng: Rng) {
  for axis in [first_axis, first_axis.across(), first_axis] { @slide(edit choice, axis) }
  @jump(edit choice, edit rng)
}

// Improves some of a court's copies, as if the rest were another court.
fn Setting.move_copies(self, edit choice: Choice, pose: Pose, moving: [Point], edit rng: Rng) {
  if moving.size == choice.spot.shifts.size { return }
  staying = pose.at(choice.spot.shifts.filter(shift => not moving.has(shift)))
  var overlay = @overlay
  staying.add_to(@hall, edit overlay)
  fellows = Fellows { shifts: staying.shifts, pose }
  others = @others + [staying]
  setting = Setting { hall: @hall, others, overlay, guides: @guides, fellows }
  var moved = setting.judge(pose.at(copy moving, after: staying.shifts.size))
  setting.improve(edit moved, :east, edit rng)
  if moved.spot.shifts == moving { return }

  // Their numbers go by where they all stand, so the court is judged again as a whole. A tie is
  // taken, since a middle column has to close up before the one beyond it can.
  whole = @judge(pose.at(staying.shifts + moved.spot.shifts))
  if whole.cost <= choice.cost { choice = whole }
}

fn Setting.rearrange(self, edit choice: Choice, pose: Pose, edit rng: Rng) {
  if choice.spot.shifts.size == 1 { return }
  for axis in Axis.all {
    var lanes = choice.spot.shifts.group_by(shift => axis.of(shift)).values()
    lanes.retain(lane => lane.size > 1)
    rng.shuffle(edit lanes)
    for lane in lanes { @move_copies(edit choice, pose, lane, edit rng) }
  }

  var singles = copy choice.spot.shifts
  rng.shuffle(edit singles)
  for single in singles { @move_copies(edit choice, pose, [single], edit rng) }
}

fn setting_of(hall: Hall, others: [Spot]) -> Setting {
  overlay = spots.overlay_of(hall, others)
  Setting { hall, others, guides: overlay.parts, overlay }
}

// Returns a spot that costs no more than this one, with the same turn.
pub fn nudged(hall: Hall, poses: [Pose], spot: Spot, others: [Spot], edit rng: Rng) -> Spot {
  setting = setting_of(hall, others)
  var choice = setting.judge(spot)
  setting.improve(edit choice, :east, edit rng)
  pose = poses.first_where(pose => pose.turn == spot.turn) else panic("a spot comes from a pose")
  setting.rearrange(edit choice, pose, edit rng)
  choice.spot
}

// Drops a court at random in each of its poses, improves each, and returns the cheapest.
pub fn fresh_spot(hall: Hall, poses: [Pose], others: [Spot], edit rng: Rng) -> Spot {
  setting = setting_of(hall, others)
  var choices = List<Choice>()
  for pose in poses {
    count = pose.count
    start = pose.at(if count == 1 { [origin] } else { pose.grid.random_shifts(count, edit rng) })
    reach = start.reach(others)
    shift = Point {
      x: rng.between(reach.low.x, reach.high.x),
      y: rng.between(reach.low.y, reach.high.y),
    }

    var choice = setting.judge(start.shifted(shift))
    setting.improve(edit choice, if rng.chance(0.5) { :east } else { :north }, edit rng)
    setting.rearrange(edit choice, pose, edit rng)
    choices.push(choice)
  }

  (choices.min_by(choice => choice.cost) else panic("a court that fits has a pose")).spot
}
