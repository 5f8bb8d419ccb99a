// The places that the search tries for a court, and what each adds to the cost of the floor.
//
// Only the courts' positions relative to each other affect the cost. So one court may go anywhere
// that would fit once the others had slid as a group, and `centered` does that sliding afterward.
//
// The fixed courts are searched as one spot, which only fits the hall where it's been put. So
// moving that spot really moves all the other courts the opposite way.
import ./grids { Grid }
import ./halls { Count, Hall }
import ./layouts
import ./overlays { Overlay }
import ./parts { Part, outline_of, parts_of }
import ./shapes { Bounds, Placement, Point, Turn, origin }

// A free court, which is one with no `at`, that's been turned but not shifted. `court` is its place
// in the description.
pub data Pose {
  court: Size,
  count: Count,
  turn: Turn,
  parts: List<Part>,
  outline: Bounds,
  grid: Grid,
}

fn Pose.looks_like(self, other: Pose) -> Bool {
  shift = other.outline.low.minus(@outline.low)
  Set.of(@parts.map(part => part.stretch.shifted(shift)))
    == Set.of(other.parts.map(part => part.stretch))
}

// How many courts outrank this one, counting each of their copies.
fn rank_of(hall: Hall, index: Size) -> Size {
  priority = hall.courts[index].priority
  hall.courts[..index].sum(other => if other.priority >= priority { other.count } else { 0 })
    + hall.courts[index + 1..].sum(other => if other.priority > priority { other.count } else { 0 })
}

// The turns with which all of a court's copies fit, apart from any that looks like an earlier one.
pub fn poses_of(hall: Hall, index: Size) -> List<Pose> {
  court = hall.courts[index]
  var poses = List<Pose>()
  for turn in Turn.all {
    grid = layouts.grid_for(hall, court, turn) else continue
    if grid.capacity() < court.count { continue }
    marks = court.marks.map(mark => mark.placed(Placement { turn, shift: origin }))
    parts = parts_of(hall, marks, court.color, rank_of(hall, index))
    pose = Pose {
      court: index,
      count: court.count,
      turn,
      parts,
      outline: layouts.outline(court, turn),
      grid,
    }

    if not poses.any(earlier => earlier.looks_like(pose)) { poses.push(pose) }
  }

  poses
}

// Where a free court's copies stand. There's a shift for each, in order of number.
pub data Copies { court: Size, turn: Turn, shifts: List<Point> }

fn Copies.shifted(self, shift: Point) -> Copies {
  Copies { court: @court, turn: @turn, shifts: @shifts.map(own => own.plus(shift)) }
}

pub fn Copies.placements(self) -> List<Placement> {
  @shifts.map(shift => Placement { turn: @turn, shift })
}

pub type Occupant = free_court(Copies) | fixed_courts

// A place for a free court with its copies, or for all the fixed courts.
pub data Spot {
  occupant: Occupant,
  parts: List<Part>,  // Those of each court or copy in turn.
  outline: Bounds,
  slack: Bounds,  // The further shifts with which it fits the hall.
}

// This is only for a spot that came from a pose.
pub fn Spot.copies(self) -> read Copies {
  :free_court(copies) = @occupant else panic("a pose's spot has a free court")
  copies
}

// The fixed courts, where they've been put. Returns none if there are none.
fn fixed_spot(hall: Hall) -> Spot? {
  var parts = List<Part>()
  for index, court in hall.courts {
    for earlier, placement in layouts.fixed_placements(court) {
      marks = court.marks.map(mark => mark.placed(placement))
      parts.append(parts_of(hall, marks, court.color, rank_of(hall, index) + earlier))
    }
  }

  if parts.is_empty() { return none }
  slack = Bounds { low: origin, high: origin }
  Spot { occupant: :fixed_courts, outline: outline_of(parts), parts, slack }
}

// What the search finds a spot for.
pub type Movable = free_court(poses: List<Pose>) | fixed_courts(Spot)

pub fn movables_of(hall: Hall) -> List<Movable> {
  var movables = List<Movable>()
  for index, court in hall.courts {
    if not court.is_fixed() { movables.push(:free_court(poses_of(hall, index))) }
  }

  if fixed_spot(hall) is some(spot) { movables.push(:fixed_courts(spot)) }
  movables
}

pub fn Spot.holds(self, movable: Movable) -> Bool {
  match movable {
    :free_court(poses) => @occupant is :free_court(copies) and copies.court == poses[0].court
    :fixed_courts(_) => @occupant is :fixed_courts
  }
}

// All the poses of their court.
pub fn Copies.poses_in(self, movables: [Movable]) -> [Pose] {
  for movable in movables {
    if movable is :free_court(poses) and poses[0].court == @court { return poses }
  }

  panic("copies come from a pose")
}

fn extent_of(shifts: [Point]) -> Bounds {
  var extent = Bounds.between(shifts[0], shifts[0])
  for shift in shifts { extent = extent.joined(Bounds.between(shift, shift)) }
  extent
}

// `after` is how many more of the court's copies outrank these.
pub fn Pose.at(self, take shifts: List<Point>, after: Size = 0) -> Spot {
  shifts.sort_by(grids.numbering_order)
  var parts = List<Part>()
  for index, shift in shifts {
    parts.append(@parts.map(part => Part {
      ..part.shifted(shift),
      rank: part.rank + after + index,
    }))
  }

  extent = extent_of(shifts)
  allowed = @grid.allowed
  Spot {
    occupant: :free_court(Copies { court: @court, turn: @turn, shifts }),
    parts,
    outline: Bounds { low: @outline.low.plus(extent.low), high: @outline.high.plus(extent.high) },
    slack: Bounds { low: allowed.low.minus(extent.low), high: allowed.high.minus(extent.high) },
  }
}

pub fn Spot.shifted(self, shift: Point) -> Spot {
  Spot {
    occupant: match @occupant {
      :free_court(copies) => :free_court(copies.shifted(shift))
      :fixed_courts => :fixed_courts
    },
    parts: @parts.map(part => part.shifted(shift)),
    outline: @outline.shifted(shift),
    slack: @slack.shifted(origin.minus(shift)),
  }
}

pub fn Spot.middle(self) -> Point { @outline.middle() }

// The parts of each fixed court, or of each copy, since a copy counts as a court of its own.
pub fn Spot.parts_by_court(self) -> List<[Part]> { @parts.chunks_by(part => part.rank) }

// The further shifts with which all of these courts fit.
fn group_slack(spots: [Spot]) -> Bounds {
  require spots.size > 0

  var slack = spots[0].slack
  for spot in spots {
    slack.low = Point {
      x: max(slack.low.x, spot.slack.low.x),
      y: max(slack.low.y, spot.slack.low.y),
    }

    slack.high = Point {
      x: min(slack.high.x, spot.slack.high.x),
      y: min(slack.high.y, spot.slack.high.y),
    }
  }

  slack
}

// The further shifts with which a court can join the others.
pub fn Spot.reach(self, others: [Spot]) -> Bounds {
  if others.is_empty() { return @slack }
  group = group_slack(others)
  Bounds { low: @slack.low.minus(group.high), high: @slack.high.minus(group.low) }
}

// Slides the courts as a group, to leave equal room on opposite sides.
pub fn centered(spots: [Spot]) -> List<Spot> {
  shift = group_slack(spots).middle()
  spots.map(spot => spot.shifted(shift))
}

// A millimeter of score counts as much as a meter between two courts' middles, or between a court's
// outermost copies. Those distances are there to settle ties, in favor of a symmetrical floor.
pub const score_weight = 1000

pub fn overlay_of(hall: Hall, spots: [Spot]) -> Overlay {
  var overlay = Overlay.new()
  for spot in spots { spot.add_to(hall, edit overlay) }
  overlay
}

pub fn Spot.add_to(self, hall: Hall, edit overlay: Overlay) {
  for parts in @parts_by_court() { overlay.add(hall, parts) }
}

// Each court or copy is scored on a floor that has those before it.
pub fn Spot.score(self, hall: Hall, overlay: Overlay) -> Int {
  courts = @parts_by_court()
  if courts.size == 1 { return overlay.score_for(hall, @parts) }
  var score = 0, so_far = copy overlay
  for parts in courts {
    score += so_far.score_for(hall, parts)
    so_far.add(hall, parts)
  }

  score
}

// How far it is from the first column to the last, and from the first row to the last.
fn Copies.spread(self) -> Int {
  Bounds { low, high } = extent_of(@shifts)
  high.x - low.x + high.y - low.y
}

fn Copies.untidiness(self) -> Int {
  // One court keeps the first of its best turns, but copies only find their best places by chance.
  turning = Int(@shifts.size > 1 and @turn != :unturned)
  @spread() + turning
}

// The part of a cost that's only there to settle ties.
pub fn Spot.untidiness(self, others: [Spot]) -> Int {
  distance = others.sum(other => {
    apart = @middle().minus(other.middle())
    apart.x.abs() + apart.y.abs()
  })

  match @occupant {
    :free_court(copies) => distance + copies.untidiness()
    :fixed_courts => distance
  }
}

// `overlay` is that of the others.
pub fn Spot.cost(self, hall: Hall, others: [Spot], overlay: Overlay) -> Int {
  score_weight * @score(hall, overlay) + @untidiness(others)
}

pub fn total_score(hall: Hall, spots: [Spot]) -> Int {
  var total = 0, overlay = Overlay.new()
  for spot in spots {
    total += spot.score(hall, overlay)
    spot.add_to(hall, edit overlay)
  }

  total
}

pub fn total_cost(hall: Hall, spots: [Spot]) -> Int {
  var total = score_weight * total_score(hall, spots)
  for index, spot in spots { total += spot.untidiness(spots[..index]) }
  total
}
