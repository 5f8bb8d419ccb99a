// Where courts may lie in a hall. A Layout can't be made with a margin that's outside the walls,
// with copies that are too close, or with a fixed court that's somewhere else.
import ./grids { Grid, Pitch }
import ./halls { CopyId, Court, Hall, Position }
import ./shapes { Bounds, Mark, Placement, Point, Turn, origin }

// How far the middle of a line has to be from a wall. Even with no margin, its paint needs room.
pub fn clearance(hall: Hall, court: Court) -> Int {
  claim result >= court.margin and 2 * result >= hall.line_width
  claim result == court.margin or 2 * result <= hall.line_width + 1

  max(court.margin, hall.line_width.ceil_div(2))
}

fn is_clear_of_walls(bounds: Bounds, hall_size: Point, gap: Int) -> Bool {
  gap <= bounds.low.x
    and bounds.high.x <= hall_size.x - gap
    and gap <= bounds.low.y
    and bounds.high.y <= hall_size.y - gap
}

fn placed_bounds(mark: Mark, placement: Placement) -> Bounds { mark.placed(placement).bounds() }

fn fits(hall: Hall, court: Court, placement: Placement) -> Bool {
  gap = clearance(hall, court)
  court.marks.all(mark => is_clear_of_walls(placed_bounds(mark, placement), hall.size, gap))
}

fn turned_bounds(mark: Mark, turn: Turn) -> Bounds {
  mark.placed(Placement { turn, shift: origin }).bounds()
}

// The bounds of a court that's been turned but not shifted.
pub fn outline(court: Court, turn: Turn) -> Bounds {
  claim every mark in court.marks {
    part = turned_bounds(mark, turn)
    result.low.x <= part.low.x
      and result.low.y <= part.low.y
      and part.high.x <= result.high.x
      and part.high.y <= result.high.y
  }

  claim every mark in court.marks { turned_bounds(mark, turn) returns _ }
  claim any mark in court.marks { turned_bounds(mark, turn).low.x == result.low.x }
  claim any mark in court.marks { turned_bounds(mark, turn).low.y == result.low.y }
  claim any mark in court.marks { turned_bounds(mark, turn).high.x == result.high.x }
  claim any mark in court.marks { turned_bounds(mark, turn).high.y == result.high.y }

  var bounds = turned_bounds(court.marks[0], turn)
  for mark in court.marks { bounds = bounds.joined(turned_bounds(mark, turn)) }
  bounds
}

// The smallest hall that would hold a court without turning it.
pub fn room_needed(hall: Hall, court: Court) -> Point {
  bounds = outline(court, :unturned)
  gaps = 2 * clearance(hall, court)
  bounds.high.minus(bounds.low).plus(Point { x: gaps, y: gaps })
}

// All the shifts with which a turned court fits, or none if it's too large.
pub fn allowed_shifts(hall: Hall, court: Court, turn: Turn) -> Bounds? {
  claim every shift: Point {
    (result is some(shifts) and shifts.has(shift)) == every mark in court.marks {
      part = turned_bounds(mark, turn)
      room = clearance(hall, court)
      room <= part.low.x + shift.x
        and part.high.x + shift.x <= hall.size.x - room
        and room <= part.low.y + shift.y
        and part.high.y + shift.y <= hall.size.y - room
    }
  }

  gap = clearance(hall, court)
  corner = Point { x: gap, y: gap }
  bounds = outline(court, turn)
  low = corner.minus(bounds.low)
  high = hall.size.minus(corner).minus(bounds.high)
  if low.x <= high.x and low.y <= high.y { Bounds { low, high } } else { none }
}

// Two columns or rows are at least a millimeter apart, even if the court is just one line.
fn pitch(court: Court, turn: Turn) -> Pitch {
  bounds = outline(court, turn)
  size = bounds.high.minus(bounds.low)
  Point { x: max(size.x + court.between, 1), y: max(size.y + court.between, 1) }
}

// Where a turned court's copies may stand, or none if it's too large.
pub fn grid_for(hall: Hall, court: Court, turn: Turn) -> Grid? {
  Grid { allowed: try allowed_shifts(hall, court, turn), pitch: pitch(court, turn) }
}

fn how_many_fit(hall: Hall, court: Court, turn: Turn) -> Int {
  claim grid_for(hall, court, turn) returns _

  if grid_for(hall, court, turn) is some(grid) { grid.capacity() } else { 0 }
}

// How many copies of a court would fit, with the better turn.
pub fn most_that_fit(hall: Hall, court: Court) -> Int {
  claim every turn: Turn { how_many_fit(hall, court, turn) <= result }

  Turn.all.map(turn => how_many_fit(hall, court, turn)).max() else panic("there are turns")
}

// The shift that puts a turned court at a position.
fn shift_to(court: Court, position: Position) -> Point {
  position.corner.minus(outline(court, position.turn).low)
}

// One for each copy of a fixed court, in order of number.
pub fn fixed_placements(court: Court) -> List<Placement> {
  court.fixed_at
    .sorted_by(position => grids.numbering_order(position.corner))
    .map(position => Placement { turn: position.turn, shift: shift_to(court, position) })
}

// Why a court can't be where it's fixed.
pub type Misplacement =
  | near_wall(Position)
  | mixed_turns(Position, Position)
  | out_of_line(Position, Position)

// The outline of a court that's at a position.
fn outline_at(court: Court, position: Position) -> Bounds {
  outline(court, position.turn).shifted(shift_to(court, position))
}

spec fn may_both_be_fixed(court: Court, a: Position, b: Position) -> Bool {
  a.turn == b.turn
    and are_in_rows_and_columns(outline_at(court, a), outline_at(court, b), court.between)
}

// Whether a court's first `count` positions keep the rules.
spec fn may_be_fixed(hall: Hall, court: Court, count: Int) -> Bool {
  every j in 0..count {
    outline_at(court, court.fixed_at[j]) returns _
      and clearance(hall, court) returns _
      and is_clear_of_walls(outline_at(court, court.fixed_at[j]), hall.size, clearance(hall, court))
      and every i in 0..j {
        may_both_be_fixed(court, court.fixed_at[i], court.fixed_at[j])
      }
  }
}

pub fn misplacement(hall: Hall, court: Court) -> Misplacement? {
  // Positions are refused just if one is too near a wall, or two copies may not stand so.
  claim (result is none) == may_be_fixed(hall, court, court.fixed_at.size)

  for index, position in court.fixed_at {
    if not is_clear_of_walls(outline_at(court, position), hall.size, clearance(hall, court)) {
      return :near_wall(position)
    }

    for earlier in court.fixed_at[..index] {
      if earlier.turn != position.turn { return :mixed_turns(earlier, position) }
      if not grids.can_both_stand(earlier.corner, position.corner, pitch(court, position.turn)) {
        return :out_of_line(earlier, position)
      }
    }
  }

  none
}

// From here on, each copy is a court of its own.
pub data PlacedCourt { id: CopyId, court: Court, placement: Placement, marks: List<Mark> }

pub fn PlacedCourt.name(self) -> Text { @court.name_of_copy(@id.number) }

pub fn PlacedCourt.outline(self) -> Bounds {
  outline(@court, @placement.turn).shifted(@placement.shift)
}

pub fn PlacedCourt.position(self) -> Position {
  Position { corner: @outline().low, turn: @placement.turn }
}

fn PlacedCourt.may_follow(self, earlier: PlacedCourt) -> Bool {
  claim if result and @court == earlier.court { are_in_order(earlier, self) }

  if @id.court != earlier.id.court { return true }
  corner = @outline().low
  before = earlier.outline().low
  @placement.turn == earlier.placement.turn
    and grids.can_both_stand(before, corner, pitch(@court, @placement.turn))
    and grids.numbering_order(before) < grids.numbering_order(corner)
}

// Whether two copies may have these outlines.
spec fn are_in_rows_and_columns(a: Bounds, b: Bounds, between: Int) -> Bool {
  (a.low.x == b.low.x or b.low.x - a.high.x >= between or a.low.x - b.high.x >= between)
    and (a.low.y == b.low.y or b.low.y - a.high.y >= between or a.low.y - b.high.y >= between)
    and a.low != b.low
}

spec fn are_in_order(first: PlacedCourt, second: PlacedCourt) -> Bool {
  if first.id.court != second.id.court { return true }
  first.placement.turn == second.placement.turn
    and first.outline() returns _
    and second.outline() returns _
    and are_in_rows_and_columns(first.outline(), second.outline(), second.court.between)
    and (first.outline().low.y, first.outline().low.x)
      < (second.outline().low.y, second.outline().low.x)
}

pub type Layout { pub readonly hall: Hall, pub readonly courts: List<PlacedCourt> }
  // Every copy of every court is there, and has only been turned and shifted, in one piece.
  claim @courts.map(placed => placed.id) == @hall.copies()
  claim every placed in @courts { @hall.courts.get(placed.id.court) == placed.court }
  claim every placed in @courts {
    placed.marks == placed.court.marks.map(mark => mark.placed(placed.placement))
  }
  // Every safety margin is inside the walls.
  claim every placed in @courts {
    every mark in placed.marks {
      bounds = mark.bounds()
      bounds.low.x - placed.court.margin >= 0
        and bounds.low.y - placed.court.margin >= 0
        and bounds.high.x + placed.court.margin <= @hall.size.x
        and bounds.high.y + placed.court.margin <= @hall.size.y
    }
  }
  // So is all the paint, however small the margin.
  claim every placed in @courts {
    every mark in placed.marks {
      bounds = mark.bounds()
      2 * min(bounds.low.x, bounds.low.y) >= @hall.line_width
        and 2 * min(@hall.size.x - bounds.high.x, @hall.size.y - bounds.high.y) >= @hall.line_width
    }
  }
  // A court's copies have one turn, stand in rows and columns, and are numbered from the southwest.
  claim every j in 0..@courts.size {
    every i in 0..j { are_in_order(@courts[i], @courts[j]) }
  }
  // Each copy of a fixed court is at one of its positions, with that turn.
  claim every placed in @courts {
    placed.court.fixed_at.is_empty()
      or (placed.position() returns _ and placed.court.fixed_at.has(placed.position()))
  }

// Takes a placement for each copy. Returns none if any of them doesn't fit, isn't where it's fixed,
// or is out of place among its fellows.
pub fn Layout.of(hall: Hall, placements: [Placement]) -> Layout? {
  require placements.size == hall.copies().size
  claim if result is some(layout) {
    layout.hall == hall and layout.courts.map(placed => placed.placement) == placements
  }

  var courts = List<PlacedCourt>()
  for index, id in hall.copies() {
    court = hall.courts[id.court]
    placement = placements[index]
    if not fits(hall, court, placement) { return none }
    marks = court.marks.map(mark => mark.placed(placement))
    placed = PlacedCourt { id, court, placement, marks }
    if court.is_fixed() and not court.fixed_at.has(placed.position()) { return none }
    if not courts.all(earlier => placed.may_follow(earlier)) { return none }
    courts.push(placed)
  }

  Layout { hall, courts }
}

// Any two marks of two copies are at least `between` apart, along one wall or the other.
pub proof fn copies_keep_apart(layout: Layout, i: Size, j: Size, own: Mark, other: Mark) {
  require i < j < layout.courts.size and layout.courts[i].id.court == layout.courts[j].id.court
  require layout.courts[i].court.marks.has(own) and layout.courts[j].court.marks.has(other)

  spec first = layout.courts[i]
  spec second = layout.courts[j]
  claim if placed_bounds(own, first.placement) returns a
      and placed_bounds(other, second.placement) returns b {
    max(max(a.low.x - b.high.x, b.low.x - a.high.x), max(a.low.y - b.high.y, b.low.y - a.high.y))
      >= first.court.between
  }

  bounds_shift_with_a_mark(own, first.placement)
  bounds_shift_with_a_mark(other, second.placement)
}

// A position is how far a court's nearest marks are from the west and south walls.
pub proof fn position_is_of_the_nearest_marks(placed: PlacedCourt) {
  claim if placed.position() returns position {
    position.turn == placed.placement.turn
      and (every mark in placed.court.marks {
        if placed_bounds(mark, placed.placement) returns bounds {
          position.corner.x <= bounds.low.x and position.corner.y <= bounds.low.y
        }
      })
      and (any mark in placed.court.marks {
        if placed_bounds(mark, placed.placement) returns bounds {
          bounds.low.x == position.corner.x
        }
      })
      and (any mark in placed.court.marks {
        if placed_bounds(mark, placed.placement) returns bounds {
          bounds.low.y == position.corner.y
        }
      })
  }
}

proof fn bounds_shift_with_a_mark(mark: Mark, placement: Placement) {
  claim if placed_bounds(mark, placement) returns placed
      and turned_bounds(mark, placement.turn) returns turned {
    placed == turned.shifted(placement.shift)
  }
}

// However many copies can stand inside the walls, `how_many_fit` counts at least that many.
pub proof fn no_more_copies_fit(hall: Hall, court: Court, turn: Turn, shifts: [Point]) {
  require every shift in shifts {
    is_clear_of_walls(outline(court, turn).shifted(shift), hall.size, clearance(hall, court))
  }

  require every j in 0..shifts.size {
    every i in 0..j {
      are_in_rows_and_columns(
        outline(court, turn).shifted(shifts[i]),
        outline(court, turn).shifted(shifts[j]),
        court.between,
      )
    }
  }

  claim if how_many_fit(hall, court, turn) returns most { shifts.size <= most }

  if shifts.size > 0 and grid_for(hall, court, turn) returns found {
    prove found is some(grid) and grid.allowed.has(shifts[0])
    if found is some(grid) { grids.each_copy_needs_a_cell(grid, shifts) }
  }
}
