// The lines and arcs that make up a court, and the ways to move them. Lengths are whole
// millimeters, x runs east and y runs north, and angles run counterclockwise from east.
import vectors { Vec2, vec2 }

// Angles are in thousandths of a degree.
pub const degree = 1000
pub const quarter_turn = 90 * degree
pub const full_turn = 360 * degree

pub type Angle = Int where 0 <= it < full_turn
pub type Sweep = Int where 0 < it <= full_turn
pub type Radius = Int where it > 0

pub type Vector = Vec2<F64>

pub data Point { x: Int, y: Int }
pub data Segment { from: Point, to: Point } where from != to
pub data Arc { center: Point, radius: Radius, start: Angle, sweep: Sweep }
pub type Mark = line(Segment) | arc(Arc)

pub const origin = Point { x: 0, y: 0 }

pub fn Point.plus(self, other: Point) -> Point { Point { x: @x + other.x, y: @y + other.y } }
pub fn Point.minus(self, other: Point) -> Point { Point { x: @x - other.x, y: @y - other.y } }
pub fn Point.dot(self, other: Point) -> Int { @x * other.x + @y * other.y }
pub fn Point.cross(self, other: Point) -> Int { @x * other.y - @y * other.x }
pub fn Point.vector(self) -> Vector { vec2(F64(@x), F64(@y)) }

// The unit vector at an angle.
pub fn direction(angle: F64) -> Vector {
  radians = (angle / F64(degree)).to_radians()
  vec2(radians.cos(), radians.sin())
}

// Trigonometry is off by far less than this, so a value that's this near a whole number is taken
// to be that number.
pub const tolerance = 0.000_01

pub fn round_down(value: F64) -> Int {
  (value + tolerance).floor().to_int() else panic("a measurement is finite and in range")
}

pub fn round_up(value: F64) -> Int { -round_down(-value) }
pub fn round_nearest(value: F64) -> Int { round_down(value + 0.5) }

pub fn Point.nearest(vector: Vector) -> Point {
  Point { x: round_nearest(vector.x), y: round_nearest(vector.y) }
}

// A rectangle that's square to the walls, including its edges.
pub data Bounds { low: Point, high: Point }

pub fn Bounds.between(a: Point, b: Point) -> Bounds {
  Bounds {
    low: Point { x: min(a.x, b.x), y: min(a.y, b.y) },
    high: Point { x: max(a.x, b.x), y: max(a.y, b.y) },
  }
}

pub fn Bounds.joined(self, other: Bounds) -> Bounds {
  Bounds {
    low: Point { x: min(@low.x, other.low.x), y: min(@low.y, other.low.y) },
    high: Point { x: max(@high.x, other.high.x), y: max(@high.y, other.high.y) },
  }
}

pub fn Bounds.shifted(self, shift: Point) -> Bounds {
  Bounds { low: @low.plus(shift), high: @high.plus(shift) }
}

pub fn Bounds.middle(self) -> Point {
  Point { x: (@low.x + @high.x).floor_div(2), y: (@low.y + @high.y).floor_div(2) }
}

pub fn Bounds.has(self, point: Point) -> Bool {
  @low.x <= point.x <= @high.x and @low.y <= point.y <= @high.y
}

// Whether two rectangles are less than `distance` apart along both walls.
pub fn Bounds.is_within(self, distance: Int, other: Bounds) -> Bool {
  @low.x < other.high.x + distance
    and other.low.x < @high.x + distance
    and @low.y < other.high.y + distance
    and other.low.y < @high.y + distance
}

// The whole millimeters on either side of a point on a circle about the origin.
fn bounds_at_angle(radius: Int, angle: Int) -> Bounds {
  point = direction(F64(angle)).scale(F64(radius))
  Bounds {
    low: Point { x: round_down(point.x), y: round_down(point.y) },
    high: Point { x: round_up(point.x), y: round_up(point.y) },
  }
}

// An arc reaches furthest at its ends, and wherever it passes due north, south, east or west.
fn bounds_about_center(radius: Int, start: Angle, sweep: Sweep) -> Bounds {
  end = start + sweep
  var bounds = bounds_at_angle(radius, start).joined(bounds_at_angle(radius, end))
  for angle in start.round_up(quarter_turn)..end by quarter_turn {
    bounds = bounds.joined(bounds_at_angle(radius, angle))
  }

  bounds
}

pub fn Mark.bounds(self) -> Bounds {
  claim if self is :line(line) {
    result.low == Point { x: min(line.from.x, line.to.x), y: min(line.from.y, line.to.y) }
      and result.high == Point { x: max(line.from.x, line.to.x), y: max(line.from.y, line.to.y) }
  }

  match self {
    :line(line) => Bounds.between(line.from, line.to)
    :arc(arc) => bounds_about_center(arc.radius, arc.start, arc.sweep).shifted(arc.center)
  }
}

pub table Turn | angle: Int {
  unturned     | 0
  left         | quarter_turn
  half         | 2 * quarter_turn
  right        | 3 * quarter_turn
}

// A turn about the court's own origin, and then a shift.
pub data Placement { turn: Turn, shift: Point }

pub fn Point.placed(self, placement: Placement) -> Point {
  turned = match placement.turn {
    :unturned => self
    :left => Point { x: -@y, y: @x }
    :half => Point { x: -@x, y: -@y }
    :right => Point { x: @y, y: -@x }
  }

  turned.plus(placement.shift)
}

pub fn Mark.placed(self, placement: Placement) -> Mark {
  claim match self {
    :line(line) => result is :line(moved)
      and moved.from == line.from.placed(placement)
      and moved.to == line.to.placed(placement)
    :arc(arc) => result is :arc(moved)
      and moved.center == arc.center.placed(placement)
      and moved.radius == arc.radius
      and moved.sweep == arc.sweep
      and (moved.start - arc.start - placement.turn.angle) % full_turn == 0
  }

  match self {
    :line(line) =>
      :line(Segment { from: line.from.placed(placement), to: line.to.placed(placement) })
    :arc(arc) => :arc(Arc {
      ..arc,
      center: arc.center.placed(placement),
      start: (arc.start + placement.turn.angle) % full_turn,
    })
  }
}

spec fn squared_distance(a: Point, b: Point) -> Int {
  (a.x - b.x) * (a.x - b.x) + (a.y - b.y) * (a.y - b.y)
}

// Positive if going from a to b to c turns left.
pub spec fn winding(a: Point, b: Point, c: Point) -> Int {
  (b.x - a.x) * (c.y - a.y) - (b.y - a.y) * (c.x - a.x)
}

pub proof fn placing_never_stretches_or_mirrors(
  placement: Placement,
  a: Point,
  b: Point,
  c: Point,
) {
  claim squared_distance(a.placed(placement), b.placed(placement)) == squared_distance(a, b)
  claim winding(a.placed(placement), b.placed(placement), c.placed(placement)) == winding(a, b, c)
}

// An arc's ends turn by `angle`, so a court only stays in one piece if its points do too.
pub proof fn points_turn_as_far_as_arcs(turn: Turn) {
  spec east = Point { x: 1, y: 0 }.placed(Placement { turn, shift: origin })
  claim (turn.angle, east.x, east.y) is (0, 1, 0)
    | (90_000, 0, 1)
    | (180_000, -1, 0)
    | (270_000, 0, -1)
}
