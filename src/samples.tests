// Marks and courts for tests, and plain geometry to judge them by, which doesn't use tracks.
import vectors { vec2 }
import ./colors { Color }
import ./floors { Floor }
import ./halls { Court, Hall }
import ./layouts { Layout }
import ./shapes { Arc, Mark, Placement, Point, Segment, Vector }

// A coarse grid, so that marks often touch, overlap or run side by side.
pub type Grid = Int where 0 <= it <= 6
pub type Eighths = Int where 0 <= it <= 7

pub type Sketch =
  | east(x: Grid, y: Grid, length: Grid)
  | north(x: Grid, y: Grid, length: Grid)
  | slanted(x: Grid, y: Grid, run: Grid, rise: Grid)
  | arc(x: Grid, y: Grid, radius: Grid, start: Eighths, sweep: Eighths)

pub fn line(x1: Int, y1: Int, x2: Int, y2: Int) -> Mark {
  :line(Segment { from: Point { x: x1, y: y1 }, to: Point { x: x2, y: y2 } })
}

// Takes its angles in degrees.
pub fn arc(x: Int, y: Int, radius: Int, start: Int, sweep: Int) -> Mark {
  :arc(Arc { center: Point { x, y }, radius, start: start * 1000, sweep: sweep * 1000 })
}

// `unit` is the size of the grid's squares.
pub fn Sketch.mark(self, unit: Int) -> Mark {
  match self {
    :east(x, y, length) => line(x * unit, y * unit, (x + length + 1) * unit, y * unit)
    :north(x, y, length) => line(x * unit, (y + length + 1) * unit, x * unit, y * unit)
    :slanted(x, y, run, rise) =>
      line(x * unit, y * unit, (x + run + 1) * unit, (y + rise - 3) * unit)
    :arc(x, y, radius, start, sweep) =>
      arc(x * unit, y * unit, (radius + 1) * unit, start * 45, (sweep + 1) * 45)
  }
}

// The point that's a fraction of the way along a mark.
pub fn point_along(mark: Mark, fraction: F64) -> Vector {
  match mark {
    :line(segment) => segment.from.vector().mix(segment.to.vector(), fraction)
    :arc(curve) => {
      radians = ((F64(curve.start) + F64(curve.sweep) * fraction) / 1000.0).to_radians()
      curve.center.vector() + vec2(radians.cos(), radians.sin()).scale(F64(curve.radius))
    }
  }
}

pub fn distance_to_mark(mark: Mark, point: Vector) -> F64 {
  fraction = match mark {
    :line(segment) => {
      along = segment.to.minus(segment.from).vector()
      (point - segment.from.vector()).dot(along) / along.length_squared()
    }
    :arc(curve) => {
      outward = point - curve.center.vector()
      angle = outward.y.atan2(outward.x).to_degrees() * 1000.0
      (angle - F64(curve.start)).floor_mod(360_000.0) / F64(curve.sweep)
    }
  }

  [0.0, fraction.clamp(0.0, 1.0), 1.0].map(at => (point_along(mark, at) - point).length()).min()
    else panic("there are three")
}

pub fn color(name: Str) -> Color { Color.parse(name) else panic("it's a color") }

// A court that's named after its color.
pub fn court(color_name: Str, priority: Int, marks: [Mark]) -> Court {
  Court { name: color_name, color: color(color_name), priority, margin: 0, marks: copy marks }
}

// Lays the courts as they're described, with their origin in the middle of a 20 m square hall.
pub fn overlaid(courts: [Court], line_width: Size = 50) -> Layout {
  hall = Hall { size: Point { x: 20_000, y: 20_000 }, line_width, courts: copy courts }
  middle = Placement { turn: :unturned, shift: Point { x: 10_000, y: 10_000 } }
  Layout.of(hall, courts.map(_ => middle)) else panic("the courts are small enough")
}

pub fn saved_by_sharing(floor: Floor) -> Int {
  floor.markings.sum(marking => {
    marking.wanted.line.length() - marking.owned_stretches().sum(stretch => stretch.length())
  })
}

pub type Paint = red | blue | green
pub type Rank = Int where 1 <= it <= 3
pub type Sketches = List<Sketch> where 1 <= it.size <= 4
pub data CourtSketch { paint: Paint, priority: Rank, marks: Sketches }
pub type CourtSketches = List<CourtSketch> where 1 <= it.size <= 4

pub fn CourtSketch.court(self, unit: Int) -> Court {
  court(@paint.name, @priority, @marks.map(sketch => sketch.mark(unit)))
}
