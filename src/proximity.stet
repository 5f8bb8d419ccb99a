// Finds where one stretch comes close to another.
//
// Two lines that are square to the walls, as most are, are measured exactly. For any other pair,
// the ground that's within some distance of a stretch is bounded by a curve on either side and a
// circle around each end. A track can only enter or leave it at one of those edges, so the track is
// cut wherever it meets one, and each piece is judged by its middle.
import ./shapes { Vector, degree, full_turn, tolerance }
import ./spans { Span, Spans }
import ./tracks { Circle, Straight, Stretch, Track }

type Edge =
  // The points whose dot product with the unit normal is `level`.
  | line(normal: Vector, level: F64)
  | ring(center: Vector, radius: F64)

fn from_radians(radians: F64) -> F64 { radians.to_degrees() * F64(degree) }
fn angle_of(vector: Vector) -> F64 { from_radians(vector.y.atan2(vector.x)) }

// The same angle, in the turn that begins at the start of the span.
fn angle_after(span: Span, angle: F64) -> F64 {
  F64(span.start) + (angle - F64(span.start)).floor_mod(F64(full_turn))
}

pub fn distance_to(stretch: Stretch, point: Vector) -> F64 {
  position = match stretch.track {
    :straight(line) => line.heading.vector().dot(point)
    :circle(circle) => angle_after(stretch.span, angle_of(point - circle.center.vector()))
  }

  if F64(stretch.span.start) <= position <= F64(stretch.span.end) {
    (stretch.track.point_at(position) - point).length()
  } else {
    min((stretch.start() - point).length(), (stretch.end() - point).length())
  }
}

// Whether a point is at least `distance` from all of an arc's circle, which takes no trigonometry.
fn is_far_from_circle(track: Track, point: Vector, distance: Int) -> Bool {
  track is :circle(circle)
    and ((point - circle.center.vector()).length() - F64(circle.radius)).abs() >= F64(distance)
}

fn edges_around(stretch: Stretch, distance: F64) -> [Edge; 4] {
  sides: [Edge; 2] = match stretch.track {
    :straight(line) => {
      normal = line.heading.vector().perpendicular().scale(stretch.track.step_length())
      level = normal.dot(stretch.start())
      [:line(normal, level - distance), :line(normal, level + distance)]
    }
    :circle(circle) => {
      center = circle.center.vector()
      radius = F64(circle.radius)
      [:ring(center, radius - distance), :ring(center, radius + distance)]
    }
  }

  [sides[0], sides[1], :ring(stretch.start(), distance), :ring(stretch.end(), distance)]
}

// Both of these give the nearest approach to an edge that's missed. A spare cut does no harm, and
// without it a piece could be judged at the one point where it touches an edge.
fn cut_straight(line: Straight, edge: Edge, cut: fn(F64)) {
  heading = line.heading.vector()
  across = heading.perpendicular()
  match edge {
    :line(normal, level) => if normal.dot(heading) != 0.0 {
      cut(
        (level * heading.length_squared() - normal.dot(across) * F64(line.offset))
          / normal.dot(heading)
      )
    }
    :ring(center, radius) => {
      miss = across.dot(center) - F64(line.offset)
      half_chord = max(radius * radius * heading.length_squared() - miss * miss, 0.0).sqrt()
      cut(heading.dot(center) - half_chord)
      cut(heading.dot(center) + half_chord)
    }
  }
}

fn cut_circle(circle: Circle, edge: Edge, cut: fn(F64)) {
  own_radius = F64(circle.radius)
  (toward, cosine) = match edge {
    :line(normal, level) => (normal, (level - normal.dot(circle.center.vector())) / own_radius)
    :ring(center, radius) => {
      between = center - circle.center.vector()
      if between.length() < tolerance { return }
      squares = own_radius * own_radius + between.length_squared() - radius * radius
      (between, squares / (2.0 * own_radius * between.length()))
    }
  }

  spread = from_radians(cosine.clamp(-1.0, 1.0).acos())
  cut(angle_of(toward) - spread)
  cut(angle_of(toward) + spread)
}

// The stretch's ends, and every position between them at which it meets an edge, in order.
fn cuts(stretch: Stretch, edges: [Edge]) -> List<F64> {
  var found = List<F64>()
  for edge in edges {
    match stretch.track {
      :straight(line) => cut_straight(line, edge, position => found.push(position))
      :circle(circle) =>
        cut_circle(circle, edge, angle => found.push(angle_after(stretch.span, angle)))
    }
  }

  start = F64(stretch.span.start)
  end = F64(stretch.span.end)
  found.retain(position => start < position < end)
  found.extend([start, end])
  found.sort_by(position => position)
  found
}

fn near_by_cuts(stretch: Stretch, other: Stretch, distance: Int) -> Spans {
  positions = cuts(stretch, edges_around(other, F64(distance)))
  var near = Spans.empty()
  for index in 1..positions.size {
    middle = stretch.track.point_at((positions[index - 1] + positions[index]) / 2.0)
    if is_far_from_circle(other.track, middle, distance) { continue }
    if distance_to(other, middle) >= F64(distance) - tolerance { continue }
    start = shapes.round_down(positions[index - 1])
    end = shapes.round_up(positions[index])
    if start < end {
      near = near.union(Stretch { ..stretch, span: Span { start, end } }.positions())
    }
  }

  near
}

// The part of the floor that some positions take up, on a track that's square to the walls.
spec data Extent { west: Int, east: Int, south: Int, north: Int }

spec fn extent(track: Track, start: Int, end: Int) -> Extent {
  match track {
    :straight(line) if line.heading.y == 0 => Extent {
      west: start,
      east: end,
      south: line.offset,
      north: line.offset,
    }
    :straight(line) => Extent { west: -line.offset, east: -line.offset, south: start, north: end }
    :circle(_) => Extent { west: 0, east: 0, south: 0, north: 0 }
  }
}

// Whether the millimeter at a position comes closer than `distance` to part of another track, if
// both are square to the walls.
pub spec fn is_near(
  track: Track,
  at: Int,
  other: Track,
  start: Int,
  end: Int,
  distance: Int,
) -> Bool {
  a = extent(track, at, at + 1)
  b = extent(other, start, end)
  x = max(max(a.west - b.east, b.west - a.east), 0)
  y = max(max(a.south - b.north, b.south - a.north), 0)
  distance > 0 and x * x + y * y < distance * distance
}

pub proof fn near_a_part_is_near_the_whole(
  track: Track,
  at: Int,
  other: Track,
  span: Span,
  other_at: Int,
  distance: Int,
) {
  claim if span.has(other_at) and is_near(track, at, other, other_at, other_at + 1, distance) {
    is_near(track, at, other, span.start, span.end, distance)
  }
}

// The least whole distance along a line that's too far from something `aside` from it.
fn reach(aside: Int, distance: Int) -> Int {
  require 0 <= aside < distance
  claim result > 0
  claim every along: Int {
    if along >= 0 {
      (along < result) == (along * along + aside * aside < distance * distance)
    }
  }

  (distance * distance - aside * aside - 1).isqrt() + 1
}

fn near_when_square(stretch: Stretch, other: Stretch, distance: Int) -> Spans {
  require stretch.track.is_square(), other.track.is_square()
  claim every at: Int {
    result.has(at)
      == (stretch.covers(at)
        and is_near(stretch.track, at, other.track, other.span.start, other.span.end, distance))
  }

  (:straight(own), :straight(line)) = (stretch.track, other.track) else never
  Span { start: from, end: to } = other.span

  // `other` is level with the positions from `first` to `last`, and is `aside` from the track.
  (first, last, aside) = if own.heading == line.heading {
    (from, to, (line.offset - own.offset).abs())
  } else if own.heading.y == 0 {
    (-line.offset, -line.offset, max(max(from - own.offset, own.offset - to), 0))
  } else {
    (line.offset, line.offset, max(max(from + own.offset, -own.offset - to), 0))
  }

  if aside >= distance { return Spans.empty() }
  room = reach(aside, distance)
  start = max(stretch.span.start, first - room)
  end = min(stretch.span.end, last + room)
  if start < end { Spans.of(Span { start, end }) } else { Spans.empty() }
}

// The positions on `stretch` that are less than `distance` from `other`, rounded outward.
pub fn positions_near(stretch: Stretch, other: Stretch, distance: Int) -> Spans {
  claim if stretch.track.is_square() and other.track.is_square() {
    every at: Int {
      result.has(at)
        == (stretch.covers(at)
          and is_near(stretch.track, at, other.track, other.span.start, other.span.end, distance))
    }
  }

  if stretch.track.is_square() and other.track.is_square() {
    near_when_square(stretch, other, distance)
  } else {
    near_by_cuts(stretch, other, distance)
  }
}

// Whether two stretches cross or touch.
pub fn meet(stretch: Stretch, other: Stretch) -> Bool {
  claim if stretch.track.is_square() and other.track.is_square() {
    result == any at: Int {
      stretch.covers(at)
        and is_near(stretch.track, at, other.track, other.span.start, other.span.end, 1)
    }
  }

  // Square lines that don't touch are at least a millimeter apart.
  if stretch.track.is_square() and other.track.is_square() {
    return not near_when_square(stretch, other, 1).is_empty()
  }

  cuts(stretch, edges_around(other, 0.0))
    .any(position => distance_to(other, stretch.track.point_at(position)) < tolerance)
}
