type Small = Int where -20_000 <= it <= 20_000
type SmallRadius = Int where 1 <= it <= 20_000

fn arc_bounds(start: Int, sweep: Int) -> (Int, Int, Int, Int) {
  arc = Arc { center: origin, radius: 1000, start: start * degree, sweep: sweep * degree }
  Bounds { low, high } = Mark.arc(arc).bounds()
  (low.x, low.y, high.x, high.y)
}

test arc_bounds {
  0, 360   => (-1000, -1000, 1000, 1000)
  0, 90    => (0, 0, 1000, 1000)
  30, 30   => (500, 500, 867, 867)
  270, 180 => (0, -1000, 1000, 1000)
  330, 60  => (866, -500, 1000, 500)
}

test "an arc's bounds hold all of it, with little to spare" (
  radius: SmallRadius,
  start: Angle,
  sweep: Sweep,
) {
  Bounds { low, high } = Mark.arc(Arc { center: origin, radius, start, sweep }).bounds()
  var least = vec2(F64.infinity(), F64.infinity()), most = least.scale(-1.0)
  for step in 0..=1000 {
    radians = ((F64(start) + F64(sweep * step) / 1000.0) / 1000.0).to_radians()
    point = vec2(radians.cos(), radians.sin()).scale(F64(radius))
    least = least.min(point)
    most = most.max(point)
  }

  for spare in [least - low.vector(), high.vector() - most] {
    expect -0.0001 < spare.x < 1.2 and -0.0001 < spare.y < 1.2
  }
}

test "an arc turns the same way as the points around it" (
  x: Small,
  y: Small,
  start: Angle,
  sweep: Sweep,
  turn: Turn,
) {
  arc = Mark.arc(Arc { center: Point { x, y }, radius: 6750, start, sweep })
  placement = Placement { turn, shift: Point { x: 7, y: -3 } }
  Bounds { low, high } = arc.bounds()
  expect arc.placed(placement).bounds()
    == Bounds.between(low.placed(placement), high.placed(placement))
}
