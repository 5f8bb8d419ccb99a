// The direction of a straight line, which has just one spelling in whole numbers.
import ./shapes { Point }

// Whether a step goes east, or else north, and no shorter whole step goes the same way.
pub spec fn is_heading(step: Point) -> Bool {
  (step.x > 0 or (step.x == 0 and step.y > 0))
    and every factor: Int { factor < 2 or step.x % factor != 0 or step.y % factor != 0 }
}

pub fn of(step: Point) -> Point {
  require step != shapes.origin
  claim is_heading(result)
  claim result.x * step.y == result.y * step.x
  claim if step.y == 0 { result == Point { x: 1, y: 0 } }
  claim if step.x == 0 { result == Point { x: 0, y: 1 } }

  sign = if (step.x, step.y) > (0, 0) { 1 } else { -1 }
  divisor = sign * step.x.gcd(step.y)
  heading = Point { x: step.x / divisor, y: step.y / divisor }
  prove step.x == heading.x * divisor and step.y == heading.y * divisor
  prove every factor: Int {
    factor < 2 or heading.x % factor != 0 or heading.y % factor != 0
  } by {
    common_factor(step, heading, divisor, factor)
  }

  heading
}

proof fn multiple_divides(n: Int, k: Int, d: Int) {
  claim if d > 0 and n == k * d { n % d == 0 }
}

// A factor that was left in the heading would give the step a larger common divisor.
proof fn common_factor(step: Point, heading: Point, divisor: Int, factor: Int) {
  require step.x == heading.x * divisor, step.y == heading.y * divisor, divisor != 0
  claim if factor >= 2 and heading.x % factor == 0 and heading.y % factor == 0 {
    larger = factor * divisor.abs()
    step.x % larger == 0 and step.y % larger == 0 and divisor.abs() % larger != 0
  }
}

// A common divisor of a and b. It's u * a + v * b, and goes p times into a and q times into b.
spec data Bezout { divisor: Int, u: Int, v: Int, p: Int, q: Int }

spec fn bezout(a: Int, b: Int) -> Bezout {
  decreases b.abs()
  claim result.divisor >= 0 and result.divisor == result.u * a + result.v * b
  claim a == result.p * result.divisor and b == result.q * result.divisor

  if b == 0 {
    return Bezout { divisor: a.abs(), u: a.sign(), v: 0, p: a.sign(), q: 0 }
  }

  rest = bezout(b, a % b)
  Bezout {
    divisor: rest.divisor,
    u: rest.v,
    v: rest.u - a / b * rest.v,
    p: a / b * rest.p + rest.q,
    q: rest.p,
  }
}

pub proof fn parallel_headings_are_equal(a: Point, b: Point) {
  require is_heading(a), is_heading(b), a.x * b.y == a.y * b.x
  claim a == b

  // Since a's parts have no common factor, b is a whole multiple of a, and that can only be 1.
  sum = bezout(a.x, a.y)
  prove sum.divisor == 1
  times = sum.u * b.x + sum.v * b.y
  prove b.x == times * a.x and b.y == times * a.y
  prove times > 0
  multiple_divides(b.x, a.x, times)
  multiple_divides(b.y, a.y, times)
}
