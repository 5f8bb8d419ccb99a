import ./samples { Sketch, arc, line }
import ./shapes { Mark }

type Distance = Int where 1 <= it <= 300

fn near(mark: Mark, other: Mark) -> List<(Int, Int)> {
  positions_near(Stretch.of(mark), Stretch.of(other), 50).list.map(span => (span.start, span.end))
}

test "a square crossing is near for the distance on either side" {
  expect near(line(0, 0, 1000, 0), line(400, -90, 400, 90)) == [(350, 450)]
}

test "a line is near the end of one that stops short of it" {
  expect near(line(0, 0, 1000, 0), line(400, 30, 400, 90)) == [(360, 440)]
}

test "a line at exactly the distance isn't near" {
  expect near(line(0, 0, 1000, 0), line(0, 50, 1000, 50)) == []
  expect near(line(0, 0, 1000, 0), line(0, 49, 1000, 49)) == [(0, 1000)]
  expect near(line(-900, 550, 900, 550), arc(0, 0, 500, 0, 360)) == []
}

test "a circle that only touches the edge from inside is near all the way around" {
  expect near(arc(0, 0, 500, 0, 360), arc(10, 0, 540, 0, 360)) == [(0, 360_000)]
}

test "a crossing due east is found on both sides of it" {
  expect near(arc(0, 0, 100, 0, 360), line(0, 0, 500, 0)) == [(0, 30_000), (330_000, 360_000)]
}

test "the exact way and the general way agree on lines that are square to the walls" (
  first: Sketch,
  second: Sketch,
  unit: Distance,
  distance: Distance,
) {
  stretch = Stretch.of(first.square_mark(unit))
  other = Stretch.of(second.square_mark(unit))
  expect near_when_square(stretch, other, distance) == near_by_cuts(stretch, other, distance)
}

fn Sketch.square_mark(self, unit: Int) -> Mark {
  match self {
    :east(_, _, _) | :north(_, _, _) => @mark(unit)
    :slanted(x, y, run, _) => Sketch.east(x, y, run).mark(unit)
    :arc(x, y, radius, _, _) => Sketch.north(x, y, radius).mark(unit)
  }
}

table Scale | unit: Int {
  tiny      | 25
  ordinary  | 70
  huge      | 50_000
}

test "agrees with measuring from many points" (first: Sketch, second: Sketch, scale: Scale) {
  stretch = Stretch.of(first.mark(scale.unit))
  other = second.mark(scale.unit)
  found = positions_near(stretch, Stretch.of(other), 50)
  expect found.without(stretch.positions()).is_empty()

  var probes = List<Int>()
  for span in stretch.positions().list {
    for step in 0..200 {
      probes.push(span.start + (span.end - span.start) * step / 200)
    }
  }

  for span in stretch.positions().without(found).list + found.list {
    probes.extend([span.start, span.end - 1])
  }

  for position in probes {
    distance = samples.distance_to_mark(other, stretch.track.point_at(F64(position) + 0.5))
    if found.list.any(span => span.start <= position < span.end) {
      expect distance < 50.0 + stretch.track.step_length()
    } else {
      expect distance > 49.999
    }
  }
}
