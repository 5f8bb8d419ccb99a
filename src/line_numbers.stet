// Finds a place in a diagram for each line's number. It goes on its line, or beside a short one. If
// there's no room there, it's called out by a leader to a row beyond the east or north wall. Places
// are in pixels east and north of the hall's southwest corner.
import ./badges { Badge, Leader, call_out, pitch, radius }
import ./floors { Marking }
import ./label_rows { Frame, Wall }
import ./proximity
import ./shapes { Vector }
import ./tracks { Stretch }

// How many evenly spaced points on a line are tried, after the usual few.
const probe_count = 40

pub data Numbering {
  badges: List<Badge>,  // One for each line.
  frame: Frame,         // This has room for the rows.
  tightest_gap: F64?,   // From the start of a call-out to another line.
}

// Where a call-out would start, how far that is from the other lines, and where it would go.
data Anchor { point: Vector, gap: F64, wall: Wall }

// The places in the hall for one line's number, best first, and its last resort.
data Choices { badges: List<Badge>, anchor: Anchor }

// A line's longest run, and the nearby runs of other lines. `scale` is in pixels to the millimeter.
data Site { run: Stretch, others: List<Stretch>, scale: F64 }

fn Site.point(self, fraction: F64) -> Vector {
  span = @run.span
  @run.track.point_at(F64(span.start) + fraction * F64(span.end - span.start)).scale(@scale)
}

// The distance to the nearest other line, if that's near enough to matter.
fn Site.gap(self, point: Vector) -> F64 {
  var gap = pitch
  for other in @others {
    gap = min(gap, proximity.distance_to(other, point.scale(1.0 / @scale)) * @scale)
  }

  gap
}

fn probes() -> List<F64> {
  List.filled_by(probe_count, step => (F64(step) + 0.5) / F64(probe_count))
}

fn Site.badges(self) -> List<Badge> {
  // A number would hide a short run, so it goes to one side.
  if F64(@run.length()) * @scale < 3.0 * radius {
    from = @point(0.5)
    return [Wall.north, :south, :east, :west].map(side => Badge {
      center: from + side.outward.scale(1.8 * radius),
      tie: :beside(Leader { from, to: from + side.outward.scale(0.8 * radius) }),
    })
  }

  // At a junction a number could belong to either line, and at an end it would hide where that is.
  places = ([0.5, 0.3, 0.7, 0.15, 0.85] + probes()).map(fraction => {
    place = @point(fraction)
    to_end = min((place - @point(0.0)).length(), (place - @point(1.0)).length())
    (place, (@gap(place) + min(to_end, pitch)).round())
  })

  places.sorted_by(((_, room)) => -room).map(((center, _)) => Badge { center, tie: :on_top })
}

// A call-out starts where its line is plainest, and goes on in the line's own direction.
fn Site.anchor(self) -> Anchor {
  fraction = probes().max_by(fraction => {
    point = @point(fraction)
    (@gap(point).round_to(1), point.y.round_to(2), point.x)
  }) else panic("there are probes")

  point = @point(fraction)
  heading = (@point(fraction + 0.01) - point).abs()
  Anchor { point, gap: @gap(point), wall: if heading.x >= heading.y { :east } else { :north } }
}

fn Site.choices(self, hall_size: Vector) -> Choices {
  badges = @badges().filter(badge => {
    radius <= badge.center.x <= hall_size.x - radius
      and radius <= badge.center.y <= hall_size.y - radius
      and @gap(badge.center) > 1.2 * radius
  })

  Choices { badges, anchor: @anchor() }
}

// Calls out the lines that are crowded, and numbers the rest where they lie. The leaders can crowd
// out more numbers, and then it starts again.
fn arranged(lines: [Choices], take frame: Frame) -> Numbering {
  var crowded = List<Int>()
  loop {
    rows = [Wall.east, :north].map(
      wall => (wall, crowded.filter(line => lines[line].anchor.wall == wall))
    )
    for (wall, row) in rows { frame = frame.with_room(wall, row.size, pitch) }

    var placed = Map<Int, Badge>()
    for (wall, row) in rows {
      call_out(edit placed, frame, wall, row.map(line => (line, lines[line].anchor.point)))
    }

    for line, choices in lines {
      if placed.has(line) { continue }
      free = choices.badges.first_where(badge => placed.all((_, other) => badge.is_clear_of(other)))
      if free is some(badge) { placed[line] = badge } else { crowded.push(line) }
    }

    if placed.size == lines.size {
      badges = List.filled_by(lines.size, line => placed.get(line) else panic("all are placed"))
      tightest_gap = crowded.map(line => lines[line].anchor.gap).min()
      return Numbering { badges, frame, tightest_gap }
    }
  }
}

pub fn Numbering.of(lines: [Marking], hall_size: Vector, scale: F64, frame: Frame) -> Numbering {
  reach = shapes.round_up(2.0 * pitch / scale) + 1
  runs = lines.map(marking => marking.runs().map(run => (run, run.bounds())))
  choices = List.filled_by(lines.size, index => {
    (run, bounds) = runs[index].max_by(own => own.0.length()) else panic("a line to tape has a run")
    var others = List<Stretch>()
    for line, theirs in runs {
      for (other, around) in theirs {
        if line != index and around.is_within(reach, bounds) { others.push(other) }
      }
    }

    Site { run, others, scale }.choices(hall_size)
  })

  arranged(choices, frame)
}
