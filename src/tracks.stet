// A track is the endless straight line, or the whole circle, that a mark lies on. Each has just one
// spelling in whole numbers, so marks share paint exactly where their tracks are equal and their
// spans overlap.
import ./headings
import ./shapes { Arc, Bounds, Mark, Point, Radius, Segment, Vector, degree, full_turn }
import ./spans { Span, Spans, each_position_is_in_one_span }

// The heading is the shortest whole step along the line that goes east, or else north. A point's
// position is its dot product with the heading, and `offset` is their cross product. So on a line
// that's square to the walls, positions are millimeters, and on any other they're finer.
pub data Straight { heading: Point, offset: Int }

// A point's position is its angle.
pub data Circle { center: Point, radius: Radius }

pub type Track = straight(Straight) | circle(Circle)

// An unbroken part of a track. On a circle, its span may go on past a full turn.
pub data Stretch { track: Track, span: Span }

spec fn Straight.has(self, point: Point) -> Bool {
  @heading.x * point.y - @heading.y * point.x == @offset
}

spec fn Straight.position_of(self, point: Point) -> Int {
  @heading.x * point.x + @heading.y * point.y
}

pub fn Stretch.of(mark: Mark) -> Stretch {
  // It goes from one end of the mark to the other.
  claim match mark {
    :line(line) => result.track is :straight(track)
      and headings.is_heading(track.heading)
      and track.has(line.from)
      and track.has(line.to)
      and result.span.start == min(track.position_of(line.from), track.position_of(line.to))
      and result.span.end == max(track.position_of(line.from), track.position_of(line.to))
    :arc(arc) => result.track is :circle(track)
      and track.center == arc.center
      and track.radius == arc.radius
      and result.span.start == arc.start
      and result.span.end == arc.start + arc.sweep
  }

  claim result.track.is_square()
    == (mark is :line(line) and (line.from.x == line.to.x or line.from.y == line.to.y))

  match mark {
    :line(line) => {
      heading = headings.of(line.to.minus(line.from))
      offset = heading.cross(line.from)
      from = heading.dot(line.from)
      to = heading.dot(line.to)
      Stretch {
        track: :straight(Straight { heading, offset }),
        span: Span { start: min(from, to), end: max(from, to) },
      }
    }
    :arc(arc) => Stretch {
      track: :circle(Circle { center: arc.center, radius: arc.radius }),
      span: Span { start: arc.start, end: arc.start + arc.sweep },
    }
  }
}

pub proof fn lines_share_a_track_just_when_in_line(a: Segment, b: Segment) {
  claim if Stretch.of(:line(a)) returns first and Stretch.of(:line(b)) returns second {
    (first.track == second.track)
      == (shapes.winding(a.from, a.to, b.from) == 0 and shapes.winding(a.from, a.to, b.to) == 0)
  }

  if Stretch.of(:line(a)) returns first
      and Stretch.of(:line(b)) returns second
      and first.track is :straight(own)
      and second.track is :straight(other) {
    on_track_just_when_in_line(own, a, b.from)
    on_track_just_when_in_line(own, a, b.to)  // The same goes for the other end.
    if own.has(b.from) and own.has(b.to) { two_points_fix_a_track(own, other, b) }
  }
}

proof fn on_track_just_when_in_line(track: Straight, line: Segment, point: Point) {
  require track.heading.x != 0 or track.heading.y != 0, track.has(line.from), track.has(line.to)
  claim track.has(point) == (shapes.winding(line.from, line.to, point) == 0)

  miss = track.heading.x * point.y - track.heading.y * point.x - track.offset
  prove miss * (line.to.x - line.from.x)
    == track.heading.x * shapes.winding(line.from, line.to, point)
  prove miss * (line.to.y - line.from.y)
    == track.heading.y * shapes.winding(line.from, line.to, point)
}

proof fn two_points_fix_a_track(a: Straight, b: Straight, line: Segment) {
  require headings.is_heading(a.heading), a.has(line.from), a.has(line.to)
  require headings.is_heading(b.heading), b.has(line.from), b.has(line.to)
  claim a == b

  turn = a.heading.x * b.heading.y - a.heading.y * b.heading.x
  prove turn * (line.to.x - line.from.x) == 0 and turn * (line.to.y - line.from.y) == 0
  headings.parallel_headings_are_equal(a.heading, b.heading)
}

pub fn Stretch.shifted(self, shift: Point) -> Stretch {
  match @track {
    :straight(line) => {
      along = line.heading.dot(shift)
      Stretch {
        track: :straight(Straight { ..line, offset: line.offset + line.heading.cross(shift) }),
        span: Span { start: @span.start + along, end: @span.end + along },
      }
    }
    :circle(circle) => Stretch {
      ..self,
      track: :circle(Circle { ..circle, center: circle.center.plus(shift) }),
    }
  }
}

pub fn Track.point_at(self, position: F64) -> Vector {
  match self {
    :straight(line) => {
      heading = line.heading.vector()
      (heading.scale(position) + heading.perpendicular().scale(F64(line.offset))).scale(
        1.0 / heading.length_squared()
      )
    }
    :circle(circle) => circle.center.vector() + shapes.direction(position).scale(F64(circle.radius))
  }
}

// Whether a track is square to the walls, so that its positions are millimeters.
pub fn Track.is_square(self) -> Bool {
  self is :straight(line) and (line.heading.x, line.heading.y) is (1, 0) | (0, 1)
}

// The millimeters from one position to the next.
pub fn Track.step_length(self) -> F64 {
  match self {
    :straight(line) => 1.0 / line.heading.vector().length()
    :circle(circle) => (F64(circle.radius) / F64(degree)).to_radians()
  }
}

pub fn Stretch.start(self) -> Vector { @track.point_at(F64(@span.start)) }
pub fn Stretch.end(self) -> Vector { @track.point_at(F64(@span.end)) }
pub fn Stretch.middle(self) -> Vector { @track.point_at(F64(@span.start + @span.end) / 2.0) }

// Two shifts that put a stretch on another's track, so that their starts or their ends meet. An arc
// can't move along its circle, so there both just make the centers meet.
pub data Alignment { at_start: Point, at_end: Point }

// Returns none if no shift can put them on one track.
pub fn Stretch.alignment_with(self, other: Stretch) -> Alignment? {
  match (@track, other.track) {
    (:circle(a), :circle(b)) if a.radius == b.radius => {
      shift = b.center.minus(a.center)
      Alignment { at_start: shift, at_end: shift }
    }
    (:straight(a), :straight(b)) if a.heading == b.heading => Alignment {
      at_start: Point.nearest(other.start() - @start()),
      at_end: Point.nearest(other.end() - @end()),
    }
    else => none
  }
}

// To the nearest millimeter.
pub fn Stretch.length(self) -> Int {
  claim if @track.is_square() { result == @span.end - @span.start }

  steps = @span.end - @span.start
  if @track.is_square() { steps } else { shapes.round_nearest(F64(steps) * @track.step_length()) }
}

pub fn Stretch.bounds(self) -> Bounds {
  :circle(circle) =
    @track else return Bounds.between(Point.nearest(@start()), Point.nearest(@end()))
  start = @span.start.floor_mod(full_turn)
  sweep = @span.end - @span.start
  Mark.arc(Arc { center: circle.center, radius: circle.radius, start, sweep }).bounds()
}

pub fn Stretch.is_whole_circle(self) -> Bool {
  @track is :circle(_) and @span.end - @span.start == full_turn
}

// Whether a stretch passes over a position. A circle's positions are those of its first turn, so
// that each point has just one.
pub spec fn Stretch.covers(self, at: Int) -> Bool {
  match @track {
    :straight(_) => @span.start <= at < @span.end
    :circle(_) =>
      0 <= at < full_turn and (at - @span.start).floor_mod(full_turn) < @span.end - @span.start
  }
}

// Whether one of the positions is just beyond either end.
pub fn Stretch.ends_at(self, positions: Spans) -> Bool {
  claim result == any at: Int { @is_next_to(at) and positions.has(at) }

  var before = @span.start - 1, after = @span.end
  if @track is :circle(_) {
    before = before.floor_mod(full_turn)
    after = after.floor_mod(full_turn)
  }

  positions.includes(before) or positions.includes(after)
}

pub spec fn Stretch.is_next_to(self, at: Int) -> Bool {
  match @track {
    :straight(_) => at == @span.start - 1 or at == @span.end
    :circle(_) =>
      at == (@span.start - 1).floor_mod(full_turn) or at == @span.end.floor_mod(full_turn)
  }
}

// Whether a stretch would go around its circle and on over its own start.
pub spec fn Stretch.laps(self) -> Bool {
  @track is :circle(_) and @span.end - @span.start > full_turn
}

pub fn Stretch.positions(self) -> Spans {
  claim if not @laps() {
    every at: Int { result.has(at) == @covers(at) }
  }

  if @track is :straight(_) { return Spans.of(@span) }
  start = @span.start.floor_mod(full_turn)
  end = start + @span.end - @span.start
  if end <= full_turn { return Spans.of(Span { start, end }) }
  Spans.of(Span { start, end: full_turn }).union(Spans.of(Span { start: 0, end: end - full_turn }))
}

// Whether the positions are all on the track, which for a circle means within its first turn.
pub spec fn Track.has_all(self, positions: Spans) -> Bool {
  self is :straight(_) or every at: Int {
    if positions.has(at) { 0 <= at < full_turn }
  }
}

// The reverse of `positions`, which makes one stretch of an arc that passes due east.
pub fn Track.stretches(self, positions: Spans) -> List<Stretch> {
  claim every stretch in result { stretch.track == self }

  claim if self is :straight(_) { result.map(stretch => stretch.span) == positions.list }
  claim result.sum(stretch => stretch.span.end - stretch.span.start)
    == positions.list.sum(span => span.end - span.start)

  // The stretches pass over each of the positions just once, and over no others.
  claim if @has_all(positions) {
    every stretch in result { not stretch.laps() }
  }

  claim if @has_all(positions) {
    every at: Int {
      result.count(stretch => stretch.covers(at)) == Int(positions.has(at))
    }
  }

  var spans = positions.list
  if self is :circle(_)
      and spans is [first, .., last]
      and first.start == 0
      and last.end == full_turn {
    spans[spans.size - 1] = Span { start: last.start, end: full_turn + first.end }
    _ = spans.remove(0)
  }

  prove every at: Int {
    positions.list.count(span => span.has(at)) == Int(positions.has(at))
  } by {
    each_position_is_in_one_span(positions, at)
  }

  prove if self is :circle(_) and @has_all(positions) {
    every span in positions.list { 0 <= span.start and span.end <= full_turn }
  } by {
    prove every span in positions.list { positions.has(span.start) and positions.has(span.end - 1) }
  }

  prove if self is :circle(_) and @has_all(positions) {
    every span in spans {
      0 <= span.start < full_turn and span.end - span.start <= full_turn
    }
  }

  prove if self is :circle(_) and @has_all(positions) {
    every at in 0..full_turn {
      spans.count(span => span.has(at)) + spans.count(span => span.has(at + full_turn))
        == positions.list.count(span => span.has(at))
    }
  }

  spans.map(span => Stretch { track: self, span })
}

// All that one court has on one track.
pub data Line { track: Track, positions: Spans }

pub fn Line.stretches(self) -> List<Stretch> { @track.stretches(@positions) }
pub fn Line.length(self) -> Int { @stretches().sum(stretch => stretch.length()) }

// Whether a line has just what the marks have on its track.
pub spec fn Line.is_made_of(self, marks: [Mark]) -> Bool {
  every at: Int {
    @positions.has(at) == any mark in marks {
      Stretch.of(mark).track == @track and Stretch.of(mark).positions().has(at)
    }
  }
}

// Joins the marks that are on the same track, so that one that's described twice counts once.
pub fn lines_of(marks: [Mark]) -> List<Line> {
  // There's one line for each track that has a mark.
  claim every j in 0..result.size {
    every i in 0..j { result[i].track != result[j].track }
  }

  claim every mark in marks {
    any line in result { line.track == Stretch.of(mark).track }
  }

  claim every line in result { line.is_made_of(marks) }
  claim every line in result { line.track.has_all(line.positions) }

  var by_track = Map<Track, Spans>()
  for mark in marks {
    stretch = Stretch.of(mark)
    edit positions = by_track.get_or_insert(stretch.track, Spans.empty())
    positions = positions.union(stretch.positions())
  }

  by_track.map((track, positions) => Line { track, positions })
}
