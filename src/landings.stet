// Finds every place where one court lies wholly on another's lines.
import ./parts { Part }
import ./shapes { Bounds, Point }
import ./spans { Span, Spans }
import ./tracks { Stretch }

// Some shifts in a row, from `first` to the one that's `last` steps on. A whole court only has more
// than one if its lines are all parallel, so that it can slide along the other's.
pub data Landing { first: Point, step: Point = Point { x: 1, y: 0 }, last: Int = 0 }

pub fn Landing.shift(self, steps: Int) -> Point {
  Point { x: @first.x + steps * @step.x, y: @first.y + steps * @step.y }
}

// The one of its shifts that comes nearest to another.
pub fn Landing.nearest(self, shift: Point) -> Point {
  @shift((shift.minus(@first).dot(@step) / @step.dot(@step)).clamp(0, @last))
}

// All that a part passes over as its court slides.
pub fn Landing.swept(self, part: Part) -> Part {
  var stretch = part.stretch.shifted(@first)
  stretch.span.end += @last * @step.dot(@step)
  Part { ..part, stretch, bounds: stretch.bounds() }
}

fn lies_on(mine: Stretch, theirs: Stretch) -> Bool {
  mine.track == theirs.track and mine.positions().without(theirs.positions()).is_empty()
}

// The counts of steps that add up to at least `low` and at most `high`, if each adds `rate`.
fn Landing.steps_between(self, low: Int, high: Int, rate: Int) -> Spans {
  if rate < 0 { return @steps_between(-high, -low, -rate) }
  (start, end) = if rate > 0 {
    (low.ceil_div(rate), high.floor_div(rate) + 1)
  } else {
    (0, if low <= 0 <= high { @last + 1 } else { 0 })
  }

  if start < end { Spans.of(Span { start, end }) } else { Spans.empty() }
}

fn Landing.steps_within(self, shifts: Bounds) -> Spans {
  low = shifts.low.minus(@first)
  high = shifts.high.minus(@first)
  @steps_between(0, @last, 1)
    .intersection(@steps_between(low.x, high.x, @step.x))
    .intersection(@steps_between(low.y, high.y, @step.y))
}

// The counts of steps that put a stretch wholly on another.
fn Landing.steps_onto(self, stretch: Stretch, theirs: Stretch) -> Spans {
  mine = stretch.shifted(@first)
  match (mine.track, theirs.track) {
    (:straight(a), :straight(b)) if a.heading == b.heading => {
      aside = b.offset - a.offset
      in_line = @steps_between(aside, aside, a.heading.cross(@step))
      if in_line.is_empty() { return in_line }
      low = theirs.span.start - mine.span.start
      high = theirs.span.end - mine.span.end
      @steps_between(low, high, a.heading.dot(@step)).intersection(in_line)
    }
    // A court with an arc can't slide.
    else => if lies_on(mine, theirs) { Spans.of(Span { start: 0, end: 1 }) } else { Spans.empty() }
  }
}

// The ways to put one stretch on another. For an arc, it only looks at the circle.
fn onto(mine: Stretch, theirs: Stretch) -> Landing? {
  match (mine.track, theirs.track) {
    (:circle(a), :circle(b)) if a.radius == b.radius => Landing { first: b.center.minus(a.center) }
    (:straight(a), :straight(b)) if a.heading == b.heading => {
      room = (theirs.span.end - theirs.span.start) - (mine.span.end - mine.span.start)
      if room < 0 { return none }
      first = Point.nearest(theirs.start() - mine.start())
      Landing { first, step: a.heading, last: room / a.heading.dot(a.heading) }
    }
    else => none
  }
}

// What's left of a landing if it has to be among `shifts`, and put each of mine on one of theirs.
fn Landing.narrowed(self, shifts: Bounds, mine: [Stretch], theirs: [Stretch]) -> List<Landing> {
  var steps = @steps_within(shifts)
  for stretch in mine {
    if steps.is_empty() { break }
    var fitting = Spans.empty()
    for other in theirs { fitting = fitting.union(@steps_onto(stretch, other)) }
    steps = steps.intersection(fitting)
  }

  steps.list.map(span => Landing {
    ..self,
    first: @shift(span.start),
    last: span.end - 1 - span.start,
  })
}

fn paint_of(parts: [Part]) -> List<Stretch> {
  parts.filter(part => part.is_paint()).map(part => part.stretch)
}

// All the shifts within `reach` that put a court wholly on its host.
pub fn of(court: [Part], host: [Part], reach: Bounds) -> List<Landing> {
  mine = paint_of(court)
  theirs = paint_of(host)
  anchor = mine.first_where(stretch => stretch.track is :circle(_)) else mine[0]
  Set.of(theirs.filter_map(other => onto(anchor, other)))
    .keys()
    .flat_map(landing => landing.narrowed(reach, mine, theirs))
}
