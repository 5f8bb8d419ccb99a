// Lands a court, which is to move it so that it lies wholly on another's lines. The search's other
// moves only try a few promising places, while this tries every one, as rule 11 in NOTES.md needs.
import ./halls { Hall }
import ./overlays { Overlay }
import ./parts { Part }
import ./shapes { Bounds, Point, origin }
import ./spans { Span, Spans }
import ./spots { Movable, Pose, Spot }
import ./tracks { Stretch }

// A court that can slide along another is tried this many steps apart before it's tried at each.
// It's a prime, so that it doesn't keep in step with a line's dashes.
const coarse_stride = 97

// Some shifts in a row, from `first` to the one that's `last` steps on. A whole court only has more
// than one if its lines are all parallel, so that it can slide along the other's.
data Landing { first: Point, step: Point = Point { x: 1, y: 0 }, last: Int = 0 }

fn Landing.shift(self, steps: Int) -> Point {
  Point { x: @first.x + steps * @step.x, y: @first.y + steps * @step.y }
}

// The one of its shifts that comes nearest to another.
fn Landing.nearest(self, shift: Point) -> Point {
  @shift((shift.minus(@first).dot(@step) / @step.dot(@step)).clamp(0, @last))
}

// All that a part passes over as its court slides.
fn Landing.swept(self, part: Part) -> Part {
  var stretch = part.stretch.shifted(@first)
  stretch.span.end += @last * @step.dot(@step)
  Part { ..part, stretch, bounds: stretch.bounds() }
}

fn lies_on(mine: Stretch, theirs: Stretch) -> Bool {
  mine.track == theirs.track and mine.positions().without(theirs.positions()).is_empty()
}

// The counts of steps that add up to at least `low` and at most `high`, if each adds `rate`.
fn Landing.steps_between(self, low: Int, high: Int, rate: Int) -> Spans {
  if rate < 0 { return @steps_between(-high, -low, -rate) }
  (start, end) = if rate > 0 {
    (low.ceil_div(rate), high.floor_div(rate) + 1)
  } else {
    (0, if low <= 0 <= high { @last + 1 } else { 0 })
  }

  if start < end { Spans.of(Span { start, end }) } else { Spans.empty() }
}

fn Landing.steps_within(self, shifts: Bounds) -> Spans {
  low = shifts.low.minus(@first)
  high = shifts.high.minus(@first)
  @steps_between(0, @last, 1)
    .intersection(@steps_between(low.x, high.x, @step.x))
    .intersection(@steps_between(low.y, high.y, @step.y))
}

// The counts of steps that put a stretch wholly on another.
fn Landing.steps_onto(self, stretch: Stretch, theirs: Stretch) -> Spans {
  mine = stretch.shifted(@first)
  match (mine.track, theirs.track) {
    (:straight(a), :straight(b)) if a.heading == b.heading => {
      aside = b.offset - a.offset
      in_line = @steps_between(aside, aside, a.heading.cross(@step))
      if in_line.is_empty() { return in_line }
      low = theirs.span.start - mine.span.start
      high = theirs.span.end - mine.span.end
      @steps_between(low, high, a.heading.dot(@step)).intersection(in_line)
    }
    // A court with an arc can't slide.
    else => if lies_on(mine, theirs) { Spans.of(Span { start: 0, end: 1 }) } else { Spans.empty() }
  }
}

// The ways to put one stretch on another. For an arc, it only looks at the circle.
fn onto(mine: Stretch, theirs: Stretch) -> Landing? {
  first = (try mine.alignment_with(theirs)).at_start
  :straight(line) = mine.track else return Landing { first }
  room = (theirs.span.end - theirs.span.start) - (mine.span.end - mine.span.start)
  if room < 0 { return none }
  Landing { first, step: line.heading, last: room / line.heading.dot(line.heading) }
}

// What's left of a landing if it has to be among `shifts`, and put each of mine on one of theirs.
fn Landing.narrowed(self, shifts: Bounds, mine: [Stretch], theirs: [Stretch]) -> List<Landing> {
  var steps = @steps_within(shifts)
  for stretch in mine {
    if steps.is_empty() { break }
    var fitting = Spans.empty()
    for other in theirs { fitting = fitting.union(@steps_onto(stretch, other)) }
    steps = steps.intersection(fitting)
  }

  steps.list.map(span => Landing {
    ..self,
    first: @shift(span.start),
    last: span.end - 1 - span.start,
  })
}

fn paint_of(parts: [Part]) -> List<Stretch> {
  parts.filter(part => part.is_paint()).map(part => part.stretch)
}

// All the shifts within `reach` that put a court wholly on its host.
fn landings_on(host: [Part], court: [Part], reach: Bounds) -> List<Landing> {
  mine = paint_of(court)
  theirs = paint_of(host)
  anchor = mine.first_where(stretch => stretch.track is :circle(_)) else mine[0]
  Set.of(theirs.filter_map(other => onto(anchor, other)))
    .keys()
    .flat_map(landing => landing.narrowed(reach, mine, theirs))
}

// A landing for a turned court, with a score that none of its shifts can beat.
data Prospect { pose: read Pose, landing: Landing, least: Int }

// `overlay` is that of the others.
fn prospects_for(hall: Hall, poses: [Pose], others: [Spot], overlay: Overlay) -> List<Prospect> {
  var found = List<Prospect>()
  for pose in poses {
    reach = pose.at([origin]).reach(others)
    for other in others {
      for landing in other.parts_by_court().flat_map(host => landings_on(host, pose.parts, reach)) {
        swept = pose.parts.map(part => landing.swept(part))
        least = overlay.least_score_for(hall, pose.parts, swept)
        found.push(Prospect { pose, landing, least })
      }
    }
  }

  found
}

// The shifts that come nearest to centering the court on each of the others.
fn Prospect.central_shifts(self, others: [Spot]) -> Set<Point> {
  Set.of(others.map(other => @landing.nearest(other.middle().minus(@pose.outline.middle()))))
}

// The best spot so far for a court, with its score on the overlay of the others.
data Best { hall: read Hall, overlay: read Overlay, spot: Spot, score: Int }

// Most of a landing's shifts usually tie, and the tidiest of them is a central one. So those are
// tried first, and a tie goes to the tidier spot.
fn Best.try_central_shifts(edit self, prospect: Prospect, others: [Spot]) {
  for shift in prospect.central_shifts(others) {
    spot = prospect.pose.at([shift])
    score = spot.score(@hall, @overlay)
    if (score, spot.untidiness(others)) < (@score, @spot.untidiness(others)) {
      (@spot, @score) = (spot, score)
    }
  }
}

// Looks along a landing for a lower score, as where a central shift would have a near-parallel.
// Here a tie goes to the earlier spot. That lets the scan stop once nothing can score less, where
// looking for a tidier one would mean scoring every millimeter.
fn Best.scan(edit self, prospect: Prospect, stride: Int) {
  for strides in 0..=prospect.landing.last / stride {
    if @score <= prospect.least { break }
    spot = prospect.pose.at([prospect.landing.shift(strides * stride)])
    score = spot.score(@hall, @overlay)
    if score < @score { (@spot, @score) = (spot, score) }
  }
}

// The spot with the lowest score of all where a court with no copies lies wholly on another.
// Returns none if that's no lower than `spot`'s. Unlike a cost, a score can't be outweighed by
// centering.
fn better_landing(hall: Hall, poses: [Pose], spot: Spot, others: [Spot]) -> Spot? {
  overlay = spots.overlay_of(hall, others)
  present = spot.score(hall, overlay)
  prospects = prospects_for(hall, poses, others, overlay).filter(found => found.least < present)
  var best = Best { hall, overlay, spot, score: present }
  for prospect in prospects { best.try_central_shifts(prospect, others) }

  sliding = prospects.filter(prospect => prospect.landing.last > 0)
  for stride in [coarse_stride, 1] {
    for prospect in sliding { best.scan(prospect, stride) }
  }

  if best.score < present { best.spot } else { none }
}

// The layout with one court moved wholly onto another, if it's free to go and that lowers the
// score.
fn with_one_landed(hall: Hall, movables: [Movable], laid: [Spot], index: Size) -> List<Spot>? {
  (before, spot, after) = (laid[..index], laid[index], laid[index + 1..])
  :free_court(copies) = spot.occupant else return none
  if copies.shifts.size > 1 { return none }
  landing = try better_landing(hall, copies.poses_in(movables), spot, before + after)
  moved = spots.centered(before + [landing] + after)
  if spots.total_score(hall, moved) < spots.total_score(hall, laid) { moved } else { none }
}

// Lands each court in turn, until none of them gains by it.
pub fn landed(hall: Hall, movables: [Movable], take laid: List<Spot>) -> List<Spot> {
  var index = 0, at_rest = 0
  while at_rest < laid.size {
    if with_one_landed(hall, movables, laid, index) is some(moved) {
      laid = moved
      at_rest = 0
    }

    at_rest += 1
    index = (index + 1) % laid.size
  }

  laid
}
