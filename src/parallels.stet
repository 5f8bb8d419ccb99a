// Finds near-parallels: lines that run so close beside each other that a player could mix them up.
import ./proximity
import ./shapes { full_turn }
import ./spans { Span, Spans }
import ./tracks { Line, Stretch }

// Two straight lines that cross at 30 degrees stay within a distance of each other for four times
// that distance. Anything longer looks more like running alongside than like crossing.
const longest_crossing = 4

pub fn are_parallel(a: Stretch, b: Stretch) -> Bool {
  a.track is :straight(first) and b.track is :straight(second) and first.heading == second.heading
}

pub fn are_at_right_angles(a: Stretch, b: Stretch) -> Bool {
  (:straight(first), :straight(second)) = (a.track, b.track) else return false
  first.heading.dot(second.heading) == 0
}

// The distance between two straight lines with the same heading. It's none for any other pair.
pub fn gap(a: Stretch, b: Stretch) -> F64? {
  (:straight(first), :straight(second)) = (a.track, b.track) else return none
  if first.heading != second.heading { return none }
  F64((first.offset - second.offset).abs()) * a.track.step_length()
}

// The part of a straight line that's level with another one of the same heading.
pub fn level_with(stretch: Stretch, other: Stretch) -> Stretch? {
  start = max(stretch.span.start, other.span.start)
  end = min(stretch.span.end, other.span.end)
  if start < end { Stretch { ..stretch, span: Span { start, end } } } else { none }
}

// The parts of `stretch` that run beside `other`, less than `distance` away but not on its track.
pub fn alongside(stretch: Stretch, other: Stretch, distance: Int) -> List<Stretch> {
  if stretch.track == other.track { return [] }
  if gap(stretch, other) is some(apart) {
    return if apart < F64(distance) and level_with(stretch, other) is some(part) {
      [part]
    } else {
      []
    }
  }

  near = stretch.track.stretches(proximity.positions_near(stretch, other, distance))
  near.filter(part => part.length() > longest_crossing * distance)
}

// A dashed line is looked at in two ways: dash by dash, and as one `dashed` stretch, gaps and all.
pub type Form = solid | dash | dashed
pub data Piece { stretch: Stretch, form: Form }

// Closes each gap that's too short for another line to get `spacing` away from both its ends.
fn bridged(line: Line, spacing: Int) -> List<Stretch> {
  stretches = line.stretches()
  var starts = stretches.map(stretch => stretch.span.start)
  if line.track is :circle(_) and starts.size > 1 { starts.push(starts[0] + full_turn) }

  var positions = line.positions
  for index in 1..starts.size {
    span = Span { start: stretches[index - 1].span.start, end: starts[index] }
    bare = F64(span.end - stretches[index - 1].span.end) * line.track.step_length()
    if bare < F64(2 * spacing) {
      positions = positions.union(Stretch { track: line.track, span }.positions())
    }
  }

  line.track.stretches(positions)
}

pub fn pieces_of(line: Line, spacing: Int) -> List<Piece> {
  stretches = line.stretches()
  joined = bridged(line, spacing)
  var pieces = stretches.map(stretch => Piece {
    stretch,
    form: if joined.has(stretch) { :solid } else { :dash },
  })

  for stretch in joined {
    if not stretches.has(stretch) { pieces.push(Piece { stretch, form: :dashed }) }
  }

  pieces
}

pub fn Piece.without(self, positions: Spans) -> List<Piece> {
  left = @stretch.track.stretches(@stretch.positions().without(positions))
  left.map(stretch => Piece { ..self, stretch })
}

// Lines that are parallel or shared count however short they are, so those go dash by dash. Beside
// anything else, a dash alone would pass for a crossing.
pub fn are_compared(a: Piece, b: Piece) -> Bool {
  is_by_dashes = are_parallel(a.stretch, b.stretch) or a.stretch.track == b.stretch.track
  skipped: Form = if is_by_dashes { :dashed } else { :dash }
  a.form != skipped and b.form != skipped
}
