// Says how badly courts go together on the floor, which is what the search tries to lower. A score
// is in millimeters of paint, so each one that a court leaves to another takes one off.
import ./colors { Color }
import ./findings
import ./halls { Hall }
import ./parallels { Form, Piece }
import ./proximity
import ./shapes { Bounds, Mark, Point }
import ./spans { Spans }
import ./tracks { Stretch }

// A millimeter of near-parallel costs this much, and up to twice as much as the lines get closer.
const confusion_cost = 3.0

// This is added where the lines are so close that their paint would overlap, and one is left out.
const overlap_cost = 30.0

// A stretch, with what's needed to compare it quickly.
pub data Part {
  stretch: Stretch,
  form: Form,
  bounds: Bounds,
  color: Color,
  rank: Size,               // How many courts outrank its own.
  is_in_row: Bool = false,  // It and its neighbors could make one long break in a line across them.
}

pub fn parts_of(hall: Hall, marks: [Mark], color: Color, rank: Size) -> List<Part> {
  pieces = tracks.lines_of(marks).flat_map(line => parallels.pieces_of(line, hall.spacing))
  parts = pieces.map(piece => Part {
    stretch: piece.stretch,
    form: piece.form,
    bounds: piece.stretch.bounds(),
    color,
    rank,
  })

  parts.map(part => Part { ..part, is_in_row: has_row(hall, part, parts) })
}

// A square crossing breaks a line for two widths, and a sliver adds less than one. So it takes four
// close together to make a long break, or one beside the wider break for a slant or an arc.
fn has_row(hall: Hall, part: Part, parts: [Part]) -> Bool {
  reach = findings.longest_harmless_break * hall.line_width
  var neighbors = 0
  for other in parts {
    if not other.bounds.is_within(reach, part.bounds) or other.stretch.track == part.stretch.track {
      continue
    }

    if parallels.are_parallel(other.stretch, part.stretch) {
      neighbors += 1
    } else if not are_at_right_angles(other.stretch, part.stretch)
        and not proximity.positions_near(part.stretch, other.stretch, reach).is_empty() {
      return true
    }
  }

  neighbors >= 3
}

fn Part.piece(self) -> Piece { Piece { stretch: @stretch, form: @form } }
pub fn Part.is_paint(self) -> Bool { @form != :dashed }

pub fn Part.shifted(self, shift: Point) -> Part {
  Part { ..self, stretch: @stretch.shifted(shift), bounds: @bounds.shifted(shift) }
}

pub fn outline_of(parts: [Part]) -> Bounds {
  var outline = parts[0].bounds
  for part in parts { outline = outline.joined(part.bounds) }
  outline
}

// Parts that are at least this far apart have no effect on each other.
pub fn range(hall: Hall) -> Int { max(hall.spacing, hall.line_width) }

fn cost_per_millimeter(hall: Hall, gap: F64, is_one_color: Bool) -> F64 {
  if gap == 0.0 { return -1.0 }
  confusion = if gap < F64(hall.spacing) {
    confusion_cost * (2.0 - gap / F64(hall.spacing))
  } else {
    0.0
  }

  confusion + if gap < F64(hall.line_width) and not is_one_color { overlap_cost } else { 0.0 }
}

pub fn of_stretches(hall: Hall, a: Stretch, b: Stretch, is_one_color: Bool) -> Int {
  if parallels.gap(a, b) is some(gap) {
    level = parallels.level_with(a, b) else return 0
    score = shapes.round_nearest(cost_per_millimeter(hall, gap, is_one_color) * F64(level.length()))

    // However small the spacing, paint of one color shouldn't overlap where there's room.
    return if 0.0 < gap < F64(hall.line_width) { max(score, 1) } else { score }
  }

  length = parallels.alongside(a, b, hall.spacing).sum(part => part.length())
  shapes.round_nearest(confusion_cost * F64(length))
}

// A quick way to rule out most pairs.
fn Part.is_in_range(self, hall: Hall, other: Part) -> Bool {
  @bounds.is_within(range(hall), other.bounds)
}

// Leaves out the parts that are too far from all of the others to have any effect on them. Copies
// stand apart, so this saves comparing each part of one with each part of the next.
fn close_to(hall: Hall, parts: [Part], others: [Part]) -> List<Part> {
  if others.is_empty() { return [] }
  outline = outline_of(others)
  parts.filter(part => part.bounds.is_within(range(hall), outline))
}

fn are_at_right_angles(a: Stretch, b: Stretch) -> Bool {
  (:straight(first), :straight(second)) = (a.track, b.track) else return false
  first.heading.dot(second.heading) == 0
}

// As in the summary, a near-parallel is measured along the lower court's line.
fn of_pair(hall: Hall, a: Part, b: Part) -> Int {
  if a.rank == b.rank or not a.is_in_range(hall, b) { return 0 }
  if are_at_right_angles(a.stretch, b.stretch) { return 0 }
  if not parallels.are_compared(a.piece(), b.piece()) { return 0 }
  if a.rank > b.rank {
    of_stretches(hall, a.stretch, b.stretch, a.color == b.color)
  } else {
    of_stretches(hall, b.stretch, a.stretch, a.color == b.color)
  }
}

fn length_of(parts: [Part]) -> Int {
  parts.sum(part => if part.is_paint() { part.stretch.length() } else { 0 })
}

fn of_part(hall: Hall, part: Part, others: [Part]) -> Int {
  others.sum(other => of_pair(hall, part, other))
}

// The length of some parts, and their near-parallels with each other and with the rest.
fn of_parts(hall: Hall, parts: [Part], rest: [Part]) -> Int {
  var score = length_of(parts)
  for index, part in parts {
    score += of_part(hall, part, parts[..index]) + of_part(hall, part, rest)
  }

  score
}

// Whether a part is a piece of paint on the same track as another, and may overlap it.
fn Part.is_in_line(self, hall: Hall, other: Part) -> Bool {
  @is_in_range(hall, other) and @stretch.track == other.stretch.track and @is_paint()
}

fn Part.may_cover(self, hall: Hall, other: Part) -> Bool {
  @rank < other.rank and @is_in_line(hall, other)
}

fn positions_of(parts: [Part], is_wanted: fn(Part) -> Bool) -> Spans {
  var positions = Spans.empty()
  for part in parts {
    if is_wanted(part) { positions = positions.union(part.stretch.positions()) }
  }

  positions
}

// What's left of some parts after sharing with those of the others that outrank them.
fn unshared(hall: Hall, parts: [Part], others: [Part]) -> List<Part> {
  var left = List<Part>()
  for part in parts {
    var shared = positions_of(others, other => other.may_cover(hall, part))
    if shared.is_empty() {
      left.push(part)
      continue
    }

    // The gaps between dashes can't be shared.
    if not part.is_paint() {
      dashes = positions_of(parts, dash => dash.rank == part.rank and dash.is_in_line(hall, part))
      shared = shared.intersection(dashes)
    }

    for stretch in part.stretch.track.stretches(part.stretch.positions().without(shared)) {
      left.push(Part { ..part, stretch, bounds: stretch.bounds() })
    }
  }

  left
}

fn Part.extent(self) -> Int {
  size = @bounds.high.minus(@bounds.low)
  max(size.x, size.y)
}

// Whether a higher part could be to blame for a warning about a mark, whatever its color.
fn Part.threatens(self, hall: Hall, mark: Part) -> Bool {
  if not (@rank < mark.rank and @is_in_range(hall, mark) and @is_paint()) { return false }

  // A few square crossings can only swallow a short mark.
  if are_at_right_angles(@stretch, mark.stretch) {
    return @is_in_row or mark.extent() <= findings.longest_harmless_break * hall.line_width
  }

  gap = parallels.gap(@stretch, mark.stretch) else return true
  0.0 < gap < F64(hall.line_width)
}

// Lines of one color run through each other, and lines on one track meet end to end.
fn Part.breaks(self, other: Part) -> Bool {
  @rank < other.rank and @color != other.color and @stretch.track != other.stretch.track
}

// Adds a part's breaks and slivers to what's bare on its track. The slivers are all taken to be
// left out, though a lower line might keep one.
fn Part.add_breaks(self, hall: Hall, threats: [Part], edit bare: Spans) {
  for other in threats {
    if other.breaks(self) {
      bare = bare.union(proximity.positions_near(@stretch, other.stretch, hall.line_width))
    }
  }

  if bare.is_empty() { return }
  for run in @stretch.track.stretches(@stretch.positions().without(bare)) {
    if run.length() < hall.line_width and run.ends_at(bare) { bare = bare.union(run.positions()) }
  }
}

// The cost of the breaks in a mark that the summary would warn of, whichever court paints it.
fn of_losses(hall: Hall, mark: Part, parts: [Part]) -> Int {
  var threats = parts.filter(part => part.threatens(hall, mark))
  if threats.is_empty() { return 0 }

  // A shared stretch has the priority and the color of its highest court.
  owners = parts.filter(part => part.may_cover(hall, mark)).sorted_by(part => part.rank)
  var bare = Spans.empty()
  for owner in owners { owner.add_breaks(hall, threats, edit bare) }

  // Where a longer mark isn't shared, it pays for overlapping a parallel in `cost_per_millimeter`.
  if mark.extent() > 3 * hall.line_width {
    threats.retain(part => not parallels.are_parallel(part.stretch, mark.stretch))
  }

  for own in unshared(hall, [mark], owners) { own.add_breaks(hall, threats, edit bare) }
  if bare.is_empty() { return 0 }

  lost = mark.stretch.track.stretches(bare.intersection(mark.stretch.positions()))
    .filter(gap => findings.is_long_break(gap, hall.line_width) or gap == mark.stretch)
  shapes.round_nearest(overlap_cost * F64(lost.sum(gap => gap.length())))
}

// Some courts on one floor.
pub type Overlay {
  marks: List<Part> = [],               // All that the courts need.
  pub readonly parts: List<Part> = [],  // What's left of that after sharing.
}

pub fn Overlay.new() -> Overlay { Overlay {} }

// What another court does to an overlay. Only the lower parts that are in line with it change.
data Change {
  own: List<Part>,  // What the court doesn't leave to higher ones.
  kept: List<Part>,
  covered: List<Part>,
  trimmed: List<Part>,  // What's left of the covered parts.
}

fn Overlay.is_clear_of(self, hall: Hall, court: [Part]) -> Bool {
  close_to(hall, @parts, court).is_empty()
}

fn Overlay.change_for(self, hall: Hall, court: [Part]) -> Change {
  close = close_to(hall, @parts, court)
  own = unshared(hall, court, close)
  covering = close_to(hall, own, close.filter(part => part.rank > court[0].rank))
  var kept = List<Part>(), covered = List<Part>()
  for part in @parts {
    if covering.any(other => other.may_cover(hall, part)) {
      covered.push(part)
    } else {
      kept.push(part)
    }
  }

  Change { trimmed: unshared(hall, covered, own), own, kept, covered }
}

pub fn Overlay.add(edit self, hall: Hall, court: [Part]) {
  if @is_clear_of(hall, court) {
    @parts.extend(court)
  } else {
    change = @change_for(hall, court)
    @parts = change.kept + change.trimmed + change.own
  }

  @marks.extend(court.filter(part => part.is_paint()))
}

// The marks whose breaks could change if some parts came or went.
fn Overlay.marks_under(self, hall: Hall, parts: [Part]) -> List<Part> {
  close_to(hall, @marks, parts)
    .filter(mark => parts.any(part => part.threatens(hall, mark) or part.may_cover(hall, mark)))
}

// How much the score would rise with another court. The total is the same in any order.
pub fn Overlay.score_for(self, hall: Hall, court: [Part]) -> Int {
  if @is_clear_of(hall, court) { return 0 }
  Change { own, kept, covered, trimmed } = @change_for(hall, court)
  others = kept + trimmed
  close = close_to(hall, others, court)
  var score = length_of(own) - length_of(court) + own.sum(part => of_part(hall, part, close))
  score += of_parts(hall, trimmed, kept) - of_parts(hall, covered, kept)

  for mark in court {
    if mark.is_paint() { score += of_losses(hall, mark, close) }
  }

  parts = others + own
  for mark in @marks_under(hall, own + covered) {
    score += of_losses(hall, mark, parts) - of_losses(hall, mark, @parts)
  }

  score
}

// The least that a court can score, but for rounding, while it lies wholly on the overlay's lines
// and within `swept`. It saves its length, and at best mends the faults of what it takes over.
pub fn Overlay.least_score_for(self, hall: Hall, court: [Part], swept: [Part]) -> Int {
  Change { own, covered, .. } = @change_for(hall, swept)
  var faults = @marks_under(hall, own + covered).sum(mark => of_losses(hall, mark, @parts))
  for part in covered {
    for other in close_to(hall, @parts, [part]) {
      // Parallels that don't overlap cost the same whoever paints them, unless one court has both.
      is_lasting = parallels.gap(part.stretch, other.stretch) is some(gap)
        and gap >= F64(hall.line_width)
        and not covered.has(other)
      if not is_lasting { faults += of_pair(hall, part, other) }
    }
  }

  -length_of(court) - faults
}
