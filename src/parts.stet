// A court's lines as the search sees them, and how those of two courts meet: which are in range of
// each other, which are shared and which are broken.
import ./colors { Color }
import ./findings
import ./halls { Hall }
import ./parallels { Form, Piece }
import ./proximity
import ./shapes { Bounds, Mark, Point }
import ./spans { Spans }
import ./tracks { Stretch }

// A stretch, with what's needed to compare it quickly.
pub data Part {
  stretch: Stretch,
  form: Form,
  bounds: Bounds,
  color: Color,
  rank: Size,               // How many courts outrank its own.
  is_in_row: Bool = false,  // It and its neighbors could make one long break in a line across them.
}

pub fn parts_of(hall: Hall, marks: [Mark], color: Color, rank: Size) -> List<Part> {
  pieces = tracks.lines_of(marks).flat_map(line => parallels.pieces_of(line, hall.spacing))
  parts = pieces.map(piece => Part {
    stretch: piece.stretch,
    form: piece.form,
    bounds: piece.stretch.bounds(),
    color,
    rank,
  })

  parts.map(part => Part { ..part, is_in_row: has_row(hall, part, parts) })
}

// A square crossing breaks a line for two widths, and a sliver adds less than one. So it takes four
// close together to make a long break, or one beside the wider break for a slant or an arc.
fn has_row(hall: Hall, part: Part, parts: [Part]) -> Bool {
  reach = findings.longest_harmless_break * hall.line_width
  var neighbors = 0
  for other in parts {
    if not other.bounds.is_within(reach, part.bounds) or other.stretch.track == part.stretch.track {
      continue
    }

    if parallels.are_parallel(other.stretch, part.stretch) {
      neighbors += 1
    } else if not parallels.are_at_right_angles(other.stretch, part.stretch)
        and not proximity.positions_near(part.stretch, other.stretch, reach).is_empty() {
      return true
    }
  }

  neighbors >= 3
}

pub fn Part.piece(self) -> Piece { Piece { stretch: @stretch, form: @form } }
pub fn Part.is_paint(self) -> Bool { @form != :dashed }

pub fn Part.shifted(self, shift: Point) -> Part {
  Part { ..self, stretch: @stretch.shifted(shift), bounds: @bounds.shifted(shift) }
}

pub fn outline_of(parts: [Part]) -> Bounds {
  var outline = parts[0].bounds
  for part in parts { outline = outline.joined(part.bounds) }
  outline
}

// Parts that are at least this far apart have no effect on each other.
pub fn range(hall: Hall) -> Int { max(hall.spacing, hall.line_width) }

// A quick way to rule out most pairs.
pub fn Part.is_in_range(self, hall: Hall, other: Part) -> Bool {
  @bounds.is_within(range(hall), other.bounds)
}

// Leaves out the parts that are too far from all of the others to have any effect on them. Copies
// stand apart, so this saves comparing each part of one with each part of the next.
pub fn close_to(hall: Hall, parts: [Part], others: [Part]) -> List<Part> {
  if others.is_empty() { return [] }
  outline = outline_of(others)
  parts.filter(part => part.bounds.is_within(range(hall), outline))
}

// Whether a part is a piece of paint on the same track as another, and may overlap it.
fn Part.is_in_line(self, hall: Hall, other: Part) -> Bool {
  @is_in_range(hall, other) and @stretch.track == other.stretch.track and @is_paint()
}

pub fn Part.may_cover(self, hall: Hall, other: Part) -> Bool {
  @rank < other.rank and @is_in_line(hall, other)
}

fn positions_of(parts: [Part], is_wanted: fn(Part) -> Bool) -> Spans {
  var positions = Spans.empty()
  for part in parts {
    if is_wanted(part) { positions = positions.union(part.stretch.positions()) }
  }

  positions
}

// What's left of some parts after sharing with those of the others that outrank them.
pub fn unshared(hall: Hall, parts: [Part], others: [Part]) -> List<Part> {
  var left = List<Part>()
  for part in parts {
    var shared = positions_of(others, other => other.may_cover(hall, part))
    if shared.is_empty() {
      left.push(part)
      continue
    }

    // The gaps between dashes can't be shared.
    if not part.is_paint() {
      dashes = positions_of(parts, dash => dash.rank == part.rank and dash.is_in_line(hall, part))
      shared = shared.intersection(dashes)
    }

    for stretch in part.stretch.track.stretches(part.stretch.positions().without(shared)) {
      left.push(Part { ..part, stretch, bounds: stretch.bounds() })
    }
  }

  left
}

pub fn Part.extent(self) -> Int {
  size = @bounds.high.minus(@bounds.low)
  max(size.x, size.y)
}

// Whether a higher part could be to blame for a warning about a mark, whatever its color.
pub fn Part.threatens(self, hall: Hall, mark: Part) -> Bool {
  if not (@rank < mark.rank and @is_in_range(hall, mark) and @is_paint()) { return false }

  // A few square crossings can only swallow a short mark.
  if parallels.are_at_right_angles(@stretch, mark.stretch) {
    return @is_in_row or mark.extent() <= findings.longest_harmless_break * hall.line_width
  }

  gap = parallels.gap(@stretch, mark.stretch) else return true
  0.0 < gap < F64(hall.line_width)
}

// Lines of one color run through each other, and lines on one track meet end to end.
fn Part.breaks(self, other: Part) -> Bool {
  @rank < other.rank and @color != other.color and @stretch.track != other.stretch.track
}

// Adds a part's breaks and slivers to what's bare on its track. The slivers are all taken to be
// left out, though a lower line might keep one.
pub fn Part.add_breaks(self, hall: Hall, threats: [Part], edit bare: Spans) {
  for other in threats {
    if other.breaks(self) {
      bare = bare.union(proximity.positions_near(@stretch, other.stretch, hall.line_width))
    }
  }

  if bare.is_empty() { return }
  for run in @stretch.track.stretches(@stretch.positions().without(bare)) {
    if run.length() < hall.line_width and run.ends_at(bare) { bare = bare.union(run.positions()) }
  }
}
