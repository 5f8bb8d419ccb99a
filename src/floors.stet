// Decides what gets painted: who owns a shared stretch, and which color breaks at a crossing.
import ./colors { Color }
import ./layouts { Layout }
import ./proximity
import ./spans { Spans }
import ./tracks { Line, Stretch }

// A line that a court needs. `court` is its place in the description.
pub data CourtLine { court: Size, priority: Int, color: Color, line: Line }

pub data Marking {
  wanted: CourtLine,
  owned: Spans,  // What's left after sharing with higher lines.
  paint: Spans,  // What's left of that after breaking for them.
}

pub fn Marking.track(self) -> tracks.Track { @wanted.line.track }
pub fn Marking.owned_stretches(self) -> List<Stretch> { @track().stretches(@owned) }
pub fn Marking.runs(self) -> List<Stretch> { @track().stretches(@paint) }
pub fn Marking.breaks(self) -> List<Stretch> { @track().stretches(@owned.without(@paint)) }

// The positions on a line that are too close to a higher one. Keeping their middles a line's width
// apart means that their paint can't overlap, and leaves half a width bare at a square crossing.
pub fn too_close(line: Line, higher: Marking, line_width: Int) -> Spans {
  var near = Spans.empty()
  for other in higher.owned_stretches() {
    for stretch in line.stretches() {
      near = near.union(proximity.positions_near(stretch, other, line_width))
    }
  }

  near
}

// Lines of one color run through each other, and lines on one track meet end to end.
pub fn gives_way(lower: CourtLine, higher: CourtLine) -> Bool {
  lower.color != higher.color and lower.line.track != higher.line.track
}

// Whether a line has just what the higher ones leave to it.
spec fn is_settled(marking: Marking, higher: [Marking], line_width: Int) -> Bool {
  wanted = marking.wanted
  every at: Int {
    is_shared = any other in higher {
      other.wanted.line.track == wanted.line.track and other.wanted.line.positions.has(at)
    }

    is_broken = any other in higher {
      other.wanted.color != wanted.color
        and other.wanted.line.track != wanted.line.track
        and too_close(wanted.line, other, line_width).has(at)
    }

    marking.owned.has(at) == (wanted.line.positions.has(at) and not is_shared)
      and marking.paint.has(at) == (marking.owned.has(at) and not is_broken)
  }
}

fn settle(wanted: CourtLine, higher: [Marking], line_width: Int) -> Marking {
  claim result.wanted == wanted and is_settled(result, higher, line_width)

  var owned = wanted.line.positions
  for other in higher {
    if other.track() == wanted.line.track { owned = owned.without(other.wanted.line.positions) }
  }

  var paint = owned
  for other in higher {
    if gives_way(wanted, other.wanted) {
      paint = paint.without(too_close(wanted.line, other, line_width))
    }
  }

  Marking { wanted, owned, paint }
}

pub type Floor { pub readonly line_width: Int, pub readonly markings: List<Marking> }
  // Each line gives way to those before it and to no others, and none of those has a lower
  // priority.
  claim every i in 0..@markings.size { is_settled(@markings[i], @markings[..i], @line_width) }
  claim every i in 0..@markings.size {
    every j in 0..i { @markings[j].wanted.priority >= @markings[i].wanted.priority }
  }

// Between equal priorities, the line that's given first wins.
fn Floor.of_lines(lines: [CourtLine], line_width: Int) -> Floor {
  claim is_permutation(result.markings.map(marking => marking.wanted), lines)
  claim result.line_width == line_width

  var ranked = copy lines
  ranked.sort_with((a, b) => a.priority > b.priority)
  var markings = List<Marking>()
  for wanted in ranked { markings.push(settle(wanted, markings, line_width)) }
  Floor { line_width, markings }
}

pub fn Floor.of(layout: Layout) -> Floor {
  var lines = List<CourtLine>()
  for index, placed in layout.courts {
    for line in tracks.lines_of(placed.marks) {
      lines.push(CourtLine {
        court: index,
        priority: placed.court.priority,
        color: placed.court.color,
        line,
      })
    }
  }

  Floor.of_lines(lines, layout.hall.line_width)
}

pub proof fn nothing_is_painted_twice(floor: Floor, i: Size, j: Size, at: Int) {
  require j < i < floor.markings.size and floor.markings[i].track() == floor.markings[j].track()
  claim not (floor.markings[i].paint.has(at) and floor.markings[j].paint.has(at))
}

// Whatever is missing from a line is down to another line, whose priority is at least as high.
pub proof fn no_line_yields_to_a_lower_one(floor: Floor, i: Size, at: Int) {
  require i < floor.markings.size
  require floor.markings[i].wanted.line.positions.has(at) and not floor.markings[i].paint.has(at)
  claim any j in 0..floor.markings.size {
    own = floor.markings[i].wanted
    other = floor.markings[j]
    j != i
      and other.wanted.priority >= own.priority
      and if other.track() == own.line.track {
        other.wanted.line.positions.has(at)
      } else {
        other.wanted.color != own.color and too_close(own.line, other, floor.line_width).has(at)
      }
  }
}

// The colors that need any paint, from the highest priority down.
pub fn Floor.colors(self) -> List<Color> {
  var colors = List<Color>()
  for marking in @markings {
    if not marking.paint.is_empty() { colors.push_unique(marking.wanted.color) }
  }

  colors
}

pub fn Floor.runs(self, color: Color) -> List<Stretch> {
  @markings.filter(marking => marking.wanted.color == color).flat_map(marking => marking.runs())
}

pub fn Floor.length_to_paint(self, color: Color) -> Int { @runs(color).sum(run => run.length()) }
pub fn Floor.total_length(self) -> Int { @colors().sum(color => @length_to_paint(color)) }
