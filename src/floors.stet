// Decides what gets painted: who owns a shared stretch, which color breaks at a crossing, and which
// runs are too short to tape.
import ./colors { Color }
import ./layouts { Layout, PlacedCourt }
import ./proximity
import ./shapes { Mark }
import ./spans { Span, Spans }
import ./tracks { Line, Stretch, Track }

// A line that a court needs. `court` is its place in the layout.
pub data CourtLine { court: Size, priority: Int, color: Color, line: Line }

pub data Marking {
  wanted: CourtLine,
  owned: Spans,  // What's left after sharing with higher lines.
  clear: Spans,  // What's left of that after breaking for them.
  paint: Spans,  // What's left of that without its slivers.
}

pub fn Marking.track(self) -> Track { @wanted.line.track }
pub fn Marking.owned_stretches(self) -> List<Stretch> { @track().stretches(@owned) }
pub fn Marking.runs(self) -> List<Stretch> { @track().stretches(@paint) }
pub fn Marking.breaks(self) -> List<Stretch> { @track().stretches(@owned.without(@paint)) }

pub spec fn Marking.length(self) -> Int {
  claim if @paint.is_empty() { result == 0 }

  @runs().sum(run => run.length())
}

spec fn are_square(line: Line, higher: Marking) -> Bool {
  line.track.is_square() and higher.track().is_square()
}

spec fn is_near(track: Track, at: Int, higher: Marking, distance: Int) -> Bool {
  any span in higher.paint.list {
    proximity.is_near(track, at, higher.track(), span.start, span.end, distance)
  }
}

// The positions on a line that are too close to a higher one's paint. Keeping their middles a
// line's width apart means that their paint can't overlap, and leaves half a width bare at a square
// crossing.
pub fn too_close(line: Line, higher: Marking, line_width: Int) -> Spans {
  claim if are_square(line, higher) {
    every at: Int {
      result.has(at) == (line.positions.has(at) and is_near(line.track, at, higher, line_width))
    }
  }

  var near = Spans.empty()
  others = higher.runs()
  stretches = line.stretches()
  for index, other in others {
    invariant if are_square(line, higher) {
      every at: Int {
        near.has(at)
          == (line.positions.has(at) and any span in higher.paint.list[..index] {
            proximity.is_near(line.track, at, higher.track(), span.start, span.end, line_width)
          })
      }
    }

    spec before = near
    for done, stretch in stretches {
      invariant if are_square(line, higher) {
        every at: Int {
          near.has(at)
            == (before.has(at)
              or (spans.covers(line.positions.list[..done], at)
                and proximity.is_near(
                  line.track,
                  at,
                  higher.track(),
                  other.span.start,
                  other.span.end,
                  line_width,
                )))
        }
      }

      near = near.union(proximity.positions_near(stretch, other, line_width))
    }
  }

  near
}

// With a slant or an arc, this is whatever `too_close` finds, which is only tested.
spec fn is_too_close(line: Line, at: Int, higher: Marking, line_width: Int) -> Bool {
  if are_square(line, higher) {
    is_near(line.track, at, higher, line_width)
  } else {
    too_close(line, higher, line_width).has(at)
  }
}

// Lines of one color run through each other, and lines on one track meet end to end.
pub fn gives_way(lower: CourtLine, higher: CourtLine) -> Bool {
  lower.color != higher.color and lower.line.track != higher.line.track
}

// Whether a line has just what the higher ones leave to it.
spec fn is_settled(marking: Marking, higher: [Marking], line_width: Int) -> Bool {
  wanted = marking.wanted
  every at: Int {
    is_shared = any other in higher {
      other.wanted.line.track == wanted.line.track and other.wanted.line.positions.has(at)
    }

    is_broken = any other in higher {
      other.wanted.color != wanted.color
        and other.wanted.line.track != wanted.line.track
        and is_too_close(wanted.line, at, other, line_width)
    }

    marking.owned.has(at) == (wanted.line.positions.has(at) and not is_shared)
      and marking.clear.has(at) == (marking.owned.has(at) and not is_broken)
      and (marking.clear.has(at) or not marking.paint.has(at))
  }
}

// This leaves the slivers in.
fn settle(wanted: CourtLine, higher: [Marking], line_width: Int) -> Marking {
  claim result.wanted == wanted and is_settled(result, higher, line_width)

  var owned = wanted.line.positions
  for other in higher {
    if other.track() == wanted.line.track { owned = owned.without(other.wanted.line.positions) }
  }

  var clear = owned
  for other in higher {
    invariant every at: Int {
      if owned.has(at) { wanted.line.positions.has(at) }
    }

    if gives_way(wanted, other.wanted) {
      clear = clear.without(too_close(wanted.line, other, line_width))
    }
  }

  Marking { wanted, owned, clear, paint: clear }
}

// The parts of a line that are broken for higher paint, including those that it shares.
fn Marking.bare(self, higher: [Marking]) -> Spans {
  claim every at: Int { result.has(at) == @is_bare(at, higher) }

  var bare = @wanted.line.positions.without(@clear)
  for other in higher {
    if other.track() == @track() { bare = bare.without(other.paint) }
  }

  bare
}

spec fn Marking.is_bare(self, at: Int, higher: [Marking]) -> Bool {
  @wanted.line.positions.has(at)
    and not @clear.has(at)
    and not any other in higher { other.track() == @track() and other.paint.has(at) }
}

// Whether a position is in a run that's shorter than the line is wide, and ends at a break.
spec fn Marking.is_in_sliver(self, at: Int, higher: [Marking], line_width: Int) -> Bool {
  @track().stretches(@clear) returns _ and any run in @track().stretches(@clear) {
    run.covers(at)
      and run.length() returns _
      and run.length() < line_width
      and any next: Int { run.is_next_to(next) and @is_bare(next, higher) }
  }
}

// Whether the middle of a lower line of another color reaches a position, if both are square.
spec fn is_crossed(wanted: CourtLine, at: Int, lower: CourtLine) -> Bool {
  wanted.line.track.is_square()
    and lower.line.track.is_square()
    and lower.line.track != wanted.line.track
    and lower.color != wanted.color
    and any span in lower.line.positions.list {
      proximity.is_near(wanted.line.track, at, lower.line.track, span.start, span.end, 1)
    }
}

// A line has to show wherever a lower one of another color crosses or touches it.
fn must_show(run: Stretch, wanted: CourtLine, lower: CourtLine) -> Bool {
  claim every at: Int {
    if run.track == wanted.line.track and run.covers(at) and is_crossed(wanted, at, lower) {
      result
    }
  }

  gives_way(lower, wanted) and lower.line.stretches().any(other => proximity.meet(run, other))
}

// Whether a line only leaves out slivers of what's clear, and none that a lower line crosses.
spec fn is_trimmed(
  marking: Marking,
  higher: [Marking],
  lower: [CourtLine],
  line_width: Int,
) -> Bool {
  every at: Int {
    if marking.clear.has(at) and not marking.paint.has(at) {
      marking.is_in_sliver(at, higher, line_width)
        and every other in lower { not is_crossed(marking.wanted, at, other) }
    }
  }
}

fn Marking.without_slivers(
  self,
  higher: [Marking],
  lower: [CourtLine],
  line_width: Int,
) -> Marking {
  proved require @track().has_all(@clear)
  claim result.wanted == @wanted and result.owned == @owned and result.clear == @clear
  claim every at: Int {
    if result.paint.has(at) { @clear.has(at) }
  }

  claim is_trimmed(result, higher, lower, line_width)

  bare = @bare(higher)
  var paint = copy @clear
  for run in @track().stretches(@clear) {
    invariant is_trimmed(Marking { ..self, paint }, higher, lower, line_width)

    is_sliver = run.length() < line_width and run.ends_at(bare)
    if is_sliver and not lower.any(other => must_show(run, @wanted, other)) {
      paint = paint.without(run.positions())
    }
  }

  Marking { ..self, paint }
}

pub type Floor { pub readonly line_width: Int, pub readonly markings: List<Marking> }
  // Each line gives way to those before it and to no others.
  claim every i in 0..@markings.size { is_settled(@markings[i], @markings[..i], @line_width) }
  // It only loses its slivers besides, and keeps those that a later line makes it show.
  claim every i in 0..@markings.size {
    lower = @markings.map(marking => marking.wanted)[i + 1..]
    is_trimmed(@markings[i], @markings[..i], lower, @line_width)
  }
  // No earlier line has a lower priority, or the same one and a later place in the layout.
  claim every i in 0..@markings.size {
    every j in 0..i {
      earlier = @markings[j].wanted
      later = @markings[i].wanted
      earlier.priority > later.priority
        or (earlier.priority == later.priority and earlier.court <= later.court)
    }
  }
  // No point of a circle goes by two positions.
  claim every marking in @markings { marking.track().has_all(marking.wanted.line.positions) }

fn Floor.of_lines(lines: [CourtLine], line_width: Int) -> Floor {
  proved require every wanted in lines { wanted.line.track.has_all(wanted.line.positions) }
  claim is_permutation(result.markings.map(marking => marking.wanted), lines)
  claim result.line_width == line_width

  var ranked = copy lines
  ranked.sort_with((a, b) => (a.priority, b.court) > (b.priority, a.court))
  var markings = List<Marking>()
  for index, wanted in ranked {
    invariant markings.map(marking => marking.wanted) == ranked[..index]
    invariant every i in 0..index { is_settled(markings[i], markings[..i], line_width) }
    invariant every i in 0..index {
      is_trimmed(markings[i], markings[..i], ranked[i + 1..], line_width)
    }

    settled = settle(wanted, markings, line_width)
    markings.push(settled.without_slivers(markings, ranked[index + 1..], line_width))
  }

  Floor { line_width, markings }
}

// Whether a line has its court's color and priority, and just what that court has on its track.
spec fn is_from(wanted: CourtLine, courts: [PlacedCourt]) -> Bool {
  courts.get(wanted.court) is some(placed)
    and wanted.color == placed.court.color
    and wanted.priority == placed.court.priority
    and wanted.line.is_made_of(placed.marks)
}

spec fn has_no_repeats(lines: [CourtLine]) -> Bool {
  every j in 0..lines.size {
    every i in 0..j {
      lines[i].court != lines[j].court or lines[i].line.track != lines[j].line.track
    }
  }
}

fn court_lines(courts: [PlacedCourt]) -> List<CourtLine> {
  claim every wanted in result { is_from(wanted, courts) }
  claim every wanted in result { wanted.line.track.has_all(wanted.line.positions) }
  claim has_no_repeats(result)
  claim every index, placed in courts {
    every mark in placed.marks {
      any wanted in result {
        wanted.court == index and wanted.line.track == Stretch.of(mark).track
      }
    }
  }

  var lines = List<CourtLine>()
  for index, placed in courts {
    invariant has_no_repeats(lines) and every wanted in lines { wanted.court < index }

    for line in tracks.lines_of(placed.marks) {
      lines.push(CourtLine {
        court: index,
        priority: placed.court.priority,
        color: placed.court.color,
        line,
      })
    }
  }

  lines
}

// Whether a floor has the lines of a layout: each of them once, and no others.
pub spec fn Floor.is_of(self, layout: Layout) -> Bool {
  @line_width == layout.hall.line_width
    and has_no_repeats(@markings.map(marking => marking.wanted))
    and (every marking in @markings { is_from(marking.wanted, layout.courts) })
    and every index, placed in layout.courts {
      every mark in placed.marks {
        any marking in @markings {
          marking.wanted.court == index and marking.track() == Stretch.of(mark).track
        }
      }
    }
}

pub fn Floor.of(layout: Layout) -> Floor {
  claim result.is_of(layout)

  Floor.of_lines(court_lines(layout.courts), layout.hall.line_width)
}

pub proof fn nothing_is_painted_twice(floor: Floor, i: Size, j: Size, at: Int) {
  require j < i < floor.markings.size and floor.markings[i].track() == floor.markings[j].track()
  claim not (floor.markings[i].paint.has(at) and floor.markings[j].paint.has(at))
}

spec fn Floor.is_in_sliver(self, i: Int, at: Int) -> Bool {
  @markings.get(i) is some(own) and own.is_in_sliver(at, @markings[..i], @line_width)
}

// Whatever is missing from a line is a sliver, or is down to another line, whose priority is at
// least as high.
pub proof fn no_line_yields_to_a_lower_one(floor: Floor, i: Size, at: Int) {
  require i < floor.markings.size and not floor.is_in_sliver(i, at)
  require floor.markings[i].wanted.line.positions.has(at) and not floor.markings[i].paint.has(at)
  claim any j in 0..floor.markings.size {
    own = floor.markings[i].wanted
    other = floor.markings[j]
    j != i
      and other.wanted.priority >= own.priority
      and if other.track() == own.line.track {
        other.wanted.line.positions.has(at)
      } else {
        other.wanted.color != own.color and is_too_close(own.line, at, other, floor.line_width)
      }
  }
}

// But for its slivers, a break is always for paint that's really on the floor. With a slant or an
// arc, that's only tested.
pub proof fn only_paint_breaks_a_line(floor: Floor, i: Size, at: Int) {
  require i < floor.markings.size

  spec own = floor.markings[i]
  claim if own.owned.has(at) and not own.paint.has(at) and not floor.is_in_sliver(i, at) {
    any other in floor.markings[..i] {
      not are_square(own.wanted.line, other) or any run in other.paint.list {
        proximity.is_near(own.track(), at, other.track(), run.start, run.end, floor.line_width)
      }
    }
  }
}

// Where a lower line of another color crosses or touches one that's clear of higher lines, that one
// is painted, however short its run. With a slant or an arc, that's only tested.
pub proof fn higher_line_shows_at_a_crossing(floor: Floor, i: Size, j: Size, at: Int) {
  require i < j < floor.markings.size

  spec higher = floor.markings[i]
  claim if higher.clear.has(at) and is_crossed(higher.wanted, at, floor.markings[j].wanted) {
    higher.paint.has(at)
  }
}

// Whether one court of a layout has the right of way over another.
spec fn outranks(layout: Layout, court: Int, other: Int) -> Bool {
  layout.courts.get(court) is some(first)
    and layout.courts.get(other) is some(second)
    and (first.court.priority, other) > (second.court.priority, court)
}

// Every part of every mark is painted in its court's color, unless it's shared with a court that
// outranks it, is too close to such a court's line of another color, or is in a sliver.
pub proof fn no_mark_goes_missing(layout: Layout, floor: Floor, court: Size, mark: Mark, at: Int) {
  require floor.is_of(layout)
  require court < layout.courts.size and layout.courts[court].marks.has(mark)
  claim if Stretch.of(mark).positions().has(at) {
    any i, own in floor.markings {
      is_excused = any other in floor.markings {
        outranks(layout, other.wanted.court, court)
          and if other.track() == own.track() {
            other.wanted.line.positions.has(at)
          } else {
            other.wanted.color != own.wanted.color
              and is_too_close(own.wanted.line, at, other, layout.hall.line_width)
          }
      }

      own.wanted.court == court
        and own.wanted.color == layout.courts[court].court.color
        and own.track() == Stretch.of(mark).track
        and if is_excused {
          not own.paint.has(at)
        } else {
          own.paint.has(at) or floor.is_in_sliver(i, at)
        }
    }
  }
}

pub spec fn Marking.paints(self, color: Color, track: Track, at: Int) -> Bool {
  @wanted.color == color and @wanted.line.track == track and @paint.has(at)
}

pub spec fn Floor.is_painted(self, color: Color, track: Track, at: Int) -> Bool {
  any marking in @markings { marking.paints(color, track, at) }
}

pub proof fn each_place_has_one_color(floor: Floor, a: Color, b: Color, track: Track, at: Int) {
  claim if floor.is_painted(a, track, at) and floor.is_painted(b, track, at) { a == b }
}

// On lines that are square to the walls, the middles of two colors' paint are a line's width apart,
// unless they meet end to end.
pub proof fn colors_keep_apart(floor: Floor, i: Size, j: Size, at: Int, other_at: Int) {
  require j < i < floor.markings.size

  spec lower = floor.markings[i]
  spec higher = floor.markings[j]
  claim if lower.track().is_square()
      and higher.track().is_square()
      and lower.track() != higher.track()
      and lower.wanted.color != higher.wanted.color
      and lower.paint.has(at)
      and higher.paint.has(other_at) {
    not proximity.is_near(
      lower.track(),
      at,
      higher.track(),
      other_at,
      other_at + 1,
      floor.line_width,
    )
  }

  prove every span in higher.paint.list {
    if span.has(other_at)
        and proximity.is_near(
          lower.track(),
          at,
          higher.track(),
          other_at,
          other_at + 1,
          floor.line_width,
        ) {
      proximity.is_near(lower.track(), at, higher.track(), span.start, span.end, floor.line_width)
    }
  } by {
    proximity.near_a_part_is_near_the_whole(
      lower.track(),
      at,
      higher.track(),
      span,
      other_at,
      floor.line_width,
    )
  }
}

// The colors that need any paint, from the highest priority down.
pub fn Floor.colors(self) -> List<Color> {
  claim every color: Color {
    result.count_of(color) == Int(any marking in @markings {
      marking.wanted.color == color and not marking.paint.is_empty()
    })
  }

  var colors = List<Color>()
  for marking in @markings {
    if not marking.paint.is_empty() { colors.push_unique(marking.wanted.color) }
  }

  colors
}

// The length of all the lines that have a color.
pub spec fn length_in(markings: [Marking], color: Color) -> Int {
  markings.sum(marking => if marking.wanted.color == color { marking.length() } else { 0 })
}

pub fn Floor.runs(self, color: Color) -> List<Stretch> {
  claim result.sum(run => run.length()) == length_in(@markings, color)
  claim every run in result { not run.laps() }

  // Each place that has this color is in just one run, and no other place is in any.
  claim every track: Track {
    every at: Int {
      result.count(run => run.track == track and run.covers(at))
        == Int(@is_painted(color, track, at))
    }
  }

  var runs = List<Stretch>()
  for index, marking in @markings {
    invariant every track: Track {
      every at: Int {
        runs.count(run => run.track == track and run.covers(at))
          == Int(any earlier in @markings[..index] { earlier.paints(color, track, at) })
      }
    }

    if marking.wanted.color != color { continue }
    own = marking.runs()
    prove every track: Track {
      every at: Int {
        own.count(run => run.track == track and run.covers(at))
          == Int(marking.paints(color, track, at))
      }
    }

    // No earlier line has paint in the same place, so the count there doesn't go past 1.
    prove every earlier in @markings[..index] {
      every at: Int {
        not (earlier.paints(color, marking.track(), at) and marking.paint.has(at))
      }
    }

    runs.append(own)
  }

  runs
}

pub fn Floor.length_to_paint(self, color: Color) -> Int {
  claim result == length_in(@markings, color)

  @runs(color).sum(run => run.length())
}

proof fn colors_add_up(markings: [Marking], colors: [Color]) {
  claim colors.sum(color => length_in(markings, color))
    == markings.sum(marking => colors.count_of(marking.wanted.color) * marking.length())
}

pub fn Floor.total_length(self) -> Int {
  claim result == @markings.sum(marking => marking.length())

  colors = @colors()
  proof colors_add_up(@markings, colors)
  colors.sum(color => @length_to_paint(color))
}
