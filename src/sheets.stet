// The taping sheet for one color: every run of paint, measured from the west and south walls.
import ./colors { Color }
import ./findings
import ./floors { Floor, Marking }
import ./layouts { Layout }
import ./shapes { Point, Vector, full_turn }
import ./tracks { Stretch, Track }
import ./units { brief, meters }

// In the order that they're listed on a sheet.
pub type Kind = west_to_east(y: Int) | south_to_north(x: Int) | slanted | curved(tracks.Circle)

pub fn kind_of(track: Track) -> Kind {
  match track {
    :straight(line) if line.heading.y == 0 => :west_to_east(line.offset)
    :straight(line) if line.heading.x == 0 => :south_to_north(-line.offset)
    :straight(_) => :slanted
    :circle(circle) => :curved(circle)
  }
}

fn working_order(marking: Marking) -> (Int, Int) {
  match kind_of(marking.track()) {
    :west_to_east(y) => (0, y)
    :south_to_north(x) => (1, x)
    :slanted => (2, 0)
    :curved(circle) => (3, circle.center.x)
  }
}

// The lines that need this color. The sheet and its diagram both number them from 1 in this order.
pub fn lines_to_tape(floor: Floor, color: Color) -> List<Marking> {
  claim every marking in floor.markings {
    result.has(marking) == (marking.wanted.color == color and not marking.paint.is_empty())
  }

  claim result.sum(marking => marking.length()) == floors.length_in(floor.markings, color)

  floor.markings
    .filter(marking => marking.wanted.color == color and not marking.paint.is_empty())
    .sorted_by(working_order)
}

// Positions on a circle begin due east, but an arc that passes there is taped from its own start.
fn runs_in_order(marking: Marking) -> List<Stretch> {
  claim is_permutation(result, marking.runs())

  last = marking.wanted.line.stretches().last() else panic("a line has a stretch")
  if marking.track() is :straight(_) or last.span.end <= full_turn { return marking.runs() }
  marking.runs().sorted_by(run => (run.span.start - last.span.start).floor_mod(full_turn))
}

fn describe(track: Track) -> Text {
  match kind_of(track) {
    :west_to_east(y) => "straight, {meters(y)} from the south wall"
    :south_to_north(x) => "straight, {meters(x)} from the west wall"
    :slanted => "straight, on a slant"
    :curved(circle) => {
      center =
        "{meters(circle.center.x)} from the west wall and {meters(circle.center.y)} from the south"
      "radius {meters(circle.radius)}, centered {center}"
    }
  }
}

fn from_walls(position: Vector) -> Text {
  point = Point.nearest(position)
  "W {meters(point.x).pad_start(7)}  S {meters(point.y).pad_start(7)}"
}

fn row(stretch: Stretch) -> Text {
  ends = "from  {from_walls(stretch.start())}   to  {from_walls(stretch.end())}"
  note = if stretch.is_whole_circle() { "  (the whole circle)" } else { "" }
  "    {ends}   length {meters(stretch.length()).pad_start(7)}{note}\n"
}

// So that nobody takes a shared stretch for one that was forgotten.
fn left_to_others(layout: Layout, floor: Floor, color: Color) -> Text {
  var text = ""
  for finding in findings.shared_stretches(floor) {
    user = layout.courts[finding.court]
    owner = layout.courts[finding.other]
    if user.court.color != color { continue }
    text.add("  {user.name()} uses {owner.name()}'s {owner.court.color.name()} line\n")
    text.add(row(finding.stretch))
  }

  if text.is_empty() {
    ""
  } else {
    "\nShared with another court, so not to be taped again:\n{text}"
  }
}

// A later run knows an old sheet by this.
pub fn opening(color: Color) -> Text {
  """
    Taping sheet for {color.name()}

    W is meters from the west wall, and S is meters from the south wall, to the middle of the line.
    """
}

pub fn text(layout: Layout, floor: Floor, color: Color) -> Text {
  var sheet = """
    {opening(color)}
    Lines are {brief(floor.line_width)} m wide. Arcs run counterclockwise.
    Paint only the runs that are listed. Between them, another line crosses or is shared.

    """
  for index, marking in lines_to_tape(floor, color) {
    sheet.add(
      "\n{index + 1}. {layout.courts[marking.wanted.court].name()}: {describe(marking.track())}\n"
    )
    for run in runs_in_order(marking) { sheet.add(row(run)) }
  }

  sheet.add("\nTo paint: {meters(floor.length_to_paint(color))} m\n")
  sheet + left_to_others(layout, floor, color)
}
