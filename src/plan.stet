// The combined plan: every color on the floor at its true width. Below it are a small picture of
// each court with its copies, and the length to paint.
import markup
import vectors { vec2 }
import ./badges { Badge }
import ./drawing { View, label, number }
import ./findings
import ./floors { Floor }
import ./layouts { Layout, PlacedCourt }
import ./lettering
import ./label_rows { Frame, Wall }
import ./shapes { Bounds, Point, Vector }
import ./units { brief, meters }

const maple = "#d9b382"
const dark_maple = "#c39a66"
const zone_edge = "#8a6a40"

// These are in pixels.
const inset_size = vec2(220.0, 200.0)
const inset_gap = 25.0
const inset_row_width = 5.0 * inset_size.x + 4.0 * inset_gap
const name_size = 16
const name_drop = 22.0  // From a picture to the baseline of its name.
const name_line_height = 20.0
const name_clearance = 2.0  // The least room after a name.
const key_row_height = 28.0

fn safety_zone(placed: PlacedCourt, fill: Str) -> Html {
  margin = Point { x: placed.court.margin, y: placed.court.margin }
  low = placed.outline().low.minus(margin)
  size = placed.outline().high.plus(margin).minus(low)
  """
    <rect x="{low.x}" y="{low.y}" width="{size.x}" height="{size.y}" fill="{fill}"/>

    """
}

// The margins of copies may overlap, so each gets an edge.
fn zone_edges(copies: [PlacedCourt], width: F64) -> Html {
  edges = copies.map(placed => safety_zone(placed, "none"))
  """
    <g stroke="{zone_edge}" stroke-width="{number(width)}">
    {edges}</g>

    """
}

// One court as its players will see it, with its shared lines in the colors that they're painted.
fn lines_in_play(layout: Layout, floor: Floor, court: Size, width: F64) -> List<Html> {
  own = floor.markings
    .filter(marking => marking.wanted.court == court)
    .flat_map(marking => marking.owned_stretches())
  var marks: List<Html> = [drawing.strokes(own, layout.courts[court].court.color.code(), width)]
  for finding in findings.shared_stretches(floor).filter(finding => finding.court == court) {
    color = layout.courts[finding.other].court.color
    marks.push(drawing.strokes([finding.stretch], color.code(), width))
  }

  marks
}

// Numbers a court's copies in a picture of the hall. Each number is in the middle of its copy,
// unless they would hide the copies or each other. Then they're all called out.
fn copy_numbers(outlines: [Bounds], scale: F64, hall: Frame) -> List<Badge> {
  middles = outlines.map(outline => outline.middle().vector().scale(scale))
  size = outlines[0].high.minus(outlines[0].low).vector().scale(scale)
  are_apart =
    middles.all(own => middles.count(other => (own - other).length() < 2.1 * badges.radius) == 1)
  if are_apart and max(size.x, size.y) >= 3.0 * badges.radius {
    return middles.map(center => Badge { center, tie: :on_top })
  }

  columns = Set.of(outlines.map(outline => outline.low.x)).size
  rows = Set.of(outlines.map(outline => outline.low.y)).size
  wall: Wall = if columns >= rows { :north } else { :east }
  var placed = Map<Int, Badge>()
  anchors = List.filled_by(middles.size, index => (index, middles[index]))
  badges.call_out(edit placed, hall.with_room(wall, middles.size, badges.pitch), wall, anchors)
  List.filled_by(middles.size, index => placed.get(index) else panic("all are placed"))
}

// The small picture of a court in the description. `extent` holds the hall and the numbers.
data Inset {
  court: Size,
  name: List<Text>,  // Its lines.
  copies: List<PlacedCourt>,
  numbers: List<Badge>,
  hall: Frame,
  extent: Frame,
}

fn room_for(line: Str) -> F64 { lettering.width(line, name_size) + name_clearance }

// A name is only cut if it would run off the page even from the start of a row.
fn lines_of(name: Str, row_start: F64) -> List<Text> {
  if row_start + room_for(name) <= drawing.page_width { return [name] }
  lettering.wrapped(name, name_size, inset_row_width)
}

fn Inset.of(layout: Layout, court: Size, row_start: F64) -> Inset {
  scale = View.within(layout.hall.size, vec2(0.0, 0.0), inset_size).scale
  hall = Frame { low: vec2(0.0, 0.0), high: layout.hall.size.vector().scale(scale) }
  copies = layout.courts.filter(placed => placed.id.court == court)
  outlines = copies.map(placed => placed.outline())
  numbers: List<Badge> = if copies.size > 1 { copy_numbers(outlines, scale, hall) } else { [] }
  corner = vec2(badges.radius, badges.radius)
  extent = hall.including(numbers.flat_map(badge => [badge.center - corner, badge.center + corner]))
  name = lines_of(layout.hall.courts[court].name, row_start)
  Inset { court, name, copies, numbers, hall, extent }
}

fn Inset.width(self) -> F64 { max(inset_size.x, (@extent.high.x - @extent.low.x).round()) }

fn Inset.height(self) -> F64 { @extent.high.y - @extent.low.y }

// The part of the page that its name takes, given the picture's top left corner.
fn Inset.name_area(self, corner: Vector) -> Frame {
  width = @name.map(line => room_for(line)).max() else panic("a name has a line")
  low = corner + vec2(0.0, @height() + name_drop - F64(name_size))
  Frame { low, high: low + vec2(width, F64(@name.size) * name_line_height) }
}

// Moves its corner along the row, past any earlier name that would run into its picture or name.
fn Inset.clear_of(self, names: [Frame], corner: Vector) -> Vector {
  bottom = @name_area(corner).high.y
  var moved = corner
  for name in names {
    if name.high.x > moved.x and name.low.y < bottom and name.high.y > corner.y {
      moved.x = name.high.x + inset_gap
    }
  }

  moved
}

// Draws it from its top left corner. Returns where it ends on the page, but for one line of its
// name.
fn Inset.draw(self, edit content: List<Html>, layout: Layout, floor: Floor, corner: Vector) -> F64 {
  northwest = corner + vec2(-@extent.low.x, @extent.high.y - @hall.high.y)
  view = View.within(layout.hall.size, northwest, inset_size)

  // The margins go first, since one may reach over another copy's lines.
  var marks = @copies.map(placed => safety_zone(placed, maple))
  if @copies.size > 1 { marks.push(zone_edges(@copies, 0.5 / view.scale)) }
  for index, placed in layout.courts {
    if placed.id.court == @court {
      marks.append(lines_in_play(layout, floor, index, 1.5 / view.scale))
    }
  }

  bottom_left = view.southwest() - vec2(0.0, @extent.low.y)
  content.push(view.hall(dark_maple, 2.0, marks))
  for index, line in @name {
    drop = name_drop + F64(index) * name_line_height
    content.push(label(line, bottom_left + vec2(0.0, drop), size: name_size))
  }

  for index, badge in @numbers {
    content.push(badge.svg(view, "{@copies[index].id.number}", 0.4))
  }

  bottom_left.y + F64(@name.size - 1) * name_line_height
}

fn key_row(at: Vector, color: Str, text: Str) -> Html {
  caption = label(text, at + vec2(56.0, 0.0))
  """
    <rect x="{number(at.x)}" y="{number(at.y - 15.0)}" width="44" height="20" fill="{maple}"/>
    <rect x="{number(at.x)}" y="{number(at.y - 8.0)}" width="44" height="6" fill="{color}"/>
    {caption}
    """
}

pub fn svg(layout: Layout, floor: Floor) -> Text {
  view = View.main(layout.hall.size)
  paint = floor.colors()
    .map(color => drawing.strokes(floor.runs(color), color.code(), F64(floor.line_width)))
  var content: List<Html> = [view.hall(maple, 6.0, paint), view.wall_names()]
  var at = view.southwest() + vec2(0.0, 48.0)

  content.push(label("Each court on its own. The lighter floor is its safety margin.", at))
  at.y += 16.0
  var corner = copy at, names = List<Frame>()
  for court in 0..layout.hall.courts.size {
    inset = Inset.of(layout, court, at.x)
    corner = inset.clear_of(names, corner)
    if corner.x + inset.width() > at.x + inset_row_width
        or inset.name_area(corner).high.x > drawing.page_width {
      corner = copy at
    }

    names.push(inset.name_area(corner))
    at.y = max(at.y, inset.draw(edit content, layout, floor, corner) + 44.0)
    corner.x += inset.width() + inset_gap
  }

  at.y += key_row_height
  content.push(
    label(
      "To paint: {meters(floor.total_length())} m in all, {brief(floor.line_width)} m wide.",
      at,
    )
  )
  for color in floor.colors() {
    at.y += key_row_height
    content.push(
      key_row(at, color.code(), "{meters(floor.length_to_paint(color))} m of {color.name()}")
    )
  }

  drawing.document("Floor plan", at.y + 40.0, content)
}
