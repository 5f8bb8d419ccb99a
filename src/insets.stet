// The plan's small pictures, one for each court with its copies and their safety margins. They're
// arranged in rows, each with its name below it.
import markup
import vectors { vec2 }
import ./badges { Badge }
import ./drawing { View, label, maple, number }
import ./findings
import ./floors { Floor }
import ./label_rows { Frame, Wall }
import ./layouts { Layout, PlacedCourt }
import ./lettering
import ./shapes { Bounds, Point, Vector }

const dark_maple = "#c39a66"
const zone_edge = "#8a6a40"

// These are in pixels.
const inset_size = vec2(220.0, 200.0)
const inset_gap = 25.0
const inset_row_width = 5.0 * inset_size.x + 4.0 * inset_gap
const row_gap = 22.0  // From the lowest baseline of a row's names to the next row.
const name_size = 16
const name_drop = 22.0  // From a picture to the baseline of its name.
const name_line_height = 20.0
const name_clearance = 2.0  // The least room after a name.

// Numbers a court's copies in a picture of the hall. Each number is in the middle of its copy,
// unless they would hide the copies or each other. Then they're all called out.
fn copy_numbers(outlines: [Bounds], scale: F64, hall: Frame) -> List<Badge> {
  middles = outlines.map(outline => outline.middle().vector().scale(scale))
  size = outlines[0].high.minus(outlines[0].low).vector().scale(scale)
  are_apart =
    middles.all(own => middles.count(other => (own - other).length() < 2.1 * badges.radius) == 1)
  if are_apart and max(size.x, size.y) >= 3.0 * badges.radius {
    return middles.map(center => Badge { center, tie: :on_top })
  }

  columns = Set.of(outlines.map(outline => outline.low.x)).size
  rows = Set.of(outlines.map(outline => outline.low.y)).size
  wall: Wall = if columns >= rows { :north } else { :east }
  var placed = Map<Int, Badge>()
  anchors = List.filled_by(middles.size, index => (index, middles[index]))
  badges.call_out(edit placed, hall.with_room(wall, middles.size, badges.pitch), wall, anchors)
  List.filled_by(middles.size, index => placed.get(index) else panic("all are placed"))
}

// The small picture of a court in the description.
pub type Inset {
  court: Size,
  name: List<Text>,  // Its lines.
  copies: List<PlacedCourt>,
  numbers: List<Badge>,
  hall: Frame,
  extent: Frame,   // This holds the hall and the numbers.
  corner: Vector,  // Where the top left of its extent is on the page.
}

fn room_for(line: Str) -> F64 { lettering.width(line, name_size) + name_clearance }

// A name is only cut if it would run off the page even from the start of a row.
fn lines_of(name: Str, row_start: F64) -> List<Text> {
  if row_start + room_for(name) <= drawing.page_width { return [name] }
  lettering.wrapped(name, name_size, inset_row_width)
}

fn Inset.of(layout: Layout, court: Size, corner: Vector, row_start: F64) -> Inset {
  scale = View.within(layout.hall.size, vec2(0.0, 0.0), inset_size).scale
  hall = Frame { low: vec2(0.0, 0.0), high: layout.hall.size.vector().scale(scale) }
  copies = layout.courts.filter(placed => placed.id.court == court)
  outlines = copies.map(placed => placed.outline())
  numbers: List<Badge> = if copies.size > 1 { copy_numbers(outlines, scale, hall) } else { [] }
  reach = vec2(badges.radius, badges.radius)
  extent = hall.including(numbers.flat_map(badge => [badge.center - reach, badge.center + reach]))
  name = lines_of(layout.hall.courts[court].name, row_start)
  Inset { court, name, copies, numbers, hall, extent, corner }
}

fn Inset.width(self) -> F64 { max(inset_size.x, (@extent.high.x - @extent.low.x).round()) }

fn Inset.height(self) -> F64 { @extent.high.y - @extent.low.y }

fn Inset.view(self, hall_size: Point) -> View {
  View.within(hall_size, @corner + vec2(-@extent.low.x, @extent.high.y - @hall.high.y), inset_size)
}

// The bottom left of the picture, which its name hangs from.
fn Inset.foot(self, hall_size: Point) -> Vector {
  @view(hall_size).on_page(vec2(0.0, @extent.low.y))
}

fn Inset.last_baseline(self, hall_size: Point) -> F64 {
  @foot(hall_size).y + F64(@name.size - 1) * name_line_height + name_drop
}

// The part of the page that its name takes.
fn Inset.name_area(self) -> Frame {
  width = @name.map(line => room_for(line)).max() else panic("a name has a line")
  low = @corner + vec2(0.0, @height() + name_drop - F64(name_size))
  Frame { low, high: low + vec2(width, F64(@name.size) * name_line_height) }
}

// Moves it along the row, past any earlier name that would run into its picture or its name.
fn Inset.move_past(edit self, names: [Frame]) {
  bottom = @name_area().high.y
  for name in names {
    if name.high.x > @corner.x and name.low.y < bottom and name.high.y > @corner.y {
      @corner.x = name.high.x + inset_gap
    }
  }
}

fn Inset.fits_before(self, row_end: F64) -> Bool {
  @corner.x + @width() <= row_end and @name_area().high.x <= drawing.page_width
}

// `bottom` is where another row would start.
pub data Rows { insets: List<Inset>, bottom: F64 }

// Each picture follows the one before it, or starts a new row if it doesn't fit there.
pub fn arranged(layout: Layout, top_left: Vector) -> Rows {
  var insets = List<Inset>(), names = List<Frame>()
  var next_in_row = copy top_left, next_row = copy top_left
  for court in 0..layout.hall.courts.size {
    var inset = Inset.of(layout, court, next_in_row, row_start: top_left.x)
    inset.move_past(names)
    if not inset.fits_before(top_left.x + inset_row_width) { inset.corner = next_row }

    next_in_row = inset.corner + vec2(inset.width() + inset_gap, 0.0)
    next_row.y = max(next_row.y, inset.last_baseline(layout.hall.size) + row_gap)
    names.push(inset.name_area())
    insets.push(inset)
  }

  Rows { insets, bottom: next_row.y }
}

fn safety_zone(placed: PlacedCourt, fill: Str) -> Html {
  margin = Point { x: placed.court.margin, y: placed.court.margin }
  low = placed.outline().low.minus(margin)
  size = placed.outline().high.plus(margin).minus(low)
  """
    <rect x="{low.x}" y="{low.y}" width="{size.x}" height="{size.y}" fill="{fill}"/>

    """
}

// The margins of copies may overlap, so each gets an edge.
fn zone_edges(copies: [PlacedCourt], width: F64) -> Html {
  edges = copies.map(placed => safety_zone(placed, "none"))
  """
    <g stroke="{zone_edge}" stroke-width="{number(width)}">
    {edges}</g>

    """
}

// One court as its players will see it, with its shared lines in the colors that they're painted.
fn lines_in_play(layout: Layout, floor: Floor, court: Size, width: F64) -> List<Html> {
  own = floor.markings
    .filter(marking => marking.wanted.court == court)
    .flat_map(marking => marking.owned_stretches())
  var marks: List<Html> = [drawing.strokes(own, layout.courts[court].court.color.code(), width)]
  for finding in findings.shared_stretches(floor).filter(finding => finding.court == court) {
    color = layout.courts[finding.other].court.color
    marks.push(drawing.strokes([finding.stretch], color.code(), width))
  }

  marks
}

pub fn Inset.svg(self, layout: Layout, floor: Floor) -> List<Html> {
  view = @view(layout.hall.size)

  // The margins go first, since one may reach over another copy's lines.
  var marks = @copies.map(placed => safety_zone(placed, maple))
  if @copies.size > 1 { marks.push(zone_edges(@copies, 0.5 / view.scale)) }
  for index, placed in layout.courts {
    if placed.id.court == @court {
      marks.append(lines_in_play(layout, floor, index, 1.5 / view.scale))
    }
  }

  var content: List<Html> = [view.hall(dark_maple, 2.0, marks)]
  foot = @foot(layout.hall.size)
  for index, line in @name {
    drop = name_drop + F64(index) * name_line_height
    content.push(label(line, foot + vec2(0.0, drop), size: name_size))
  }

  for index, badge in @numbers {
    content.push(badge.svg(view, "{@copies[index].id.number}", 0.4))
  }

  content
}
