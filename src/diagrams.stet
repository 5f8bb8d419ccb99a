// The picture that goes with a taping sheet: one color's lines, numbered as on the sheet, with
// their distances written along the west and south walls.
import markup
import vectors { vec2 }
import ./badges { Leader }
import ./colors { Color }
import ./drawing { View, coordinates, ink, label, number }
import ./floors { Floor, Marking }
import ./label_rows { Frame, Wall }
import ./line_numbers { Numbering }
import ./shapes { Point, Vector }
import ./sheets
import ./units { meters }

// These are in pixels.
const figure_height = 15.0
const drawn_to_scale = 200.0  // How far beyond a wall.
const ample_gap = 9.0         // Lines that are closer than this are drawn thinner.

const largest_zoom = 4.0

// The lines to tape are outlined, so that a pale color shows, and the rest are faint.
fn floor_marks(view: View, floor: Floor, color: Color, weight: F64) -> List<Html> {
  others = floor.colors().filter(other => other != color).flat_map(other => floor.runs(other))
  [
    drawing.strokes(others, "#d3cbbd", 1.2 / view.scale),
    drawing.strokes(floor.runs(color), ink, 4.4 * weight / view.scale),
    drawing.strokes(floor.runs(color), color.code(), 3.0 * weight / view.scale),
  ]
}

// Labels are placed in pixels east and north of the hall's southwest corner, since where that is on
// the page depends on them. A center that's far beyond a wall is drawn nearer than it is.
fn place_in(view: View, point: Vector) -> Vector {
  inside = point.max(vec2(0.0, 0.0)).min(view.hall_size.vector())
  inside.scale(view.scale) + (point - inside).scale(view.scale).map(beyond => {
    if beyond.abs() <= drawn_to_scale { return beyond }
    beyond * (drawn_to_scale / beyond.abs()).pow(0.75)
  })
}

fn crosses(view: View, centers: [Vector]) -> Html {
  path = centers.map(center => "M{coordinates(view.on_page(center))}m-6 0h12m-6 -6v12").join("")
  "<path stroke=\"{ink}\" d=\"{path}\"/>"
}

// A distance along a wall, and the nearest point on the floor that it measures.
data Figure { distance: Int, target: Vector }

// The figures to write along the south or the west wall, in order.
fn figures_along(wall: Wall, lines: [Marking]) -> List<Figure> {
  var figures = List<Figure>()
  for marking in lines {
    target = match (sheets.kind_of(marking.track()), wall) {
      (:west_to_east(_), :west) | (:south_to_north(_), :south) => marking.runs()[0].start()
      (:curved(circle), _) => circle.center.vector()
      else => continue
    }

    figures.push(Figure { distance: shapes.round_nearest(target.dot(wall.along)), target })
  }

  figures.sort_by(figure => (figure.distance, figure.target.dot(wall.outward).abs()))
  figures.dedup_by(figure => figure.distance)
  figures
}

// Carries a figure's leader on to what it measures, where the eye couldn't.
fn guide(from: Vector, to: Vector) -> Html {
  """
    <polyline stroke="{ink}" stroke-width="0.5" stroke-dasharray="3 2"
      points="{coordinates(from)} {coordinates(to)}"/>

    """
}

fn wall_figures(view: View, frame: Frame, wall: Wall, figures: [Figure]) -> List<Html> {
  var content = List<Html>()
  for index, leader in figure_leaders(view, frame, wall, figures) {
    Figure { distance, target } = figures[index]
    foot = view.on_page(leader.from)
    at = view.on_page(leader.to)
    is_crowded =
      figures.count(other => F64((other.distance - distance).abs()) * view.scale < ample_gap) > 1
    is_inside = shapes.Bounds.between(shapes.origin, view.hall_size).has(Point.nearest(target))
    if is_crowded or not is_inside {
      content.push(guide(foot, view.on_page(place_in(view, target))))
    }

    content.push("<path stroke=\"{ink}\" d=\"M{coordinates(foot)}L{coordinates(at)}\"/>")
    content.push(
      if wall == :south {
        label(meters(distance), at + vec2(5.0, 4.0), :end, size: 14, angle: -90)
      } else {
        label(meters(distance), at + vec2(-4.0, 5.0), :end, size: 14)
      }
    )
  }

  content
}

fn figure_leaders(view: View, frame: Frame, wall: Wall, figures: [Figure]) -> List<Leader> {
  feet = figures.map(figure => place_in(view, wall.along.scale(F64(figure.distance))))
  ends = frame.row(wall, feet, figure_height)
  List.filled_by(feet.size, index => Leader { from: feet[index], to: ends[index] })
}

// The hall is drawn larger if a wall has more lines than there's room to number along it.
fn view_for(hall_size: Point, south: [Figure], west: [Figure]) -> View {
  usual = View.main(hall_size)
  needed = badges.pitch * max(F64(south.size) / F64(hall_size.x), F64(west.size) / F64(hall_size.y))
  View { ..usual, scale: needed.clamp(usual.scale, largest_zoom * usual.scale) }
}

// A later run knows an old diagram by this.
pub fn title_start(color: Color) -> Text { "Taping diagram for {color.name()}:" }

pub fn svg(hall_size: Point, floor: Floor, color: Color) -> Text {
  lines = sheets.lines_to_tape(floor, color)
  south = figures_along(:south, lines)
  west = figures_along(:west, lines)
  var view = view_for(hall_size, south, west)
  size = hall_size.vector().scale(view.scale)
  centers = lines.filter_map(marking => {
    if marking.track() is :circle(circle) { place_in(view, circle.center.vector()) } else { none }
  })

  figure_frame = Frame { low: vec2(0.0, 0.0), high: size }.including(centers)
    .with_room(:south, south.size, figure_height)
    .with_room(:west, west.size, figure_height)
  numbering = Numbering.of(lines, size, view.scale, figure_frame)
  frame = numbering.frame

  // The page has its usual borders around this, which have room for figures on short leaders.
  leaders = figure_leaders(view, frame, :south, south) + figure_leaders(view, frame, :west, west)
  extent = Frame {
    low: frame.including(
      leaders.map(leader => leader.to.map(at => at + label_rows.shortest_leader))
    ).low,
    high: frame.including(
      numbering.badges.map(badge => badge.center.map(at => at + badges.radius))
    ).high,
  }

  view.northwest += vec2(-extent.low.x, extent.high.y - size.y)
  weight = ((numbering.tightest_gap else ample_gap) / ample_gap).clamp(0.25, 1.0)
  hall = view.hall("#f8f3e9", 6.0, floor_marks(view, floor, color, weight))
  var content: List<Html> = [hall, view.wall_names(extent.high - size), crosses(view, centers)]
  content.append(wall_figures(view, frame, :south, south))
  content.append(wall_figures(view, frame, :west, west))
  for index, badge in numbering.badges { content.push(badge.svg(view, "{index + 1}", weight)) }

  note = "Meters from the west and south walls to the middle of each line, and to each arc's center (+). "
    + "The taping sheet gives every run, by these numbers."
  bottom_left = view.on_page(extent.low)
  content.push(label(note, bottom_left + vec2(0.0, 112.0)))
  title = "{title_start(color)} {meters(floor.length_to_paint(color))} m"
  drawing.document(title, bottom_left.y + 145.0, content, rightmost: view.on_page(extent.high).x)
}
