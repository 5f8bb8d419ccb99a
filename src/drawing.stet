// What the plan and the taping diagrams have in common: a page with the hall on it, north at the
// top.
import markup
import vectors { vec2 }
import ./shapes { Point, Vector, quarter_turn }
import ./tracks { Stretch, Track }
import ./units

pub const ink = "#262626"
pub const maple = "#d9b382"

// These are in pixels.
pub const page_width = 1400.0
const border = 100.0
const tallest_hall = 1000.0

// A number as SVG takes it.
pub fn number(value: F64) -> Text { (value.round_to(2) + 0.0).without_exponent() }

// A picture of the hall, somewhere on a page. `scale` is in pixels to the millimeter.
pub data View { hall_size: Point, northwest: Vector, scale: F64 }

pub fn View.within(hall_size: Point, northwest: Vector, room: Vector) -> View {
  View { hall_size, northwest, scale: min(room.x / F64(hall_size.x), room.y / F64(hall_size.y)) }
}

// The large picture at the top of a page.
pub fn View.main(hall_size: Point) -> View {
  View.within(hall_size, vec2(border, border), vec2(page_width - 2.0 * border, tallest_hall))
}

// Where a point on the floor is on the page.
pub fn View.pixel(self, point: Vector) -> Vector {
  @northwest + vec2(point.x, F64(@hall_size.y) - point.y).scale(@scale)
}

pub fn View.southwest(self) -> Vector { @pixel(shapes.origin.vector()) }
pub fn View.northeast(self) -> Vector { @pixel(@hall_size.vector()) }

// Where a place is on the page, given in pixels east and north of the hall's southwest corner.
pub fn View.on_page(self, place: Vector) -> Vector { @southwest() + vec2(place.x, -place.y) }

pub fn coordinates(point: Vector) -> Text { "{number(point.x)} {number(point.y)}" }

fn path_of(stretch: Stretch) -> Text {
  var path = "M{coordinates(stretch.start())}"
  :circle(circle) = stretch.track else return "{path}L{coordinates(stretch.end())}"

  // SVG finds an arc's center from its ends, which is only accurate well short of a half circle.
  for start in stretch.span.start..stretch.span.end by quarter_turn {
    end = stretch.track.point_at(F64(min(start + quarter_turn, stretch.span.end)))
    path.add("A{circle.radius} {circle.radius} 0 0 1 {coordinates(end)}")
  }

  path
}

// The points where stretches of two tracks end, whose square ends would leave a notch. On one
// track they leave none, and a dot could cover the next color's stretch.
fn corners(stretches: [Stretch]) -> List<Point> {
  var ends = Map<Point, Set<Track>>()
  for stretch in stretches {
    for end in [stretch.start(), stretch.end()] {
      ends.get_or_insert(Point.nearest(end), Set()).add(stretch.track)
    }
  }

  ends.filter((_, meeting) => meeting.size > 1).keys()
}

// Draws in the floor's own millimeters, so it goes inside `View.hall`.
pub fn strokes(stretches: [Stretch], color: Str, width: F64) -> Html {
  path = stretches.map(path_of).join(" ")
  dots = corners(stretches).map(corner => "M{corner.x} {corner.y}h0").join(" ")
  """
    <g fill="none" stroke="{color}" stroke-width="{number(width)}">
    <path d="{path}"/>
    <path stroke-linecap="round" d="{dots}"/>
    </g>

    """
}

pub type Anchor = start | middle | end

// A line of text, with its baseline at a pixel.
pub fn label(
  text: Str,
  at: Vector,
  anchor: Anchor = :start,
  size: Int = 16,
  angle: Int = 0,
) -> Html {
  """
    <text transform="translate({coordinates(at)}) rotate({angle})"
      text-anchor="{anchor.name}" font-size="{size}">{text}</text>

    """
}

// The floor and its walls, around marks whose coordinates are millimeters from the west and south.
pub fn View.hall(self, floor_color: Str, wall_pixels: F64, marks: [Html]) -> Html {
  wall = wall_pixels / @scale
  corner = number(-wall / 2.0)
  size = @hall_size.vector() + vec2(wall, wall)
  scale = @scale.without_exponent()
  """
    <g transform="translate({coordinates(@southwest())}) scale({scale} -{scale})">
    <rect x="{corner}" y="{corner}" width="{number(size.x)}" height="{number(size.y)}"
      fill="{floor_color}" stroke="{ink}" stroke-width="{number(wall)}"/>
    {marks}</g>

    """
}

// `room` is left between the names and the east and north walls.
pub fn View.wall_names(self, room: Vector = vec2(0.0, 0.0)) -> Html {
  middle = (@southwest() + @northeast()).scale(0.5)
  north = "North wall, {units.brief(@hall_size.x)} m"
  east = "East wall, {units.brief(@hall_size.y)} m"
  Html.join([
    label(north, vec2(middle.x, @northwest.y - room.y - 14.0), :middle, size: 14),
    label(east, vec2(@northeast().x + room.x + 14.0, middle.y), :middle, size: 14, angle: 90),
  ])
}

// A whole SVG file. It's widened if need be, to leave a border to the right of `rightmost`.
pub fn document(title: Str, height: F64, content: [Html], rightmost: F64 = 0.0) -> Text {
  size = vec2(max(page_width, (rightmost + border).round()), height.ceil())
  heading = label(title, vec2(border, 50.0), size: 26)
  page: Html = """
    <svg xmlns="http://www.w3.org/2000/svg" viewBox="0 0 {coordinates(size)}"
      font-family="sans-serif" fill="{ink}">
    <title>{title}</title>
    <rect width="100%" height="100%" fill="#ffffff"/>
    {heading}{content}</svg>

    """
  page.xml()
}
