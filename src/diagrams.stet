// The picture that goes with a taping sheet: one color's lines, numbered as on the sheet, with
// their distances written along the west and south walls.
import markup
import vectors { vec2 }
import ./colors { Color }
import ./drawing { View, coordinates, ink, label, number }
import ./floors { Floor, Marking }
import ./shapes { Point, Vector }
import ./sheets { Kind }
import ./units { meters }

// These are in pixels.
const badge_radius = 10.0
const figure_height = 15.0

// The lines to tape are outlined, so that a pale color shows, and the rest are faint.
fn floor_marks(view: View, floor: Floor, color: Color) -> List<Html> {
  others = floor.colors().filter(other => other != color).flat_map(other => floor.runs(other))
  [
    drawing.strokes(others, "#d3cbbd", 1.2 / view.scale),
    drawing.strokes(floor.runs(color), ink, 4.4 / view.scale),
    drawing.strokes(floor.runs(color), color.code(), 3.0 / view.scale),
  ]
}

// A place on a line's longest run, clear of the places that are taken if that's possible.
fn badge_place(view: View, marking: Marking, taken: [Vector]) -> Vector {
  run = marking.runs().max_by(run => run.length()) else panic("a line to tape has a run")
  span = run.span
  places = [0.5, 0.3, 0.7, 0.15, 0.85].map(fraction => {
    view.pixel(run.track.point_at(F64(span.start) + fraction * F64(span.end - span.start)))
  })

  // A number would hide a short run, so it goes above.
  if F64(run.length()) * view.scale < 3.0 * badge_radius {
    return places[0] - vec2(0.0, 1.8 * badge_radius)
  }

  places.first_where(place => taken.all(other => (place - other).length() > 2.4 * badge_radius))
    else places[0]
}

fn badge(at: Vector, line_number: Int) -> Html {
  figure = label("{line_number}", at + vec2(0.0, 4.0), :middle, size: 12)
  """
    <circle cx="{number(at.x)}" cy="{number(at.y)}" r="{number(badge_radius)}" fill="#ffffff" stroke="{ink}"/>
    {figure}
    """
}

fn centers(view: View, kinds: [Kind]) -> Html {
  var crosses = ""
  for kind in kinds {
    if kind is :curved(circle) {
      crosses.add("M{coordinates(view.pixel(circle.center.vector()))}m-6 0h12m-6 -6v12")
    }
  }

  "<path stroke=\"{ink}\" d=\"{crosses}\"/>"
}

// Pairs each distance with how far along its wall to write it, so that no two figures overlap.
fn spread_out(distances: [Int], scale: F64) -> List<(Int, F64)> {
  var placed = List<(Int, F64)>(), free_from = 0.0
  for distance in Set.of(distances).keys().sorted() {
    pixels = max(F64(distance) * scale, free_from)
    placed.push((distance, pixels))
    free_from = pixels + figure_height
  }

  placed
}

fn leader(from: Vector, to: Vector) -> Html {
  "<path stroke=\"{ink}\" d=\"M{coordinates(from)}L{coordinates(to)}\"/>"
}

fn wall_figures(view: View, kinds: [Kind]) -> List<Html> {
  var from_west = List<Int>(), from_south = List<Int>()
  for kind in kinds {
    match kind {
      :west_to_east(y) => from_south.push(y)
      :south_to_north(x) => from_west.push(x)
      :slanted => {}
      :curved(circle) => {
        from_west.push(circle.center.x)
        from_south.push(circle.center.y)
      }
    }
  }

  var figures = List<Html>()
  for (x, pixels) in spread_out(from_west, view.scale) {
    at = view.southwest() + vec2(pixels, 22.0)
    figures.push(leader(view.pixel(Point { x, y: 0 }.vector()), at))
    figures.push(label(meters(x), at + vec2(5.0, 4.0), :end, size: 14, angle: -90))
  }

  for (y, pixels) in spread_out(from_south, view.scale) {
    at = view.southwest() - vec2(22.0, pixels)
    figures.push(leader(view.pixel(Point { x: 0, y }.vector()), at))
    figures.push(label(meters(y), at + vec2(-4.0, 5.0), :end, size: 14))
  }

  figures
}

// A later run knows an old diagram by this.
pub fn title_start(color: Color) -> Text { "Taping diagram for {color.name()}:" }

pub fn svg(hall_size: Point, floor: Floor, color: Color) -> Text {
  view = View.main(hall_size)
  lines = sheets.lines_to_tape(floor, color)
  kinds = lines.map(marking => sheets.kind_of(marking.track()))
  hall = view.hall("#f8f3e9", 6.0, floor_marks(view, floor, color))
  var content: List<Html> = [hall, view.wall_names(), centers(view, kinds)]
  content.append(wall_figures(view, kinds))

  // At a junction, a number could belong to either line.
  var taken = floor.runs(color).flat_map(run => [view.pixel(run.start()), view.pixel(run.end())])
  for index, marking in lines {
    place = badge_place(view, marking, taken)
    content.push(badge(place, index + 1))
    taken.push(place)
  }

  note = "Meters from the west and south walls to the middle of each line, and to each arc's center (+). "
    + "The taping sheet gives every run, by these numbers."
  content.push(label(note, view.southwest() + vec2(0.0, 112.0)))
  title = "{title_start(color)} {meters(floor.length_to_paint(color))} m"
  drawing.document(title, view.southwest().y + 145.0, content)
}
