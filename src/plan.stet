// The combined plan: every color on the floor at its true width. Below it are a small picture of
// each court, and the length to paint.
import markup
import vectors { vec2 }
import ./drawing { View, label, number }
import ./findings
import ./floors { Floor }
import ./layouts { Layout, PlacedCourt }
import ./shapes { Point, Vector }
import ./units { brief, meters }

const maple = "#d9b382"
const dark_maple = "#c39a66"

// These are in pixels.
const inset_size = vec2(220.0, 200.0)
const inset_pitch = 245.0
const insets_per_row = 5
const key_row_height = 28.0

fn safety_zone(placed: PlacedCourt) -> Html {
  margin = Point { x: placed.court.margin, y: placed.court.margin }
  low = placed.outline().low.minus(margin)
  size = placed.outline().high.plus(margin).minus(low)
  """
    <rect x="{low.x}" y="{low.y}" width="{size.x}" height="{size.y}" fill="{maple}"/>

    """
}

// One court as its players will see it, with its shared lines in the colors that they're painted.
fn inset(view: View, layout: Layout, floor: Floor, court: Size) -> Html {
  placed = layout.courts[court]
  width = 1.5 / view.scale
  own = floor.markings
    .filter(marking => marking.wanted.court == court)
    .flat_map(marking => marking.owned_stretches())
  var marks: List<Html> = [
    safety_zone(placed),
    drawing.strokes(own, placed.court.color.code(), width),
  ]
  for finding in findings.shared_stretches(floor).filter(finding => finding.court == court) {
    color = layout.courts[finding.other].court.color
    marks.push(drawing.strokes([finding.stretch], color.code(), width))
  }

  caption = label(placed.name(), view.southwest() + vec2(0.0, 22.0))
  Html.join([view.hall(dark_maple, 2.0, marks), caption])
}

fn key_row(at: Vector, color: Str, text: Str) -> Html {
  caption = label(text, at + vec2(56.0, 0.0))
  """
    <rect x="{number(at.x)}" y="{number(at.y - 15.0)}" width="44" height="20" fill="{maple}"/>
    <rect x="{number(at.x)}" y="{number(at.y - 8.0)}" width="44" height="6" fill="{color}"/>
    {caption}
    """
}

pub fn svg(layout: Layout, floor: Floor) -> Text {
  view = View.main(layout.hall.size)
  paint = floor.colors()
    .map(color => drawing.strokes(floor.runs(color), color.code(), F64(floor.line_width)))
  var content: List<Html> = [view.hall(maple, 6.0, paint), view.wall_names()]
  var at = view.southwest() + vec2(0.0, 48.0)

  content.push(label("Each court on its own. The lighter floor is its safety margin.", at))
  at.y += 16.0
  for first in 0..layout.courts.size by insets_per_row {
    for court in first..min(first + insets_per_row, layout.courts.size) {
      corner = at + vec2(inset_pitch * F64(court - first), 0.0)
      content.push(inset(View.within(layout.hall.size, corner, inset_size), layout, floor, court))
    }

    at.y = View.within(layout.hall.size, at, inset_size).southwest().y + 44.0
  }

  at.y += key_row_height
  content.push(
    label(
      "To paint: {meters(floor.total_length())} m in all, {brief(floor.line_width)} m wide.",
      at,
    )
  )
  for color in floor.colors() {
    at.y += key_row_height
    content.push(
      key_row(at, color.code(), "{meters(floor.length_to_paint(color))} m of {color.name()}")
    )
  }

  drawing.document("Floor plan", at.y + 40.0, content)
}
