// The combined plan: every color on the floor at its true width. Below it are a small picture of
// each court with its copies, and the length to paint.
import markup
import vectors { vec2 }
import ./drawing { View, label, maple, number }
import ./floors { Floor }
import ./insets
import ./layouts { Layout }
import ./shapes { Vector }
import ./units { brief, meters }

// This is in pixels.
const key_row_height = 28.0

fn key_row(at: Vector, color: Str, text: Str) -> Html {
  caption = label(text, at + vec2(56.0, 0.0))
  """
    <rect x="{number(at.x)}" y="{number(at.y - 15.0)}" width="44" height="20" fill="{maple}"/>
    <rect x="{number(at.x)}" y="{number(at.y - 8.0)}" width="44" height="6" fill="{color}"/>
    {caption}
    """
}

pub fn svg(layout: Layout, floor: Floor) -> Text {
  view = View.main(layout.hall.size)
  paint = floor.colors()
    .map(color => drawing.strokes(floor.runs(color), color.code(), F64(floor.line_width)))
  var content: List<Html> = [view.hall(maple, 6.0, paint), view.wall_names()]
  var at = view.southwest() + vec2(0.0, 48.0)

  content.push(label("Each court on its own. The lighter floor is its safety margin.", at))
  rows = insets.arranged(layout, at + vec2(0.0, 16.0))
  for inset in rows.insets { content.append(inset.svg(layout, floor)) }

  at.y = rows.bottom + key_row_height
  content.push(
    label(
      "To paint: {meters(floor.total_length())} m in all, {brief(floor.line_width)} m wide.",
      at,
    )
  )
  for color in floor.colors() {
    at.y += key_row_height
    content.push(
      key_row(at, color.code(), "{meters(floor.length_to_paint(color))} m of {color.name()}")
    )
  }

  drawing.document("Floor plan", at.y + 40.0, content)
}
