// A badge is a number in a circle, which labels a line in a diagram or a copy in the plan. Places
// are in pixels east and north of the hall's southwest corner.
import markup
import vectors { vec2 }
import ./drawing { View, ink, label, number }
import ./label_rows { Frame, Wall }
import ./shapes { Vector }

pub const radius = 10.0
pub const pitch = 2.4 * radius

pub data Leader { from: Vector, to: Vector }

// How a badge is tied to what it labels.
pub type Tie = on_top | beside(Leader) | called_out(Leader)

pub data Badge { center: Vector, tie: Tie }

fn Leader.distance_to(self, point: Vector) -> F64 {
  along = @to - @from
  fraction = ((point - @from).dot(along) / along.length_squared()).clamp(0.0, 1.0)
  (@from.mix(@to, fraction) - point).length()
}

pub fn Badge.is_clear_of(self, other: Badge) -> Bool {
  (@center - other.center).length() > pitch
    and not (other.tie is :called_out(leader) and leader.distance_to(@center) < 1.2 * radius)
}

// Puts badges in a row, each under its anchor's key. Each place in turn takes the anchor that's
// furthest back as seen from it, so that no two leaders cross.
pub fn call_out(
  edit placed: Map<Int, Badge>,
  frame: Frame,
  wall: Wall,
  take anchors: List<(Int, Vector)>,
) {
  for to in frame.row(wall, anchors.map(anchor => anchor.1), pitch) {
    next = anchors.find_min_by(
      ((_, from)) => (from - to).dot(wall.along) / (to - from).dot(wall.outward)
    ) else panic("there's an anchor for each place")
    (key, from) = anchors.remove(next)
    placed[key] = Badge {
      center: to + wall.outward.scale(radius),
      tie: :called_out(Leader { from, to }),
    }
  }
}

fn Leader.svg(self, view: View, weight: F64) -> Html {
  from = view.on_page(@from)
  to = view.on_page(@to)
  """
    <line x1="{number(from.x)}" y1="{number(from.y)}" x2="{number(to.x)}" y2="{number(to.y)}"
      stroke="{ink}" stroke-width="{number(weight)}" stroke-linecap="round"/>

    """
}

// `weight` scales the dot where a call-out starts.
pub fn Badge.svg(self, view: View, digits: Str, weight: F64) -> Html {
  leaders: List<Html> = match @tie {
    :on_top => []
    :beside(leader) => [leader.svg(view, 1.0)]
    :called_out(leader) => {
      dot = Leader { ..leader, to: leader.from }.svg(view, 8.0 * weight)
      [dot, leader.svg(view, 0.7)]
    }
  }

  at = view.on_page(@center)
  size = min(12, 26 / digits.size)
  figure = label(digits, at + vec2(0.0, F64(size) / 3.0), :middle, size)
  """
    {leaders}<circle cx="{number(at.x)}" cy="{number(at.y)}" r="{number(radius)}" fill="#ffffff" stroke="{ink}"/>
    {figure}
    """
}
