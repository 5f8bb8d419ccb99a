// The text that says where the courts went, how much there is to paint, and what to look out for.
import unicode
import ./findings
import ./floors { Floor }
import ./layouts { Layout }
import ./shapes { Point, Vector }
import ./tracks { Stretch }
import ./units { brief, meters }

fn length_of(stretches: [Stretch]) -> Int { stretches.sum(stretch => stretch.length()) }

fn place(position: Vector) -> Text {
  point = Point.nearest(position)
  "({meters(point.x)}, {meters(point.y)})"
}

fn court_table(layout: Layout, floor: Floor) -> Text {
  shared = findings.shared_stretches(floor)
  var rows: List<List<Text>> = [
    ["Court", "Color", "Turned", "West", "South", "Painted", "Shared", "Broken"],
  ]
  for index, placed in layout.courts {
    corner = placed.outline().low
    markings = floor.markings.filter(marking => marking.wanted.court == index)
    rows.push([
      placed.name(),
      placed.court.color.name(),
      "{brief(placed.placement.turn.angle)}°",
      meters(corner.x),
      meters(corner.y),
      meters(markings.sum(marking => length_of(marking.runs()))),
      meters(
        shared.filter(finding => finding.court == index).sum(finding => finding.stretch.length())
      ),
      meters(markings.sum(marking => length_of(marking.breaks()))),
    ])
  }

  unicode.format_table(rows, [:left, :left, :right, :right, :right, :right, :right, :right])
}

fn paint_table(floor: Floor) -> Text {
  var rows: List<List<Text>> = [["Color", "To paint"]]
  for color in floor.colors() {
    rows.push([color.name(), meters(floor.length_to_paint(color))])
  }

  rows.push(["Total", meters(floor.total_length())])
  unicode.format_table(rows, [:left, :right])
}

fn extent(stretch: Stretch) -> Text {
  "{meters(stretch.length())} m around {place(stretch.middle())}"
}

fn cautions(layout: Layout, floor: Floor) -> Text {
  spacing = brief(layout.hall.spacing)
  near = findings.near_parallels(floor, layout.hall.spacing)
  var text = if near.is_empty() {
    "No two courts run side by side within {spacing} m.\n"
  } else {
    "These still run side by side within {spacing} m:\n"
  }

  for finding in near {
    names = [finding.court, finding.other].map(index => layout.courts[index].name())
    text.add("  {names[0]} and {names[1]}, for {extent(finding.stretch)}\n")
  }

  for loss in findings.losses(floor) {
    name = layout.courts[loss.court].name()
    text.add("Warning: a higher line leaves {name} unpainted for {extent(loss.stretch)}\n")
  }

  text
}

pub fn text(layout: Layout, floor: Floor) -> Text {
  proved require floor.is_of(layout)

  size = layout.hall.size
  sections: List<Text> = [
    "The hall is {brief(size.x)} m from west to east and {brief(size.y)} m from south to north. Lengths are in meters.\n",
    court_table(layout, floor),
    paint_table(floor),
    cautions(layout, floor),
  ]
  sections.join("\n")
}
