import ./description
import ./samples { arc, color, court, line, overlaid }
import ./search
import ./summary

test "a diagram measures and numbers the lines of its own color" {
  layout = overlaid([
    court("red", 1, [line(0, -1000, 5000, -1000), arc(-3000, 2000, 1000, 0, 90)]),
    court("blue", 2, [line(400, -2000, 400, 0)]),
  ])
  diagram = svg(layout.hall.size, Floor.of(layout), color("red"))
  for shown in ["9.000", "7.000", "12.000", "1", "2"] { expect diagram.contains(">{shown}</text>") }
  for absent in ["10.400", "3"] { expect not diagram.contains(">{absent}</text>") }
  expect diagram.contains("Taping diagram for red: 6.471 m")
}

test "a center that's far beyond a wall has its figure, on a page that's little larger" {
  layout = overlaid([court("red", 1, [arc(0, 500_000, 500_000, 269, 2)])])
  diagram = svg(layout.hall.size, Floor.of(layout), color("red"))
  expect place_of(diagram, "510.000") is some(place) and place.y > 70.0
  expect place_of(diagram, "10.000") is some(lowest) and lowest.y < 2000.0
}

// Where some words are written in a diagram.
fn place_of(diagram: Str, words: Str) -> Vector? {
  (before, some(_)) = diagram.cut_text(">{words}</text>") else return none
  place = try before.split_text("translate(").last()
  [x, y] = place.cut(')').0.words().list() else return none
  vec2(try x.to_float(), try y.to_float())
}

test "lines that crowd the south and north walls keep their figures and numbers" {
  var hall = "hall 40 22\ncourt A\ncolor red\npriority 1\nmargin 1\nrectangle 0 0 38 20"
  for y in 100..2000 by 100 {
    for level in [meters(y), meters(18_000 + y)] { hall.add("\nline 0 {level} 38 {level}") }
  }

  layout = search.find_layout(description.parse(hall), 0)
  floor = Floor.of(layout)
  expect summary.text(layout, floor).contains("0°  1.000  1.000  1560.000   0.000   0.000")

  diagram = svg(layout.hall.size, floor, color("red"))
  for y in 19_100..=21_000 by 100 {
    expect place_of(diagram, meters(y)) is some(place) and place.y > 70.0
  }

  places = List.filled_by(42, index => place_of(diagram, "{index + 1}") else panic("it's numbered"))
  for index, place in places {
    expect places[..index].all(other => (place - other).length() > 20.0)
  }
}
