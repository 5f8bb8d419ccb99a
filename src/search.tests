import ./description
import ./findings
import ./floors { Floor }
import ./samples { CourtSketches }
import ./halls
import ./shapes { Point }

fn laid_out(size: Str, courts: [Str]) -> Layout {
  var text = "hall {size}"
  for index, marks in courts {
    text.add("\ncourt {index}\ncolor #00000{index}\npriority {-index}\nmargin 1\n{marks}")
  }

  find_layout(description.parse(text), 3)
}

fn saved_in(size: Str, courts: [Str]) -> Int {
  samples.saved_by_sharing(Floor.of(laid_out(size, courts)))
}

test "a lone court goes in the middle, and only turns if it has to" {
  expect laid_out("20 20", ["rectangle 0 0 10 6"]).courts[0].placement
    == shapes.Placement { turn: :unturned, shift: Point { x: 5000, y: 7000 } }
  expect laid_out("8 20", ["rectangle 0 0 10 6"]).courts[0].placement.turn == :left
}

test "a small court shares a corner of a large one" {
  expect saved_in("22 12", ["rectangle 0 0 20 10", "rectangle 0 0 6 4"]) == 10_000
}

test "courts of one width share three sides, even if one has to turn" {
  expect saved_in("30 30", ["rectangle 0 0 18 9", "rectangle 0 0 9 14"]) == 37_000
}

test "a long near-parallel isn't worth a shared line" {
  layout = laid_out("22 12.6", ["rectangle 0 0 20 10", "rectangle 0 0 20 9.9"])
  gap = layout.courts[0].placement.shift.y - layout.courts[1].placement.shift.y
  expect gap == 300 or gap == -400
}

test "a near-parallel that the summary would report is avoided, if there's room" {
  layout = laid_out("30 20", ["line 0 0 10 0", "circle 0 0 0.2"])
  expect findings.near_parallels(Floor.of(layout), layout.hall.spacing) == []
}

test "equal courts share everything, even if their own lines are close together" {
  marks = "rectangle 0 0 10 6\nline 0 0.2 10 0.2\nline 0 5.8 10 5.8"
  expect saved_in("30 20", [marks, marks]) == 52_000
}

test "a center spot isn't lost under another court's line, if there's room" {
  layout = laid_out("40 40", ["rectangle 0 0 18 9\nline 9 0 9 9", "circle 0 0 3\ncircle 0 0 0.04"])
  expect findings.losses(Floor.of(layout)) == []
}

test "a circle isn't laid just inside a dashed one, if there's room" {
  dashes = List.filled_by(72, index => "arc 0 0 5 {5 * index} {5 * index + 2}").join("\n")
  layout = laid_out("40 40", [dashes, "circle 0 0 4.9"])
  apart = layout.courts[0].placement.shift.minus(layout.courts[1].placement.shift)
  expect apart.vector().length() > 1000.0
}

test "a court that can't fit is named" {
  expect laid_out("12 12", ["circle 0 0 5", "circle 0 0 5.001"]) fails TooLarge {
    court: 1,
    fitting: 0,
  }
}

type Side = Int where 2000 <= it <= 9000
type Margin = Int where 0 <= it <= 500

test "any courts that fit are laid inside the walls" (
  sketches: CourtSketches,
  x: Side,
  y: Side,
  margin: Margin,
) {
  courts = sketches.map(sketch => halls.Court { ..sketch.court(300), margin })
  hall = Hall { size: Point { x, y }, courts }
  layout = find_layout(hall, 1) catch TooLarge(e) {
    expect shapes.Turn.all.all(turn => layouts.allowed_shifts(hall, courts[e.court], turn) is none)
    return
  }

  room = F64(margin) - 0.001
  for placed in layout.courts {
    for mark in placed.marks {
      for step in 0..=24 {
        point = samples.point_along(mark, F64(step) / 24.0)
        expect room <= point.x <= F64(x) - room and room <= point.y <= F64(y) - room
      }
    }
  }
}

test "a longer search never ends on a layout that costs more" (
  sketches: [samples.CourtSketch; 4],
  seed: u8,
) {
  hall = Hall {
    size: Point { x: 9000, y: 8000 },
    courts: sketches.map(sketch => sketch.court(300)),
  }

  movables = spots.movables_of(hall)
  costs =
    [6, 2, 1, 0].map(rounds => spots.total_cost(hall, one_search(hall, movables, rounds, seed)))
  expect costs.is_sorted()
}

test "courts that creep toward each other a millimeter at a time don't hold up the search" {
  var text = "hall 1000 1000\nline-width 0.001"
  marks = ["arc 7 0.05 1000 0 0.001", "line 7 7 1000 1000", "arc 7 499.999 0.001 0 0.001"]
  for index, mark in marks {
    text.add("\ncourt {index}\ncolor #00000{index}\npriority {index}\nmargin 0\n{mark}")
  }

  expect find_layout(description.parse(text), 1).courts.size == 3
}

fn corners_of(layout: Layout) -> List<(Int, Int)> {
  layout.courts.map(placed => (placed.outline().low.x, placed.outline().low.y))
}

test "a lone court's copies close up in the middle, and only turn if they have to" {
  expect corners_of(laid_out("41 41", ["count 4\nrectangle 0 0 4 3"]))
    == [(16_000, 17_000), (21_000, 17_000), (16_000, 21_000), (21_000, 21_000)]
}

test "copies that may touch share all that they can" {
  expect saved_in("60 60", ["count 9\nbetween 0\nrectangle 0 0 4 3"]) == 42_000
}

test "copies stand further apart than they must, to avoid a near-parallel" {
  expect corners_of(laid_out("20.3 5", ["count 2\nbetween 0.1\nrectangle 0 0 4 3"]))
    == [(6000, 1000), (10_300, 1000)]
}

test "copies stand no further apart than it takes for their inner lines to clear each other" {
  marks = "count 2\nbetween 0\nrectangle 0 0 4 3\nline -0.1 1 0 1"
  expect corners_of(laid_out("20.4 5", [marks])) == [(6000, 1000), (10_300, 1000)]
}

test "copies of one line don't overlap if there's room, however small the spacing" {
  expect corners_of(laid_out("6 3.05\nspacing 0.001", ["count 2\nbetween 0\nline 0 0 4 0"]))
    == [(1000, 1500), (1000, 1550)]
}

test "copies leave holes in their rows to share another court's marks" {
  places = [(0, 0), (12, 0), (5, 5), (0, 9), (12, 9)]
  boxes = places.map(((x, y)) => "rectangle {x} {y} {x + 4} {y + 3}").join("\n")
  rings = places.map(((x, y)) => "circle {x} {y} 1").join("\n")
  expect saved_in("20 15", [boxes, "count 5\nrectangle 0 0 4 3"]) == 5 * 14_000
  expect saved_in("20 15", [rings, "count 5\ncircle 0 0 1"]) == 5 * 6283
}

// Copies are never landed, so this takes the jump to a likely equal.
test "copies share everything with an equal court's, even if their own lines are close together" {
  marks = "count 2\nrectangle 0 0 10 6\nrectangle 0.2 0.2 9.8 5.8"
  expect saved_in("30 20", [marks, marks]) == 2 * 62_400
}

type Gap = Int where 0 <= it <= 8

// How many outlines go in a row between two walls, found by laying one after another.
fn how_many_along(side: Int, length: Int, court: halls.Court) -> Int {
  room = max(court.margin, 25)
  var count = 0, start = room
  while start + length <= side - room {
    count += 1
    start += max(length + court.between, 1)
  }

  count
}

fn how_many_fit(hall: Hall, court: halls.Court) -> Int {
  outline = layouts.outline(court, :unturned)
  Point { x, y } = outline.high.minus(outline.low)
  max(
    how_many_along(hall.size.x, x, court) * how_many_along(hall.size.y, y, court),
    how_many_along(hall.size.x, y, court) * how_many_along(hall.size.y, x, court),
  )
}

test "any copies that fit are laid in rows and columns, and the rest are refused" (
  orders: [(samples.CourtSketch, halls.Count, Margin, Gap); 2],
  x: Side,
  y: Side,
) {
  courts = orders.map(((sketch, count, margin, gap)) => halls.Court {
    ..sketch.court(200),
    count,
    margin,
    between: 100 * gap,
  })

  hall = Hall { size: Point { x, y }, courts }
  if courts.find_where(court => how_many_fit(hall, court) < court.count) is some(first) {
    _ = find_layout(hall, 0) catch TooLarge(e) {
      expect e == TooLarge { court: first, fitting: how_many_fit(hall, courts[first]) }
      return
    }

    panic("too many copies were laid")
  }

  layout = find_layout(hall, 0)
  for index, court in courts {
    outlines =
      layout.courts.filter(placed => placed.id.court == index).map(placed => placed.outline())
    expect outlines.size == court.count
    for later, b in outlines {
      for a in outlines[..later] {
        expect a.low.x == b.low.x or max(a.low.x - b.high.x, b.low.x - a.high.x) >= court.between
        expect if a.low.y == b.low.y {
          a.low.x < b.low.x
        } else {
          b.low.y - a.high.y >= court.between
        }
      }
    }
  }
}

test "a court shares everything with an equal one, among several that are fixed" {
  marks =
    "rectangle 0 0 10 6\nline 0 0.2 10 0.2\nline 0 5.8 10 5.8\nline 0.2 0 0.2 6\nline 9.8 0 9.8 6"
  marks_apart = "{marks}\nline 0 0.1 10 0.1\nline 0.1 0 0.1 6"
  layout = laid_out("30 20", ["at 3 2\n{marks_apart}", "at 25 15\ncircle 0 0 1", marks_apart])
  expect corners_of(layout) == [(3000, 2000), (25_000, 15_000), (3000, 2000)]
}

test "a court shares everything with one of four equal copies" {
  marks = "rectangle 0 0 10 6\nrectangle 0.2 0.2 9.8 5.8"
  expect saved_in("30 20", ["count 4\n{marks}", marks]) == 62_400
}

test "a spot lands on its equal, however far that is from the middle" {
  courts = ["at 1 1\ncircle 0 0 0.04", "at 990 990\nline 0 0 1 0", "circle 0 0 0.04"]
  expect corners_of(laid_out("1000 1000", courts))[2] == (1000, 1000)
}

test "a court that can share nothing is centered on a fixed one" {
  expect corners_of(laid_out("30 20", ["at 1 9\ncircle 0 0 3", "rectangle 0 0 2 1"]))[1]
    == (3000, 11_500)
}

test "fixed courts need no search, however many the rounds" {
  hall =
    description.parse("hall 9 9\ncourt A\ncolor red\npriority 1\nmargin 1\nat 2 3\ncircle 0 0 1")
  expect corners_of(find_layout(hall, 1_000_000_000_000)) == [(2000, 3000)]
}

test "courts can be fixed where an earlier plan had them, and stay there" (
  orders: [(samples.CourtSketch, halls.Count, Gap, Bool); 3],
) {
  courts = orders.map(((sketch, count, gap, _)) => halls.Court {
    ..sketch.court(100),
    count: count.ceil_div(3),
    between: 100 * gap,
  })

  var hall = Hall { size: Point { x: 6000, y: 5000 }, courts }
  earlier = find_layout(hall, 0)
  for index, (_, _, _, is_fixed) in orders {
    copies = earlier.courts.filter(placed => is_fixed and placed.id.court == index)
    hall.courts[index].fixed_at = copies.map(placed => placed.position()).reversed()
  }

  for index, placed in find_layout(hall, 1).courts {
    if placed.court.is_fixed() { expect placed.placement == earlier.courts[index].placement }
  }
}
