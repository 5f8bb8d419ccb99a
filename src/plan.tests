import ./colors
import ./halls { Court }
import ./proximity
import ./samples { arc, court, line, overlaid }
import ./shapes { Point }
import ./tracks

fn plan_of(courts: [Court]) -> Text { svg(overlaid(courts), Floor.of(overlaid(courts))) }

test "the plan draws each run in its color, in millimeters from the walls" {
  plan =
    plan_of([court("red", 1, [line(0, 0, 1000, 0)]), court("blue", 2, [line(400, -500, 400, 500)])])
  expect plan.contains(
    `stroke="#1457c8" stroke-width="50">` + "\n" + `<path d="M10400 9500L10400 10500"`
  )
  expect plan.contains(
    `stroke="#d62728" stroke-width="50">`
      + "\n"
      + `<path d="M10000 10000L10350 10000 M10450 10000L11000 10000"`
  )
  expect plan.contains(">0.900 m of red") and plan.contains("To paint: 1.900 m in all")
}

test "an arc is drawn counterclockwise, a quarter at a time" {
  expect plan_of([court("red", 1, [arc(0, 0, 1000, 270, 120)])])
    .contains(`d="M10000 9000A1000 1000 0 0 1 11000 10000A1000 1000 0 0 1 10866.03 10500"`)
}

// The plan of a square hall with two copies of a court, which are 1 m apart.
fn plan_of_two_copies(side: Int) -> Text {
  twice = Court { ..court("red", 1, [line(0, 0, 4000, 3000)]), margin: 1000, count: 2 }
  hall = halls.Hall { size: Point { x: side, y: side }, courts: [twice] }
  placements =
    [1000, 6000].map(x => shapes.Placement { turn: :unturned, shift: Point { x, y: 1000 } })
  layout = Layout.of(hall, placements) else panic("they fit")
  svg(layout, Floor.of(layout))
}

test "one small picture has all of a court's copies, each with its margin and its number" {
  plan = plan_of_two_copies(each(11_000, 300_000))
  expect [">red<", ">1<", ">2<"].all(text => plan.count(text) == 1)
  expect plan.count(`fill="#c39a66"`) == 1
  expect plan.contains("""
    <rect x="0" y="0" width="6000" height="5000" fill="#d9b382"/>
    <rect x="5000" y="0" width="6000" height="5000" fill="#d9b382"/>
    """)
}

test "the numbers of copies have leaders only if the copies are drawn too small for them" {
  expect not plan_of_two_copies(11_000).contains("<line")
  expect plan_of_two_copies(300_000).contains("<line")
}

// How far from the left of the page each name starts.
fn starts_of(names: [Text]) -> List<Text> {
  plan = plan_of(names.map(name => Court { ..court("red", 1, [line(0, 0, 9, 9)]), name }))
  names.map(name => {
    tag = plan.split('<').first_where(tag => tag.ends_with(">{name}"))
      else panic("it's on one line")
    "{tag.trim_prefix(`text transform="translate(`).cut(' ').0}"
  })
}

test "names that fit leave the pictures five to a row, even if they're wider than those" {
  names: List<Text> = [
    "W".repeat(15),
    "l".repeat(50),
    "Баскетбол (главный зал)",
    "D",
    "W".repeat(19),
    "m".repeat(80),
  ]
  expect starts_of(names) == ["100", "345", "590", "835", "1080", "100"]
}

test "a longer name moves the next picture along, or starts a row" {
  expect starts_of(["W".repeat(16), "B", "W".repeat(50)]) == ["100", "383", "100"]
}

test "a court's name can't add markup" {
  named = Court { ..court("red", 1, [line(0, 0, 9, 9)]), name: "<b> & c" }
  expect plan_of([named]).contains("&lt;b&gt; &amp; c")
}

test "a speck of paint at the end of a shared line isn't drawn as a corner over it" {
  almost_a_quarter = shapes.Arc { center: shapes.origin, radius: 1000, start: 0, sweep: 89_980 }
  plan = plan_of([
    court("red", 1, [arc(0, 0, 1000, 0, 180)]),
    court("blue", 2, [:arc(almost_a_quarter), line(-50, 500, -50, 1500)]),
    court("green", 0, [line(0, 500, 0, 1500)]),  // The speck has to show over this.
  ])
  expect plan.contains(`<path d="M10000.35 11000A1000 1000 0 0 1 10000 11000 M`)
  expect not plan.contains("M10000 11000h0")
}

test "a join within a line isn't drawn as a corner, over the shared stretch beside it" {
  plan = plan_of([
    court("blue", 3, [line(2000, 0, 4000, 0)]),
    court("red", 2, [line(0, 0, 1990, 0)]),
    court("red", 1, [line(0, 0, 4000, 0)]),
  ])
  expect plan.contains("M11990 10000L12000 10000") and not plan.contains("M11990 10000h0")
}

test "two runs that meet are drawn with a round corner" {
  plan = plan_of([court("red", 1, [line(0, 0, 1000, 0), line(0, 0, 0, 1000)])])
  expect plan.contains(`<path stroke-linecap="round" d="M10000 10000h0"`)
}

// The round corners that are drawn for a color.
fn dots_of(floor: Floor, color: colors.Color) -> List<Point> {
  strokes = drawing.document("", 0.0, [drawing.strokes(floor.runs(color), "", 1.0)])
  (_, some(rest)) = strokes.cut_text(`"round" d="`) else panic("there's a path of dots")
  rest.cut('"').0.split('M').filter_map(dot => {
    [x, y] = dot.cut('h').0.words().list() else return none
    Point { x: try x.to_int(), y: try y.to_int() }
  })
}

test "no round corner reaches the middle of another color's line" (
  sketches: [samples.CourtSketch; 4],
  lengths: [samples.Grid; 4],
) {
  // The courts also have short lines that overlap, well away from the rest.
  courts = List.filled_by(4, index => {
    drawn = sketches[index].court(70)
    Court { ..drawn, marks: drawn.marks + [line(0, 5000, 10 * (lengths[index] + 1), 5000)] }
  })

  floor = Floor.of(overlaid(courts))
  for color in floor.colors() {
    rivals = floor.colors().filter(other => other != color).flat_map(other => floor.runs(other))
    for dot in dots_of(floor, color) {
      center = tracks.Stretch.of(arc(dot.x, dot.y, 1, 0, 360))
      expect rivals.all(run => proximity.positions_near(run, center, 24).is_empty())
    }
  }
}
