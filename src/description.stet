// Reads the contractor's description of a hall. README.md gives the format.
import ./colors { Color }
import ./halls { Count, Court, Hall, Position }
import ./shapes { Arc, Mark, Point, Segment, Turn, full_turn }
import ./units

// No measurement may be over a kilometer, which keeps the geometry well within its tolerance.
const longest = 1_000_000

pub data Mistake { line_number: Int?, message: Text }

// A mistake in the line that's being read.
data BadLine { message: Text }

data CourtDraft {
  line_number: Int,
  name: Text,
  color: Color? = none,
  priority: Int? = none,
  margin: Size? = none,
  marks: List<Mark> = [],
  count: Count? = none,
  between: Size? = none,
  fixed_at: List<Position> = [],
}

data HallDraft {
  size: Point? = none,
  line_width: Size? = none,
  spacing: Size? = none,
  courts: List<CourtDraft> = [],
}

fn number(word: Str, unit: Str, low: Int, high: Int) -> Int {
  claim if succeeds { low <= result <= high }

  value = units.parse_thousandths(word) else fail BadLine {
    message: "expected {unit} with at most three decimal places, but found '{word}'",
  }

  if not (low <= value <= high) {
    fail BadLine { message: "{word} isn't from {units.brief(low)} to {units.brief(high)} {unit}" }
  }

  value
}

fn length(word: Str) -> Int { number(word, "meters", 1, longest) }
fn angle(word: Str) -> Int { number(word, "degrees", -full_turn, full_turn) }

fn point(x: Str, y: Str) -> Point {
  Point { x: number(x, "meters", -longest, longest), y: number(y, "meters", -longest, longest) }
}

fn line(from: Point, to: Point) -> Mark {
  if from == to { fail BadLine { message: "a line or a side has no length" } }
  :line(Segment { from, to })
}

fn rectangle(a: Point, c: Point) -> List<Mark> {
  b = Point { x: c.x, y: a.y }
  d = Point { x: a.x, y: c.y }
  [line(a, b), line(b, c), line(c, d), line(d, a)]
}

fn arc(center: Point, radius: Int, from: Int, to: Int) -> Mark {
  if from == to { fail BadLine { message: "the arc has no length" } }
  if (to - from).abs() > full_turn { fail BadLine { message: "the arc is over a full turn" } }
  sweep = (to - from - 1).floor_mod(full_turn) + 1
  :arc(Arc { center, radius, start: from.floor_mod(full_turn), sweep })
}

fn set_once<T>(edit setting: T?, keyword: Str, take value: T) {
  if setting is not none { fail BadLine { message: "'{keyword}' is given twice" } }
  setting = value
}

fn color_named(word: Str) -> Color {
  Color.parse(word) else fail BadLine {
    message: "'{word}' isn't a color. Use #rrggbb, or one of {colors.known_names()}",
  }
}

fn whole_number(word: Str) -> Int {
  word.to_int() else fail BadLine { message: "expected a whole number, but found '{word}'" }
}

fn copy_count(word: Str) -> Count {
  Count.of(whole_number(word))
    else fail BadLine { message: "{word} isn't from 1 to {halls.most_copies}" }
}

fn position(west: Str, south: Str, degrees: Str) -> Position {
  corner = Point { x: number(west, "meters", 0, longest), y: number(south, "meters", 0, longest) }
  turn = Turn.all.first_where(turn => units.parse_thousandths(degrees) == turn.angle)
    else fail BadLine { message: "expected a turn of 0, 90, 180 or 270, but found '{degrees}'" }
  Position { corner, turn }
}

table operands(keyword: Str) -> Str? {
  "hall"                => "WEST_TO_EAST SOUTH_TO_NORTH"
  "line-width" or "spacing" or "margin" or "between" => "METERS"
  "court"               => "NAME"
  "color"               => "COLOR"
  "priority"            => "NUMBER"
  "count"               => "N"
  "at"                  => "WEST SOUTH [TURN]"
  "line" or "rectangle" => "X1 Y1 X2 Y2"
  "circle"              => "X Y RADIUS"
  "arc"                 => "X Y RADIUS FROM_ANGLE TO_ANGLE"
  else                  => none
}

fn misuse(keyword: Str) -> BadLine {
  usage = operands(keyword) else return BadLine { message: "'{keyword}' isn't a known word" }
  BadLine { message: "expected '{keyword} {usage}'" }
}

fn HallDraft.add_court(edit self, line_number: Int, name: Str) {
  if @courts.any(court => court.name == name) {
    fail BadLine { message: "there's already a court named {name}" }
  }

  @courts.push(CourtDraft { line_number, name })
}

fn HallDraft.court(self) -> edit CourtDraft fails BadLine {
  if @courts.is_empty() {
    fail BadLine { message: "this has to come after a 'court' line" }
  }

  @courts[@courts.size - 1]
}

fn HallDraft.read_line(edit self, line_number: Int, text: Str) {
  content = text.cut_text("//").0
  if content.chars.any(char => char != '\t' and char.is_unsafe_to_print()) {
    fail BadLine { message: "the line has a character that can't be printed" }
  }

  words = content.words().list()
  match words {
    [] => {}
    ["hall", x, y] => set_once(edit @size, "hall", Point { x: length(x), y: length(y) })
    ["line-width", width] => set_once(edit @line_width, "line-width", length(width))
    ["spacing", spacing] => set_once(edit @spacing, "spacing", length(spacing))
    ["court", _, ..] => @add_court(line_number, words[1..].join(" "))
    ["color", name] => set_once(edit @court().color, "color", color_named(name))
    ["priority", rank] => set_once(edit @court().priority, "priority", whole_number(rank))
    ["margin", margin] =>
      set_once(edit @court().margin, "margin", number(margin, "meters", 0, longest))
    ["count", count] => set_once(edit @court().count, "count", copy_count(count))
    ["between", room] =>
      set_once(edit @court().between, "between", number(room, "meters", 0, longest))
    ["at", west, south] => @court().fixed_at.push(position(west, south, "0"))
    ["at", west, south, turn] => @court().fixed_at.push(position(west, south, turn))
    ["line", x1, y1, x2, y2] => @court().marks.push(line(point(x1, y1), point(x2, y2)))
    ["rectangle", x1, y1, x2, y2] => @court().marks.append(rectangle(point(x1, y1), point(x2, y2)))
    ["circle", x, y, radius] => @court().marks.push(arc(point(x, y), length(radius), 0, full_turn))
    ["arc", x, y, radius, from, to] => {
      @court().marks.push(arc(point(x, y), length(radius), angle(from), angle(to)))
    }
    [keyword, ..] => fail misuse(keyword)
  }
}

fn CourtDraft.lacks(self, what: Str) -> Mistake {
  Mistake { line_number: @line_number, message: "{@name} has no {what}" }
}

fn CourtDraft.finish(self) -> Court {
  if @marks.is_empty() { fail @lacks("lines or arcs") }
  color = @color else fail @lacks("color")
  priority = @priority else fail @lacks("priority")
  margin = @margin else fail @lacks("margin")
  count = @count else 1
  if not @fixed_at.is_empty() and @fixed_at.size != count {
    copies = count.with_noun("copy", "copies")
    given = @fixed_at.size.with_noun("'at' line", "'at' lines")
    fail Mistake {
      line_number: @line_number,
      message: "{@name} has {copies} and {given}, but needs one for each copy, or none",
    }
  }

  Court {
    name: @name,
    color,
    priority,
    margin,
    marks: @marks,
    count,
    between: @between else margin,
    fixed_at: @fixed_at,
  }
}

fn CourtDraft.check_name(self, courts: [Court]) {
  for court in courts {
    if court.count == 1 { continue }
    for copy_number in 1..=court.count {
      if court.name_of_copy(copy_number) == @name {
        fail Mistake {
          line_number: @line_number,
          message: "{@name} is also the name of a copy of {court.name}",
        }
      }
    }
  }
}

pub fn parse(text: Str) -> Hall {
  var draft = HallDraft {}
  for index, line_text in text.trim_prefix("\u{feff}").lines() {
    draft.read_line(index + 1, line_text) catch e {
      fail Mistake { line_number: index + 1, message: e.message }
    }
  }

  size = draft.size else fail Mistake { line_number: none, message: "there's no 'hall' line" }
  if draft.courts.is_empty() {
    fail Mistake { line_number: none, message: "there are no courts" }
  }

  var hall = Hall { size, courts: draft.courts.map(court => court.finish()) }
  for court in draft.courts { court.check_name(hall.courts) }
  if draft.line_width is some(line_width) { hall.line_width = line_width }
  if draft.spacing is some(spacing) { hall.spacing = spacing }
  hall
}
