// Paint colors. Two colors are equal when they look the same, however they were spelled.

type Rgb = Int where 0 <= it <= 0xffffff

pub type Color { rgb: Rgb }

table Named | rgb: Rgb {
  black     | 0x1a1a1a
  white     | 0xffffff
  gray      | 0x7d7d7d
  red       | 0xd62728
  orange    | 0xf07800
  yellow    | 0xffd500
  green     | 0x128a3c
  blue      | 0x1457c8
  purple    | 0x8436b5
  pink      | 0xf265b0
  brown     | 0x70401c
}

pub fn known_names() -> Text { Named.all.map(named => named.name).join(", ") }

// Reads a name such as "blue", or a code such as "#40c0ff", in either case.
pub fn Color.parse(word: Str) -> Color? {
  if Named.from_name(word.lower_ascii()) is some(named) { return Color { rgb: named.rgb } }
  digits = try word.strip_prefix("#")
  if digits.size != 6 { return none }
  Color { rgb: try Rgb.of(try digits.parse_digits(16)) }
}

pub fn Color.code(self) -> Text { "#{@rgb.hex(6)}" }

pub fn Color.name(self) -> Text {
  if Named.all.first_where(named => named.rgb == @rgb) is some(named) {
    named.name
  } else {
    @code()
  }
}

fn name_of(word: Str) -> Text? { Color.parse(word).map(color => color.name()) }

test name_of {
  "Blue"    => "blue"
  "#FFFFFF" => "white"
  "#00A0fF" => "#00a0ff"
  "#fff"    => none
  "#+12345" => none
  "mauve"   => none
}
