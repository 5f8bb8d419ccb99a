// How much room a text takes on a page. The viewer picks the font, so this allows for the wider of
// DejaVu Sans and Arial.
import unicode
import unicode/wrapping

// The characters that are no wider than each percentage of the font's size.
const by_width: List<(Int, Text)> = [
  (28, "'ijlıіј"),
  (32, " ,.I·‘’łΙІ"),
  (37, `-/:;\|ι`),
  (40, "()[]t"),
  (42, "!r¡²³"),
  (53, `"*Jsz°“”Јгѕ`),
  (56, "?L_c–Γεζνξзсэє"),
  (60, "kvxyŁγκλςυχвтухчь"),
  (62, "FTae«»¿ðøΤδθοτГТабекоя"),
  (64, `$0123456789bdghnopqu{}£€ßþđΣβημρσУлр`),
  (67, "EKPSYÞΕΚΞΡΥαφЕЗРинп"),
  (70, "BVXZΒΔΖΛΧπБВХЧЬдц"),
  (74, "ACRUΑψЄАКСЭЯъ"),
  (79, "&DGHNOQÐØĐΗΘΝΟΠΩДИЛНОПЦмы"),
  (87, "#+<=>M^w~×ΜΦΨωМФЪфю"),
  (92, "Ыжшљњ"),
  (100, "%Wm©®Ææ—…щ"),
  (110, "@ŒœЉЊЖШЩЮ"),
]

// Any other character gets the room of the widest of its kind.
fn percent_of(char: Char) -> Int {
  for (percent, chars) in by_width {
    if chars.chars.has(char) { return percent }
  }

  match (unicode.char_width(char), unicode.script(char)) {
    (0, _) => 16  // An accent may stand beside its letter.
    (2, _) if unicode.is_letter(char) => 105
    (_, :hebrew | :thai) => 75
    (_, :arabic | :armenian | :devanagari | :georgian) => 125
    else => 175
  }
}

// Both the font's size and the width are in pixels.
pub fn width(text: Str, size: Int) -> F64 {
  F64(size * unicode.nfd(text).char_list().sum(percent_of)) / 100.0
}

// Cuts a text into lines that fit `room`. A word is only cut if it's too wide by itself.
pub fn wrapped(text: Str, size: Int, room: F64) -> List<Text> {
  var lines = List<Text>()
  for row in wrapping.at_spaces(text, room, words => width(words, size)) {
    var line = ""
    for letter in unicode.graphemes(row) {
      if not line.is_empty() and width(line + letter, size) > room {
        lines.push(replace(edit line, ""))
      }

      line += letter
    }

    lines.push(line)
  }

  lines
}

expect width("Will", 100) == 184.0 and width("é", 100) == 78.0 and width("羽毛球", 100) == 315.0
expect wrapped("W W WWWWW W", 100, 300.0) == ["W W", "WWW", "WW", "W"]

test "wrapping loses nothing but spaces, and each line fits unless it's one letter" (text: Text) {
  lines = wrapped(text, 16, 50.0)
  expect lines.join("").words().list().join("") == text.words().list().join("")
  expect lines.all(line => width(line, 16) <= 50.0 or unicode.grapheme_count(line) == 1)
}
