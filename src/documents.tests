import ./description
import ./search

// Measurements from both ends of what a description may give.
table Extreme | text: Str {
  least       | "0.001"
  small       | "0.05"
  ordinary    | "7"
  odd         | "333.331"
  large       | "499.999"
  most        | "1000"
  negative    | "-1000"
  zero        | "0"
}

table Length | text: Str {
  least      | "0.001"
  ordinary   | "0.3"
  most       | "1000"
}

type ExtremeMark = line([Extreme; 4]) | arc(center: [Extreme; 2], radius: Extreme, is_sliver: Bool)

fn ExtremeMark.text(self) -> Text {
  match self {
    :line(ends) => "line {ends.map(end => end.text).join(" ")}"
    :arc(center, radius, is_sliver) => {
      "arc {center[0].text} {center[1].text} {radius.text} 0 {if is_sliver { "0.001" } else { "360" }}"
    }
  }
}

test "extreme measurements give a plan or a refusal, and never a crash" (
  marks: [ExtremeMark; 3],
  line_width: Length,
  spacing: Length,
) {
  var text = "hall 1000 1000\nline-width {line_width.text}\nspacing {spacing.text}"
  var count = 0
  for index, mark in marks {
    court = "\ncourt {index}\ncolor #00000{index}\npriority {index}\nmargin 0\n{mark.text()}"
    _ = search.find_layout(description.parse(text + court), 0) catch _ { continue }
    text.add(court)
    count += 1
  }

  if count == 0 { return }
  layout = search.find_layout(description.parse(text), 1)
  files = of(layout, Floor.of(layout))
  expect files.size == 2 + 2 * count
  expect files.all(file => not file.text.contains("NaN") and not file.text.contains("inf"))
}

fn is_sheet_name(name: Str) -> Bool { sheet_color(name) is not none }

test is_sheet_name {
  "taping-red.txt"     => true
  "taping-00aaff.svg"  => true
  "red.txt"            => false
  "taping-Red.txt"     => false
  "taping-red.txt.bak" => false
  "taping-notes.txt"   => false
}
