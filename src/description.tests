const start = "hall 20 10\ncourt A\ncolor red\npriority 1\nmargin 0\n"

test "every kind of line is read" {
  hall = parse("""
    // A small hall.
    hall 20 10.5
    line-width 0.04
    spacing 0.2

    court Four  square  // Its name has two words.
      color Red
      priority -2
      margin 1.5
      line 0 0 -1.575 2
      rectangle 0 0 2 1
      circle 1 1 0.5
      arc 0 0 6.75 -90 12.02
    """)
  expect hall.size == Point { x: 20_000, y: 10_500 }
  expect hall.line_width == 40 and hall.spacing == 200 and hall.courts.size == 1

  court = hall.courts[0]
  expect court.name == "Four square" and court.color.name() == "red"
  expect court.priority == -2 and court.margin == 1500 and court.marks.size == 7
  expect court.marks[0] == :line(Segment { from: shapes.origin, to: Point { x: -1575, y: 2000 } })
  expect court.marks[2]
    == :line(Segment { from: Point { x: 2000, y: 0 }, to: Point { x: 2000, y: 1000 } })
  expect court.marks[5]
    == :arc(Arc { center: Point { x: 1000, y: 1000 }, radius: 500, start: 0, sweep: 360_000 })
  expect court.marks[6]
    == :arc(Arc { center: shapes.origin, radius: 6750, start: 270_000, sweep: 102_020 })
}

test "a file from Windows is read" {
  expect parse("\u{feff}{start}circle 0 0 1\n".replace("\n", "\r\n"))
    == parse("{start}circle 0 0 1")
}

fn sweep_of(angles: Str) -> Int {
  :arc(arc) = parse("{start}arc 0 0 1 {angles}").courts[0].marks[0] else panic("it's an arc")
  arc.sweep / 1000
}

test sweep_of {
  "0 90"     => 90
  "90 0"     => 270
  "270 90"   => 180
  "-180 180" => 360
}

fn copies_of(lines: Str) -> (Int, Int) {
  court = parse("hall 9 9\ncourt A\ncolor red\ncircle 0 0 1\n{lines}\npriority 1").courts[0]
  (court.count, court.between)
}

test copies_of {
  "margin 1.5"                      => (1, 1500)
  "count 12\nmargin 1.5"            => (12, 1500)
  "between 0\nmargin 1.5\ncount 2"  => (2, 0)
  "margin 0\ncount 1\nbetween 1000" => (1, 1_000_000)
}

fn complaint(text: Str) -> Text {
  _ = parse(text) catch e { return "{e.line_number else 0}: {e.message}" }
  "accepted"
}

test complaint {
  ""                                  => "0: there's no 'hall' line"
  "hall 20 10"                        => "0: there are no courts"
  "hall 0 10"                         => "1: 0 isn't from 0.001 to 1000 meters"
  "hall 20 10\nline 0 0 1 1"          => "2: this has to come after a 'court' line"
  "hall 20 10\ncourt A\ncircle 0 0 1" => "2: A has no color"
  "hall 20 10\ncourt A\ncolor red\ncircle 0 0 1" => "2: A has no priority"
  "hall 20 10\ncourt A\ncolor red\npriority 1\ncircle 0 0 1" => "2: A has no margin"
  start                               => "2: A has no lines or arcs"
  "{start}court A"                    => "6: there's already a court named A"
  "{start}court \u{1b}[2J"            => "6: the line has a character that can't be printed"
  "{start}color blue"                 => "6: 'color' is given twice"
  "{start}priority high"              => "6: expected a whole number, but found 'high'"
  "{start}margin -1"                  => "6: -1 isn't from 0 to 1000 meters"
  "hall 20 10\ncount 2"               => "2: this has to come after a 'court' line"
  "{start}count 0"                    => "6: 0 isn't from 1 to 12"
  "{start}count 13"                   => "6: 13 isn't from 1 to 12"
  "{start}count 2.0"                  => "6: expected a whole number, but found '2.0'"
  "{start}count"                      => "6: expected 'count N'"
  "{start}count 2\ncount 2"           => "7: 'count' is given twice"
  "{start}between -0.001"             => "6: -0.001 isn't from 0 to 1000 meters"
  "{start}between 1000.001"           => "6: 1000.001 isn't from 0 to 1000 meters"
  "{start}between 1 2"                => "6: expected 'between METERS'"
  "{start}between 1\nbetween 1"       => "7: 'between' is given twice"
  "{start}line 0 0 1"                 => "6: expected 'line X1 Y1 X2 Y2'"
  "{start}line 1 1 1 1"               => "6: a line or a side has no length"
  "{start}rectangle 0 0 0 5"          => "6: a line or a side has no length"
  "{start}circle 0 0 1.0005"          => "6: expected meters with at most three decimal places, but found '1.0005'"
  "{start}arc 0 0 1 45 45"            => "6: the arc has no length"
  "{start}arc 0 0 1 -90 360"          => "6: the arc is over a full turn"
  "{start}oval 0 0 1 2"               => "6: 'oval' isn't a known word"
}

fn name_clash(first: Str, second: Str) -> Text {
  rest = "color red\npriority 1\nmargin 0\ncircle 0 0 1"
  complaint("hall 9 9\ncourt {first}\n{rest}\ncourt {second}\n{rest}")
}

test name_clash {
  "A\ncount 2", "A 2"          => "8: A 2 is also the name of a copy of A"
  "A  1", "A\ncount 2"         => "2: A 1 is also the name of a copy of A"
  "A\ncount 2", "A 2\ncount 2" => "8: A 2 is also the name of a copy of A"
  "A\ncount 2", "A 3"          => "accepted"
  "A\ncount 1", "A 1"          => "accepted"
}

fn positions_of(lines: Str) -> Text {
  parse("{start}{lines}\ncircle 0 0 1").courts[0].fixed_at
    .map(at => "{at.corner.x} {at.corner.y} {at.turn.name}")
    .join(", ")
}

test positions_of {
  "count 2"                         => ""
  "at 2.125 1.5"                    => "2125 1500 unturned"
  "at 0 1000 0"                     => "0 1000000 unturned"
  "at 1000 0 90"                    => "1000000 0 left"
  "at 1 2 180.000"                  => "1000 2000 half"
  "at 9 8 270\ncount 2\nat 2 2 270" => "9000 8000 right, 2000 2000 right"
}

fn complaint_at(operands: Str) -> Text { complaint("{start}at {operands}\ncircle 0 0 1") }

test complaint_at {
  "1"           => "6: expected 'at WEST SOUTH [TURN]'"
  "1 1 90 1"    => "6: expected 'at WEST SOUTH [TURN]'"
  "-0.001 1"    => "6: -0.001 isn't from 0 to 1000 meters"
  "1 -0.001"    => "6: -0.001 isn't from 0 to 1000 meters"
  "1000.001 1"  => "6: 1000.001 isn't from 0 to 1000 meters"
  "1 1000.001"  => "6: 1000.001 isn't from 0 to 1000 meters"
  "1.0005 1"    => "6: expected meters with at most three decimal places, but found '1.0005'"
  "1 1 90.001"  => "6: expected a turn of 0, 90, 180 or 270, but found '90.001'"
  "1 1 -90"     => "6: expected a turn of 0, 90, 180 or 270, but found '-90'"
  "1 1 360"     => "6: expected a turn of 0, 90, 180 or 270, but found '360'"
  "1 1 90°"     => "6: expected a turn of 0, 90, 180 or 270, but found '90°'"
  "1 1\nat 1 1" => "2: A has 1 copy and 2 'at' lines, but needs one for each copy, or none"
}

expect complaint("hall 20 10\nat 1 1") == "2: this has to come after a 'court' line"
