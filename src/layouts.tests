import ./description

type Offset = Int where -3 <= it <= 3

fn hall_with(size: Str, margin: Str, marks: Str) -> Hall {
  description.parse("hall {size}\ncourt A\ncolor red\npriority 1\nmargin {margin}\n{marks}")
}

fn turns_that_fit(size: Str, margin: Str, marks: Str) -> Text {
  hall = hall_with(size, margin, marks)
  Turn.all
    .filter(turn => allowed_shifts(hall, hall.courts[0], turn) is not none)
    .map(turn => turn.name)
    .join(" ")
}

test turns_that_fit {
  "32 19", "2", "rectangle 0 0 28 15"       => "unturned half"
  "19 32", "2", "rectangle 0 0 28 15"       => "left right"
  "32 18.999", "2", "rectangle 0 0 28 15"   => ""
  "28 15", "0", "rectangle 0 0 28 15"       => ""
  "28.05 15.05", "0", "rectangle 0 0 28 15" => "unturned half"
  "12 7", "1", "arc 0 0 5 0 180"            => "unturned half"
  "12 6.999", "1", "arc 0 0 5 0 180"        => ""
}

test "a layout is made with just the allowed shifts" (
  turn: Turn,
  x: Offset,
  y: Offset,
  is_high: Bool,
) {
  hall = hall_with("12 12", "1", "line -1 2 3 4\narc 1 1 3 100 280")
  shifts = allowed_shifts(hall, hall.courts[0], turn) else panic("it fits")
  shift = Point { x, y }.plus(if is_high { shifts.high } else { shifts.low })
  is_inside = if is_high { x <= 0 and y <= 0 } else { x >= 0 and y >= 0 }
  expect (Layout.of(hall, [Placement { turn, shift }]) is not none) == is_inside
}

fn copies_that_fit(size: Str, margin: Str, lines: Str) -> Int {
  hall = hall_with(size, margin, lines)
  most_that_fit(hall, hall.courts[0])
}

test copies_that_fit {
  "31.9 16.4", "1.5", "rectangle 0 0 13.4 6.1"   => 4
  "31.899 16.4", "1.5", "rectangle 0 0 13.4 6.1" => 3
  "31.9 16.399", "1.5", "rectangle 0 0 13.4 6.1" => 2
  "16 16", "1.5", "rectangle 0 0 13.4 6.1"       => 0
  "10 8", "1", "between 0\nrectangle 0 0 4 3"    => 4
  "10 8", "1", "between 1000\nrectangle 0 0 4 3" => 1
  "8.05 3.05", "0", "rectangle 0 0 4 3"          => 2
  "8.049 3.05", "0", "rectangle 0 0 4 3"         => 1
  "18 6", "1", "between 2\ncircle 0 0 2"         => 3
  "12 2", "1", "between 0\nline 0 0 10 0"        => 1
  "12 2.002", "1", "between 0\nline 0 0 10 0"    => 3
}

// Whether a second copy may be turned and shifted like this from the first.
fn is_laid(turn: Turn, x: Int, y: Int) -> Bool {
  hall = hall_with("40 40", "1", "count 2\nbetween 0.5\nrectangle 0 0 4 3")
  first = Placement { turn: :unturned, shift: Point { x: 20_000, y: 20_000 } }
  Layout.of(hall, [first, Placement { turn, shift: first.shift.plus(Point { x, y }) }]) is not none
}

test is_laid {
  :unturned, 4500, 0     => true
  :unturned, 4499, 0     => false
  :unturned, 0, 3500     => true
  :unturned, 0, 3499     => false
  :unturned, 0, 0        => false
  :unturned, 9000, 1     => false
  :unturned, -4500, 3500 => true
  :unturned, -4500, 0    => false
  :unturned, 4500, -3500 => false
  :half, 9000, 9000      => false
}

// What's wrong with fixing a 4 by 3 m court at some positions, in a hall of 20 by 12 m.
fn misplacement_at(margin: Str, positions: Str) -> Text {
  lines = positions.split(',').map(position => "at {position}")
  hall = hall_with("20 12", margin, "count {lines.size}\n{lines.join("\n")}\nrectangle -2 5 2 8")
  match misplacement(hall, hall.courts[0]) {
    none => "nothing"
    some(:near_wall(_)) => "wall"
    some(:mixed_turns(_, _)) => "turns"
    some(:out_of_line(_, _)) => "rows"
  }
}

test misplacement_at {
  "1", "1 1, 15 8"         => "nothing"
  "1", "0.999 1"           => "wall"
  "1", "1 0.999"           => "wall"
  "1", "15.001 8"          => "wall"
  "1", "1 1, 15 8.001"     => "wall"
  "1", "16 7 90"           => "nothing"
  "1", "16 7.001 270"      => "wall"
  "0", "0.025 0.025"       => "nothing"
  "0", "0.024 0.025"       => "wall"
  "1", "2 2, 9 2 180"      => "turns"
  "1", "7 2, 2 6, 2 2"     => "nothing"
  "1", "7 2, 2 6, 2.001 2" => "rows"
  "1", "2 2, 6.999 2"      => "rows"
  "1", "2 5.999, 2 2"      => "rows"
  "1", "2 2, 12 2.001"     => "rows"
  "1", "2 2 90, 6 2 90"    => "nothing"
  "1", "2 2 90, 2 6 90"    => "rows"
  "0", "2 2, 6 2"          => "nothing"
  "0", "2 2, 2 2"          => "rows"
}

test "a layout has a fixed court just where it's put, with its turn" (
  turn: Turn,
  x: Offset,
  y: Offset,
) {
  hall = hall_with("20 12", "1", "at 5 3 180\nrectangle -2 -2 2 2")
  placement = Placement { turn, shift: Point { x: 7000 + x, y: 5000 + y } }
  expect (Layout.of(hall, [placement]) is not none) == (turn == :half and x == 0 and y == 0)
}
