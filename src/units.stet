// People read and write meters and degrees, while the program counts thousandths of each.

type Thousandths = Decimal(3)

// Refuses a fourth decimal place, since rounding it would change a court's dimensions.
pub fn parse_thousandths(word: Str) -> Int? { Thousandths.read(word).map(value => value.units) }

pub fn meters(millimeters: Int) -> Text { Thousandths.units(millimeters).text() }
pub fn brief(thousandths: Int) -> Text { meters(thousandths).without_trailing_zeros() }

test parse_thousandths {
  "28"     => 28_000
  "-0.05"  => -50
  "1.575"  => 1575
  "1.5755" => none
  "1,5"    => none
  ""       => none
}

expect meters(50) == "0.050" and brief(90_000) == "90" and brief(12_020) == "12.02"
