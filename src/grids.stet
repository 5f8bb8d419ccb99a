// The rows and columns that the copies of a turned court stand in. Each copy is given by its shift.
import random { Rng }
import ./shapes { Bounds, Point }

// The least distance from one column to another, and from one row to another.
pub type Pitch = Point where it.x > 0 and it.y > 0

// `allowed` has the shifts with which a copy fits the hall.
pub data Grid { allowed: Bounds, pitch: Pitch } where allowed.has(allowed.low)

fn Grid.most_columns(self) -> Int { (@allowed.high.x - @allowed.low.x) / @pitch.x + 1 }
fn Grid.most_rows(self) -> Int { (@allowed.high.y - @allowed.low.y) / @pitch.y + 1 }

pub fn Grid.capacity(self) -> Int {
  claim result == @cell_count()

  @most_columns() * @most_rows()
}

fn are_in_line_or_apart(a: Int, b: Int, pitch: Int) -> Bool { a == b or (a - b).abs() >= pitch }

pub fn can_both_stand(a: Point, b: Point, pitch: Pitch) -> Bool {
  a != b and are_in_line_or_apart(a.x, b.x, pitch.x) and are_in_line_or_apart(a.y, b.y, pitch.y)
}

// The allowed shifts are cut into cells of one pitch each way, and no two copies are in one cell.
spec fn Grid.column_of(self, shift: Point) -> Int { (shift.x - @allowed.low.x) / @pitch.x }
spec fn Grid.row_of(self, shift: Point) -> Int { (shift.y - @allowed.low.y) / @pitch.y }

spec fn Grid.cell_of(self, shift: Point) -> Int {
  @row_of(shift) * (@column_of(@allowed.high) + 1) + @column_of(shift)
}

pub spec fn Grid.cell_count(self) -> Int { @cell_of(@allowed.high) + 1 }

pub proof fn each_copy_needs_a_cell(grid: Grid, shifts: [Point]) {
  require every shift in shifts { grid.allowed.has(shift) }
  require every j in 0..shifts.size {
    every i in 0..j {
      (shifts[i].x - shifts[j].x).abs() >= grid.pitch.x
        or (shifts[i].y - shifts[j].y).abs() >= grid.pitch.y
    }
  }

  claim shifts.size <= grid.cell_count()

  pigeonhole_in_range(shifts, shift => grid.cell_of(shift), 0, grid.cell_count())
}

// Copies are numbered from the southernmost row, and west to east within a row.
pub fn numbering_order(shift: Point) -> (Int, Int) { (shift.y, shift.x) }

// Some positions from `low` to `high` that are at least `pitch` apart.
fn random_positions(count: Size, low: Int, high: Int, pitch: Int, edit rng: Rng) -> List<Int> {
  starts = List.filled_by(count, _ => rng.between(low, high - (count - 1) * pitch)).sorted()
  List.filled_by(count, index => starts[index] + index * pitch)
}

// Any way for the copies to stand. Most have no more rows than their columns need.
pub fn Grid.random_shifts(self, count: Size, edit rng: Rng) -> List<Point> {
  require 0 < count <= @capacity()

  columns = rng.between(count.ceil_div(@most_rows()), min(count, @most_columns()))
  var rows = count.ceil_div(columns)
  if rng.chance(0.5) { rows = rng.between(rows, min(count, @most_rows())) }
  xs = random_positions(columns, @allowed.low.x, @allowed.high.x, @pitch.x, edit rng)
  ys = random_positions(rows, @allowed.low.y, @allowed.high.y, @pitch.y, edit rng)
  rng.sample(ys.flat_map(y => xs.map(x => Point { x, y })), count)
}
