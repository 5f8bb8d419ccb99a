// The rows and columns that the copies of a turned court stand in. Each copy is given by its shift.
import ./shapes { Bounds, Point }

// The least distance from one column to another, and from one row to another.
pub type Pitch = Point where it.x > 0 and it.y > 0

// `allowed` has the shifts with which a copy fits the hall.
pub data Grid { allowed: Bounds, pitch: Pitch } where allowed.has(allowed.low)

fn Grid.most_columns(self) -> Int { (@allowed.high.x - @allowed.low.x) / @pitch.x + 1 }
fn Grid.most_rows(self) -> Int { (@allowed.high.y - @allowed.low.y) / @pitch.y + 1 }
pub fn Grid.capacity(self) -> Int { @most_columns() * @most_rows() }
