// Lines up a picture's labels in a row beyond each wall. Places are in pixels east and north of the
// hall's southwest corner.
import vectors { vec2 }
import ./shapes { Vector }

// The least distance from the frame to a row.
pub const shortest_leader = 22.0

pub table Wall | outward: Vector | along: Vector {
  west         | vec2(-1.0, 0.0) | vec2(0.0, 1.0)
  south        | vec2(0.0, -1.0) | vec2(1.0, 0.0)
  east         | vec2(1.0, 0.0)  | vec2(0.0, 1.0)
  north        | vec2(0.0, 1.0)  | vec2(1.0, 0.0)
}

// A rectangle around the hall. Each row is outside one side and no longer than it, so two rows
// never meet, and a leader from inside crosses no label of any row.
pub data Frame { low: Vector, high: Vector }

pub fn Frame.including(self, points: [Vector]) -> Frame {
  var frame = self
  for point in points {
    frame = Frame { low: frame.low.min(point), high: frame.high.max(point) }
  }

  frame
}

pub fn Frame.with_room(self, wall: Wall, count: Int, pitch: F64) -> Frame {
  missing = max(F64(count - 1) * pitch - (@high - @low).dot(wall.along), 0.0)
  growth = wall.along.scale(missing / 2.0)
  Frame { low: @low - growth, high: @high + growth }
}

// Moves rising positions on until they're `pitch` apart, and back again from `limit`.
fn spread_out(positions: [F64], pitch: F64, limit: F64) -> List<F64> {
  var placed = List<F64>()
  for index, position in positions {
    free_from = if placed.last() is some(last) { last + pitch } else { position }
    placed.push(min(max(position, free_from), limit - F64(positions.size - 1 - index) * pitch))
  }

  placed
}

// Where leaders from some points end, in order along the wall. The further that they fan out, the
// further away the row is, so that they can be told apart. The frame has to have room for them.
pub fn Frame.row(self, wall: Wall, points: [Vector], pitch: F64) -> List<Vector> {
  wanted = points.map(point => point.dot(wall.along)).sorted_by(position => position)
  placed = spread_out(wanted, pitch, @high.dot(wall.along))
  var gap = shortest_leader
  for index, position in placed { gap = max(gap, (position - wanted[index]).abs() / 2.0) }
  side = max(@low.dot(wall.outward), @high.dot(wall.outward))
  placed.map(position => wall.along.scale(position) + wall.outward.scale(side + gap))
}

test "labels that are close together are moved apart, but not past the end" {
  expect spread_out([50.0, 52.0, 450.0], 15.0, 500.0) == [50.0, 65.0, 450.0]
  expect spread_out([50.0, 490.0, 492.0, 494.0], 15.0, 500.0) == [50.0, 470.0, 485.0, 500.0]
}
