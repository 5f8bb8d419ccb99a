import ./description
import ./samples { CourtSketch }
import ./layouts

// Holds the first court still, and returns how the second is turned and shifted from it.
fn fitted(size: Str, first: Str, second: Str, seed: u8) -> (shapes.Turn, Int, Int) {
  rest = "color red\npriority 1\nmargin 1"
  hall = description.parse("hall {size}\ncourt A\n{rest}\n{first}\ncourt B\n{rest}\n{second}")
  others = [spots.poses_of(hall, 0)[0].at([origin])]
  var rng = random.new(seed)
  spot = fresh_spot(hall, :free_court(spots.poses_of(hall, 1)), others, edit rng)
  placement = spot.copies().placements()[0]
  (placement.turn, placement.shift.x, placement.shift.y)
}

test "a court turns and shifts onto a matching one" (seed: u8) {
  expect fitted("14 14", "rectangle 0 0 10 6", "rectangle 0 0 6 10", seed) == (:left, 10_000, 0)
}

test "a circle jumps onto one of its own size" (seed: u8) {
  expect fitted("30 30", "circle 3 4 2\ncircle 9 9 1", "circle 0 0 2", seed)
    == (:unturned, 3000, 4000)
}

test "a slanted line jumps onto another" (seed: u8) {
  expect fitted("30 30", "line 1 1 4 5\nline 9 9 9 8", "line 0 0 3 4", seed)
    == (:unturned, 1000, 1000)
}

test "a court that can share nothing goes in the middle" (seed: u8) {
  expect fitted("30 30", "rectangle 0 0 10 10", "circle 0 0 1", seed) == (:unturned, 5000, 5000)
}

test "a nudge never makes things worse or leaves the hall" (
  a: CourtSketch,
  b: CourtSketch,
  seed: u8,
) {
  hall = Hall { size: Point { x: 9000, y: 8000 }, courts: [a.court(300), b.court(250)] }
  others = [spots.poses_of(hall, 0)[0].at([origin])]
  pose = spots.poses_of(hall, 1)[0]
  before = pose.at([pose.at([origin]).reach(others).middle()])
  var rng = random.new(seed)
  after = nudged(hall, [:free_court([pose])], before, others, edit rng)
  expect spots.total_cost(hall, others + [after]) <= spots.total_cost(hall, others + [before])
  expect after.reach(others).has(origin)
}

test "nor does a nudge of several copies, which stay in rows and columns" (
  a: CourtSketch,
  b: CourtSketch,
  count: halls.Count,
  seed: u8,
) {
  several = halls.Court { ..b.court(100), count, between: each(0, 200) }
  hall = Hall { size: Point { x: 9000, y: 8000 }, courts: [a.court(300), several] }
  others = [spots.poses_of(hall, 0)[0].at([origin])]
  pose = spots.poses_of(hall, 1)[0]
  var rng = random.new(seed)
  dropped = pose.at(pose.grid.random_shifts(count, edit rng))
  before = dropped.shifted(dropped.reach(others).high)
  after = nudged(hall, [:free_court([pose])], before, others, edit rng)
  expect spots.total_cost(hall, others + [after]) <= spots.total_cost(hall, others + [before])
  placements = spots.centered(others + [after]).flat_map(spot => spot.copies().placements())
  expect layouts.Layout.of(hall, placements) is not none
}
