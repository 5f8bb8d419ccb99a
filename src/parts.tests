import ./samples { Grid, Sketch, court }

fn part_of(mark: Mark) -> Part {
  hall = samples.overlaid([court("red", 1, [mark])]).hall
  parts_of(hall, [mark], samples.color("red"), 0)[0]
}

test "shifting a part is the same as shifting its mark" (sketch: Sketch, x: Grid, y: Grid) {
  shift = Point { x, y: -y }
  moved = sketch.mark(70).placed(shapes.Placement { turn: :unturned, shift })
  expect part_of(sketch.mark(70)).shifted(shift) == part_of(moved)
  expect part_of(moved).bounds == moved.bounds()
}
