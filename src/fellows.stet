// Rearranges a court's copies, by columns and rows and then one at a time. Those that move are slid
// like a court of their own, but only to where they keep in rows and columns with the rest.
import random { Rng }
import ./grids
import ./parts { Part }
import ./shapes { Point }
import ./slides { Axis, Choice, Setting }
import ./spots { Pose, Spot }

// The copies of a court that stay where they are, while the rest of them move.
data Fellows {
  shifts: [Point],
  pose: read Pose,
  setting: Setting,  // This has the fellows too, as if they were another court.
  guides: [Part],    // What to line up with. A copy can't lie on a fellow, so those are left out.
}

fn Fellows.allow(self, moving: [Point], shift: Point) -> Bool {
  pitch = @pose.grid.pitch
  moving.all(own => @shifts.all(other => grids.can_both_stand(own.plus(shift), other, pitch)))
}

// How far one copy might best be from the next along an axis: as near as it may be, or where their
// parts just clear each other.
fn Fellows.distances(self, axis: Axis) -> List<Int> {
  pitch = axis.of(@pose.grid.pitch)
  own_sides = slides.sides(@pose.parts, axis)
  var found: List<Int> = [pitch]
  for gap in [@setting.hall.spacing, @setting.hall.line_width] {
    for front in own_sides {
      for back in own_sides {
        if front + gap - back <= pitch { break }
        found.push(front + gap - back)
      }
    }
  }

  found
}

// The usual stops, and the steps that put a copy in a fellow's row or column, or just beside it.
fn Fellows.stops(self, spot: Spot, axis: Axis) -> List<Int> {
  offsets = @distances(axis).flat_map(distance => [-distance, distance]) + [0]
  moving = spot.copies().shifts
  in_line = moving.flat_map(own => @shifts.map(other => axis.of(other.minus(own))))
  var steps = @setting.stops(spot, @guides, axis)
  for step in Set.of(in_line) {
    for offset in offsets { steps.push(step + offset) }
  }

  reach = spot.reach(@setting.others)
  (low, high) = (axis.of(reach.low), axis.of(reach.high))
  steps.retain(step => low <= step <= high and @allow(moving, axis.shift(step)))
  steps
}

// The usual jumps, and the shifts that put a copy where one of their rows meets one of their
// columns.
fn Fellows.jumps(self, spot: Spot) -> Set<Point> {
  moving = spot.copies().shifts
  var found = @setting.jumps(spot, @guides)
  for column in @shifts {
    for row in @shifts { found.add(Point { x: column.x, y: row.y }.minus(moving[0])) }
  }

  reach = spot.reach(@setting.others)
  found.retain(shift => reach.has(shift) and @allow(moving, shift))
  found
}

// Returns the shifts of the moving copies, once they've been improved.
fn Fellows.improved(self, moving: [Point], edit rng: Rng) -> List<Point> {
  var choice = @setting.judge(@pose.at(copy moving, after: @shifts.size))
  for axis in Axis.east.zigzag() {
    steps = @stops(choice.spot, axis)
    @setting.slide(edit choice, axis, steps)
  }

  jumps = @jumps(choice.spot)
  @setting.jump(edit choice, jumps, edit rng)
  choice.spot.copies().shifts
}

fn move_copies(setting: Setting, edit choice: Choice, pose: Pose, moving: [Point], edit rng: Rng) {
  if moving.size == choice.spot.copies().shifts.size { return }
  staying = pose.at(choice.spot.copies().shifts.filter(shift => not moving.has(shift)))
  var overlay = setting.overlay
  staying.add_to(setting.hall, edit overlay)
  others = setting.others + [staying]
  fellows = Fellows {
    shifts: staying.copies().shifts,
    pose,
    setting: Setting { hall: setting.hall, others, overlay },
    guides: setting.overlay.parts,
  }

  moved = fellows.improved(moving, edit rng)
  if moved == moving { return }

  // Their numbers go by where they all stand, so the court is judged again as a whole. A tie is
  // taken, since a middle column has to close up before the one beyond it can.
  whole = setting.judge(pose.at(fellows.shifts + moved))
  if whole.cost <= choice.cost { choice = whole }
}

// `choice` has to come from `pose`.
pub fn rearrange(setting: Setting, edit choice: Choice, pose: Pose, edit rng: Rng) {
  if pose.count == 1 { return }
  for axis in Axis.all {
    var lanes = choice.spot.copies().shifts.group_by(shift => axis.of(shift)).values()
    lanes.retain(lane => lane.size > 1)
    rng.shuffle(edit lanes)
    for lane in lanes { move_copies(setting, edit choice, pose, lane, edit rng) }
  }

  var singles = copy choice.spot.copies().shifts
  rng.shuffle(edit singles)
  for single in singles { move_copies(setting, edit choice, pose, [single], edit rng) }
}
