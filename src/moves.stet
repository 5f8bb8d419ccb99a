// Finds a good spot for one court while the others stay as they are. It slides as a whole, and then
// its copies are rearranged.
import random { Rng }
import ./fellows
import ./halls { Hall }
import ./shapes { Point, origin }
import ./slides { Choice, Setting }
import ./spots { Pose, Spot }

// Returns a spot that costs no more than this one, with the same turn.
pub fn nudged(hall: Hall, poses: [Pose], spot: Spot, others: [Spot], edit rng: Rng) -> Spot {
  setting = Setting.of(hall, others)
  var choice = setting.judge(spot)
  setting.improve(edit choice, :east, edit rng)
  pose = poses.first_where(pose => pose.turn == spot.turn) else panic("a spot comes from a pose")
  fellows.rearrange(setting, edit choice, pose, edit rng)
  choice.spot
}

// Drops a court at random in each of its poses, improves each, and returns the cheapest.
pub fn fresh_spot(hall: Hall, poses: [Pose], others: [Spot], edit rng: Rng) -> Spot {
  setting = Setting.of(hall, others)
  var choices = List<Choice>()
  for pose in poses {
    count = pose.count
    start = pose.at(if count == 1 { [origin] } else { pose.grid.random_shifts(count, edit rng) })
    reach = start.reach(others)
    shift = Point {
      x: rng.between(reach.low.x, reach.high.x),
      y: rng.between(reach.low.y, reach.high.y),
    }

    var choice = setting.judge(start.shifted(shift))
    setting.improve(edit choice, if rng.chance(0.5) { :east } else { :north }, edit rng)
    fellows.rearrange(setting, edit choice, pose, edit rng)
    choices.push(choice)
  }

  (choices.min_by(choice => choice.cost) else panic("a court that fits has a pose")).spot
}
