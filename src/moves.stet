// Finds a good spot for one free court, or for all the fixed ones, while the others stay as they
// are. It slides as a whole, and then a free court's copies are rearranged.
import random { Rng }
import ./fellows
import ./halls { Hall }
import ./shapes { Point, origin }
import ./slides { Choice, Setting }
import ./spots { Movable, Pose, Spot }

// Returns a spot that costs no more than this one, with the same turn.
pub fn nudged(hall: Hall, movables: [Movable], spot: Spot, others: [Spot], edit rng: Rng) -> Spot {
  setting = Setting.of(hall, others)
  var choice = setting.judge(spot)
  setting.improve(edit choice, :east, edit rng)
  if spot.occupant is :free_court(copies) {
    pose = copies.poses_in(movables).first_where(pose => pose.turn == copies.turn)
      else panic("copies come from a pose")
    fellows.rearrange(setting, edit choice, pose, edit rng)
  }

  choice.spot
}

// Drops a spot at random within its reach, and improves it from there.
fn random_drop(setting: Setting, spot: Spot, edit rng: Rng) -> Choice {
  reach = spot.reach(setting.others)
  shift = Point {
    x: rng.between(reach.low.x, reach.high.x),
    y: rng.between(reach.low.y, reach.high.y),
  }

  var choice = setting.judge(spot.shifted(shift))
  setting.improve(edit choice, if rng.chance(0.5) { :east } else { :north }, edit rng)
  choice
}

// Drops a free court in each of its poses, and returns the cheapest.
fn best_drop(setting: Setting, poses: [Pose], edit rng: Rng) -> Choice {
  var choices = List<Choice>()
  for pose in poses {
    count = pose.count
    start = pose.at(if count == 1 { [origin] } else { pose.grid.random_shifts(count, edit rng) })
    var choice = random_drop(setting, start, edit rng)
    fellows.rearrange(setting, edit choice, pose, edit rng)
    choices.push(choice)
  }

  choices.min_by(choice => choice.cost) else panic("a court that fits has a pose")
}

pub fn fresh_spot(hall: Hall, movable: Movable, others: [Spot], edit rng: Rng) -> Spot {
  setting = Setting.of(hall, others)
  match movable {
    :free_court(poses) => best_drop(setting, poses, edit rng).spot
    :fixed_courts(spot) => random_drop(setting, spot, edit rng).spot
  }
}
