// Looks for a layout that shares a lot of paint and has few near-parallels. It proposes, and
// `Layout.of` checks the walls, the copies and the fixed courts. The same description always gives
// the same layout.
import parallel
import random { Rng }
import ./halls { Hall }
import ./landings
import ./layouts { Layout, Misplacement }
import ./moves
import ./shapes { Placement }
import ./spots { Movable, Spot }

// Independent searches, which get stuck in different places. The number is fixed so that the result
// doesn't depend on the machine.
const search_count = 8

// Two courts that hold on to each other can creep toward a third by a line's width in each pass, so
// polishing has to stop before it runs out of small gains.
const polish_passes = 4

// Only `fitting` of a court's copies fit the hall.
pub data TooLarge { court: Size, fitting: Int }

pub data Misplaced { court: Size, reason: Misplacement }

// Adds the missing courts in a random order, each where it suits those that are there already.
fn completed(hall: Hall, movables: [Movable], take laid: List<Spot>, edit rng: Rng) -> List<Spot> {
  var missing = movables.filter(movable => not laid.any(spot => spot.holds(movable)))
  rng.shuffle(edit missing)
  for movable in missing { laid.push(moves.fresh_spot(hall, movable, laid, edit rng)) }
  spots.centered(laid)
}

data Trial { laid: List<Spot>, cost: Int }

fn judged(hall: Hall, take laid: List<Spot>) -> Trial {
  Trial { cost: spots.total_cost(hall, laid), laid }
}

// Nudges each court in turn, until that stops helping.
fn polished(hall: Hall, movables: [Movable], take trial: Trial, search_rng: Rng) -> Trial {
  var rng = copy search_rng
  for _ in 0..polish_passes {
    for _ in 0..trial.laid.size {
      spot = trial.laid.remove(0)
      trial.laid.push(moves.nudged(hall, movables, spot, trial.laid, edit rng))
    }

    before = trial.cost
    trial = judged(hall, spots.centered(trial.laid))
    if trial.cost >= before { break }
  }

  trial
}

// Each round lifts some of the courts and lays them again, and is kept unless it costs more. Every
// gain is polished on the side, so that more rounds can't end on a worse layout. A layout is always
// landed before it becomes the best.
fn one_search(hall: Hall, movables: [Movable], rounds: Size, seed: Int) -> List<Spot> {
  var rng = random.new(seed)
  var latest = judged(hall, completed(hall, movables, [], edit rng))
  var best =
    judged(hall, landings.landed(hall, movables, polished(hall, movables, latest, rng).laid))
  for _ in 0..rounds {
    kept = rng.sample(latest.laid, rng.below(latest.laid.size))
    trial = judged(hall, completed(hall, movables, kept, edit rng))
    if trial.cost > latest.cost { continue }
    finished = if trial.cost < latest.cost { polished(hall, movables, trial, rng) } else { trial }
    if finished.cost <= best.cost and not finished.laid.all(spot => best.laid.has(spot)) {
      rival = judged(hall, landings.landed(hall, movables, finished.laid))
      if rival.cost <= best.cost { best = rival }
    }

    latest = trial
  }

  best.laid
}

// One for each copy of each court.
fn best_placements(hall: Hall, rounds: Size) -> List<Placement> {
  var by_court = hall.courts.map(court => layouts.fixed_placements(court))
  if hall.courts.all(court => court.is_fixed()) { return by_court.flat_map(own => own) }

  movables = spots.movables_of(hall)
  found = parallel.filled_by(search_count, seed => one_search(hall, movables, rounds, seed))
  best = found.min_by(laid => spots.total_cost(hall, laid)) else panic("there was a search")
  for spot in best {
    if spot.occupant is :free_court(copies) { by_court[copies.court] = copies.placements() }
  }

  by_court.flat_map(own => own)
}

pub fn find_layout(hall: Hall, rounds: Size) -> Layout {
  claim if succeeds { result.hall == hall }
  claim fails == any court in hall.courts {
    layouts.most_that_fit(hall, court) < court.count
      or layouts.misplacement(hall, court) is not none
  }

  for index, court in hall.courts {
    fitting = layouts.most_that_fit(hall, court)
    if fitting < court.count { fail TooLarge { court: index, fitting } }
    if layouts.misplacement(hall, court) is some(reason) { fail Misplaced { court: index, reason } }
  }

  Layout.of(hall, best_placements(hall, rounds))
    else panic("the search keeps courts inside the walls, copies apart and fixed courts in place")
}
