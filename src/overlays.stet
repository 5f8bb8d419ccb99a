// Some courts on one floor, kept so that it's quick to say what another would add to their score.
// The score, which the search tries to lower, is what the floor costs by the trade, less the paint
// that the courts would need if they lay apart.
import ./halls { Hall }
import ./parallels
import ./parts { Part, close_to, unshared }
import ./trade

pub type Overlay {
  marks: List<Part> = [],               // All that the courts need.
  pub readonly parts: List<Part> = [],  // What's left of that after sharing.
}

pub fn Overlay.new() -> Overlay { Overlay {} }

// What another court does to an overlay. Only the lower parts that are in line with it change.
data Change {
  own: List<Part>,  // What the court doesn't leave to higher ones.
  kept: List<Part>,
  covered: List<Part>,
  trimmed: List<Part>,  // What's left of the covered parts.
}

fn Overlay.is_clear_of(self, hall: Hall, court: [Part]) -> Bool {
  close_to(hall, @parts, court).is_empty()
}

fn Overlay.change_for(self, hall: Hall, court: [Part]) -> Change {
  close = close_to(hall, @parts, court)
  own = unshared(hall, court, close)
  covering = close_to(hall, own, close.filter(part => part.rank > court[0].rank))
  var kept = List<Part>(), covered = List<Part>()
  for part in @parts {
    if covering.any(other => other.may_cover(hall, part)) {
      covered.push(part)
    } else {
      kept.push(part)
    }
  }

  Change { trimmed: unshared(hall, covered, own), own, kept, covered }
}

pub fn Overlay.add(edit self, hall: Hall, court: [Part]) {
  if @is_clear_of(hall, court) {
    @parts.extend(court)
  } else {
    change = @change_for(hall, court)
    @parts = change.kept + change.trimmed + change.own
  }

  @marks.extend(court.filter(part => part.is_paint()))
}

// The marks whose breaks could change if some parts came or went.
fn Overlay.marks_under(self, hall: Hall, parts: [Part]) -> List<Part> {
  close_to(hall, @marks, parts)
    .filter(mark => parts.any(part => part.threatens(hall, mark) or part.may_cover(hall, mark)))
}

// How much the score would rise with another court. The total is the same in any order.
pub fn Overlay.score_for(self, hall: Hall, court: [Part]) -> Int {
  if @is_clear_of(hall, court) { return 0 }
  Change { own, kept, covered, trimmed } = @change_for(hall, court)
  others = kept + trimmed
  close = close_to(hall, others, court)
  var score = trade.paint_cost(own)
    - trade.paint_cost(court)
    + trade.near_parallel_costs_between(hall, own, close)
  score += trade.cost_to_keep(hall, trimmed, kept) - trade.cost_to_keep(hall, covered, kept)

  for mark in court {
    if mark.is_paint() { score += trade.loss_cost(hall, mark, close) }
  }

  parts = others + own
  for mark in @marks_under(hall, own + covered) {
    score += trade.loss_cost(hall, mark, parts) - trade.loss_cost(hall, mark, @parts)
  }

  score
}

// The least that a court can score, but for rounding, while it lies wholly on the overlay's lines
// and within `swept`. It saves its length, and at best mends the faults of what it takes over.
pub fn Overlay.least_score_for(self, hall: Hall, court: [Part], swept: [Part]) -> Int {
  Change { own, covered, .. } = @change_for(hall, swept)
  var faults = @marks_under(hall, own + covered).sum(mark => trade.loss_cost(hall, mark, @parts))
  for part in covered {
    for other in close_to(hall, @parts, [part]) {
      // Parallels that don't overlap cost the same whoever paints them, unless one court has both.
      is_lasting = parallels.gap(part.stretch, other.stretch) is some(gap)
        and gap >= F64(hall.line_width)
        and not covered.has(other)
      if not is_lasting { faults += trade.near_parallel_cost(hall, part, other) }
    }
  }

  -trade.paint_cost(court) - faults
}
