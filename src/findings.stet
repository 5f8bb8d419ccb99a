// What the contractor should know about a painted floor. Courts are given by their place in the
// layout.
import ./floors { Floor }
import ./parallels
import ./tracks { Line, Stretch }

// A stretch of one court's line, and the higher court that it has to do with.
pub data Finding { court: Size, other: Size, stretch: Stretch }

// The stretches that a court leaves to a higher court to paint.
pub fn shared_stretches(floor: Floor) -> List<Finding> {
  var found = List<Finding>()
  for index, lower in floor.markings {
    for higher in floor.markings[..index] {
      if higher.track() != lower.track() { continue }
      for stretch in lower.track()
          .stretches(lower.wanted.line.positions.intersection(higher.owned)) {
        found.push(Finding { court: lower.wanted.court, other: higher.wanted.court, stretch })
      }
    }
  }

  found
}

// A court's own lines are as its sport wants them, so only those of two courts are compared.
pub fn near_parallels(floor: Floor, spacing: Int) -> List<Finding> {
  pieces = floor.markings.map(marking => {
    shared = marking.wanted.line.positions.without(marking.owned)
    parallels.pieces_of(marking.wanted.line, spacing).flat_map(piece => piece.without(shared))
  })

  var found = List<Finding>()
  for index, lower in floor.markings {
    for earlier, higher in floor.markings[..index] {
      if higher.wanted.court == lower.wanted.court { continue }
      for own in pieces[index] {
        for other in pieces[earlier] {
          if not parallels.are_compared(own, other) { continue }
          for stretch in parallels.alongside(own.stretch, other.stretch, spacing) {
            found.push(Finding { court: lower.wanted.court, other: higher.wanted.court, stretch })
          }
        }
      }
    }
  }

  found
}

// A square crossing breaks a line for two widths, and players can still follow it across this many.
pub const longest_harmless_break = 10

pub fn is_long_break(stretch: Stretch, line_width: Int) -> Bool {
  stretch.length() > longest_harmless_break * line_width
}

pub data Loss { court: Size, stretch: Stretch }

// The parts of a line that have no paint of any color, including those that it shares.
fn bare_stretches(floor: Floor, line: Line) -> List<Stretch> {
  var bare = line.positions
  for marking in floor.markings {
    if marking.track() == line.track { bare = bare.without(marking.paint) }
  }

  line.track.stretches(bare)
}

// The breaks that are long, or that swallow a whole mark.
pub fn losses(floor: Floor) -> List<Loss> {
  var found = List<Loss>()
  for marking in floor.markings {
    for stretch in bare_stretches(floor, marking.wanted.line) {
      is_long = is_long_break(stretch, floor.line_width)
      if is_long or marking.wanted.line.stretches().has(stretch) {
        found.push(Loss { court: marking.wanted.court, stretch })
      }
    }
  }

  found
}
