// Finds near-parallels: lines that run so close beside each other that a player could mix them up.
import ./proximity
import ./spans { Span }
import ./tracks { Stretch }

// Two straight lines that cross at 30 degrees stay within a distance of each other for four times
// that distance. Anything longer looks more like running alongside than like crossing.
const longest_crossing = 4

pub fn are_parallel(a: Stretch, b: Stretch) -> Bool {
  a.track is :straight(first) and b.track is :straight(second) and first.heading == second.heading
}

// The distance between two straight lines with the same heading. It's none for any other pair.
pub fn gap(a: Stretch, b: Stretch) -> F64? {
  (:straight(first), :straight(second)) = (a.track, b.track) else return none
  if first.heading != second.heading { return none }
  F64((first.offset - second.offset).abs()) * a.track.step_length()
}

// The part of a straight line that's level with another one of the same heading.
pub fn level_with(stretch: Stretch, other: Stretch) -> Stretch? {
  start = max(stretch.span.start, other.span.start)
  end = min(stretch.span.end, other.span.end)
  if start < end { Stretch { ..stretch, span: Span { start, end } } } else { none }
}

// The parts of `stretch` that run beside `other`, less than `distance` away but not on its track.
pub fn alongside(stretch: Stretch, other: Stretch, distance: Int) -> List<Stretch> {
  if stretch.track == other.track { return [] }
  if gap(stretch, other) is some(apart) {
    return if apart < F64(distance) and level_with(stretch, other) is some(part) {
      [part]
    } else {
      []
    }
  }

  near = stretch.track.stretches(proximity.positions_near(stretch, other, distance))
  near.filter(part => part.length() > longest_crossing * distance)
}
