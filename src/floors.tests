import ./halls { Court }
import ./samples { CourtSketches, Sketches, arc, color, court, distance_to_mark, line, overlaid }
import ./shapes { Vector }

// The lengths of a color's runs of paint.
fn run_lengths(courts: [Court], name: Str) -> List<Int> {
  Floor.of(overlaid(courts)).runs(color(name)).map(run => run.length())
}

test "the higher priority runs through a crossing, wherever it's listed" {
  low = court("red", 1, [line(0, 0, 1000, 0)])
  high = court("blue", 2, [line(400, -500, 400, 500)])
  courts = each([low, high], [high, low])
  expect run_lengths(courts, "blue") == [1000] and run_lengths(courts, "red") == [350, 550]
}

test "between equal priorities, the first court wins" {
  courts = [court("red", 1, [line(0, 0, 1000, 0)]), court("blue", 1, [line(400, -500, 400, 500)])]
  expect run_lengths(courts, "red") == [1000] and run_lengths(courts, "blue") == [450, 450]
}

test "the line width sets the gap at a crossing" {
  courts = [court("red", 1, [line(0, 0, 1000, 0)]), court("blue", 2, [line(400, -500, 400, 500)])]
  floor = Floor.of(overlaid(courts, line_width: 81))
  expect floor.runs(color("red")).map(run => run.length()) == [319, 519]
}

test "lines of one color don't break each other" {
  courts = [court("red", 1, [line(0, 0, 1000, 0)]), court("red", 2, [line(400, -500, 400, 500)])]
  expect run_lengths(courts, "red") == [1000, 1000]
}

test "a shared stretch is painted once, and the lower line carries on from its ends" {
  courts = [
    court("red", 1, [line(0, 0, 3000, 4000)]),
    court("blue", 2, [line(900, 1200, 300, 400)]),
  ]
  expect run_lengths(courts, "blue") == [1000] and run_lengths(courts, "red") == [500, 3500]
}

test "arcs are shared too" {
  courts = [court("red", 1, [arc(0, 0, 1000, 0, 360)]), court("blue", 2, [arc(0, 0, 1000, 90, 90)])]
  expect run_lengths(courts, "blue") == [1571] and run_lengths(courts, "red") == [4712]
}

test "a shared stretch has the priority of its highest court" {
  courts = [
    court("red", 1, [line(0, 0, 1000, 0)]),
    court("green", 2, [line(400, -500, 400, 500)]),
    court("blue", 3, [line(0, 0, 1000, 0)]),
  ]
  expect run_lengths(courts, "blue") == [1000] and run_lengths(courts, "green") == [450, 450]
  expect Floor.of(overlaid(courts)).colors() == [color("blue"), color("green")]
}

test "a line doesn't give way to one that's left out itself" {
  courts = [
    court("blue", 3, [line(0, 0, 5000, 0)]),
    court("red", 2, [line(0, 40, 5000, 40)]),
    court("green", 1, [line(0, 80, 5000, 80)]),
  ]
  expect run_lengths(courts, "red") == [] and run_lengths(courts, "green") == [5000]
}

test "slants and arcs lose their slivers, even one that passes due east" {
  high = court("blue", 2, [line(0, -60, 2000, -60), line(0, 60, 2000, 60)])
  expect run_lengths([court("red", 1, [line(700, -400, 1300, 400)]), high], "red") == [362, 362]
  expect run_lengths([court("red", 1, [arc(0, 0, 1000, 0, 360)]), high], "red") == [6063]
}

// Whether the sliver from (-20, 0) to (20, 0) is painted, given a lower court with one mark.
fn sliver_stays(lower_color: Str, mark: shapes.Mark) -> Bool {
  courts = [
    court("red", 3, [line(-70, -500, -70, 500), line(70, -500, 70, 500)]),
    court("blue", 2, [line(-1000, 0, 1000, 0)]),
    court(lower_color, 1, [mark]),
  ]
  run_lengths(courts, "blue").has(40)
}

test sliver_stays {
  "green", line(0, 0, 0, 900)         => true
  "green", line(0, 1, 0, 900)         => false
  "green", line(20, -900, 20, 900)    => true
  "green", line(20, -900, 21, 900)    => false
  "green", line(-320, -400, 280, 400) => true
  "green", arc(0, 700, 700, 0, 360)   => true
  "green", arc(0, 701, 700, 0, 360)   => false
  "green", line(-900, 0, 900, 0)      => false
  "blue", line(0, -900, 0, 900)       => false
}

test "a short run beside a shared stretch is only a sliver if that stretch is broken there" {
  courts = [court("blue", 2, [line(0, 0, 1000, 0)]), court("green", 1, [line(0, 0, 1020, 0)])]
  expect run_lengths(courts, "green") == [20]
  expect run_lengths(courts + [court("red", 3, [line(940, -500, 940, 500)])], "green") == []
}

test "circles that only touch share nothing" {
  courts = [
    court("red", 1, [arc(350, 420, 490, 0, 360)]),
    court("red", 2, [arc(140, 140, 140, 0, 360)]),
  ]
  expect run_lengths(courts, "red") == [880, 3079]
}

test "a line that's described twice is painted once" {
  expect run_lengths([court("red", 1, [line(0, 0, 900, 0), line(1000, 0, 0, 0)])], "red") == [1000]
}

fn is_on(marks: [shapes.Mark], point: Vector) -> Bool {
  marks.any(mark => distance_to_mark(mark, point) < 0.000_001)
}

fn is_on_run(run: Stretch, point: Vector) -> Bool {
  if run.track is :circle(circle) {
    start = run.span.start % shapes.full_turn
    sweep = run.span.end - run.span.start
    return is_on(
      [:arc(shapes.Arc { center: circle.center, radius: circle.radius, start, sweep })],
      point,
    )
  }

  along = run.end() - run.start()
  fraction = ((point - run.start()).dot(along) / along.length_squared()).clamp(0.0, 1.0)
  (run.start().mix(run.end(), fraction) - point).length() < 0.000_001
}

// Whether something follows a mark for half a millimeter from a point, rather than just touching
// it.
fn follows(mark: shapes.Mark, fraction: F64, has: fn(Vector) -> Bool) -> Bool {
  step = 0.5 / F64(Stretch.of(mark).length())
  has(samples.point_along(mark, fraction))
    and [-step, step].any(offset => has(samples.point_along(mark, fraction + offset)))
}

test "a floor agrees with looking at points along each court" (sketches: CourtSketches) {
  layout = overlaid(sketches.map(sketch => sketch.court(70)))
  floor = Floor.of(layout)
  for index, placed in layout.courts {
    var higher = List<layouts.PlacedCourt>()
    for at, other in layout.courts {
      if (other.court.priority, -at) > (placed.court.priority, -index) { higher.push(other) }
    }

    runs = floor.markings
      .filter(marking => marking.wanted.court == index)
      .flat_map(marking => marking.runs())
    slivers = floor.markings.filter(marking => marking.wanted.court == index).flat_map(own => {
      own.track().stretches(own.clear).filter(run => looks_like_sliver(floor, own.wanted, run))
    })

    for run in runs { expect is_on(placed.marks, run.middle()) }
    for mark in placed.marks {
      for step in 0..40 {
        fraction = (F64(step) + 0.3183) / 40.0
        point = samples.point_along(mark, fraction)
        is_covered = runs.any(run => follows(mark, fraction, at => is_on_run(run, at)))
        if higher.any(other => follows(mark, fraction, at => is_on(other.marks, at))) {
          expect not is_covered
        } else if not is_covered and not slivers.any(run => is_on_run(run, point)) {
          expect higher.any(
            other => other.court.color != placed.court.color
              and other.marks.any(near => distance_to_mark(near, point) < 51.0)
          )
        }
      }
    }
  }
}

test "no color is painted over another" (sketches: CourtSketches) {
  floor = Floor.of(overlaid(sketches.map(sketch => sketch.court(70))))
  for first in floor.colors() {
    for second in floor.colors().filter(other => other != first) {
      for run in floor.runs(first) {
        for other in floor.runs(second).filter(other => other.track != run.track) {
          expect proximity.positions_near(run, other, 49).is_empty()
        }
      }
    }
  }
}

test "courts of one color are added up, and what they share is counted once" {
  floor = Floor.of(overlaid([
    court("red", 1, [line(0, 0, 1000, 0)]),
    court("blue", 2, [line(400, -500, 400, 500)]),
    court("red", 3, [line(800, 0, 3000, 0)]),
  ]))
  expect floor.length_to_paint(color("red")) == 2900 and floor.total_length() == 3900
}

type Width = Int where 1 <= it <= 400

// Whole positions from all along some spans, and at both ends of each.
fn probes(positions: Spans) -> List<Int> {
  positions.list.flat_map(
    span => List.filled_by(13, step => span.start + (span.end - 1 - span.start) * step / 12)
  )
}

test "what's too close is what's within a line's width of the higher line's paint" (
  own: Sketches,
  theirs: Sketches,
  line_width: Width,
) {
  marks = theirs.map(sketch => sketch.mark(70))
  for line in tracks.lines_of(own.map(sketch => sketch.mark(70))) {
    for other in tracks.lines_of(marks) {
      wanted = CourtLine { court: 0, priority: 1, color: color("red"), line: other }
      higher = Marking {
        wanted,
        owned: other.positions,
        clear: other.positions,
        paint: other.positions,
      }

      on_track = marks.filter(mark => Stretch.of(mark).track == other.track)
      near = too_close(line, higher, line_width)
      expect near.without(line.positions).is_empty()

      half_step = line.track.step_length() / 2.0
      for at in probes(near) {
        point = line.track.point_at(F64(at) + 0.5)
        expect on_track.any(
          mark => distance_to_mark(mark, point) < F64(line_width) + half_step + 0.001
        )
      }

      for at in probes(line.positions.without(near)) {
        for end in [at, at + 1] {
          point = line.track.point_at(F64(end))
          expect on_track.all(mark => distance_to_mark(mark, point) > F64(line_width) - 0.001)
        }
      }
    }
  }
}

// Whether the middle of a mark meets a track between two positions, found by halving.
fn meets_between(mark: shapes.Mark, track: Track, start: F64, end: F64) -> Bool {
  middle = (start + end) / 2.0
  distance = distance_to_mark(mark, track.point_at(middle))
  if distance < 0.000_01 { return true }
  distance < (end - middle) * track.step_length() + 0.000_001
    and (meets_between(mark, track, start, middle) or meets_between(mark, track, middle, end))
}

fn has_lower_crossing(layout: Layout, own: CourtLine, run: Stretch) -> Bool {
  for index, placed in layout.courts {
    if (placed.court.priority, own.court) >= (own.priority, index) { continue }
    for mark in placed.marks {
      if placed.court.color == own.color or Stretch.of(mark).track == run.track { continue }
      if meets_between(mark, run.track, F64(run.span.start), F64(run.span.end)) { return true }
    }
  }

  false
}

// Whether a crew would find a run too short to tape, with its court's line left bare beside it.
fn looks_like_sliver(floor: Floor, own: CourtLine, run: Stretch) -> Bool {
  runs = floor.markings.flat_map(marking => marking.runs())
  run.length() < floor.line_width and [run.span.start - 1, run.span.end].any(at => {
    var bare = Stretch { ..run, span: spans.Span { start: at, end: at + 1 } }.positions()
    for other in runs + [run] {
      if other.track == run.track { bare = bare.without(other.positions()) }
    }

    not bare.intersection(own.line.positions).is_empty()
  })
}

test "no run is a sliver, unless it has to show over a lower line" (
  sketches: [samples.CourtSketch; 4],
  line_width: Width,
) {
  layout = overlaid(sketches.map(sketch => sketch.court(70)), line_width)
  floor = Floor.of(layout)
  for marking in floor.markings {
    for run in marking.runs() {
      expect not looks_like_sliver(floor, marking.wanted, run)
        or has_lower_crossing(layout, marking.wanted, run)
    }
  }
}

test "all of a break is near another color's paint, or is a sliver that no lower line crosses" (
  sketches: [samples.CourtSketch; 4],
  line_width: Width,
) {
  layout = overlaid(sketches.map(sketch => sketch.court(70)), line_width)
  floor = Floor.of(layout)
  for index, marking in floor.markings {
    rivals = floor.markings[..index].filter(
      other => other.wanted.color != marking.wanted.color and other.track() != marking.track()
    )
    for gap in marking.breaks() {
      var clear = gap.positions()
      for run in rivals.flat_map(rival => rival.runs()) {
        clear = clear.without(proximity.positions_near(gap, run, line_width))
      }

      expect gap.track.stretches(clear).all(run => {
        looks_like_sliver(floor, marking.wanted, run)
          and not has_lower_crossing(layout, marking.wanted, run)
      })
    }
  }
}

test "a line is broken by every stretch of a higher one, along every stretch of its own" {
  courts = [
    court("red", 1, [arc(0, 0, 1000, 30, 120), arc(0, 0, 1000, 210, 120)]),
    court("blue", 2, [line(0, 500, 0, 1500), line(0, -1500, 0, -500)]),
  ]
  expect run_lengths(courts, "red") == [997, 997, 997, 997]
}
