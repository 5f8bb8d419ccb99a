import ./samples { CourtSketches, arc, court, line, overlaid }

fn lengths(found: [Finding]) -> List<(Int, Int, Int)> {
  found.map(finding => (Int(finding.court), Int(finding.other), finding.stretch.length()))
}

test "a stretch that three courts share belongs to the highest" {
  floor = Floor.of(overlaid([
    court("red", 1, [line(0, 0, 3000, 0)]),
    court("green", 2, [line(0, 0, 2000, 0)]),
    court("blue", 3, [line(0, 0, 500, 0)]),
  ]))
  expect lengths(shared_stretches(floor)) == [(1, 2, 500), (0, 2, 500), (0, 1, 1500)]
}

test "only near-parallels between two courts are reported" {
  floor = Floor.of(overlaid([
    court("red", 2, [line(0, 0, 3000, 0), line(0, -200, 3000, -200)]),
    court("blue", 1, [line(1000, 200, 5000, 200)]),
  ]))
  expect lengths(near_parallels(floor, 300)) == [(1, 0, 2000)]
}

test "a dashed arc that follows a solid one is a near-parallel, whichever is higher" {
  dashes = List.filled_by(18, index => arc(0, 0, 5000, 5 * index, 2))
  floor = Floor.of(overlaid([
    court("red", each(1, 3), dashes),
    court("blue", 2, [arc(0, 0, 4900, 0, 87)]),
  ]))
  expect near_parallels(floor, 300) is [found] and found.stretch.span.end == 87_000
}

test "a line that's left out under another is a loss, but a crossing isn't" {
  floor = Floor.of(overlaid([
    court("red", 2, [line(0, 0, 3000, 0)]),
    court("blue", 1, [line(1000, 30, 5000, 30), line(200, -900, 200, 900), line(500, 9, 600, 9)]),
  ]))
  expect losses(floor).map(loss => loss.stretch.length()) == [2040, 100]
}

test "every court that loses a shared line is named" {
  floor = Floor.of(overlaid([
    court("blue", 3, [line(0, 0, 5000, 0)]),
    court("red", 2, [line(0, 40, 5000, 40)]),
    court("green", 1, [line(0, 40, 3000, 40)]),
  ]))
  expect losses(floor).map(loss => (Int(loss.court), loss.stretch.length()))
    == [(1, 5000), (2, 3000)]
}

test "every line is painted, shared or broken, and only one of those" (sketches: CourtSketches) {
  floor = Floor.of(overlaid(sketches.map(sketch => sketch.court(70))))
  shared = shared_stretches(floor)
  for marking in floor.markings {
    given = shared.filter(
      finding => finding.court == marking.wanted.court and finding.stretch.track == marking.track()
    )
    var left = marking.wanted.line.positions
    for stretch in marking.runs() + marking.breaks() + given.map(finding => finding.stretch) {
      expect stretch.positions().without(left).is_empty()
      left = left.without(stretch.positions())
    }

    expect left.is_empty()
  }
}

type Width = Int where 1 <= it <= 200

test "a court is warned of just the long gaps and missing marks that its players would see" (
  sketches: [samples.CourtSketch; 3],
  line_width: Width,
) {
  // The last court shares all of its lines with the others.
  courts = sketches.map(sketch => sketch.court(70))
  user = court("white", 0, courts.flat_map(other => other.marks))
  floor = Floor.of(overlaid(courts + [user], line_width))
  runs = floor.colors().flat_map(color => floor.runs(color))

  var expected = Set<Loss>()
  for marking in floor.markings {
    wanted = marking.wanted.line
    var bare = wanted.positions
    for run in runs.filter(run => run.track == wanted.track) {
      bare = bare.without(run.positions())
    }

    for stretch in wanted.track.stretches(bare) {
      if stretch.length() > 10 * line_width or wanted.stretches().has(stretch) {
        expected.add(Loss { court: marking.wanted.court, stretch })
      }
    }
  }

  expect Set.of(losses(floor)) == expected
}
