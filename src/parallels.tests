import ./samples { arc, line }
import ./shapes { Mark }

fn length_beside(mark: Mark, other: Mark) -> Int {
  alongside(Stretch.of(mark), Stretch.of(other), 300).sum(part => part.length())
}

test "parallel lines count where they're level and too close" {
  expect length_beside(line(0, 0, 5000, 0), line(4900, 299, 9000, 299)) == 100
  expect length_beside(line(0, 0, 5000, 0), line(4900, 300, 9000, 300)) == 0
  expect length_beside(line(0, 0, 5000, 0), line(5000, 100, 9000, 100)) == 0
  expect length_beside(line(0, 0, 3000, 4000), line(-80, 60, 2920, 4060)) == 5000
}

test "a shared line isn't a near-parallel" {
  expect length_beside(line(0, 0, 5000, 0), line(0, 0, 5000, 0)) == 0
}

test "only a shallow crossing counts" {
  expect length_beside(line(-9000, 0, 9000, 0), line(-4000, -3000, 4000, 3000)) == 0
  expect length_beside(line(-9000, 0, 9000, 0), line(-2400, -700, 2400, 700)) == 2144
}

test "curves count where they follow or graze another line" {
  expect length_beside(arc(0, 0, 1000, 0, 360), arc(0, 0, 1200, 0, 360)) == 6283
  expect length_beside(arc(0, 0, 1000, 0, 360), line(0, -5000, 0, 5000)) == 0
  expect length_beside(arc(0, 0, 1000, 0, 360), line(1000, -5000, 1000, 5000)) == 1591
}
