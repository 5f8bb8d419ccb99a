type Position = Int where 0 <= it <= 12

fn spans_of(pairs: [(Int, Int)]) -> Spans {
  var spans = Spans.empty()
  for (start, end) in pairs {
    if start < end { spans = spans.union(Spans.of(Span { start, end })) }
  }

  spans
}

test "spans that touch become one" {
  expect spans_of([(4, 6), (0, 2), (2, 4)]).list == [Span { start: 0, end: 6 }]
}

test "a cut in the middle leaves both ends" {
  expect spans_of([(0, 9)]).without(spans_of([(3, 5)])) == spans_of([(0, 3), (5, 9)])
}

test "the lengths add up to the number of positions" (
  first: List<(Position, Position)>,
  second: List<(Position, Position)>,
) {
  a = spans_of(first.map(((start, end)) => (Int(start), Int(end))))
  b = spans_of(second.map(((start, end)) => (Int(start), Int(end))))
  var both = 0, either = 0, only_first = 0
  for at in 0..12 {
    is_in_first = first.any(((start, end)) => start <= at < end)
    is_in_second = second.any(((start, end)) => start <= at < end)
    if is_in_first and is_in_second { both += 1 }
    if is_in_first or is_in_second { either += 1 }
    if is_in_first and not is_in_second { only_first += 1 }
  }

  expect a.intersection(b).list.sum(span => span.end - span.start) == both
  expect a.union(b).list.sum(span => span.end - span.start) == either
  expect a.without(b).list.sum(span => span.end - span.start) == only_first
}
