// Sets of positions along a line, kept as whole-number intervals. Sharing a line and breaking it
// both come down to these exact operations.

// The positions from `start` up to, but not including, `end`.
pub data Span { start: Int, end: Int } where start < end

pub spec fn Span.has(self, at: Int) -> Bool { @start <= at < @end }

pub spec fn covers(spans: [Span], at: Int) -> Bool {
  any span in spans { span.start <= at < span.end }
}

spec fn are_apart(spans: [Span]) -> Bool {
  every j in 0..spans.size {
    every i in 0..j { spans[i].end < spans[j].start }
  }
}

pub type Spans { pub readonly list: List<Span> = [] }
  // The spans are in order and never touch, so adding up their lengths counts nothing twice.
  claim are_apart(@list)

pub spec fn Spans.has(self, at: Int) -> Bool { covers(@list, at) }

pub fn Spans.includes(self, at: Int) -> Bool {
  claim result == @has(at)

  @list.any(span => span.start <= at < span.end)
}

pub proof fn each_position_is_in_one_span(spans: Spans, at: Int) {
  claim spans.list.count(span => span.has(at)) == Int(spans.has(at))
}

pub fn Spans.empty() -> Spans {
  claim every at: Int { not result.has(at) }

  Spans {}
}

pub fn Spans.of(span: Span) -> Spans {
  claim every at: Int { result.has(at) == (span.start <= at < span.end) }

  Spans { list: [span] }
}

pub fn Spans.is_empty(self) -> Bool {
  claim result == every at: Int { not @has(at) }

  prove every span in @list { @has(span.start) }
  @list.is_empty()
}

fn Spans.without_span(self, cut: Span) -> Spans {
  claim every at: Int {
    result.has(at) == (@has(at) and not (cut.start <= at < cut.end))
  }

  var kept = List<Span>()
  for index, span in @list {
    invariant every done in kept {
      every i in index..@list.size { done.end < @list[i].start }
    }

    if span.start < cut.start { kept.push(Span { ..span, end: min(span.end, cut.start) }) }
    if cut.end < span.end { kept.push(Span { ..span, start: max(span.start, cut.end) }) }
  }

  Spans { list: kept }
}

pub fn Spans.without(self, other: Spans) -> Spans {
  claim every at: Int { result.has(at) == (@has(at) and not other.has(at)) }

  var kept = copy self
  for cut in other.list { kept = kept.without_span(cut) }

  kept
}

pub fn Spans.intersection(self, other: Spans) -> Spans {
  claim every at: Int { result.has(at) == (@has(at) and other.has(at)) }

  @without(@without(other))
}

fn Spans.with_span(self, added: Span) -> Spans {
  claim every at: Int { result.has(at) == (@has(at) or added.has(at)) }

  var earlier = List<Span>(), joined = added, later = List<Span>()
  for index, span in @list {
    invariant every done in earlier {
      every i in index..@list.size { done.end < @list[i].start }
    }

    invariant every done in later {
      every i in index..@list.size { done.end < @list[i].start }
    }

    invariant every at: Int {
      (covers(earlier, at) or joined.has(at) or covers(later, at))
        == (covers(@list[..index], at) or added.has(at))
    }

    if span.end < joined.start {
      earlier.push(span)
    } else if joined.end < span.start {
      later.push(span)
    } else {
      joined = Span { start: min(joined.start, span.start), end: max(joined.end, span.end) }
    }
  }

  Spans { list: earlier + [joined] + later }
}

pub fn Spans.union(self, other: Spans) -> Spans {
  claim every at: Int { result.has(at) == (@has(at) or other.has(at)) }

  var joined = copy self
  for added in other.list { joined = joined.with_span(added) }

  joined
}
