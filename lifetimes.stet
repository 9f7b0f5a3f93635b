// A lifetime says when a key's value, such as one shop, was active.

part of complete

// The times from `first` through `last`, including both. An end that's left out is open.
pub data Span<T> { first: T? = none, last: T? = none }

// A time is in the lifetime if each of the lists has a span that covers it. There's one list for
// each lifetime that went into an overlap.
pub type Lifetime<T: Ordered + Copy + Owned> { requirements: List<List<Span<T>>> }

// The span at this index is the first that ends before it starts. Taking that as empty would hide a
// pair of swapped dates, and silently leave gaps unfilled.
pub data BackwardSpan { index: Int }

BackwardSpan is Shown {
  fn text(self) -> LogLine { "a span of a lifetime ends before it starts" }
}

pub spec fn Span.covers<T: Ordered>(self, time: T) -> Bool {
  (if @first is some(first) { first <= time }) and (if @last is some(last) { time <= last })
}

pub spec fn Span.is_backward<T: Ordered>(self) -> Bool {
  @first is some(first) and @last is some(last) and first > last
}

pub spec fn Lifetime.covers(self, time: T) -> Bool {
  every spans in @requirements {
    any span in spans { span.covers(time) }
  }
}

pub fn Lifetime.always() -> Lifetime<T> {
  claim every time: T { result.covers(time) }

  Lifetime { requirements: [] }
}

// Active at `first` and ever after.
pub fn Lifetime.since(first: T) -> Lifetime<T> {
  claim every time: T { result.covers(time) == (first <= time) }

  Lifetime { requirements: [[Span { first }]] }
}

// Active at `last` and ever before.
pub fn Lifetime.until(last: T) -> Lifetime<T> {
  claim every time: T { result.covers(time) == (time <= last) }

  Lifetime { requirements: [[Span { last }]] }
}

// Active from `first` through `last`. An end that's none is open.
pub fn Lifetime.between(first: T?, last: T?) -> Lifetime<T> fails BackwardSpan {
  claim fails == Span { first, last }.is_backward()
  claim if succeeds {
    every time: T { result.covers(time) == Span { first, last }.covers(time) }
  }

  Lifetime.during([Span { first, last }])
}

// Active in each of the spans, which may be in any order, and may overlap. With none, it's never
// active.
pub fn Lifetime.during(spans: [Span<T>]) -> Lifetime<T> fails BackwardSpan {
  claim fails == any span in spans { span.is_backward() }
  claim if fails BackwardSpan(refusal) {
    spans.find_where(span => span.is_backward()) == refusal.index
  }

  claim if succeeds {
    every time: T {
      result.covers(time) == any span in spans { span.covers(time) }
    }
  }

  for index, span in spans {
    if span.first is some(first) and span.last is some(last) and last < first {
      fail BackwardSpan { index }
    }
  }

  Lifetime { requirements: [spans.list()] }
}

// Active only while both are. This suits nested keys that each have a lifetime of their own.
pub fn Lifetime.overlap(self, other: Lifetime<T>) -> Lifetime<T> {
  claim every time: T {
    result.covers(time) == (@covers(time) and other.covers(time))
  }

  Lifetime { requirements: @requirements + other.requirements }
}

// The default for the `active` of `cross`.
pub fn always_active<V, T: Ordered + Copy + Owned>(_value: V) -> Lifetime<T> {
  claim every time: T { result.covers(time) }

  Lifetime.always()
}

// Returns the positions of the times that are in the lifetime.
fn Lifetime.positions(self, times: [T]) -> Runs {
  proved require is_ascending(times)
  claim every position: Int {
    result.has(position) == (0 <= position < times.size and @covers(times[position]))
  }

  var positions = Runs.below(times.size)
  for at, spans in @requirements {
    invariant every position: Int {
      positions.has(position)
        == (0 <= position < times.size and every done in @requirements[..at] {
          any span in done { span.covers(times[position]) }
        })
    }

    positions = positions.intersection(Runs.union(spans.map(span => span_positions(span, times))))
  }

  positions
}

fn span_positions<T: Ordered>(span: Span<T>, times: [T]) -> Run {
  proved require is_ascending(times)
  claim result.to <= times.size
  claim every position, time in times { (result.from <= position < result.to) == span.covers(time) }

  Run {
    from: if span.first is some(first) { times.partition_point(time => time < first) } else { 0 },
    to: if span.last is some(last) {
      times.partition_point(time => time <= last)
    } else {
      times.size
    },
  }
}

spec fn is_ascending<T: Ordered>(times: [T]) -> Bool {
  every i in 0..times.size {
    every j in 0..i { times[j] < times[i] }
  }
}
