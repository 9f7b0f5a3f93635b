// A lifetime says when a key's value, such as one shop, was active.

part of complete

// The times from `first` through `last`, including both. An end that's left out is open.
pub data Span<T> { first: T? = none, last: T? = none }

// A time is in the lifetime if each of the lists has a span that covers it. There's one list for
// each lifetime that went into an overlap.
pub type Lifetime<T: Ordered + Copy + Owned> { requirements: List<List<Span<T>>> }

// A span ends before it starts. Taking that as empty would hide a pair of swapped dates, and
// silently leave gaps unfilled.
pub data BackwardSpan<T> { first: T, last: T }

BackwardSpan<T> is Shown {
  fn text(self) -> LogLine { "a span of a lifetime ends before it starts" }
}

pub fn Lifetime.always() -> Lifetime<T> { Lifetime { requirements: [] } }

// Active at `first` and ever after.
pub fn Lifetime.since(first: T) -> Lifetime<T> { Lifetime { requirements: [[Span { first }]] } }

// Active at `last` and ever before.
pub fn Lifetime.until(last: T) -> Lifetime<T> { Lifetime { requirements: [[Span { last }]] } }

// Active from `first` through `last`. An end that's none is open.
pub fn Lifetime.between(first: T?, last: T?) -> Lifetime<T> fails BackwardSpan<T> {
  Lifetime.during([Span { first, last }])
}

// Active in each of the spans, which may be in any order, and may overlap. With none, it's never
// active.
pub fn Lifetime.during(spans: [Span<T>]) -> Lifetime<T> fails BackwardSpan<T> {
  for span in spans {
    if span.first is some(first) and span.last is some(last) and last < first {
      fail BackwardSpan { first, last }
    }
  }

  Lifetime { requirements: [spans.list()] }
}

// Active only while both are. This suits nested keys that each have a lifetime of their own.
pub fn Lifetime.overlap(self, other: Lifetime<T>) -> Lifetime<T> {
  Lifetime { requirements: @requirements + other.requirements }
}

// The default for the `active` of `cross`.
pub fn always_active<V, T: Ordered + Copy + Owned>(_value: V) -> Lifetime<T> { Lifetime.always() }

// Returns the positions of the times that are in the lifetime. The times have to be ascending.
fn Lifetime.positions(self, times: [T]) -> Runs {
  var positions = Runs.below(times.size)
  for spans in @requirements {
    positions = positions.intersection(Runs.union(spans.map(span => span_positions(span, times))))
  }

  positions
}

fn span_positions<T: Ordered>(span: Span<T>, times: [T]) -> Run {
  Run {
    from: if span.first is some(first) { times.partition_point(time => time < first) } else { 0 },
    to: if span.last is some(last) {
      times.partition_point(time => time <= last)
    } else {
      times.size
    },
  }
}
