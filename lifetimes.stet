// A lifetime says when a key's value, such as one shop, was active.

part of complete

// The times from `first` through `last`, including both. An end that's left out is open.
pub data Span<T> { first: T? = none, last: T? = none }

// The stretches are in ascending order, with a break between each and the next. A break needn't
// hold any time, as the one between 1–3 and 4–9 doesn't.
pub type Lifetime<T: Ordered + Copy + Owned> { stretches: List<Span<T>> }
  claim are_apart(@stretches)

// The span at this index is the first that ends before it starts. Taking that as empty would hide a
// pair of swapped dates, and silently leave gaps unfilled.
pub data BackwardSpan { index: Int }

BackwardSpan is Shown {
  fn text(self) -> LogLine { "a span of a lifetime ends before it starts" }
}

pub spec fn Span.covers<T: Ordered>(self, time: T) -> Bool {
  (if @first is some(first) { first <= time }) and (if @last is some(last) { time <= last })
}

pub spec fn Span.is_backward<T: Ordered>(self) -> Bool {
  @first is some(first) and @last is some(last) and first > last
}

pub spec fn Lifetime.covers(self, time: T) -> Bool {
  any stretch in @stretches { stretch.covers(time) }
}

// Both times are in one stretch, so there's no break between them. Either may be the earlier. Of a
// lifetime or a grid, claims call this `joins`, and the code that they check is `stays_active`.
pub spec fn Lifetime.joins(self, a: T, b: T) -> Bool { any_joins(@stretches, a, b) }

pub spec fn Lifetime.is_unbroken(self) -> Bool {
  every a: T {
    every b: T { @joins(a, b) == (@covers(a) and @covers(b)) }
  }
}

// One of the spans covers this time, and doesn't end at it.
pub spec fn any_goes_past<T: Ordered>(spans: [Span<T>], time: T) -> Bool {
  any span in spans {
    span.covers(time) and if span.last is some(last) { time < last }
  }
}

// The spans lead from one time to a later one, with no break.
pub spec fn goes_on<T: Ordered>(spans: [Span<T>], from: T, to: T) -> Bool {
  every time: T {
    if from <= time < to { any_goes_past(spans, time) }
  }
}

pub fn Lifetime.always() -> Lifetime<T> {
  claim every time: T { result.covers(time) }
  claim result.is_unbroken()

  Lifetime { stretches: [Span {}] }
}

// Active at `first` and ever after.
pub fn Lifetime.since(first: T) -> Lifetime<T> {
  claim every time: T { result.covers(time) == (first <= time) }
  claim result.is_unbroken()

  Lifetime { stretches: [Span { first }] }
}

// Active at `last` and ever before.
pub fn Lifetime.until(last: T) -> Lifetime<T> {
  claim every time: T { result.covers(time) == (time <= last) }
  claim result.is_unbroken()

  Lifetime { stretches: [Span { last }] }
}

// Active from `first` through `last`. An end that's none is open.
pub fn Lifetime.between(first: T?, last: T?) -> Lifetime<T> fails BackwardSpan {
  claim fails == Span { first, last }.is_backward()
  claim if succeeds {
    every time: T { result.covers(time) == Span { first, last }.covers(time) }
  }

  claim if succeeds { result.is_unbroken() }

  Lifetime.during([Span { first, last }])
}

// Active in each of the spans, which may be in any order. With none, it's never active. Spans that
// overlap or share an end are one stretch, and between any others there's a break.
pub fn Lifetime.during(spans: [Span<T>]) -> Lifetime<T> fails BackwardSpan {
  claim fails == any span in spans { span.is_backward() }
  claim if fails BackwardSpan(refusal) {
    spans.find_where(span => span.is_backward()) == refusal.index
  }

  claim if succeeds {
    every time: T {
      result.covers(time) == any span in spans { span.covers(time) }
    }
  }

  // There's a break wherever a span ends and no other carries on.
  claim if succeeds {
    every a: T {
      every b: T {
        if a < b { result.joins(a, b) == goes_on(spans, a, b) }
      }
    }
  }

  for index, span in spans {
    if span.first is some(first) and span.last is some(last) and last < first {
      fail BackwardSpan { index }
    }
  }

  stretches = merged(spans)
  prove every a: T {
    every b: T {
      if a < b { any_joins(stretches, a, b) == goes_on(spans, a, b) }
    }
  } by {
    breaks_are_where_spans_end(stretches, spans, a, b)
  }

  Lifetime { stretches }
}

// Makes one span of any that overlap or share an end.
fn merged<T: Ordered + Copy + Owned>(spans: [Span<T>]) -> List<Span<T>> {
  proved require every span in spans { not span.is_backward() }
  claim are_apart(result) and result.size <= spans.size
  claim every time: T { any_covers(result, time) == any_covers(spans, time) }
  claim every time: T { any_goes_past(result, time) == any_goes_past(spans, time) }

  var ascending = spans.list()
  ascending.sort_with((a, b) => a.starts_before(b))
  var stretches = List<Span<T>>()
  stretches.reserve(spans.size)
  for at, span in ascending {
    invariant are_apart(stretches) and stretches.size <= at
    invariant every done in stretches {
      every later in ascending[at..] { not later.starts_before(done) }
    }

    invariant every time: T {
      any_covers(stretches, time) == any_covers(ascending[..at], time)
    }

    invariant every time: T {
      any_goes_past(stretches, time) == any_goes_past(ascending[..at], time)
    }

    if edit stretches.last() is some(latest) and not latest.is_before(span) {
      if latest.ends_before(span) { latest.last = span.last }
    } else {
      stretches.push(span)
    }
  }

  stretches
}

// Active only while both are, and broken wherever either is. This suits nested keys that each have
// a lifetime of their own. Its time follows the one that has fewer spans, whichever comes first.
pub fn Lifetime.overlap(self, other: Lifetime<T>) -> Lifetime<T> {
  claim every time: T {
    result.covers(time) == (@covers(time) and other.covers(time))
  }

  claim every a: T {
    every b: T { result.joins(a, b) == (@joins(a, b) and other.joins(a, b)) }
  }

  few = if @stretches.size <= other.stretches.size { self } else { other }
  many = if @stretches.size <= other.stretches.size { other } else { self }
  var stretches = List<Span<T>>()
  for at, own in few.stretches {
    invariant are_apart(stretches)
    invariant every done in stretches {
      every later in few.stretches[at..] { done.is_before(later) }
    }

    invariant every a: T {
      every b: T {
        any_joins(stretches, a, b) == (any_joins(few.stretches[..at], a, b) and many.joins(a, b))
      }
    }

    stretches.append(many.meeting(own).map(found => own.intersection(found)))
  }

  Lifetime { stretches }
}

// The default for the `active` of `cross`.
pub fn always_active<V, T: Ordered + Copy + Owned>(_value: V) -> Lifetime<T> {
  claim every time: T { result.covers(time) }
  claim result.is_unbroken()

  Lifetime.always()
}

// Returns the positions of the times that are in the lifetime.
fn Lifetime.on_timeline(self, times: [T]) -> Runs {
  proved require is_ascending(times)
  claim every position: Int {
    result.has(position) == (0 <= position < times.size and @covers(times[position]))
  }

  nearby = @meeting(Span { first: times.first(), last: times.last() })
  var runs = List<Run>()
  runs.reserve(nearby.size)
  for at, stretch in nearby {
    invariant every run in runs {
      run.to <= times.size and any done in nearby[..at] { done.covers(times[run.to - 1]) }
    }

    invariant every position, time in times {
      (any run in runs { run.from <= position < run.to }) == any_covers(nearby[..at], time)
    }

    run = span_positions(stretch, times)
    if run.from < run.to { runs.push(run) }
  }

  Runs.of_tidy(runs)
}

// Works out what `joins` defines.
fn Lifetime.stays_active(self, a: T, b: T) -> Bool {
  claim result == @joins(a, b)

  both = if a < b { Span { first: a, last: b } } else { Span { first: b, last: a } }
  at = @stretches.partition_point(stretch => stretch.is_before(both))
  @stretches.get(at) is some(stretch)
    and not both.starts_before(stretch)
    and not stretch.ends_before(both)
}

// The stretches that share a time with the span.
fn Lifetime.meeting(self, span: Span<T>) -> [Span<T>] {
  claim are_apart(result)
  claim every found in result {
    @stretches.has(found) and not found.is_before(span) and not span.is_before(found)
  }

  claim every stretch in @stretches {
    stretch.is_before(span) or span.is_before(stretch) or result.has(stretch)
  }

  later = @stretches[@stretches.partition_point(stretch => stretch.is_before(span))..]
  later[..later.partition_point(stretch => not span.is_before(stretch))]
}

fn Span.has<T: Ordered>(self, time: T) -> Bool {
  not (@first is some(first) and time < first) and not (@last is some(last) and last < time)
}

// It's over before the other starts.
fn Span.is_before<T: Ordered>(self, other: Span<T>) -> Bool {
  @last is some(last) and other.first is some(first) and last < first
}

fn Span.starts_before<T: Ordered>(self, other: Span<T>) -> Bool {
  theirs = other.first else return false
  if @first is some(own) { own < theirs } else { true }
}

fn Span.ends_before<T: Ordered>(self, other: Span<T>) -> Bool {
  own = @last else return false
  if other.last is some(theirs) { own < theirs } else { true }
}

fn Span.intersection<T: Ordered + Copy>(self, other: Span<T>) -> Span<T> {
  Span {
    first: if @starts_before(other) { other.first } else { @first },
    last: if @ends_before(other) { @last } else { other.last },
  }
}

fn span_positions<T: Ordered>(span: Span<T>, times: [T]) -> Run {
  proved require is_ascending(times)
  claim result.to <= times.size
  claim every position, time in times { (result.from <= position < result.to) == span.covers(time) }

  Run {
    from: if span.first is some(first) { times.partition_point(time => time < first) } else { 0 },
    to: if span.last is some(last) {
      times.partition_point(time => time <= last)
    } else {
      times.size
    },
  }
}

spec fn is_ascending<T: Ordered>(times: [T]) -> Bool {
  every i in 0..times.size {
    every j in 0..i { times[j] < times[i] }
  }
}

spec fn are_apart<T: Ordered>(spans: [Span<T>]) -> Bool {
  (every span in spans { not span.is_backward() }) and every i in 0..spans.size {
    every j in 0..i { spans[j].is_before(spans[i]) }
  }
}

spec fn any_covers<T: Ordered>(spans: [Span<T>], time: T) -> Bool {
  any span in spans { span.covers(time) }
}

spec fn any_joins<T: Ordered>(spans: [Span<T>], a: T, b: T) -> Bool {
  any span in spans { span.covers(a) and span.covers(b) }
}

proof fn breaks_are_where_spans_end<T: Ordered>(
  stretches: [Span<T>],
  spans: [Span<T>],
  a: T,
  b: T,
) {
  require are_apart(stretches) and a < b
  require every time: T { any_goes_past(stretches, time) == any_goes_past(spans, time) }
  claim any_joins(stretches, a, b) == goes_on(spans, a, b)

  // If the stretch that has `a` doesn't reach `b`, nothing carries on from its last time.
  if not any_joins(stretches, a, b)
      and stretches.first_where(each => each.covers(a)) is some(stretch)
      and stretch.last is some(last) {
    prove a <= last < b and not any_goes_past(stretches, last)
  }
}
