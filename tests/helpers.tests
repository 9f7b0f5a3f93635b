// Lists and lifetimes for any test. The programs that test/*.sh build get a copy of this file.

import complete { Lifetime, Span }

// The numbers from 0 up to `count`, which is left out.
pub fn numbers(count: Int) -> List<Int> { List.filled_by(count, n => n) }

pub fn days(first: Int, last: Int) -> List<Int> { List.filled_by(last - first + 1, n => first + n) }

// Each pair is the first time of a span and its last.
pub fn during(spans: [(Int, Int)]) -> Lifetime<Int> {
  Lifetime.during(spans.map(((first, last)) => Span<Int> { first, last }))
}

// Each time is a span by itself.
pub fn just_at(times: [Int]) -> Lifetime<Int> {
  Lifetime.during(times.map(time => Span<Int> { first: time, last: time }))
}
