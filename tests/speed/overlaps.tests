// The order of an overlap doesn't change how long it takes. Walking the long calendar for each
// value would make these tests run out of time.

import complete { Lifetime, Span, cross, fill_gaps, timeline }
import ../helpers { just_at, numbers }

test "a booking isn't compared with every one of a calendar's opening times" {
  days = 70_000
  open = just_at(numbers(days).map(day => 2 * day))
  grid = cross(numbers(days), timeline(numbers(2 * days)), active: day => {
    open.overlap(Lifetime.between(2 * day, 2 * day + 1))
  })

  completed = fill_gaps([], grid, limit: days, key: row => row, filler: key => key)
  expect completed.entries.map(entry => entry.row) == numbers(days).map(day => (day, 2 * day))
}

// The times that a short lifetime may have, counted from some place in a long one.
type Offset = Int where 0 <= it <= 9
type Visits = List<(Offset, Offset)> where it.size <= 4

test "the time follows the shorter lifetime, whichever is first and wherever they meet" (
  visits: Visits,
  is_open_ended: Bool,
) {
  days = 150_000
  long = Lifetime.during(numbers(days).map(day => Span<Int> { first: 3 * day, last: 3 * day + 1 }))
  for start in -10..3 * days + 10 by 19 {
    spans = visits.map(((a, b)) => Span<Int> { first: start + min(a, b), last: start + max(a, b) })
    ends: List<Span<Int>> = if is_open_ended {
      [Span { last: 0 }, Span { first: 3 * days - 2 }]
    } else {
      []
    }

    short = Lifetime.during(spans + ends)
    expect long.overlap(short) == short.overlap(long)
  }
}
