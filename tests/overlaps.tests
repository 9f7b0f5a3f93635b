// The order of an overlap changes neither what it means nor how long it takes. Walking the long
// calendar for each value would make the large tests run out of time.

import complete { Lifetime, Span, cross, fill_from_neighbours, fill_gaps, timeline }
import ./helpers { during, just_at, numbers }

test "an overlap has the same breaks either way round" {
  dates = Lifetime<Int>.between(2, 13)
  calendar = Lifetime<Int>.during([
    Span { first: 1, last: 3 },
    Span { first: 4, last: 9 },
    Span { first: 12 },
  ])

  open = each(dates.overlap(calendar), calendar.overlap(dates))
  shops: List<Text> = ["Bath"]
  prices: List<(Text, Int, Int)> = [("Bath", 2, 100), ("Bath", 8, 130)]
  completed = fill_from_neighbours(
    prices,
    cross(shops, timeline(numbers(14).map(n => n + 1)), active: _ => open),
    limit: 99,
    key: ((shop, day, _)) => (shop, day),
    needs: :previous,
    filler: ((shop, day), previous, _) => (shop, day, (previous else panic("it's needed")).2),
  )

  expect completed.entries.map(entry => (entry.row.1, entry.row.2, entry.is_filler))
    == [(2, 100, false), (3, 100, true), (8, 130, false), (9, 130, true)]
  expect completed.open_gaps.map(gap => gap.1) == [4, 5, 6, 7, 12, 13]
}

test "a calendar keeps its breaks as the lifetime of a key that has one value" {
  calendar = during([(1, 3), (4, 9)])
  open_days = cross([()], timeline([3, 4]), active: _ => calendar)
  completed = fill_from_neighbours(
    [(7, ((), 2))],
    cross([7], open_days, active: _ => Lifetime.since(2)),
    limit: 3,
    key: row => row,
    needs: :previous,
    filler: (gap, _, _) => gap,
  )

  expect completed.entries.map(entry => entry.row) == [(7, ((), 3))]
  expect completed.open_gaps == [(7, ((), 4))]
}

test "a booking isn't compared with every one of a calendar's opening times" {
  days = 70_000
  open = just_at(numbers(days).map(day => 2 * day))
  grid = cross(numbers(days), timeline(numbers(2 * days)), active: day => {
    open.overlap(Lifetime.between(2 * day, 2 * day + 1))
  })

  completed = fill_gaps([], grid, limit: days, key: row => row, filler: key => key)
  expect completed.entries.map(entry => entry.row) == numbers(days).map(day => (day, 2 * day))
}

// The times that a short lifetime may have, counted from some place in a long one.
type Offset = Int where 0 <= it <= 9
type Visits = List<(Offset, Offset)> where it.size <= 4

test "the time follows the shorter lifetime, whichever is first and wherever they meet" (
  visits: Visits,
  is_open_ended: Bool,
) {
  days = 150_000
  long = Lifetime.during(numbers(days).map(day => Span<Int> { first: 3 * day, last: 3 * day + 1 }))
  for start in -10..3 * days + 10 by 19 {
    spans = visits.map(((a, b)) => Span<Int> { first: start + min(a, b), last: start + max(a, b) })
    ends: List<Span<Int>> = if is_open_ended {
      [Span { last: 0 }, Span { first: 3 * days - 2 }]
    } else {
      []
    }

    short = Lifetime.during(spans + ends)
    expect long.overlap(short) == short.overlap(long)
  }
}
