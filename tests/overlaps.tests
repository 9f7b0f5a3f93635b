// The breaks of a calendar, whether it's joined to a value's own dates by `overlap` or by a key.

import complete { Lifetime, Span, cross, fill_from_neighbours, timeline }
import ./helpers { days, during }

test "an overlap has the same breaks either way round" {
  dates = Lifetime<Int>.between(2, 13)
  calendar = Lifetime<Int>.during([
    Span { first: 1, last: 3 },
    Span { first: 4, last: 9 },
    Span { first: 12 },
  ])

  open = each(dates.overlap(calendar), calendar.overlap(dates))
  shops: List<Text> = ["Bath"]
  prices: List<(Text, Int, Int)> = [("Bath", 2, 100), ("Bath", 8, 130)]
  completed = fill_from_neighbours(
    prices,
    cross(shops, timeline(days(1, 14)), active: _ => open),
    limit: 99,
    key: ((shop, day, _)) => (shop, day),
    needs: :previous,
    filler: ((shop, day), previous, _) => (shop, day, (previous else panic("it's needed")).2),
  )

  expect completed.entries.map(entry => (entry.row.1, entry.row.2, entry.is_filler))
    == [(2, 100, false), (3, 100, true), (8, 130, false), (9, 130, true)]
  expect completed.open_gaps.map(gap => gap.1) == [4, 5, 6, 7, 12, 13]
}

test "a calendar keeps its breaks as the lifetime of a key that has one value" {
  calendar = during([(1, 3), (4, 9)])
  open_days = cross([()], timeline([3, 4]), active: _ => calendar)
  completed = fill_from_neighbours(
    [(7, ((), 2))],
    cross([7], open_days, active: _ => Lifetime.since(2)),
    limit: 3,
    key: row => row,
    needs: :previous,
    filler: (gap, _, _) => gap,
  )

  expect completed.entries.map(entry => entry.row) == [(7, ((), 3))]
  expect completed.open_gaps == [(7, ((), 4))]
}
