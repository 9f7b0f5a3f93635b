// Which list a row comes back in, if it isn't an entry. Rows are written as (day, price).

import complete { Lifetime, TooManyRows, cross, fill_from_neighbours, fill_gaps, listed, observed }
import ./helpers { during }
import ./prices {
  Price, Prices, at, bath, bath_and_york, carry, fillers, just_bath, key, tea, tea_on,
}

// Carries Bath's prices forward.
fn report(
  rows: [Price],
  days: [Int],
  open: Lifetime<Int> = Lifetime.always(),
  excluded: Int? = none,
) -> Prices {
  fill_from_neighbours(
    rows,
    cross(just_bath, tea_on(days), active: _ => open),
    limit: 99,
    key,
    needs: :previous,
    filler: carry,
    exclude: ((_, (_, day))) => excluded == day,
  )
}

test "an earlier price isn't unexpected, and still counts toward the limit" {
  grid = cross(bath_and_york, tea_on([10, 11, 12]))
  rows = bath([(3, 100)]) + at("York", [(11, 90)]) + bath([(12, 130)])
  completed = fill_from_neighbours(rows, grid, limit: 7, key, needs: :previous, filler: carry)
  expect completed.entries.map(entry => entry.row)
    == bath([(10, 100), (11, 100), (12, 130)]) + at("York", [(11, 90), (12, 90)])
  expect completed.entries.map(entry => entry.is_filler) == [true, true, false, false, true]
  expect completed.open_gaps == [("York", ("tea", 10))]
  expect completed.off_timeline == bath([(3, 100)])
  expect completed.unexpected.is_empty()

  expect fill_from_neighbours(rows, grid, limit: 6, key, needs: :previous, filler: (_, _, _) => {
    panic("a refused call makes no filler")
  }) fails TooManyRows { limit: 6 }
}

test "a row on the timeline is unexpected if it's inactive, unlisted or excluded" {
  rows = bath([(14, 140), (3, 100)]) + at("Bth", [(11, 110)]) + bath([(12, 999)])
  completed = report(rows, [10, 11, 12, 13, 14], Lifetime.until(13), excluded: 12)
  expect fillers(completed) == bath([(10, 100), (11, 100), (13, 100)])
  expect completed.open_gaps.is_empty()
  expect completed.off_timeline == bath([(3, 100)])
  expect completed.unexpected == [rows[0], rows[2], rows[3]]
}

test "a mistake that's also off the timeline comes back once, as unexpected" {
  rows = bath([(14, 140), (3, 100)]) + at("Bth", [(11, 110)]) + bath([(12, 999), (3, 100)])
  completed =
    report(rows, each([10].list(), [20].list(), List<Int>()), Lifetime.until(13), excluded: 12)
  expect completed.off_timeline == bath([(3, 100), (3, 100)])
  expect completed.unexpected == [rows[0], rows[2], rows[3]]
}

test "old rows that are misspelt, too late or excluded are only unexpected, and count once" {
  grid = cross(bath_and_york, tea_on([10]), active: shop => {
    if shop == "York" { Lifetime.until(5) } else { Lifetime.always() }
  })

  rows = bath([(2, 100)]) + at("Bth", [(2, 90)]) + at("York", [(7, 80), (4, 70)]) + bath([(3, 999)])
  completed = fill_from_neighbours(
    rows,
    grid,
    limit: 6,
    key,
    needs: :previous,
    filler: carry,
    exclude: ((_, (_, day))) => day == 3,
  )

  expect completed.entries.size == 1 and fillers(completed) == bath([(10, 100)])
  expect completed.open_gaps.is_empty()
  expect completed.off_timeline == [rows[0], rows[3]]
  expect completed.unexpected == [rows[1], rows[2], rows[4]]
}

test "a misspelling is only unexpected if the shops are listed, since `observed` makes it a shop" {
  rows = bath([(2, 100)]) + at("Bth", [(3, 90)])
  grid = cross(observed(rows, row => row.shop), tea_on([10]))
  seen = fill_from_neighbours(rows, grid, limit: 99, key, needs: :previous, filler: carry)
  expect seen.entries.size == 2 and fillers(seen) == bath([(10, 100)]) + at("Bth", [(10, 90)])
  expect seen.off_timeline == rows
  expect seen.unexpected.is_empty() and seen.open_gaps.is_empty()

  named = report(rows, [10])
  expect named.entries.size == 1 and fillers(named) == bath([(10, 100)])
  expect named.off_timeline == [rows[0]]
  expect named.unexpected == [rows[1]]
  expect named.open_gaps.is_empty()
}

test "a row between two listed days is a neighbour, unless the shop was closed then" {
  rows = bath([(4, 100), (6, 70)])
  open = report(rows, [4, 5, 8, 9])
  expect open.entries.map(entry => entry.row) == bath([(4, 100), (5, 100), (8, 70), (9, 70)])
  expect fillers(open) == bath([(5, 100), (8, 70), (9, 70)])
  expect open.off_timeline == [rows[1]]
  expect open.unexpected.is_empty() and open.open_gaps.is_empty()

  closed = report(rows, [4, 5, 8, 9], during([(1, 5), (8, 12)]))
  expect closed.entries.map(entry => entry.row) == bath([(4, 100), (5, 100)])
  expect fillers(closed) == bath([(5, 100)])
  expect closed.open_gaps == [("Bath", ("tea", 8)), ("Bath", ("tea", 9))]
  expect closed.unexpected == [rows[1]]
  expect closed.off_timeline.is_empty()
}

test "a row from before a closure is off the timeline, though it's no neighbour" {
  open = during([(1, 3), (6, 9)])
  completed = report(bath([(2, 100), (8, 130)]), [7, 8, 9], open)
  expect completed.entries.map(entry => entry.row) == bath([(8, 130), (9, 130)])
  expect fillers(completed) == bath([(9, 130)])
  expect completed.open_gaps == [("Bath", ("tea", 7))]
  expect completed.off_timeline == bath([(2, 100)])
  expect completed.unexpected.is_empty()
}

test "the history of a shop that closed before the report isn't unexpected" {
  completed = report(bath([(4, 110), (3, 100)]), [7, 8, 9], Lifetime.until(3))
  expect completed.off_timeline == bath([(3, 100)])
  expect completed.unexpected == bath([(4, 110)])
}

test "if the timeline has no times, every time is off it" {
  rows = bath([(2, 100), (1, 90)])
  expect report(rows, [])
    == Prices { entries: [], unexpected: [], off_timeline: rows, open_gaps: [] }
}

test "with no timeline, no row is off it" {
  rows: List<(Text, Text)> = [("Bath", "tea"), ("Bath", "jam")]
  completed = fill_from_neighbours(
    rows,
    cross(just_bath, listed(tea)),
    limit: 99,
    key: row => row,
    needs: :previous,
    filler: (gap, _, _) => gap,
  )

  expect completed.entries.map(entry => entry.row) == [rows[0]]
  expect completed.unexpected == [rows[1]]
  expect completed.off_timeline.is_empty()
}

test "fill_gaps returns a row that's off the timeline as unexpected" {
  completed = fill_gaps(
    bath([(3, 100)]),
    cross(just_bath, tea_on([10, 11])),
    limit: 99,
    key,
    filler: ((shop, (product, day))) => Price { shop, product, day, pence: 0 },
  )

  expect completed.entries.map(entry => entry.row) == bath([(10, 0), (11, 0)])
  expect completed.entries.all(entry => entry.is_filler)
  expect completed.unexpected == bath([(3, 100)])
}
