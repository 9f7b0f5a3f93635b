// When each key's value was active. Here a row is just its combination.

import complete {
  BackwardSpan, Cross, Lifetime, Span, Timeline, cross, fill_gaps, listed, timeline,
}
import time { Date, YearMonth }

// Returns the days on which a shop with this lifetime gets fillers.
fn filled_days(lifetime: Lifetime<Int>) -> List<Int> {
  grid = cross([0], timeline([10, 20, 30, 40, 50]), active: _ => lifetime)
  fill_gaps([], grid, limit: 5, key: row => row, filler: key => key).entries
    .map(entry => entry.row.1)
}

test "a lifetime includes both of its ends" {
  expect filled_days(Lifetime.always()) == [10, 20, 30, 40, 50]
  expect filled_days(Lifetime.since(40)) == [40, 50]
  expect filled_days(Lifetime.until(20)) == [10, 20]
  expect filled_days(Lifetime.between(20, 40)) == [20, 30, 40]
  expect filled_days(Lifetime.between(30, 30)) == [30]
  expect filled_days(Lifetime.between(30, none)) == [30, 40, 50]
}

test "a lifetime's ends needn't be on the timeline" {
  expect filled_days(Lifetime.between(11, 39)) == [20, 30]
  expect filled_days(Lifetime.between(Int.min_value(), Int.max_value())) == [10, 20, 30, 40, 50]
  expect filled_days(each(Lifetime.between(21, 29), Lifetime.since(51), Lifetime.until(9)))
    .is_empty()
}

test "a shop that closes and reopens gets no fillers in between" {
  spans = [Span { first: 50 }, Span { last: 20 }, Span { first: 10, last: 20 }]
  expect filled_days(Lifetime.during(spans)) == [10, 20, 50]
  expect filled_days(Lifetime.during([])).is_empty()
}

test "an overlap is active only while both lifetimes are" {
  seasonal = Lifetime.during([Span { last: 20 }, Span { first: 40 }])
  expect filled_days(seasonal.overlap(Lifetime.between(20, 40))) == [20, 40]
  expect filled_days(Lifetime.until(20).overlap(Lifetime.since(30))).is_empty()
}

test "a span that ends before it starts is refused" {
  expect Lifetime<Int>.between(2, 1) fails BackwardSpan { index: 0 }
  expect cross([0], timeline([1]), active: _ => Lifetime.during([
    Span {},
    Span { first: 9, last: 8 },
  ])) fails BackwardSpan { index: 1 }
}

test "the refusal names the first backward span, wherever it is" {
  index = each(0, 1, 2, 3, 300)
  backward = Span { first: 9, last: 8 }
  spans = List.filled(index, Span { first: 8, last: 8 }) + [backward, Span {}, backward]
  expect Lifetime.during(spans) fails BackwardSpan(refusal) and refusal.index == index
}

expect "{BackwardSpan { index: 2 }}" == "a span of a lifetime ends before it starts"

test "a combination is expected only while all of its keys are active" {
  products = cross([7, 8], timeline([1, 2, 3]), active: product => Lifetime.until(product - 6))
  grid = cross([1, 2], products, active: shop => Lifetime.since(shop))
  completed = fill_gaps([(2, (8, 1))], grid, limit: 5, key: row => row, filler: key => key)
  expect completed.entries.map(entry => entry.row)
    == [(1, (7, 1)), (1, (8, 1)), (1, (8, 2)), (2, (8, 2))]
  expect completed.unexpected == [(2, (8, 1))]
}

fn date(text: Str) -> Date { Date.parse(text) else panic("that's a date") }

test "dates work as times, over a leap day and with an end far in the future" {
  days = timeline(date("2028-02-27").through(date("2028-03-01")))
  grid = cross([0], days, active: _ => Lifetime.between(date("2028-02-28"), date("9999-12-31")))
  completed = fill_gaps([], grid, limit: 3, key: row => row, filler: key => key)
  expect completed.entries.map(entry => "{entry.row.1}")
    == ["2028-02-28", "2028-02-29", "2028-03-01"]
}

test "a shop that opens in the middle of a month is only active in it if the times are months" {
  firsts = ["2027-01-01", "2027-02-01", "2027-03-01"].map(text => date(text))
  by_date = cross([0], timeline(firsts), active: _ => Lifetime.since(date("2027-01-15")))
  dated = fill_gaps([(0, firsts[0])], by_date, limit: 99, key: row => row, filler: key => key)
  expect dated.entries.map(entry => (entry.row.1, entry.is_filler))
    == [(firsts[1], true), (firsts[2], true)]
  expect dated.unexpected == [(0, firsts[0])]

  months = [1, 2, 3].map(month => YearMonth { year: 2027, month })
  by_month = cross([0], timeline(months), active: _ => Lifetime.since(months[0]))
  monthly = fill_gaps([(0, months[0])], by_month, limit: 99, key: row => row, filler: key => key)
  expect monthly.entries.map(entry => (entry.row.1, entry.is_filler))
    == [(months[0], false), (months[1], true), (months[2], true)]
  expect monthly.unexpected.is_empty()
}

test "with no timeline, a value that's never active isn't expected" {
  grid = cross([1, 2], listed([9]), active: n => if n == 1 {
    Lifetime.during([])
  } else {
    Lifetime.always()
  })

  completed = fill_gaps([], grid, limit: 1, key: row => row, filler: key => key)
  expect completed.entries.map(entry => entry.row) == [(2, 9)]
}

// This only compiles if the package's failures are the same for every type of key and time.
fn count_entries_of_two_grids() -> Int {
  by_number = cross([0], timeline([1, 2]), active: _ => Lifetime.between(2, 2))
  day = date("2027-01-01")
  by_date = cross([0], timeline([day]), active: _ => Lifetime.between(day, day))
  first = fill_gaps([], by_number, limit: 1, key: row => row, filler: key => key)
  second = fill_gaps([], by_date, limit: 1, key: row => row, filler: key => key)
  first.entries.size + second.entries.size
}

expect count_entries_of_two_grids() == 2

// This only compiles if a grid holds nothing that a constant can't, such as a Frozen.
const fixed_grid: Cross<Int, Timeline<Int>> =
  cross([0], timeline([1, 2]), active: _ => Lifetime.since(2))

expect fill_gaps([], fixed_grid, limit: 1, key: row => row, filler: key => key).entries.size == 1
