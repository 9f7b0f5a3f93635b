// Combinations that can't exist. Here a row is just its combination.

import complete { Completed, TooManyRows, cross, fill_gaps, listed, timeline }

type Sale = (Int, (Int, Int))

// Shop 1 doesn't stock product 20, and no shop opens on day 6. That leaves three combinations.
fn fill_sales(rows: [Sale], limit: Int) -> Completed<Sale> {
  fill_gaps(
    rows,
    cross([1, 2], cross([10, 20], timeline([5, 6]))),
    limit,
    key: row => row,
    filler: key => key,
    exclude: ((shop, (product, day))) => (shop, product) == (1, 20) or day == 6,
  )
}

test "an excluded combination gets no filler" {
  expect fill_sales([], 99).entries.map(entry => entry.row)
    == [(1, (10, 5)), (2, (10, 5)), (2, (20, 5))]
}

test "a real row for an excluded combination is kept, as unexpected" {
  completed = fill_sales([(1, (20, 5))], 99)
  expect completed.unexpected == [(1, (20, 5))]
  expect completed.entries == fill_sales([], 99).entries
}

test "an excluded combination takes none of the limit" {
  expect fill_sales([], 3).entries.size == 3
  expect fill_sales([], 2) fails TooManyRows { limit: 2 }
}

test "a grid with no timeline can have exclusions too" {
  teams = [1, 2]
  grid = cross(teams, listed(teams))
  completed = fill_gaps(
    [],
    grid,
    limit: 2,
    key: row => row,
    filler: key => key,
    exclude: ((home, away)) => home == away,
  )
  expect completed.entries.map(entry => entry.row) == [(1, 2), (2, 1)]
}
