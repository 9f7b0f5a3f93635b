// Grids that are far too large to list, and that are refused or turn out to be empty. Here a row is
// just its combination.

import complete { Lifetime, TooManyRows, cross, fill_gaps, listed, timeline }
import ../helpers { numbers }

fn many() -> List<Int> { numbers(100_000) }

test "a grid with more combinations than an Int can count is refused at once" {
  grid = cross(many(), cross(many(), cross(many(), timeline(many()))))
  expect fill_gaps([], grid, limit: 1000, key: row => row, filler: key => key) fails TooManyRows {
    limit: 1000,
  }
}

test "a key with no values empties the grid, however large the others are" {
  grid = cross(many(), cross(many(), cross(many(), listed(List<Int>()))))
  expect fill_gaps([], grid, limit: 0, key: row => row, filler: key => key).entries.is_empty()
}

test "a vast grid is empty if a middle key has no active values, or there are no times" {
  middle = each(
    cross(List<Int>(), timeline([1])),
    cross([7], timeline([1]), active: _ => Lifetime.since(2)),
    cross([7], timeline(List<Int>())),
  )
  grid = cross(many(), cross(many(), cross(many(), middle)))
  expect fill_gaps([], grid, limit: 0, key: row => row, filler: key => key).entries.is_empty()
}
