// Vast grids in which few lifetimes meet. Trying the combinations that aren't active would make
// each of these tests run out of time. Here a row is just its combination.

import complete { Lifetime, cross, fill_gaps, timeline }

fn numbers(count: Int) -> List<Int> { List.filled_by(count, n => n) }

test "shops that closed before any product was launched cost nothing for each customer" {
  products = cross(numbers(100), timeline([1, 2]), active: _ => Lifetime.since(2))
  customers = cross(numbers(100_000), products)
  grid = cross(numbers(100_000), customers, active: _ => Lifetime.until(1))
  expect fill_gaps([], grid, limit: 0, key: row => row, filler: key => key).entries.is_empty()
}

test "later keys whose lifetimes don't meet cost nothing in the keys before them" {
  products = cross([0], timeline([1, 2]), active: _ => Lifetime.since(2))
  shops = cross([0], products, active: _ => Lifetime.until(1))
  grid = cross(numbers(100_000), cross(numbers(100_000), cross(numbers(100_000), shops)))
  expect fill_gaps([], grid, limit: 0, key: row => row, filler: key => key).entries.is_empty()
}

test "a stay isn't compared with the shifts that were worked at other times" {
  hours = numbers(100_000)
  shifts = cross(hours, timeline(hours), active: hour => Lifetime.between(hour, hour))
  grid = cross(hours, shifts, active: hour => Lifetime.between(hour, hour))
  completed = fill_gaps([], grid, limit: hours.size, key: row => row, filler: key => key)
  expect completed.entries.map(entry => entry.row) == hours.map(hour => (hour, (hour, hour)))
}
