// Which combinations a grid expects, and in what order. Here a row is just its combination.

import complete { Lifetime, TooManyRows, cross, fill_gaps, listed, observed, timeline }

type Outcome = won | drawn | lost

test "crossed keys give every combination, ordered by the first key and then the next" {
  grid = cross(["b", "a"], cross([7, 5], timeline([2, 1])))
  completed = fill_gaps([("a", (7, 2))], grid, limit: 8, key: row => row, filler: key => key)
  expect completed.entries.map(entry => entry.row) == [
    ("b", (7, 1)),
    ("b", (7, 2)),
    ("b", (5, 1)),
    ("b", (5, 2)),
    ("a", (7, 1)),
    ("a", (7, 2)),
    ("a", (5, 1)),
    ("a", (5, 2)),
  ]

  expect completed.entries.filter(entry => not entry.is_filler).map(entry => entry.row)
    == [("a", (7, 2))]
}

test "a grid needs no timeline, and its values needn't be ordered" {
  grid = cross([some(1), none], listed(Outcome.all))
  completed = fill_gaps([], grid, limit: 6, key: row => row, filler: key => key)
  expect completed.entries.map(entry => entry.row) == [
    (some(1), :won),
    (some(1), :drawn),
    (some(1), :lost),
    (none, :won),
    (none, :drawn),
    (none, :lost),
  ]
}

test "a value that's listed twice keeps its first place, and takes no more of the limit" {
  grid = cross([2, 1, 2], listed([9, 8, 9, 9]))
  completed = fill_gaps([], grid, limit: 4, key: row => row, filler: key => key)
  expect completed.entries.map(entry => entry.row) == [(2, 9), (2, 8), (1, 9), (1, 8)]
}

test "nested keys occur only in the pairings that were observed" {
  rows: List<((Text, Text), Int)> = [
    (("south", "Bath"), 1),
    (("north", "York"), 2),
    (("south", "Bath"), 2),
  ]
  grid = cross(observed(rows, row => row.0), timeline(observed(rows, row => row.1)))
  completed = fill_gaps(rows, grid, limit: 99, key: row => row, filler: key => key)
  expect completed.entries.map(entry => (entry.row, entry.is_filler)) == [
    ((("north", "York"), 1), true),
    ((("north", "York"), 2), false),
    ((("south", "Bath"), 1), false),
    ((("south", "Bath"), 2), false),
  ]
}

test "a row is unexpected if any one of its keys is" {
  rows = [(3, 1), (1, 1), (1, 3)]
  completed =
    fill_gaps(rows, cross([1], listed([1])), limit: 3, key: row => row, filler: key => key)
  expect completed.unexpected == [(3, 1), (1, 3)]
}

fn many() -> List<Int> { List.filled_by(100_000, n => n) }

test "a grid with more combinations than an Int can count is refused at once" {
  grid = cross(many(), cross(many(), cross(many(), timeline(many()))))
  expect fill_gaps([], grid, limit: 1000, key: row => row, filler: key => key) fails TooManyRows {
    limit: 1000,
  }
}

test "a key with no values empties the grid, however large the others are" {
  grid = cross(many(), cross(many(), cross(many(), listed(List<Int>()))))
  expect fill_gaps([], grid, limit: 0, key: row => row, filler: key => key).entries.is_empty()
}

test "a vast grid is empty if a middle key has no active values, or there are no times" {
  middle = each(
    cross(List<Int>(), timeline([1])),
    cross([7], timeline([1]), active: _ => Lifetime.since(2)),
    cross([7], timeline(List<Int>())),
  )
  grid = cross(many(), cross(many(), cross(many(), middle)))
  expect fill_gaps([], grid, limit: 0, key: row => row, filler: key => key).entries.is_empty()
}
