// Which combinations a grid expects, and in what order. Here a row is just its combination.

import complete { Lifetime, TooManyRows, cross, fill_gaps, listed, observed, timeline }

type Outcome = won | drawn | lost

test "crossed keys give every combination, ordered by the first key and then the next" {
  grid = cross(["b", "a"], cross([7, 5], timeline([2, 1])))
  completed = fill_gaps([("a", (7, 2))], grid, limit: 8, key: row => row, filler: key => key)
  expect completed.entries.map(entry => entry.row) == [
    ("b", (7, 1)),
    ("b", (7, 2)),
    ("b", (5, 1)),
    ("b", (5, 2)),
    ("a", (7, 1)),
    ("a", (7, 2)),
    ("a", (5, 1)),
    ("a", (5, 2)),
  ]

  expect completed.entries.filter(entry => not entry.is_filler).map(entry => entry.row)
    == [("a", (7, 2))]
}

test "a grid needs no timeline, and its values needn't be ordered" {
  grid = cross([some(1), none], listed(Outcome.all))
  completed = fill_gaps([], grid, limit: 6, key: row => row, filler: key => key)
  expect completed.entries.map(entry => entry.row) == [
    (some(1), :won),
    (some(1), :drawn),
    (some(1), :lost),
    (none, :won),
    (none, :drawn),
    (none, :lost),
  ]
}

test "a value that's listed twice keeps its first place, and takes no more of the limit" {
  grid = cross([2, 1, 2], listed([9, 8, 9, 9]))
  completed = fill_gaps([], grid, limit: 4, key: row => row, filler: key => key)
  expect completed.entries.map(entry => entry.row) == [(2, 9), (2, 8), (1, 9), (1, 8)]
}

test "nested keys occur only in the pairings that were observed" {
  rows: List<((Text, Text), Int)> = [
    (("south", "Bath"), 1),
    (("north", "York"), 2),
    (("south", "Bath"), 2),
  ]
  grid = cross(observed(rows, row => row.0), timeline(observed(rows, row => row.1)))
  completed = fill_gaps(rows, grid, limit: 99, key: row => row, filler: key => key)
  expect completed.entries.map(entry => (entry.row, entry.is_filler)) == [
    ((("north", "York"), 1), true),
    ((("north", "York"), 2), false),
    ((("south", "Bath"), 1), false),
    ((("south", "Bath"), 2), false),
  ]
}

test "a shop that was seen in two regions is in both, unless each pairing has a lifetime" {
  north: (Text, Text) = ("north", "Bath")
  south: (Text, Text) = ("south", "Bath")
  rows = [(south, 1), (north, 4)]
  pairings = observed(rows, row => row.0)
  days = timeline([1, 2, 3, 4])

  both = fill_gaps(rows, cross(pairings, days), limit: 99, key: row => row, filler: key => key)
  expect both.entries.map(entry => (entry.row, entry.is_filler)) == [
    ((north, 1), true),
    ((north, 2), true),
    ((north, 3), true),
    ((north, 4), false),
    ((south, 1), false),
    ((south, 2), true),
    ((south, 3), true),
    ((south, 4), true),
  ]

  grid = cross(pairings, days, active: pairing => {
    if pairing == south { Lifetime.until(2) } else { Lifetime.since(3) }
  })

  moved = fill_gaps(rows, grid, limit: 99, key: row => row, filler: key => key)
  expect moved.entries.map(entry => (entry.row, entry.is_filler))
    == [((north, 3), true), ((north, 4), false), ((south, 1), false), ((south, 2), true)]
  expect both.unexpected.is_empty() and moved.unexpected.is_empty()
}

type Region = north | south

test "pairings that are mapped from the rows keep the order that they were first seen in" {
  bath: (Region, Text) = (:south, "Bath")
  york: (Region, Text) = (:north, "York")
  rows = [(bath, 2), (york, 1), (bath, 2)]
  grid = cross(rows.map(row => row.0), timeline([1, 2]))
  completed = fill_gaps(rows, grid, limit: 5, key: row => row, filler: key => key)
  expect completed.entries.map(entry => (entry.row, entry.is_filler)) == [
    ((bath, 1), true),
    ((bath, 2), false),
    ((bath, 2), false),
    ((york, 1), false),
    ((york, 2), true),
  ]

  expect fill_gaps(rows, grid, limit: 4, key: row => row, filler: key => key) fails TooManyRows {
    limit: 4,
  }
}

test "a row is unexpected if any one of its keys is" {
  rows = [(3, 1), (1, 1), (1, 3)]
  completed =
    fill_gaps(rows, cross([1], listed([1])), limit: 3, key: row => row, filler: key => key)
  expect completed.unexpected == [(3, 1), (1, 3)]
}
