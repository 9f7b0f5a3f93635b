// What becomes of the caller's rows and fillers, mostly on a grid of one key.

import complete { Completed, Entry, WrongFiller, cross, fill_gaps, timeline }
import ./prices { Price, at, bath, bath_and_york, key, tea_on }

data Reading { day: Int, value: Int }

fn reading(day: Int, value: Int) -> Reading { Reading { day, value } }

fn real(day: Int, value: Int) -> Entry<Reading> {
  Entry { row: reading(day, value), is_filler: false }
}

fn filled(day: Int) -> Entry<Reading> { Entry { row: reading(day, 0), is_filler: true } }

fn fill_days(readings: [Reading], days: [Int]) -> Completed<Reading> {
  fill_gaps(
    readings,
    timeline(days),
    limit: 99,
    key: row => row.day,
    filler: day => reading(day, 0),
  )
}

test "each gap gets a marked filler, and the rows come back in order" {
  completed = fill_days([reading(3, 30), reading(1, 10)], [1, 2, 3, 4])
  expect completed.entries == [real(1, 10), filled(2), real(3, 30), filled(4)]
  expect completed.unexpected.is_empty()
}

test "a real row that looks like a filler isn't marked" {
  expect fill_days([reading(1, 0)], [1, 2]).entries == [real(1, 0), filled(2)]
}

test "rows that share a combination are all kept, in the order that they came in" {
  completed = fill_days([reading(2, 9), reading(1, 5), reading(2, 7), reading(2, 9)], [1, 2])
  expect completed.entries == [real(1, 5), real(2, 9), real(2, 7), real(2, 9)]
}

test "unexpected rows are returned apart, in the order that they came in" {
  completed = fill_days([reading(9, 1), reading(1, 2), reading(0, 3), reading(9, 1)], [1])
  expect completed.entries == [real(1, 2)]
  expect completed.unexpected == [reading(9, 1), reading(0, 3), reading(9, 1)]
}

test "a timeline may be given out of order, and with repeats" {
  expect fill_days([], [3, 1, 3, 2, 1]).entries == [filled(1), filled(2), filled(3)]
}

test "an empty timeline expects nothing" {
  expect fill_days([reading(1, 1)], []) == Completed { entries: [], unexpected: [reading(1, 1)] }
}

test "a filler is asked for once for each gap, in order" {
  var asked = List<Int>()
  _ = fill_gaps(
    [reading(2, 1)],
    timeline([1, 2, 3]),
    limit: 99,
    key: row => row.day,
    filler: day => {
      asked.push(day)
      reading(day, 0)
    },
  )

  expect asked == [1, 3]
}

test "the rows of a completed list come back as they are, and none is marked" {
  grid = cross(bath_and_york, tea_on([1, 2]))
  first = fill_gaps(
    bath([(2, 5), (9, 7)]),
    grid,
    limit: 5,
    key,
    filler: ((shop, (product, day))) => { Price { shop, product, day, pence: 0 } },
  )

  rows = first.entries.map(entry => entry.row)
  expect rows == bath([(1, 0), (2, 5)]) + at("York", [(1, 0), (2, 0)])
  expect first.entries.map(entry => entry.is_filler) == [true, false, true, true]

  again = fill_gaps(rows, grid, limit: 4, key, filler: _ => panic("there's no gap"))
  expect again.entries == rows.map(row => Entry { row, is_filler: false })
  expect again.unexpected.is_empty()
}

test "a filler with the wrong key is refused" {
  expect fill_gaps(
    [reading(1, 1)],
    timeline([1, 2]),
    limit: 99,
    key: row => row.day,
    filler: _ => reading(7, 0),
  ) fails WrongFiller {}
}

expect "{WrongFiller {}}" == "a filler doesn't have the key that it was made for"

data NoEstimate { day: Int }

test "the filler's own failure reaches the caller" {
  expect fill_gaps(
    [reading(1, 1)],
    timeline([1, 2, 3]),
    limit: 99,
    key: row => row.day,
    filler: day => { fail NoEstimate { day } },
  ) fails NoEstimate { day: 2 }
}
