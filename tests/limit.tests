// The limit on the size of the output. Here a row is just its day.

import complete { TooManyRows, fill_gaps, timeline }

// Returns how many fillers were made, and whether the call was refused.
fn attempt(rows: [Int], days: [Int], limit: Int) -> (Int, Bool) {
  var made = 0
  _ = fill_gaps(rows, timeline(days), limit, key: day => day, filler: day => {
    made += 1
    day
  }) catch TooManyRows(refusal) {
    expect refusal.limit == limit
    return (made, true)
  }

  (made, false)
}

test "exactly the limit is allowed, and one more is refused before any filler is made" {
  expect attempt([2], [1, 2, 3], 3) == (2, false)
  expect attempt([2], [1, 2, 3], 2) == (0, true)
}

test "repeated rows count toward the limit" {
  expect attempt([2, 2], [1, 2, 3], 4) == (2, false)
  expect attempt([2, 2], [1, 2, 3], 3) == (0, true)
}

test "unexpected rows count toward the limit" {
  expect attempt([9], [1, 2, 3], 4) == (3, false)
  expect attempt([9], [1, 2, 3], 3) == (0, true)
}

test "rows that are over the limit by themselves are refused" {
  expect attempt([1, 1, 1], [1], 2) == (0, true)
}

test "the ends of the limit's range" {
  expect attempt([], [], 0) == (0, false)
  expect attempt([], [], each(-1, Int.min_value())) == (0, true)
  expect attempt([1], [1, 2], Int.max_value()) == (1, false)
}

expect "{TooManyRows { limit: 7 }}" == "the completed list would have more rows than its limit of 7"
