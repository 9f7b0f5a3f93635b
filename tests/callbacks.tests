// What the caller's functions are asked, which no result shows. Here a row is just its combination.

import complete {
  Lifetime, TooManyRows, WrongFiller, cross, fill_from_neighbours, fill_gaps, timeline,
}

test "`active` is asked once for each value, however often it's listed" {
  var asked = List<Int>()
  _ = cross([7, 5, 7, 6], timeline([1, 2, 3]), active: shop => {
    asked.push(shop)
    Lifetime.always()
  })

  expect asked == [7, 5, 6]
}

test "`exclude` is asked once about each active combination, and about no other" {
  grid = cross([1, 3], timeline([1, 2, 3]), active: shop => Lifetime.since(shop))
  var asked = List<(Int, Int)>()
  _ = fill_gaps(
    [(1, 1), (3, 1), (9, 9)],
    grid,
    limit: 99,
    key: row => row,
    filler: key => key,
    exclude: key => {
      asked.push(key)
      key == (1, 2)
    },
  )

  expect asked == [(1, 1), (1, 2), (1, 3), (3, 3)]
}

// This is what keeps the memory of a refused call near the limit.
test "a refused call lists at most one round of the last key past the limit" {
  digits = List.filled_by(10, n => n)
  grid = cross(digits, cross(digits, cross(digits, timeline(digits))))
  limit = each(0, 9, 10, 150, 1000, 1550)
  var listed = 0
  expect fill_gaps([], grid, limit, key: row => row, filler: key => key, exclude: _ => {
    listed += 1
    false
  }) fails TooManyRows { .. }

  expect limit < listed <= limit + digits.size
}

test "a wrong filler is refused even if its key is another gap's, and no more are made" {
  var asked = List<Int>()
  expect fill_gaps([], timeline([1, 2, 3]), limit: 3, key: day => day, filler: day => {
    asked.push(day)
    if day == 2 { 3 } else { day }
  }) fails WrongFiller {}

  expect asked == [1, 2]
}

test "for neighbours, `exclude` is also asked about rows, but not those of inactive or unlisted values" {
  grid = cross([1], timeline([5]), active: _ => Lifetime.since(3))
  var asked = List<(Int, Int)>()
  _ = fill_from_neighbours(
    [(1, 2), (1, 4), (9, 4)],
    grid,
    limit: 99,
    key: row => row,
    needs: :nothing,
    filler: (key, _, _) => key,
    exclude: key => {
      asked.push(key)
      false
    },
  )

  expect asked == [(1, 5), (1, 4)]
}
