// Filling a gap from its neighbours. Rows are written as (day, price), and are Bath's tea unless a
// test says otherwise.

import complete {
  Lifetime, Needs, PartlyCompleted, TooManyRows, WrongFiller, cross, fill_from_neighbours, listed,
  timeline,
}
import ./helpers { days, during }
import ./prices {
  Combination, Price, Prices, at, bath, bath_and_york, carry, copied, fillers, just_bath, key, tea,
  tea_on,
}

fn brief(row: Price) -> (Int, Int) { (row.day, row.pence) }

fn open_days<Shop>(completed: PartlyCompleted<Price, (Shop, (Text, Int))>) -> List<Int> {
  completed.open_gaps.map(gap => gap.1.1)
}

fn fill(
  rows: [(Int, Int)],
  times: [Int],
  needs: Needs,
  filler: fn(Combination, Price?, Price?) -> Price,
) -> Prices {
  fill_from_neighbours(bath(rows), cross(just_bath, tea_on(times)), limit: 99, key, needs, filler)
}

type Given = (Int, (Int, Int)?, (Int, Int)?)

// Returns each gap's day and neighbours, as a filler that needs nothing is given them.
fn given(rows: [(Int, Int)], times: [Int]) -> List<Given> {
  var calls = List<Given>()
  completed = fill(rows, times, :nothing, ((shop, (product, day)), previous, next) => {
    calls.push((day, previous.map(brief), next.map(brief)))
    Price { shop, product, day, pence: 0 }
  })

  expect completed.open_gaps.is_empty()
  calls
}

test "a price is carried forward in its own series, and open gaps count toward the limit" {
  grid = cross(bath_and_york, tea_on(days(1, 6)))
  rows = bath([(2, 100), (5, 130)])
  completed = fill_from_neighbours(rows, grid, limit: 12, key, needs: :previous, filler: carry)
  expect completed.entries.map(entry => entry.row)
    == bath([(2, 100), (3, 100), (4, 100), (5, 130), (6, 130)])
  expect completed.entries.map(entry => entry.is_filler) == [false, true, true, false, true]
  expect completed.open_gaps.map(gap => "{gap.0} {gap.1.1}").join(", ")
    == "Bath 1, York 1, York 2, York 3, York 4, York 5, York 6"
  expect completed.unexpected.is_empty()

  expect fill_from_neighbours(rows, grid, limit: 11, key, needs: :previous, filler: (_, _, _) => {
    panic("a refused call makes no filler")
  }) fails TooManyRows { limit: 11 }
}

test "a filler that needs both neighbours can draw a straight line" {
  completed = fill([(2, 100), (5, 130)], days(1, 6), :both, ((_, (_, day)), previous, next) => {
    (some(a), some(b)) = (previous, next) else panic("the filler needs both")
    Price { ..a, day, pence: a.pence + (b.pence - a.pence) * (day - a.day) / (b.day - a.day) }
  })

  expect fillers(completed) == bath([(3, 110), (4, 120)])
  expect open_days(completed) == [1, 6]
}

test "a filler that needs the next row can carry it back" {
  completed = fill([(2, 100), (5, 130)], days(1, 6), :next, (gap, _, next) => copied(next, gap.1.1))
  expect fillers(completed) == bath([(1, 100), (3, 130), (4, 130)])
  expect open_days(completed) == [6]
}

test "a filler that needs nothing is given what there is" {
  expect given([(2, 100), (5, 130)], days(1, 6))
    == [(1, none, (2, 100)), (3, (2, 100), (5, 130)), (4, (2, 100), (5, 130)), (6, (5, 130), none)]
}

test "rows that are off the timeline are neighbours, and have a list of their own" {
  rows = [(20, 150), (3, 90), (12, 120), (1, 80)]
  expect given(rows, [10, 11, 14, 15]) == [
    (10, (3, 90), (12, 120)),
    (11, (3, 90), (12, 120)),
    (14, (12, 120), (20, 150)),
    (15, (12, 120), (20, 150)),
  ]
  expect given(rows, [14]) == [(14, (12, 120), (20, 150))]

  completed = fill(rows, [10, 11, 14, 15], :previous, carry)
  expect fillers(completed) == bath([(10, 90), (11, 90), (14, 120), (15, 120)])
  expect completed.off_timeline == bath(rows)
  expect completed.unexpected.is_empty()
}

test "of rows at one time, the previous is the last that came in, and the next is the first" {
  rows = [(3, 30), (1, 10), (3, 31), (1, 11)]
  expect given(rows, days(1, 3)) == [(2, (1, 11), (3, 30))]
  completed = fill(rows, days(1, 3), :previous, carry)
  expect completed.entries.map(entry => brief(entry.row))
    == [(1, 10), (1, 11), (2, 11), (3, 30), (3, 31)]
  expect fillers(completed) == bath([(2, 11)])
}

type Owner = region | shop | product

// Only the owner has these spans, and the other keys are always active.
fn carried_during(
  owner: Owner,
  spans: [(Int, Int)],
  times: [Int],
) -> PartlyCompleted<Price, ((Text, Text), (Text, Int))> {
  [region, shop, product] = Owner.all.map(other => if other == owner {
    during(spans)
  } else {
    Lifetime.always()
  }) else panic("there are three")

  pairings: List<(Text, Text)> = [("south", "Bath")]
  fill_from_neighbours(
    bath([(2, 100), (5, 500), (8, 130)]),
    cross(
      pairings,
      cross(tea, timeline(times), active: _ => product),
      active: _ => region.overlap(shop),
    ),
    limit: 99,
    key: row => (("south", row.shop), (row.product, row.day)),
    needs: :previous,
    filler: (gap, previous, _) => copied(previous, gap.1.1),
  )
}

test "nothing is carried across a closure, or from a row inside it" {
  owner = each(Owner.all)
  completed = carried_during(owner, [(1, 3), (6, 9)], days(1, 9))
  expect fillers(completed) == bath([(3, 100), (9, 130)])
  expect open_days(completed) == [1, 6, 7]
  expect completed.unexpected == bath([(5, 500)])
  expect open_days(carried_during(owner, [(1, 3), (6, 9)], days(6, 9))) == [6, 7]
}

test "spans on consecutive days have a break between them" {
  completed = carried_during(each(Owner.all), [(1, 3), (4, 9)], days(1, 9))
  expect fillers(completed) == bath([(3, 100), (6, 500), (7, 500), (9, 130)])
  expect open_days(completed) == [1, 4]
}

test "spans that share an end are one stretch" {
  completed = carried_during(each(Owner.all), [(1, 3), (3, 9)], days(1, 9))
  expect fillers(completed) == bath([(3, 100), (4, 100), (6, 500), (7, 500), (9, 130)])
  expect open_days(completed) == [1]
}

test "a stretch reaches through spans that have none of the timeline's days" {
  completed = carried_during(each(Owner.all), [(20, 30), (8, 10), (10, 20)], [30])
  expect fillers(completed) == bath([(30, 130)])
}

test "an excluded row is passed over, on the timeline or off it" {
  times = each(days(1, 5), [1, 2, 4, 5].list())
  completed = fill_from_neighbours(
    bath([(1, 100), (3, 999)]),
    cross(just_bath, tea_on(times)),
    limit: 99,
    key,
    needs: :previous,
    filler: carry,
    exclude: ((_, (_, day))) => day == 3,
  )

  expect fillers(completed) == bath([(2, 100), (4, 100), (5, 100)])
  expect completed.open_gaps.is_empty()
  expect completed.unexpected == bath([(3, 999)])
  expect completed.off_timeline.is_empty()
}

fn carried_if(rows: [(Int, Int)], is_near: fn(Int, Int) -> Bool) -> Prices {
  grid = cross(just_bath, tea_on(days(1, 6)))
  fill_from_neighbours(
    bath(rows),
    grid,
    limit: 99,
    key,
    needs: :previous,
    filler: carry,
    is_near: is_near,
  )
}

test "a neighbour that isn't near enough is absent" {
  completed = carried_if([(1, 100)], (neighbour, gap) => (gap - neighbour).abs() <= 2)
  expect fillers(completed) == bath([(2, 100), (3, 100)])
  expect open_days(completed) == [4, 5, 6]
}

test "no farther row is tried in place of one that isn't near enough" {
  completed = carried_if([(1, 100), (3, 130)], (neighbour, _) => neighbour != 3)
  expect fillers(completed) == bath([(2, 100)])
  expect open_days(completed) == [4, 5, 6]
}

test "each gap is given just its own shop's neighbours, as they come near and fall behind" {
  rows = at("York", [(5, 55)]) + bath([(1, 10), (5, 50)])
  var calls = List<(Text, Int, Price?, Price?)>()
  completed = fill_from_neighbours(
    rows,
    cross(bath_and_york, tea_on(days(1, 7))),
    limit: 99,
    key,
    needs: :nothing,
    filler: ((shop, (product, day)), previous, next) => {
      calls.push((shop, day, previous, next))
      Price { shop, product, day, pence: 0 }
    },
    is_near: (neighbour, gap) => gap - 1 <= neighbour <= gap + 2,
  )

  expect calls == [
    ("Bath", 2, rows[1], none),
    ("Bath", 3, none, rows[2]),
    ("Bath", 4, none, rows[2]),
    ("Bath", 6, rows[2], none),
    ("Bath", 7, none, none),
    ("York", 1, none, none),
    ("York", 2, none, none),
    ("York", 3, none, rows[0]),
    ("York", 4, none, rows[0]),
    ("York", 6, rows[0], none),
    ("York", 7, none, none),
  ]

  expect completed.entries.size == 14 and completed.open_gaps.is_empty()
}

test "with no timeline, no gap has a neighbour" {
  grid = cross([0], listed([1, 2, 3]))
  needs = each(Needs.previous, Needs.next)
  completed = fill_from_neighbours(
    [(0, 1), (0, 3)],
    grid,
    limit: 3,
    key: row => row,
    needs,
    filler: (gap, _, _) => gap,
  )
  expect completed.open_gaps == [(0, 2)]
}

data NoPrice { day: Int }

test "a filler's key is checked, and its own failure reaches the caller" {
  grid = timeline([1, 2, 3])
  expect fill_from_neighbours(
    [1],
    grid,
    limit: 3,
    key: day => day,
    needs: :previous,
    filler: (_, previous, _) => previous else 0,
  ) fails WrongFiller {}
  expect fill_from_neighbours(
    [1],
    grid,
    limit: 3,
    key: day => day,
    needs: :previous,
    filler: (day, _, next) => next else fail NoPrice { day },
  ) fails NoPrice { day: 2 }
}

test "a row that's none isn't taken for an absent neighbour or an open gap" {
  rows: List<Int?> = [each(none, some(1))]
  completed = fill_from_neighbours(
    rows,
    timeline([0, 1]),
    limit: 2,
    key: row => row else 0,
    needs: if rows[0] is none { :previous } else { :next },
    filler: (day, _, _) => if day == 0 { none } else { some(day) },
  )

  expect completed.entries.map(entry => entry.row) == [none, some(1)]
}
