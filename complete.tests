// What callers can't see: a lifetime's stretches, what a grid knows of them and how it keeps them,
// and which rows are kept for finding neighbours. The tests of what callers can see are in tests/.

import ./tests/helpers { during }

fn ends(lifetime: Lifetime<Int>) -> List<(Int?, Int?)> {
  lifetime.stretches.map(stretch => (stretch.first, stretch.last))
}

test "spans that overlap or share an end are one stretch, and any others stay apart" {
  expect ends(during([(3, 9), (1, 3)])) == [(1, 9)]
  expect ends(during([(4, 9), (1, 3)])) == [(1, 3), (4, 9)]
  expect ends(during([(7, 9), (1, 4), (2, 2), (4, 7)])) == [(1, 9)]
  expect ends(Lifetime.during([Span { first: 3 }, Span { last: 1 }, Span { last: 3 }]))
    == [(none, none)]
}

test "an overlap has the breaks of both lifetimes" {
  both = during([(1, 3), (4, 9)]).overlap(during([(0, 5), (6, 7), (9, 12)]))
  expect ends(both) == [(1, 3), (4, 5), (6, 7), (9, 9)]
  expect ends(both.overlap(Lifetime.always())) == ends(both)
}

test "a grid knows of breaks between its times, and beyond them" {
  grid = cross([0], timeline([2, 8]), active: _ => during([(1, 3), (4, 9), (10, 12)]))
  expect grid.stays_active((0, 8), each(4, 8, 9))
  expect not grid.stays_active((0, 8), each(2, 3, 10, 13))
  expect not grid.stays_active((1, 8), 8)
}

test "a grid knows of stretches that have none of its times" {
  history = during([(-9, 0), (1, 3), (4, 5), (6, 9), (10, 12)])
  grid = cross([0], timeline(each([2, 8].list(), List<Int>())), active: _ => history)
  day = each(-10..=13)
  expect grid.stays_active((0, day), day) == (-9 <= day <= 12)
}

test "values share an equal lifetime wherever they're listed, and each still has its own" {
  grid = cross(each([0, 1, 2, 3], [0, 2, 1, 3]), timeline([5]), active: n => Lifetime.since(n / 2))
  expect grid.lifetimes.size == 2
  expect [0, 1, 2, 3].map(n => grid.stays_active((n, 5), 0)) == [true, true, false, false]
}

// The rows that are kept to be searched for neighbours, by their indexes. A row is a combination.
fn kept_rows<G: Grid>(rows: [G.Key], grid: G) -> List<Size> {
  placed = place_within_limit(rows, grid, 9999, row => row, _ => false)
  history = survey(rows, placed.is_placed, grid, row => row, _ => false).history
  history.values().flat_map(stamps => stamps.map(stamp => stamp.1)).sorted()
}

test "the prices of products that have ended aren't kept for finding neighbours" {
  products = cross([0, 1, 2], timeline([360, 361, 362]), active: product => {
    if product == 0 { Lifetime.always() } else { Lifetime.until(330) }
  })

  rows = [(7, (1, 10)), (7, (0, 20)), (8, (2, 30)), (8, (0, 40))]
  expect kept_rows(rows, cross([7, 8], products)) == [1, 3]
}

type Day = Int where 0 <= it <= 11

fn during_drawn(spans: [(Day, Day)]) -> Lifetime<Int> {
  during(spans.map(((first, length)) => (Int(first), first + length / 2)))
}

fn joins(lifetime: Lifetime<Int>, a: Int, b: Int) -> Bool {
  lifetime.stretches.any(stretch => stretch.has(a) and stretch.has(b))
}

test "a row is kept just if no key has a break between it and some listed time" (
  shop_spans: List<(Day, Day)>,
  product_spans: List<(Day, Day)>,
  days: List<Day>,
) {
  shop = during_drawn(shop_spans)
  product = during_drawn(product_spans)
  rows = List.filled_by(17, day => (0, (0, day)))
  for times in [days.map(day => Int(day)), days.first_items(1).map(day => Int(day))] {
    grid = cross([0], cross([0], timeline(times), active: _ => product), active: _ => shop)
    expect kept_rows(rows, grid).map(at => Int(at)) == rows.map(row => row.1.1).filter(day => {
      times.any(time => joins(shop, day, time) and joins(product, day, time))
    })
  }
}
