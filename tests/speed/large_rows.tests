// Tests aren't optimized, so each copy that the code asks for is really made. Copying a large
// neighbour for each gap would make these run out of time.

import complete { Needs, cross, fill_from_neighbours, timeline }
import ../helpers { numbers }

data Line { product: Text, units: Int }
data Stock { shop: Int, hour: Int, total: Int, lines: List<Line> }

fn key(row: Stock) -> (Int, Int) { (row.shop, row.hour) }

fn lines(count: Int) -> List<Line> {
  List.filled_by(count, n => Line { product: "product {n}", units: 1 })
}

test "a stocktake's lines cost nothing when only its total is carried forward" {
  rows =
    numbers(80).map(n => Stock { shop: n / 4, hour: n % 4 * 2190, total: n, lines: lines(20_000) })
  completed = fill_from_neighbours(
    rows,
    cross(numbers(20), timeline(numbers(8760))),
    limit: 20 * 8760,
    key,
    needs: :previous,
    filler: ((shop, hour), last, _) => Stock { shop, hour, total: last?.total else -1, lines: [] },
  )

  expect completed.entries.map(entry => entry.row.total) == numbers(20 * 8760).map(n => n / 2190)
  expect completed.entries.filter(entry => not entry.is_filler).map(entry => entry.row) == rows
  expect completed.open_gaps.is_empty()
}

// Its total says which neighbours it was given.
fn summed(gap: (Int, Int), previous: Stock?, next: Stock?) -> Stock {
  Stock {
    shop: gap.0,
    hour: gap.1,
    total: (previous?.total else 0) + (next?.total else 0),
    lines: [],
  }
}

// A closure can take a neighbour in ways that a named function can't, so this has one of those.
test "large neighbours give what small ones do, as quickly, however they come and go" {
  needs = each(Needs.all)
  is_fickle = each(false, true)
  grid = cross([0, 1], timeline(numbers(30_000)))

  // The rows are before the timeline, on it, tied and after it, and shop 1 has only the last.
  places = [(0, -1), (0, 9000), (0, 9000), (0, 20_000), (0, 30_000), (1, 30_000)]
  [small, large] = [0, 100_000].map(size => {
    completed = fill_from_neighbours(
      List.filled_by(places.size, n => {
        Stock { shop: places[n].0, hour: places[n].1, total: 1 << n, lines: lines(size) }
      }),
      grid,
      limit: 99_000,
      key,
      needs,
      filler: summed,
      is_near: (neighbour, gap) => not is_fickle
        or gap % (if neighbour < gap { 2 } else { 3 }) == 0,
    )

    (completed.entries.map(entry => (key(entry.row), entry.row.total)), completed.open_gaps)
  }) else panic("there are two")

  expect large == small
}
