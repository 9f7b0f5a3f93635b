// Tests aren't optimized, so each copy that the code asks for is really made. Copying a large
// neighbour for each gap would make these run out of time.

import complete { cross, fill_from_neighbours, timeline }

data Line { product: Text, units: Int }
data Stock { shop: Int, hour: Int, total: Int, lines: List<Line> }

fn numbers(count: Int) -> List<Int> { List.filled_by(count, n => n) }
fn key(row: Stock) -> (Int, Int) { (row.shop, row.hour) }

fn lines(count: Int) -> List<Line> {
  List.filled_by(count, n => Line { product: "product {n}", units: 1 })
}

test "a stocktake's lines cost nothing when only its total is carried forward" {
  rows =
    numbers(80).map(n => Stock { shop: n / 4, hour: n % 4 * 2190, total: n, lines: lines(20_000) })
  completed = fill_from_neighbours(
    rows,
    cross(numbers(20), timeline(numbers(8760))),
    limit: 20 * 8760,
    key,
    needs: :previous,
    filler: ((shop, hour), last, _) => Stock { shop, hour, total: last?.total else -1, lines: [] },
  )

  expect completed.entries.map(entry => entry.row.total) == numbers(20 * 8760).map(n => n / 2190)
  expect completed.entries.filter(entry => not entry.is_filler).map(entry => entry.row) == rows
  expect completed.open_gaps.is_empty()
}
