// Fills a million gaps from neighbours that are far away, or lie among many rows or many breaks.
// Walking from each gap to its neighbour would take hours.

import complete { Lifetime, PartlyCompleted, Span, cross, fill_from_neighbours, timeline }

data Price { shop: Text, product: Text, day: Int, pence: Int }
type Prices = PartlyCompleted<Price, (Text, (Text, Int))>
data NoPrice {}

const days = 1_000_000

fn price(day: Int, pence: Int) -> Price { Price { shop: "Bath", product: "tea", day, pence } }

fn carry(rows: [Price], open: Lifetime<Int>, is_closed: fn(Int) -> Bool) -> Prices {
  start = Clock.monotonic()
  all_days = timeline(List.filled_by(days, n => n + 1))
  completed = fill_from_neighbours(
    rows,
    cross(["Bath"], cross(["tea"], all_days), active: _ => open),
    limit: days + rows.size,
    key: row => (row.shop, (row.product, row.day)),
    needs: :previous,
    filler: ((_, (_, day)), previous, _) => Price { ..(previous else fail NoPrice {}), day },
    exclude: ((_, (_, day))) => is_closed(day),
  )

  Console.print(
    "completed {rows.size} rows to {completed.entries.size} in {Clock.monotonic() - start}"
  )
  completed
}

fn carries_one_price() -> Bool {
  completed = carry([price(0, 100)], Lifetime.always(), _ => false)
  completed.entries.size == days
    and completed.entries.all(entry => entry.is_filler and entry.row.pence == 100)
    and completed.open_gaps.is_empty()
    and completed.off_timeline == [price(0, 100)]
    and completed.unexpected.is_empty()
}

fn passes_over_excluded_rows() -> Bool {
  rows = List.filled_by(days, n => price(-n, 999)) + [price(-days, 100)]
  completed = carry(rows, Lifetime.always(), day => -days < day <= 0)
  completed.entries.size == days
    and completed.entries.all(entry => entry.row.pence == 100)
    and completed.unexpected == rows.first_items(days)
    and completed.off_timeline == [price(-days, 100)]
}

// Each stretch has four days, and a price on the second.
fn stops_at_each_break() -> Bool {
  count = days / 4
  open =
    Lifetime.during(List.filled_by(count, n => Span<Int> { first: 4 * n + 1, last: 4 * n + 4 }))
  completed = carry(List.filled_by(count, n => price(4 * n + 2, n)), open, _ => false)
  completed.open_gaps.map(gap => gap.1.1) == List.filled_by(count, n => 4 * n + 1)
    and completed.entries.size == days - count
    and completed.entries.all(entry => entry.row.pence == (entry.row.day - 1) / 4)
}

fn main() -> u8 {
  if carries_one_price() and passes_over_excluded_rows() and stops_at_each_break() { 0 } else { 1 }
}
