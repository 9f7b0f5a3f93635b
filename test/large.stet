// Completes a year of sales for 100 shops and 100 products, which is about three million rows.

import complete { Lifetime, TooManyRows, cross, fill_gaps, observed, timeline }
import time { Date }

data Sale { shop: Text, product: Text, day: Date, units: Int }

const count = 100

fn names(kind: Str) -> List<Text> { List.filled_by(count, n => "{kind} {n}") }

fn main() -> u8 {
  first = Date.of(2027, 1, 1) else panic("that's a date")
  last = Date.of(2027, 12, 31) else panic("that's a date")
  days = first.through(last)

  // Each shop sells each product every fifth day, and the rows come in by day.
  var sales = List<Sale>()
  for at in 0..days.size by 5 {
    for shop in names("shop") {
      for product in names("product") {
        sales.push(Sale { shop, product, day: days[at], units: 1 })
      }
    }
  }

  // The shops open on the eleventh day, so the first two days of sales are unexpected.
  opened = days[10]
  grid = cross(
    observed(sales, sale => sale.shop),
    cross(names("product"), timeline(days)),
    active: _ => Lifetime.since(opened),
  )

  wanted_entries = count * count * 355
  wanted_unexpected = count * count * 2
  size = wanted_entries + wanted_unexpected
  for limit in [size - 1, size] {
    start = Clock.monotonic()
    completed = fill_gaps(
      sales,
      grid,
      limit,
      key: sale => (sale.shop, (sale.product, sale.day)),
      filler: ((shop, (product, day))) => Sale { shop, product, day, units: 0 },
    ) catch TooManyRows(_) {
      Console.print("refused a limit of {limit} in {Clock.monotonic() - start}")
      if limit == size { return 1 }
      continue
    }

    Console.print("completed {sales.size} rows to {size} in {Clock.monotonic() - start}")
    is_right = limit == size
      and completed.entries.size == wanted_entries
      and completed.unexpected.size == wanted_unexpected
      and completed.entries.all(entry => entry.is_filler == (entry.row.units == 0))
      and completed.entries.sum(entry => entry.row.units) == sales.size - wanted_unexpected
    if not is_right { return 1 }
  }

  0
}
