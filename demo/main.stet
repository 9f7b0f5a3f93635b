// Completes four days of sales, and shows what the missing days had done to the average.

import complete { Lifetime, cross, fill_gaps, observed, timeline }
import time { Date }

data Sale { region: Text, shop: Text, product: Text, day: Date, units: Int }

fn march(day: Int) -> Date { Date.of(2027, 3, day) else panic("March has 31 days") }

fn recorded_sales() -> List<Sale> {
  [
    Sale { region: "south", shop: "Bath", product: "tea", day: march(1), units: 6 },
    Sale { region: "north", shop: "York", product: "tea", day: march(1), units: 1 },
    Sale { region: "south", shop: "Bath", product: "ice", day: march(2), units: 9 },
    Sale { region: "north", shop: "York", product: "tea", day: march(4), units: 4 },
    Sale { region: "south", shop: "Bath", product: "tea", day: march(4), units: 3 },
  ]
}

fn complete_sales(sales: [Sale]) -> complete.Completed<Sale> {
  days = timeline(march(1).through(march(4)))

  // Any product may be sold on any day, but ice was dropped after the 2nd.
  dropped = march(2)
  products = cross(["ice", "tea"], days, active: product => {
    if product == "ice" { Lifetime.until(dropped) } else { Lifetime.always() }
  })

  // A shop is only in the region where it was seen, and York opened on the 2nd.
  opened = march(2)
  shops = observed(sales, sale => (sale.region, sale.shop))
  grid = cross(shops, products, active: ((_, shop)) => {
    if shop == "York" { Lifetime.since(opened) } else { Lifetime.always() }
  })

  fill_gaps(
    sales,
    grid,
    limit: 10_000,
    key: sale => ((sale.region, sale.shop), (sale.product, sale.day)),
    filler: (((region, shop), (product, day))) => Sale { region, shop, product, day, units: 0 },
    // It has no freezer.
    exclude: (((_, shop), (product, _))) => shop == "York" and product == "ice",
  )
}

fn line(sale: Sale) -> Text {
  "{sale.region} {sale.shop} {sale.product} {sale.day} {sale.units}"
}

fn average(sales: [Sale]) -> Text {
  (F64(sales.sum(sale => sale.units)) / F64(sales.size)).to_fixed(2)
}

fn main() {
  completed = complete_sales(recorded_sales())
  for entry in completed.entries {
    Console.print(line(entry.row) + if entry.is_filler { " (filler)" } else { "" })
  }

  for sale in completed.unexpected { Console.print("unexpected: {line(sale)}") }

  real = completed.entries.filter(entry => not entry.is_filler).map(entry => entry.row)
  all = completed.entries.map(entry => entry.row)
  Console.print("average: {average(real)} without the fillers, {average(all)} with them")
}
