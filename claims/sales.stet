// `fill_gaps` on shops by products by days, with lifetimes and exclusions.

part of proved

pub data Sale { shop: Text, product: Int, day: Int, units: Int }

fn no_sale(shop: Str, product: Int, day: Int) -> Sale { Sale { shop, product, day, units: 0 } }

// The harm that must never happen, from the caller's own lists to the result, with no word of
// grids: a made-up sale that couldn't have taken place, or that stands beside a real one.
pub fn complete_sales(
  sales: [Sale],
  shops: Map<Text, Lifetime<Int>>,
  products: Map<Int, Lifetime<Int>>,
  days: [Int],
  impossible: Set<(Text, (Int, Int))>,
  limit: Int,
) -> Completed<Sale> {
  claim if succeeds {
    every entry in result.entries {
      if entry.is_filler {
        days.has(entry.row.day)
          and shops.get(entry.row.shop) is some(open)
          and open.covers(entry.row.day)
          and products.get(entry.row.product) is some(stocked)
          and stocked.covers(entry.row.day)
          and not impossible.has((entry.row.shop, (entry.row.product, entry.row.day)))
          and not any sale in sales {
            sale.shop == entry.row.shop
              and sale.product == entry.row.product
              and sale.day == entry.row.day
          }
      }
    }
  }

  // The caller's own function isn't even asked for such a sale, and none that it makes is dropped.
  claim before no_sale(shop, product, day) {
    days.has(day)
      and shops.get(shop) is some(open)
      and open.covers(day)
      and products.get(product) is some(stocked)
      and stocked.covers(day)
      and not impossible.has((shop, (product, day)))
      and not any sale in sales {
        sale.shop == shop and sale.product == product and sale.day == day
      }
  }

  claim if succeeds {
    no_sale.calls.size == result.entries.count(entry => entry.is_filler)
  }

  // Only the limit can refuse it, and then no sale has been made up.
  claim succeeds or fails TooManyRows(_)
  claim if fails TooManyRows(_) { no_sale never called }

  // Nor is a day on which a sale could have taken place left out, which would skew an average.
  claim if succeeds {
    every shop, open in shops {
      every product, stocked in products {
        every day in days {
          if open.covers(day)
              and stocked.covers(day)
              and not impossible.has((shop, (product, day))) {
            any entry in result.entries {
              entry.row.shop == shop and entry.row.product == product and entry.row.day == day
            }
          }
        }
      }
    }
  }

  by_product = cross(
    products.keys(),
    timeline(days),
    active: product => products.get(product) else Lifetime.always(),
  )
  grid = cross(shops.keys(), by_product, active: shop => shops.get(shop) else Lifetime.always())
  fill_gaps(
    sales,
    grid,
    limit,
    key: sale => (sale.shop, (sale.product, sale.day)),
    filler: ((shop, (product, day))) => no_sale(shop, product, day),
    exclude: combination => impossible.has(combination),
  )
}
