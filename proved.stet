// Generic code is proved for the types and closures that the package gives it, so this file calls
// it with some whose answers can be anything. It has no "pub module" line, so the package's users
// can't import it.

import ./complete {
  Completed, Lifetime, TooManyRows, cross, fill_gaps, is_expected, is_listed_before, listed,
  observed, timeline,
}

pub data Sale { shop: Text, product: Int, day: Int, units: Int }

fn no_sale(shop: Str, product: Int, day: Int) -> Sale { Sale { shop, product, day, units: 0 } }

// The harm that must never happen, from the caller's own lists to the result, with no word of
// grids: a made-up sale that couldn't have taken place, or that stands beside a real one.
pub fn complete_sales(
  sales: [Sale],
  shops: Map<Text, Lifetime<Int>>,
  products: Map<Int, Lifetime<Int>>,
  days: [Int],
  impossible: Set<(Text, (Int, Int))>,
  limit: Int,
) -> Completed<Sale> {
  claim if succeeds {
    every entry in result.entries {
      if entry.is_filler {
        days.has(entry.row.day)
          and shops.get(entry.row.shop) is some(open)
          and open.covers(entry.row.day)
          and products.get(entry.row.product) is some(stocked)
          and stocked.covers(entry.row.day)
          and not impossible.has((entry.row.shop, (entry.row.product, entry.row.day)))
          and not any sale in sales {
            sale.shop == entry.row.shop
              and sale.product == entry.row.product
              and sale.day == entry.row.day
          }
      }
    }
  }

  // The caller's own function isn't even asked for such a sale, and none that it makes is dropped.
  claim before no_sale(shop, product, day) {
    days.has(day)
      and shops.get(shop) is some(open)
      and open.covers(day)
      and products.get(product) is some(stocked)
      and stocked.covers(day)
      and not impossible.has((shop, (product, day)))
      and not any sale in sales {
        sale.shop == shop and sale.product == product and sale.day == day
      }
  }

  claim if succeeds {
    no_sale.calls.size == result.entries.count(entry => entry.is_filler)
  }

  // Only the limit can refuse it, and then no sale has been made up.
  claim succeeds or fails TooManyRows(_)
  claim if fails TooManyRows(_) { no_sale never called }

  // Nor is a day on which a sale could have taken place left out, which would skew an average.
  claim if succeeds {
    every shop, open in shops {
      every product, stocked in products {
        every day in days {
          if open.covers(day)
              and stocked.covers(day)
              and not impossible.has((shop, (product, day))) {
            any entry in result.entries {
              entry.row.shop == shop and entry.row.product == product and entry.row.day == day
            }
          }
        }
      }
    }
  }

  by_product = cross(
    products.keys(),
    timeline(days),
    active: product => products.get(product) else Lifetime.always(),
  )
  grid = cross(shops.keys(), by_product, active: shop => shops.get(shop) else Lifetime.always())
  fill_gaps(
    sales,
    grid,
    limit,
    key: sale => (sale.shop, (sale.product, sale.day)),
    filler: ((shop, (product, day))) => no_sale(shop, product, day),
    exclude: combination => impossible.has(combination),
  )
}

// A shop is nested in its region. The amount is a float, so that "unchanged" covers a value that
// isn't equal to itself.
pub data Takings { region: Text, shop: Int, day: Int, amount: F64 }

// A region and a shop, and then a day.
pub type ShopDay = ((Text, Int), Int)

pub spec fn Takings.shop_day(self) -> ShopDay { ((@region, @shop), @day) }

pub data Calendar {
  days: List<Int>,
  regions: Map<Text, Lifetime<Int>>,
  shops: Map<Int, Lifetime<Int>>,
}

// A region or a shop that has no lifetime is always open.
pub spec fn Calendar.are_open(self, region: Text, shop: Int, day: Int) -> Bool {
  opaque
  (if @regions.get(region) is some(open) { open.covers(day) })
    and (if @shops.get(shop) is some(open) { open.covers(day) })
}

// The shop was seen in this region, and both were open that day.
pub spec fn could_trade(wanted: ShopDay, takings: [Takings], calendar: Calendar) -> Bool {
  ((region, shop), day) = wanted
  (any seen in takings { seen.region == region and seen.shop == shop })
    and calendar.days.has(day)
    and calendar.are_open(region, shop, day)
}

// The rules for keys that occur only in observed pairings, again from the caller's own lists to the
// result.
pub fn complete_takings(takings: [Takings], calendar: Calendar, limit: Int) -> Completed<Takings> {
  // No shop is put in a region where it wasn't seen, or given a day when either was closed.
  claim if succeeds {
    every entry in result.entries { could_trade(entry.row.shop_day(), takings, calendar) }
  }

  // Each pairing that was seen has all the days when both were open.
  claim if succeeds {
    every wanted: ShopDay {
      if could_trade(wanted, takings, calendar) {
        any entry in result.entries { entry.row.shop_day() == wanted }
      }
    }
  }

  // No real row is lost, changed, doubled or marked, and no made-up one passes for real.
  claim if succeeds {
    every row: Takings {
      result.entries.count(entry => not entry.is_filler and identical(entry.row, row))
          + result.unexpected.count_of(row)
        == takings.count_of(row)
    }
  }

  // A row is only set aside if the shop couldn't have traded that day.
  claim if succeeds {
    every row in result.unexpected { not could_trade(row.shop_day(), takings, calendar) }
  }

  // The entries are sorted by region, then shop, then day, and a filler has its day to itself.
  claim if succeeds {
    every i, later in result.entries {
      every earlier in result.entries[..i] {
        if earlier.is_filler or later.is_filler {
          earlier.row.shop_day() < later.row.shop_day()
        } else {
          earlier.row.shop_day() <= later.row.shop_day()
        }
      }
    }
  }

  claim succeeds or fails TooManyRows(_)
  claim if succeeds { result.entries.size + result.unexpected.size <= limit }

  // It's only refused if the rows, and the days that they lack, really are over the limit.
  claim if fails {
    any gaps: List<ShopDay> {
      takings.size + gaps.size > limit and gaps.all_distinct(gap => gap) and every gap in gaps {
        could_trade(gap, takings, calendar) and not any row in takings { row.shop_day() == gap }
      }
    }
  }

  pairings = observed(takings, row => (row.region, row.shop))

  // `active` could call `overlap` itself, but a proof can't tell that memory wouldn't run out
  // there.
  var both_open = Map<(Text, Int), Lifetime<Int>>()
  for at, (region, shop) in pairings {
    invariant every done in pairings[..at] { both_open.has(done) }
    invariant every pairing, open in both_open {
      every day: Int {
        open.covers(day) == calendar.are_open(pairing.0, pairing.1, day)
      }
    }

    region_open = calendar.regions.get(region) else Lifetime.always()
    shop_open = calendar.shops.get(shop) else Lifetime.always()
    both_open[(region, shop)] = region_open.overlap(shop_open)
  }

  grid = cross(
    pairings,
    timeline(calendar.days),
    active: pairing => both_open.get(pairing) else Lifetime.always(),
  )
  prove every wanted: ShopDay {
    is_expected(grid, wanted, _ => false) == could_trade(wanted, takings, calendar)
  }

  prove every a: (Text, Int) {
    every b: (Text, Int) {
      if is_listed_before(pairings, a, b) { a < b }
    }
  }

  fill_gaps(
    takings,
    grid,
    limit,
    key: row => ((row.region, row.shop), row.day),
    filler: (((region, shop), day)) => Takings { region, shop, day, amount: 0.0 },
  )
}

// A grid with no timeline, and a filler that may fail or have the wrong key.
pub fn complete_pairs(
  rows: [(Int, Int, Text)],
  firsts: [Int],
  seconds: [Int],
  fillers: Map<(Int, Int), (Int, Int, Text)>,
  limit: Int,
) -> Completed<(Int, Int, Text)> {
  // Keys that cross freely give every pair, and nothing else.
  claim if succeeds {
    every pair: (Int, Int) {
      (firsts.has(pair.0) and seconds.has(pair.1))
        == any entry in result.entries { (entry.row.0, entry.row.1) == pair }
    }
  }

  // The order is that of the caller's lists, in which a repeated value keeps its first place.
  claim if succeeds {
    every i, later in result.entries {
      every earlier in result.entries[..i] {
        if earlier.row.0 != later.row.0 {
          is_listed_before(firsts, earlier.row.0, later.row.0)
        } else {
          earlier.row.1 == later.row.1 or is_listed_before(seconds, earlier.row.1, later.row.1)
        }
      }
    }
  }

  // A filler that fails, or has the wrong key, is never passed over.
  claim if succeeds {
    every pair: (Int, Int) {
      if firsts.has(pair.0)
          and seconds.has(pair.1)
          and not any row in rows { (row.0, row.1) == pair } {
        fillers.get(pair) is some(made) and (made.0, made.1) == pair
      }
    }
  }

  fill_gaps(
    rows,
    cross(firsts, listed(seconds)),
    limit,
    key: row => (row.0, row.1),
    filler: pair => fillers.get(pair) else fail NoFiller {},
  )
}

pub data NoFiller {}
