// Generic code is proved for the types and closures that the package gives it, so this file calls
// it with some whose answers can be anything. It has no "pub module" line, so the package's users
// can't import it.

import ./complete {
  Completed, Cross, Lifetime, Needs, PartlyCompleted, Side, Timeline, TooManyRows, are_neighbours,
  cross, fill_from_neighbours, fill_gaps, is_expected, is_listed_before, is_nearest,
  is_only_off_timeline, listed, observed, reaches, timeline,
}

pub data Sale { shop: Text, product: Int, day: Int, units: Int }

fn no_sale(shop: Str, product: Int, day: Int) -> Sale { Sale { shop, product, day, units: 0 } }

// The harm that must never happen, from the caller's own lists to the result, with no word of
// grids: a made-up sale that couldn't have taken place, or that stands beside a real one.
pub fn complete_sales(
  sales: [Sale],
  shops: Map<Text, Lifetime<Int>>,
  products: Map<Int, Lifetime<Int>>,
  days: [Int],
  impossible: Set<(Text, (Int, Int))>,
  limit: Int,
) -> Completed<Sale> {
  claim if succeeds {
    every entry in result.entries {
      if entry.is_filler {
        days.has(entry.row.day)
          and shops.get(entry.row.shop) is some(open)
          and open.covers(entry.row.day)
          and products.get(entry.row.product) is some(stocked)
          and stocked.covers(entry.row.day)
          and not impossible.has((entry.row.shop, (entry.row.product, entry.row.day)))
          and not any sale in sales {
            sale.shop == entry.row.shop
              and sale.product == entry.row.product
              and sale.day == entry.row.day
          }
      }
    }
  }

  // The caller's own function isn't even asked for such a sale, and none that it makes is dropped.
  claim before no_sale(shop, product, day) {
    days.has(day)
      and shops.get(shop) is some(open)
      and open.covers(day)
      and products.get(product) is some(stocked)
      and stocked.covers(day)
      and not impossible.has((shop, (product, day)))
      and not any sale in sales {
        sale.shop == shop and sale.product == product and sale.day == day
      }
  }

  claim if succeeds {
    no_sale.calls.size == result.entries.count(entry => entry.is_filler)
  }

  // Only the limit can refuse it, and then no sale has been made up.
  claim succeeds or fails TooManyRows(_)
  claim if fails TooManyRows(_) { no_sale never called }

  // Nor is a day on which a sale could have taken place left out, which would skew an average.
  claim if succeeds {
    every shop, open in shops {
      every product, stocked in products {
        every day in days {
          if open.covers(day)
              and stocked.covers(day)
              and not impossible.has((shop, (product, day))) {
            any entry in result.entries {
              entry.row.shop == shop and entry.row.product == product and entry.row.day == day
            }
          }
        }
      }
    }
  }

  by_product = cross(
    products.keys(),
    timeline(days),
    active: product => products.get(product) else Lifetime.always(),
  )
  grid = cross(shops.keys(), by_product, active: shop => shops.get(shop) else Lifetime.always())
  fill_gaps(
    sales,
    grid,
    limit,
    key: sale => (sale.shop, (sale.product, sale.day)),
    filler: ((shop, (product, day))) => no_sale(shop, product, day),
    exclude: combination => impossible.has(combination),
  )
}

// A shop is nested in its region. The amount is a float, so that "unchanged" covers a value that
// isn't equal to itself.
pub data Takings { region: Text, shop: Int, day: Int, amount: F64 }

// A region and a shop, and then a day.
pub type ShopDay = ((Text, Int), Int)

pub spec fn Takings.shop_day(self) -> ShopDay { ((@region, @shop), @day) }

pub data Calendar {
  days: List<Int>,
  regions: Map<Text, Lifetime<Int>>,
  shops: Map<Int, Lifetime<Int>>,
}

// A region or a shop that has no lifetime is always open.
pub spec fn Calendar.are_open(self, region: Text, shop: Int, day: Int) -> Bool {
  opaque
  (if @regions.get(region) is some(open) { open.covers(day) })
    and (if @shops.get(shop) is some(open) { open.covers(day) })
}

// The shop was seen in this region, and both were open that day.
pub spec fn could_trade(wanted: ShopDay, takings: [Takings], calendar: Calendar) -> Bool {
  ((region, shop), day) = wanted
  (any seen in takings { seen.region == region and seen.shop == shop })
    and calendar.days.has(day)
    and calendar.are_open(region, shop, day)
}

// The rules for keys that occur only in observed pairings, again from the caller's own lists to the
// result.
pub fn complete_takings(takings: [Takings], calendar: Calendar, limit: Int) -> Completed<Takings> {
  // No shop is put in a region where it wasn't seen, or given a day when either was closed.
  claim if succeeds {
    every entry in result.entries { could_trade(entry.row.shop_day(), takings, calendar) }
  }

  // Each pairing that was seen has all the days when both were open.
  claim if succeeds {
    every wanted: ShopDay {
      if could_trade(wanted, takings, calendar) {
        any entry in result.entries { entry.row.shop_day() == wanted }
      }
    }
  }

  // No real row is lost, changed, doubled or marked, and no made-up one passes for real.
  claim if succeeds {
    every row: Takings {
      result.entries.count(entry => not entry.is_filler and identical(entry.row, row))
          + result.unexpected.count_of(row)
        == takings.count_of(row)
    }
  }

  // A row is only set aside if the shop couldn't have traded that day.
  claim if succeeds {
    every row in result.unexpected { not could_trade(row.shop_day(), takings, calendar) }
  }

  // The entries are sorted by region, then shop, then day, and a filler has its day to itself.
  claim if succeeds {
    every i, later in result.entries {
      every earlier in result.entries[..i] {
        if earlier.is_filler or later.is_filler {
          earlier.row.shop_day() < later.row.shop_day()
        } else {
          earlier.row.shop_day() <= later.row.shop_day()
        }
      }
    }
  }

  claim succeeds or fails TooManyRows(_)
  claim if succeeds { result.entries.size + result.unexpected.size <= limit }

  // It's only refused if the rows, and the days that they lack, really are over the limit.
  claim if fails {
    any gaps: List<ShopDay> {
      takings.size + gaps.size > limit and gaps.all_distinct(gap => gap) and every gap in gaps {
        could_trade(gap, takings, calendar) and not any row in takings { row.shop_day() == gap }
      }
    }
  }

  pairings = observed(takings, row => (row.region, row.shop))

  // `active` could call `overlap` itself, but a proof can't tell that memory wouldn't run out
  // there.
  var both_open = Map<(Text, Int), Lifetime<Int>>()
  for at, (region, shop) in pairings {
    invariant every done in pairings[..at] { both_open.has(done) }
    invariant every pairing, open in both_open {
      every day: Int {
        open.covers(day) == calendar.are_open(pairing.0, pairing.1, day)
      }
    }

    region_open = calendar.regions.get(region) else Lifetime.always()
    shop_open = calendar.shops.get(shop) else Lifetime.always()
    both_open[(region, shop)] = region_open.overlap(shop_open)
  }

  grid = cross(
    pairings,
    timeline(calendar.days),
    active: pairing => both_open.get(pairing) else Lifetime.always(),
  )
  prove every wanted: ShopDay {
    is_expected(grid, wanted, _ => false) == could_trade(wanted, takings, calendar)
  }

  prove every a: (Text, Int) {
    every b: (Text, Int) {
      if is_listed_before(pairings, a, b) { a < b }
    }
  }

  fill_gaps(
    takings,
    grid,
    limit,
    key: row => ((row.region, row.shop), row.day),
    filler: (((region, shop), day)) => Takings { region, shop, day, amount: 0.0 },
  )
}

// A grid with no timeline, and a filler that may fail or have the wrong key.
pub fn complete_pairs(
  rows: [(Int, Int, Text)],
  firsts: [Int],
  seconds: [Int],
  fillers: Map<(Int, Int), (Int, Int, Text)>,
  limit: Int,
) -> Completed<(Int, Int, Text)> {
  // Keys that cross freely give every pair, and nothing else.
  claim if succeeds {
    every pair: (Int, Int) {
      (firsts.has(pair.0) and seconds.has(pair.1))
        == any entry in result.entries { (entry.row.0, entry.row.1) == pair }
    }
  }

  // The order is that of the caller's lists, in which a repeated value keeps its first place.
  claim if succeeds {
    every i, later in result.entries {
      every earlier in result.entries[..i] {
        if earlier.row.0 != later.row.0 {
          is_listed_before(firsts, earlier.row.0, later.row.0)
        } else {
          earlier.row.1 == later.row.1 or is_listed_before(seconds, earlier.row.1, later.row.1)
        }
      }
    }
  }

  // A filler that fails, or has the wrong key, is never passed over.
  claim if succeeds {
    every pair: (Int, Int) {
      if firsts.has(pair.0)
          and seconds.has(pair.1)
          and not any row in rows { (row.0, row.1) == pair } {
        fillers.get(pair) is some(made) and (made.0, made.1) == pair
      }
    }
  }

  fill_gaps(
    rows,
    cross(firsts, listed(seconds)),
    limit,
    key: row => (row.0, row.1),
    filler: pair => fillers.get(pair) else fail NoFiller {},
  )
}

pub data NoFiller {}

pub data Price { shop: Text, product: Int, day: Int, pence: Int }

pub type ProductDay = (Text, (Int, Int))

pub fn Price.combination(self) -> ProductDay { (@shop, (@product, @day)) }

// All that decides a gap's neighbours, apart from the rows. The timeline's days aren't part of it.
pub data Market {
  shops: Map<Text, Lifetime<Int>>,
  products: Map<Int, Lifetime<Int>>,
  impossible: Set<ProductDay>,

  // Pairs of a neighbour's day and a gap's.
  too_far: Set<(Int, Int)>,
}

// Neither the shop nor the product has a break between the gap's day and this one.
pub spec fn Market.joins(self, gap: ProductDay, other_day: Int) -> Bool {
  opaque
  (shop, (product, day)) = gap
  @shops.get(shop) is some(open)
    and open.joins(day, other_day)
    and @products.get(product) is some(stocked)
    and stocked.joins(day, other_day)
}

// It's a possible price of the gap's shop and product, on the same side of every break.
pub spec fn Market.bears_on(self, price: Price, gap: ProductDay) -> Bool {
  (shop, (product, _)) = gap
  price.shop == shop
    and price.product == product
    and not @impossible.has(price.combination())
    and @joins(gap, price.day)
}

pub spec fn Market.is_previous(self, at: Int, prices: [Price], gap: ProductDay) -> Bool {
  (_, (_, day)) = gap
  prices.get(at) is some(own)
    and @bears_on(own, gap)
    and own.day < day
    and not @too_far.has((own.day, day))
    and not any i, other in prices {
      @bears_on(other, gap) and (own.day < other.day < day or (other.day == own.day and i > at))
    }
}

pub spec fn Market.is_next(self, at: Int, prices: [Price], gap: ProductDay) -> Bool {
  (_, (_, day)) = gap
  prices.get(at) is some(own)
    and @bears_on(own, gap)
    and own.day > day
    and not @too_far.has((own.day, day))
    and not any i, other in prices {
      @bears_on(other, gap) and (day < other.day < own.day or (other.day == own.day and i < at))
    }
}

pub spec fn Market.gives(
  self,
  previous: Price?,
  next: Price?,
  prices: [Price],
  gap: ProductDay,
) -> Bool {
  opaque
  is_previous_right = match previous {
    some(given) => any at, price in prices { @is_previous(at, prices, gap) and given == price }
    none => not any at in 0..prices.size { @is_previous(at, prices, gap) }
  }

  is_previous_right and match next {
    some(given) => any at, price in prices { @is_next(at, prices, gap) and given == price }
    none => not any at in 0..prices.size { @is_next(at, prices, gap) }
  }
}

// Stands for any way to work out a price from two neighbours. If it's empty, one is copied.
pub type Estimates = Map<(Price?, Price?), Int>

pub spec fn estimate(estimates: Estimates, previous: Price?, next: Price?) -> Int {
  opaque
  estimates.get((previous, next)) else previous?.pence else next?.pence else 0
}

// The filler's price is the estimate from just its own neighbours.
pub spec fn Market.explains(self, filler: Price, prices: [Price], estimates: Estimates) -> Bool {
  opaque
  any previous: Price? {
    any next: Price? {
      @gives(previous, next, prices, filler.combination())
        and filler.pence == estimate(estimates, previous, next)
    }
  }
}

fn estimated(gap: ProductDay, previous: Price?, next: Price?, estimates: Estimates) -> Price {
  claim result.combination() == gap and result.pence == estimate(estimates, previous, next)

  (shop, (product, day)) = gap
  pence = estimates.get((previous, next)) else previous?.pence else next?.pence else 0
  Price { shop, product, day, pence }
}

// The rules for neighbours, from the caller's own lists to the result. No claim mentions `days`, so
// a gap's neighbours are the same whatever other days are listed.
pub fn complete_prices(
  prices: [Price],
  market: Market,
  days: [Int],
  needs: Needs,
  estimates: Estimates,
  limit: Int,
) -> PartlyCompleted<Price, ProductDay> {
  claim if succeeds {
    every entry in result.entries {
      if entry.is_filler { market.explains(entry.row, prices, estimates) }
    }
  }

  // A caller who needs a neighbour and copies it never gets a price that the shop didn't charge for
  // that product, or that it charged on the other side of a break.
  claim if succeeds and needs is not :nothing and estimates.is_empty() {
    every entry in result.entries {
      if entry.is_filler {
        any price in prices {
          market.bears_on(price, entry.row.combination()) and price.pence == entry.row.pence
        }
      }
    }
  }

  // Nor is a gap left open if there's a price to carry into it.
  claim if succeeds and needs is :previous {
    every gap: ProductDay {
      if result.open_gaps.has(gap) {
        not any at in 0..prices.size { market.is_previous(at, prices, gap) }
      }
    }
  }

  claim succeeds or fails TooManyRows(_)

  grid = market.grid(days)
  prove every gap: ProductDay {
    every previous: Price? {
      every next: Price? {
        if market.is_given_by(grid, previous, next, prices, gap) {
          market.gives(previous, next, prices, gap)
        }
      }
    }
  } by {
    grid_gives_the_same(market, grid, previous, next, prices, gap)
  }

  prove every row: Price {
    every previous: Price? {
      every next: Price? {
        if market.gives(previous, next, prices, row.combination())
            and row.pence == estimate(estimates, previous, next) {
          market.explains(row, prices, estimates)
        }
      }
    }
  }

  completed = fill_from_neighbours(
    prices,
    grid,
    limit,
    key: price => price.combination(),
    needs,
    filler: (gap, previous, next) => estimated(gap, previous, next, estimates),
    exclude: key => market.impossible.has(key),
    is_near: (neighbour, gap) => not market.too_far.has((neighbour, gap)),
  )

  prove every entry in completed.entries {
    if entry.is_filler {
      any previous: Price? {
        any next: Price? {
          market.is_given_by(grid, previous, next, prices, entry.row.combination())
            and entry.row.pence == estimate(estimates, previous, next)
        }
      }
    }
  }

  // Without this, the claim about open gaps takes a long search.
  prove every gap in completed.open_gaps {
    any previous: Price? {
      any next: Price? {
        market.is_given_by(grid, previous, next, prices, gap) and needs.lacks(previous, next)
      }
    }
  }

  completed
}

// Its shop and product are listed and were active that day.
pub spec fn Market.is_active(self, combination: ProductDay) -> Bool {
  opaque
  (shop, (product, day)) = combination
  @shops.get(shop) is some(open)
    and open.covers(day)
    and @products.get(product) is some(stocked)
    and stocked.covers(day)
}

pub spec fn Market.allows(self, combination: ProductDay) -> Bool {
  @is_active(combination) and not @impossible.has(combination)
}

// Which list each price comes back in, from the caller's own lists to the result.
pub fn report_prices(
  prices: [Price],
  market: Market,
  days: [Int],
  needs: Needs,
  limit: Int,
) -> PartlyCompleted<Price, ProductDay> {
  // No mistake is hidden in the history, whatever its day, and no sound price is taken for one.
  claim if succeeds {
    identical(result.unexpected, prices.filter(price => not market.allows(price.combination())))
  }

  claim if succeeds {
    identical(
      result.off_timeline,
      prices.filter(price => market.allows(price.combination()) and not days.has(price.day)),
    )
  }

  // No price of the report's own days is put away as history.
  claim if succeeds {
    every price in result.off_timeline { not days.has(price.day) }
  }

  // A caller who adds up the three lists neither misses a price nor counts it twice.
  claim if succeeds {
    every price: Price {
      result.entries.count(entry => not entry.is_filler and identical(entry.row, price))
          + result.unexpected.count_of(price)
          + result.off_timeline.count_of(price)
        == prices.count_of(price)
    }
  }

  claim succeeds or fails TooManyRows(_)

  grid = market.grid(days)
  prove every wanted: ProductDay {
    is_expected(grid, wanted, key => market.impossible.has(key))
      == (market.allows(wanted) and days.has(wanted.1.1))
  }

  prove every wanted: ProductDay {
    is_only_off_timeline(grid, wanted, key => market.impossible.has(key))
      == (market.allows(wanted) and not days.has(wanted.1.1))
  }

  fill_from_neighbours(
    prices,
    grid,
    limit,
    key: price => price.combination(),
    needs,
    filler: ((shop, (product, day)), _, _) => Price { shop, product, day, pence: 0 },
    exclude: key => market.impossible.has(key),
  )
}

// With no timeline, no row is off it, and one that wasn't listed is still unexpected.
pub fn report_pairs(
  rows: [(Int, Int)],
  firsts: [Int],
  seconds: [Int],
  needs: Needs,
  limit: Int,
) -> PartlyCompleted<(Int, Int), (Int, Int)> {
  claim if succeeds { result.off_timeline.is_empty() }
  claim if succeeds {
    result.unexpected == rows.filter(row => not (firsts.has(row.0) and seconds.has(row.1)))
  }

  claim succeeds or fails TooManyRows(_)

  grid = cross(firsts, listed(seconds))
  fill_from_neighbours(rows, grid, limit, key: row => row, needs, filler: (gap, _, _) => gap)
}

type PriceGrid = Cross<Text, Cross<Int, Timeline<Int>>>

fn Market.grid(self, days: [Int]) -> PriceGrid {
  claim @agrees_with(result)
  claim every wanted: ProductDay {
    is_expected(result, wanted, _ => false) == (@is_active(wanted) and days.has(wanted.1.1))
  }

  claim every wanted: ProductDay {
    is_only_off_timeline(result, wanted, _ => false)
      == (@is_active(wanted) and not days.has(wanted.1.1))
  }

  by_product = cross(
    @products.keys(),
    timeline(days),
    active: product => @products.get(product) else Lifetime.always(),
  )
  spec inner = by_product
  grid = cross(@shops.keys(), by_product, active: shop => @shops.get(shop) else Lifetime.always())
  prove every gap: ProductDay {
    every day: Int {
      if is_expected(grid, gap, _ => false) { reaches(grid, gap, day) == @joins(gap, day) }
    }
  } by {
    prove @shops.has(gap.0) and @products.has(gap.1.0)
    prove is_expected(inner, gap.1, _ => false)
    prove reaches(inner, gap.1, day) == @products[gap.1.0].joins(gap.1.1, day)
  }

  prove every tail: (Int, Int) {
    reaches(inner, tail, tail.1)
      == (@products.get(tail.0) is some(stocked) and stocked.covers(tail.1))
  }

  prove every wanted: ProductDay { reaches(grid, wanted, wanted.1.1) == @is_active(wanted) }

  grid
}

// The rest only leads from the package's claims, which speak of a grid, to those above.

spec fn Market.agrees_with(self, grid: PriceGrid) -> Bool {
  every gap: ProductDay {
    every day: Int {
      if is_expected(grid, gap, _ => false) { reaches(grid, gap, day) == @joins(gap, day) }
    }
  }
}

spec fn Market.is_given_by(
  self,
  grid: PriceGrid,
  previous: Price?,
  next: Price?,
  prices: [Price],
  gap: ProductDay,
) -> Bool {
  is_expected(grid, gap, key => @impossible.has(key))
    and are_neighbours(
      previous,
      next,
      gap,
      prices,
      grid,
      price => price.combination(),
      key => @impossible.has(key),
      (a, b) => not @too_far.has((a, b)),
    )
}

spec fn Market.is_nearest_in(
  self,
  grid: PriceGrid,
  at: Int,
  side: Side,
  prices: [Price],
  gap: ProductDay,
) -> Bool {
  is_nearest(at, side, gap, prices, grid, price => price.combination(), key => @impossible.has(key))
}

proof fn grid_gives_the_same(
  market: Market,
  grid: PriceGrid,
  previous: Price?,
  next: Price?,
  prices: [Price],
  gap: ProductDay,
) {
  require market.agrees_with(grid) and market.is_given_by(grid, previous, next, prices, gap)
  claim market.gives(previous, next, prices, gap)

  prove every at, price in prices {
    market.is_previous(at, prices, gap)
      == (market.is_nearest_in(grid, at, :earlier, prices, gap)
        and not market.too_far.has((price.day, gap.1.1)))
  }

  prove every at, price in prices {
    market.is_next(at, prices, gap)
      == (market.is_nearest_in(grid, at, :later, prices, gap)
        and not market.too_far.has((price.day, gap.1.1)))
  }
}
