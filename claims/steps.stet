// This only leads from the package's claims, which speak of a grid, to those in the other parts. A
// user needn't read it.

part of proved

// The times when each shop and its region were both open. `active` could call `overlap` itself, but
// a proof can't tell that memory wouldn't run out there.
fn Calendar.overlaps(self, pairings: [(Text, Int)]) -> Map<(Text, Int), Lifetime<Int>> {
  claim every pairing in pairings { result.has(pairing) }
  claim every pairing, open in result {
    every day: Int { open.covers(day) == @are_open(pairing.0, pairing.1, day) }
  }

  var both_open = Map<(Text, Int), Lifetime<Int>>()
  for (region, shop) in pairings {
    region_open = @regions.get(region) else Lifetime.always()
    shop_open = @shops.get(shop) else Lifetime.always()
    both_open[(region, shop)] = region_open.overlap(shop_open)
  }

  both_open
}

proof fn pairings_could_trade(
  grid: Cross<(Text, Int), Timeline<Int>>,
  pairings: [(Text, Int)],
  takings: [Takings],
  calendar: Calendar,
) {
  require every wanted: ShopDay {
    is_expected(grid, wanted, _ => false)
      == (pairings.has(wanted.0)
        and calendar.days.has(wanted.1)
        and calendar.are_open(wanted.0.0, wanted.0.1, wanted.1))
  }

  require every pairing: (Text, Int) {
    pairings.has(pairing) == any row in takings { (row.region, row.shop) == pairing }
  }

  require every i in 0..pairings.size {
    every j in 0..i { pairings[j] < pairings[i] }
  }

  claim every wanted: ShopDay {
    is_expected(grid, wanted, _ => false) == could_trade(wanted, takings, calendar)
  }

  claim every a: (Text, Int) {
    every b: (Text, Int) {
      if is_listed_before(pairings, a, b) { a < b }
    }
  }
}

type PriceGrid = Cross<Text, Cross<Int, Timeline<Int>>>

fn Market.grid(self, days: [Int]) -> PriceGrid {
  claim @agrees_with(result)
  claim every wanted: ProductDay {
    is_expected(result, wanted, _ => false) == (@is_active(wanted) and days.has(wanted.1.1))
  }

  claim every wanted: ProductDay {
    is_only_off_timeline(result, wanted, _ => false)
      == (@is_active(wanted) and not days.has(wanted.1.1))
  }

  claim every wanted: ProductDay {
    is_expected(result, wanted, key => @impossible.has(key))
      == (@allows(wanted) and days.has(wanted.1.1))
  }

  claim every wanted: ProductDay {
    is_only_off_timeline(result, wanted, key => @impossible.has(key))
      == (@allows(wanted) and not days.has(wanted.1.1))
  }

  by_product = cross(
    @products.keys(),
    timeline(days),
    active: product => @products.get(product) else Lifetime.always(),
  )
  spec inner = by_product
  grid = cross(@shops.keys(), by_product, active: shop => @shops.get(shop) else Lifetime.always())
  prove every gap: ProductDay {
    every day: Int {
      if is_expected(grid, gap, _ => false) { reaches(grid, gap, day) == @joins(gap, day) }
    }
  } by {
    prove @shops.has(gap.0) and @products.has(gap.1.0)
    prove is_expected(inner, gap.1, _ => false)
    prove reaches(inner, gap.1, day) == @products[gap.1.0].joins(gap.1.1, day)
    prove reaches(grid, gap, day)
      == (reaches(inner, gap.1, day) and @shops[gap.0].joins(gap.1.1, day))
  }

  prove every tail: (Int, Int) {
    reaches(inner, tail, tail.1)
      == (@products.get(tail.0) is some(stocked) and stocked.covers(tail.1))
  }

  prove every wanted: ProductDay { reaches(grid, wanted, wanted.1.1) == @is_active(wanted) }

  grid
}

spec fn Market.agrees_with(self, grid: PriceGrid) -> Bool {
  every gap: ProductDay {
    every day: Int {
      if is_expected(grid, gap, _ => false) { reaches(grid, gap, day) == @joins(gap, day) }
    }
  }
}

spec fn Market.is_given_by(
  self,
  grid: PriceGrid,
  previous: Price?,
  next: Price?,
  prices: [Price],
  gap: ProductDay,
) -> Bool {
  is_expected(grid, gap, key => @impossible.has(key))
    and are_neighbours(
      previous,
      next,
      gap,
      prices,
      grid,
      price => price.combination(),
      key => @impossible.has(key),
      (a, b) => not @too_far.has((a, b)),
    )
}

spec fn Market.is_nearest_in(
  self,
  grid: PriceGrid,
  at: Int,
  side: Side,
  prices: [Price],
  gap: ProductDay,
) -> Bool {
  is_nearest(at, side, gap, prices, grid, price => price.combination(), key => @impossible.has(key))
}

proof fn neighbours_explain_prices(
  completed: PartlyCompleted<Price, ProductDay>,
  market: Market,
  grid: PriceGrid,
  prices: [Price],
  needs: Needs,
  estimates: Estimates,
) {
  require market.agrees_with(grid)
  require every entry in completed.entries {
    if entry.is_filler {
      any previous: Price? {
        any next: Price? {
          market.is_given_by(grid, previous, next, prices, entry.row.combination())
            and not needs.lacks(previous, next)
            and entry.row.pence == estimate(estimates, previous, next)
        }
      }
    }
  }

  require every gap in completed.open_gaps {
    any previous: Price? {
      any next: Price? {
        market.is_given_by(grid, previous, next, prices, gap) and needs.lacks(previous, next)
      }
    }
  }

  claim every entry in completed.entries {
    if entry.is_filler { market.explains(entry.row, prices, estimates) }
  }

  claim every entry in completed.entries {
    if entry.is_filler and needs is not :nothing and estimates.is_empty() {
      any price in prices {
        market.bears_on(price, entry.row.combination()) and price.pence == entry.row.pence
      }
    }
  }

  claim every gap in completed.open_gaps {
    if needs is :previous {
      not any at in 0..prices.size { market.is_previous(at, prices, gap) }
    }
  }

  prove every gap: ProductDay {
    every previous: Price? {
      every next: Price? {
        if market.is_given_by(grid, previous, next, prices, gap) {
          market.gives(previous, next, prices, gap)
        }
      }
    }
  } by {
    grid_gives_the_same(market, grid, previous, next, prices, gap)
  }

  prove every row: Price {
    every previous: Price? {
      every next: Price? {
        if market.gives(previous, next, prices, row.combination())
            and row.pence == estimate(estimates, previous, next) {
          market.explains(row, prices, estimates)
        }
      }
    }
  }
}

proof fn grid_gives_the_same(
  market: Market,
  grid: PriceGrid,
  previous: Price?,
  next: Price?,
  prices: [Price],
  gap: ProductDay,
) {
  require market.agrees_with(grid) and market.is_given_by(grid, previous, next, prices, gap)
  claim market.gives(previous, next, prices, gap)

  prove every at, price in prices {
    market.is_previous(at, prices, gap)
      == (market.is_nearest_in(grid, at, :earlier, prices, gap)
        and not market.too_far.has((price.day, gap.1.1)))
  }

  prove every at, price in prices {
    market.is_next(at, prices, gap)
      == (market.is_nearest_in(grid, at, :later, prices, gap)
        and not market.too_far.has((price.day, gap.1.1)))
  }
}
