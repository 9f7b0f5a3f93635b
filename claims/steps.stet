// This only leads from the package's claims, which speak of a grid, to those in the other parts. A
// user needn't read it.

part of proved

type PriceGrid = Cross<Text, Cross<Int, Timeline<Int>>>

fn Market.grid(self, days: [Int]) -> PriceGrid {
  claim @agrees_with(result)
  claim every wanted: ProductDay {
    is_expected(result, wanted, _ => false) == (@is_active(wanted) and days.has(wanted.1.1))
  }

  claim every wanted: ProductDay {
    is_only_off_timeline(result, wanted, _ => false)
      == (@is_active(wanted) and not days.has(wanted.1.1))
  }

  by_product = cross(
    @products.keys(),
    timeline(days),
    active: product => @products.get(product) else Lifetime.always(),
  )
  spec inner = by_product
  grid = cross(@shops.keys(), by_product, active: shop => @shops.get(shop) else Lifetime.always())
  prove every gap: ProductDay {
    every day: Int {
      if is_expected(grid, gap, _ => false) { reaches(grid, gap, day) == @joins(gap, day) }
    }
  } by {
    prove @shops.has(gap.0) and @products.has(gap.1.0)
    prove is_expected(inner, gap.1, _ => false)
    prove reaches(inner, gap.1, day) == @products[gap.1.0].joins(gap.1.1, day)
  }

  prove every tail: (Int, Int) {
    reaches(inner, tail, tail.1)
      == (@products.get(tail.0) is some(stocked) and stocked.covers(tail.1))
  }

  prove every wanted: ProductDay { reaches(grid, wanted, wanted.1.1) == @is_active(wanted) }

  grid
}

spec fn Market.agrees_with(self, grid: PriceGrid) -> Bool {
  every gap: ProductDay {
    every day: Int {
      if is_expected(grid, gap, _ => false) { reaches(grid, gap, day) == @joins(gap, day) }
    }
  }
}

spec fn Market.is_given_by(
  self,
  grid: PriceGrid,
  previous: Price?,
  next: Price?,
  prices: [Price],
  gap: ProductDay,
) -> Bool {
  is_expected(grid, gap, key => @impossible.has(key))
    and are_neighbours(
      previous,
      next,
      gap,
      prices,
      grid,
      price => price.combination(),
      key => @impossible.has(key),
      (a, b) => not @too_far.has((a, b)),
    )
}

spec fn Market.is_nearest_in(
  self,
  grid: PriceGrid,
  at: Int,
  side: Side,
  prices: [Price],
  gap: ProductDay,
) -> Bool {
  is_nearest(at, side, gap, prices, grid, price => price.combination(), key => @impossible.has(key))
}

proof fn grid_gives_the_same(
  market: Market,
  grid: PriceGrid,
  previous: Price?,
  next: Price?,
  prices: [Price],
  gap: ProductDay,
) {
  require market.agrees_with(grid) and market.is_given_by(grid, previous, next, prices, gap)
  claim market.gives(previous, next, prices, gap)

  prove every at, price in prices {
    market.is_previous(at, prices, gap)
      == (market.is_nearest_in(grid, at, :earlier, prices, gap)
        and not market.too_far.has((price.day, gap.1.1)))
  }

  prove every at, price in prices {
    market.is_next(at, prices, gap)
      == (market.is_nearest_in(grid, at, :later, prices, gap)
        and not market.too_far.has((price.day, gap.1.1)))
  }
}
