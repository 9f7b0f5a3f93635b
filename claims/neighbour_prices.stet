// Which neighbours `fill_from_neighbours` makes a price from, on shops by products by days.

part of proved

// Stands for any way to work out a price from two neighbours. If it's empty, one is copied.
pub type Estimates = Map<(Price?, Price?), Int>

pub spec fn estimate(estimates: Estimates, previous: Price?, next: Price?) -> Int {
  opaque
  estimates.get((previous, next)) else previous?.pence else next?.pence else 0
}

// The filler's price is the estimate from just its own neighbours.
pub spec fn Market.explains(self, filler: Price, prices: [Price], estimates: Estimates) -> Bool {
  opaque
  any previous: Price? {
    any next: Price? {
      @gives(previous, next, prices, filler.combination())
        and filler.pence == estimate(estimates, previous, next)
    }
  }
}

fn estimated(gap: ProductDay, previous: Price?, next: Price?, estimates: Estimates) -> Price {
  claim result.combination() == gap and result.pence == estimate(estimates, previous, next)

  (shop, (product, day)) = gap
  pence = estimates.get((previous, next)) else previous?.pence else next?.pence else 0
  Price { shop, product, day, pence }
}

// The rules for neighbours, from the caller's own lists to the result. No claim mentions `days`, so
// a gap's neighbours are the same whatever other days are listed.
pub fn complete_prices(
  prices: [Price],
  market: Market,
  days: [Int],
  needs: Needs,
  estimates: Estimates,
  limit: Int,
) -> PartlyCompleted<Price, ProductDay> {
  claim if succeeds {
    every entry in result.entries {
      if entry.is_filler { market.explains(entry.row, prices, estimates) }
    }
  }

  // A caller who needs a neighbour and copies it never gets a price that the shop didn't charge for
  // that product, or that it charged on the other side of a break.
  claim if succeeds and needs is not :nothing and estimates.is_empty() {
    every entry in result.entries {
      if entry.is_filler {
        any price in prices {
          market.bears_on(price, entry.row.combination()) and price.pence == entry.row.pence
        }
      }
    }
  }

  // Nor is a gap left open if there's a price to carry into it.
  claim if succeeds and needs is :previous {
    every gap: ProductDay {
      if result.open_gaps.has(gap) {
        not any at in 0..prices.size { market.is_previous(at, prices, gap) }
      }
    }
  }

  claim succeeds or fails TooManyRows(_)

  grid = market.grid(days)
  completed = fill_from_neighbours(
    prices,
    grid,
    limit,
    key: price => price.combination(),
    needs,
    filler: (gap, previous, next) => estimated(gap, previous, next, estimates),
    exclude: key => market.impossible.has(key),
    is_near: (neighbour, gap) => not market.too_far.has((neighbour, gap)),
  )

  proof neighbours_explain_prices(completed, market, grid, prices, needs, estimates)
  completed
}
