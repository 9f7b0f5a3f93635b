// Which list `fill_from_neighbours` returns each price in, on shops by products by days.

part of proved

// Which list each price comes back in, from the caller's own lists to the result.
pub fn report_prices(
  prices: [Price],
  market: Market,
  days: [Int],
  needs: Needs,
  limit: Int,
) -> PartlyCompleted<Price, ProductDay> {
  // No mistake is hidden in the history, whatever its day, and no sound price is taken for one.
  claim if succeeds {
    identical(result.unexpected, prices.filter(price => not market.allows(price.combination())))
  }

  claim if succeeds {
    identical(
      result.off_timeline,
      prices.filter(price => market.allows(price.combination()) and not days.has(price.day)),
    )
  }

  // A caller who adds up the three lists neither misses a price nor counts it twice.
  claim if succeeds {
    every price: Price {
      result.entries.count(entry => not entry.is_filler and identical(entry.row, price))
          + result.unexpected.count_of(price)
          + result.off_timeline.count_of(price)
        == prices.count_of(price)
    }
  }

  claim succeeds or fails TooManyRows(_)

  grid = market.grid(days)
  fill_from_neighbours(
    prices,
    grid,
    limit,
    key: price => price.combination(),
    needs,
    filler: ((shop, (product, day)), _, _) => Price { shop, product, day, pence: 0 },
    exclude: key => market.impossible.has(key),
  )
}
