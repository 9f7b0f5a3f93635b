// The terms that the claims about prices are written in.

part of proved

pub data Price { shop: Text, product: Int, day: Int, pence: Int }

pub type ProductDay = (Text, (Int, Int))

pub fn Price.combination(self) -> ProductDay { (@shop, (@product, @day)) }

// All that decides a gap's neighbours, apart from the rows. The timeline's days aren't part of it.
pub data Market {
  shops: Map<Text, Lifetime<Int>>,
  products: Map<Int, Lifetime<Int>>,
  impossible: Set<ProductDay>,

  // Pairs of a neighbour's day and a gap's.
  too_far: Set<(Int, Int)>,
}

// Its shop and product are listed and were active that day.
pub spec fn Market.is_active(self, combination: ProductDay) -> Bool {
  opaque
  (shop, (product, day)) = combination
  @shops.get(shop) is some(open)
    and open.covers(day)
    and @products.get(product) is some(stocked)
    and stocked.covers(day)
}

pub spec fn Market.allows(self, combination: ProductDay) -> Bool {
  @is_active(combination) and not @impossible.has(combination)
}

// Neither the shop nor the product has a break between the gap's day and this one.
pub spec fn Market.joins(self, gap: ProductDay, other_day: Int) -> Bool {
  opaque
  (shop, (product, day)) = gap
  @shops.get(shop) is some(open)
    and open.joins(day, other_day)
    and @products.get(product) is some(stocked)
    and stocked.joins(day, other_day)
}

// It's a possible price of the gap's shop and product, on the same side of every break.
pub spec fn Market.bears_on(self, price: Price, gap: ProductDay) -> Bool {
  (shop, (product, _)) = gap
  price.shop == shop
    and price.product == product
    and not @impossible.has(price.combination())
    and @joins(gap, price.day)
}

pub spec fn Market.is_previous(self, at: Int, prices: [Price], gap: ProductDay) -> Bool {
  (_, (_, day)) = gap
  prices.get(at) is some(own)
    and @bears_on(own, gap)
    and own.day < day
    and not @too_far.has((own.day, day))
    and not any i, other in prices {
      @bears_on(other, gap) and (own.day < other.day < day or (other.day == own.day and i > at))
    }
}

pub spec fn Market.is_next(self, at: Int, prices: [Price], gap: ProductDay) -> Bool {
  (_, (_, day)) = gap
  prices.get(at) is some(own)
    and @bears_on(own, gap)
    and own.day > day
    and not @too_far.has((own.day, day))
    and not any i, other in prices {
      @bears_on(other, gap) and (day < other.day < own.day or (other.day == own.day and i < at))
    }
}

pub spec fn Market.gives(
  self,
  previous: Price?,
  next: Price?,
  prices: [Price],
  gap: ProductDay,
) -> Bool {
  opaque
  is_previous_right = match previous {
    some(given) => any at, price in prices { @is_previous(at, prices, gap) and given == price }
    none => not any at in 0..prices.size { @is_previous(at, prices, gap) }
  }

  is_previous_right and match next {
    some(given) => any at, price in prices { @is_next(at, prices, gap) and given == price }
    none => not any at in 0..prices.size { @is_next(at, prices, gap) }
  }
}
