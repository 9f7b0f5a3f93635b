// `fill_gaps` on shops that are nested in regions, by days.

part of proved

// A shop is nested in its region. The amount is a float, so that "unchanged" covers a value that
// isn't equal to itself.
pub data Takings { region: Text, shop: Int, day: Int, amount: F64 }

// A region and a shop, and then a day.
pub type ShopDay = ((Text, Int), Int)

pub spec fn Takings.shop_day(self) -> ShopDay { ((@region, @shop), @day) }

pub data Calendar {
  days: List<Int>,
  regions: Map<Text, Lifetime<Int>>,
  shops: Map<Int, Lifetime<Int>>,
}

// A region or a shop that has no lifetime is always open.
pub spec fn Calendar.are_open(self, region: Text, shop: Int, day: Int) -> Bool {
  opaque
  (if @regions.get(region) is some(open) { open.covers(day) })
    and (if @shops.get(shop) is some(open) { open.covers(day) })
}

// The shop was seen in this region, and both were open that day.
pub spec fn could_trade(wanted: ShopDay, takings: [Takings], calendar: Calendar) -> Bool {
  ((region, shop), day) = wanted
  (any seen in takings { seen.region == region and seen.shop == shop })
    and calendar.days.has(day)
    and calendar.are_open(region, shop, day)
}

// The rules for keys that occur only in observed pairings, again from the caller's own lists to the
// result.
pub fn complete_takings(takings: [Takings], calendar: Calendar, limit: Int) -> Completed<Takings> {
  // No shop is put in a region where it wasn't seen, or given a day when either was closed.
  claim if succeeds {
    every entry in result.entries { could_trade(entry.row.shop_day(), takings, calendar) }
  }

  // Each pairing that was seen has all the days when both were open.
  claim if succeeds {
    every wanted: ShopDay {
      if could_trade(wanted, takings, calendar) {
        any entry in result.entries { entry.row.shop_day() == wanted }
      }
    }
  }

  // No real row is lost, changed, doubled or marked, and no made-up one passes for real.
  claim if succeeds {
    every row: Takings {
      result.entries.count(entry => not entry.is_filler and identical(entry.row, row))
          + result.unexpected.count_of(row)
        == takings.count_of(row)
    }
  }

  // A row is only set aside if the shop couldn't have traded that day.
  claim if succeeds {
    every row in result.unexpected { not could_trade(row.shop_day(), takings, calendar) }
  }

  // The entries are sorted by region, then shop, then day, and a filler has its day to itself.
  claim if succeeds {
    every i, later in result.entries {
      every earlier in result.entries[..i] {
        if earlier.is_filler or later.is_filler {
          earlier.row.shop_day() < later.row.shop_day()
        } else {
          earlier.row.shop_day() <= later.row.shop_day()
        }
      }
    }
  }

  claim succeeds or fails TooManyRows(_)
  claim if succeeds { result.entries.size + result.unexpected.size <= limit }

  // It's only refused if the rows, and the days that they lack, really are over the limit.
  claim if fails {
    any gaps: List<ShopDay> {
      takings.size + gaps.size > limit and gaps.all_distinct(gap => gap) and every gap in gaps {
        could_trade(gap, takings, calendar) and not any row in takings { row.shop_day() == gap }
      }
    }
  }

  pairings = observed(takings, row => (row.region, row.shop))
  both_open = calendar.overlaps(pairings)
  grid = cross(
    pairings,
    timeline(calendar.days),
    active: pairing => both_open.get(pairing) else Lifetime.always(),
  )

  proof pairings_could_trade(grid, pairings, takings, calendar)
  fill_gaps(
    takings,
    grid,
    limit,
    key: row => ((row.region, row.shop), row.day),
    filler: (((region, shop), day)) => Takings { region, shop, day, amount: 0.0 },
  )
}
