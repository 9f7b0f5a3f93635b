#!/bin/sh
# Completes reports over long calendars and histories. Each takes seconds, and some would take
# minutes if the work followed the spans that don't meet. It's a user's program, since one of our own
# would have the package's claims proved for its closures, and a proof can't follow these.
set -eu

. test/support/new_user.sh
add_helpers

cat > src/main.stet <<'END'
import local/complete { Lifetime, Span, TooManyRows, cross, fill_from_neighbours, fill_gaps, timeline }
import ./helpers { just_at, numbers }

fn passes<E>(name: Str, is_right: fn() -> Bool fails E) -> Bool fails E {
  start = Clock.monotonic()
  was_right = is_right()
  taken = Clock.monotonic() - start
  Console.print("{name}: {if was_right { "right" } else { "wrong" }} in {taken}")
  was_right and taken < 60s
}

fn fills_bookings(is_calendar_first: Bool) -> Bool {
  open = Lifetime.during(numbers(3650).flat_map(day => [
    Span<Int> { first: 24 * day + 9, last: 24 * day + 12 },
    Span<Int> { first: 24 * day + 14, last: 24 * day + 17 },
  ]))

  grid = cross(numbers(2_000_000), timeline(numbers(87_600)), active: n => {
    start = 24 * (n % 3650) + 9 + n % 7
    booked = Lifetime<Int>.between(start, start + 1)
    if is_calendar_first { open.overlap(booked) } else { booked.overlap(open) }
  })

  completed = fill_gaps([], grid, limit: 9_000_000, key: row => row, filler: key => key)
  completed.entries.size == 3_428_572
}

fn scattered(start: Int, step: Int) -> Lifetime<Int> {
  just_at(numbers(100).map(k => (start + step * k) % 100_000))
}

fn fills_rota(limit: Int) -> Bool {
  hours = timeline(numbers(100_000))
  sites = cross(numbers(5000), hours, active: site => scattered(3571 * site, 997))
  grid = cross(numbers(5000), sites, active: person => scattered(7919 * person, 1009))
  var made = 0
  completed = fill_gaps([], grid, limit, key: row => row, filler: key => {
    made += 1
    key
  }) catch TooManyRows(_) {
    return limit < 2_500_001 and made == 0
  }

  completed.entries.size == 2_500_001
    and completed.entries.size <= limit
    and completed.entries.first()?.row == (0, (0, 0))
    and completed.entries.last()?.row == (4999, (4999, 7261))
}

fn fills_mondays() -> Bool {
  weeks = numbers(520)
  products = cross(numbers(2000), timeline(numbers(3640)), active: product => {
    if product == 0 { return Lifetime.always() }
    saturdays = weeks.map(week => 7 * week + 5)
    just_at(if product % 16 == 0 { saturdays + [3633] } else { saturdays })
  })

  grid = cross(numbers(2000), products, active: _ => just_at(weeks.map(week => 7 * week)))
  entries = fill_gaps([], grid, limit: 9_000_000, key: row => row, filler: key => key).entries
  entries.size == 1_288_000
    and entries.count(entry => entry.row.1.0 == 0) == 1_040_000
    and entries.all(entry => entry.row.1.0 == 0 or entry.row.1.1 == 3633)
}

data Price { shop: Text, product: Text, day: Int, pence: Int }

fn sets_old_prices_aside() -> Bool {
  prices = List.filled_by(3_000_000, n => {
    pair = 7919 * n % 10_000_000
    Price { shop: "shop {pair % 100}", product: "product {pair / 100}", day: n % 300, pence: n }
  })

  names = numbers(100_000).map(n => "product {n}")
  products = cross(names, timeline([360, 361, 362]), active: name => {
    if name == "product 0" or name.ends_with("00") { Lifetime.always() } else { Lifetime.until(330) }
  })

  completed = fill_from_neighbours(
    prices,
    cross(numbers(100).map(n => "shop {n}"), products),
    limit: 9_000_000,
    key: price => (price.shop, (price.product, price.day)),
    needs: :previous,
    filler: ((_, (_, day)), previous, _) => Price { ..(previous else panic("it's needed")), day },
  )

  completed.entries.size == 90_000
    and completed.entries.all(entry => entry.is_filler)
    and completed.open_gaps.size == 210_000
    and completed.off_timeline == prices
    and completed.unexpected.is_empty()
}

fn shares_a_calendar() -> Bool {
  days = numbers(3650).map(day => Span<Int> { first: 24 * day + 9, last: 24 * day + 17 })
  calendar = Lifetime.during(days)
  hours = numbers(24).map(hour => 87_576 + hour)
  products = numbers(100_000)
  dates = products.map(n => Lifetime<Int>.between(7 * n % 43_800, 43_800 + 11 * n % 43_800))

  cut = cross(products, timeline(hours), active: n => dates[n].overlap(calendar))
  wanted = fill_gaps([], cut, limit: 999, key: row => row, filler: key => key).entries

  open_hours = cross([()], timeline(hours), active: _ => calendar)
  grid = cross(products, open_hours, active: n => dates[n])
  entries = fill_gaps([], grid, limit: 999, key: row => row, filler: key => key).entries
  wanted.size == 223
    and entries.map(entry => (entry.row.0, entry.row.1.1)) == wanted.map(entry => entry.row)
}

fn main() -> u8 {
  outcomes = [
    passes("the calendar, then a booking", () => fills_bookings(true)),
    passes("a booking, then the calendar", () => fills_bookings(false)),
    passes("staff by sites", () => fills_rota(9_000_000)),
    passes("staff by sites, refused", () => fills_rota(1_000_000)),
    passes("Mondays by Saturdays", () => fills_mondays()),
    passes("a history of dropped products", () => sets_old_prices_aside()),
    passes("a calendar in each lifetime, or as a key", () => shares_a_calendar()),
  ]

  if outcomes.has(false) { 1 } else { 0 }
}
END

stet build
tmp/main
