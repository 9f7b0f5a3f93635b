// Vast grids in which few lifetimes meet. Trying the combinations that aren't active would make
// each of these tests run out of time. Here a row is just its combination.

import complete { Lifetime, TooManyRows, cross, fill_gaps, timeline }
import ../helpers { just_at, numbers }

test "times outside a lifetime cost nothing, and take none of the limit" {
  values = numbers(50_000)
  products = cross(values, timeline(values), active: n => Lifetime.since(n + 49_999))
  grid = cross(values, products, active: n => Lifetime.since(n))
  expect fill_gaps([], grid, limit: 50_000, key: row => row, filler: key => key).entries.size
    == 50_000
  expect fill_gaps([], grid, limit: 49_999, key: row => row, filler: key => key) fails TooManyRows {
    ..,
  }
}

// A walk of the later keys would take 10^15 steps, and the test would run out of time.
test "values whose lifetimes don't meet cost nothing in the keys after them" {
  values = numbers(100_000)
  later_keys = cross(values, cross(values, cross(values, timeline([1, 2]))))
  products = cross([0], later_keys, active: _ => Lifetime.since(2))
  grid = cross([0], products, active: _ => Lifetime.until(1))
  expect fill_gaps([], grid, limit: 0, key: row => row, filler: key => key).entries.is_empty()
}

test "shops that closed before any product was launched cost nothing for each customer" {
  products = cross(numbers(100), timeline([1, 2]), active: _ => Lifetime.since(2))
  customers = cross(numbers(100_000), products)
  grid = cross(numbers(100_000), customers, active: _ => Lifetime.until(1))
  expect fill_gaps([], grid, limit: 0, key: row => row, filler: key => key).entries.is_empty()
}

test "later keys whose lifetimes don't meet cost nothing in the keys before them" {
  products = cross([0], timeline([1, 2]), active: _ => Lifetime.since(2))
  shops = cross([0], products, active: _ => Lifetime.until(1))
  grid = cross(numbers(100_000), cross(numbers(100_000), cross(numbers(100_000), shops)))
  expect fill_gaps([], grid, limit: 0, key: row => row, filler: key => key).entries.is_empty()
}

test "a stay isn't compared with the shifts that were worked at other times" {
  hours = numbers(100_000)
  shifts = cross(hours, timeline(hours), active: hour => Lifetime.between(hour, hour))
  grid = cross(hours, shifts, active: hour => Lifetime.between(hour, hour))
  completed = fill_gaps([], grid, limit: hours.size, key: row => row, filler: key => key)
  expect completed.entries.map(entry => entry.row) == hours.map(hour => (hour, (hour, hour)))
}

const prime = 30_011

// Each value is active at two times that are its own, one in each half of the timeline. So nothing
// is saved by knowing only when a value starts and ends.
fn twice(value: Int, stride: Int) -> Lifetime<Int> {
  early = value * stride % prime
  just_at([early, early + prime])
}

// Values may be listed from the earliest, from the latest, or in no order.
test "the time follows the output, however a key's short lifetimes are arranged" {
  (outer, middle, inner) = each((1, prime - 1, 7919), (7919, 1, prime - 1), (prime - 1, 7919, 1))
  values = numbers(prime)
  last_keys = cross(values, timeline(numbers(2 * prime)), active: value => twice(value, inner))
  later_keys = cross(values, last_keys, active: value => twice(value, middle))
  grid = cross(values, later_keys, active: value => twice(value, outer))

  completed = fill_gaps([], grid, limit: 2 * prime, key: row => row, filler: key => key)
  expect completed.entries.size == 2 * prime
  for at, entry in completed.entries {
    (a, (b, (c, time))) = entry.row
    expect a == at / 2 and time == a * outer % prime + at % 2 * prime
    expect b * middle % prime == time % prime and c * inner % prime == time % prime
  }
}

test "a short visit isn't compared with every one of a shop's opening times" {
  count = 100_000
  opening_times = just_at(numbers(count).map(day => 2 * day))
  shops = cross([0], timeline(numbers(2 * count)), active: _ => opening_times)
  grid = cross(numbers(count), shops, active: day => Lifetime.between(2 * day, 2 * day + 1))
  completed = fill_gaps([], grid, limit: count, key: row => row, filler: key => key)
  expect completed.entries.map(entry => entry.row) == numbers(count).map(day => (day, (0, 2 * day)))
}

type Kind = many_spans | short_lived | always_active

fn Kind.values(self, days: Int) -> List<Int> {
  if self is :short_lived { numbers(days) } else { [0] }
}

// A day is two times, and the many spans cover the first of each.
fn Kind.lifetime(self, value: Int, days: Int) -> Lifetime<Int> {
  match self {
    :many_spans => just_at(numbers(days).map(day => 2 * day))
    :short_lived => Lifetime.between(2 * value, 2 * value + 1)
    :always_active => Lifetime.always()
  }
}

test "the time follows the output, whichever key has a lifetime of many spans" {
  days = 120_000
  outer = each(Kind.all)
  middle = each(Kind.all.filter(kind => kind != outer))
  inner = each(Kind.all.filter(kind => kind != outer and kind != middle))
  last_keys =
    cross(inner.values(days), timeline(numbers(2 * days)), active: n => inner.lifetime(n, days))
  later_keys = cross(middle.values(days), last_keys, active: n => middle.lifetime(n, days))
  grid = cross(outer.values(days), later_keys, active: n => outer.lifetime(n, days))

  completed = fill_gaps([], grid, limit: days, key: row => row, filler: key => key)
  expect completed.entries.size == days
  for day, entry in completed.entries {
    (a, (b, (c, time))) = entry.row
    expect a + b + c == day and time == 2 * day
  }
}

test "staff aren't compared with the sites that are open only at their other hours" {
  hours = 2_000_000
  scattered = numbers(100)
  sites = cross(numbers(12_000), timeline(numbers(hours)), active: site => {
    just_at(scattered.map(k => (3571 * site + 997 * k) % hours))
  })

  grid = cross(numbers(12_000), sites, active: person => {
    just_at(scattered.map(k => (7919 * person + 1009 * k) % hours))
  })

  completed = fill_gaps([], grid, limit: hours, key: row => row, filler: key => key)
  expect completed.entries.size == 720_137
}

test "Monday's shops aren't compared with each week of Saturday's products" {
  weeks = numbers(2000)
  last_monday = 7 * 1999
  products = cross(numbers(2000), timeline(numbers(7 * 2000)), active: product => {
    if product == 0 { return Lifetime.always() }
    saturdays = weeks.map(week => 7 * week + 5)
    just_at(if product % 16 == 0 { saturdays + [last_monday] } else { saturdays })
  })

  grid = cross(numbers(200), products, active: _ => just_at(weeks.map(week => 7 * week)))
  completed = fill_gaps([], grid, limit: 500_000, key: row => row, filler: key => key)
  expect completed.entries.size == 200 * (2000 + 124)
}

const rounds = 1000
const round_size = 64

// One time in each round. Those on side 0 are even and those on side 1 are odd, so the sides never
// meet. With no spread every value has the same times, and with one they're scattered.
fn times_on(side: Int, value: Int, spread: Int) -> List<Int> {
  numbers(rounds).map(round => {
    round * round_size + 2 * (value * spread * (round + 1) % prime % (round_size / 2)) + side
  })
}

// One product is always active, so none of a shop's times can be set aside at the start. Of the
// others, only the rare ones meet a shop, and only once.
test "the time follows the output, however many spans the values have that don't meet" {
  (spread, meeting) = each((0, 0), (0, rounds * round_size), (7919, rounds / 2 * round_size))
  stride = each(1, 37)
  products = numbers(1000).map(n => n * stride % 1000)
  all_times = timeline(numbers(rounds * round_size + 1))
  by_product = cross(products, all_times, active: product => {
    if product == 0 { return Lifetime.always() }
    own = times_on(1, product, spread)
    just_at(if product % 16 == 0 { own + [meeting] } else { own })
  })

  shop_times = numbers(400).map(shop => Set.of(times_on(0, shop, spread) + [meeting]))
  grid =
    cross(numbers(400), cross([0], by_product), active: shop => just_at(shop_times[shop].keys()))

  var wanted = List<(Int, (Int, (Int, Int)))>()
  for shop, times in shop_times {
    for time in times.keys().sorted() { wanted.push((shop, (0, (0, time)))) }
    for product in products {
      if product != 0 and product % 16 == 0 { wanted.push((shop, (0, (product, meeting)))) }
    }
  }

  completed = fill_gaps([], grid, limit: wanted.size, key: row => row, filler: key => key)
  expect completed.entries.map(entry => entry.row) == wanted
}

test "a refusal doesn't wait for each product to be compared with each of a shop's spans" {
  count = 100_000
  products = cross(numbers(count), timeline(numbers(2 * count)), active: n => Lifetime.since(n))
  grid = cross([0], products, active: _ => just_at(numbers(count).map(day => 2 * day)))
  expect fill_gaps([], grid, limit: 10, key: row => row, filler: key => key) fails TooManyRows {
    limit: 10,
  }
}
