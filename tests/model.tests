// Compares the package with a slow model, which is written from SPEC.md and shares none of its
// code.

import complete {
  Completed, Entry, Lifetime, Span, TooManyRows, cross, fill_gaps, observed, timeline,
}

// With so few values, generated rows, lifetimes and exclusions often meet.
type Id = Int where 0 <= it <= 2
type Day = Int where 0 <= it <= 5

data Sale { region: Bool, shop: Id, product: Id, day: Day, units: u8 }

// A region, a shop or a product is always active, unless it has some periods.
type Owner = region(Bool) | shop(Id) | product(Id)
data Period { owner: Owner, first: Day?, extra_days: Day? }

type Exclusion = unstocked(shop: Id, product: Id) | closed(Day)

data World {
  sales: List<Sale>,
  products: List<Id>,
  days: List<Day>,
  periods: List<Period>,
  exclusions: List<Exclusion>,
}

fn Period.last(self) -> Int? { (@first else 0) + try @extra_days }

fn World.excludes(self, shop: Id, product: Id, day: Day) -> Bool {
  @exclusions.has(:unstocked(shop, product)) or @exclusions.has(:closed(day))
}

fn World.is_active(self, owner: Owner, day: Day) -> Bool {
  own = @periods.filter(period => period.owner == owner)
  own.is_empty() or own.any(period => (period.first else day) <= day <= (period.last() else day))
}

fn World.expects(self, sale: Sale) -> Bool {
  @sales.any(seen => seen.region == sale.region and seen.shop == sale.shop)
    and @products.has(sale.product)
    and @days.has(sale.day)
    and @is_active(:region(sale.region), sale.day)
    and @is_active(:shop(sale.shop), sale.day)
    and @is_active(:product(sale.product), sale.day)
    and not @excludes(sale.shop, sale.product, sale.day)
}

fn World.by_model(self) -> Completed<Sale> {
  var entries = List<Entry<Sale>>()
  for region in [false, true] {
    for shop in 0..=2 {
      for place, product in @products {
        if @products[..place].has(product) { continue }
        for day in 0..=5 {
          blank = Sale { region, shop, product, day, units: 0 }
          if not @expects(blank) { continue }
          real = @sales.filter(sale => Sale { ..sale, units: 0 } == blank)
          if real.is_empty() { entries.push(Entry { row: blank, is_filler: true }) }
          for row in real { entries.push(Entry { row, is_filler: false }) }
        }
      }
    }
  }

  Completed { entries, unexpected: @sales.filter(sale => not @expects(sale)) }
}

fn World.lifetime(self, owner: Owner) -> Lifetime<Int> {
  own = @periods.filter(period => period.owner == owner)
  if own.is_empty() { return Lifetime.always() }
  Lifetime.during(own.map(period => Span<Int> { first: period.first, last: period.last() }))
}

fn World.by_package(self, limit: Int, edit fillers_made: Int) -> Completed<Sale> {
  days = timeline(@days.map(day => Int(day)))
  products = cross(@products, days, active: product => @lifetime(:product(product)))
  grid = cross(
    observed(@sales, sale => (sale.region, sale.shop)),
    products,
    active: ((region, shop)) => @lifetime(:region(region)).overlap(@lifetime(:shop(shop))),
  )

  fill_gaps(
    @sales,
    grid,
    limit,
    key: sale => ((sale.region, sale.shop), (sale.product, Int(sale.day))),
    filler: (((region, shop), (product, day))) => {
      fillers_made += 1
      Sale { region, shop, product, day, units: 0 }
    },
    exclude: (((_, shop), (product, day))) => @excludes(shop, product, day),
  )
}

fn expect_agreement(world: World) {
  wanted = world.by_model()
  size = wanted.entries.size + wanted.unexpected.size

  var fillers_made = 0
  expect world.by_package(size - 1, edit fillers_made) fails TooManyRows { .. }
  expect fillers_made == 0

  expect world.by_package(size, edit fillers_made) == wanted
  expect fillers_made == size - world.sales.size
}

test "it agrees with the model, and refuses a limit that's one row short" (world: World) {
  expect_agreement(world)
}

// Generated lists are often short, which leaves little to fill.
test "it agrees with the model when every product and day is listed" (world: World) {
  expect_agreement(World { ..world, products: [2, 0, 1], days: [0, 1, 2, 3, 4, 5] })
}
