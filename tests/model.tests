// Compares the package with a slow model, which is written from SPEC.md and NOTES.md, and shares
// none of its code.

import complete {
  Completed, Cross, Entry, Lifetime, Needs, PartlyCompleted, Span, Timeline, TooManyRows, cross,
  fill_from_neighbours, fill_gaps, observed, timeline,
}

// With so few values, generated rows, lifetimes and exclusions often meet.
type Id = Int where 0 <= it <= 2
type Day = Int where 0 <= it <= 5

data Sale { region: Bool, shop: Id, product: Id, day: Day, units: u8 }

// A region, a shop or a product is always active, unless it has some periods.
type Owner = region(Bool) | shop(Id) | product(Id)
data Period { owner: Owner, first: Day?, extra_days: Day? }

type Exclusion = unstocked(shop: Id, product: Id) | closed(Day)

data World {
  sales: List<Sale>,
  products: List<Id>,
  days: List<Day>,
  periods: List<Period>,
  exclusions: List<Exclusion>,
}

fn Period.last(self) -> Int? { (@first else 0) + try @extra_days }

fn World.excludes(self, shop: Id, product: Id, day: Day) -> Bool {
  @exclusions.has(:unstocked(shop, product)) or @exclusions.has(:closed(day))
}

fn World.is_active(self, owner: Owner, day: Day) -> Bool {
  own = @periods.filter(period => period.owner == owner)
  own.is_empty() or own.any(period => (period.first else day) <= day <= (period.last() else day))
}

fn World.expects(self, sale: Sale) -> Bool { @allows(sale) and @days.has(sale.day) }

// Its values are listed, it's inside their lifetimes, and it isn't excluded.
fn World.allows(self, sale: Sale) -> Bool {
  @sales.any(seen => seen.region == sale.region and seen.shop == sale.shop)
    and @products.has(sale.product)
    and @is_active(:region(sale.region), sale.day)
    and @is_active(:shop(sale.shop), sale.day)
    and @is_active(:product(sale.product), sale.day)
    and not @excludes(sale.shop, sale.product, sale.day)
}

fn World.by_model(self) -> Completed<Sale> {
  var entries = List<Entry<Sale>>()
  for region in [false, true] {
    for shop in 0..=2 {
      for place, product in @products {
        if @products[..place].has(product) { continue }
        for day in 0..=5 {
          blank = Sale { region, shop, product, day, units: 0 }
          if not @expects(blank) { continue }
          real = @sales.filter(sale => Sale { ..sale, units: 0 } == blank)
          if real.is_empty() { entries.push(Entry { row: blank, is_filler: true }) }
          for row in real { entries.push(Entry { row, is_filler: false }) }
        }
      }
    }
  }

  Completed { entries, unexpected: @sales.filter(sale => not @expects(sale)) }
}

fn World.lifetime(self, owner: Owner) -> Lifetime<Int> {
  own = @periods.filter(period => period.owner == owner)
  if own.is_empty() { return Lifetime.always() }
  Lifetime.during(own.map(period => Span<Int> { first: period.first, last: period.last() }))
}

fn World.grid(self) -> Cross<(Bool, Id), Cross<Id, Timeline<Int>>> {
  days = timeline(@days.map(day => Int(day)))
  products = cross(@products, days, active: product => @lifetime(:product(product)))
  cross(
    observed(@sales, sale => (sale.region, sale.shop)),
    products,
    active: ((region, shop)) => @lifetime(:region(region)).overlap(@lifetime(:shop(shop))),
  )
}

fn World.by_package(self, limit: Int, edit fillers_made: Int) -> Completed<Sale> {
  fill_gaps(
    @sales,
    @grid(),
    limit,
    key: sale => ((sale.region, sale.shop), (sale.product, Int(sale.day))),
    filler: (((region, shop), (product, day))) => {
      fillers_made += 1
      Sale { region, shop, product, day, units: 0 }
    },
    exclude: (((_, shop), (product, day))) => @excludes(shop, product, day),
  )
}

fn expect_agreement(world: World) {
  wanted = world.by_model()
  size = wanted.entries.size + wanted.unexpected.size

  var fillers_made = 0
  expect world.by_package(size - 1, edit fillers_made) fails TooManyRows { .. }
  expect fillers_made == 0

  expect world.by_package(size, edit fillers_made) == wanted
  expect fillers_made == size - world.sales.size
}

test "it agrees with the model, and refuses a limit that's one row short" (world: World) {
  expect_agreement(world)
}

// Generated lists are often short, which leaves little to fill.
test "it agrees with the model when every product and day is listed" (world: World) {
  expect_agreement(World { ..world, products: [2, 0, 1], days: [0, 1, 2, 3, 4, 5] })
}

// What a filler needs, and how many days back and ahead a neighbour may be.
data Policy { needs: Needs, back: Day?, ahead: Day? }

fn Policy.is_near(self, neighbour: Int, gap: Int) -> Bool {
  gap - (@back else 5) <= neighbour <= gap + (@ahead else 5)
}

// Follows spans that overlap or share an end, to see how far they lead.
fn World.is_one_stretch(self, owner: Owner, from: Day, to: Day) -> Bool {
  own = @periods.filter(period => period.owner == owner)
  var reached = Int(from)
  for _ in own {
    for period in own {
      if (period.first else 0) <= reached { reached = max(reached, period.last() else 5) }
    }
  }

  own.is_empty() or reached >= to
}

// The days are those on one side of the gap, from the nearest.
fn World.neighbour(self, gap: Sale, days: [Day], policy: Policy) -> Sale? {
  owners = [Owner.region(gap.region), Owner.shop(gap.shop), Owner.product(gap.product)]
  for day in days {
    real = @sales.filter(sale => Sale { ..sale, units: 0 } == Sale { ..gap, day })
    if real.is_empty() or @excludes(gap.shop, gap.product, day) { continue }
    if not owners.all(owner => @is_active(owner, day)) { continue }
    if not owners.all(owner => @is_one_stretch(owner, min(day, gap.day), max(day, gap.day))) {
      return none
    }

    if not policy.is_near(day, gap.day) { return none }
    return if day < gap.day { real.last() } else { real.first() }
  }

  none
}

// One call of a filler.
data Given { blank: Sale, previous: Sale?, next: Sale? }
type Outcome = PartlyCompleted<Sale, ((Bool, Id), (Id, Int))>

fn World.neighbours_by_model(self, policy: Policy, edit calls: List<Given>) -> Outcome {
  all_days: List<Day> = [0, 1, 2, 3, 4, 5]
  var outcome = Outcome {
    entries: [],
    unexpected: @sales.filter(sale => not @allows(sale)),
    off_timeline: @sales.filter(sale => @allows(sale) and not @days.has(sale.day)),
    open_gaps: [],
  }

  for entry in @by_model().entries {
    if entry.is_filler {
      blank = entry.row
      previous = @neighbour(blank, all_days[..blank.day].reversed(), policy)
      next = @neighbour(blank, all_days[blank.day + 1..], policy)
      if (previous is none and policy.needs is :previous | :both)
          or (next is none and policy.needs is :next | :both) {
        outcome.open_gaps.push(((blank.region, blank.shop), (blank.product, Int(blank.day))))
        continue
      }

      calls.push(Given { blank, previous, next })
    }

    outcome.entries.push(entry)
  }

  outcome
}

fn World.neighbours_by_package(
  self,
  policy: Policy,
  limit: Int,
  edit calls: List<Given>,
) -> Outcome {
  fill_from_neighbours(
    @sales,
    @grid(),
    limit,
    key: sale => ((sale.region, sale.shop), (sale.product, Int(sale.day))),
    needs: policy.needs,
    filler: (((region, shop), (product, day)), previous, next) => {
      blank = Sale { region, shop, product, day, units: 0 }
      calls.push(Given { blank, previous, next })
      blank
    },
    exclude: (((_, shop), (product, day))) => @excludes(shop, product, day),
    is_near: (neighbour, gap) => policy.is_near(neighbour, gap),
  )
}

fn expect_same_neighbours(world: World, policy: Policy) {
  var wanted_calls = List<Given>(), calls = List<Given>()
  wanted = world.neighbours_by_model(policy, edit wanted_calls)
  size =
    wanted.entries.size + wanted.unexpected.size + wanted.off_timeline.size + wanted.open_gaps.size

  expect world.neighbours_by_package(policy, size - 1, edit calls) fails TooManyRows { .. }
  expect calls.is_empty()

  expect world.neighbours_by_package(policy, size, edit calls) == wanted
  expect calls == wanted_calls
}

test "neighbours and open gaps agree with the model" (world: World, policy: Policy) {
  expect_same_neighbours(world, policy)
  expect_same_neighbours(World { ..world, products: [2, 0, 1], days: [0, 1, 2, 3, 4, 5] }, policy)
}

// With every row in one series, and every span on its keys, ties and breaks are common.
test "they agree in one crowded series, whichever days are listed" (world: World, policy: Policy) {
  sales = world.sales.map(sale => Sale { ..sale, region: false, shop: 0, product: 0 })
  periods = world.periods.map(period => Period {
    ..period,
    owner: match period.owner {
      :region(_) => :region(false)
      :shop(_) => :shop(0)
      :product(_) => :product(0)
    },
    extra_days: (period.extra_days else 0) / 2,
  })

  crowded = World { ..world, sales, periods, products: [0] }
  expect_same_neighbours(crowded, policy)
  for day in 0..=5 {
    expect_same_neighbours(World { ..crowded, days: [day], exclusions: [] }, policy)
  }
}
