# complete

This Stet package adds the rows that a list should have had. Sales records leave out the days when a shop sold none of a product, so averages come out too high. You describe the combinations of keys that you expect, and get your rows back in order, with a marked filler in each gap.

It has two calls. `fill_gaps` makes each filler from its keys alone, as for a day with no sales. `fill_from_neighbours` also looks at the rows before and after the gap, as for a price that carries on.

## A first example
Make a program, and add this package to it.

```sh
stet new report tool empty
cd report
stet add PATH/TO/THIS/FOLDER local/complete
```

Replace its src/main.stet with this.

```stet
import local/complete { Lifetime, cross, fill_gaps, observed, timeline }

data Sale { shop: Text, product: Text, day: Int, units: Int }

fn main() {
  sales = [
    Sale { shop: "York", product: "tea", day: 3, units: 4 },
    Sale { shop: "Bath", product: "ice", day: 1, units: 9 },
    Sale { shop: "York", product: "tea", day: 1, units: 1 },
  ]

  // Every shop, with every product, on every day. York opened on day 2.
  shops = observed(sales, sale => sale.shop)
  grid = cross(shops, cross(["ice", "tea"], timeline([1, 2, 3])), active: shop => {
    if shop == "York" { Lifetime.since(2) } else { Lifetime.always() }
  })

  completed = fill_gaps(
    sales,
    grid,
    limit: 10_000,
    key: sale => (sale.shop, (sale.product, sale.day)),
    filler: ((shop, (product, day))) => Sale { shop, product, day, units: 0 },
    exclude: ((shop, (product, _))) => shop == "York" and product == "ice",
  )

  for entry in completed.entries { Console.print("{entry.row} is_filler={entry.is_filler}") }
  for sale in completed.unexpected { Console.print("unexpected: {sale}") }
}
```

Then run `stet run`, which prints this.

```text
Sale { shop: "Bath", product: "ice", day: 1, units: 9 } is_filler=false
Sale { shop: "Bath", product: "ice", day: 2, units: 0 } is_filler=true
Sale { shop: "Bath", product: "ice", day: 3, units: 0 } is_filler=true
Sale { shop: "Bath", product: "tea", day: 1, units: 0 } is_filler=true
Sale { shop: "Bath", product: "tea", day: 2, units: 0 } is_filler=true
Sale { shop: "Bath", product: "tea", day: 3, units: 0 } is_filler=true
Sale { shop: "York", product: "tea", day: 2, units: 0 } is_filler=true
Sale { shop: "York", product: "tea", day: 3, units: 4 } is_filler=false
unexpected: Sale { shop: "York", product: "tea", day: 1, units: 1 }
```

York has no ice because that's excluded, and its sale on day 1 is unexpected because the shop wasn't open yet. For a longer example, with dates and nested keys, run `stet run demo/main.stet` in this folder.

## Describing the combinations
A *grid* says which combinations you expect. You build it from the last key outward, with these calls.

| Call | What it's for |
|-|-|
| `timeline(times)` | It makes the last key, if that's a time. Times can be dates, months, numbers or anything else that's ordered, apart from floats. They're sorted for you. |
| `listed(values)` | It makes the last key, if there's no time. Its values keep your order. |
| `cross(values, rest, active:)` | It adds one more key, which crosses freely with the grid `rest`. Its values keep your order. `active` is optional, and gives each value's lifetime. |
| `observed(rows, key)` | It returns the values that a key has in your rows, sorted, to pass to one of the others. |

- **A combination has the shape of its grid.** One of `cross(shops, cross(products, timeline(days)))` is `(shop, (product, day))`. There can be any number of keys.
- **Nested keys go together as one value.** With `observed(sales, sale => (sale.region, sale.shop))`, no shop is ever put in another region. A list of pairs of your own works too. `observed` sorts, so it can't take a variant or an optional. For those, pass `sales.map(sale => (sale.region, sale.shop))`, which keeps the order that they were first seen in.
- **`observed` over a history turns a misspelling into a shop.** Say that Bath has a price on day 2, the misspelt "Bth" has one on day 3, and you carry them to day 10. With the shops taken from `observed`, "Bth" gets a filler too, and no row is unexpected. With just Bath listed, the row for "Bth" is unexpected. So list the values yourself when you know them.
- **A lifetime** is `Lifetime.always()`, `since(first)`, `until(last)`, `between(first, last)`, or `during(spans)` for something that comes and goes, as in `Lifetime.during([Span { last: 5 }, Span { first: 9 }])`. Both ends are included, and an end that's `none` is open. `between` and `during` fail with `BackwardSpan` if a span ends before it starts. For nested keys that each have a lifetime, use `a.overlap(b)`, in either order.

## Filling the gaps
`fill_gaps(rows, grid, limit, key, filler, exclude:)` expects a combination if it's in the grid, all of its keys are active at its time, and the optional `exclude` doesn't return true for it. It returns two lists, and each of your rows is in one of them:
- `entries` has the real rows and the fillers, ordered by the first key, then the second and so on. Each entry has a `row` and `is_filler`.
- `unexpected` has the real rows whose combinations weren't expected. Look at it, or your totals will miss them.

It fails with `TooManyRows` if the two together would have more than `limit` rows, and with `WrongFiller` if `filler` makes a row whose key isn't the one that was asked for. A failure of `filler` itself reaches you as it is.

A vast grid is refused without being listed in full. For what large calls cost, see [Time and memory](#time-and-memory).

## Filling a gap from its neighbours
A missing sale is a zero, but a missing price is the last known one. `fill_from_neighbours` takes the same grids, and also gives your filler the gap's previous row and its next. To try it, replace src/main.stet with this.

```stet
import local/complete { cross, fill_from_neighbours, timeline }

data Price { shop: Text, day: Int, pence: Int }
data NoPrice {}

fn main() {
  // The report is for days 10 to 12, and Bath set its first price before that.
  prices = [
    Price { shop: "Bath", day: 3, pence: 100 },
    Price { shop: "Yrok", day: 4, pence: 80 },
    Price { shop: "York", day: 11, pence: 90 },
    Price { shop: "Bath", day: 12, pence: 130 },
  ]

  completed = fill_from_neighbours(
    prices,
    cross(["Bath", "York"], timeline([10, 11, 12])),
    limit: 10_000,
    key: price => (price.shop, price.day),
    needs: :previous,
    filler: ((_, day), previous, _next) => {
      known = previous else fail NoPrice {}  // It's always there, because of `needs`.
      Price { ..known, day }
    },
  )

  for entry in completed.entries { Console.print("{entry.row} is_filler={entry.is_filler}") }
  for (shop, day) in completed.open_gaps { Console.print("open: {shop} on day {day}") }
  for price in completed.off_timeline { Console.print("off the timeline: {price}") }
  for price in completed.unexpected { Console.print("unexpected: {price}") }
}
```

Then run `stet run`, which prints this.

```text
Price { shop: "Bath", day: 10, pence: 100 } is_filler=true
Price { shop: "Bath", day: 11, pence: 100 } is_filler=true
Price { shop: "Bath", day: 12, pence: 130 } is_filler=false
Price { shop: "York", day: 11, pence: 90 } is_filler=false
Price { shop: "York", day: 12, pence: 90 } is_filler=true
open: York on day 10
off the timeline: Price { shop: "Bath", day: 3, pence: 100 }
unexpected: Price { shop: "Yrok", day: 4, pence: 80 }
```

It carries Bath's 100 forward to days 10 and 11, and York's 90 to day 12. York had no price yet on day 10, so that gap is left open. Bath's price from day 3 comes back in `off_timeline`, and only the misspelt "Yrok" is unexpected.

`fill_from_neighbours(rows, grid, limit, key, needs, filler, exclude:, is_near:)` is like `fill_gaps` in all but these:
- **The neighbours** are the nearest earlier and later real rows of the gap's *series*, which is the combinations that agree with it in every key but the time. Either may be `none`, and with no timeline both are. Of several rows at one time, the previous is the last that came in, and the next is the first.
- **A row that's off the timeline can be a neighbour.** One that's excluded or outside a lifetime is passed over. So `exclude` is also asked about your rows, and has to cope with times that aren't on the timeline.
- **`off_timeline`** has the rows whose times the timeline doesn't list, whether or not they were neighbours. But a row that has a value that you didn't list, is outside a lifetime or is excluded goes in `unexpected` instead, whatever its time, so each row still comes back once. Both lists are in the order that the rows came in, and count toward `limit`. With no timeline, `off_timeline` is empty.
- **Nothing is carried across a break** in any key's lifetime, or in either lifetime of an `overlap`. Spans that overlap or share an end have no break, so days 1–3 and 3–9 are one stretch, but 1–3 and 4–9 are two.
- **`is_near`** is optional, and is given a neighbour's time and then the gap's, as in `is_near: (neighbour, gap) => (gap - neighbour).abs() <= 7`. A neighbour that fails is `none`, and no farther row is tried.
- **`needs`** is `:previous`, `:next`, `:both` or `:nothing`. If a gap lacks that, `filler` isn't called for it, and its combination goes in `open_gaps`, in the order of the keys. Each open gap counts as one row toward `limit`.

## What's proved
Stet has proved these rules for every input, within the limits under "Where the proofs stop". To check the proofs, run `stet prove --thorough` in this folder.

When either call returns:
- Every original row comes back unchanged and unmarked, exactly as often as it went in. Every other row is marked as a filler, and is just what your `filler` made.
- No filler is for an excluded combination, outside a lifetime, or for a combination that has a real row.
- Every expected combination has exactly one of these: its real rows, one filler, or (only in `fill_from_neighbours`) one place in `open_gaps`.
- The entries are in the order of your keys, and rows that share a combination are in the order that they came in.
- All the lists together are within the limit.

Whether or not it returns:
- It refuses for the limit only if the output really would be over it.
- Nothing in the package can panic, unless memory runs out or one of your functions panics. To have this proved for your own types, put `must not panic` in your program. `stet add` reports "1 call of `panic`", but the source has none: Stet counts one for the way that grids take a function.

Of `fill_gaps` alone:
- `unexpected` has just the rows that weren't expected, in the order that they came in.
- `filler` is only ever called for a gap, and not at all if the call refuses for the limit. If the call returns, `filler` was called once for each filler.
- Nested keys that you take from `observed` are never paired in a new way. If their lifetimes are joined by `overlap`, each pairing has just the times when both are active.

Of `fill_from_neighbours` alone, when it returns:
- `unexpected` has just the rows that have an unlisted value, are outside a lifetime or are excluded. `off_timeline` has just the other rows whose times aren't listed, so with no timeline it's empty. Both are in the order that the rows came in.
- Each filler was made from just the neighbours that are described above, and had those that `needs` names. They're your own rows, unchanged, never from another series or across a break, and the same whatever other times the timeline lists.
- `open_gaps` has just the gaps that lack a neighbour that `needs` names, in the order of your keys.

Of lifetimes:
- A lifetime covers just the times that you gave it, and has a break just where a span ends and no other carries on. An `overlap` has the breaks of both.
- `between` and `during` fail exactly when a span is backward, and `during` names the first such span.

### Where the proofs stop
- **They cover certain grids, and not every type or shape.** For `fill_gaps` those are shops by products by days, shops nested in regions by days, and pairs with no timeline. For `fill_from_neighbours` they're shops by products by days, and pairs with no timeline, where the neighbours aren't covered. The files in claims/ have these grids, and state the rules for them. The demo, test/large.stet and test/far.stet are covered too.
- **For `fill_from_neighbours` they cover what it returns, and not when it calls `filler`.** That matters if your `filler` does more than make a row, such as using up an id. Those calls are only tested.
- The proof about nested keys works out its overlaps first, and has `active` look them up. Calling `overlap` inside `active` is only tested.
- They suppose that your functions give the same answer each time that they're asked, and that `filler` doesn't itself fail with `TooManyRows` or `WrongFiller`.

## What's checked as it runs
Every call checks that your `filler` made a row with the right key.

## What's only tested
These are tested, and aren't proved. To run all the tests, run `stet test --scripts` in this folder. AGENTS.md says where each kind of test is.
- The rules above hold for other types and shapes of grid, including `fill_from_neighbours` with nested keys. tests/model.tests compares the whole package with a slow model, on generated sales.
- `fill_from_neighbours` calls `filler` once for each filler and for nothing else, and not at all if it refuses for the limit.
- Both calls ask for their fillers in order, and a failure of `filler` or `active` reaches you as it is.
- `active` is asked once for each value, and `exclude` once for each active combination. `fill_from_neighbours` asks it about rows too, but never about a value that's inactive or wasn't listed.
- A vast grid is refused soon after the limit, and one in which few lifetimes meet is completed quickly. So are a year of sales, a million gaps with far neighbours, and reports over long calendars and histories. Large neighbours are tried in a development build and as JavaScript. Memory was only measured by hand.
- The two examples above print what's shown, in a program that adds the package.

## Time and memory
You only need this section for millions of rows, or for lifetimes that have many spans.

Time and memory depend on your rows, your lists of values, the spans of their lifetimes and the limit, and not on the size of the full product. Completing 730,000 sales to 3.6 million rows took under 2 seconds and 1 GB. Combinations whose lifetimes don't meet are skipped without being tried, however many spans they have and however the values are ordered: 5,000 staff by 5,000 sites, each active for 100 scattered hours, took 2 seconds for 2.5 million rows. The limit doesn't bound two costs:
- **`exclude` is asked about each active combination.** If only a few pairs of a huge product can exist, list those pairs as one nested key.
- **A grid keeps each different lifetime whole, so its time and memory grow with all the spans of all the different lifetimes, even on a short timeline.** That's how it tells an old row that's sound from one that's outside a lifetime. Equal lifetimes are kept once, so 100,000 products with the same 520 working weeks took 14 MB. With 50 spans each and no two alike, they took 130 MB for one month, and 470 MB with all of their days listed. With one calendar of 3,650 spans, cut to each product's own dates by `overlap`, a one-day report of 223 entries took 4.4 seconds and 1,275 MB.

A far neighbour takes no longer to find than a near one. Carrying one price over a million days took about a quarter of a second. A row is copied when it becomes a neighbour, and not again for each gap beside it, so a long run of gaps costs no more next to a large row, in any build.

### A calendar that every value shares
If a calendar holds for every value, make it the lifetime of an extra key that has one value, and give the others just their own dates. That keeps the calendar's breaks, and the same one-day report took 13 MB and well under a second:

```
open_hours = cross([()], timeline(hours), active: _ => calendar)
grid = cross(products, open_hours, active: product => dates_of(product))
```

A combination is then `(product, ((), hour))`. You can also leave the closed times out of the timeline, but that makes no break, so a neighbour is then carried over those times.
