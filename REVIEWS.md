# Reviews

## 2027-01-08, of 355cb19
I found one bug, in speed, and no wrong answer, lost row or panic.

I tried these from a built program that adds the package:
- **Both calls against a model of my own,** on 5,000 generated grids of three keys and a timeline. They had up to 4,097 values in a key, overlaps, ties, exclusions, every `needs` and a lopsided `is_near`, with limits at the edge and at both ends of Int. Each was run with seven types of time: Int (with its extremes), dates, months, ISO weeks, text, moments and decimals. All agreed.
- **Odd shapes:** 25 keys, optional and variant keys, rows that hold NaN or a Map, and a bare `timeline` or `listed`. `must not panic` was proved for my own types.
- **Size:** a million ties, a million spans, a million different lifetimes, large neighbours, and a vast grid with a limit of ten million. Each took under a second.

### Bug: two keys whose lifetimes have many spans, and seldom meet, take minutes
**Input.** Two keys of 5,000 values each, such as relief staff and pop-up sites, over 100,000 hours. Each value is active for 100 scattered hours. There are no rows and no `exclude`.

```stet
import local/complete { Lifetime, Span, cross, fill_gaps, timeline }
import random

fn numbers(count: Int) -> List<Int> { List.filled_by(count, n => n) }

fn scattered(edit rng: random.Rng) -> Lifetime<Int> {
  hours = List.filled_by(100, _ => rng.below(100_000))
  Lifetime.during(hours.map(hour => Span<Int> { first: hour, last: hour }))
}

fn main() {
  var rng = random.new(1)
  sites = cross(numbers(5000), timeline(numbers(100_000)), active: _ => scattered(edit rng))
  grid = cross(numbers(5000), sites, active: _ => scattered(edit rng))
  completed = fill_gaps([], grid, limit: 9_000_000, key: row => row, filler: key => key)
  Console.print("{completed.entries.size}")
}
```

**The right answer** is 2,495,581 fillers in a few seconds. README.md says that time depends "not on the size of the full product", and that "combinations whose lifetimes don't meet are skipped without being tried". It gives 2 seconds for 3.6 million rows. A plain loop of six lines listed the same combinations, in the same order, in 0.4 s.

**What it did.** The entries were right, but `fill_gaps` took 87 to 113 s, and `fill_from_neighbours` 97 s. With a limit of 1,000,000, it took 40 s to refuse. Making the grid took only 0.4 s. With the output held level, the time follows the product of the two keys:

| Values in each key | Times | Entries | `fill_gaps` | Plain loop |
|-|-|-|-|-|
| 1,250 | 6,250 | 2.5 million | 9 s | 0.3 s |
| 2,500 | 25,000 | 2.5 million | 33 s | 0.3 s |
| 5,000 | 100,000 | 2.5 million | 113 s | 0.4 s |
| 10,000 | 525,600 | 1.9 million | 206 s | 0.4 s |

Weekly calendars do it too. Over 520 weeks of days, cross 2,000 shops that open on Mondays with 2,000 products. Product 0 is always sold, the rest are sold on Saturdays, and every 16th is also sold on the last Monday. The 1,288,000 entries took 116 to 133 s, or 17 s with every 16th product listed first.

### For the owner to decide
README.md or NOTES.md gives the rule behind each of these, so I don't count them as bugs.
1. **An old row that's unlisted, excluded or outside a lifetime is only in `unexpected`,** though the ticket says that `off_timeline` has each row whose time isn't listed. This is NOTES.md's open question. With only Bath listed and day 10 as the timeline, day 2's rows for the misspelt "Bth" and for a real shop that's no longer listed were both unexpected. So the history of a dropped shop or product can still bury a mistake, unless it's listed with a lifetime that has ended.
2. **`observed` over a history turns a misspelling into a shop.** With the same rows and `observed` shops, "Bth" got a filler on day 10, its row went in `off_timeline`, and `unexpected` was empty.
3. **A row between two listed times doesn't show in `unexpected`.** With months listed by their first days, 1 and 32, a price on day 15 went in `off_timeline`, and with `needs: :nothing` both months got fillers. A caller who forgot to round dates to months sees no mistake.
4. **Spans on consecutive days have a break.** With a shop active on days 1–3 and 4–9, day 1's price reached day 3, and days 4 and 5 were left open. A shop whose lifetime is given by yearly leases loses its prices each January.
5. **The limit doesn't bound `exclude`.** 3,000 shops by 3,000 products by 365 days, with all but 3,000 pairs excluded by looking up their names, took 66 s for 1.1 million entries.
6. **Nor does it bound the grid's memory.** 100,000 values that share 520 working weeks took 950 MB and 5 s, before a limit of 10 refused the call.

## 2027-01-08, a second look, of 24967a9
I found three more bugs, all in speed, and no wrong answer, lost row or panic. The code hasn't changed since the review above, so its bug and its list still stand.

I tried what that review didn't, mostly from programs that add the package:
- **Other builds.** The package's 94 tests pass as JavaScript and as Wasm. `fill_from_neighbours` agreed with a new model, in what it returned and in its calls of `filler`, in native, development, JavaScript and Wasm builds. That was on 1,000 grids for each of 13 more types of time, such as u64, i128, Char, tuples, records, lists and timestamps. The keys included empty and accented text.
- **Callers' habits:** a call's output fed back in, 16 tasks that share a grid and wait in their fillers, and 18,000 calls that failed part way, which leaked nothing. Half a million keys that might hash alike took under 3 s.
- **One thing changed at a time:** the order of `overlap`'s arguments, the size of a row, and the code before and after the last ticket.

### Bug 1: `calendar.overlap(short)` takes minutes, and `short.overlap(calendar)` takes seconds
**Input.** Ten years of opening hours, with a break for lunch, and two million bookings of two hours. A booking is only active while the place is open.

```stet
import local/complete { Lifetime, Span, cross, fill_gaps, timeline }

fn numbers(count: Int) -> List<Int> { List.filled_by(count, n => n) }

fn main() {
  open = Lifetime.during(numbers(3650).flat_map(day => [
    Span<Int> { first: day * 24 + 9, last: day * 24 + 12 },
    Span<Int> { first: day * 24 + 14, last: day * 24 + 17 },
  ]))
  grid = cross(numbers(2_000_000), timeline(numbers(87_600)), active: booking => {
    start = booking % 3650 * 24 + 9 + booking % 7
    open.overlap(Lifetime.between(start, start + 1))
  })

  completed = fill_gaps([], grid, limit: 9_000_000, key: row => row, filler: key => key)
  Console.print("{completed.entries.size}")
}
```

**The right answer** is 3,428,572 fillers in 2 or 3 s, which is what `Lifetime.between(start, start + 1).overlap(open)` gives. The two mean the same. README.md only says to "use `a.overlap(b)`" for nested keys, and it's natural to put the outer key, which has the long calendar, first.

**What it did.** With `stet build`, it gave the same count and checksum after 126 to 146 s. A one-day report on 100,000 values, with 3,650 spans in the calendar, took 3.6 s one way round and 0.02 s the other. The grid has one key and no value has more than one span, so this isn't the first review's bug.

### Bug 2: large rows make `fill_from_neighbours` take minutes in JavaScript, and under `stet run`
**Input.** 200 shops each take stock four times a year, with 5,000 lines in a row. Only the total is carried forward to each hour.

```stet
import local/complete { cross, fill_from_neighbours, timeline }

data Line { product: Text, units: Int }
data Stock { shop: Int, hour: Int, total: Int, lines: List<Line> }

fn numbers(count: Int) -> List<Int> { List.filled_by(count, n => n) }

fn main() {
  lines = numbers(5000).map(n => Line { product: "product {n}", units: 1 })
  rows = numbers(800).map(n => Stock { shop: n / 4, hour: n % 4 * 2190, total: n, lines })
  completed = fill_from_neighbours(
    rows,
    cross(numbers(200), timeline(numbers(8760))),
    limit: 2_000_000,
    key: row => (row.shop, row.hour),
    needs: :previous,
    filler: ((shop, hour), last, _) => Stock { shop, hour, total: last?.total else 0, lines: [] },
  )
  Console.print("{completed.entries.size}")
}
```

**The right answer** is 1,752,000 entries in a few seconds, since the filler reads one number and makes a small row. A native release takes 0.9 s and a Wasm one 2 s, so only some builds show this.

**What it did.** The count was right, but the time follows the gaps times the size of a row:

| Command | No lines | 500 lines | 5,000 lines | `fill_gaps`, 5,000 lines |
|-|-|-|-|-|
| `stet run src/main.stet --js --release` | 4 s | 25 s | 227 s | 3 s |
| `stet run src/main.stet` | 1 s | 27 s | 259 s | 1 s |

### Bug 3: the last ticket made some calls slower
**The right answer** is TICKET.md's "Neither call gets slower". These are only seconds, so it's the least of the three. I built each program against 3a9d5d1, from before that ticket, and against today's code. The times are medians.

| Input | Before | Now |
|-|-|-|
| `fill_from_neighbours` for days 360–362, on 100 shops by 100,000 products, named by text. 99% of the products ended on day 330. There are 3 million rows, spread at random over all the pairs and days 0–299. | 0.7 s, 640 MB | 2.0 s, 1.1 GB |
| `cross` and `fill_gaps` for the last 24 hours of ten years. 100,000 values share one calendar, which has a span for each of the 3,650 days. | 0.5 s | 1.3 s |
| The same, but each value has `Lifetime.between(launch, end).overlap(calendar)`, with a random hour in the first five years and one in the last five. There are 189 entries. | 0.6 s, 13 MB | 6.1 s, 3.1 GB |

With 1,000 products that are all still sold, the first call was no slower.

### For the owner to decide
1. **A short report can need gigabytes for lifetimes that ended long ago,** as in the last line of that table, and the limit doesn't stop it. README.md does say that a grid "keeps each different lifetime whole", but its figures for a short report are 14 and 115 MB. A shared calendar, cut to each product's own dates, is enough to make nearly every lifetime different. NOTES.md's open question says that its other answer wouldn't need those spans.
