# Reviews

## 2027-01-08, of 355cb19
I found one bug, in speed, and no wrong answer, lost row or panic.

I tried these from a built program that adds the package:
- **Both calls against a model of my own,** on 5,000 generated grids of three keys and a timeline. They had up to 4,097 values in a key, overlaps, ties, exclusions, every `needs` and a lopsided `is_near`, with limits at the edge and at both ends of Int. Each was run with seven types of time: Int (with its extremes), dates, months, ISO weeks, text, moments and decimals. All agreed.
- **Odd shapes:** 25 keys, optional and variant keys, rows that hold NaN or a Map, and a bare `timeline` or `listed`. `must not panic` was proved for my own types.
- **Size:** a million ties, a million spans, a million different lifetimes, large neighbours, and a vast grid with a limit of ten million. Each took under a second.

### Bug: two keys whose lifetimes have many spans, and seldom meet, take minutes
**Input.** Two keys of 5,000 values each, such as relief staff and pop-up sites, over 100,000 hours. Each value is active for 100 scattered hours. There are no rows and no `exclude`.

```stet
import local/complete { Lifetime, Span, cross, fill_gaps, timeline }
import random

fn numbers(count: Int) -> List<Int> { List.filled_by(count, n => n) }

fn scattered(edit rng: random.Rng) -> Lifetime<Int> {
  hours = List.filled_by(100, _ => rng.below(100_000))
  Lifetime.during(hours.map(hour => Span<Int> { first: hour, last: hour }))
}

fn main() {
  var rng = random.new(1)
  sites = cross(numbers(5000), timeline(numbers(100_000)), active: _ => scattered(edit rng))
  grid = cross(numbers(5000), sites, active: _ => scattered(edit rng))
  completed = fill_gaps([], grid, limit: 9_000_000, key: row => row, filler: key => key)
  Console.print("{completed.entries.size}")
}
```

**The right answer** is 2,495,581 fillers in a few seconds. README.md says that time depends "not on the size of the full product", and that "combinations whose lifetimes don't meet are skipped without being tried". It gives 2 seconds for 3.6 million rows. A plain loop of six lines listed the same combinations, in the same order, in 0.4 s.

**What it did.** The entries were right, but `fill_gaps` took 87 to 113 s, and `fill_from_neighbours` 97 s. With a limit of 1,000,000, it took 40 s to refuse. Making the grid took only 0.4 s. With the output held level, the time follows the product of the two keys:

| Values in each key | Times | Entries | `fill_gaps` | Plain loop |
|-|-|-|-|-|
| 1,250 | 6,250 | 2.5 million | 9 s | 0.3 s |
| 2,500 | 25,000 | 2.5 million | 33 s | 0.3 s |
| 5,000 | 100,000 | 2.5 million | 113 s | 0.4 s |
| 10,000 | 525,600 | 1.9 million | 206 s | 0.4 s |

Weekly calendars do it too. Over 520 weeks of days, cross 2,000 shops that open on Mondays with 2,000 products. Product 0 is always sold, the rest are sold on Saturdays, and every 16th is also sold on the last Monday. The 1,288,000 entries took 116 to 133 s, or 17 s with every 16th product listed first.

### For the owner to decide
README.md or NOTES.md gives the rule behind each of these, so I don't count them as bugs.
1. **An old row that's unlisted, excluded or outside a lifetime is only in `unexpected`,** though the ticket says that `off_timeline` has each row whose time isn't listed. This is NOTES.md's open question. With only Bath listed and day 10 as the timeline, day 2's rows for the misspelt "Bth" and for a real shop that's no longer listed were both unexpected. So the history of a dropped shop or product can still bury a mistake, unless it's listed with a lifetime that has ended.
2. **`observed` over a history turns a misspelling into a shop.** With the same rows and `observed` shops, "Bth" got a filler on day 10, its row went in `off_timeline`, and `unexpected` was empty.
3. **A row between two listed times doesn't show in `unexpected`.** With months listed by their first days, 1 and 32, a price on day 15 went in `off_timeline`, and with `needs: :nothing` both months got fillers. A caller who forgot to round dates to months sees no mistake.
4. **Spans on consecutive days have a break.** With a shop active on days 1–3 and 4–9, day 1's price reached day 3, and days 4 and 5 were left open. A shop whose lifetime is given by yearly leases loses its prices each January.
5. **The limit doesn't bound `exclude`.** 3,000 shops by 3,000 products by 365 days, with all but 3,000 pairs excluded by looking up their names, took 66 s for 1.1 million entries.
6. **Nor does it bound the grid's memory.** 100,000 values that share 520 working weeks took 950 MB and 5 s, before a limit of 10 refused the call.
