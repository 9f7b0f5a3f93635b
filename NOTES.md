# Notes

## Open questions about the spec
None.

## Rules that must always hold
These hold for both `fill_gaps` and `fill_from_neighbours`.
1. Every row that I pass in comes back exactly once, unchanged, even if it's a repeat or wasn't expected.
2. Every filler is marked, and no real row is.
3. No filler is made for a combination that I excluded, or outside the lifetime of any of its keys.
4. Every expected combination has exactly one of these: its real rows, one filler, or (only in `fill_from_neighbours`) one place among the open gaps. No other combination is expected, so keys that occur only in observed pairings are never paired in a new way.
5. If the output would exceed my limit, the call refuses before it makes any filler. If it would fit, the limit refuses nothing.
6. The rows come back in the order of their keys, and those that share a combination in the order that they came in.
7. No input makes the package panic.
8. A filler that takes neighbours is given just those described below: my own rows, unchanged, never from another series or across a break, and the same whatever other times the timeline lists.
9. A row that's off the timeline, and also has an unlisted value, is outside a lifetime or is excluded, is only unexpected.

## Other rules
- The limit counts every original row, even one that's unexpected or off the timeline, every filler and every open gap. Exactly the limit is allowed, and a negative limit refuses every call.
- The order is that of the caller's keys: by the first key, then the second and so on. The time is the last key, so a caller who wants the rows by day has to sort them again.
- Unexpected rows come in a list of their own, and keep the order that they came in.
- A value or a time that's listed more than once counts once, and a value keeps its first place.
- A key with no values, or a timeline with no times, expects nothing, so there are then no entries, and `fill_gaps` returns every row as unexpected.
- A lifetime includes both ends of each span. With no spans it's never active. Its spans may overlap, and their ends needn't be on the timeline.
- A lifetime is compared with each time as it's listed. If a month is listed by its first day, a shop that opened on the 15th isn't active in it, so that month gets no filler and its sales are unexpected. Using `time.YearMonth` for both makes it active.
- A shop that was seen in two regions is expected in both, so it gets fillers in both, unless the caller gives each pairing its own lifetime.

### Neighbours
- A series is the combinations that agree in every key but the time. A gap's previous row is the nearest earlier real row of its series, and its next row is the nearest later one. A filler is never a neighbour.
- Of several rows at that time, the previous is the last that came in, and the next is the first.
- A row whose time isn't on the timeline can be a neighbour. Whether or not it is one, it's returned in `off_timeline`, in the order that the rows came in, unless it's unexpected. A row whose time is on the timeline is never in that list.
- Here a row is unexpected just if it has a value that wasn't listed, is outside a lifetime or is excluded, on the timeline or off it. In `fill_gaps`, being off the timeline is enough.
- If the timeline has no times, every time is off it.
- A row that's excluded, or outside the lifetime of any of its keys, is passed over, on the timeline or off it. An excluded time doesn't stop the search.
- A neighbour and its gap are in the same stretch of each key's lifetime. Spans that overlap or share an end are one stretch, so 1–3 and 3–9 are one, but 1–3 and 4–9 are two. A break in either lifetime of an `overlap` counts.
- A neighbour that the caller says isn't near enough is absent, and no farther row is tried.
- A gap that lacks a neighbour that the filler needs is returned among the open gaps, in the order of the keys, and the filler isn't called for it.
- With no timeline, no gap has a neighbour, and `off_timeline` is empty.
