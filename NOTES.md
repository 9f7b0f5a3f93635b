# Notes

## Open questions about the spec
None.

## Rules that must always hold
These hold for both `fill_gaps` and `fill_from_neighbours`.
1. Every row that I pass in comes back exactly once, unchanged, even if it's a repeat or wasn't expected.
2. Every filler is marked, and no real row is.
3. No filler is made for a combination that I excluded, or outside the lifetime of any of its keys.
4. Every expected combination has exactly one of these: its real rows, one filler, or (only in `fill_from_neighbours`) one place among the open gaps. No other combination is expected, so keys that occur only in observed pairings are never paired in a new way.
5. If the output would exceed my limit, the call refuses before it makes any filler. If it would fit, the limit refuses nothing.
6. The rows come back in the order of their keys, and those that share a combination in the order that they came in.
7. No input makes the package panic.
8. A filler that takes neighbours is given just those that README.md describes: my own rows, unchanged, never from another series or across a break, and the same whatever other times the timeline lists.
9. A row that has an unlisted value, is outside a lifetime or is excluded is only unexpected, on the timeline or off it. Any other row that's off the timeline is unexpected in `fill_gaps`, and is only in `off_timeline` in `fill_from_neighbours`. No other row is in either list.

## Other rules
- A negative limit refuses every call.
- A value or a time that's listed more than once counts once, and a value keeps its first place.
- A key with no values, or a timeline with no times, expects nothing, so there are then no entries. Every time is off such a timeline.
- A lifetime with no spans is never active. The ends of a span needn't be on the timeline.
- A lifetime is compared with each time as it's listed. If a month is listed by its first day, a shop that opened on the 15th isn't active in it, so that month gets no filler and its sales are unexpected. Using `time.YearMonth` for both makes it active.
- A shop that was seen in two regions is expected in both, so it gets fillers in both, unless the caller gives each pairing its own lifetime.
- An excluded time isn't a break, so a neighbour is carried over it.
