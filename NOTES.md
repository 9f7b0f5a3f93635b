# Notes

## Open questions about the spec
- **Do unexpected rows count toward the limit?** We take it that they do, since they're returned too. The output is every original row plus every filler, and exactly the limit is allowed.
- **What is "in order"?** We take it to be the order of the caller's keys: by the first key, then the second and so on. An unexpected row may have no place in that order, so those come in a list of their own. Lifetimes need the time to be the last key, so a caller who wants the rows by day has to sort them again.
- **Is the last day of a lifetime part of it?** We take it that both ends are.
- **Is a shop active in a month that it was only open for part of?** A lifetime is compared with each time as it's listed. If a month is listed by its first day, a shop that opened on the 15th isn't active in it, so that month gets no filler and its sales are unexpected. Using `time.YearMonth` for both makes it active.
- **What if a shop was seen in two regions?** We take both pairings to be expected, so a shop that moved gets fillers in both, unless the caller gives each pairing its own lifetime.

## Rules that must always hold
1. Every row that I pass in comes back exactly once, unchanged, even if it's a repeat or wasn't expected.
2. Every filler is marked, and no real row is.
3. No filler is made for a combination that I excluded, or outside the lifetime of any of its keys.
4. Every expected combination has its real rows, or else exactly one filler. No other combination is expected, so keys that occur only in observed pairings are never paired in a new way.
5. If the output would exceed my limit, the call refuses before it makes any filler. If it would fit, the limit refuses nothing.
6. The rows come back in the order of their keys, and those that share a combination in the order that they came in.
7. No input makes the package panic.

## Other rules
- A value or a time that's listed more than once counts once, and a value keeps its first place.
- Unexpected rows keep the order that they came in.
- A key with no values, or a timeline with no times, expects nothing, so every row is then unexpected.
- A lifetime with no spans is never active. Its spans may overlap, and their ends needn't be on the timeline.
- A negative limit refuses every call.
