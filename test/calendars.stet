// Completes millions of combinations whose lifetimes have many spans. Each of these takes seconds,
// and would take minutes if the work followed the spans that don't meet. Here a row is just its
// combination.

import complete { Lifetime, Span, cross, fill_gaps, timeline }

fn numbers(count: Int) -> List<Int> { List.filled_by(count, n => n) }

fn passes<E>(name: Str, is_right: fn() -> Bool fails E) -> Bool fails E {
  start = Clock.monotonic()
  was_right = is_right()
  taken = Clock.monotonic() - start
  Console.print("{name}: {if was_right { "right" } else { "wrong" }} in {taken}")
  was_right and taken < 30s
}

fn fills_bookings(is_calendar_first: Bool) -> Bool {
  open = Lifetime.during(numbers(3650).flat_map(day => [
    Span<Int> { first: 24 * day + 9, last: 24 * day + 12 },
    Span<Int> { first: 24 * day + 14, last: 24 * day + 17 },
  ]))

  grid = cross(numbers(2_000_000), timeline(numbers(87_600)), active: n => {
    start = 24 * (n % 3650) + 9 + n % 7
    booked = Lifetime<Int>.between(start, start + 1)
    if is_calendar_first { open.overlap(booked) } else { booked.overlap(open) }
  })

  completed = fill_gaps([], grid, limit: 9_000_000, key: row => row, filler: key => key)
  completed.entries.size == 3_428_572
}

fn main() -> u8 {
  outcomes = [
    passes("the calendar, then a booking", () => fills_bookings(true)),
    passes("a booking, then the calendar", () => fills_bookings(false)),
  ]

  if outcomes.has(false) { 1 } else { 0 }
}
