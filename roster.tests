type Position = Int where 0 <= it <= 40

fn runs_at(positions: [Int]) -> Runs {
  Runs.union(positions.map(position => Run { from: position, to: position + 1 }))
}

// Each lifetime is active at its own times. The value and the shared positions are compared.
fn expect_matches(times: [List<Int>], lifetime_of: [Size], wanted: [Int]) {
  roster = Roster.new(times.map(own => runs_at(own)), lifetime_of)
  during = runs_at(wanted)
  matches = roster.active_during(during)

  shared = times.map(own => runs_at(own.filter(time => wanted.has(time))))
  expect matches.list.map(found => (Int(found.value_index), during.within(matches.runs_of(found))))
    == List
      .filled_by(lifetime_of.size, value => (value, shared[lifetime_of[value]]))
      .filter(((_, own)) => not own.is_empty())
  expect matches.runs.all(run => during.meets(run))
  expect roster.active == runs_at(times.flat_map(own => own))
}

test "it finds just the values that are active, wherever they are among the blocks" (
  drawn: List<(u16, Position)>,
  wanted: List<Position>,
) {
  // These are either side of the sizes at which a block or a level is added.
  for size in [1, 16, 17, 256, 257] {
    // The last value is always active at 0, and those that weren't drawn only at 99.
    var times = List.filled(size - 1, [99].list()) + [[0]]
    for (value, position) in drawn { times[value % size].push(position) }
    expect_matches(times, List.filled_by(size, value => Size(value)), wanted.map(time => Int(time)))
  }
}

test "it finds each value of a lifetime, among long runs and short ones" (
  drawn: List<(Position, Position)>,
  wanted: List<Position>,
  is_late: Bool,
) {
  // Each of 90 lifetimes has the drawn runs, at its own offset and with its own part of their
  // lengths.
  times = List.filled_by(90, lifetime => drawn.first_items(4).flat_map(((from, length)) => {
    List.filled_by(length * (lifetime % 7) / 6, n => from + lifetime * 37 % 90 + n)
  }))

  lifetime_of = List.filled_by(200, value => Size(value * 7 % 90))
  expect_matches(times, lifetime_of, wanted.map(time => if is_late { 60 + 2 * time } else { time }))
}

test "a roster with no values is never active" {
  roster = Roster.new([], [])
  expect roster.active.is_empty()
  expect roster.active_during(Runs.below(9)).list.is_empty()
}
