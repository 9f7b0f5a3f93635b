import ./runs { Run }

type Position = Int where 0 <= it <= 40

fn runs_at(positions: [Int]) -> Runs {
  Runs.union(positions.map(position => Run { from: position, to: position + 1 }))
}

test "it finds just the members that are active, wherever they are among the groups" (
  placed: List<(u16, Position)>,
  wanted: List<Position>,
) {
  // These are either side of the sizes at which a group or a level is added.
  for size in [1, 16, 17, 256, 257] {
    // The last member is always active at 0, and those that weren't drawn only at 99.
    var times = List.filled(size - 1, [99].list()) + [[0]]
    for (place, position) in placed { times[place % size].push(position) }
    roster = Roster.new(times.map(own => Member { value: (), active: runs_at(own) }))

    indexes = List.filled_by(size, at => at)
    expect roster.active_during(runs_at(wanted.map(time => Int(time)))).map(at => Int(at))
      == indexes.filter(at => wanted.any(time => times[at].has(time)))
    expect roster.active_positions() == runs_at(times.flat_map(own => own))
  }
}

test "a roster with no members is never active" {
  roster = Roster.new(List<Member<Int>>())
  expect roster.active_positions().is_empty()
  expect roster.active_during(Runs.below(9)).is_empty()
}
