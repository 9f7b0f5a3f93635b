// Finds the values of a key that are active at given times, without trying each of them, or each of
// their runs. A value is known here by its place, and those that share a lifetime are a team.

import ./fallbacks { never_taken }
import ./runs { Run, Runs, are_tidy, covers }

// One run of the positions at which a team is active.
type Shift<Team> { run: Run, team: Team }

// Stands for some neighboring shifts, and has a run that takes in all of theirs.
type Group = Shift<()>

const group_size = 16

internal type Roster {
  // The places of each team's values.
  teams: List<List<Size>>,
  team_of: ProofOnly<List<Size>>,

  // These are in the order that they start. So if a group's run has a position that none of its
  // shifts has, that's between two of their starts, and misleads a search only once in each level.
  shifts: List<Shift<Size>>,

  // The first level has the groups of the shifts, the next has the groups of those groups, and so
  // on, until the last would fit in one group. If the shifts would, there are no levels.
  levels: List<List<Group>>,

  // The positions at which any value is active.
  internal readonly active: Runs,
}
  claim are_teams_of(@teams, @team_of)
  claim every shift in @shifts { shift.team < @teams.size }
  claim are_apart_by_team(@shifts)
  claim are_levels_of(@levels, @shifts) and top_size(@levels, @shifts) <= group_size

// Whether the value at this place is active at the position.
internal spec fn Roster.has(self, place: Int, position: Int) -> Bool {
  @team_of.get(place) is some(team) and is_on_shift(@shifts, team, position)
}

// Takes the positions at which each team is active, and the team of each place.
internal fn Roster.new(take positions: List<Runs>, team_of: [Size]) -> Roster {
  proved require every team in team_of { team < positions.size }
  claim every place: Int {
    every position: Int {
      result.has(place, position)
        == (team_of.get(place) is some(team) and (old positions)[team].has(position))
    }
  }

  claim every position: Int {
    result.active.has(position) == any own in old positions { own.has(position) }
  }

  var teams = List.filled(positions.size, List<Size>())
  for place, team in team_of {
    if edit teams.get(team) is some(places) { places.push(place) } else { never_taken() }
  }

  var shifts = shifts_of(positions)
  spec by_team = shifts
  shifts.sort_by_int(shift => shift.run.from)
  levels = levels_of(shifts)
  active = Runs.union(shifts.map(shift => shift.run))
  prove every shift in shifts {
    every position in shift.run.from..shift.run.to { is_on_shift(by_team, shift.team, position) }
  }

  Roster { teams, team_of: proof_only(team_of.list()), shifts, levels, active }
}

// A value that a search found, and where its runs are among those that were found.
internal data Match { place: Size, from: Size, to: Size }

// A team's runs are only there once. They aren't yet cut to the positions that were wanted, since
// that could take far more time and memory than the caller's limit allows for.
internal data Matches { list: List<Match>, runs: List<Run> }

// Returns the values that are active at any of the positions, in the order of their places, each
// with just those of its runs that have any of them.
internal fn Roster.active_during(self, during: Runs) -> Matches {
  claim every i in 0..result.list.size {
    every j in 0..i { result.list[j].place < result.list[i].place }
  }

  claim every found in result.list { @is_match(found, result.runs, during) }
  claim every place: Int {
    every position: Int {
      if during.has(position) and @has(place, position) {
        any found in result.list { found.place == place }
      }
    }
  }

  claim every run in result.runs { during.shares_a_position(run) }

  shifts = @shifts_during(during)
  runs = shifts.map(shift => shift.run)
  var list = List<Match>(), from: Size = 0
  for at, shift in shifts {
    // The shifts before `from` are those of the teams that are done, and the others so far are one
    // team's.
    invariant from <= at
    invariant every i in from..at { shifts[i].team == shifts[from].team }
    invariant if from < at { at < shifts.size and shifts[at].team == shifts[from].team }
    invariant every i in 0..from {
      every later in from..shifts.size { shifts[i].team < shifts[later].team }
    }

    invariant list.all_distinct(found => found.place)
    invariant every found in list { @is_match(found, runs, during) }
    invariant every found in list {
      any i in 0..from { @team_of.get(found.place) == shifts[i].team }
    }

    invariant every i in 0..from {
      every place in @teams[shifts[i].team] {
        any found in list { found.place == place }
      }
    }

    if shifts.get(at + 1) is some(next) and next.team == shift.team { continue }
    places = @teams.get(shift.team) else {
      never_taken()
      continue
    }

    spec before = list
    for place in places { list.push(Match { place, from, to: at + 1 }) }
    prove list == before + places.map(place => Match { place, from, to: at + 1 })
    from = at + 1
  }

  list.sort_by_int(found => found.place)
  Matches { list, runs }
}

// The value is active at some of the positions, and its runs say at just which.
internal spec fn Roster.is_match(self, found: Match, runs: [Run], during: Runs) -> Bool {
  found.from < found.to <= runs.size
    and are_tidy(runs[found.from..found.to])
    and (any position: Int { during.has(position) and @has(found.place, position) })
    and every position: Int {
      if during.has(position) {
        covers(runs[found.from..found.to], position) == @has(found.place, position)
      }
    }
}

// Returns the shifts that have any of the positions, by team and then from the earliest. Each is
// there once, however many of the runs of `during` it meets.
fn Roster.shifts_during(self, during: Runs) -> List<Shift<Size>> {
  claim are_apart_by_team(result)
  claim every i in 0..result.size {
    every j in 0..i { result[j].team <= result[i].team }
  }

  claim every shift in result { @shifts.has(shift) and during.shares_a_position(shift.run) }
  claim every shift in @shifts {
    if during.shares_a_position(shift.run) { result.has(shift) }
  }

  var groups: List<Size> = [0]
  for level, larger in reverse @levels {
    invariant if level == @levels.size {
      groups.has(0)
    } else {
      every at, group in @levels[level] { groups.has(at) == during.shares_a_position(group.run) }
    }

    groups = search(larger, groups, during)
  }

  var found = search(@shifts, groups, during).map(at => @shifts[at])
  found.sort_by_int(shift => shift.team)
  found
}

// Returns the indexes of the shifts that have any of the positions, but only looks in the groups
// that have these indexes.
fn search<Team>(shifts: [Shift<Team>], groups: [Size], during: Runs) -> List<Size> {
  proved require is_ascending(groups)
  claim every at in result { at < shifts.size }
  claim is_ascending(result)
  claim every at, shift in shifts {
    result.has(at) == (groups.has(at / group_size) and during.shares_a_position(shift.run))
  }

  var found = List<Size>()
  for count, group in groups {
    for next in group * group_size..min((group + 1) * group_size, shifts.size) {
      invariant every at in found { at < shifts.size }
      invariant every at, shift in shifts {
        found.has(at)
          == (at < next
            and groups[..count + 1].has(at / group_size)
            and during.shares_a_position(shift.run))
      }

      if during.meets(shifts[next].run) { found.push(next) }
    }
  }

  found
}

fn shifts_of(take positions: List<Runs>) -> List<Shift<Size>> {
  claim are_apart_by_team(result)
  claim every shift in result { shift.team < (old positions).size }
  claim every team: Int {
    every position: Int {
      is_on_shift(result, team, position)
        == ((old positions).get(team) is some(own) and own.has(position))
    }
  }

  var shifts = List<Shift<Size>>()
  for team, own in take positions {
    invariant are_apart_by_team(shifts)
    invariant every shift in shifts { shift.team < team }

    spec before = shifts
    for run in own.list { shifts.push(Shift { run, team }) }
    prove shifts == before + own.list.map(run => Shift<Size> { run, team })
  }

  shifts
}

fn levels_of(shifts: [Shift<Size>]) -> List<List<Group>> {
  claim are_levels_of(result, shifts) and top_size(result, shifts) <= group_size

  var levels = List<List<Group>>(), groups = groups_of(shifts)
  while groups.size > 1 {
    decreases groups.size

    // What's finished, with the level that's in hand, already leads down to every shift.
    invariant are_levels_of(levels + [groups], shifts)

    larger = groups_of(groups)
    levels.push(groups)
    groups = larger
  }

  levels
}

fn groups_of<Team>(shifts: [Shift<Team>]) -> List<Group> {
  claim are_groups_of(result, shifts)
  claim result.size == shifts.size.ceil_div(group_size)

  var groups = List<Group>()
  for at, shift in shifts {
    if at % group_size != 0 and edit groups.last() is some(group) {
      group.run.from = min(group.run.from, shift.run.from)
      group.run.to = max(group.run.to, shift.run.to)
    } else {
      groups.push(Shift { run: shift.run, team: () })
    }
  }

  groups
}

spec fn is_on_shift(shifts: [Shift<Size>], team: Int, position: Int) -> Bool {
  any shift in shifts { shift.team == team and shift.run.has(position) }
}

// Each team lists just its own places, once each.
spec fn are_teams_of(teams: [List<Size>], team_of: [Size]) -> Bool {
  (every place, team in team_of {
    team < teams.size and any own in teams[team] { own == place }
  })
    and every team, places in teams {
      is_ascending(places)
        and every place in places { place < team_of.size and team_of[place] == team }
    }
}

// No shift is empty, and each team's are in ascending order and don't overlap.
spec fn are_apart_by_team(shifts: [Shift<Size>]) -> Bool {
  (every shift in shifts { shift.run.from < shift.run.to }) and every i in 0..shifts.size {
    every j in 0..i {
      if shifts[j].team == shifts[i].team { shifts[j].run.to <= shifts[i].run.from }
    }
  }
}

// Each shift's run is inside its group's.
spec fn are_groups_of<Team>(groups: [Group], shifts: [Shift<Team>]) -> Bool {
  every at, shift in shifts {
    at / group_size < groups.size
      and groups[at / group_size].run.from <= shift.run.from
      and shift.run.to <= groups[at / group_size].run.to
  }
}

spec fn are_levels_of(levels: [List<Group>], shifts: [Shift<Size>]) -> Bool {
  (if levels.size > 0 { are_groups_of(levels[0], shifts) })
    and every level in 1..levels.size { are_groups_of(levels[level], levels[level - 1]) }
}

// How many groups, or with no levels how many shifts, every search has to try.
spec fn top_size(levels: [List<Group>], shifts: [Shift<Size>]) -> Int {
  if levels.size > 0 { levels[levels.size - 1].size } else { shifts.size }
}

spec fn is_ascending(indexes: [Size]) -> Bool {
  every i in 0..indexes.size {
    every j in 0..i { indexes[j] < indexes[i] }
  }
}
