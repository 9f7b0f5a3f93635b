// Finds the values of a key that are active at given times, without trying each of them.

import ./runs { Runs }

// A value of a crossed key, and the positions of the times at which it's active.
internal data Member<V> { value: V, active: Runs }

// Stands for some neighboring members, and is active whenever any of them is.
type Group = Member<()>

const group_size = 16

// The first level has the groups of the members, the next has the groups of those groups, and so
// on, until the last would fit in one group.
internal type Roster<V: Owned> {
  internal readonly members: List<Member<V>>,
  levels: List<List<Group>>,
}
  claim are_levels_of(@levels, @members)
  claim @levels[@levels.size - 1].size <= group_size

internal fn Roster.new(take members: List<Member<V>>) -> Roster<V> {
  claim identical(result.members, old members)

  var levels = List<List<Group>>(), groups = groups_of(members)
  while groups.size > group_size {
    decreases groups.size

    // What's finished, with the level that's in hand, already leads down to every member.
    invariant are_levels_of(levels + [groups], members)

    larger = groups_of(groups)
    levels.push(groups)
    groups = larger
  }

  levels.push(groups)
  Roster { members, levels }
}

// The positions at which any member is active.
internal fn Roster.active_positions(self) -> Runs {
  claim every position: Int { result.has(position) == is_any_active(@members, position) }

  // There's always a level, but an index would leave a guard in a user's build.
  when_any_is_active(@levels.last() else [])
}

// Returns the indexes of the members that are active at any of the positions.
internal fn Roster.active_during(self, during: Runs) -> List<Size> {
  claim every at in result { at < @members.size }
  claim is_ascending(result)
  claim every at, member in @members { result.has(at) == member.active.shares_a_position(during) }

  var found: List<Size> = [0]
  for level, groups in reverse @levels {
    invariant if level == @levels.size {
      found.has(0)
    } else {
      every at, group in @levels[level] { found.has(at) == group.active.shares_a_position(during) }
    }

    found = search(groups, found, during)
  }

  search(@members, found, during)
}

// Does what `active_during` does, but only looks in the groups that have these indexes.
fn search<V>(members: [Member<V>], groups: [Size], during: Runs) -> List<Size> {
  proved require is_ascending(groups)
  claim every at in result { at < members.size }
  claim is_ascending(result)
  claim every at, member in members {
    result.has(at) == (groups.has(at / group_size) and member.active.shares_a_position(during))
  }

  var found = List<Size>()
  for count, group in groups {
    for next in group * group_size..min((group + 1) * group_size, members.size) {
      invariant every at in found { at < members.size }
      invariant every at in found { at < next }
      invariant every at, member in members {
        found.has(at)
          == (at < next
            and groups[..count + 1].has(at / group_size)
            and member.active.shares_a_position(during))
      }

      if members[next].active.meets(during) { found.push(next) }
    }
  }

  found
}

fn groups_of<V>(members: [Member<V>]) -> List<Group> {
  claim are_groups_of(result, members)
  claim result.size == members.size.ceil_div(group_size)
  claim every position: Int {
    is_any_active(result, position) == is_any_active(members, position)
  }

  var groups = List<Group>()
  for count in 0..members.size.ceil_div(group_size) {
    neighbors = members[count * group_size..].first_items(group_size)
    groups.push(Member { value: (), active: when_any_is_active(neighbors) })
  }

  groups
}

fn when_any_is_active<V>(members: [Member<V>]) -> Runs {
  claim every position: Int { result.has(position) == is_any_active(members, position) }

  Runs.in_any(members.map(member => member.active))
}

spec fn is_any_active<V>(members: [Member<V>], position: Int) -> Bool {
  any member in members { member.active.has(position) }
}

// Each member's group is active whenever it is.
spec fn are_groups_of<V>(groups: [Group], members: [Member<V>]) -> Bool {
  every at, member in members {
    at / group_size < groups.size and every position: Int {
      if member.active.has(position) { groups[at / group_size].active.has(position) }
    }
  }
}

spec fn are_levels_of<V>(levels: [List<Group>], members: [Member<V>]) -> Bool {
  levels.size > 0
    and are_groups_of(levels[0], members)
    and (every level in 1..levels.size { are_groups_of(levels[level], levels[level - 1]) })
    and every position: Int {
      is_any_active(levels[levels.size - 1], position) == is_any_active(members, position)
    }
}

spec fn is_ascending(indexes: [Size]) -> Bool {
  every i in 0..indexes.size {
    every j in 0..i { indexes[j] < indexes[i] }
  }
}
