// Finds the values of a key that are active at given times, without trying each of them, or each of
// their runs. A value or a lifetime is known here by its index in a Cross, and a position is the
// index of a time.

import ./fallbacks { never_taken }
import ./runs { Run, Runs, are_tidy, covers }

// One run of the positions at which a lifetime is active.
type Shift { run: Run, lifetime: Size }

// A run that takes in those of up to `block_size` adjacent shifts, or smaller blocks.
type Block = Run

const block_size = 16

internal type Roster {
  // The values that have each lifetime, and the lifetime of each value.
  values_of: List<List<Size>>,
  lifetime_of: ProofOnly<List<Size>>,

  // These are in the order that they start. So if a block's run has a position that none of its
  // shifts has, that's between two of their starts, and misleads a search only once in each level.
  shifts: List<Shift>,

  // The first level has the blocks of the shifts, the next has the blocks of those blocks, and so
  // on, until the last would fit in one block. If the shifts would, there are no levels.
  levels: List<List<Block>>,

  // The positions at which any value is active.
  internal readonly active: Runs,
}
  claim are_values_of(@values_of, @lifetime_of)
  claim every shift in @shifts { shift.lifetime < @values_of.size }
  claim are_apart_by_lifetime(@shifts)
  claim are_levels_of(@levels, @shifts.map(shift => shift.run))
  claim top_size(@levels, @shifts.size) <= block_size

// Whether the value is active at the position.
internal spec fn Roster.has(self, value: Int, position: Int) -> Bool {
  @lifetime_of.get(value) is some(lifetime) and is_on_shift(@shifts, lifetime, position)
}

// Takes the positions at which each lifetime is active, and the lifetime of each value.
internal fn Roster.new(take positions: List<Runs>, lifetime_of: [Size]) -> Roster {
  proved require every lifetime in lifetime_of { lifetime < positions.size }
  claim every value: Int {
    every position: Int {
      result.has(value, position)
        == (lifetime_of.get(value) is some(lifetime) and (old positions)[lifetime].has(position))
    }
  }

  claim every position: Int {
    result.active.has(position) == any own in old positions { own.has(position) }
  }

  var values_of = List.filled(positions.size, List<Size>())
  for value, lifetime in lifetime_of {
    if edit values_of.get(lifetime) is some(values) { values.push(value) } else { never_taken() }
  }

  var shifts = shifts_of(positions)
  spec by_lifetime = shifts
  shifts.sort_by_int(shift => shift.run.from)
  runs = shifts.map(shift => shift.run)
  levels = levels_of(runs)
  active = Runs.union(runs)
  prove every shift in shifts {
    every position in shift.run.from..shift.run.to {
      is_on_shift(by_lifetime, shift.lifetime, position)
    }
  }

  Roster { values_of, lifetime_of: proof_only(lifetime_of.list()), shifts, levels, active }
}

// A value that a search found, and where its runs are among those that were found.
internal type Match { internal readonly value_index: Size, from: Size, to: Size }

// A lifetime's runs are only there once. They aren't yet cut to the positions that were wanted,
// since that could take far more time and memory than the caller's limit allows for.
internal type Matches { internal readonly list: List<Match>, runs: List<Run> }
  claim every found in @list { found.from <= found.to <= @runs.size }

// The runs of the value's lifetime that have any of the positions that were wanted.
internal inline fn Matches.runs_of(self, found: Match) -> [Run] {
  proved require @list.has(found)

  @runs.slice(found.from, found.to) else {
    never_taken()
    return []
  }
}

// Returns the values that are active at any of the positions, in their order, each with just those
// of its runs that have any of them.
internal fn Roster.active_during(self, during: Runs) -> Matches {
  claim every i in 0..result.list.size {
    every j in 0..i { result.list[j].value_index < result.list[i].value_index }
  }

  claim every found in result.list { @is_match(found, result.runs, during) }
  claim every value: Int {
    every position: Int {
      if during.has(position) and @has(value, position) {
        any found in result.list { found.value_index == value }
      }
    }
  }

  claim every run in result.runs { during.shares_a_position(run) }

  shifts = @shifts_during(during)
  runs = shifts.map(shift => shift.run)
  var list = List<Match>(), from: Size = 0
  for at, shift in shifts {
    // The shifts before `from` are those of the lifetimes that are done, and the others so far are
    // one lifetime's.
    invariant from <= at
    invariant every i in from..at { shifts[i].lifetime == shifts[from].lifetime }
    invariant if from < at {
      at < shifts.size and shifts[at].lifetime == shifts[from].lifetime
    }

    invariant every i in 0..from {
      every later in from..shifts.size { shifts[i].lifetime < shifts[later].lifetime }
    }

    invariant list.all_distinct(found => found.value_index)
    invariant every found in list { @is_match(found, runs, during) }
    invariant every found in list {
      any i in 0..from { @lifetime_of.get(found.value_index) == shifts[i].lifetime }
    }

    invariant every i in 0..from {
      every value in @values_of[shifts[i].lifetime] {
        any found in list { found.value_index == value }
      }
    }

    if shifts.get(at + 1) is some(next) and next.lifetime == shift.lifetime { continue }
    values = @values_of.get(shift.lifetime) else {
      never_taken()
      continue
    }

    spec before = list
    for value in values { list.push(Match { value_index: value, from, to: at + 1 }) }
    prove list == before + values.map(value => Match { value_index: value, from, to: at + 1 })
    from = at + 1
  }

  list.sort_by_int(found => found.value_index)
  Matches { list, runs }
}

// The value is active at some of the positions, and its runs say at just which.
spec fn Roster.is_match(self, found: Match, runs: [Run], during: Runs) -> Bool {
  found.from < found.to <= runs.size
    and are_tidy(runs[found.from..found.to])
    and (any position: Int { during.has(position) and @has(found.value_index, position) })
    and every position: Int {
      if during.has(position) {
        covers(runs[found.from..found.to], position) == @has(found.value_index, position)
      }
    }
}

// Returns the shifts that have any of the positions, by lifetime and then from the earliest. Each
// is there once, however many of the runs of `during` it meets.
fn Roster.shifts_during(self, during: Runs) -> List<Shift> {
  claim are_apart_by_lifetime(result)
  claim every i in 0..result.size {
    every j in 0..i { result[j].lifetime <= result[i].lifetime }
  }

  claim every shift in result { @shifts.has(shift) and during.shares_a_position(shift.run) }
  claim every shift in @shifts {
    if during.shares_a_position(shift.run) { result.has(shift) }
  }

  var blocks: List<Size> = [0]
  for level, larger in reverse @levels {
    invariant if level == @levels.size {
      blocks.has(0)
    } else {
      every at, block in @levels[level] { blocks.has(at) == during.shares_a_position(block) }
    }

    blocks = search(larger, blocks, during, run_of: block => block)
  }

  var found = search(@shifts, blocks, during, run_of: shift => shift.run).map(at => @shifts[at])
  found.sort_by_int(shift => shift.lifetime)
  found
}

// Returns the indexes of the items whose runs have any of the positions, but only looks in the
// blocks that have these indexes.
fn search<T>(items: [T], blocks: [Size], during: Runs, run_of: fn(T) -> Run) -> List<Size> {
  proved require is_ascending(blocks)
  claim every at in result { at < items.size }
  claim is_ascending(result)
  claim every at, item in items {
    result.has(at) == (blocks.has(at / block_size) and during.shares_a_position(run_of(item)))
  }

  var found = List<Size>()
  for count, block in blocks {
    for next in block * block_size..min((block + 1) * block_size, items.size) {
      invariant every at in found { at < items.size }
      invariant every at, item in items {
        found.has(at)
          == (at < next
            and blocks[..count + 1].has(at / block_size)
            and during.shares_a_position(run_of(item)))
      }

      if during.meets(run_of(items[next])) { found.push(next) }
    }
  }

  found
}

fn shifts_of(take positions: List<Runs>) -> List<Shift> {
  claim are_apart_by_lifetime(result)
  claim every shift in result { shift.lifetime < (old positions).size }
  claim every lifetime: Int {
    every position: Int {
      is_on_shift(result, lifetime, position)
        == ((old positions).get(lifetime) is some(own) and own.has(position))
    }
  }

  var shifts = List<Shift>()
  for lifetime, own in take positions {
    invariant are_apart_by_lifetime(shifts)
    invariant every shift in shifts { shift.lifetime < lifetime }

    spec before = shifts
    for run in own.list { shifts.push(Shift { run, lifetime }) }
    prove shifts == before + own.list.map(run => Shift { run, lifetime })
  }

  shifts
}

fn levels_of(runs: [Run]) -> List<List<Block>> {
  claim are_levels_of(result, runs) and top_size(result, runs.size) <= block_size

  var levels = List<List<Block>>(), blocks = blocks_of(runs)
  while blocks.size > 1 {
    decreases blocks.size

    // What's finished, with the level that's in hand, already leads down to every run.
    invariant are_levels_of(levels + [blocks], runs)

    larger = blocks_of(blocks)
    levels.push(blocks)
    blocks = larger
  }

  levels
}

fn blocks_of(runs: [Run]) -> List<Block> {
  claim are_blocks_of(result, runs)
  claim result.size == runs.size.ceil_div(block_size)

  var blocks = List<Block>()
  for at, run in runs {
    if at % block_size != 0 and edit blocks.last() is some(block) {
      block.from = min(block.from, run.from)
      block.to = max(block.to, run.to)
    } else {
      blocks.push(run)
    }
  }

  blocks
}

spec fn is_on_shift(shifts: [Shift], lifetime: Int, position: Int) -> Bool {
  any shift in shifts { shift.lifetime == lifetime and shift.run.has(position) }
}

// Each lifetime lists just its own values, once each.
spec fn are_values_of(values_of: [List<Size>], lifetime_of: [Size]) -> Bool {
  (every value, lifetime in lifetime_of {
    lifetime < values_of.size and any own in values_of[lifetime] { own == value }
  })
    and every lifetime, values in values_of {
      is_ascending(values)
        and every value in values { value < lifetime_of.size and lifetime_of[value] == lifetime }
    }
}

// No shift is empty, and each lifetime's are in ascending order and don't overlap.
spec fn are_apart_by_lifetime(shifts: [Shift]) -> Bool {
  (every shift in shifts { shift.run.from < shift.run.to }) and every i in 0..shifts.size {
    every j in 0..i {
      if shifts[j].lifetime == shifts[i].lifetime { shifts[j].run.to <= shifts[i].run.from }
    }
  }
}

// Each run is inside its block.
spec fn are_blocks_of(blocks: [Block], runs: [Run]) -> Bool {
  every at, run in runs {
    at / block_size < blocks.size
      and blocks[at / block_size].from <= run.from
      and run.to <= blocks[at / block_size].to
  }
}

spec fn are_levels_of(levels: [List<Block>], runs: [Run]) -> Bool {
  (if levels.size > 0 { are_blocks_of(levels[0], runs) })
    and every level in 1..levels.size { are_blocks_of(levels[level], levels[level - 1]) }
}

// How many blocks, or with no levels how many shifts, every search has to try.
spec fn top_size(levels: [List<Block>], shift_count: Int) -> Int {
  if levels.size > 0 { levels[levels.size - 1].size } else { shift_count }
}

spec fn is_ascending(indexes: [Size]) -> Bool {
  every i in 0..indexes.size {
    every j in 0..i { indexes[j] < indexes[i] }
  }
}
