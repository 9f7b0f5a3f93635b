// Adds the rows that a list should have had for every expected combination of keys.
//
// Describe the combinations as a grid, and then pass it with the rows to `fill_gaps`, or to
// `fill_from_neighbours` if a filler depends on the rows around it.

pub module

must not panic

import ./fallbacks { never_taken }
import ./roster { Roster }
import ./runs { Run, Runs, are_tidy }

part grids, groups, lifetimes, neighbour_groups, neighbours

// One of the caller's rows, or a filler that stands in for a missing one.
pub data Entry<Row> { row: Row, is_filler: Bool }

// Each of the caller's rows is in exactly one of these lists.
pub data Completed<Row> {
  // The real rows and the fillers of the expected combinations, in the grid's order.
  entries: List<Entry<Row>>,

  // The real rows whose combinations weren't expected, in the order that they came in.
  unexpected: List<Row>,
}

// The real rows and the fillers together would have been more than the limit.
pub data TooManyRows { limit: Int }

TooManyRows is Shown {
  fn text(self) -> LogLine {
    "the completed list would have more rows than its limit of {@limit}"
  }
}

// The caller's function was asked for a row with one key, and made a row with another. This doesn't
// hold the keys, since a caller's function can't fail with one generic type for two kinds of key.
pub data WrongFiller {}

WrongFiller is Shown {
  fn text(self) -> LogLine { "a filler doesn't have the key that it was made for" }
}

// Returns the rows in the grid's order, with a filler for each expected combination that has none.
// `key` says which combination a row belongs to, and `filler` makes the row for a missing one.
// Rows that share a combination are all kept, in the order that they came in.
//
// `exclude` returns true for a combination of the grid that can't exist. That one isn't expected,
// so it gets no filler, and a real row that has it is returned as unexpected.
//
// If all the rows and the fillers together would be more than `limit`, it fails with TooManyRows,
// and never calls `filler`.
pub fn fill_gaps<Row: Copy + Owned, G: Grid, E>(
  rows: [Row],
  grid: G,
  limit: Int,
  key: fn(Row) -> G.Key,
  filler: fn(G.Key) -> Row fails E,
  exclude: fn(G.Key) -> Bool = exclude_nothing,
) -> Completed<Row> fails TooManyRows | WrongFiller | E {
  // Each of the rows comes back unmarked, as often as it went in, and no other row does.
  claim if succeeds {
    every row: Row {
      real_copies(result.entries, row) + result.unexpected.count_of(row) == rows.count_of(row)
    }
  }

  claim if succeeds {
    identical(result.unexpected, rows.filter(row => not is_expected(grid, key(row), exclude)))
  }

  // Entries are only for expected combinations, and fillers only for those that have no real row.
  claim if succeeds {
    every entry in result.entries {
      is_expected(grid, key(entry.row), exclude)
        and entry.is_filler == not has_row(rows, key(entry.row), key)
    }
  }

  // A filler is just what the caller's function made for its combination.
  claim if succeeds {
    every entry in result.entries {
      if entry.is_filler {
        filler(key(entry.row)) returns made and identical(entry.row, made)
      }
    }
  }

  // No gap is left.
  claim if succeeds {
    every combination: G.Key {
      if is_expected(grid, combination, exclude) {
        any entry in result.entries { key(entry.row) == combination }
      }
    }
  }

  // The entries are in the grid's order, and only real rows share a combination.
  claim if succeeds {
    every i, later in result.entries {
      every earlier in result.entries[..i] {
        grid.precedes(key(earlier.row), key(later.row))
          or (key(earlier.row) == key(later.row) and not earlier.is_filler and not later.is_filler)
      }
    }
  }

  // Rows that share a combination are in the order that they came in.
  claim if succeeds {
    every combination: G.Key {
      if is_expected(grid, combination, exclude) {
        identical(
          real_rows(result.entries, combination, key),
          rows.filter(row => key(row) == combination),
        )
      }
    }
  }

  claim if succeeds { result.entries.size + result.unexpected.size <= limit }
  claim if fails TooManyRows(refusal) { refusal.limit == limit }
  claim if fails TooManyRows(_) { make_filler never called } except [key, filler, exclude]

  // A filler is only ever asked for a gap, even by a call that goes on to fail.
  claim before make_filler<Row, G.Key>(wanted) {
    is_expected(grid, wanted, exclude) and not has_row(rows, wanted, key)
  } except [key, filler, exclude]

  claim if succeeds {
    make_filler.calls.size == result.entries.count(entry => entry.is_filler)
  } except [key, filler, exclude]

  // A refusal is never a false alarm: there really are too many gaps.
  claim if fails TooManyRows(_) {
    any gaps: List<G.Key> {
      are_gaps(gaps, rows, grid, key, exclude) and rows.size + gaps.size > limit
    }
  }

  claim if fails WrongFiller(_) {
    any combination: G.Key { filler(combination) returns row and key(row) != combination }
  }

  Placement { groups, is_placed } = place_within_limit(rows, grid, limit, key, exclude)
  spec expected = groups.keys()
  entries = fill_groups(groups, key, filler)

  // Without this, the claim that no gap is left takes a long search.
  prove every combination in expected {
    any entry in entries { key(entry.row) == combination }
  }

  var unexpected = List<Row>()
  for at, row in rows {
    invariant identical(
      unexpected,
      rows[..at].filter(done => not is_expected(grid, key(done), exclude)),
    )

    if is_left_out(is_placed, at) { unexpected.push(row) }
  }

  Completed { entries, unexpected }
}

// Lists the expected combinations, and puts each row with its own. It fails unless there's room for
// all of the rows, and one more for each gap.
fn place_within_limit<Row: Copy + Owned, G: Grid>(
  rows: [Row],
  grid: G,
  limit: Int,
  key: fn(Row) -> G.Key,
  exclude: fn(G.Key) -> Bool,
) -> Placement<G.Key, Row> fails TooManyRows {
  spec unplaced = rows.filter(row => not is_expected(grid, key(row), exclude))

  claim if succeeds {
    every combination: G.Key {
      result.groups.has(combination) == is_expected(grid, combination, exclude)
    }
  }

  claim if succeeds {
    every i, later in result.groups.keys() {
      every j in 0..i { grid.precedes(result.groups.keys()[j], later) }
    }
  }

  claim if succeeds {
    every combination, group in result.groups {
      identical(group, rows.filter(row => key(row) == combination))
        and group.is_empty() == not has_row(rows, combination, key)
    }
  }

  claim if succeeds {
    every i, group in result.groups.values() {
      every row in group { key(row) == result.groups.keys()[i] }
    }
  }

  // The claim after this one says more, but not to a caller whose `key` or `exclude` edits
  // something.
  claim if succeeds { result.is_placed.size == rows.size }
  claim if succeeds {
    result.is_placed == rows.map(row => is_expected(grid, key(row), exclude))
  }

  claim if succeeds {
    every row: Row {
      copies(result.groups, row) + unplaced.count_of(row) == rows.count_of(row)
    }
  }

  claim if succeeds {
    row_count(result.groups)
        + result.groups.values().count(group => group.is_empty())
        + unplaced.size
      <= limit
  }

  claim if fails TooManyRows(refusal) { refusal.limit == limit }
  claim if fails {
    any gaps: List<G.Key> {
      are_gaps(gaps, rows, grid, key, exclude) and rows.size + gaps.size > limit
    }
  }

  prove are_gaps([], rows, grid, key, exclude)
  if rows.size > limit { fail TooManyRows { limit } }

  // Each combination gets at least one row, so a vast grid is refused without being listed.
  active = grid.active_positions()
  expected = if active.is_empty() { [] } else { grid.combinations(active, limit, exclude) }
  prove are_gaps(gaps_among(expected, rows, key), rows, grid, key, exclude)
  prove expected.size <= rows.size + gaps_among(expected, rows, key).size by {
    pigeonhole(
      expected.filter(combination => has_row(rows, combination, key)),
      combination => combination,
      rows.map(key),
    )
  }

  if expected.size > limit { fail TooManyRows { limit } }

  prove every combination: G.Key {
    if grid.has(combination) { active.has(grid.position(combination)) }
  }

  prove every row in rows {
    expected.has(key(row)) == is_expected(grid, key(row), exclude)
  }

  // Most of a history is from before the timeline, and that's much quicker to see than to look up.
  listed_times = Span { first: grid.times().first(), last: grid.times().last() }
  Placement { groups, is_placed } = place_rows(
    rows,
    expected,
    key,
    may_be_expected: combination => listed_times.has(G.time(combination)),
  )
  prove identical(unplaced, rows.filter(row => not groups.keys().has(key(row))))
  prove gap_count(groups) == gaps_among(groups.keys(), rows, key).size by {
    empty_groups_are_gaps(groups.keys(), groups.values(), rows, key)
  }

  if gap_count(groups) > limit - rows.size { fail TooManyRows { limit } }

  prove every combination, group in groups {
    group.is_empty() == not has_row(rows, combination, key)
  }

  prove every combination, _ in groups { is_expected(grid, combination, exclude) }
  prove every i, group in groups.values() {
    every row in group { key(row) == groups.keys()[i] }
  }

  Placement { groups, is_placed }
}

// The default for the `exclude` of `fill_gaps`.
pub fn exclude_nothing<K>(_combination: K) -> Bool {
  claim not result

  false
}

// The claims above are written in terms of these definitions, which are never compiled.

pub spec fn is_expected<G: Grid>(grid: G, combination: G.Key, exclude: fn(G.Key) -> Bool) -> Bool {
  grid.has(combination) and not exclude(combination)
}

pub spec fn has_row<Row, K: Equal>(rows: [Row], combination: K, key: fn(Row) -> K) -> Bool {
  any row in rows { key(row) == combination }
}

// These are different expected combinations, and none of them has a row.
pub spec fn are_gaps<Row, G: Grid>(
  gaps: [G.Key],
  rows: [Row],
  grid: G,
  key: fn(Row) -> G.Key,
  exclude: fn(G.Key) -> Bool,
) -> Bool {
  gaps.all_distinct(gap => gap) and every gap in gaps {
    is_expected(grid, gap, exclude) and not has_row(rows, gap, key)
  }
}

spec fn gaps_among<Row, K: Equal + Copy>(combinations: [K], rows: [Row], key: fn(Row) -> K) -> [K] {
  combinations.filter(combination => not has_row(rows, combination, key))
}

// How many of the entries are this row, and aren't marked as fillers.
pub spec fn real_copies<Row>(entries: [Entry<Row>], row: Row) -> Int {
  entries.count(entry => not entry.is_filler and identical(entry.row, row))
}

// The rows of the entries that have this combination, and aren't marked as fillers.
pub spec fn real_rows<Row: Copy, K: Equal>(
  entries: [Entry<Row>],
  combination: K,
  key: fn(Row) -> K,
) -> [Row] {
  entries
    .filter(entry => not entry.is_filler and key(entry.row) == combination)
    .map(entry => entry.row)
}
