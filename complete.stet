// Adds the rows that a list should have had for every expected combination of keys.
//
// Describe the combinations as a grid, and then pass it to `fill_gaps` with the rows.

pub module

import ./runs { Run, Runs }

part grids, lifetimes

// One of the caller's rows, or a filler that stands in for a missing one.
pub data Entry<Row> { row: Row, is_filler: Bool }

// Each of the caller's rows is in exactly one of these lists.
pub data Completed<Row> {
  // The real rows and the fillers of the expected combinations, in the grid's order.
  entries: List<Entry<Row>>,

  // The real rows whose combinations weren't expected, in the order that they came in.
  unexpected: List<Row>,
}

// The real rows and the fillers together would have been more than the limit.
pub data TooManyRows { limit: Int }

TooManyRows is Shown {
  fn text(self) -> LogLine {
    "the completed list would have more rows than its limit of {@limit}"
  }
}

// The caller's function was asked for a row with one key, and made a row with another.
pub data WrongFiller<K> { wanted: K, made: K }

WrongFiller<K> is Shown {
  fn text(self) -> LogLine { "a filler doesn't have the key that it was made for" }
}

// Returns the rows in the grid's order, with a filler for each expected combination that has none.
// `key` says which combination a row belongs to, and `filler` makes the row for a missing one.
// Rows that share a combination are all kept, in the order that they came in.
//
// `exclude` returns true for a combination of the grid that can't exist. That one isn't expected,
// so it gets no filler, and a real row that has it is returned as unexpected.
//
// If all the rows and the fillers together would be more than `limit`, it fails with TooManyRows,
// and never calls `filler`.
pub fn fill_gaps<Row: Copy + Owned, G: Grid, E>(
  rows: [Row],
  grid: G,
  limit: Int,
  key: fn(Row) -> G.Key,
  filler: fn(G.Key) -> Row fails E,
  exclude: fn(G.Key) -> Bool = exclude_nothing,
) -> Completed<Row> fails TooManyRows | WrongFiller<G.Key> | E {
  if rows.size > limit { fail TooManyRows { limit } }

  // Each combination gets at least one row, so a vast grid is refused without being listed.
  expected = grid.combinations(Runs.below(grid.times().size), limit, exclude)
  if expected.size > limit { fail TooManyRows { limit } }

  Placement { groups, unexpected } = place_rows(rows, expected, key)
  gap_count = groups.count((_, group) => group.is_empty())
  if gap_count > limit - rows.size { fail TooManyRows { limit } }

  var entries = List<Entry<Row>>()
  for combination, group in take groups {
    if group.is_empty() {
      entries.push(Entry { row: make_filler(combination, key, filler), is_filler: true })
    }

    for row in take group { entries.push(Entry { row, is_filler: false }) }
  }

  Completed { entries, unexpected }
}

// The default for the `exclude` of `fill_gaps`.
pub fn exclude_nothing<K>(_combination: K) -> Bool { false }

// Each expected combination has a group of real rows, which is empty if it needs a filler.
type Placement<K: Key, Row> { groups: Map<K, List<Row>>, unexpected: List<Row> }

fn place_rows<Row: Copy, K: Key>(
  rows: [Row],
  take expected: List<K>,
  key: fn(Row) -> K,
) -> Placement<K, Row> {
  var groups = Map<K, List<Row>>(), unexpected = List<Row>()
  groups.reserve(expected.size)
  for combination in take expected { groups.put(combination, []) }

  for row in rows {
    if edit groups.get(key(row)) is some(group) { group.push(row) } else { unexpected.push(row) }
  }

  Placement { groups, unexpected }
}

// A filler with another key would leave its gap open, and could be a row that mustn't exist.
fn make_filler<Row, K: Key + Copy + Owned, E>(
  wanted: K,
  key: fn(Row) -> K,
  filler: fn(K) -> Row fails E,
) -> Row fails WrongFiller<K> | E {
  row = filler(wanted)
  made = key(row)
  if made != wanted { fail WrongFiller { wanted, made } }
  row
}
