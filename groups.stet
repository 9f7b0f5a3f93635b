// Sorts the caller's rows into a group for each expected combination, and fills the empty groups.

part of complete

type Placement<K: Key, Row> {
  // Each expected combination has a group of real rows, which is empty if it needs a filler.
  groups: Map<K, List<Row>>,

  // For each of the caller's rows, whether it's in a group.
  is_placed: List<Bool>,
}

// Whether the row at this index is in no group.
inline fn is_left_out(is_placed: [Bool], at: Size) -> Bool {
  proved require at < is_placed.size

  is_in_group = is_placed.get(at) else {
    never_taken()
    return false
  }

  not is_in_group
}

fn place_rows<Row: Copy, K: Key + Copy>(
  rows: [Row],
  take expected: List<K>,
  key: fn(Row) -> K,
  may_be_expected: fn(K) -> Bool,
) -> Placement<K, Row> {
  spec unplaced = rows.filter(row => not (old expected).has(key(row)))

  proved require expected.all_distinct(combination => combination)
  proved require every combination in expected { may_be_expected(combination) }
  claim result.groups.keys() == old expected
  claim every combination, group in result.groups {
    identical(group, rows.filter(row => key(row) == combination))
  }

  claim result.is_placed == rows.map(row => (old expected).has(key(row)))
  claim row_count(result.groups) + unplaced.size == rows.size
  claim every row: Row {
    copies(result.groups, row) + unplaced.count_of(row) == rows.count_of(row)
  }

  var groups = Map<K, List<Row>>(), is_placed = List<Bool>()
  groups.reserve(expected.size)
  for at, combination in take expected {
    invariant groups.keys() == (old expected)[..at]
    invariant every _, group in groups { group.is_empty() }

    groups.put(combination, [])
  }

  for at, row in rows {
    invariant groups.keys() == old expected
    invariant every combination, group in groups {
      identical(group, rows[..at].filter(done => key(done) == combination))
    }

    invariant is_placed == rows[..at].map(done => (old expected).has(key(done)))
    invariant row_count(groups) + rows[..at].filter(done => not (old expected).has(key(done))).size
      == at
    invariant every other: Row {
      copies(groups, other)
          + rows[..at].filter(done => not (old expected).has(key(done))).count_of(other)
        == rows[..at].count_of(other)
    }

    combination = key(row)
    if may_be_expected(combination) and edit groups.get(combination) is some(group) {
      group.push(row)
      is_placed.push(true)
    } else {
      is_placed.push(false)
    }
  }

  Placement { groups, is_placed }
}

fn gap_count<Row: Copy, K: Key>(groups: Map<K, List<Row>>) -> Int {
  claim result == groups.values().count(group => group.is_empty())

  groups.count((_, group) => group.is_empty())
}

type Filled<K, Row> { entries: List<Entry<Row>>, open_gaps: List<K> }

// The indexes of the two rows that a filler is made from, in the caller's list.
type Sources = (Size?, Size?)

// Turns the groups into entries, with a filler for each one that's empty. If `sources` returns
// none, that gap is left open.
fn fill_groups<Row: Copy + Owned, K: Key + Copy + Owned, E>(
  take groups: Map<K, List<Row>>,
  rows: [Row],
  key: fn(Row) -> K,
  sources: fn(K) -> Sources?,
  filler: fn(K, Row?, Row?) -> Row fails E,
) -> Filled<K, Row> fails WrongFiller | E {
  spec keys = (old groups).keys()
  spec lists = (old groups).values()
  spec are_keyed = every i, group in lists {
    every row in group { key(row) == keys[i] }
  }

  claim if succeeds {
    result.entries.size + result.open_gaps.size
      == lists.sum(group => group.size) + lists.count(group => group.is_empty())
  }

  claim if succeeds {
    every row: Row {
      real_copies(result.entries, row) == lists.sum(group => group.count_of(row))
    }
  }

  claim if succeeds {
    every entry in result.entries {
      if entry.is_filler {
        sources(key(entry.row)) is some(from)
          and filler(key(entry.row), row_at(rows, from.0), row_at(rows, from.1)) returns made
          and identical(entry.row, made)
      }
    }
  }

  claim if succeeds {
    every gap in result.open_gaps {
      (old groups).get(gap) is some(group) and group.is_empty() and sources(gap) is none
    }
  }

  claim if succeeds and are_keyed {
    every entry in result.entries {
      (old groups).get(key(entry.row)) is some(group) and entry.is_filler == group.is_empty()
    }
  }

  claim if succeeds and are_keyed {
    every wanted in keys {
      result.open_gaps.has(wanted) != any entry in result.entries { key(entry.row) == wanted }
    }
  }

  claim if succeeds and are_keyed {
    every i, group in lists { identical(real_rows(result.entries, keys[i], key), group) }
  }

  claim if succeeds and are_keyed { are_in_order(result.entries, keys, key) }
  claim if succeeds { follow_order(result.open_gaps, keys) }
  claim if fails WrongFiller(_) {
    any combination: K {
      any previous: Row? {
        any next: Row? {
          filler(combination, previous, next) returns row and key(row) != combination
        }
      }
    }
  }

  var entries = List<Entry<Row>>(), open_gaps = List<K>()
  var earlier = Held<Row> {}, later = Held<Row> {}
  absent: Row? = none
  for at, (combination, group) in take groups.into_list() {
    invariant entries.size + open_gaps.size
      == lists[..at].sum(done => done.size) + lists[..at].count(done => done.is_empty())
    invariant every row: Row {
      real_copies(entries, row) == lists[..at].sum(done => done.count_of(row))
    }

    invariant if are_keyed {
      every entry in entries {
        any i in 0..at {
          key(entry.row) == keys[i] and entry.is_filler == lists[i].is_empty()
        }
      }
    }

    invariant if are_keyed {
      every i in 0..at {
        open_gaps.has(keys[i]) != any entry in entries { key(entry.row) == keys[i] }
      }
    }

    invariant if are_keyed {
      every i in 0..at { identical(real_rows(entries, keys[i], key), lists[i]) }
    }

    invariant if are_keyed { are_in_order(entries, keys, key) }
    invariant every gap in open_gaps {
      any i in 0..at { gap == keys[i] and lists[i].is_empty() }
    }

    invariant follow_order(open_gaps, keys)
    invariant earlier.is_from(rows) and later.is_from(rows)

    prove combination == keys[at] and identical(group, lists[at])
    prove if are_keyed {
      every entry in entries {
        any i in 0..at { key(entry.row) == keys[i] }
      }
    }

    spec before = entries
    if not group.is_empty() {
      for row in take group { entries.push(Entry { row, is_filler: false }) }
      prove identical(entries, before + lists[at].map(row => Entry { row, is_filler: false }))
    } else if sources(combination) is some((previous_at, next_at)) {
      // One gap's next row is often a later gap's previous.
      if previous_at is not none and previous_at == later.at { swap(edit earlier, edit later) }
      earlier.fetch(rows, previous_at)
      later.fetch(rows, next_at)
      previous = if previous_at is none { absent } else { earlier.row }
      next = if next_at is none { absent } else { later.row }
      row = make_filler(combination, key, gap => filler(gap, previous, next))
      entries.push(Entry { row, is_filler: true })
    } else {
      open_gaps.push(combination)
    }

    prove if are_keyed {
      every i in before.size..entries.size { key(entries[i].row) == keys[at] }
    }

    // This group's rows are in their order, and the earlier groups' still are.
    prove if are_keyed {
      every i in 0..at + 1 { identical(real_rows(entries, keys[i], key), lists[i]) }
    } by {
      prove every i in 0..at { keys[i] != keys[at] }
      prove every entry in before { key(entry.row) != keys[at] }
      real_rows_after_adding(before, entries, keys[at], lists[at], key)
    }
  }

  Filled { entries, open_gaps }
}

// A filler takes an optional row, and some builds can only make one by copying all that the row
// holds. So that copy is kept for as long as the gaps have the same neighbour.
type Held<Row> { at: Size? = none, row: Row? = none }

// If no row is wanted, it keeps the one that it has, since the next gap may want that again.
fn Held.fetch<Row: Copy + Owned>(edit self, rows: [Row], wanted: Size?) {
  if wanted is some(at) and @at != wanted { self = Held { at: wanted, row: rows.get(at) } }
}

spec fn Held.is_from<Row: Copy>(self, rows: [Row]) -> Bool { identical(@row, row_at(rows, @at)) }

spec fn row_at<Row: Copy>(rows: [Row], at: Size?) -> Row? { rows.get(try at) }

// A filler with another key would leave its gap open, and could be a row that mustn't exist.
fn make_filler<Row, K: Key + Copy + Owned, E>(
  wanted: K,
  key: fn(Row) -> K,
  filler: fn(K) -> Row fails E,
) -> Row fails WrongFiller | E {
  claim if succeeds { key(result) == wanted }
  claim if fails WrongFiller(_) { key(filler(wanted)) != wanted }

  row = filler(wanted)
  if key(row) != wanted { fail WrongFiller {} }
  row
}

spec fn row_count<Row: Copy, K: Key>(groups: Map<K, List<Row>>) -> Int {
  groups.values().sum(group => group.size)
}

spec fn copies<Row: Copy, K: Key>(groups: Map<K, List<Row>>, row: Row) -> Int {
  groups.values().sum(group => group.count_of(row))
}

// The entries follow the order of the keys, and only real rows share a key.
spec fn are_in_order<Row, K: Equal>(entries: [Entry<Row>], keys: [K], key: fn(Row) -> K) -> Bool {
  every i in 0..entries.size {
    every j in 0..i {
      (key(entries[j].row) == key(entries[i].row)
          and not entries[j].is_filler
          and not entries[i].is_filler)
        or any b in 0..keys.size {
          any a in 0..b {
            key(entries[j].row) == keys[a] and key(entries[i].row) == keys[b]
          }
        }
    }
  }
}

// These are some of the keys, each once and in their order.
spec fn follow_order<K: Equal>(gaps: [K], keys: [K]) -> Bool {
  every i in 0..gaps.size {
    every j in 0..i {
      any b in 0..keys.size {
        any a in 0..b { gaps[j] == keys[a] and gaps[i] == keys[b] }
      }
    }
  }
}

proof fn empty_groups_are_gaps<Row, K: Equal + Copy>(
  keys: [K],
  lists: [List<Row>],
  rows: [Row],
  key: fn(Row) -> K,
) {
  require keys.size == lists.size
  require every i, group in lists { group.is_empty() == not has_row(rows, keys[i], key) }
  claim lists.count(group => group.is_empty()) == gaps_among(keys, rows, key).size

  if keys.size > 0 {
    empty_groups_are_gaps(keys[..keys.size - 1], lists[..keys.size - 1], rows, key)
  }
}

// Adding the entries of a new combination gives it its group, and leaves the others' rows alone.
proof fn real_rows_after_adding<Row: Copy, K: Equal>(
  before: [Entry<Row>],
  entries: [Entry<Row>],
  combination: K,
  group: [Row],
  key: fn(Row) -> K,
) {
  require before.size <= entries.size and identical(entries[..before.size], before)
  require every entry in before { key(entry.row) != combination }
  require every entry in entries[before.size..] {
    key(entry.row) == combination and entry.is_filler == group.is_empty()
  }

  require group.is_empty() or identical(entries[before.size..].map(entry => entry.row), group)
  claim identical(real_rows(entries, combination, key), group)
  claim every other: K {
    other == combination or identical(real_rows(entries, other, key), real_rows(before, other, key))
  }

  prove identical(entries, before + entries[before.size..])
}
