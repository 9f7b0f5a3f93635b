// Sorts the caller's rows into a group for each expected combination, and fills the empty groups.

part of complete

type Placement<K: Key, Row> {
  // Each expected combination has a group of real rows, which is empty if it needs a filler.
  groups: Map<K, List<Row>>,

  // For each of the caller's rows, whether it's in a group.
  is_placed: List<Bool>,
}

// Whether the row at this index is in no group.
inline fn is_left_out(is_placed: [Bool], at: Size) -> Bool {
  proved require at < is_placed.size

  is_in_group = is_placed.get(at) else {
    never_taken()
    return false
  }

  not is_in_group
}

fn place_rows<Row: Copy, K: Key + Copy>(
  rows: [Row],
  take expected: List<K>,
  key: fn(Row) -> K,
  may_be_expected: fn(K) -> Bool,
) -> Placement<K, Row> {
  spec unplaced = rows.filter(row => not (old expected).has(key(row)))

  proved require expected.all_distinct(combination => combination)
  proved require every combination in expected { may_be_expected(combination) }
  claim result.groups.keys() == old expected
  claim every combination, group in result.groups {
    identical(group, rows.filter(row => key(row) == combination))
  }

  claim result.is_placed.size == rows.size
  claim result.is_placed == rows.map(row => (old expected).has(key(row)))
  claim row_count(result.groups) + unplaced.size == rows.size
  claim every row: Row {
    copies(result.groups, row) + unplaced.count_of(row) == rows.count_of(row)
  }

  var groups = Map<K, List<Row>>(), is_placed = List<Bool>()
  groups.reserve(expected.size)
  for at, combination in take expected {
    invariant groups.keys() == (old expected)[..at]
    invariant every _, group in groups { group.is_empty() }

    groups.put(combination, [])
  }

  for at, row in rows {
    invariant groups.keys() == old expected
    invariant every combination, group in groups {
      identical(group, rows[..at].filter(done => key(done) == combination))
    }

    invariant is_placed == rows[..at].map(done => (old expected).has(key(done)))
    invariant row_count(groups) + rows[..at].filter(done => not (old expected).has(key(done))).size
      == at
    invariant every other: Row {
      copies(groups, other)
          + rows[..at].filter(done => not (old expected).has(key(done))).count_of(other)
        == rows[..at].count_of(other)
    }

    combination = key(row)
    if may_be_expected(combination) and edit groups.get(combination) is some(group) {
      group.push(row)
      is_placed.push(true)
    } else {
      is_placed.push(false)
    }
  }

  Placement { groups, is_placed }
}

fn gap_count<Row: Copy, K: Key>(groups: Map<K, List<Row>>) -> Int {
  claim result == groups.values().count(group => group.is_empty())

  groups.count((_, group) => group.is_empty())
}

// Turns the groups into entries, with a filler for each one that's empty.
fn fill_groups<Row: Copy + Owned, K: Key + Copy + Owned, E>(
  take groups: Map<K, List<Row>>,
  key: fn(Row) -> K,
  filler: fn(K) -> Row fails E,
) -> List<Entry<Row>> fails WrongFiller | E {
  spec keys = (old groups).keys()
  spec lists = (old groups).values()

  claim if succeeds { account_for(result, [], keys, lists, keys.size, key) }
  claim if succeeds {
    every entry in result {
      if entry.is_filler {
        filler(key(entry.row)) returns made and identical(entry.row, made)
      }
    }
  }

  claim if fails WrongFiller(_) {
    any combination: K { filler(combination) returns row and key(row) != combination }
  }

  var entries = List<Entry<Row>>()
  for at, (combination, group) in take groups.into_list() {
    invariant account_for(entries, [], keys, lists, at, key)

    prove combination == keys[at] and identical(group, lists[at])
    spec before = entries
    if group.is_empty() {
      // Owning the key lets a release move its parts into the filler, and not copy them.
      gap = take combination
      entries.push(Entry { row: make_filler(gap, key, filler), is_filler: true })
    } else {
      add_real_rows(edit entries, group)
    }

    proof one_more_group(before, [], entries, [], keys, lists, at, key)
  }

  entries
}

inline fn add_real_rows<Row: Copy + Owned>(edit entries: List<Entry<Row>>, take group: List<Row>) {
  claim identical(entries, old entries + (old group).map(row => Entry { row, is_filler: false }))

  for row in take group { entries.push(Entry { row, is_filler: false }) }
}

// A filler with another key would leave its gap open, and could be a row that mustn't exist.
inline fn make_filler<Row, K: Key + Copy + Owned, E>(
  wanted: K,
  key: fn(Row) -> K,
  filler: fn(K) -> Row fails E,
) -> Row fails WrongFiller | E {
  claim if succeeds { key(result) == wanted }
  claim if fails WrongFiller(_) { key(filler(wanted)) != wanted }

  row = filler(wanted)
  if key(row) != wanted { fail WrongFiller {} }
  row
}

spec fn row_count<Row: Copy, K: Key>(groups: Map<K, List<Row>>) -> Int {
  groups.values().sum(group => group.size)
}

spec fn copies<Row: Copy, K: Key>(groups: Map<K, List<Row>>, row: Row) -> Int {
  groups.values().sum(group => group.count_of(row))
}

// The entries and the open gaps are what's become of the first `done` groups, whose combinations
// are `keys` and whose rows are `lists`.
spec fn account_for<Row: Copy, K: Equal>(
  entries: [Entry<Row>],
  open_gaps: [K],
  keys: [K],
  lists: [List<Row>],
  done: Int,
  key: fn(Row) -> K,
) -> Bool {
  0 <= done <= keys.size
    and keys.size == lists.size
    and entries.size + open_gaps.size
      == lists[..done].sum(group => group.size) + lists[..done].count(group => group.is_empty())
    and (every row: Row {
      real_copies(entries, row) == lists[..done].sum(group => group.count_of(row))
    })
    and (every gap in open_gaps {
      any i in 0..done { gap == keys[i] and lists[i].is_empty() }
    })
    and follow_order(open_gaps, keys)
    and if are_keyed(keys, lists, key) {
      (every entry in entries {
        any i in 0..done {
          key(entry.row) == keys[i] and entry.is_filler == lists[i].is_empty()
        }
      })
        and (every i in 0..done {
          open_gaps.has(keys[i]) != any entry in entries { key(entry.row) == keys[i] }
        })
        and (every i in 0..done { identical(real_rows(entries, keys[i], key), lists[i]) })
        and are_in_order(entries, keys, key)
    }
}

// Each row is in the group of its own combination.
spec fn are_keyed<Row, K: Equal>(keys: [K], lists: [List<Row>], key: fn(Row) -> K) -> Bool {
  keys.size == lists.size and every i, group in lists {
    every row in group { key(row) == keys[i] }
  }
}

// The entries follow the order of the keys, and only real rows share a key.
spec fn are_in_order<Row, K: Equal>(entries: [Entry<Row>], keys: [K], key: fn(Row) -> K) -> Bool {
  every i in 0..entries.size {
    every j in 0..i {
      (key(entries[j].row) == key(entries[i].row)
          and not entries[j].is_filler
          and not entries[i].is_filler)
        or any b in 0..keys.size {
          any a in 0..b {
            key(entries[j].row) == keys[a] and key(entries[i].row) == keys[b]
          }
        }
    }
  }
}

// These are some of the keys, each once and in their order.
spec fn follow_order<K: Equal>(gaps: [K], keys: [K]) -> Bool {
  every i in 0..gaps.size {
    every j in 0..i {
      any b in 0..keys.size {
        any a in 0..b { gaps[j] == keys[a] and gaps[i] == keys[b] }
      }
    }
  }
}

proof fn empty_groups_are_gaps<Row, K: Equal + Copy>(
  keys: [K],
  lists: [List<Row>],
  rows: [Row],
  key: fn(Row) -> K,
) {
  require keys.size == lists.size
  require every i, group in lists { group.is_empty() == not has_row(rows, keys[i], key) }
  claim lists.count(group => group.is_empty()) == gaps_among(keys, rows, key).size

  if keys.size > 0 {
    empty_groups_are_gaps(keys[..keys.size - 1], lists[..keys.size - 1], rows, key)
  }
}

// The group at `at` is accounted for by its real rows, or else by a filler or an open gap.
proof fn one_more_group<Row: Copy, K: Equal + Copy>(
  before: [Entry<Row>],
  open_before: [K],
  entries: [Entry<Row>],
  open_gaps: [K],
  keys: [K],
  lists: [List<Row>],
  at: Int,
  key: fn(Row) -> K,
) {
  require account_for(before, open_before, keys, lists, at, key) and at < keys.size
  require keys.all_distinct(combination => combination)
  require if not lists[at].is_empty() {
    open_gaps == open_before
      and identical(entries, before + lists[at].map(row => Entry { row, is_filler: false }))
  } else if open_gaps == open_before {
    entries.last() is some(added)
      and identical(entries, before + [added])
      and added.is_filler
      and key(added.row) == keys[at]
  } else {
    open_gaps == open_before + [keys[at]] and identical(entries, before)
  }

  claim account_for(entries, open_gaps, keys, lists, at + 1, key)

  prove if are_keyed(keys, lists, key) {
    every entry in before {
      any i in 0..at { key(entry.row) == keys[i] }
    }
  }

  prove if are_keyed(keys, lists, key) {
    every i in before.size..entries.size { key(entries[i].row) == keys[at] }
  }

  // This group's rows are in their order, and the earlier groups' still are.
  prove if are_keyed(keys, lists, key) {
    every i in 0..at + 1 { identical(real_rows(entries, keys[i], key), lists[i]) }
  } by {
    prove every i in 0..at { keys[i] != keys[at] }
    prove every entry in before { key(entry.row) != keys[at] }
    real_rows_after_adding(before, entries, keys[at], lists[at], key)
  }
}

// Adding the entries of a new combination gives it its group, and leaves the others' rows alone.
proof fn real_rows_after_adding<Row: Copy, K: Equal>(
  before: [Entry<Row>],
  entries: [Entry<Row>],
  combination: K,
  group: [Row],
  key: fn(Row) -> K,
) {
  require before.size <= entries.size and identical(entries[..before.size], before)
  require every entry in before { key(entry.row) != combination }
  require every entry in entries[before.size..] {
    key(entry.row) == combination and entry.is_filler == group.is_empty()
  }

  require group.is_empty() or identical(entries[before.size..].map(entry => entry.row), group)
  claim identical(real_rows(entries, combination, key), group)
  claim every other: K {
    other == combination or identical(real_rows(entries, other, key), real_rows(before, other, key))
  }

  prove identical(entries, before + entries[before.size..])
}
