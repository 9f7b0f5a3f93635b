// Fills a gap from the real rows before and after it in its series.

part of complete

// The neighbours that a filler can't be made without.
pub type Needs = previous | next | both | nothing

// Each of the caller's rows is in exactly one of the first three lists.
pub data PartlyCompleted<Row, K> {
  // The real rows and the fillers of the expected combinations, in the grid's order.
  entries: List<Entry<Row>>,

  // The rows that have a value that wasn't listed, are outside a lifetime or are excluded, on the
  // timeline or off it, in the order that they came in.
  unexpected: List<Row>,

  // The other rows whose times the timeline doesn't list, in the order that they came in.
  off_timeline: List<Row>,

  // The combinations that lacked a neighbour that their fillers need, in the grid's order.
  open_gaps: List<K>,
}

// Does what `fill_gaps` does, but also gives `filler` the gap's previous row and its next. Those
// are the nearest earlier and later real rows that agree with it in every key but the time. They
// needn't be on the timeline, but are never excluded, or across a break in any key's lifetime. Of
// several rows at one time, the previous is the last that came in, and the next is the first.
//
// `is_near` is given a neighbour's time and then the gap's. If it returns false, that neighbour is
// absent, and no farther row is tried.
//
// A gap that lacks what `needs` names is left open, and `filler` isn't called for it. It still
// counts as a row toward `limit`.
//
// Being off the timeline doesn't make a row unexpected. If nothing else does, it's returned in
// `off_timeline`, and it counts toward `limit` too.
pub fn fill_from_neighbours<Row: Copy + Owned, G: Grid, E>(
  rows: [Row],
  grid: G,
  limit: Int,
  key: fn(Row) -> G.Key,
  needs: Needs,
  filler: fn(G.Key, Row?, Row?) -> Row fails E,
  exclude: fn(G.Key) -> Bool = exclude_nothing,
  is_near: fn(G.Time, G.Time) -> Bool = any_distance,
) -> PartlyCompleted<Row, G.Key> fails TooManyRows | WrongFiller | E {
  // A filler is only asked for a gap, is given just its neighbours, and always has what it needs.
  claim before ask_filler<Row, G.Key>(gap, previous, next) {
    is_expected(grid, gap, exclude)
      and not has_row(rows, gap, key)
      and are_neighbours(previous, next, gap, rows, grid, key, exclude, is_near)
      and not needs.lacks(previous, next)
  } except [key, filler, exclude, is_near]

  // A filler is just what the caller's function made from those.
  claim if succeeds {
    every entry in result.entries {
      if entry.is_filler {
        any previous: Row? {
          any next: Row? {
            are_neighbours(previous, next, key(entry.row), rows, grid, key, exclude, is_near)
              and not needs.lacks(previous, next)
              and filler(key(entry.row), previous, next) returns made
              and identical(entry.row, made)
          }
        }
      }
    }
  }

  // A gap is only left open if it lacks what's needed.
  claim if succeeds {
    every gap in result.open_gaps {
      any previous: Row? {
        any next: Row? {
          are_neighbours(previous, next, gap, rows, grid, key, exclude, is_near)
            and needs.lacks(previous, next)
        }
      }
    }
  }

  claim if succeeds {
    every gap in result.open_gaps {
      is_expected(grid, gap, exclude) and not has_row(rows, gap, key)
    }
  }

  // The open gaps are in the grid's order, so none is there twice.
  claim if succeeds {
    every i, later in result.open_gaps {
      every earlier in result.open_gaps[..i] { grid.precedes(earlier, later) }
    }
  }

  // Each expected combination has entries or is open, and never both.
  claim if succeeds {
    every combination: G.Key {
      if is_expected(grid, combination, exclude) {
        result.open_gaps.has(combination)
          != any entry in result.entries { key(entry.row) == combination }
      }
    }
  }

  claim if succeeds {
    identical(result.unexpected, rows.filter(row => is_mistaken(grid, key(row), exclude)))
  }

  claim if succeeds {
    identical(
      result.off_timeline,
      rows.filter(row => is_only_off_timeline(grid, key(row), exclude)),
    )
  }

  // The rest are as for `fill_gaps`, which explains them.
  claim if succeeds {
    every row: Row {
      real_copies(result.entries, row)
          + result.unexpected.count_of(row)
          + result.off_timeline.count_of(row)
        == rows.count_of(row)
    }
  }

  claim if succeeds {
    every entry in result.entries {
      is_expected(grid, key(entry.row), exclude)
        and entry.is_filler == not has_row(rows, key(entry.row), key)
    }
  }

  claim if succeeds {
    every i, later in result.entries {
      every earlier in result.entries[..i] {
        grid.precedes(key(earlier.row), key(later.row))
          or (key(earlier.row) == key(later.row) and not earlier.is_filler and not later.is_filler)
      }
    }
  }

  claim if succeeds {
    every combination: G.Key {
      if is_expected(grid, combination, exclude) {
        identical(
          real_rows(result.entries, combination, key),
          rows.filter(row => key(row) == combination),
        )
      }
    }
  }

  claim if succeeds {
    result.entries.size + result.unexpected.size + result.off_timeline.size + result.open_gaps.size
      <= limit
  }

  claim if fails TooManyRows(refusal) { refusal.limit == limit }
  claim if fails TooManyRows(_) { ask_filler never called } except [key, filler, exclude, is_near]

  claim if fails TooManyRows(_) {
    any gaps: List<G.Key> {
      are_gaps(gaps, rows, grid, key, exclude) and rows.size + gaps.size > limit
    }
  }

  claim if fails WrongFiller(_) {
    any gap: G.Key {
      any previous: Row? {
        any next: Row? { filler(gap, previous, next) returns row and key(row) != gap }
      }
    }
  }

  Placement { groups, is_placed } = place_within_limit(rows, grid, limit, key, exclude)
  Survey { history, unexpected, off_timeline } = survey(rows, is_placed, grid, key, exclude)
  prove every gap: G.Key {
    if grid.has(gap) and neighbours_of(gap, history, grid, is_near) returns found {
      are_sources(found, gap, rows, grid, key, exclude, is_near)
    }
  } by {
    history_gives_neighbours(gap, history, rows, grid, key, exclude, is_near)
  }

  spec placed = groups
  Filled { entries, open_gaps } = fill_groups_from_neighbours(
    groups,
    rows,
    key,
    needs,
    sources_of: gap => neighbours_of(gap, history, grid, is_near),
    filler: (gap, previous, next) => ask_filler(gap, previous, next, filler),
  )

  prove every row: Row { real_copies(entries, row) == copies(placed, row) }

  prove every row: Row {
    unexpected.count_of(row) + off_timeline.count_of(row)
      == rows.filter(each => not is_expected(grid, key(each), exclude)).count_of(row)
  }

  PartlyCompleted { entries, unexpected, off_timeline, open_gaps }
}

// The default for the `is_near` of `fill_from_neighbours`.
pub fn any_distance<T>(_neighbour: T, _gap: T) -> Bool {
  claim result

  true
}

// A claim can't name the calls of a parameter, so they all go through here.
fn ask_filler<Row, K, E>(
  gap: K,
  previous: Row?,
  next: Row?,
  filler: fn(K, Row?, Row?) -> Row fails E,
) -> Row fails E {
  filler(gap, previous, next)
}

// A row's time, and its index in the caller's list. These sort by time and then by arrival.
type Stamp<T> = (T, Size)

// The sorted stamps of each series, for the rows that may be neighbours.
type History<S: Key, T> = Map<S, List<Stamp<T>>>

type Survey<Row, S: Key, T> {
  history: History<S, T>,
  unexpected: List<Row>,
  off_timeline: List<Row>,
}

// Finds the rows that may be neighbours. If a row is active, isn't excluded and wasn't placed, that
// can only be for its time, so the same pass divides the unplaced rows between their two lists.
fn survey<Row: Copy, G: Grid>(
  rows: [Row],
  is_placed: [Bool],
  grid: G,
  key: fn(Row) -> G.Key,
  exclude: fn(G.Key) -> Bool,
) -> Survey<Row, G.Series, G.Time> {
  proved require is_placed == rows.map(row => is_expected(grid, key(row), exclude))
  claim is_history(result.history, rows, grid, key, exclude) and are_sorted(result.history)
  claim identical(result.unexpected, rows.filter(row => is_mistaken(grid, key(row), exclude)))
  claim identical(
    result.off_timeline,
    rows.filter(row => is_only_off_timeline(grid, key(row), exclude)),
  )

  claim result.unexpected.size + result.off_timeline.size
    == rows.filter(row => not is_expected(grid, key(row), exclude)).size

  var history = Map<G.Series, List<Stamp<G.Time>>>()
  var unexpected = List<Row>(), off_timeline = List<Row>()
  for at, row in rows {
    invariant is_history(history, rows[..at], grid, key, exclude)
    invariant identical(
      unexpected,
      rows[..at].filter(done => is_mistaken(grid, key(done), exclude)),
    )
    invariant identical(
      off_timeline,
      rows[..at].filter(done => is_only_off_timeline(grid, key(done), exclude)),
    )

    invariant unexpected.size + off_timeline.size
      == rows[..at].filter(done => not is_expected(grid, key(done), exclude)).size

    combination = key(row)
    is_in_reach = stays_active_to_timeline(grid, combination)

    // In this order, `exclude` is never asked about a value that's inactive or wasn't listed. A row
    // that's in reach is known to be active, which saves looking it up again.
    is_sound = (is_in_reach or is_listed_and_active(grid, combination)) and not exclude(combination)

    if is_sound and is_in_reach {
      history.get_or_insert(G.series(combination), []).push((G.time(combination), at))
    }

    if is_left_out(is_placed, at) {
      if is_sound { off_timeline.push(row) } else { unexpected.push(row) }
    }
  }

  for _, edit stamps in history { stamps.sort() }
  Survey { history, unexpected, off_timeline }
}

// Whether its keys all stay active from its time to one that's listed. If not, no gap can have it
// as a neighbour, and most of a history is often of values that have ended.
fn stays_active_to_timeline<G: Grid>(grid: G, combination: G.Key) -> Bool {
  claim result == any time in grid.times() { grid.joins(combination, time) }

  // A stretch that has any of the times has the nearest on that side.
  own = G.time(combination)
  at = grid.times().partition_point(time => time < own)
  (grid.times().get(at) is some(later) and grid.stays_active(combination, later))
    or (grid.times().get(at - 1) is some(earlier) and grid.stays_active(combination, earlier))
}

// Returns the indexes of a gap's previous row and its next.
fn neighbours_of<G: Grid>(
  gap: G.Key,
  history: History<G.Series, G.Time>,
  grid: G,
  is_near: fn(G.Time, G.Time) -> Bool,
) -> Sources {
  (earlier, later) = nearest(history, G.series(gap), G.time(gap))
  Sources {
    previous: neighbour(earlier, gap, grid, is_near),
    next: neighbour(later, gap, grid, is_near),
  }
}

// Returns the series' last stamp before the time, and its first one after it.
fn nearest<S: Key, T: Ordered + Copy>(
  history: History<S, T>,
  series: S,
  time: T,
) -> (Stamp<T>?, Stamp<T>?) {
  claim if are_sorted(history) and result.0 is some(found) {
    has_stamp(history, series, found) and found.0 < time
  }

  claim if are_sorted(history) and result.1 is some(found) {
    has_stamp(history, series, found) and found.0 > time
  }

  claim if are_sorted(history) and history.get(series) is some(all) {
    every stamp in all {
      (if stamp.0 < time { result.0 is some(found) and stamp <= found })
        and (if stamp.0 > time { result.1 is some(found) and found <= stamp })
    }
  }

  stamps = history.get(series) else return (none, none)
  earlier = stamps[..stamps.partition_point(stamp => stamp.0 < time)]

  // A gap has no row at its own time, so this stops at the first stamp that it tries.
  (earlier.last(), stamps[earlier.size..].first_where(stamp => stamp.0 > time))
}

// Returns the index of the nearest row on one side of a gap, unless it's too far or across a break.
// Any farther row would be across that break too.
fn neighbour<G: Grid>(
  stamp: Stamp<G.Time>?,
  gap: G.Key,
  grid: G,
  is_near: fn(G.Time, G.Time) -> Bool,
) -> Size? {
  (time, at) = try stamp
  if grid.stays_active(gap, time) and is_near(time, G.time(gap)) { at } else { none }
}

// The claims above are written in terms of these definitions, which are never compiled.

// Its values are listed and active, and it isn't excluded, but the timeline doesn't list its time.
pub spec fn is_only_off_timeline<G: Grid>(
  grid: G,
  combination: G.Key,
  exclude: fn(G.Key) -> Bool,
) -> Bool {
  time = G.time(combination)
  grid.joins(combination, time) and not exclude(combination) and not grid.times().has(time)
}

pub spec fn is_mistaken<G: Grid>(grid: G, combination: G.Key, exclude: fn(G.Key) -> Bool) -> Bool {
  not is_expected(grid, combination, exclude)
    and not is_only_off_timeline(grid, combination, exclude)
}

pub spec fn Needs.lacks<Row>(self, previous: Row?, next: Row?) -> Bool {
  (previous is none and self is :previous | :both) or (next is none and self is :next | :both)
}

pub spec fn are_neighbours<Row, G: Grid>(
  previous: Row?,
  next: Row?,
  gap: G.Key,
  rows: [Row],
  grid: G,
  key: fn(Row) -> G.Key,
  exclude: fn(G.Key) -> Bool,
  is_near: fn(G.Time, G.Time) -> Bool,
) -> Bool {
  opaque
  is_neighbour(previous, :earlier, gap, rows, grid, key, exclude, is_near)
    and is_neighbour(next, :later, gap, rows, grid, key, exclude, is_near)
}

// Each index has a row, and those rows are the gap's neighbours.
spec fn are_sources<Row: Copy, G: Grid>(
  found: Sources,
  gap: G.Key,
  rows: [Row],
  grid: G,
  key: fn(Row) -> G.Key,
  exclude: fn(G.Key) -> Bool,
  is_near: fn(G.Time, G.Time) -> Bool,
) -> Bool {
  (if found.previous is some(at) { at < rows.size })
    and (if found.next is some(at) { at < rows.size })
    and are_neighbours(
      row_at(rows, found.previous),
      row_at(rows, found.next),
      gap,
      rows,
      grid,
      key,
      exclude,
      is_near,
    )
}

pub spec type Side = earlier | later

// It's the nearest row on that side if that's near enough, and otherwise it's absent.
spec fn is_neighbour<Row, G: Grid>(
  found: Row?,
  side: Side,
  gap: G.Key,
  rows: [Row],
  grid: G,
  key: fn(Row) -> G.Key,
  exclude: fn(G.Key) -> Bool,
  is_near: fn(G.Time, G.Time) -> Bool,
) -> Bool {
  match found {
    some(given) => any at, row in rows {
      is_nearest(at, side, gap, rows, grid, key, exclude)
        and is_near(G.time(key(row)), G.time(gap))
        and identical(given, row)
    }
    none => not any at, row in rows {
      is_nearest(at, side, gap, rows, grid, key, exclude) and is_near(G.time(key(row)), G.time(gap))
    }
  }
}

// Of the rows that can be neighbours, taken by time and then by arrival, this is the last before
// the gap or the first after it.
pub spec fn is_nearest<Row, G: Grid>(
  at: Int,
  side: Side,
  gap: G.Key,
  rows: [Row],
  grid: G,
  key: fn(Row) -> G.Key,
  exclude: fn(G.Key) -> Bool,
) -> Bool {
  own = rows.get(at) else return false
  time = G.time(key(own))
  can_be_neighbour(key(own), gap, grid, exclude)
    and side.is_beyond(time, G.time(gap))
    and every i, row in rows {
      if can_be_neighbour(key(row), gap, grid, exclude)
          and side.is_beyond(G.time(key(row)), G.time(gap)) {
        if G.time(key(row)) == time {
          not side.is_beyond(at, i)
        } else {
          side.is_beyond(G.time(key(row)), time)
        }
      }
    }
}

spec fn Side.is_beyond<T: Ordered + Exact>(self, a: T, b: T) -> Bool {
  if self is :earlier { a < b } else { a > b }
}

// It's in the gap's series and in the same stretch of each key's lifetime, and isn't excluded.
spec fn can_be_neighbour<G: Grid>(
  other: G.Key,
  gap: G.Key,
  grid: G,
  exclude: fn(G.Key) -> Bool,
) -> Bool {
  G.series(other) == G.series(gap) and grid.joins(gap, G.time(other)) and not exclude(other)
}

spec fn is_history<Row, G: Grid>(
  history: History<G.Series, G.Time>,
  rows: [Row],
  grid: G,
  key: fn(Row) -> G.Key,
  exclude: fn(G.Key) -> Bool,
) -> Bool {
  (every series, stamps in history {
    every stamp in stamps {
      rows.get(stamp.1) is some(row)
        and G.series(key(row)) == series
        and G.time(key(row)) == stamp.0
        and not exclude(key(row))
    }
  })
    and every at, row in rows {
      if not exclude(key(row)) and any time in grid.times() { grid.joins(key(row), time) } {
        has_stamp(history, G.series(key(row)), (G.time(key(row)), at))
      }
    }
}

spec fn has_stamp<S: Key, T: Equal>(history: History<S, T>, series: S, stamp: Stamp<T>) -> Bool {
  history.get(series) is some(stamps) and stamps.has(stamp)
}

spec fn are_sorted<S: Key, T: Ordered>(history: History<S, T>) -> Bool {
  every _, stamps in history {
    every i in 0..stamps.size {
      every j in 0..i { stamps[j] <= stamps[i] }
    }
  }
}

proof fn history_gives_neighbours<Row: Copy + Owned, G: Grid>(
  gap: G.Key,
  history: History<G.Series, G.Time>,
  rows: [Row],
  grid: G,
  key: fn(Row) -> G.Key,
  exclude: fn(G.Key) -> Bool,
  is_near: fn(G.Time, G.Time) -> Bool,
) {
  require is_history(history, rows, grid, key, exclude) and are_sorted(history) and grid.has(gap)
  claim if neighbours_of(gap, history, grid, is_near) returns found {
    are_sources(found, gap, rows, grid, key, exclude, is_near)
  }

  prove every row in rows {
    grid.stays_active(gap, G.time(key(row))) == grid.joins(gap, G.time(key(row)))
  }

  prove grid.times()[grid.position(gap)] == G.time(gap)
  prove every row in rows {
    if can_be_neighbour(key(row), gap, grid, exclude) { grid.joins(key(row), G.time(gap)) }
  }

  prove every at, row in rows {
    if can_be_neighbour(key(row), gap, grid, exclude) {
      has_stamp(history, G.series(gap), (G.time(key(row)), at))
    }
  }

  prove if neighbours_of(gap, history, grid, is_near) returns found {
    is_neighbour(row_at(rows, found.previous), :earlier, gap, rows, grid, key, exclude, is_near)
  }

  prove if neighbours_of(gap, history, grid, is_near) returns found {
    is_neighbour(row_at(rows, found.next), :later, gap, rows, grid, key, exclude, is_near)
  }
}
