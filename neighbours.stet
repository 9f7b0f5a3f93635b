// Fills a gap from the real rows before and after it in its series.

part of complete

// The neighbours that a filler can't be made without.
pub type Needs = previous | next | both | nothing

// Each of the caller's rows is in exactly one of the first two lists, which are as in Completed.
pub data PartlyCompleted<Row, K> {
  entries: List<Entry<Row>>,
  unexpected: List<Row>,

  // The combinations that lacked a neighbour that their fillers need, in the grid's order.
  open_gaps: List<K>,
}

// Does what `fill_gaps` does, but also gives `filler` the gap's previous row and its next. Those
// are the nearest earlier and later real rows that agree with it in every key but the time. They
// needn't be on the timeline, but are never excluded, or across a break in any key's lifetime. Of
// several rows at one time, the previous is the last that came in, and the next is the first.
//
// `is_near` is given a neighbour's time and then the gap's. If it returns false, that neighbour is
// absent, and no farther row is tried.
//
// A gap that lacks what `needs` names is left open, and `filler` isn't called for it. It still
// counts as a row toward `limit`.
pub fn fill_from_neighbours<Row: Copy + Owned, G: Grid, E>(
  rows: [Row],
  grid: G,
  limit: Int,
  key: fn(Row) -> G.Key,
  needs: Needs,
  filler: fn(G.Key, Row?, Row?) -> Row fails E,
  exclude: fn(G.Key) -> Bool = exclude_nothing,
  is_near: fn(G.Time, G.Time) -> Bool = any_distance,
) -> PartlyCompleted<Row, G.Key> fails TooManyRows | WrongFiller | E {
  Placement { groups, unexpected } = place_within_limit(rows, grid, limit, key, exclude)
  history = history_of(rows, grid, key, exclude)
  Filled { entries, open_gaps } = fill_groups(groups, key, gap => {
    (earlier, later) = nearest(history, G.series(gap), G.time(gap))
    previous = neighbour(earlier, gap, rows, grid, is_near)
    next = neighbour(later, gap, rows, grid, is_near)
    if needs.are_met(previous is not none, next is not none) {
      some(filler(gap, previous, next))
    } else {
      none
    }
  })

  PartlyCompleted { entries, unexpected, open_gaps }
}

// The default for the `is_near` of `fill_from_neighbours`.
pub fn any_distance<T>(_neighbour: T, _gap: T) -> Bool {
  claim result

  true
}

fn Needs.are_met(self, has_previous: Bool, has_next: Bool) -> Bool {
  match self {
    :previous => has_previous
    :next => has_next
    :both => has_previous and has_next
    :nothing => true
  }
}

// A row's time, and its index in the caller's list. These sort by time and then by arrival.
type Stamp<T> = (T, Size)

// The sorted stamps of each series, for the rows that may be neighbours.
type History<S: Key, T> = Map<S, List<Stamp<T>>>

fn history_of<Row, G: Grid>(
  rows: [Row],
  grid: G,
  key: fn(Row) -> G.Key,
  exclude: fn(G.Key) -> Bool,
) -> History<G.Series, G.Time> {
  var history = Map<G.Series, List<Stamp<G.Time>>>()
  for at, row in rows {
    combination = key(row)
    time = G.time(combination)

    // In this order, `exclude` is never asked about a value that's inactive or wasn't listed.
    if grid.stays_active(combination, time) and not exclude(combination) {
      history.get_or_insert(G.series(combination), []).push((time, at))
    }
  }

  for _, edit stamps in history { stamps.sort() }
  history
}

// Returns the series' last stamp before the time, and its first one after it.
fn nearest<S: Key, T: Ordered + Copy>(
  history: History<S, T>,
  series: S,
  time: T,
) -> (Stamp<T>?, Stamp<T>?) {
  stamps = history.get(series) else return (none, none)
  earlier = stamps[..stamps.partition_point(stamp => stamp.0 < time)]
  later = stamps[stamps.partition_point(stamp => stamp.0 <= time)..]
  (earlier.last(), later.first())
}

// Returns the nearest row on one side of a gap, unless it's too far or across a break. Any farther
// row would be across that break too.
fn neighbour<Row: Copy, G: Grid>(
  stamp: Stamp<G.Time>?,
  gap: G.Key,
  rows: [Row],
  grid: G,
  is_near: fn(G.Time, G.Time) -> Bool,
) -> Row? {
  (time, at) = try stamp
  if grid.stays_active(gap, time) and is_near(time, G.time(gap)) { rows.get(at) } else { none }
}
