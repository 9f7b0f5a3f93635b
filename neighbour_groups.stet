// Fills the empty groups from their neighbours, and copies each neighbour as seldom as it can.

part of complete

// The indexes of a gap's neighbours in the caller's list. One that's none is absent.
type Sources { previous: Size?, next: Size? }

fn Sources.satisfy(self, needs: Needs) -> Bool {
  match needs {
    :previous => @previous is not none
    :next => @next is not none
    :both => @previous is not none and @next is not none
    :nothing => true
  }
}

type Filled<K, Row> { entries: List<Entry<Row>>, open_gaps: List<K> }

// Turns the groups into entries. One that's empty gets a filler if its neighbours satisfy `needs`,
// and is otherwise left open. It doesn't call `fill_groups`, since the filler that it passed would
// have to edit the held neighbours, and a claim says nothing of a call whose closure edits
// something.
fn fill_groups_from_neighbours<Row: Copy + Owned, K: Key + Copy + Owned, E>(
  take groups: Map<K, List<Row>>,
  rows: [Row],
  key: fn(Row) -> K,
  needs: Needs,
  sources_of: fn(K) -> Sources,
  filler: fn(K, Row?, Row?) -> Row fails E,
) -> Filled<K, Row> fails WrongFiller | E {
  spec keys = (old groups).keys()
  spec lists = (old groups).values()

  claim if succeeds {
    account_for(result.entries, result.open_gaps, keys, lists, keys.size, key)
  }

  claim if succeeds {
    every entry in result.entries {
      if entry.is_filler {
        from = sources_of(key(entry.row))
        from.satisfy(needs)
          and filler(
            key(entry.row),
            row_at(rows, from.previous),
            row_at(rows, from.next),
          ) returns made
          and identical(entry.row, made)
      }
    }
  }

  claim if succeeds {
    every gap in result.open_gaps { not sources_of(gap).satisfy(needs) }
  }

  claim if fails WrongFiller(_) {
    any combination: K {
      any previous: Row? {
        any next: Row? {
          filler(combination, previous, next) returns row and key(row) != combination
        }
      }
    }
  }

  var entries = List<Entry<Row>>(), open_gaps = List<K>(), held = HeldNeighbours<Row> {}
  for at, (combination, group) in take groups.into_list() {
    invariant account_for(entries, open_gaps, keys, lists, at, key)
    invariant held.are_of(rows)

    prove combination == keys[at] and identical(group, lists[at])
    spec before = entries
    spec open_before = open_gaps
    if group.is_empty() {
      sources = sources_of(combination)
      if sources.satisfy(needs) {
        held.fetch(rows, sources)
        row = make_filler(combination, key, gap => {
          held.lend(sources, (previous, next) => filler(gap, previous, next))
        })

        entries.push(Entry { row, is_filler: true })
      } else {
        open_gaps.push(combination)
      }
    } else {
      add_real_rows(edit entries, group)
    }

    proof one_more_group(before, open_before, entries, open_gaps, keys, lists, at, key)
  }

  Filled { entries, open_gaps }
}

// A filler takes optional rows, and some builds can only make one by copying all that the row
// holds. So those copies are kept for as long as the gaps have the same neighbours.
type HeldNeighbours<Row> {
  previous: Held<Row> = Held {},
  next: Held<Row> = Held {},

  // What's lent for a neighbour that's absent. With a plain `none` in one branch of an `if`, the
  // row in the other would be copied again.
  absent: Row? = none,
}

// A copy of the row at this index.
type Held<Row> { at: Size? = none, row: Row? = none }

inline fn HeldNeighbours.fetch<Row: Copy + Owned>(edit self, rows: [Row], wanted: Sources) {
  // One gap's next row is often a later gap's previous.
  if wanted.previous is not none and wanted.previous == @next.at {
    swap(edit @previous, edit @next)
  }

  @previous.fetch(rows, wanted.previous)
  @next.fetch(rows, wanted.next)
}

// If no row is wanted, it keeps the one that it has, since the next gap may want that again.
fn Held.fetch<Row: Copy + Owned>(edit self, rows: [Row], wanted: Size?) {
  if wanted is some(at) and @at != wanted { self = Held { at: wanted, row: rows.get(at) } }
}

// Gives `make` the neighbours that have just been fetched.
inline fn HeldNeighbours.lend<Row: Copy + Owned, E>(
  self,
  fetched: Sources,
  make: fn(Row?, Row?) -> Row fails E,
) -> Row fails E {
  previous = if fetched.previous is none { @absent } else { @previous.row }
  next = if fetched.next is none { @absent } else { @next.row }
  make(previous, next)
}

spec fn HeldNeighbours.are_of<Row: Copy>(self, rows: [Row]) -> Bool {
  identical(@previous.row, row_at(rows, @previous.at))
    and identical(@next.row, row_at(rows, @next.at))
    and @absent is none
}

spec fn row_at<Row: Copy>(rows: [Row], at: Size?) -> Row? { rows.get(try at) }
