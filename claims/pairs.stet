// Both calls on pairs of keys, with no timeline.

part of proved

pub data NoFiller {}

// A grid with no timeline, and a filler that may fail or have the wrong key.
pub fn complete_pairs(
  rows: [(Int, Int, Text)],
  firsts: [Int],
  seconds: [Int],
  fillers: Map<(Int, Int), (Int, Int, Text)>,
  limit: Int,
) -> Completed<(Int, Int, Text)> {
  // Keys that cross freely give every pair, and nothing else.
  claim if succeeds {
    every pair: (Int, Int) {
      (firsts.has(pair.0) and seconds.has(pair.1))
        == any entry in result.entries { (entry.row.0, entry.row.1) == pair }
    }
  }

  // The order is that of the caller's lists, in which a repeated value keeps its first place.
  claim if succeeds {
    every i, later in result.entries {
      every earlier in result.entries[..i] {
        if earlier.row.0 != later.row.0 {
          is_listed_before(firsts, earlier.row.0, later.row.0)
        } else {
          earlier.row.1 == later.row.1 or is_listed_before(seconds, earlier.row.1, later.row.1)
        }
      }
    }
  }

  // A filler that fails, or has the wrong key, is never passed over.
  claim if succeeds {
    every pair: (Int, Int) {
      if firsts.has(pair.0)
          and seconds.has(pair.1)
          and not any row in rows { (row.0, row.1) == pair } {
        fillers.get(pair) is some(made) and (made.0, made.1) == pair
      }
    }
  }

  fill_gaps(
    rows,
    cross(firsts, listed(seconds)),
    limit,
    key: row => (row.0, row.1),
    filler: pair => fillers.get(pair) else fail NoFiller {},
  )
}

// With no timeline, no row is off it, and one that wasn't listed is still unexpected.
pub fn report_pairs(
  rows: [(Int, Int)],
  firsts: [Int],
  seconds: [Int],
  needs: Needs,
  limit: Int,
) -> PartlyCompleted<(Int, Int), (Int, Int)> {
  claim if succeeds { result.off_timeline.is_empty() }
  claim if succeeds {
    result.unexpected == rows.filter(row => not (firsts.has(row.0) and seconds.has(row.1)))
  }

  claim succeeds or fails TooManyRows(_)

  grid = cross(firsts, listed(seconds))
  fill_from_neighbours(rows, grid, limit, key: row => row, needs, filler: (gap, _, _) => gap)
}
