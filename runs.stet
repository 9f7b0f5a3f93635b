// Sets of positions on a timeline, kept as runs, so that a long lifetime costs no more than a short
// one.

// The positions from `from` up to `to`, which is left out.
internal data Run { from: Size, to: Size }

// The runs are in ascending order. None is empty, and no two overlap.
internal type Runs { internal readonly list: List<Run> }

// The positions from 0 up to `size`.
internal fn Runs.below(size: Size) -> Runs { Runs.union([Run { from: 0, to: size }]) }

// The positions that are in any of the runs, which may be in any order, and may overlap.
internal fn Runs.union(runs: [Run]) -> Runs {
  var list = List<Run>()
  for run in runs.sorted_by(each => each.from) {
    if run.from >= run.to { continue }
    if edit list.last() is some(last) and run.from <= last.to {
      last.to = max(last.to, run.to)
    } else {
      list.push(run)
    }
  }

  Runs { list }
}

// The positions that are in both.
internal fn Runs.intersection(self, other: Runs) -> Runs {
  var list = List<Run>(), i = 0, j = 0
  while i < @list.size and j < other.list.size {
    ours = @list[i]
    theirs = other.list[j]
    shared = Run { from: max(ours.from, theirs.from), to: min(ours.to, theirs.to) }
    if shared.from < shared.to { list.push(shared) }
    if ours.to <= theirs.to { i += 1 } else { j += 1 }
  }

  Runs { list }
}

internal fn Runs.is_empty(self) -> Bool { @list.is_empty() }
