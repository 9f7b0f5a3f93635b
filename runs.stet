// Sets of positions on a timeline, kept as runs, so that a long lifetime costs no more than a short
// one.

// The positions from `from` up to `to`, which is left out.
internal data Run { from: Size, to: Size }

internal type Runs { internal readonly list: List<Run> }
  claim are_tidy(@list)

// The runs are in ascending order. None is empty, and no two overlap.
internal spec fn are_tidy(runs: [Run]) -> Bool {
  (every run in runs { run.from < run.to }) and every i in 0..runs.size {
    every j in 0..i { runs[j].to <= runs[i].from }
  }
}

spec fn covers(runs: [Run], position: Int) -> Bool {
  any run in runs { run.from <= position < run.to }
}

internal spec fn Runs.has(self, position: Int) -> Bool { covers(@list, position) }

// The positions from 0 up to `size`.
internal fn Runs.below(size: Size) -> Runs {
  claim every position: Int { result.has(position) == (0 <= position < size) }

  Runs { list: if size == 0 { [] } else { [Run { from: 0, to: size }] } }
}

// Does what `union` does, for runs that need no sorting or joining.
internal fn Runs.of_tidy(take list: List<Run>) -> Runs {
  proved require are_tidy(list)
  claim every position: Int { result.has(position) == covers(old list, position) }

  list.shrink_to_fit()
  Runs { list }
}

// The positions that are in any of the runs, which may be in any order, and may overlap.
internal fn Runs.union(runs: [Run]) -> Runs {
  claim every position: Int { result.has(position) == covers(runs, position) }

  ascending = runs.sorted_by(each => each.from)
  var list = List<Run>()
  for at, run in ascending {
    // The list is finished, apart from its last run, which a later one may extend.
    invariant are_tidy(list)
    invariant every done in list {
      every later in ascending[at..] { done.from <= later.from }
    }

    invariant every position: Int { covers(list, position) == covers(ascending[..at], position) }

    if run.from >= run.to { continue }
    if edit list.last() is some(last) and run.from <= last.to {
      last.to = max(last.to, run.to)
    } else {
      list.push(run)
    }
  }

  Runs { list }
}

// The positions that are in any of the sets.
internal fn Runs.in_any(sets: [Runs]) -> Runs {
  claim every position: Int {
    result.has(position) == any set in sets { set.has(position) }
  }

  Runs.union(sets.flat_map(set => set.list))
}

// The positions that are in both. If one has many runs, those that the other misses are skipped.
internal fn Runs.intersection(self, other: Runs) -> Runs {
  claim every position: Int {
    result.has(position) == (@has(position) and other.has(position))
  }

  few = if @list.size <= other.list.size { self } else { other }
  many = if @list.size <= other.list.size { other } else { self }
  var list = List<Run>()
  for at, run in few.list {
    invariant are_tidy(list)
    invariant every done in list {
      every later in few.list[at..] { done.to <= later.from }
    }

    // The list has just the shared positions of the runs that are done.
    invariant every position: Int {
      covers(list, position) == (covers(few.list[..at], position) and many.has(position))
    }

    overlapping = many.overlapping(run)
    for count, found in overlapping {
      invariant every done in list {
        done.to <= run.to
          and every later in overlapping[count..] { done.to <= max(run.from, later.from) }
      }

      invariant every position: Int {
        covers(list, position)
          == ((covers(few.list[..at], position) and many.has(position))
            or (run.from <= position < run.to and covers(overlapping[..count], position)))
      }

      list.push(Run { from: max(run.from, found.from), to: min(run.to, found.to) })
    }
  }

  Runs { list }
}

internal spec fn Runs.shares_a_position(self, other: Runs) -> Bool {
  any position: Int { @has(position) and other.has(position) }
}

// Whether any position is in both. It's quick if either has few runs.
internal fn Runs.meets(self, other: Runs) -> Bool {
  claim result == @shares_a_position(other)

  few = if @list.size <= other.list.size { self } else { other }
  many = if @list.size <= other.list.size { other } else { self }
  for at, run in few.list {
    invariant every position: Int {
      not (covers(few.list[..at], position) and many.has(position))
    }

    if many.overlapping(run).first() is some(found) {
      spec shared = max(run.from, found.from)
      prove few.has(shared) and many.has(shared)
      return true
    }
  }

  false
}

// The runs that have any of this one's positions.
fn Runs.overlapping(self, run: Run) -> [Run] {
  claim are_tidy(result)
  claim every found in result {
    @list.has(found) and run.from < found.to and found.from < run.to
  }

  claim every position in run.from..run.to { covers(result, position) == @has(position) }

  later = @list[@list.partition_point(each => each.to <= run.from)..]
  later[..later.partition_point(each => each.from < run.to)]
}

internal fn Runs.is_empty(self) -> Bool {
  claim if result {
    every position: Int { not @has(position) }
  } else {
    @has(@list[0].from)
  }

  @list.is_empty()
}
