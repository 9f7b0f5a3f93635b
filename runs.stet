// Sets of positions on a timeline, kept as runs, so that a long lifetime costs no more than a short
// one.

// The positions from `from` up to `to`, which is left out.
internal data Run { from: Size, to: Size }

internal spec fn Run.has(self, position: Int) -> Bool { @from <= position < @to }

internal type Runs { internal readonly list: List<Run> }
  claim are_tidy(@list)

// The runs are in ascending order. None is empty, and no two overlap.
internal spec fn are_tidy(runs: [Run]) -> Bool {
  (every run in runs { run.from < run.to }) and every i in 0..runs.size {
    every j in 0..i { runs[j].to <= runs[i].from }
  }
}

internal spec fn covers(runs: [Run], position: Int) -> Bool {
  any run in runs { run.from <= position < run.to }
}

internal spec fn Runs.has(self, position: Int) -> Bool { covers(@list, position) }

// The positions from 0 up to `size`.
internal fn Runs.below(size: Size) -> Runs {
  claim every position: Int { result.has(position) == (0 <= position < size) }

  Runs { list: if size == 0 { [] } else { [Run { from: 0, to: size }] } }
}

// Does what `union` does, for runs that need no sorting or joining.
internal fn Runs.of_tidy(take list: List<Run>) -> Runs {
  proved require are_tidy(list)
  claim every position: Int { result.has(position) == covers(old list, position) }

  list.shrink_to_fit()
  Runs { list }
}

// The positions that are in any of the runs, which may be in any order, and may overlap.
internal fn Runs.union(runs: [Run]) -> Runs {
  claim every position: Int { result.has(position) == covers(runs, position) }

  ascending = runs.sorted_by(each => each.from)
  var list = List<Run>()
  for at, run in ascending {
    // The list is finished, apart from its last run, which a later one may extend.
    invariant are_tidy(list)
    invariant every done in list {
      every later in ascending[at..] { done.from <= later.from }
    }

    invariant every position: Int { covers(list, position) == covers(ascending[..at], position) }

    if run.from >= run.to { continue }
    if edit list.last() is some(last) and run.from <= last.to {
      last.to = max(last.to, run.to)
    } else {
      list.push(run)
    }
  }

  Runs { list }
}

// The positions that are in both. If one has many runs, those that the other misses are skipped.
internal fn Runs.intersection(self, other: Runs) -> Runs {
  claim every position: Int {
    result.has(position) == (@has(position) and other.has(position))
  }

  if @list.size <= other.list.size { other.within(@list) } else { @within(other.list) }
}

// The positions that are also in the runs. Its time follows those runs, and the result.
internal fn Runs.within(self, runs: [Run]) -> Runs {
  proved require are_tidy(runs)
  claim every position: Int {
    result.has(position) == (@has(position) and covers(runs, position))
  }

  var list = List<Run>()
  for at, run in runs {
    invariant are_tidy(list)
    invariant every done in list {
      every later in runs[at..] { done.to <= later.from }
    }

    // The list has just the shared positions of the runs that are done.
    invariant every position: Int {
      covers(list, position) == (covers(runs[..at], position) and @has(position))
    }

    overlapping = @overlapping(run)
    for count, found in overlapping {
      invariant every done in list {
        done.to <= run.to
          and every later in overlapping[count..] { done.to <= max(run.from, later.from) }
      }

      invariant every position: Int {
        covers(list, position)
          == ((covers(runs[..at], position) and @has(position))
            or (run.from <= position < run.to and covers(overlapping[..count], position)))
      }

      list.push(Run { from: max(run.from, found.from), to: min(run.to, found.to) })
    }
  }

  Runs { list }
}

internal spec fn Runs.shares_a_position(self, run: Run) -> Bool {
  any position: Int { @has(position) and run.has(position) }
}

// Whether any position is in both.
internal fn Runs.meets(self, run: Run) -> Bool {
  claim result == @shares_a_position(run)

  next = @list.get(@list.partition_point(each => each.to <= run.from)) else return false
  spec shared = max(run.from, next.from)
  prove @has(shared)
  max(run.from, next.from) < run.to
}

// Whether it has some positions, and the run has all of them.
internal fn Runs.is_inside(self, run: Run) -> Bool {
  claim if result {
    every position: Int {
      if @has(position) { run.has(position) }
    }
  }

  @list is [first, ..]
    and @list.last() is some(last)
    and run.from <= first.from
    and last.to <= run.to
}

// The runs that have any of this one's positions.
fn Runs.overlapping(self, run: Run) -> [Run] {
  claim are_tidy(result)
  claim every found in result {
    @list.has(found) and run.from < found.to and found.from < run.to
  }

  claim every position in run.from..run.to { covers(result, position) == @has(position) }

  later = @list[@list.partition_point(each => each.to <= run.from)..]
  later[..later.partition_point(each => each.from < run.to)]
}

internal fn Runs.is_empty(self) -> Bool {
  claim if result {
    every position: Int { not @has(position) }
  } else {
    @has(@list[0].from)
  }

  @list.is_empty()
}
