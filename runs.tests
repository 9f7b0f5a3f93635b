// With so few positions, generated runs often touch and overlap.
type Position = Int where 0 <= it <= 12

fn runs_of(pairs: [(Position, Position)]) -> Runs {
  Runs.union(pairs.map(((from, to)) => Run { from, to }))
}

fn positions(runs: Runs) -> List<Int> {
  runs.list.flat_map(run => List.filled_by(run.to - run.from, n => run.from + n))
}

fn covered(pairs: [(Position, Position)]) -> List<Int> {
  List.filled_by(13, n => n).filter(n => pairs.any(((from, to)) => from <= n < to))
}

expect positions(Runs.below(3)) == [0, 1, 2]
expect Runs.below(0).is_empty()
expect positions(runs_of([(7, 9), (0, 4), (1, 2), (5, 5), (3, 5)])) == [0, 1, 2, 3, 4, 7, 8]

test "a union has each position of any run, once and in order" (pairs: List<(Position, Position)>) {
  expect positions(runs_of(pairs)) == covered(pairs)
  expect runs_of(pairs).is_empty() == covered(pairs).is_empty()
}

test "an intersection has each position of both, once and in order" (
  a: List<(Position, Position)>,
  b: List<(Position, Position)>,
) {
  both = runs_of(a).intersection(runs_of(b))
  wanted = covered(a).filter(n => covered(b).has(n))
  expect positions(both) == wanted
  expect both.is_empty() == wanted.is_empty()
  expect b.any(((from, to)) => runs_of(a).meets(Run { from, to })) == not wanted.is_empty()
}

test "a set is inside a run if it has some positions, and none outside it" (
  pairs: List<(Position, Position)>,
  from: Position,
  to: Position,
) {
  own = covered(pairs)
  expect runs_of(pairs).is_inside(Run { from, to })
    == (not own.is_empty() and own.all(n => from <= n < to))
}
