// A lifetime's stretches, which callers can't see. The tests of what they can are in tests/.

fn during(pairs: [(Int, Int)]) -> Lifetime<Int> {
  Lifetime.during(pairs.map(((first, last)) => Span<Int> { first, last }))
}

fn ends(lifetime: Lifetime<Int>) -> List<(Int?, Int?)> {
  lifetime.stretches.map(stretch => (stretch.first, stretch.last))
}

test "spans that overlap or share an end are one stretch, and any others stay apart" {
  expect ends(during([(3, 9), (1, 3)])) == [(1, 9)]
  expect ends(during([(4, 9), (1, 3)])) == [(1, 3), (4, 9)]
  expect ends(during([(7, 9), (1, 4), (2, 2), (4, 7)])) == [(1, 9)]
  expect ends(Lifetime.during([Span { first: 3 }, Span { last: 1 }, Span { last: 3 }]))
    == [(none, none)]
}

test "an overlap has the breaks of both lifetimes" {
  both = during([(1, 3), (4, 9)]).overlap(during([(0, 5), (6, 7), (9, 12)]))
  expect ends(both) == [(1, 3), (4, 5), (6, 7), (9, 9)]
  expect ends(both.overlap(Lifetime.always())) == ends(both)
}
