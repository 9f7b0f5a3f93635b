// A grid describes the combinations of keys that are expected, and their order.

part of complete

trait Grid {
  // One combination.
  type Key: Key + Copy + Owned

  // Lists the expected combinations in order, each of them once. It gives up, and returns none, as
  // soon as it knows that there are more than `room`.
  combinations(self, room: Int) -> List<Self.Key>?
}

// A grid of one key, whose values are times.
pub type Timeline<T: Ordered + Key + Copy + Owned> { times: List<T> }

// Expects each of the times, from the earliest to the latest. A time can be anything that's
// ordered, such as a date, a month or the number of a week.
pub fn timeline<T: Ordered + Key + Copy + Owned>(times: [T]) -> Timeline<T> {
  var ascending = times.sorted()
  ascending.dedup()
  Timeline { times: ascending }
}

pub Timeline<T> is Grid {
  Key = T

  fn combinations(self, room: Int) -> List<T>? {
    if @times.size > room { none } else { @times }
  }
}
