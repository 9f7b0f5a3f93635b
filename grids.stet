// A grid describes the combinations of keys that are expected, and their order.

part of complete

trait Grid {
  // One combination.
  type Key: Key + Copy + Owned

  // Lists the combinations that aren't excluded, in order and each of them once. It gives up, and
  // returns none, as soon as it knows that there are more than `room`.
  combinations(self, room: Int, exclude: fn(Self.Key) -> Bool) -> List<Self.Key>?

  is_empty(self) -> Bool
}

// A grid of one key, whose values are times.
pub type Timeline<T: Ordered + Key + Copy + Owned> { times: List<T> }

// Expects each of the times, from the earliest to the latest. A time can be anything that's
// ordered, such as a date, a month or the number of a week.
pub fn timeline<T: Ordered + Key + Copy + Owned>(times: [T]) -> Timeline<T> {
  var ascending = times.sorted()
  ascending.dedup()
  Timeline { times: ascending }
}

pub Timeline<T> is Grid {
  Key = T

  fn combinations(self, room: Int, exclude: fn(T) -> Bool) -> List<T>? {
    found = @times.filter(time => not exclude(time))
    if found.size > room { none } else { found }
  }

  fn is_empty(self) -> Bool { @times.is_empty() }
}

// A grid of one key, whose values aren't times.
pub type Listed<V: Key + Copy + Owned> { values: List<V> }

// Expects each of the values, in the order that they're listed. A repeat adds nothing.
pub fn listed<V: Key + Copy + Owned>(values: [V]) -> Listed<V> {
  Listed { values: distinct(values) }
}

pub Listed<V> is Grid {
  Key = V

  fn combinations(self, room: Int, exclude: fn(V) -> Bool) -> List<V>? {
    found = @values.filter(value => not exclude(value))
    if found.size > room { none } else { found }
  }

  fn is_empty(self) -> Bool { @values.is_empty() }
}

// A grid of one more key than the grid `Rest`. It holds only the values, and not their product.
pub type Cross<V: Key + Copy + Owned, Rest: Grid> { values: List<V>, rest: Rest }

// Expects each of the values with each combination of `rest`, in the order that they're listed. A
// repeat adds nothing. A combination has the shape of the calls that made its grid, so one of
// `cross(shops, cross(products, timeline(days)))` is `(shop, (product, day))`.
pub fn cross<V: Key + Copy + Owned, Rest: Grid>(values: [V], take rest: Rest) -> Cross<V, Rest> {
  Cross { values: distinct(values), rest }
}

pub Cross<V, Rest> is Grid {
  Key = (V, Rest.Key)

  fn combinations(self, room: Int, exclude: fn((V, Rest.Key)) -> Bool) -> List<(V, Rest.Key)>? {
    var found = List<(V, Rest.Key)>()

    // Otherwise it could walk a vast product of the first keys, to find that a later one has no
    // values.
    if @is_empty() { return found }

    for value in @values {
      tails = try @rest.combinations(room - found.size, tail => exclude((value, tail)))
      for tail in take tails { found.push((value, tail)) }
    }

    found
  }

  fn is_empty(self) -> Bool { @values.is_empty() or @rest.is_empty() }
}

// Returns the values that a key has in the rows, each once and in ascending order. For keys that
// occur only in observed pairings, have `key` return them together, as in
// `(sale.region, sale.shop)`.
pub fn observed<Row, V: Ordered + Key + Copy>(rows: [Row], key: fn(Row) -> V) -> List<V> {
  var seen = Set<V>()
  for row in rows { seen.put(key(row)) }

  var values = seen.into_list()
  values.sort()
  values
}

fn distinct<V: Key + Copy>(values: [V]) -> List<V> { Set.of(values).into_list() }
