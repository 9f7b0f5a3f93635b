// A grid describes the combinations of keys that are expected, and their order.

part of complete

trait Grid {
  // One combination.
  type Key: Key + Copy + Owned

  // What lifetimes are measured in.
  type Time: Ordered + Copy + Owned

  // The times of the grid's last key.
  times(self) -> [Self.Time]
    claim is_ascending(result)

  // Lists the combinations that aren't excluded, and whose times are at the positions `during`, in
  // order and each of them once. It gives up, and returns none, once it has found more than `room`.
  combinations(self, during: Runs, room: Int, exclude: fn(Self.Key) -> Bool) -> List<Self.Key>?

  is_empty(self) -> Bool
}

// A grid of one key, whose values are times.
pub type Timeline<T: Ordered + Key + Copy + Owned> { ascending: List<T> }
  claim is_ascending(@ascending)

// Expects each of the times, from the earliest to the latest. A time can be anything that's
// ordered, such as a date, a month or the number of a week.
pub fn timeline<T: Ordered + Key + Copy + Owned>(times: [T]) -> Timeline<T> {
  var ascending = times.sorted()
  ascending.dedup()
  Timeline { ascending }
}

pub Timeline<T> is Grid {
  Key = T
  Time = T

  fn times(self) -> [T] { @ascending }

  fn combinations(self, during: Runs, room: Int, exclude: fn(T) -> Bool) -> List<T>? {
    var found = List<T>()
    for run in during.list {
      for time in @ascending[run.from..run.to] {
        if not exclude(time) { found.push(time) }
      }
    }

    if found.size > room { none } else { found }
  }

  fn is_empty(self) -> Bool { @ascending.is_empty() }
}

// A grid of one key, whose values aren't times.
pub type Listed<V: Key + Copy + Owned> { values: List<V> }

// Expects each of the values, in the order that they're listed. A repeat adds nothing.
pub fn listed<V: Key + Copy + Owned>(values: [V]) -> Listed<V> {
  Listed { values: distinct(values) }
}

// With no timeline, everything happens at one time, and a lifetime in dates doesn't compile.
const only_time: List<()> = [()]

pub Listed<V> is Grid {
  Key = V
  Time = ()

  fn times(self) -> [()] { only_time }

  fn combinations(self, during: Runs, room: Int, exclude: fn(V) -> Bool) -> List<V>? {
    found = if during.is_empty() { List<V>() } else { @values.filter(value => not exclude(value)) }
    if found.size > room { none } else { found }
  }

  fn is_empty(self) -> Bool { @values.is_empty() }
}

// A grid of one more key than the grid `Rest`. It holds only the values, and not their product.
pub type Cross<V: Key + Copy + Owned, Rest: Grid> { members: List<Member<V>>, rest: Rest }

// A value of a crossed key, and the positions of the times at which it's active.
type Member<V> { value: V, active: Runs }

// Expects each of the values with each combination of `rest`, in the order that they're listed. A
// repeat adds nothing. A combination has the shape of the calls that made its grid, so one of
// `cross(shops, cross(products, timeline(days)))` is `(shop, (product, day))`.
//
// `active` gives each value's lifetime, and the value is only expected at the times that are in it.
pub fn cross<V: Key + Copy + Owned, Rest: Grid, E>(
  values: [V],
  take rest: Rest,
  active: fn(V) -> Lifetime<Rest.Time> fails E = always_active,
) -> Cross<V, Rest> fails E {
  var members = List<Member<V>>()
  for value in distinct(values) {
    positions = active(value).positions(rest.times())

    // A value that's never active is dropped, so that a long history doesn't slow a short report.
    if not positions.is_empty() { members.push(Member { value, active: positions }) }
  }

  Cross { members, rest }
}

pub Cross<V, Rest> is Grid {
  Key = (V, Rest.Key)
  Time = Rest.Time

  fn times(self) -> [Rest.Time] { @rest.times() }

  fn combinations(
    self,
    during: Runs,
    room: Int,
    exclude: fn((V, Rest.Key)) -> Bool,
  ) -> List<(V, Rest.Key)>? {
    var found = List<(V, Rest.Key)>()

    // Otherwise it could walk a vast product of the first keys, to find that a later one has no
    // values.
    if @is_empty() { return found }

    for member in @members {
      shared = during.intersection(member.active)
      if shared.is_empty() { continue }
      tails =
        try @rest.combinations(shared, room - found.size, tail => exclude((member.value, tail)))
      for tail in take tails { found.push((member.value, tail)) }
    }

    found
  }

  fn is_empty(self) -> Bool { @members.is_empty() or @rest.is_empty() }
}

// Returns the values that a key has in the rows, each once and in ascending order. For keys that
// occur only in observed pairings, have `key` return them together, as in
// `(sale.region, sale.shop)`.
pub fn observed<Row, V: Ordered + Key + Copy>(rows: [Row], key: fn(Row) -> V) -> List<V> {
  var seen = Set<V>()
  for row in rows { seen.put(key(row)) }

  var values = seen.into_list()
  values.sort()
  values
}

fn distinct<V: Key + Copy>(values: [V]) -> List<V> { Set.of(values).into_list() }
