// A grid describes the combinations of keys that are expected, and their order. A position is
// always the index of a time among the grid's times.

part of complete

trait Grid {
  // One combination.
  type Key: Key + Copy + Owned

  // What lifetimes are measured in.
  type Time: Ordered + Key + Copy + Owned

  // All of a combination's keys but its time.
  type Series: Key + Copy + Owned

  series(key: Self.Key) -> Self.Series
  time(key: Self.Key) -> Self.Time

  // The times of the grid's last key.
  times(self) -> [Self.Time]
    claim is_ascending(result)

  // Whether each of the combination's keys has a value of the grid, and one that's active at its
  // time.
  spec has(self, key: Self.Key) -> Bool

  // Whether every key has a value that's active at the time in this position.
  spec is_active_at(self, position: Int) -> Bool
    claim if result { 0 <= position < @times().size }

  // The only positions that are worth searching.
  active_positions(self) -> Runs
    claim every position: Int { result.has(position) == @is_active_at(position) }

  // Where the combination's time is in `times`.
  spec position(self, key: Self.Key) -> Int
    claim if @has(key) { 0 <= result < @times().size and @is_active_at(result) }
    claim if @has(key) { @times()[result] == Self.time(key) }

  // Whether each of the combination's keys is active from its time to the other, earlier or later,
  // with no break. Neither time need be on the timeline. With no timeline, it's false.
  spec joins(self, key: Self.Key, other: Self.Time) -> Bool
    claim if result and @times().has(Self.time(key)) { @has(key) }

  // Works out what `joins` defines. The code asks it whether a row can be carried to a gap.
  stays_active(self, key: Self.Key, other: Self.Time) -> Bool
    claim result == @joins(key, other)
    // A stretch has all of its series' combinations between any two of its times.
    claim every middle: Self.Key {
      if result
          and Self.series(middle) == Self.series(key)
          and (Self.time(key) <= Self.time(middle) <= other
            or other <= Self.time(middle) <= Self.time(key)) {
        @joins(key, Self.time(middle)) and @joins(middle, Self.time(middle))
      }
    }
    // It joins either end to the other, and this one to any time between them.
    claim every far: Self.Key {
      if result and Self.series(far) == Self.series(key) and Self.time(far) == other {
        @joins(far, Self.time(key))
      }
    }
    claim every time: Self.Time {
      if result and (Self.time(key) <= time <= other or other <= time <= Self.time(key)) {
        @joins(key, time)
      }
    }

  // The grid's order.
  spec precedes(self, a: Self.Key, b: Self.Key) -> Bool
    claim if result { a != b }

  // Lists the combinations that aren't excluded, and whose times are at the positions `during`. It
  // may stop early, once it has found more than `room`. It's only asked to search where there's
  // something to find, since it could walk a vast product in vain.
  combinations(self, during: Runs, room: Int, exclude: fn(Self.Key) -> Bool) -> List<Self.Key>
    proved require room >= 0,
      not during.is_empty(),
      every position: Int {
        if during.has(position) { @is_active_at(position) }
      }
    claim every key in result {
      @has(key) and during.has(@position(key)) and not exclude(key)
    }
    claim result.size > room or every key: Self.Key {
      if @has(key) and during.has(@position(key)) and not exclude(key) { result.has(key) }
    }
    claim every i in 0..result.size {
      every j in 0..i { @precedes(result[j], result[i]) }
    }
}

// Whether each of the combination's values is listed, and is active at its time, which needn't be
// on the timeline. With no timeline, it's false.
inline fn is_listed_and_active<G: Grid>(grid: G, combination: G.Key) -> Bool {
  grid.stays_active(combination, G.time(combination))
}

// This is a grid's `joins`, for claims in other modules, which can't name the members of Grid.
pub spec fn reaches<G: Grid>(grid: G, gap: G.Key, time: G.Time) -> Bool { grid.joins(gap, time) }

// A grid of one key, whose values are times.
pub type Timeline<T: Ordered + Key + Copy + Owned> { ascending: List<T> }
  claim is_ascending(@ascending)

// Expects each of the times, from the earliest to the latest. A time can be anything that's
// ordered, such as a date, a month or the number of a week.
pub fn timeline<T: Ordered + Key + Copy + Owned>(times: [T]) -> Timeline<T> {
  claim every time: T { result.has(time) == times.has(time) }

  var ascending = times.sorted()
  ascending.dedup()
  Timeline { ascending }
}

pub Timeline<T> is Grid {
  Key = T
  Time = T
  Series = ()

  fn series(_key: T) -> () { () }
  fn time(key: T) -> T { key }
  fn times(self) -> [T] { @ascending }
  fn active_positions(self) -> Runs { Runs.below(@ascending.size) }
  fn stays_active(self, _key: T, _other: T) -> Bool { true }

  spec fn has(self, key: T) -> Bool { @ascending.has(key) }
  spec fn is_active_at(self, position: Int) -> Bool { 0 <= position < @ascending.size }
  spec fn position(self, key: T) -> Int { @ascending.find(key) else -1 }
  spec fn joins(self, _key: T, _other: T) -> Bool { true }
  spec fn precedes(self, a: T, b: T) -> Bool { a < b }

  fn combinations(self, during: Runs, _room: Int, exclude: fn(T) -> Bool) -> List<T> {
    var found = List<T>()
    for run in during.list {
      prove during.has(run.to - 1)
      if run.to > @ascending.size {
        never_taken()
        continue
      }

      for position in run.from..run.to {
        invariant is_ascending(found)
        invariant every time in found { @has(time) and during.has(@position(time)) }
        invariant every time in found { @position(time) < position }
        invariant every earlier in 0..position {
          if during.has(earlier) {
            exclude(@ascending[earlier]) or found.has(@ascending[earlier])
          }
        }

        time = @ascending[position]
        prove @position(time) == position
        prove every earlier in found {
          earlier == @ascending[@position(earlier)] and earlier < time
        }

        if not exclude(time) { found.push(time) }
      }
    }

    found
  }
}

// A grid of one key, whose values aren't times.
pub type Listed<V: Key + Copy + Owned> { values: List<V> }
  claim @values.all_distinct(value => value)

// Expects each of the values, in the order that they're listed. A repeat adds nothing.
pub fn listed<V: Key + Copy + Owned>(values: [V]) -> Listed<V> {
  claim every value: V { result.has(value) == values.has(value) }
  claim every a: V {
    every b: V { result.precedes(a, b) == is_listed_before(values, a, b) }
  }

  Listed { values: distinct(values) }
}

// With no timeline, everything happens at one time, and a lifetime in dates doesn't compile.
const only_time: List<()> = [()]

pub Listed<V> is Grid {
  Key = V
  Time = ()
  Series = V

  fn series(key: V) -> V { key }
  fn time(_key: V) -> () { () }
  fn times(self) -> [()] { only_time }
  fn stays_active(self, _key: V, _other: ()) -> Bool { false }

  fn active_positions(self) -> Runs {
    Runs.below(if @values.is_empty() { 0 } else { 1 })
  }

  spec fn has(self, key: V) -> Bool { @values.has(key) }
  spec fn is_active_at(self, position: Int) -> Bool { position == 0 and @values.size > 0 }
  spec fn position(self, _key: V) -> Int { 0 }
  spec fn joins(self, _key: V, _other: ()) -> Bool { false }
  spec fn precedes(self, a: V, b: V) -> Bool { is_listed_before(@values, a, b) }

  fn combinations(self, _during: Runs, _room: Int, exclude: fn(V) -> Bool) -> List<V> {
    @values.filter(value => not exclude(value))
  }
}

// A grid of one more key than the grid `Rest`. It holds only the values, and not their product.
pub type Cross<V: Key + Copy + Owned, Rest: Grid> {
  // The values, in their order, each with the index of its lifetime in `lifetimes`.
  lifetime_of: Map<V, Size>,

  // Values often have the same calendar, so each lifetime is kept once.
  lifetimes: Map<Lifetime<Rest.Time>, ()>,

  // Finds the values that are active at given positions. It only knows of the listed times, so it
  // takes `lifetimes` to see a break between two of those, or what's off the timeline.
  roster: Roster,
  rest: Rest,
}
  claim every _, index in @lifetime_of { index < @lifetimes.size }

  // The roster has each value at just the listed times of its lifetime.
  claim every value_index: Int {
    every position: Int {
      @roster.has(value_index, position)
        == (@lifetime_of.values().get(value_index) is some(index)
          and @lifetimes.keys().get(index) is some(lifetime)
          and @rest.times().get(position) is some(time)
          and lifetime.covers(time))
    }
  }

  claim every position: Int {
    @roster.active.has(position) == any value_index: Int { @roster.has(value_index, position) }
  }

// Expects each of the values with each combination of `rest`, in the order that they're listed. A
// repeat adds nothing. A combination has the shape of the calls that made its grid, so one of
// `cross(shops, cross(products, timeline(days)))` is `(shop, (product, day))`.
//
// `active` gives each value's lifetime, and the value is only expected at the times that are in it.
pub fn cross<V: Key + Copy + Owned, Rest: Grid, E>(
  values: [V],
  take rest: Rest,
  active: fn(V) -> Lifetime<Rest.Time> fails E = always_active,
) -> Cross<V, Rest> fails E {
  claim if succeeds {
    every key: (V, Rest.Key) {
      result.has(key)
        == (values.has(key.0)
          and (old rest).has(key.1)
          and active(key.0).covers((old rest).times()[(old rest).position(key.1)]))
    }
  }

  claim if succeeds {
    every a: (V, Rest.Key) {
      every b: (V, Rest.Key) {
        if result.precedes(a, b) {
          if a.0 == b.0 {
            (old rest).precedes(a.1, b.1)
          } else {
            is_listed_before(values, a.0, b.0)
          }
        }
      }
    }
  }

  // Its breaks are those of the lifetimes, whatever other times the timeline has.
  claim if succeeds {
    every key: (V, Rest.Key) {
      every other: Rest.Time {
        result.joins(key, other)
          == (values.has(key.0)
            and (old rest).joins(key.1, other)
            and active(key.0).joins(Rest.time(key.1), other))
      }
    }
  }

  var lifetimes = Map<Lifetime<Rest.Time>, ()>(), lifetime_of = Map<V, Size>()
  for at, value in values {
    invariant every other: V { lifetime_of.has(other) == values[..at].has(other) }
    invariant every i, later in lifetime_of.keys() {
      every j in 0..i { is_listed_before(values, lifetime_of.keys()[j], later) }
    }

    invariant every done, index in lifetime_of {
      lifetimes.keys().get(index) is some(kept) and kept == active(done)
    }

    invariant every index in 0..lifetimes.size {
      any _, own in lifetime_of { own == index }
    }

    if lifetime_of.has(value) { continue }
    lifetime_of[value] = lifetimes.position_or_insert(active(value), ())
  }

  positions = lifetimes.map((lifetime, _) => lifetime.on_timeline(rest.times()))
  spec own_positions = positions
  prove positions.size == lifetimes.size
  prove every index, own in positions {
    every position: Int {
      own.has(position)
        == (rest.times().get(position) is some(time) and lifetimes.keys()[index].covers(time))
    }
  }

  roster = Roster.new(positions, lifetime_of.values())
  prove every index, own in own_positions {
    any value_index, own_index in lifetime_of.values() {
      own_index == index
        and every position: Int { roster.has(value_index, position) == own.has(position) }
    }
  }

  prove every position: Int {
    roster.active.has(position) == any value_index: Int { roster.has(value_index, position) }
  }

  prove every value_index, value in lifetime_of.keys() {
    every position, time in rest.times() {
      roster.has(value_index, position) == active(value).covers(time)
    }
  }

  prove every value: V {
    values.has(value)
      == any value_index in 0..lifetime_of.size { lifetime_of.keys()[value_index] == value }
  }

  Cross { lifetime_of, lifetimes, roster, rest }
}

pub Cross<V, Rest> is Grid {
  Key = (V, Rest.Key)
  Time = Rest.Time
  Series = (V, Rest.Series)

  fn series(key: (V, Rest.Key)) -> (V, Rest.Series) { (key.0, Rest.series(key.1)) }
  fn time(key: (V, Rest.Key)) -> Rest.Time { Rest.time(key.1) }
  fn times(self) -> [Rest.Time] { @rest.times() }

  fn active_positions(self) -> Runs { @roster.active.intersection(@rest.active_positions()) }

  spec fn has(self, key: (V, Rest.Key)) -> Bool {
    @rest.has(key.1) and any value_index, value in @lifetime_of.keys() {
      value == key.0 and @roster.has(value_index, @rest.position(key.1))
    }
  }

  spec fn is_active_at(self, position: Int) -> Bool {
    @rest.is_active_at(position) and @roster.active.has(position)
  }

  spec fn position(self, key: (V, Rest.Key)) -> Int { @rest.position(key.1) }

  spec fn joins(self, key: (V, Rest.Key), other: Rest.Time) -> Bool {
    @lifetime_of.get(key.0) is some(index)
      and @lifetimes.keys().get(index) is some(lifetime)
      and lifetime.joins(Rest.time(key.1), other)
      and @rest.joins(key.1, other)
  }

  fn stays_active(self, key: (V, Rest.Key), other: Rest.Time) -> Bool {
    index = @lifetime_of.get(key.0) else return false
    if index >= @lifetimes.size {
      never_taken()
      return false
    }

    @lifetimes.key_at(index).stays_active(Rest.time(key.1), other)
      and @rest.stays_active(key.1, other)
  }

  spec fn precedes(self, a: (V, Rest.Key), b: (V, Rest.Key)) -> Bool {
    if a.0 == b.0 {
      @rest.precedes(a.1, b.1)
    } else {
      any i, later in @lifetime_of.keys() {
        any j in 0..i { @lifetime_of.keys()[j] == a.0 and later == b.0 }
      }
    }
  }

  fn combinations(
    self,
    during: Runs,
    room: Int,
    exclude: fn((V, Rest.Key)) -> Bool,
  ) -> List<(V, Rest.Key)> {
    var found = List<(V, Rest.Key)>()
    active = @roster.active_during(during)
    for count, next in active.list {
      // What has been found is just the expected combinations of the values so far.
      invariant every key in found {
        @has(key) and during.has(@position(key)) and not exclude(key)
      }

      invariant every key in found {
        any done in active.list[..count] { @lifetime_of.keys()[done.value_index] == key.0 }
      }

      invariant every done in active.list[..count] {
        every tail: Rest.Key {
          if @rest.has(tail)
              and @roster.has(done.value_index, @rest.position(tail))
              and during.has(@rest.position(tail))
              and not exclude((@lifetime_of.keys()[done.value_index], tail)) {
            found.has((@lifetime_of.keys()[done.value_index], tail))
          }
        }
      }

      // It's in order, since each value's combinations follow those of the earlier values.
      invariant every i in 0..found.size {
        every j in 0..i { @precedes(found[j], found[i]) }
      }

      if next.value_index >= @lifetime_of.size {
        never_taken()
        continue
      }

      value = @lifetime_of.key_at(next.value_index)
      own = active.runs_of(next)

      // Most values are active throughout, and then nothing needs to be worked out.
      shared = if own is [run] and during.is_inside(run) { during } else { during.within(own) }
      prove every position: Int {
        shared.has(position) == (during.has(position) and @roster.has(next.value_index, position))
      }

      tails = @rest.combinations(shared, room - found.size, tail => exclude((value, tail)))
      spec before = found
      spec own_tails = tails
      spec added = tails.map(tail => (value, tail))
      for tail in take tails { found.push((value, tail)) }
      prove found == before + added
      prove every key in before { found.has(key) }
      prove every i, tail in own_tails { found[before.size + i] == (value, tail) }
      prove every tail in own_tails { found.has((value, tail)) }
      prove value == @lifetime_of.keys()[next.value_index]
      prove found.size > room or every tail: Rest.Key {
        if @rest.has(tail) and shared.has(@rest.position(tail)) and not exclude((value, tail)) {
          own_tails.has(tail)
        }
      }

      if found.size > room { break }
    }

    found
  }
}

// Returns the values that a key has in the rows, each once and in ascending order. For keys that
// occur only in observed pairings, have `key` return them together, as in
// `(sale.region, sale.shop)`.
pub fn observed<Row, V: Ordered + Key + Copy>(rows: [Row], key: fn(Row) -> V) -> List<V> {
  claim every value: V {
    result.has(value) == any row in rows { key(row) == value }
  }

  claim is_ascending(result)

  var seen = Set<V>()
  for at, row in rows {
    invariant every value: V {
      seen.has(value) == any done in rows[..at] { key(done) == value }
    }

    seen.put(key(row))
  }

  var values = seen.into_list()
  values.sort()
  values
}

fn distinct<V: Key + Copy>(values: [V]) -> List<V> {
  claim result.all_distinct(value => value)
  claim every value: V { result.has(value) == values.has(value) }
  claim every i in 0..result.size {
    every j in 0..i { is_listed_before(values, result[j], result[i]) }
  }

  Set.of(values).into_list()
}

// Both values are in the list, and the first place of `a` is before that of `b`.
pub spec fn is_listed_before<V: Equal>(values: [V], a: V, b: V) -> Bool {
  values.find(a) is some(i) and values.find(b) is some(j) and i < j
}
