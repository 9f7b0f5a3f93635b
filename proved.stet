// Generic code is proved for the types and closures that the package gives it, so this file calls
// it with some. It has no "pub module" line, so the package's users can't import it.

import ./complete { Cross, Lifetime, Listed, Timeline, cross }

pub fn shops_over_time(
  shops: [Text],
  rest: Cross<Int, Timeline<Int>>,
  lifetimes: Map<Text, Lifetime<Int>>,
) -> Cross<Text, Cross<Int, Timeline<Int>>> {
  cross(shops, rest, active: shop => lifetimes.get(shop) else Lifetime.always())
}
