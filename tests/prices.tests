// Shops' prices of tea, for the tests of neighbours. A row is written as (day, price).

import complete { Cross, PartlyCompleted, Timeline, cross, timeline }

pub data Price { shop: Text, product: Text, day: Int, pence: Int }
pub type Combination = (Text, (Text, Int))
pub type Prices = PartlyCompleted<Price, Combination>

pub const just_bath: List<Text> = ["Bath"]
pub const bath_and_york: List<Text> = ["Bath", "York"]
pub const tea: List<Text> = ["tea"]

// All of a grid but its shops.
pub fn tea_on(days: [Int]) -> Cross<Text, Timeline<Int>> { cross(tea, timeline(days)) }

pub fn at(shop: Str, rows: [(Int, Int)]) -> List<Price> {
  rows.map(((day, pence)) => Price { shop, product: "tea", day, pence })
}

pub fn bath(rows: [(Int, Int)]) -> List<Price> { at("Bath", rows) }
pub fn key(row: Price) -> Combination { (row.shop, (row.product, row.day)) }

pub fn copied(neighbour: Price?, day: Int) -> Price {
  Price { ..(neighbour else panic("the filler needs this row")), day }
}

// A filler that copies the previous price.
pub fn carry(gap: Combination, previous: Price?, _next: Price?) -> Price {
  copied(previous, gap.1.1)
}

pub fn fillers<K>(completed: PartlyCompleted<Price, K>) -> List<Price> {
  completed.entries.filter(entry => entry.is_filler).map(entry => entry.row)
}
