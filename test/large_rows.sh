#!/bin/sh
# Carries the totals of large stocktakes forward, in the two builds that make every copy that the
# code asks for. Each takes seconds, and would take minutes if each gap copied its neighbours.
set -eu

. test/support/new_user.sh
add_helpers

cat > src/main.stet <<'END'
import local/complete { cross, fill_from_neighbours, timeline }
import ./helpers { numbers }

data Line { product: Text, units: Int }
data Stock { shop: Int, hour: Int, total: Int, lines: List<Line> }

fn main() -> u8 {
  lines = numbers(5000).map(n => Line { product: "product {n}", units: 1 })
  rows = numbers(800).map(n => Stock { shop: n / 4, hour: n % 4 * 2190, total: n, lines })
  start = Clock.monotonic()
  completed = fill_from_neighbours(
    rows,
    cross(numbers(200), timeline(numbers(8760))),
    limit: 2_000_000,
    key: row => (row.shop, row.hour),
    needs: :previous,
    filler: ((shop, hour), last, _) => Stock { shop, hour, total: last?.total else -1, lines: [] },
  )

  taken = Clock.monotonic() - start
  Console.print("completed {rows.size} rows to {completed.entries.size} in {taken}")
  is_right = completed.entries.map(entry => entry.row.total) == numbers(1_752_000).map(n => n / 2190)
    and completed.entries.filter(entry => not entry.is_filler).map(entry => entry.row) == rows
    and completed.open_gaps.is_empty()
  if is_right and taken < 60s { 0 } else { 1 }
}
END

stet run src/main.stet
stet run src/main.stet --js --release
