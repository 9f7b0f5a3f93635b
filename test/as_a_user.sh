#!/bin/sh
# Adds the package to a new program, and proves and runs README.md's examples there. A user's build
# checks the package without most of its claims, so it can fail where our own passes.
set -eu

. test/support/new_user.sh

# Takes the example's number, from 1.
run_example() {
  # This line also covers what the example calls, so it's refused if the package keeps a guard.
  printf 'must not panic\n\n' > src/main.stet
  awk -v wanted="$1" '/^```stet/ { inside = ++seen == wanted; next } /^```/ { inside = 0 } inside' \
    "$package/README.md" >> src/main.stet
  stet prove
  stet run src/main.stet > printed
}

run_example 1
diff - printed <<'END'
Sale { shop: "Bath", product: "ice", day: 1, units: 9 } is_filler=false
Sale { shop: "Bath", product: "ice", day: 2, units: 0 } is_filler=true
Sale { shop: "Bath", product: "ice", day: 3, units: 0 } is_filler=true
Sale { shop: "Bath", product: "tea", day: 1, units: 0 } is_filler=true
Sale { shop: "Bath", product: "tea", day: 2, units: 0 } is_filler=true
Sale { shop: "Bath", product: "tea", day: 3, units: 0 } is_filler=true
Sale { shop: "York", product: "tea", day: 2, units: 0 } is_filler=true
Sale { shop: "York", product: "tea", day: 3, units: 4 } is_filler=false
unexpected: Sale { shop: "York", product: "tea", day: 1, units: 1 }
END

run_example 2
diff - printed <<'END'
Price { shop: "Bath", day: 10, pence: 100 } is_filler=true
Price { shop: "Bath", day: 11, pence: 100 } is_filler=true
Price { shop: "Bath", day: 12, pence: 130 } is_filler=false
Price { shop: "York", day: 11, pence: 90 } is_filler=false
Price { shop: "York", day: 12, pence: 90 } is_filler=true
open: York on day 10
off the timeline: Price { shop: "Bath", day: 3, pence: 100 }
unexpected: Price { shop: "Yrok", day: 4, pence: 80 }
END
