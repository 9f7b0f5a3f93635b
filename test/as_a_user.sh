#!/bin/sh
# Adds the package to a new program, and proves and runs README.md's examples there. Each has to
# print what README.md shows. A user's build checks the package without most of its claims, so it can
# fail where our own passes.
set -eu

. test/support/new_user.sh

# Prints one of README.md's blocks. Takes its language, and its number among those, from 1.
readme_block() {
  awk -v fence="\`\`\`$1" -v wanted="$2" \
    '$0 == fence { inside = ++seen == wanted; next } /^```/ { inside = 0 } inside' "$package/README.md"
}

for example in 1 2; do
  # This line also covers what the example calls, so it's refused if the package keeps a guard.
  printf 'must not panic\n\n' > src/main.stet
  readme_block stet "$example" >> src/main.stet
  stet prove
  stet run > printed
  readme_block text "$example" | diff - printed
done
