# The scripts in test/ read this with `.`, from the package's folder. It leaves them in a new program
# that has added the package, and that's removed when they end. They only have to write src/main.stet.

package=$PWD
scratch=$(mktemp -d)
trap 'rm -rf "$scratch"' EXIT

stet new "$scratch/user" tool empty
cd "$scratch/user"
rm -f src/*.tests
stet add "$package" local/complete

# Lets the program import the tests' helpers as ./helpers.
add_helpers() {
  sed 's|^import complete|import local/complete|' "$package/tests/helpers.tests" > src/helpers.stet
}
