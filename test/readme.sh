#!/bin/sh
# Runs each example in README.md as a new user would, and checks that it prints what the comments on
# its `Console.print` lines say.
set -eu

package=$(pwd)
project=$(mktemp -d)
trap 'rm -rf "$project"' EXIT
cd "$project"

awk '/^```$/ { file = "" }
  file { print > file }
  /^```stet$/ { file = "example" ++count ".txt" }' "$package/README.md"

# The second is also demo/styles.stet, which demo/styles.tests tries on awkward names.
sed 's|^import scope/|import |' example2.txt | diff - "$package/demo/styles.stet"

stet new importer tool empty
cd importer
rm -f src/*.tests
stet add "$package" scope/branches

for example in ../example*.txt; do
  cp "$example" src/main.stet
  stet run > printed.txt
  sed -n 's|.*Console\.print.*  // ||p' "$example" | diff - printed.txt
done
