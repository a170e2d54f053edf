#!/bin/sh
# Runs the examples in README.md, in order. Each has to print just what's shown below it.
. "$(dirname "$0")/helpers.sh"

mkdir tmp
ln -s "$PROGRAM" tmp/together

# A command begins with $, and goes on after a line that ends with a backslash.
awk '!/^    / { is_example = 0; next }
  { line = substr($0, 5) }
  sub(/^\$ /, "", line) || goes_on { print line > "examples"; is_example = 1; goes_on = /\\$/; next }
  is_example { print line > "expected" }' "$(dirname "$0")/../README.md"

bash -e examples > found 2>&1 || fail "$(cat found)"
diff expected found
