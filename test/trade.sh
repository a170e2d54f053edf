#!/bin/sh
# Checks that --max-basket gives the report of just the baskets that awk finds to be small enough.
. "$(dirname "$0")/helpers.sh"

sh "$bench/load.sh" 100000 > baskets
seq -s, 50000 >> baskets  # This one is longer than a chunk, and has over a billion pairs.
sh "$bench/exports.sh" year < baskets

# Runs the program with $limit. Where the boundary is put is an estimate, so it isn't compared.
expect_same() {
  "$PROGRAM" --max-basket "$limit" -m 2 --stats "$@" > found 2> stats
  cmp expected found
  head -n 4 stats | diff expected_stats -
}

for limit in 2 40; do
  awk -F, -v limit=$limit '{
    size = 0
    for (i = 1; i <= NF; i++) if (last_basket[$i] != NR) { last_basket[$i] = NR; size++ }
  } size <= limit' baskets > kept
  "$PROGRAM" -m 2 --stats kept > expected 2> stats
  {
    sed -n 1p stats
    echo "too large: $(($(wc -l < baskets) - $(wc -l < kept)))"
    sed -n 2,3p stats
  } > expected_stats

  for cores in 1 4; do
    export STET_CORES=$cores
    cat baskets | expect_same
    for options in "" "--dense 0" "--memory 1M"; do
      expect_same $options baskets
      expect_same $options $columns year/*.csv
    done
  done
done
