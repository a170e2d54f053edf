#!/bin/sh
# Measures the built program's peak memory on inputs whose pairs would take far more than it's given.
set -eu
export LC_ALL=C STET_CORES=4

if ! /usr/bin/time -f %M true 2> /dev/null; then
  echo "GNU time isn't installed, so memory wasn't measured" > "$SKIP_FILE"
  exit 0
fi

# expect_peak MEGABYTES LEAST_LINES ARGUMENTS... runs it with that much --memory. The runtime keeps
# what one step frees while the next runs, so it's allowed twice that, 12 MB for itself, and 160
# bytes for each of $products.
expect_peak() {
  megabytes=$1 least_lines=$2
  shift 2
  /usr/bin/time -f '%x %M' -o usage "$PROGRAM" --memory "${megabytes}M" "$@" | wc -l > lines
  read -r code peak_kb < usage
  echo "--memory ${megabytes}M $*: exit code $code, $(cat lines) lines, $peak_kb KB"
  test "$code" = 0
  test "$(cat lines)" -ge "$least_lines"
  test "$peak_kb" -le $(((2 * megabytes + 12) * 1024 + products * 160 / 1024))
}

# baskets COUNT SIZE prints baskets of $products products, of which the first sell best.
baskets() {
  awk -v count="$1" -v size="$2" -v products="$products" 'BEGIN {
    srand(1)
    for (basket = 0; basket < count; basket++) {
      line = int(products * rand() ^ 2)
      for (i = 1; i < size; i++) line = line "," int(products * rand() ^ 2)
      print line
    }
  }'
}

products=10000

# Four million small baskets have 110 million pairs, and their saved form alone takes 64 MB.
baskets 500000 8 > some
cat some some some some some some some some > small
expect_peak 4 50000 small
cat small | expect_peak 4 50000

# 10,000 large baskets have 190 million pairs.
baskets 10000 200 > large
expect_peak 4 50000 large
expect_peak 16 50000 large
expect_peak 16 50000 --dense 2896 large

# The whole report doesn't fit, and with one basket of 10,000 products, nor does a section of it.
expect_peak 4 10000000 --all large
seq -s, 10000 > one
expect_peak 1 99990001 --min-count 1 --all one

# The catalog is too large for 16 bits.
products=200000
baskets 1000000 8 > varied
expect_peak 4 10000000 --min-count 1 --all varied
