#!/bin/sh
# Measures the built program's peak memory on inputs whose pairs would take far more than it's given.
. "$(dirname "$0")/helpers.sh"
export STET_CORES=4
need_gnu_time

# check_run MEGABYTES LEAST_LINES ARGUMENTS... runs it with that much --memory, on $products products.
check_run() {
  megabytes=$1 least_lines=$2
  shift 2
  measure --memory "${megabytes}M" "$@" | wc -l > lines
  expect_peak "$(allowance "$megabytes" "$products")" "--memory ${megabytes}M $*, $(cat lines) lines"
  test "$(cat lines)" -ge "$least_lines"
}

# baskets COUNT SIZE prints baskets of $products products, of which the first sell best.
baskets() {
  awk -v count="$1" -v size="$2" -v products="$products" 'BEGIN {
    srand(1)
    for (basket = 0; basket < count; basket++) {
      line = int(products * rand() ^ 2)
      for (i = 1; i < size; i++) line = line "," int(products * rand() ^ 2)
      print line
    }
  }'
}

products=10000

# Four million small baskets have 110 million pairs, and their saved form alone takes 64 MB.
baskets 500000 8 > some
cat some some some some some some some some > small
check_run 4 50000 small
cat small | check_run 4 50000

# 10,000 large baskets have 190 million pairs.
baskets 10000 200 > large
check_run 4 50000 large
check_run 16 50000 large
check_run 16 50000 --dense 2896 large

# The whole report doesn't fit, and with one basket of 10,000 products, nor does a section of it.
check_run 4 10000000 --all large
seq -s, 10000 > one
check_run 1 99990001 --min-count 1 --all one

# The catalog is too large for 16 bits.
products=200000
baskets 1000000 8 > varied
check_run 4 10000000 --min-count 1 --all varied
