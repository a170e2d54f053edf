#!/bin/sh
# Runs the built program on exports that are far larger than the memory that it's given. They have to
# give their baskets' report.
. "$(dirname "$0")/helpers.sh"
export STET_CORES=4

sh "$bench/load.sh" 200000 > baskets
sh "$bench/exports.sh" year < baskets
"$PROGRAM" -m 2 baskets > expected
for options in "" "--dense 0" "--memory 1M"; do
  for cores in 1 4; do
    STET_CORES=$cores "$PROGRAM" $columns -m 2 $options year/*.csv > found
    cmp expected found
  done
done

# The returns come first, and one month is piped.
cat year/01.csv | STET_CORES=3 "$PROGRAM" $columns -m 2 $(ls -r year/*.csv | head -n 11) - > found
cmp expected found

(
  ulimit -f 1000
  expect_no_report 3 "can't use a temporary file" "$PROGRAM" $columns year/*.csv
)

echo '2026-12-31,,Rose,1,9.50,' >> year/12.csv
expect_no_report 1 "12.csv\": line $(($(wc -l < year/12.csv))):" "$PROGRAM" $columns year/*.csv

need_gnu_time

# check_export NAME AWK_PROGRAM checks an export whose rows are made by sell(), against the baskets that
# the same program prints. It's allowed the memory for 2,000 products.
check_export() {
  awk 'function sell(order, product, note) { print order "," product ",1," note > "export" }
    BEGIN { print "order,product,qty,note" > "export"; '"$2"' }' > baskets
  "$PROGRAM" -m 1 baskets > expected
  for megabytes in 1 16; do
    measure $columns -m 1 --memory ${megabytes}M export > found
    expect_peak "$(allowance $megabytes 2000)" "$1, --memory ${megabytes}M"
    cmp expected found
  done
}

check_export "every order begins before any ends" '
  for (i = 0; i < 2000000; i++) sell(i, i % 50)
  for (i = 0; i < 2000000; i++) { sell(i, i % 77); print i % 50 "," i % 77 }'

check_export "one order has most of the rows" '
  for (i = 0; i < 2000000; i++) sell("guest", i % 2000)
  for (i = 0; i < 2000; i++) printf "%d,", i
  for (i = 0; i < 200000; i++) { sell(i, i % 77); printf "\n%d", i % 77 }'

check_export "orders are long" '
  for (i = 0; i < 200; i++) long = long "0123456789"
  for (i = 0; i < 20000; i++) sell(long i, i % 50)
  for (i = 0; i < 20000; i++) { sell(long i, i % 77); print i % 50 "," i % 77 }'

check_export "a note has two million lines that look like rows" '
  sell(1, "Rose", "\"")
  for (i = 0; i < 2000000; i++) sell(i, "Musk")
  print "\"" > "export"
  sell(1, "Oud")
  print "Rose,Oud"'
