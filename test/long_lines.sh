#!/bin/sh
# Measures the built program's peak memory on very long lines.
. "$(dirname "$0")/helpers.sh"
need_gnu_time

# check_long_line ARGUMENTS... is for a longest line of 20 MB on one core, which is allowed ten
# times that. The report has to be the one in the file expected.
check_long_line() {
  (export STET_CORES=1; measure -m 1 --memory 1M "$@" > found)
  expect_peak 200000 "$(head -c 12 line)... $*"
  cmp expected found
}

# long_line TEXT repeats it to fill about 20 MB.
long_line() {
  yes "$1" | head -n $((20000000 / ${#1})) | tr -d '\n'
  echo
}

# However its names are written, and however many there are, a long line is one basket like any other.
for names in '"a", b ,' ,,,,,,,a, "$(seq -s, 100 999)," "$(seq -s, 10 99)," a,b, a,; do
  long_line "$names" > line
  { echo a,x; cat line; echo x,y; cat line; } > long
  for options in "" "--max-basket 90"; do
    printf 'a,x\n%s\nx,y\n%s\n' "$names" "$names" | "$PROGRAM" -m 1 $options > expected
    check_long_line $options long
    cat long | check_long_line $options
  done
done

# An export's rows may have as many fields.
long_line ,a > line
for row in order,product 1,a 1,b; do printf %s $row; cat line; done > long
echo a,b | "$PROGRAM" -m 1 > expected
check_long_line --order-column order --product-column product long
