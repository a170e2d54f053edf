#!/bin/sh
# Measures the built program's peak memory on very long lines.
set -eu
export LC_ALL=C

if ! /usr/bin/time -f %M true 2> /dev/null; then
  echo "GNU time isn't installed, so memory wasn't measured" > "$SKIP_FILE"
  exit 0
fi

# expect_line_peak ARGUMENTS... is for a longest line of 20 MB on one core, which is allowed ten
# times that. The report has to be the one in the file expected.
expect_line_peak() {
  STET_CORES=1 /usr/bin/time -f %M -o peak_kb "$PROGRAM" -m 1 --memory 1M "$@" > found
  echo "$(head -c 12 line)... $*: $(cat peak_kb) KB"
  cmp expected found
  test "$(cat peak_kb)" -le 200000
}

# long_line TEXT repeats it to fill about 20 MB.
long_line() {
  yes "$1" | head -n $((20000000 / ${#1})) | tr -d '\n'
  echo
}

# However its names are written, and however many there are, a long line is one basket like any other.
for names in '"a", b ,' ,,,,,,,a, "$(seq -s, 100 999)," "$(seq -s, 10 99)," a,b, a,; do
  long_line "$names" > line
  { echo a,x; cat line; echo x,y; cat line; } > long
  for options in "" "--max-basket 90"; do
    printf 'a,x\n%s\nx,y\n%s\n' "$names" "$names" | "$PROGRAM" -m 1 $options > expected
    expect_line_peak $options long
    cat long | expect_line_peak $options
  done
done

# An export's rows may have as many fields.
long_line ,a > line
for row in order,product 1,a 1,b; do printf %s $row; cat line; done > long
echo a,b | "$PROGRAM" -m 1 > expected
expect_line_peak --order-column order --product-column product long
