#!/bin/sh
# Checks every pair in a small copy of the load that's timed against awk's counts. Unlike large.sh,
# it has long names, trade orders, and more products than 16 bits can number.
. "$(dirname "$0")/helpers.sh"

sh "$bench/load.sh" 80000 > baskets
awk -F, '{
  size = 0
  for (i = 1; i <= NF; i++) {
    code = substr($i, length($i) - 5)
    if (last_basket[code] == NR) continue
    last_basket[code] = NR
    if (++sales[code] == 1) products++
    for (other = 1; other <= size; other++) {
      together[code < has[other] ? code "," has[other] : has[other] "," code]++
    }
    has[++size] = code
  }
} END {
  if (products < 70000) exit 1
  for (pair in together) {
    split(pair, codes, ",")
    print codes[1], codes[2], together[pair], sales[codes[1]], sales[codes[2]]
    print codes[2], codes[1], together[pair], sales[codes[2]], sales[codes[1]]
  }
}' baskets > counts
sort counts > expected

# Each name ends with its own six digits.
"$PROGRAM" --min-count 1 --all baskets > report
awk -F, 'NR > 1 { print substr($1, length($1) - 5), substr($2, length($2) - 5), $3, $4, $5 }' report |
  sort | cmp expected -

# No companion is listed below a weaker one.
awk -F, '$1 == product && $3 * sales > together * $5 { exit 1 }
  { product = $1; together = $3; sales = $5 }' report

# Every way of counting and of reading gives the first few of those companions.
awk -F, '++listed[$1] <= 3' report > expected
for options in "" "--dense 0" "--dense 5000" "--memory 1M"; do
  "$PROGRAM" --min-count 1 --top 3 $options baskets > found
  cmp expected found
done
"$PROGRAM" --min-count 1 --top 3 < baskets > found
cmp expected found
cat baskets | "$PROGRAM" --min-count 1 --top 3 > found
cmp expected found
