#!/bin/sh
# Turns baskets into a year of a shop's exports, which should give the same report:
#
#     bench/load.sh | bench/exports.sh FOLDER
#
# One order in 20 has a gift note of two lines, and one in 20 has a row for shipping. One in 50 has
# another product too, which is returned a month later.
mkdir -p "$1"
LC_ALL=C awk -F, -v folder="$1" '
function add(month, product, quantity, note) {
  printf "2026-%02d-%02d,W%08d,%s,%s,%d.50,%s\n",
    month, 1 + NR % 28, NR, product, quantity, 20 + length(product), note > file[month]
}

BEGIN {
  for (month = 1; month <= 12; month++) {
    file[month] = sprintf("%s/%02d.csv", folder, month)
    print "date,order,product,qty,price,note" > file[month]
  }
}

{
  month = 1 + NR % 12
  for (i = 1; i <= NF; i++) {
    add(month, $i, 1, i == 1 && NR % 20 == 1 ? "\"Wrap it,\nand say \"\"with love\"\"\"" : "")
  }
  if (NR % 20 == 2) add(month, "", "", "shipping")
  if (NR % 50 == 0) {
    add(month, other, 2, "")
    add(month < 12 ? month + 1 : month, other, -2, "return")
  }
  other = $1
}'
