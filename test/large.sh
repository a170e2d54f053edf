#!/bin/sh
# Runs the built program on two million baskets, whose table of pairs is far larger than the memory
# that it's given, and checks it against awk's counts.
. "$(dirname "$0")/helpers.sh"

# There are 50,000 products, whose sales fall off steeply. The best sellers' pairs pass 65,536.
awk 'BEGIN {
  srand(1)
  for (basket = 0; basket < 2000000; basket++) {
    line = "p" int(exp(rand() * 10.82))
    while (rand() < 0.8) line = line ",p" int(exp(rand() * 10.82))
    print line
  }
}' > baskets

"$PROGRAM" --min-count 3 --all baskets > report

# Neither the boundary, the memory, the cores nor the order of the baskets changes the report.
for options in "--dense 0" "--dense 100" "--dense 11000" "--memory 1M"; do
  "$PROGRAM" --min-count 3 --all $options baskets > other
  cmp report other
done
sort baskets | STET_CORES=1 "$PROGRAM" --min-count 3 --all > other
cmp report other
STET_CORES=3 "$PROGRAM" --min-count 3 --all --memory 2M baskets > other
cmp report other

# awk counts every companion of a few products, from both sides of the boundary.
watched='^p(1|2|50|900|7000|20000|45000)$'
awk -F, -v watched="$watched" '{
  size = 0
  for (i = 1; i <= NF; i++) if (last_basket[$i] != NR) {
    last_basket[$i] = NR
    sales[$i]++
    has[++size] = $i
  }
  for (a = 1; a <= size; a++) if (has[a] ~ watched) {
    for (b = 1; b <= size; b++) if (a != b) together[has[a] "," has[b]]++
  }
} END {
  for (pair in together) if (together[pair] >= 3) {
    split(pair, names, ",")
    print pair "," together[pair] "," sales[names[1]] "," sales[names[2]]
  }
}' baskets | sort > expected
awk -F, -v watched="$watched" '$1 ~ watched' report | cut -d, -f1-5 | sort > found
cmp expected found
test "$(grep '^p1,p2,' found | cut -d, -f3)" -gt 65536

# --top lists the first of each product's companions.
awk -F, '++listed[$1] <= 2' report > expected
"$PROGRAM" --min-count 3 --top 2 baskets > found
cmp expected found
expect_no_temporary_files

# One basket has 50 million pairs, whose keys would take 400 MB. The program itself takes about 6 MB.
need_gnu_time
seq -s, 10000 > one_basket
export STET_CORES=4
measure -m 1 --memory 16M one_basket > found
expect_peak 32767 "one basket"
test "$(wc -l < found)" -eq 50001
expect_no_temporary_files
