#!/bin/sh
# Checks what the built program says, and its exit code, when it refuses its input or finds no pair.
. "$(dirname "$0")/helpers.sh"

printf 'Rose,Oud,Rose\nOud,Rose\nIris\n' > in
cat > expected <<END
product,companion,together,product_baskets,companion_baskets,lift
Oud,Rose,2,2,2,1.500
Rose,Oud,2,2,2,1.500
END
"$PROGRAM" --min-count 2 in > out
diff expected out

# A million baskets are refused if every line ends with a lone CR, or if just one does.
yes Rose,Oud | head -n 1000000 > million
tr '\n' '\r' < million > all_lone
{ cat million; printf 'Iris\rMusk\n'; cat million; } > one_lone
for example in all_lone:1 one_lone:1000001; do
  file=${example%:*} message="line ${example#*:}: lines must end with LF or CR LF"
  expect_no_report 1 "$message" "$PROGRAM" "$file"
  expect_no_report 1 "$message" piped "$file" "$PROGRAM"
done

# README.md's way of converting such a file gets it counted.
LC_ALL=C tr '\r' '\n' < all_lone | "$PROGRAM" > out
expect_text out Rose,Oud,1000000,

# An empty report has its true reason, even if that turns on one basket in two million.
head -n 1 expected > header
expect_reason() {
  reason=$1
  shift
  for options in "" "--dense 0" "--memory 1M"; do
    for cores in 1 4; do
      try env STET_CORES=$cores "$PROGRAM" $options "$@" > out
      expect_exit 0 "$reason"
      cmp header out
      test "$(wc -l < err)" -eq 1
    done
  done
}

tr -d 'A-Za-z' < million > blank
tr , ';' < million > semicolons
{ cat semicolons; echo Iris,Musk; cat semicolons; } > one_pair
expect_reason "no baskets" blank
expect_reason "with comma as the separator; try --separator" semicolons
expect_reason "count of 5; try a lower --min-count" one_pair
"$PROGRAM" --min-count 1 one_pair > out 2> err
expect_text out Iris,Musk,1,
test ! -s err

expect_no_report 2 "no such file or folder" "$PROGRAM" missing

"$PROGRAM" --help > out
expect_text out usage
