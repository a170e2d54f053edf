#!/bin/sh
# Tests the output and exit codes of the built program, $PROGRAM. It runs in an empty folder.
set -eu

# Runs a command, saves what it prints in the files out and err, and checks its exit code.
expect_exit() {
  expected_code=$1
  shift
  code=0
  "$@" > out 2> err || code=$?
  if [ "$code" != "$expected_code" ]; then
    echo "$*: expected exit code $expected_code, but got $code: $(cat err)"
    exit 1
  fi
}

expect_text() {
  grep -qF -- "$2" "$1" || { echo "expected '$2' in $1, but got: $(cat "$1")"; exit 1; }
}

printf 'Rose,Oud,Rose\nOud,Rose\nIris\n' > in
cat > expected <<END
product,companion,together,product_baskets,companion_baskets,lift
Oud,Rose,2,2,2,1.500
Rose,Oud,2,2,2,1.500
END
expect_exit 0 "$PROGRAM" --min-count 2 in
diff expected out

# A million baskets are refused if every line ends with a lone CR, or if just one does.
yes Rose,Oud | head -n 1000000 > million
tr '\n' '\r' < million > all_lone
{ cat million; printf 'Iris\rMusk\n'; cat million; } > one_lone
for example in all_lone:1 one_lone:1000001; do
  file=${example%:*} message="line ${example#*:}: lines must end with LF or CR LF"
  expect_exit 1 "$PROGRAM" "$file"
  expect_text err "$message"
  test ! -s out

  cat "$file" | expect_exit 1 "$PROGRAM"
  expect_text err "$message"
  test ! -s out
done

# README.md's way of converting such a file gets it counted.
LC_ALL=C tr '\r' '\n' < all_lone | expect_exit 0 "$PROGRAM"
expect_text out Rose,Oud,1000000,

# An empty report has its true reason, even if that turns on one basket in two million.
head -n 1 expected > header
expect_reason() {
  reason=$1
  shift
  for options in "" "--dense 0" "--memory 1M"; do
    for cores in 1 4; do
      expect_exit 0 env STET_CORES=$cores "$PROGRAM" $options "$@"
      cmp header out
      expect_text err "$reason"
      test "$(wc -l < err)" -eq 1
    done
  done
}

tr -d 'A-Za-z' < million > blank
tr , ';' < million > semicolons
{ cat semicolons; echo Iris,Musk; cat semicolons; } > one_pair
expect_reason "no baskets" blank
expect_reason "with comma as the separator; try --separator" semicolons
expect_reason "count of 5; try a lower --min-count" one_pair
expect_exit 0 "$PROGRAM" --min-count 1 one_pair
expect_text out Iris,Musk,1,
test ! -s err

expect_exit 2 "$PROGRAM" missing
expect_text err 'no such file or folder'

expect_exit 0 "$PROGRAM" --help
expect_text out usage
