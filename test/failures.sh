#!/bin/sh
# When the input, a temporary file or the output really fails, the built program says so, and leaves
# no file behind.
. "$(dirname "$0")/helpers.sh"

# Runs the program with files limited to this many blocks of 512 bytes.
with_file_limit() (
  ulimit -f "$1"
  shift
  exec "$PROGRAM" "$@"
)

# with_open_files LIMIT CORES ARGUMENTS... runs the program with that limit on open files.
with_open_files() (
  exec 3>&- 4>&- 5>&- 6>&- 7>&- 8>&- 9>&-
  ulimit -n "$1"
  export STET_CORES="$2"
  shift 2
  exec "$PROGRAM" "$@"
)

seq -s, -f 'a product with a long name %g' 500 > in
"$PROGRAM" -m 1 --all in > report

expect_no_report 2 "it's a folder" "$PROGRAM" scratch

expect_no_report 3 "can't use a temporary file" env TMPDIR="$PWD/missing" "$PROGRAM" in

expect_no_report 3 "can't use a temporary file" with_file_limit 100 -m 1 --all in

# With so few open files, there's room to make one temporary file, and for no more.
echo Rose,Oud > basket
expect_no_report 3 "too many files are open" with_open_files 7 1 -m 1 basket

# sweep_open_files CORES ARGUMENTS... raises the limit until it's enough, so that each file in turn is
# the one that can't be opened. README.md says how many are enough.
sweep_open_files() {
  cores=$1 limit=4
  shift
  "$PROGRAM" "$@" < baskets > expected
  while try piped baskets with_open_files $limit "$cores" "$@" > out && [ "$code" != 0 ]; do
    if grep -qF "temporary file" err; then expected_code=3; else expected_code=2; fi
    expect_exit $expected_code "too many files are open"
    limit=$((limit + 1))
    test $limit -le $((16 + 6 * cores))
  done

  echo "$cores cores, $*: $limit open files"
  cmp expected out
  expect_no_temporary_files
}

sh "$bench/load.sh" 30000 > baskets
sh "$bench/exports.sh" year < baskets
for cores in 1 4; do
  sweep_open_files $cores -m 1 baskets
  sweep_open_files $cores -m 1 --all --dense 0 --memory 1M -
  sweep_open_files $cores --order-column order --product-column product --memory 1M year/*
done

# The output fails at once, and then part of the way through. No temporary file reaches 5 MB.
try "$PROGRAM" -m 1 in >&-
expect_exit 3 "the report is incomplete"

try with_file_limit 10000 -m 1 --all in > out
expect_exit 3 "the report is incomplete"
head -c 5120000 report | cmp - out

if [ ! -e /dev/full ] || [ ! -d /proc/self/fd ]; then
  echo "there's no /dev/full or /proc, so some failures weren't tried" > "$SKIP_FILE"
  exit 0
fi

try "$PROGRAM" -m 1 in > /dev/full
expect_exit 3 "the report is incomplete"

# Starts the program, and holds it up with most of its report still in temporary files.
start_and_hold() {
  "$PROGRAM" -m 1 --all --memory 1M in > pipe 2> err &
  pid=$!
  exec 3< pipe
  dd bs=1 count=100 <&3 > out 2> /dev/null
}

finish() {
  cat <&3 >> out
  code=0
  wait "$pid" || code=$?
}

mkfifo pipe
start_and_hold
for file in /proc/"$pid"/fd/*; do
  case $(readlink "$file") in
    "$(pwd -P)"/scratch/*) dd if=/dev/zero of="$file" bs=4096 count=1000 conv=notrunc 2> /dev/null ;;
  esac
done
finish
expect_exit 3 "a temporary file was damaged"
head -c "$(wc -c < out)" report | cmp - out

start_and_hold
kill -KILL "$pid"
finish 2> /dev/null
expect_exit 137
