# What the scripts in this folder share. Each starts in an empty folder, with the built program in
# $PROGRAM. This file has no #! line, so that it isn't run as a test itself.
set -eu
mkdir scratch
export LC_ALL=C TMPDIR="$PWD/scratch"
bench="$(dirname "$0")/../bench"
columns="--order-column order --product-column product --quantity-column qty"

fail() {
  echo "$*" >&2
  exit 1
}

# piped FILE COMMAND... gives the command that file through a pipe.
piped() (
  file=$1
  shift
  cat "$file" | "$@"
)

expect_text() { grep -qF -- "$2" "$1" || fail "expected '$2' in $1, but got '$(cat "$1")'"; }

expect_no_temporary_files() { test -z "$(ls -A scratch)" || fail "'$(ls -A scratch)' was left behind"; }

# try COMMAND... runs it with its messages in the file err, and its exit code in $code.
try() {
  code=0
  "$@" 2> err || code=$?
}

# expect_exit CODE [MESSAGE] checks how the command that was just tried ended.
expect_exit() {
  test "$code" = "$1" || fail "expected exit code $1, but got $code and '$(cat err)'"
  if [ $# = 2 ]; then expect_text err "$2"; fi
  expect_no_temporary_files
}

# expect_no_report CODE MESSAGE COMMAND... tries a command that has to fail before it prints anything.
expect_no_report() {
  expected_code=$1 message=$2
  shift 2
  try "$@" > out
  expect_exit "$expected_code" "$message"
  test ! -s out || fail "$*: expected no report"
}

# Skips the rest of the script if `measure` wouldn't work.
need_gnu_time() {
  if ! /usr/bin/time -f %M true 2> /dev/null; then
    echo "GNU time isn't installed, so memory wasn't measured" > "$SKIP_FILE"
    exit 0
  fi
}

# measure ARGUMENTS... runs the program, and saves its exit code and its peak memory in the file usage.
measure() { /usr/bin/time -f '%x %M' -o usage "$PROGRAM" "$@"; }

# expect_peak KILOBYTES LABEL checks that the run that was just measured succeeded within that much.
expect_peak() {
  read -r code peak_kb < usage
  test "$code" = 0 || fail "$2: $(cat usage)"
  echo "$2: $peak_kb KB"
  test "$peak_kb" -le "$1" || fail "expected at most $1 KB"
}

# allowance MEGABYTES PRODUCTS prints the kilobytes that a run may take with that much --memory. The
# runtime keeps what one step frees while the next runs, so it's allowed twice that, 12 MB for itself,
# and 160 bytes for each product.
allowance() { echo $(((2 * $1 + 12) * 1024 + $2 * 160 / 1024)); }
