#!/bin/sh
# Tests the output and exit codes of the built program, $PROGRAM. It runs in an empty folder.
set -eu

# Runs a command, saves what it prints in the files out and err, and checks its exit code.
expect_exit() {
  expected_code=$1
  shift
  code=0
  "$@" > out 2> err || code=$?
  if [ "$code" != "$expected_code" ]; then
    echo "$*: expected exit code $expected_code, but got $code: $(cat err)"
    exit 1
  fi
}

expect_text() {
  grep -qF -- "$2" "$1" || { echo "expected '$2' in $1, but got: $(cat "$1")"; exit 1; }
}

example=$(dirname "$0")/../example
expect_exit 0 "$PROGRAM" "$example/radio.csv" "$example/optical.csv"
diff "$example/matches.csv" out
test ! -s err

# README.md shows that output.
sed -n '/^    # radio_sources/,/^$/s/^    //p' "$example/../README.md" | diff - out

expect_exit 0 "$PROGRAM" "$example/radio.csv" "$example/optical.csv" \
  --coverage "$example/coverage.csv" --mask "$example/mask.csv"
diff "$example/covered_matches.csv" out
test ! -s err

# A catalog may come through a pipe, as from zcat.
cat "$example/optical.csv" | expect_exit 0 "$PROGRAM" "$example/radio.csv" /dev/stdin
diff "$example/matches.csv" out
test ! -s err

# A pipe that's cut short gets a warning, even in its first line.
head -c -1 "$example/optical.csv" | expect_exit 0 "$PROGRAM" "$example/radio.csv" /dev/stdin
expect_text err "/dev/stdin doesn't end in a line feed, so it may have been cut short"
diff "$example/matches.csv" out
printf 'id,ra,dec,error,flux' | expect_exit 0 "$PROGRAM" /dev/stdin "$example/optical.csv"
expect_text err 'cut short'
printf 'id,ra,dec,error,flux\n' | expect_exit 0 "$PROGRAM" /dev/stdin "$example/optical.csv"
test ! -s err

# A warning that can't be written changes nothing else.
head -c -1 "$example/radio.csv" > cut.csv
"$PROGRAM" cut.csv "$example/optical.csv" > out 2> /dev/full
diff "$example/matches.csv" out

expect_exit 1 "$PROGRAM" "$example/optical.csv" "$example/radio.csv"
expect_text err 'no column is named flux'

expect_exit 2 "$PROGRAM" missing missing
expect_text err 'no such file or folder'

code=0
"$PROGRAM" "$example/radio.csv" "$example/optical.csv" > /dev/full 2> err || code=$?
test "$code" = 3
expect_text err 'the output is incomplete'
