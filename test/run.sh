#!/bin/sh
# Tests the output and exit codes of the built program, $PROGRAM. It runs in an empty folder.
set -eu

# Runs a command, saves what it prints in the files out and err, and checks its exit code.
expect_exit() {
  expected_code=$1
  shift
  code=0
  "$@" > out 2> err || code=$?
  if [ "$code" != "$expected_code" ]; then
    echo "$*: expected exit code $expected_code, but got $code: $(cat err)"
    exit 1
  fi
}

expect_text() {
  grep -qF -- "$2" "$1" || { echo "expected '$2' in $1, but got: $(cat "$1")"; exit 1; }
}

printf 'day 2026-10-12\nsetup\nback 1 A 2.00000 20.00\n' > in
expect_exit 0 "$PROGRAM" pack in --out book
expect_exit 0 "$PROGRAM" dump book
diff in out

expect_exit 3 "$PROGRAM" pack in --out book

sample="$(dirname "$0")/../sample"
expect_exit 0 "$PROGRAM" pack "$sample/khumbu.txt" --out khumbu.lvb
expect_exit 1 "$PROGRAM" report khumbu.lvb
diff "$sample/khumbu.report" out
expect_exit 1 "$PROGRAM" adjust khumbu.lvb
diff "$sample/khumbu.adjusted" out

echo marker,height_m,status > heights.csv
expect_exit 1 "$PROGRAM" adjust khumbu.lvb --csv heights.csv
diff "$sample/khumbu.adjusted" out
diff "$sample/khumbu.csv" heights.csv

# A link to the file stays a link.
echo marker,height_m,status > heights.csv
ln -s heights.csv office.csv
expect_exit 1 "$PROGRAM" adjust khumbu.lvb --csv office.csv
test -L office.csv
diff "$sample/khumbu.csv" heights.csv

# The file is saved before the printing fails.
expect_exit 3 sh -c '"$PROGRAM" adjust khumbu.lvb --csv unprinted.csv > /dev/full'
diff "$sample/khumbu.csv" unprinted.csv

# A book isn't replaced under another name, and a pipe can't be.
cp khumbu.lvb before.lvb
ln -s khumbu.lvb symbolic.csv
ln khumbu.lvb hard.csv
mkfifo pipe.csv
for name in symbolic.csv hard.csv pipe.csv; do
  expect_exit 3 "$PROGRAM" adjust khumbu.lvb --csv "$name"
  expect_text err "$name"
  test ! -s out
done
cmp before.lvb khumbu.lvb

# A warning that can't be written changes nothing else.
printf 'known BM-7/A 10\n' > far
expect_exit 0 "$PROGRAM" pack far --out far.lvb
expect_exit 0 "$PROGRAM" report far.lvb
test "$(cat err)" = 'levelbook: no stretch reaches the known height of BM-7/A'
mv out warned
expect_exit 0 sh -c '"$PROGRAM" report far.lvb 2> /dev/full'
diff warned out

expect_exit 2 "$PROGRAM" dump missing
expect_text err 'no such file or folder'

expect_exit 0 "$PROGRAM" --help
expect_text out usage
