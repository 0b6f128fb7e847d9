#!/bin/sh
# Tests the output and exit codes of the built program, $PROGRAM. It runs in an empty folder.
set -eu

# Runs a command, saves what it prints in the files out and err, and checks its exit code.
expect_exit() {
  expected_code=$1
  shift
  code=0
  "$@" > out 2> err || code=$?
  if [ "$code" != "$expected_code" ]; then
    echo "$*: expected exit code $expected_code, but got $code: $(cat err)"
    exit 1
  fi
}

expect_text() {
  grep -qF -- "$2" "$1" || { echo "expected '$2' in $1, but got: $(cat "$1")"; exit 1; }
}

example="$(dirname "$0")/../examples/upper-tarn.txt"

# Some of these futures cross each threshold, but only the school's chance reaches its level.
expect_exit 0 "$PROGRAM" "$example" --futures 500
diff "$(dirname "$0")/upper-tarn-500.txt" out

expect_exit 0 "$PROGRAM" "$example"
expect_text out 'Upper Tarn, 2027 to 2057: 10,000 futures'

expect_text out 'WARNING: Schoolchildren below 30 (The school closes)'
mv out report

# The other tests run vector code a lane at a time, and this has the real instructions.
expect_exit 0 "$PROGRAM" "$example" --plain
diff report out

if taskset -c 0 true 2> /dev/null; then
  expect_exit 0 taskset -c 0 "$PROGRAM" "$example"
  diff report out
fi

# Certain events have their own code, and this village gets too crowded for ranks as it grows.
sed -e 's/14%/100%/' -e 's/38%/100%/' -e 's/3%     3%/100% 3%/' "$example" > growing
for years in 10 45; do
  expect_exit 0 "$PROGRAM" growing --futures 1100 --years "$years" --step 1
  mv out report
  expect_exit 0 "$PROGRAM" growing --futures 1100 --years "$years" --step 1 --plain
  diff report out
done

# The printed accounts balance, until long after the village has emptied.
expect_exit 0 "$PROGRAM" "$example" --ledger 4294967295 --years 65535
awk 'NR == 2 { last = $2 }
  NR > 2 { if ($6 != last + $2 + $3 - $4 - $5 || $6 < 0) wrong = 1; last = $6 }
  END { exit wrong || NR != 65537 }' out

# This is the largest census, with everyone in one cohort.
grep -v -e '^people' -e '^away' "$example" > largest
printf 'people 0-59 0 0\npeople 60 1000000 0\n' >> largest
expect_exit 0 "$PROGRAM" largest --futures 33 --years 5
mv out report
expect_exit 0 "$PROGRAM" largest --futures 33 --years 5 --plain
diff report out

sed 's/14%/100%/' "$example" > booming
expect_exit 1 "$PROGRAM" booming --years 500
expect_text err 'a future grew past 1,000,000 people'
[ ! -s out ]

expect_exit 2 "$PROGRAM" missing
expect_text err 'no such file or folder'

expect_exit 0 "$PROGRAM" --help
expect_text out usage
