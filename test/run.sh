#!/bin/sh
# Tests the output and exit codes of the built program, $PROGRAM. It runs in an empty folder.
set -eu

# Runs a command, saves what it prints in the files out and err, and checks its exit code.
expect_exit() {
  expected_code=$1
  shift
  code=0
  "$@" > out 2> err || code=$?
  if [ "$code" != "$expected_code" ]; then
    echo "$*: expected exit code $expected_code, but got $code: $(cat err)"
    exit 1
  fi
}

expect_text() {
  grep -qF -- "$2" "$1" || { echo "expected '$2' in $1, but got: $(cat "$1")"; exit 1; }
}

# Runs the program with these arguments, in lanes and with --plain, and leaves the report in out.
expect_same_as_plain() {
  expect_exit 0 "$PROGRAM" "$@" --plain
  mv out plain
  expect_exit 0 "$PROGRAM" "$@"
  diff plain out
}

# Runs the program again on one core, if it can, and compares that with the report in out.
expect_same_on_one_core() {
  if taskset -c 0 true 2> /dev/null; then
    mv out report
    expect_exit 0 taskset -c 0 "$PROGRAM" "$@"
    diff report out
  fi
}

# The tests up to those of families are of Upper Tarn without its line for them.
example="$(dirname "$0")/../examples/upper-tarn.txt"
without_families=without-families
grep -v '^families' "$example" > "$without_families"

# Some of these futures cross each threshold, but only the school's chance reaches its level.
expect_exit 0 "$PROGRAM" "$without_families" --futures 500
diff "$(dirname "$0")/upper-tarn-500.txt" out

# Apart from the lines under its title, that report was printed before there was a line for
# families. So was this ledger.
expect_exit 0 "$PROGRAM" "$without_families" --ledger 7 --seed 5
diff "$(dirname "$0")/upper-tarn-ledger.txt" out

# The other tests run vector code a lane at a time, and this has the real instructions.
expect_same_as_plain "$without_families"
expect_text out 'Upper Tarn, 2027 to 2057: 10,000 futures'
expect_text out 'WARNING: Schoolchildren below 30 (The school closes)'
expect_same_on_one_core "$without_families"

# Certain events have their own code, and this village gets too crowded for ranks as it grows.
sed -e 's/14%/100%/' -e 's/38%/100%/' -e 's/3%     3%/100% 3%/' "$without_families" > growing
for years in 10 45; do
  expect_same_as_plain growing --futures 1100 --years "$years" --step 1
done

# The printed accounts balance, until long after the village has emptied.
expect_balanced_ledger() {
  expect_exit 0 "$PROGRAM" "$1" --ledger 4294967295 --years 65535
  awk 'NR == 2 { last = $2 }
    NR > 2 { if ($6 != last + $2 + $3 - $4 - $5 || $6 < 0) wrong = 1; last = $6 }
    END { exit wrong || NR != 65537 }' out
}

expect_balanced_ledger "$without_families"

# This is the largest census, with everyone in one cohort.
grep -v -e '^people' -e '^away' "$without_families" > largest
printf 'people 0-59 0 0\npeople 60 1000000 0\n' >> largest
expect_same_as_plain largest --futures 33 --years 5
expect_text out 'The census has 1,000,000 at home and 0 away.'

# If nobody dies or leaves, rounding takes it past the million, which is no failure.
grep -v -e '^deaths' -e '^departures' largest > lasting
printf 'deaths 0+ 0%% 0%%\ndepartures 0+ 0%% 0%%\n' >> lasting
expect_exit 0 "$PROGRAM" lasting --futures 2 --years 1 --round 999
expect_text out '2028  999999 (999999-1000998)  0 '

sed 's/14%/100%/' "$without_families" > booming
expect_exit 1 "$PROGRAM" booming --years 500
expect_text err 'a future grew past 1,000,000 people'
[ ! -s out ]

# With families, the school has about a 42% chance of closing. The bus has 20%, and no warning.
expect_same_as_plain "$example"
awk '/^Schoolchildren below/ { school = $5 + 0 } /^Population below/ { bus = $5 + 0 }
  /^WARNING/ { warnings++ }
  END { exit !(school > 40 && school < 44 && bus > 18.5 && bus < 21.5 && warnings == 1) }' out
expect_text out 'WARNING: Schoolchildren below 30 (The school closes)'
expect_same_on_one_core "$example"

# Boys who leave for boarding school add a line, and change no figure and no warning.
expect_exit 0 "$PROGRAM" "$example" --futures 100
expect_text out 'Schoolchildren below 30       36   36.0%'
expect_text out '(The school closes): the chance reaches 25.0% by 2050.'
mv out report
grep -v '^departures  0-14' "$example" > boarding
printf 'departures 0-11 1%% 1%%\ndepartures 12-14 1%% 4.5%%\n' >> boarding
expect_exit 0 "$PROGRAM" boarding --futures 100
expect_text out 'The rate of leaving at age 12'
grep -v '^The rate of leaving' out | diff report -

# At its own birth rates, Upper Tarn and those born away would at last outgrow the limit.
sed 's/14%/7%/' "$example" > dwindling
expect_balanced_ledger dwindling

# This is the largest census again, with nearly everyone a possible mother of the greatest weight.
grep -v -e '^people' -e '^away' -e '^births' "$example" > mothers
printf 'people 0-14 450 450\npeople 15-29 0 0\npeople 30 999000 0\naway 0-49 100 0\n' >> mothers
printf 'births 15-29 100%%\n' >> mothers
expect_same_as_plain mothers --futures 33 --years 1

expect_exit 2 "$PROGRAM" missing
expect_text err 'no such file or folder'

expect_exit 0 "$PROGRAM" --help
expect_text out usage
