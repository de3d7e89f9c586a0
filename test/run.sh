#!/bin/sh
# Tests the output and exit codes of the built program, $PROGRAM. It runs in an empty folder.
set -eu

# Runs a command, saves what it prints in the files out and err, and checks its exit code.
expect_exit() {
  expected_code=$1
  shift
  code=0
  "$@" > out 2> err || code=$?
  if [ "$code" != "$expected_code" ]; then
    echo "$*: expected exit code $expected_code, but got $code: $(cat err)"
    exit 1
  fi
}

expect_text() {
  grep -qF -- "$2" "$1" || { echo "expected '$2' in $1, but got: $(cat "$1")"; exit 1; }
}

cat > policies.csv <<'END'
policy,birth,start,lapse,reinstatement
A,1980-06-15,2020-03-10,2021-04-01,2021-05-01
END
printf 'policy,date\nA,2021-05-01\n' > claims.csv
printf 'policy,date\nB,2021-05-01\n' > strangers.csv

study() { "$PROGRAM" --from 2021-01-01 --to 2021-12-31 "$@"; }

expect_exit 0 study policies.csv claims.csv --by calendar-year
expect_text out '2021   335  0.9172       1  1.090299'

expect_exit 1 study policies.csv strangers.csv
expect_text err 'strangers.csv:2: policy "B"'

expect_exit 2 study policies.csv missing
expect_text err 'no such file or folder'

# Not every system has a device that's always full.
if [ -c /dev/full ]; then
  to_full_disk() { study policies.csv claims.csv > /dev/full; }
  expect_exit 3 to_full_disk
  expect_text err 'the output is incomplete'
fi

expect_exit 0 "$PROGRAM" --help
expect_text out usage
