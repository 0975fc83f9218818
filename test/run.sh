#!/bin/sh
# Tests the output and exit codes of the built program, $PROGRAM. It runs in an empty folder.
set -eu

# Runs a command, saves what it prints in the files out and err, and checks its exit code.
expect_exit() {
  expected_code=$1
  shift
  code=0
  "$@" > out 2> err || code=$?
  if [ "$code" != "$expected_code" ]; then
    echo "$*: expected exit code $expected_code, but got $code: $(cat err)"
    exit 1
  fi
}

expect_text() {
  grep -qF -- "$2" "$1" || { echo "expected '$2' in $1, but got: $(cat "$1")"; exit 1; }
}

printf 'bin_id,customer,tag,x_cm,y_cm,paid_lifts\n1,ann,A,0,0,0\n' > schedule.csv
printf 'lift_id,time,x_cm,y_cm,tag\nL1,2027-01-07T06:00:00Z,0,0,A\n' > lifts.csv
expect_exit 0 "$PROGRAM" preview schedule.csv lifts.csv
expect_text out 'L1,1,ann,overage,'

expect_exit 2 "$PROGRAM" preview missing lifts.csv
expect_text err 'no such file or folder'

expect_exit 0 "$PROGRAM" --help
expect_text out usage

# Nothing can be written to /dev/full, as if the disk had filled up.
if [ -c /dev/full ]; then
  expect_exit 3 sh -c '"$PROGRAM" preview schedule.csv lifts.csv > /dev/full'
  expect_text err 'the report is incomplete'
fi
