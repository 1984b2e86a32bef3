#!/bin/sh
# Tests the output and exit codes of the built program, $PROGRAM. It runs in an empty folder.
set -eu

# Runs a command, saves what it prints in the files out and err, and checks its exit code.
expect_exit() {
  expected_code=$1
  shift
  code=0
  "$@" > out 2> err || code=$?
  if [ "$code" != "$expected_code" ]; then
    echo "$*: expected exit code $expected_code, but got $code: $(cat err)"
    exit 1
  fi
}

expect_text() {
  grep -qF -- "$2" "$1" || { echo "expected '$2' in $1, but got: $(cat "$1")"; exit 1; }
}

example="$(dirname "$0")/../examples/line.plant"
expect_exit 1 "$PROGRAM" "$example"
expect_text out 'fiber-belt (fiber total, line 15) disagrees by 6.69'
expect_text out 'rejects  pet       undetermined'

expect_exit 0 "$PROGRAM" --threshold 7 < "$example"
expect_text out 'None.'

expect_exit 0 "$PROGRAM" "$(dirname "$0")/../examples/contract.plant"
expect_text out '96.16  0.60  at least 95%  too close to call'

expect_exit 1 "$PROGRAM" --brief "$example"
echo 'Faulty: fiber-belt (line 15)' | cmp - out

expect_exit 2 "$PROGRAM" missing
expect_text err 'no such file or folder'

# A report that can't be written exits with 3, whether or not it names a suspect.
to_full_disk() { "$@" > /dev/full; }
to_closed_output() { "$@" >&-; }
for threshold in 3 7; do
  expect_exit 3 to_closed_output "$PROGRAM" --threshold $threshold "$example"
  expect_text err 'the report is incomplete'
  expect_exit 3 to_closed_output "$PROGRAM" --brief --threshold $threshold "$example"
  if [ -c /dev/full ]; then
    expect_exit 3 to_full_disk "$PROGRAM" --threshold $threshold "$example"
    expect_text err 'the disk is full'
  fi
done

expect_exit 0 "$PROGRAM" --help
expect_text out usage
expect_text out --brief
