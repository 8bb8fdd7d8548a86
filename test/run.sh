#!/bin/sh
# Tests the output and exit codes of the built program, $PROGRAM. It runs in an empty folder.
set -eu

# Runs a command, saves what it prints in the files out and err, and checks its exit code.
expect_exit() {
  expected_code=$1
  shift
  code=0
  "$@" > out 2> err || code=$?
  if [ "$code" != "$expected_code" ]; then
    echo "$*: expected exit code $expected_code, but got $code: $(cat err)"
    exit 1
  fi
}

expect_text() {
  grep -qF -- "$2" "$1" || { echo "expected '$2' in $1, but got: $(cat "$1")"; exit 1; }
}

expect_exit 0 "$PROGRAM" "$(dirname "$0")/../samples/creek-road.feeder"
expect_text out '1. Move Last-farm at pole p6 from A to C.'
expect_text out 'Every customer ends up within 216 to 253 V'

if [ -w /dev/full ]; then
  expect_exit 3 sh -c '"$0" "$1" > /dev/full' "$PROGRAM" "$(dirname "$0")/../samples/creek-road.feeder"
  expect_text err 'the output is incomplete'
fi

cat > overloaded <<END
source tx 230
limits 216 253
times milking
wire w 1 0 1 0
span tx end ABC w 1
customer farm end A 1 6500
END
expect_exit 1 "$PROGRAM" overloaded
expect_text err "the sweep didn't settle"
test ! -s out

expect_exit 2 "$PROGRAM" missing
expect_text err 'no such file or folder'

expect_exit 2 "$PROGRAM" --width 0 overloaded
expect_text err '--width'

expect_exit 0 "$PROGRAM" --help
expect_text out usage
