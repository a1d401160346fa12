#!/bin/sh
# Tests the exit codes of the built program, $PROGRAM. It runs in an empty folder.
set -eu

# Runs the program with the remaining arguments, and checks its exit code and a part of its output.
expect() {
  expected_code=$1
  expected_text=$2
  shift 2
  code=0
  "$PROGRAM" "$@" > out 2>&1 || code=$?
  if [ "$code" != "$expected_code" ] || ! grep -qF -- "$expected_text" out; then
    echo "$*: expected $expected_code and '$expected_text', but got $code: $(cat out)"
    exit 1
  fi
}

printf 'satellites a\nmodes day\npacket p\nfield x\nbits 0..7 unsigned\n' > fleet
printf 'override p.x for a\nwarn above 255\n' > high

expect 0 'no faults' check fleet
expect 1 'unreachable alarm: p.x' check fleet high
expect 2 'no such file or folder' check missing
expect 0 usage --help

# A report that was lost mustn't look like a clean one.
if [ -w /dev/full ]; then
  code=0
  "$PROGRAM" check fleet > /dev/full 2> err || code=$?
  [ "$code" = 3 ] || { echo "a full disk gave exit code $code: $(cat err)"; exit 1; }
fi
