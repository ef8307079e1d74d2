#!/bin/sh
# Tests the output and exit codes of the built program, $PROGRAM. It runs in an empty folder.
set -eu

# Runs a command, saves what it prints in the files out and err, and checks its exit code.
expect_exit() {
  expected_code=$1
  shift
  code=0
  "$@" > out 2> err || code=$?
  if [ "$code" != "$expected_code" ]; then
    echo "$*: expected exit code $expected_code, but got $code: $(cat err)"
    exit 1
  fi
}

expect_text() {
  grep -qF -- "$2" "$1" || { echo "expected '$2' in $1, but got: $(cat "$1")"; exit 1; }
}

printf '+-----+\n| pay |\n+-----+\n' > chart
printf 'pay\n' > expected
expect_exit 0 "$PROGRAM" read chart
diff expected out

expect_exit 1 "$PROGRAM" read expected
expect_text err 'expected:1:1: error: there is no chart here'

expect_exit 2 "$PROGRAM" read missing
expect_text err 'no such file or folder'

printf 'if paid?\n  return\n  ship it\n' > code
expect_exit 0 "$PROGRAM" draw --width 18 code
expect_text err 'code:3:3: warning: this is stranded'
expect_exit 1 "$PROGRAM" draw --width 17 code
expect_text err 'at least 18'
