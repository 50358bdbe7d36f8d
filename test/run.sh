#!/bin/sh
# Tests the output and exit codes of the built program, $PROGRAM. It runs in an empty folder.
set -eu

# Runs a command, saves what it prints in the files out and err, and checks its exit code.
expect_exit() {
  expected_code=$1
  shift
  code=0
  "$@" > out 2> err || code=$?
  if [ "$code" != "$expected_code" ]; then
    echo "$*: expected exit code $expected_code, but got $code: $(cat err)"
    exit 1
  fi
}

expect_text() {
  grep -qF -- "$2" "$1" || { echo "expected '$2' in $1, but got: $(cat "$1")"; exit 1; }
}

printf 'turn half\ninvert\ninvert\n' > recipe
printf 'P6\n2 1\n255\n\000\001\002\375\376\377' > scan.ppm
printf 'P6\n2 1\n255\n\375\376\377\000\001\002' > expected.ppm
expect_exit 0 "$PROGRAM" apply recipe scan.ppm
cmp expected.ppm out

expect_exit 0 "$PROGRAM" shorten recipe 2 1
expect_text out 'turn half'

expect_exit 1 "$PROGRAM" apply recipe missing
expect_text err 'no such file or folder'

if [ -w /dev/full ]; then
  expect_exit 3 sh -c '"$PROGRAM" apply recipe scan.ppm > /dev/full'
  expect_text err 'the output is incomplete'
fi

expect_exit 0 "$PROGRAM" --help
expect_text out usage
