#!/bin/sh
# Tests the output and exit codes of the built program, $PROGRAM. It runs in an empty folder.
set -eu

# Runs a command, saves what it prints in the files out and err, and checks its exit code.
expect_exit() {
  expected_code=$1
  shift
  code=0
  "$@" > out 2> err || code=$?
  if [ "$code" != "$expected_code" ]; then
    echo "$*: expected exit code $expected_code, but got $code: $(cat err)"
    exit 1
  fi
}

expect_text() {
  grep -qF -- "$2" "$1" || { echo "expected '$2' in $1, but got: $(cat "$1")"; exit 1; }
}

expect_exit 0 "$PROGRAM" shop init
expect_exit 0 "$PROGRAM" shop add '1909-S VDB cent'
expect_text out 2:0

# Neither end of a pipeline holds the lock while it waits for the other.
{ sleep 0.2; "$PROGRAM" shop read 2:0 && echo VF-30; } | timeout 20 "$PROGRAM" shop update 2:0
expect_exit 0 "$PROGRAM" shop list
printf '2:0\t1909-S VDB cent\\nVF-30\n' | diff - out

# If the read fails, a pipeline into `update` changes nothing.
expect_exit 1 sh -c '{ "$PROGRAM" shop read 2:9 && echo ex Hale; } | "$PROGRAM" shop update 2:0'
expect_exit 1 sh -c 'echo "$("$PROGRAM" shop read 2:9)" | "$PROGRAM" shop update 2:0'
expect_exit 0 "$PROGRAM" shop read 2:0
printf '1909-S VDB cent\nVF-30\n' | diff - out

expect_exit 1 "$PROGRAM" shop read 2:1
expect_text err "there's no entry 2:1"

expect_exit 1 "$PROGRAM" shop add "$(printf '\243 in Latin-1')"
expect_text err "isn't UTF-8"

# An identifier that can't be printed is still reported.
expect_exit 4 sh -c '"$PROGRAM" shop add dime > /dev/full'
expect_text err 'added entry 2:1'

expect_exit 0 "$PROGRAM" --help
expect_text out usage
