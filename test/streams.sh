#!/bin/sh
# Runs the built program, $PROGRAM, with --output on open streams that lead to a regular file.
set -eu

# Takes the exit code to expect, and the rest of the command line, with its redirections.
expect_exit() {
  code=0
  eval "\"\$PROGRAM\" $2" || code=$?
  test "$code" = "$1" || { echo "$2: exit code $code" >&2; exit 1; }
}

# Takes the files whose contents log should have, in order.
expect_log() {
  cat "$@" > expected
  python3 "$(dirname "$0")/stalls.py" < log | diff expected - >&2
}

printf 'script Cat\n1 stop\n' > steps
printf 'script Cat\n  stop\n' > blocks

# A batch job sends both streams to one log.
expect_exit 0 'steps --output /dev/stdout > log 2>&1'
expect_log blocks
expect_exit 0 'steps --output /dev/stdout >> log 2>&1'
expect_log blocks blocks
expect_exit 0 'steps --output /dev/stderr 2> log'
expect_log blocks
expect_exit 2 'steps --output log 2>> log'
expect_log blocks
