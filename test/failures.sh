#!/bin/sh
# Runs the built program, $PROGRAM, where the real system won't let it read or write.
set -eu

# Takes the exit code and the message to expect, and then the program's arguments.
expect_failure() {
  expected=$1 message=$2 code=0
  shift 2
  "$PROGRAM" "$@" 2> err || code=$?
  test "$code" = "$expected"
  echo "unflatten: $message" | diff - err >&2
}

mkdir folder
expect_failure 2 "\"folder\": it's a folder" folder > out
test ! -s out
expect_failure 2 "\"folder\": it's a folder" --flatten folder > out
test ! -s out

# Lost output outranks a kept script, and nothing is said to be kept that wasn't printed.
for heading in 'script Cat' 'scrpt Cat'; do
  printf '%s\n1 fly\nscript Dog\n1 stop\n' "$heading" > game
  if [ -c /dev/full ]; then
    expect_failure 3 'the output is incomplete: "standard output": the disk is full' game > /dev/full
    expect_failure 3 'the output is incomplete: "standard output": the disk is full' --flatten game > /dev/full
  fi
done
