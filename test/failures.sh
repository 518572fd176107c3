#!/bin/sh
# Runs the built program, $PROGRAM, where the real system won't let it read or write.
. "$(dirname "$0")/helpers.sh"

mkdir folder
for option in '' --flatten; do
  expect_nothing_printed 2 "$option folder"
  expect_report "\"folder\": it's a folder"
done

# Lost output outranks a kept script, and nothing is said to be kept that wasn't printed.
if [ -c /dev/full ]; then
  for heading in 'script Cat' 'scrpt Cat'; do
    printf '%s\n1 fly\nscript Dog\n1 stop\n' "$heading" > game
    for option in '' --flatten; do
      expect_exit 3 "$option game > /dev/full 2> err"
      expect_report 'the output is incomplete: "standard output": the disk is full'
    done
  done
fi
