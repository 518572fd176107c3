# What the shell scripts here share. Each of them runs the built program, $PROGRAM, in an empty folder.
set -eu

test_folder=$(dirname "$0")

# Takes the exit code to expect, and the rest of the command line, with its redirections.
expect_exit() {
  code=0
  eval "\"\$PROGRAM\" $2" || code=$?
  test "$code" = "$1" || { echo "$2: exit code $code" >&2; exit 1; }
}

# The same, for a run that mustn't print anything. Its reports are left in the file err.
expect_nothing_printed() {
  expect_exit "$1" "$2 > out 2> err"
  test ! -s out
}

# Takes the one report that the file err should hold.
expect_report() {
  echo "unflatten: $1" | diff - err >&2
}

without_stall_notices() {
  python3 "$test_folder/stalls.py"
}
