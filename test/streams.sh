#!/bin/sh
# Runs the built program, $PROGRAM, with --output on open streams that lead to a regular file.
. "$(dirname "$0")/helpers.sh"

# Takes the files whose contents log should have, in order.
expect_log() {
  cat "$@" > expected
  without_stall_notices < log | diff expected - >&2
}

printf 'script Cat\n1 stop\n' > steps
printf 'script Cat\n  stop\n' > blocks

# A batch job sends both streams to one log.
expect_exit 0 'steps --output /dev/stdout > log 2>&1'
expect_log blocks
expect_exit 0 'steps --output /dev/stdout >> log 2>&1'
expect_log blocks blocks
expect_exit 0 'steps --output /dev/stderr 2> log'
expect_log blocks
expect_exit 2 'steps --output log 2>> log'
expect_log blocks

# Another descriptor is added to as well.
echo hi | tee greeting > log
expect_exit 0 'steps --output /dev/fd/3 3>> log'
expect_log greeting blocks

printf 'script Cat\n1 stop\nscript Dog\n1 fly\n' > damaged
ln -s /dev/stdout to_stdout
ln -s /dev/stderr to_stderr
ln -s to_stdout far

# Takes a stream's name, and redirections that add it and standard error to log. However it's
# named, log keeps what it had, and gets the lines and the exit code that a pipe does.
expect_like_pipe() {
  for input in steps damaged blocks '--flatten blocks' '--flatten damaged' /dev/null absent; do
    { "$PROGRAM" $input --output "$1" 2>&1 3>&1 && echo 0 > code || echo $? > code; } | cat > piped
    cp greeting log
    ln -f log same_log
    expect_exit "$(cat code)" "$input --output $1 $2"
    head -n 1 log | cmp greeting -
    cmp log same_log

    # A stream is written in batches, so the reports may come sooner.
    { cat greeting; without_stall_notices < piped; } | sort > expected
    without_stall_notices < log | sort | diff expected - >&2
  done
}

for stream in /dev/stdout /dev/fd/1 /proc/self/fd/1 to_stdout; do
  expect_like_pipe "$stream" '>> log 2>&1'
done
for stream in /dev/stderr /dev/fd/2 to_stderr; do
  expect_like_pipe "$stream" '2>> log'
done
expect_like_pipe /dev/fd/3 '3>> log 2>&3'

# Whatever its number and its name, a descriptor that's open to write gets what would have been
# printed, after all that its file had. Here that has no line ending, and the result is 100 KB.
{ cat damaged; yes "$(printf 'script Cat\n1 do %01000d' 0)" | head -n 200; } > long
printf 'so far' > unended
: > empty
ln -s /dev/fd descriptors
for number in 3 9; do
  ln -sf "/dev/fd/$number" to_descriptor
  for stream in "/dev/fd/$number" "/proc/self/fd/$number" "descriptors/$number" to_descriptor; do
    for input in long '--flatten blocks'; do
      "$PROGRAM" $input > printed 2> err && printed_code=0 || printed_code=$?
      for had in empty unended; do
        for opening in '>>' '<>'; do
          cp "$had" log
          expect_exit "$printed_code" "$input --output $stream $number$opening log 2> err"
          cat "$had" printed | cmp - log
        done
      done
    done
  done
done

# Two runs that add to one log at the same time lose nothing.
cp greeting log
expect_exit 1 'long --output /dev/fd/3 3>> log 2> err' &
expect_exit 1 'long --output /dev/fd/3 3>> log 2> err'
wait $!
"$PROGRAM" long > printed 2> err || test $? = 1
cat greeting printed printed | sort > expected
sort log | cmp expected -

# A write that fails is reported. Here no file may grow past 1 MB, and log is nearly there.
head -c 1000000 /dev/zero > log
PYTHONPATH=$test_folder python3 -B - <<'END'
import resource
from helpers import run

resource.setrlimit(resource.RLIMIT_FSIZE, (1_000_010, 1_000_010))
with open("log", "ab") as log:
    stream = f"/dev/fd/{log.fileno()}"
    done = run("steps", "--output", stream, pass_fds=[log.fileno()])
assert done.code == 3 and f'unflatten: "{stream}" can\'t be written: ' in done.stderr, done
END

# Nothing is added through a descriptor that's only open to read, or that the caller didn't open, or
# through a link that only passes by a descriptor.
cp greeting log
ln -s /dev/fd/3/log through_folder
for output in '/dev/fd/3 3< log' '/dev/stdin < log' 'through_folder 3< .' /dev/fd/4 /dev/fd/5 /dev/fd/6; do
  expect_exit 3 "steps 2> err --output $output"
  expect_log greeting
done

# A link to log itself is no stream, and a chain of links to a stream can't be told from one.
ln -s log to_log
ln -s to_log far_log
for link in to_log far_log far; do
  cp greeting log
  expect_exit 2 "damaged --output $link >> log 2>&1"
  expect_log greeting
done

# A stream that leads to the input is still refused.
cp steps game
for output in '/dev/stdout >> game' '/dev/stdout >> game 2>&1' '/dev/stderr 2>> game' \
    '/dev/fd/3 3>> game' '/dev/fd/3 3<> game' 'far >> game'; do
  expect_exit 2 "game 2> err --output $output"
  expect_exit 2 "< game 2> err --output $output"
  cmp steps game
done
