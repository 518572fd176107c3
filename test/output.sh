#!/bin/sh
# Runs the built program, $PROGRAM, with --output on real links, permissions and pipes.
. "$(dirname "$0")/helpers.sh"

printf 'script Cat\n1 stop\n' > steps
printf 'script Cat\n  stop\n' > blocks
printf 'script Cat\n  stop\nscript Dog\n  end\n' > mistaken
mkdir games links
ln -s ../games/game links/near
ln -s "$PWD/links/near" far

# A link stays, and the file that it leads to is created, or replaced with the same permissions.
expect_nothing_printed 0 'steps --output far'
cmp blocks games/game
for name in games/game links/near far; do
  chmod 640 games/game
  expect_nothing_printed 0 "--flatten blocks --output $name"
  cmp steps games/game
  expect_nothing_printed 1 "--flatten mistaken --output $name"
  cmp steps games/game
  expect_nothing_printed 0 "steps --output $name"
  cmp blocks games/game
  test "$(ls -l games/game | cut -c 1-10)" = -rw-r-----
done
test -L far
test -L links/near
test "$(ls -A games)" = game

# A pipe gets the whole save, or none of it, even if 100 KB passed before the mistake.
{ echo 'script Long'; yes 'do hop' | head -n 10000; cat mistaken; } > long
"$PROGRAM" --flatten long --output /dev/stdout 2> err | cmp /dev/null -
tail -n 1 err | grep -qxF "unflatten: \"/dev/stdout\" wasn't written"

mkfifo pipe
timeout 30 cat pipe > piped &
expect_nothing_printed 0 '--flatten blocks --output pipe'
wait $!
cmp steps piped
test -p pipe

# Blocks that were given without --flatten replace nothing, even through a link. A pipe, a device or
# an open stream still gets them.
for name in games/game links/near far games/absent; do
  expect_nothing_printed 1 "mistaken --output $name"
  tail -n 1 err | grep -qxF "unflatten: \"$name\" wasn't written: blocks need --flatten"
  cmp blocks games/game
  test "$(ls -A games)" = game
done

timeout 30 cat pipe > piped &
expect_nothing_printed 1 'mistaken --output pipe'
wait $!
cmp mistaken piped
expect_nothing_printed 1 'mistaken --output /dev/fd/3 3> log'
cmp mistaken log
expect_nothing_printed 1 'mistaken --output /dev/null'
test "$(grep -c "wasn't written" err)" = 0

# A failure names FILE as it was typed, and not what it leads to.
ln -s games folder
expect_nothing_printed 3 'steps --output folder'
expect_report "\"folder\" can't be written: it's a folder"
if [ -c /dev/full ]; then
  expect_nothing_printed 3 'steps --output /dev/full'
  expect_nothing_printed 3 '--flatten blocks --output /dev/full'
fi
