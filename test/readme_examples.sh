#!/bin/sh
# Runs the built program, $PROGRAM, with the real Python module, on the examples in README.md.
. "$(dirname "$0")/helpers.sh"

cp "$test_folder/../examples/chase.save" .
expect_exit 1 'chase.save > out 2> err'

diff - out <<'END'
script Cat
  repeat 3
    if touching mouse
      do say Got you!
      leave loop
    else
      do move 10
    end
  end
  stop
  do play meow
script Mouse
1 jump 3
2 do hide
3 do squeak
4 jump 2
END

without_stall_notices < err > reports
diff - reports <<'END'
unflatten: line 12: "Mouse" is kept as steps: its jumps can't be nested, at step 1
END

expect_exit 1 'chase.save --output chase.blocks 2> err'
cmp out chase.blocks

sed 's/repeat 3/forever/' chase.blocks > edited.blocks
expect_exit 0 '--flatten edited.blocks --output new.save 2> err'
without_stall_notices < err > reports
test ! -s reports

diff - new.save <<'END'
script Cat
1 jump 5 unless touching mouse
2 do say Got you!
3 jump 7
4 jump 6
5 do move 10
6 jump 1
7 stop
8 do play meow
script Mouse
1 jump 3
2 do hide
3 do squeak
4 jump 2
END

"$PROGRAM" new.save 2> err | diff edited.blocks -
