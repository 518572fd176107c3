#!/bin/sh
# Runs the built program, $PROGRAM, with the real Python module, on the examples in README.md.
set -eu

code=0
"$PROGRAM" "$(dirname "$0")/../examples/chase.save" > out 2> err || code=$?
test "$code" = 1

diff - out <<'END'
script Cat
  repeat 3
    if touching mouse
      do say Got you!
      leave loop
    else
      do move 10
    end
  end
  stop
  do play meow
script Mouse
1 jump 3
2 do hide
3 do squeak
4 jump 2
END

python3 "$(dirname "$0")/stalls.py" < err > reports
diff - reports <<'END'
unflatten: line 12: "Mouse" is kept as steps: its jumps can't be nested, at step 1
END

code=0
"$PROGRAM" "$(dirname "$0")/../examples/chase.save" --output chase.blocks 2> err || code=$?
test "$code" = 1
cmp out chase.blocks

sed 's/repeat 3/forever/' chase.blocks > edited.blocks
"$PROGRAM" --flatten edited.blocks --output new.save 2> err
python3 "$(dirname "$0")/stalls.py" < err > reports
test ! -s reports

diff - new.save <<'END'
script Cat
1 jump 5 unless touching mouse
2 do say Got you!
3 jump 7
4 jump 6
5 do move 10
6 jump 1
7 stop
8 do play meow
script Mouse
1 jump 3
2 do hide
3 do squeak
4 jump 2
END

"$PROGRAM" new.save 2> err | diff edited.blocks -
