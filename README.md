# Jumps Back Into Blocks

The platform's early saves flattened children's blocks into numbered steps and jumps, and the old
Python loader could only give those steps back. `unflatten` replaces that loader. It prints each
script as nested blocks, once the old module has flattened those blocks to the saved steps again.

## Running it
Building needs Python 3.11 or later and a C compiler. The program is tmp/main, and it needs the
folder main.foreign beside it. With no file, or with `-`, it reads standard input.

    stet build
    tmp/main examples/chase.save

The save is on the left, and what's printed is on the right:

    script Cat                          script Cat
    1 count 3                             repeat 3
    2 jump 9 when counted                   if touching mouse
    3 jump 7 unless touching mouse            do say Got you!
    4 do say Got you!                         leave loop
    5 jump 9                                else
    6 jump 8                                  do move 10
    7 do move 10                            end
    8 jump 2                              end
    9 stop                                stop
    10 do play meow                       do play meow
    script Mouse                        script Mouse
    1 jump 3                            1 jump 3
    2 do hide                           2 do hide
    3 do squeak                         3 do squeak
    4 jump 2                            4 jump 2

The cat's meow can never run, and is still there. The mouse jumps into the middle of a loop, so its
script is kept as it was saved, and standard error says:

    unflatten: line 12: "Mouse" is kept as steps: its jumps can't be nested, at step 1

The exit code is 0 if every script was recovered, 1 if any was kept as steps, 2 if the arguments are
wrong or the input isn't a readable save, and 3 if output was lost.

## Blocks and their steps
Steps are numbered from 1 in each script. A jump to one past the last step ends the script.

| Block | Its steps |
|-|-|
| `do ACTION` | `do ACTION` |
| `stop` | `stop` |
| `if C` A `end` | `jump END unless C`, A |
| `if C` A `else` B `end` | `jump ELSE unless C`, A, `jump END`, B |
| `repeat N` A `end` | `count N`, `jump END when counted`, A, `jump TOP` |
| `until C` A `end` | `jump END if C`, A, `jump TOP` |
| `forever` A `end` | A, `jump TOP` |
| `leave loop` | `jump END`, of the innermost loop |
| `next turn` | `jump TOP`, of the innermost loop |

END is the step after the block, and ELSE is where B begins. TOP is the loop's test, or the first
step of a `forever`.

The old module is legacy/flat_saves.py, which runs in a sandbox with no access to your files or the
network. src/nesting.stet finds the blocks, and src/recovery.stet has them checked.

## How sure it is
**Proved:**
- The blocks that are recovered from a list of steps flatten to exactly those steps, by the table
  above, which src/flattening.stet states.
- Those blocks hold all of the steps' actions, once each and in order, even ones that can never run.
- A save that begins with `script` is split into scripts with no byte lost.
- Unless output is lost, each of those scripts is printed, in order. One that isn't recovered is
  printed byte for byte. There are as many reports as kept scripts, and the exit code is 1 if there
  are any, and otherwise 0.

**Checked on every run:** The old module reads the very text that's about to be printed, and has to
give back the saved script, apart from line endings and empty lines. If it doesn't, the script is
kept as steps. It's proved that this check can't be skipped. The program's limits allow it to write
no file, so the save can't be changed.

**Only tested:**
- A script that was built from blocks is recovered, and not just kept. The tests try every way to
  nest up to seven steps, and 100,000 random scripts. The built program is tried on 210,000 steps,
  and on blocks 1,000 deep.
- The new loader reads what the old one did, and refuses what it refused.
- The old module's steps play as their blocks do.
- Printing blocks, reading them in Python, evening out line endings for the check, and the wording
  of reports.
