# Jumps Back Into Blocks

Children built games from snap-together blocks, but the platform's early saves flattened those blocks
into numbered steps and jumps. The old Python loader could only give the steps back.

`unflatten` replaces that loader, so that a child can edit her game again. It *recovers* each script in
a save as nested blocks, and with `--flatten` it turns her edited blocks back into a save. A script that
it can't convert is *kept*: it comes out just as it went in, with a report that says why.

## A whole round
You need Stet, Python 3.11 or later and a C compiler. These commands build the program, recover a small
game, make its cat chase forever instead of three times, and save it again. Run them in this folder. Any
editor will do in place of `sed`.

    stet build
    tmp/main examples/chase.save --output chase.blocks         # recover
    sed 's/repeat 3/forever/' chase.blocks > edited.blocks     # edit
    tmp/main --flatten edited.blocks --output new.save         # flatten

The save is on the left, and chase.blocks is on the right:

    script Cat                          script Cat
    1 count 3                             repeat 3
    2 jump 9 when counted                   if touching mouse
    3 jump 7 unless touching mouse            do say Got you!
    4 do say Got you!                         leave loop
    5 jump 9                                else
    6 jump 8                                  do move 10
    7 do move 10                            end
    8 jump 2                              end
    9 stop                                stop
    10 do play meow                       do play meow
    script Mouse                        script Mouse
    1 jump 3                            1 jump 3
    2 do hide                           2 do hide
    3 do squeak                         3 do squeak
    4 jump 2                            4 jump 2

The cat's meow can never run, and is still there. The mouse jumps into the middle of a loop, which no
blocks can do, so its script is *tangled*, and is kept. Recovery exits with 1, and reports:

    unflatten: line 12: "Mouse" is kept as steps: its jumps can't be nested, at step 1

After the edit, edited.blocks is on the left, and new.save is on the right. `tmp/main new.save` prints
it as blocks again.

    script Cat                          script Cat
      forever                           1 jump 5 unless touching mouse
        if touching mouse               2 do say Got you!
          do say Got you!               3 jump 7
          leave loop                    4 jump 6
        else                            5 do move 10
          do move 10                    6 jump 1
        end                             7 stop
      end                               8 do play meow
      stop                              script Mouse
      do play meow                      1 jump 3
    script Mouse                        2 do hide
    1 jump 3                            3 do squeak
    2 do hide                           4 jump 2
    3 do squeak
    4 jump 2

## Running it

    unflatten [--flatten] [--output FILE] [SAVE]

The built program is tmp/main, and it needs the folder main.foreign beside it. It reads SAVE, or standard
input if that's left out or is `-`. It prints the result unless you name a FILE, and its reports go to
standard error.

| Exit code | What happened |
|-|-|
| 0 | Nothing had to be kept. |
| 1 | A script was kept, or some text before the first one was. |
| 2 | The run was refused. The arguments are wrong, the input can't be read or has text but no `script` line, or an output leads to the input itself. |
| 3 | Output was lost, or FILE couldn't be written. |

The runtime exits with 102 if the input itself doesn't fit in memory, and with 101 if `--help` can't be
written.

Each script begins with a heading, such as `script Cat`. One UTF-8 byte order mark at the very start of
the input is skipped, and anywhere else it's ordinary text. Other text before the first heading is printed
first, byte for byte, from its first line that isn't empty. It gets one report, and the scripts after it
are converted as usual.

    unflatten: line 3: the text before the first script is kept as it is

## Saving an edit
`--flatten` reads what recovery prints, edited or not. A script is steps if its first non-empty line after
the heading begins with a digit, and it's then copied byte for byte. A damaged one is reported and counts
as kept, but a tangled one like the mouse's passes in silence. Any other script is blocks, and gets the
steps that the old Python module gives it.
- Only `else` and `end` decide the nesting. Spaces and tabs mean nothing before a block, an `else` or
  an `end`, or after one that has no slot. A line of only those is skipped. A heading is never indented.
- A slot is all that follows the one space after `do`, `if`, `repeat` or `until`, and is kept exactly.

A script with a mistake is printed byte for byte, and the others are still flattened. Only its first
mistake is reported, with the heading's line and then its own:

    unflatten: line 1: "Cat" is kept as blocks: an end has no block, on line 7

| Reason | What's wrong |
|-|-|
| `a line can't be read` | Unknown words, an empty name or slot, a CR inside a line, or text that isn't UTF-8 |
| `an else has no if` | The innermost open block isn't an `if`, or already has an `else`, or none is open |
| `an end has no block` | No block is open |
| `a block has no end` | The script ends first. The line is the innermost open block's |
| `a block needs a loop around it` | A `leave loop` or a `next turn` is in no loop |
| `its blocks are nested more than 1,000 deep` | The line opens level 1,001 |

Each script's new steps are recovered before they're printed. If they'd be kept as too deep, the script
is kept as blocks, since `its steps couldn't be opened again`. It's also kept if the old module fails or
memory runs out. If the steps come back as different blocks (see below), they're printed, with a notice
that doesn't change the exit code:

    unflatten: line 1: "Cat" will open again as other blocks that play the same

## Writing to a file
Use `--output FILE` and not `> FILE`, since the shell empties a file before anything is checked, even if
it's the input. FILE gets what would have been printed, with the same reports and exit code. It's created,
or replaced without asking, in one go after the last script, so a regular file is never left half written.
`--output -` is the same as leaving the option out.

FILE keeps its permissions, and if it's a symbolic link, the file that it leads to is replaced. But **a
user other than root who replaces someone else's FILE becomes its owner**, which can lock a child out of
her game.

**Don't pipe into `--output`.** Input that was cut short can't be told from an edit, so if the command
before it fails partway, FILE gets part of a game. Write a file first, check that command's exit code,
and then name the file.

### When FILE isn't written
Recovery writes FILE with the kept scripts in it, even if all of them are tangled. `--flatten` writes it
even after the notice of other blocks. But FILE isn't written if the run is refused, or in these cases:

| Case | Exit code | The last report |
|-|-|-|
| `--flatten` kept something. | 1 | `"FILE" wasn't written` |
| `--flatten` seems to have been forgotten. | 1 | `"FILE" wasn't written: blocks need --flatten` |
| The input is empty. A heading alone is still a script. | 2 | `"FILE" wasn't written: there are no scripts` |
| FILE is the input, or a stream that leads to it. | 2 | `the output would go into the save itself` |
| The input is one of FILE's hidden files (see below). | 2 | `"FILE" wasn't written: that would remove the save, which an earlier run left behind` |
| FILE is regular, and standard error leads to it. | 2 | There is none, since it would change FILE. |
| FILE can't be written. | 3 | `"FILE" can't be written:` and the reason |

`--flatten` seems to have been forgotten if not one block was recovered, and in some script the first
non-empty line after the heading doesn't begin with a digit. So **blocks that are mixed with steps that
can be recovered are still written**. This check only protects a FILE that's regular or absent.

### Rarer cases
A pipe, a device or an open stream is written to, and isn't replaced. So `--output /dev/stdout > log 2>&1`
puts both the result and the reports in log, and `--output /dev/fd/3 3>> log` adds the result to whatever
log holds.

A run that's killed may leave a hidden file beside FILE, such as `.game.blocks.827b58246f6ada35.saving~`,
which the next run that tries that FILE removes. Until then you can print it, or write it to another FILE.
NOTES.md has the finer rules.

## Blocks and their steps
Steps are numbered from 1 in each script. A jump to one past the last step ends the script.

| Block | Its steps |
|-|-|
| `do ACTION` | `do ACTION` |
| `stop` | `stop` |
| `if C` A `end` | `jump END unless C`, A |
| `if C` A `else` B `end` | `jump ELSE unless C`, A, `jump END`, B |
| `repeat N` A `end` | `count N`, `jump END when counted`, A, `jump TOP` |
| `until C` A `end` | `jump END if C`, A, `jump TOP` |
| `forever` A `end` | A, `jump TOP` |
| `leave loop` | `jump END`, of the innermost loop |
| `next turn` | `jump TOP`, of the innermost loop |

END is the step after the block, and ELSE is where B begins. TOP is the loop's test, or the first
step of a `forever`.

### An `else` or an inner loop
These have the same steps, so a save can't say which the child built:

    forever                 forever
      if c                    forever
        do a                    if c
      else                        do a
        do b                      leave loop
        next turn               end
      end                       do b
      do z                    end
    end                       do z
                            end

A jump back to the start of a `forever` is read as a `next turn`, unless it can close an inner
`forever` that has a `leave loop`. That loop is then the first block of the outer one. The `else` that
ends in `next turn` is printed in its place just when both of these hold:
- The inner loop has exactly one `leave loop` of its own.
- That is the last block, but not the only one, of an `if` that has no `else` and lies directly in the
  inner loop.

The rule holds at every level, so any number of such elses in a row come back side by side. A child
who did build such an inner loop gets the `else`, which plays the same. Recovery doesn't say when
there was a choice. Its limit of 1,000 deep is on the blocks that this rule gives.

## How sure it is

### What is proved
These hold for every input. The proofs don't cover any Python code, or running out of memory or stack,
and they take the standard library's word for reading, splitting lines, escaping and writing.

- **Recovered blocks flatten to exactly the saved steps.** They hold every action, once and in order,
  even one that can never run.
- **A script that was built from blocks is never called damaged or tangled,** so long as its name and
  slots aren't empty and have no CR or LF. With at most 1,000 steps, it's never called too deep either.
  The search for blocks always ends.
- **Scripts are read as they were written.** The input that was named is cut before each heading and
  nowhere else. Steps are loaded, and blocks are read, just when they're well formed, and with no change.
- **`--flatten` prints the old module's answer** for a script's blocks, with a notice just when they would
  open again differently. It copies steps, and passes them in silence only if they load.
- **Every script is printed once and in order,** unless output is lost. A kept one is printed byte for
  byte, and gets one report, with its line and the true reason. Text before the first script is printed
  first, byte for byte, and gets one report too. Nothing else but `--help` goes to standard output.
- **No file but FILE is written,** and only after it's been checked against the input. It's never written
  from an input with no scripts, or by `--flatten` if anything was kept. Recovery holds a finished result
  back just when FILE would be replaced and `--flatten` seems to have been forgotten.
- **The exit code is as the tables above say** for all that the command finds, given the right arguments.
- No index, sum or contract in the command's own code can fail, and the work on each script can be
  stopped without stopping the rest.

### What is checked on every run
Turning blocks into text isn't proved. So in recovery, the old module flattens the very text that's about
to be printed, and the script is kept unless that gives the saved steps. With `--flatten`, the new steps
are recovered before they're printed, which shows that they'll open again, but wouldn't notice a lost
block. It's proved that neither check can be skipped.

### What is only tested
- The proofs rest on descriptions of the old module. Random scripts and damaged saves test that those
  match it, that it accepts the blocks that are printed, and that its steps play as their blocks do.
- A save comes back from a round with no edits, `--flatten` loses no block, and the old loader loads what
  it gives. The built program is run on 5,000 random scripts, before and after random edits.
- Models check which blocks are chosen when several have the same steps, how deep they are, and which
  mistake is reported. They try every small script, and 120,000 random ones for the choice of blocks.
- Long scripts aren't refused without cause. The tests try 210,000 steps, and blocks 1,000 deep.
- If memory runs out or Python dies, only that script is kept. A stand-in plays the dying Python.
  `--flatten --output` holds the whole new save in memory, so it runs short sooner.
- FILE gets the very bytes that would have been printed, and is never half written. A kill, a power cut, a
  failing disk and a second run are simulated, and links, permissions and pipes are tried for real.
- Telling what kind of file FILE is, adding to the file behind a descriptor, and noticing that an output
  leads to the input or would remove it, are tried on real files.
- Tests also cover the wording of the messages, the line or step that a reason points to, and the exit
  code for wrong arguments.

To check all of this yourself, run `stet prove --thorough` and `stet test --thorough --scripts`.

## Where the code is
| Place | What it does |
|-|-|
| src/main.stet | It reads the options and the input, and has the rules for the whole program. |
| src/clashes.stet | It checks that the run won't harm its input or FILE. |
| src/inputs.stet | It cuts the input into scripts, and loads their steps. |
| src/conversion.stet | It takes each script in turn, and reports any notice from src/outcomes.stet. |
| src/recovery.stet | It recovers one script, whose blocks src/nesting.stet finds. |
| src/flattening.stet | It flattens one script, whose blocks src/edits.stet reads. |
| src/isolation.stet | It runs the work on one script in a task of its own. |
| src/delivery.stet | It sends the result to standard output, or to FILE by way of src/output_file.stet. |
| src/failures.stet | It lists every reason that a run stops short, or doesn't write FILE. |
| legacy/flat_saves.py | This is the old module. It runs in a sandbox, with no access to your files or the network. |

The claims use three descriptions, which share only types with the command. src/block_steps.stet has the
steps of each block, src/save_text.stet has how a save is spelled, and src/block_text.stet has how edited
blocks are written. The longer proofs are in src/proofs/.

Each module's tests are beside it. Those in src/command/ run the whole command on a simulated machine,
and the scripts in test/ run the built program on the real one.
