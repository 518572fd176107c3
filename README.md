# Jumps Back Into Blocks

The platform's early saves flattened children's blocks into numbered steps and jumps, and the old
Python loader could only give those steps back. `unflatten` replaces that loader. It prints each
script as nested blocks, once the old module has flattened those blocks to the saved steps again.
With `--flatten`, it turns those blocks back into a save, so that a child can keep her edits.

## Running it
Building needs Python 3.11 or later and a C compiler. The program is tmp/main, and it needs the
folder main.foreign beside it. With no file, or with `-`, it reads standard input.

    stet build
    tmp/main examples/chase.save

The save is on the left, and what's printed is on the right:

    script Cat                          script Cat
    1 count 3                             repeat 3
    2 jump 9 when counted                   if touching mouse
    3 jump 7 unless touching mouse            do say Got you!
    4 do say Got you!                         leave loop
    5 jump 9                                else
    6 jump 8                                  do move 10
    7 do move 10                            end
    8 jump 2                              end
    9 stop                                stop
    10 do play meow                       do play meow
    script Mouse                        script Mouse
    1 jump 3                            1 jump 3
    2 do hide                           2 do hide
    3 do squeak                         3 do squeak
    4 jump 2                            4 jump 2

The cat's meow can never run, and is still there. The mouse jumps into the middle of a loop, so its
script is kept as it was saved, and standard error says:

    unflatten: line 12: "Mouse" is kept as steps: its jumps can't be nested, at step 1

One UTF-8 byte order mark at the very start is skipped. Anywhere else it's ordinary text. Other text
before the first `script` line, such as a script whose heading is damaged, is printed first, byte for
byte, from its first line that isn't empty. The scripts after it are recovered as usual, and it gets
one report:

    unflatten: line 3: the text before the first script is kept as it is

The exit code is 0 if everything was recovered, 1 if a script or such text was kept, and 3 if output
was lost. It's 2 if the arguments are wrong, the input can't be read or has text but no `script` line,
or standard output or standard error leads to the save itself. Don't write `unflatten x > x`, since
the shell empties x before the command starts. The runtime exits with 102 if the save itself doesn't
fit in memory, and with 101 if `--help` can't be written.

## Writing to a file
`> game.save` empties a working save before anything is checked, so use `--output FILE` instead. What
would have been printed goes to FILE, with the same reports and exit code. FILE is created, or replaced
without asking, in one go after the last script, so a regular file is never left half written. It keeps
its permissions, and if it's a symbolic link, the file that it leads to is replaced. `--output -` is the
same as leaving the option out. A user other than root who replaces someone else's FILE becomes its
owner, which can lock a child out of her game.

| Exit code | Recovery | `--flatten` |
|-|-|-|
| 0 | FILE is written | FILE is written, even after the notice of other blocks |
| 1 | FILE is written, with the kept scripts in it, unless blocks need `--flatten` | Nothing is written or printed |
| 2 | Nothing is written | Nothing is written |
| 3 | FILE couldn't be written | FILE couldn't be written |

When `--flatten` exits 1, or FILE can't be written, the last report says so:

    unflatten: "game.save" wasn't written
    unflatten: "missing/game.blocks" can't be written: no such file or folder

In case `--flatten` was forgotten, recovery leaves a regular or absent FILE alone if not one block was
recovered, and in some script the first non-empty line after the heading doesn't begin with a digit. It
prints no script and exits 1, and after the usual reports it says:

    unflatten: "game.save" wasn't written: blocks need --flatten

Any other result is written, even if all of its scripts are tangled, and so is a pipe, a device or an
open stream. So **blocks that are mixed with steps that can be recovered are still written**.

An empty save is refused with exit code 2, in both directions, whether or not FILE exists. A heading
alone is still a script.

    unflatten: "game.save" wasn't written: there are no scripts

Input that was cut short later on can't be told from an edit, so it's taken as given, and replaces FILE.
So **don't pipe into `--output`**: if the command before it fails partway, FILE gets part of a game.
Write a file first, check that command's exit code, and then name the file.

The input is never changed, so a FILE that is the input, or an open stream that leads to it, is refused
with exit code 2. So is a regular FILE that standard error leads to, without a message. An open stream
isn't replaced, so `--output /dev/stdout > log 2>&1` puts both the result and the reports in log.
`--output /dev/fd/3 3>> log` adds the result to whatever log holds.

A run that's killed may leave a hidden file beside FILE, such as `.game.blocks.827b58246f6ada35.saving~`,
which the next run with that FILE removes. If it's that run's input, the run is refused with exit code 2.
You can still print it, or write it to another FILE.

    unflatten: "game.blocks" wasn't written: that would remove the save, which an earlier run left behind

## Saving an edit
`unflatten --flatten [SAVE]` reads what the command prints, edited or not, and prints a save. Here is
a whole round, in which the cat chases forever instead of three times. Any editor will do for `sed`.

    tmp/main examples/chase.save --output chase.blocks         # recover
    sed 's/repeat 3/forever/' chase.blocks > edited.blocks     # edit
    tmp/main --flatten edited.blocks --output new.save         # flatten

edited.blocks is on the left, and new.save is on the right. `tmp/main new.save` opens it again.

    script Cat                          script Cat
      forever                           1 jump 5 unless touching mouse
        if touching mouse               2 do say Got you!
          do say Got you!               3 jump 7
          leave loop                    4 jump 6
        else                            5 do move 10
          do move 10                    6 jump 1
        end                             7 stop
      end                               8 do play meow
      stop                              script Mouse
      do play meow                      1 jump 3
    script Mouse                        2 do hide
    1 jump 3                            3 do squeak
    2 do hide                           4 jump 2
    3 do squeak
    4 jump 2

The input is read and cut into scripts as a save is, and the exit codes are the same. A script is
steps if its first non-empty line after the heading begins with a digit. It's copied byte for byte. A
damaged one is reported and counts as kept, but a tangled one like the mouse's passes in silence. Any
other script is blocks, and gets the steps that the old module gives:
- Only `else` and `end` decide the nesting. Spaces and tabs mean nothing before a block, an `else` or
  an `end`, or after one that has no slot. A line of only those is skipped. A heading is never indented.
- A slot is all that follows the one space after `do`, `if`, `repeat` or `until`, and is kept exactly.

A script with a mistake is printed byte for byte, and the others are still flattened. Only its first
mistake is reported, with the heading's line and then its own:

    unflatten: line 1: "Cat" is kept as blocks: an end has no block, on line 7

| Reason | What's wrong |
|-|-|
| `a line can't be read` | Unknown words, an empty name or slot, a CR inside a line, or text that isn't UTF-8 |
| `an else has no if` | The innermost open block isn't an `if`, or already has an `else`, or none is open |
| `an end has no block` | No block is open |
| `a block has no end` | The script ends first. The line is the innermost open block's |
| `a block needs a loop around it` | A `leave loop` or a `next turn` is in no loop |
| `its blocks are nested more than 1,000 deep` | The line opens level 1,001 |

Each script's new steps are recovered before they're printed. If they'd be kept as too deep, the script
is kept as blocks, since `its steps couldn't be opened again`. It's also kept if the old module fails or
memory runs out. If the steps come back as different blocks (see below), they're printed, with a notice
that doesn't change the exit code:

    unflatten: line 1: "Cat" will open again as other blocks that play the same

## Blocks and their steps
Steps are numbered from 1 in each script. A jump to one past the last step ends the script.

| Block | Its steps |
|-|-|
| `do ACTION` | `do ACTION` |
| `stop` | `stop` |
| `if C` A `end` | `jump END unless C`, A |
| `if C` A `else` B `end` | `jump ELSE unless C`, A, `jump END`, B |
| `repeat N` A `end` | `count N`, `jump END when counted`, A, `jump TOP` |
| `until C` A `end` | `jump END if C`, A, `jump TOP` |
| `forever` A `end` | A, `jump TOP` |
| `leave loop` | `jump END`, of the innermost loop |
| `next turn` | `jump TOP`, of the innermost loop |

END is the step after the block, and ELSE is where B begins. TOP is the loop's test, or the first
step of a `forever`.

### An `else` or an inner loop
These have the same steps, so a save can't say which the child built:

    forever                 forever
      if c                    forever
        do a                    if c
      else                        do a
        do b                      leave loop
        next turn               end
      end                       do b
      do z                    end
    end                       do z
                            end

A jump back to the start of a `forever` is read as a `next turn`, unless it can close an inner
`forever` that has a `leave loop`. That loop is then the first block of the outer one. The `else` that
ends in `next turn` is printed in its place just when both of these hold:
- The inner loop has exactly one `leave loop` of its own.
- That is the last block, but not the only one, of an `if` that has no `else` and lies directly in the
  inner loop.

The rule holds at every level, so any number of such elses in a row come back side by side. A child
who did build such an inner loop gets the `else`, which plays the same. Recovery doesn't say when
there was a choice. Its limit of 1,000 deep is on the blocks that this rule gives.

### Where the code is
The old module is legacy/flat_saves.py, which runs in a sandbox with no access to your files or the
network. src/nesting.stet finds the blocks, and src/recovery.stet has them checked. For `--flatten`,
src/edits.stet reads the blocks, and src/flattening.stet has them flattened and recovered again.
src/output_file.stet finds out what kind of file FILE is, and writes it.

## How sure it is
The claims rest on two descriptions of the old module, which share only types with the command:
src/block_steps.stet has the table above, and src/save_text.stet has how a save is spelled. A third,
src/block_text.stet, has how edited blocks are written. The longer proofs are in src/proofs/.

**Proved:**
- *Reading.* The command reads the file that was named, or else standard input. It refuses what it has
  read just when there's text but no `script` line, and otherwise cuts it before each such line and
  nowhere else. Only one byte order mark at the very start, and the empty lines before any text, are
  dropped.
- *Loading.* A script is loaded just when its bytes spell one out as the old module would, with no
  jump past its end, and it gets that name and those steps. Line endings and empty lines don't count.
- *Recovering.* The recovered blocks flatten to exactly those steps. They hold all of the actions,
  once each and in order, even ones that can never run.
- *Not giving up.* A script that was built from blocks is never reported as damaged or tangled. If it
  has at most 1,000 steps, it's never reported as too deep either. The search for blocks always ends.
  That's for scripts whose name and slots aren't empty, and have no CR or LF.
- *Reading edits.* A script's blocks are read just when it has a name and its lines write blocks out
  with none of the mistakes above. It gets that name and those very blocks, with their slots unchanged.
- *Flattening.* Steps are told from blocks by the rule above. They're copied, and are reported just
  when they don't load or the work on them was stopped. Blocks are handed to the old module as text,
  and what's printed is its answer. They get a notice just when recovery gives back different text.
  Turning the child's blocks into that text, with none lost or changed, is only tested.
- *Printing.* Unless output is lost, every script in the bytes that were read is printed, once and in
  order. One that isn't recovered or flattened is printed byte for byte. So is any text before the
  first script, which comes first. Only these and `--help` go to standard output. That FILE gets the
  same bytes is only tested.
- *Writing.* The command writes no file but FILE, which takes the place of standard output. The write
  succeeds just when the exit code is 0, or 1 in recovery unless blocks need `--flatten`. It isn't tried
  on 2, or for an input that has no scripts. `--flatten` doesn't try it until every script has passed.
  If anything was kept, it reports that FILE wasn't written. Adding to the file behind a descriptor,
  such as /dev/fd/3, is only tested.
- *Holding back.* Recovery gives up a write that was going well just when FILE would be replaced, some
  script begins as blocks, and no script with more than a heading was recovered.
- *Checking FILE.* FILE and its hidden files are always checked against the input first. So is FILE
  against standard error, if it would be replaced, and only an open stream is ever added to. Finding a
  match, and telling an open stream from a FILE that would be replaced, are only tested.
- *Reporting.* Each kept script that's printed gets one report, with its line, its name (if that's
  UTF-8) and its reason. The reason is what really went wrong with that script. Text before the first
  script gets one report too, with its first line's number.
- *The exit code* is 2 if the input isn't a readable save, or has no scripts to write to FILE, or the
  command finds that an output leads to the input or would remove it, or that standard error leads to a
  FILE that would be replaced. It's 3 if output was lost or FILE couldn't be written. Otherwise, with
  the right arguments, it's 1 if any script or text was kept, and 0 if none was.
- The work on each script can be stopped by itself, as it is when memory runs out or Python dies.
- No index, sum or contract in the command's own code can fail.

These proofs don't cover running out of memory or stack, or any Python code. They take the standard
library's word for reading, splitting lines, escaping and writing.

**Checked on every run:** The old module reads the very text that's about to be printed, and has to
give back the saved script, apart from line endings and empty lines. If it doesn't, the script is
kept as steps. It's proved that this check can't be skipped, and that it compares with the saved
bytes. How blocks are turned into text isn't proved, so in recovery this check is what covers it.

With `--flatten`, recovery is run on the very steps that are about to be printed for a script's blocks,
and has to give blocks. If it doesn't, the script is kept as blocks. It's proved that this check can't
be skipped. It shows that the steps will open again, but wouldn't notice a lost block.

**Only tested:**
- The two descriptions match the old module. Its steps are compared with a model on random scripts,
  and its loader with the new one on damaged saves. Its steps also play as their blocks do.
- The old module accepts the printed blocks, so that a script whose blocks were found isn't kept
  after all.
- Scripts of over 1,000 steps aren't refused as too deep without cause. The tests try 210,000 steps,
  50,000 elses in a row, and each kind of block 1,000 deep. Blocks come back no deeper than they
  were built, but for one exception, which is in NOTES.md.
- Which blocks are chosen when several would give the same steps, and that an `else` is never deeper
  than the inner loop it replaces. Every script of up to seven steps, and 120,000 random ones, are
  compared with a model of the rule.
- A save that's recovered and flattened unedited comes back, and the old loader loads all that
  `--flatten` prints when it exits 0. The built program is run on 5,000 random scripts with odd slots,
  before and after random edits.
- Which mistake is reported, and on which line. Every script of up to five lines, and of up to eight
  from fewer kinds of line, is compared with a model.
- If Python dies, only that script is kept, and it's reported as a crash. The test uses a stand-in.
- If a script needs more memory than the command may use, only that script is kept, and it's reported.
  `--flatten --output` also holds the whole new save in memory, so it runs short sooner.
- FILE gets the very bytes that would have been printed, so the old loader loads all that
  `--flatten --output` writes. That's run on the same 5,000 scripts, and on the largest ones.
- FILE is never half written. A kill, a power cut and a failing disk are simulated at each file
  operation, and so is a second run at the same time. Links, permissions and pipes are tried for real.
- A stream or a FILE that leads to the save is noticed before anything is written, and so is standard
  error that leads to a regular FILE. So is an input that writing FILE would remove, which is tried with
  what real killed runs leave.
- A file behind an open stream keeps what it had, and gets the whole result, or else the exit code is 3.
- The wording of each reason, which damage and which line or step it points to, the other messages,
  and the exit code for wrong arguments.
