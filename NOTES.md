# Notes

## Rules that must always hold
1. A recovered script flattens back to exactly the steps that were saved, and its blocks aren't printed
   until the old module has flattened them and got those steps.
2. No block is lost or moved, even one that can never run.
3. A script that was built from blocks is never reported as one whose jumps can't be nested.
4. Reading an inner loop as an `else` never loses a script, changes its steps or nests it deeper.
5. Every script that has a heading comes out once, in its place, whatever comes before it and whatever
   is wrong with the others. One that isn't recovered or flattened comes out just as it was given, and
   recovery always reports it.
6. What a child meant is never guessed. A script with a mistake isn't flattened.
7. The input itself is never changed or removed, whether it's a save or blocks.
8. Every script that's flattened can be recovered again.
9. Recovering a save that the old loader can load, and flattening the result unedited, gives that save
   back, apart from line endings and empty lines.
10. The old loader can load all that `--flatten` prints when it exits 0, and every file that it writes.
11. A regular FILE that `--output` names ends up with the whole result, or is just as it was, or is still
    absent. If recovery gets any block back, FILE gets the whole result, kept scripts included, unless it
    can't be written.
12. `--output` never writes FILE from an input that has no scripts.

## Other rules

### Reading the input
- legacy/flat_saves.py defines the platform's format and blocks.
- Lines may end in LF or CR LF, and empty lines are ignored. Blocks are printed with LF.
- An empty save is only an error with `--output FILE`, whatever kind of file that is. A byte order mark
  alone, or with only empty lines after it, is an empty save.
- Names, actions, conditions and counts are any non-empty text without CR or LF. They're never
  interpreted, and are printed as saved, control characters included. Reports escape those.
- Two scripts may have the same name.
- A line that doesn't begin with `script` and a space is no heading. So a later script whose heading is
  damaged or indented counts as part of the one before it, and both are kept, with one report. Among
  blocks, that heading is a line that can't be read.
- A line of only spaces and tabs is skipped only among blocks, and isn't an empty line. Before the first
  heading it's text that's kept. Straight after a heading it makes the script blocks, so a step that
  follows it can't be read.

### Recovering
- A script that the old loader can't load is damaged, and is kept and reported as a tangled one is.
  Damage is a name or step that can't be read, a step out of order, a jump past the end, or text that
  isn't UTF-8. That includes an empty slot or a typed line break, though the old module would save them.
- A script whose recovered blocks would nest more than 1,000 deep is kept and reported. Python's
  recursion limit kept the old module from saving blocks that deep.
- An `else` that ends in `next turn` still comes back as an inner loop where README.md's rule doesn't
  give it back, as when its `if` has no blocks before the `else`, or it's the last of an else-if
  chain. Each can add a level, so 1,000 of those in one `forever` are kept as too deep.
- An empty `else` is kept, since it has a step of its own.
- If the old module fails on a script, that script is kept and reported, as it is when Python dies, which
  is reported as a crash, or when memory runs out. The runtime may print a trace before the report.

### Flattening
- Words are lower case, and only one space parts them: `Stop`, `leave  loop` and `do` followed by a tab
  can't be read. A slot may be all spaces.
- If the old module fails, Python dies or memory runs out while a script's new steps are recovered again,
  the script is kept as blocks with that reason, in recovery's words. If recovery keeps them for any other
  reason, its steps couldn't be opened again.
- A script in steps that there isn't memory to load is copied, and reported as kept as steps. The exit
  code is 1, since 0 would promise that it loads.
- Blocks that differ only in indentation, skipped lines or line endings aren't "other blocks".

### Writing FILE
- `--flatten` doesn't try FILE until every script has passed, so with a kept script it exits 1 even if
  FILE couldn't have been written. A named pipe's reader then goes on waiting, as the pipe is never opened.
- Recovery begins to write at once, so it needs no more memory than printing does. It stops as soon as FILE
  can't be written, and doesn't report the scripts that are left. So if `--flatten` was forgotten and FILE
  can't be written either, it exits 3.
- When recovery decides whether blocks need `--flatten`, a heading alone gives no block and isn't blocks,
  and text before the first script doesn't count. A line of only spaces does count as blocks.
- FILE's folder has to exist and be writable, and a FILE that the user may not write isn't replaced. Some
  that the user may write are left alone with exit code 3 too, such as one with a second hard link in a
  folder that everyone can write.
- A link that leads nowhere gets its file created. Other hard links to FILE keep the old contents.
- A replaced FILE loses its set-ID bits, and a `chmod` during the run is undone.

### Pipes, devices and open streams
- Recovery may leave part of a result in one of these, as it may on standard output. If the reports go to
  the same place, one may come before its script. A link to a device can't be written.
- With a descriptor such as /dev/fd/3, the descriptor's own position doesn't move. So open it with `3>>`
  to write more afterwards. If its file isn't empty, it's refused with exit code 3 if it's standard
  input's too, or if it's only open to read and isn't named through a link.
- A link straight to an open stream counts as that stream. A longer chain of links can't be told from one
  to the stream's own file, so if that file is regular, the chain is refused wherever that file would be.
  A chain to another descriptor is only written if the file is empty.

### Protecting the input
- If standard error leads to the input, the command refuses without a message, which would change it.
- Standard output that leads to the input is refused with `--output` too, since the shell may have
  emptied it.
- An input that's one of FILE's hidden files is refused before it's read, whatever it holds. That includes
  the numbered ones, from runs that overlapped, which are only removed if runs overlap again. Another
  hard link to one isn't refused, since it stays. One that's piped in can't be recognized. One that's
  only named much like them isn't refused either, though the runtime logs a line about it.
