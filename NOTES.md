# Notes

## Open questions
- Which should a user hear of first, if she forgot `--flatten` and FILE can't be written either? Recovery
  begins to write before it knows whether a block will come back. So for now it exits 3, and says why
  FILE can't be written. FILE is left alone either way.

## Rules that must always hold
1. A recovered script flattens back to exactly the steps that were saved.
2. No recovered blocks are printed until the old module has flattened them and got the saved steps.
3. In recovery, a script that isn't recovered is printed just as it was saved, and is reported.
4. No block is lost or moved, even one that can never run.
5. A script that was built from blocks is never reported as one whose jumps can't be nested.
6. Every script that has a heading comes out once, in its place, whatever comes before it and
   whatever is wrong with the others.
7. The input itself is never changed or removed, whether it's a save or blocks.
8. Reading an inner loop as an `else` never loses a script, changes its steps or nests it deeper.
9. Every script that's flattened can be recovered again. Every other is printed just as it was given.
10. Recovering a save that the old loader can load, and flattening the result unedited, gives that
    save back, apart from line endings and empty lines.
11. If `--flatten` exits 0, the old loader can load all that it printed.
12. What a child meant is never guessed. A script with a mistake isn't flattened.
13. A regular FILE that `--output` names ends up with the whole result, or is just as it was, or is
    still absent. It's never left half written.
14. The old loader can load every file that `--flatten --output` writes.
15. `--output` never writes FILE from an input that has no scripts.
16. If recovery gets any block back, FILE gets the whole result, kept scripts included, unless it can't
    be written.

## Other rules
- legacy/flat_saves.py defines the platform's format and blocks.
- An `else` that ends in `next turn` still comes back as an inner loop where README.md's rule doesn't
  give it back, as when its `if` has no blocks before the `else`, or it's the last of an else-if
  chain. Each can add a level, so 1,000 of those in one `forever` are kept as too deep.
- An empty `else` is kept, since it has a step of its own.
- A damaged script is kept and reported as a tangled one is, and the others are still recovered. The
  old loader refused the whole save. Damage is a name or step that can't be read, a step out of
  order, a jump past the end, or text that isn't UTF-8.
- What the old loader can't load is damaged. So a script with an empty slot or a typed line break is
  kept and reported, though the old module would save it.
- A line that doesn't begin with `script` and a space is no heading. So a later script whose heading
  is damaged counts as part of the one before it, and both are kept, with one report.
- A script whose recovered blocks would nest more than 1,000 deep is kept and reported. Python's
  recursion limit kept the old module from saving blocks that deep.
- If the old module fails on a script, Python dies, or there isn't enough memory to recover it, that
  script is kept and reported, and the others are still recovered. The runtime may print a trace
  before the report. The save itself has to fit in memory.
- Lines may end in LF or CR LF, and empty lines are ignored. Blocks are printed with LF.
- An empty save has no scripts, and is only an error with `--output FILE`, whatever kind of file that
  is. A byte order mark alone, or with only empty lines after it, is an empty save.
- Names, actions, conditions and counts are any non-empty text without CR or LF. They're never
  interpreted, and are printed as saved, control characters included. Reports escape those.
- If standard error leads to the save, the command refuses without a message, which would change it.
- Standard output that leads to the save is refused with `--output` too, since the shell may have
  emptied the save.
- Two scripts may have the same name.
- A line of only spaces and tabs is skipped only among blocks, and isn't an empty line. Before the
  first heading it's text that's kept. Straight after a heading it makes the script blocks, so a step
  that follows it can't be read.
- An indented or misspelled heading among blocks is a line that can't be read, in the script before it.
- Words are lower case, and only one space parts them: `Stop`, `leave  loop` and `do` followed by a tab
  can't be read. A slot may be all spaces.
- `--flatten` recovers each script's new steps before it prints them. If the old module fails, Python
  dies or memory runs out during that, the script is kept as blocks with that reason, in recovery's
  words. If recovery keeps them for any other reason, its steps couldn't be opened again.
- A script in steps that there isn't memory to load is copied by `--flatten`, and reported as kept as
  steps. The exit code is 1, since 0 would promise that it loads.
- Blocks that differ only in indentation, skipped lines or line endings aren't "other blocks".
- Messages call the input a save, and the operand SAVE, with `--flatten` too. A misspelled
  option is refused as any unknown one is, and the message suggests the right one.
- `--flatten` doesn't try FILE until every script has passed, so with a kept script it exits 1 even if
  FILE couldn't have been written. It holds the new save in memory until then.
- Recovery gathers its result in a hidden file beside FILE, so it needs no more memory than printing
  does. It stops as soon as that can't be written, and doesn't report the scripts that are left. A run
  that's killed may leave the hidden file behind, and the next one that tries FILE removes it.
- An input that's one of FILE's hidden files is refused before it's read, whatever it holds. That includes
  the numbered ones, from runs that overlapped, which are only removed if runs overlap again. Another
  hard link to one isn't refused, since it stays. One that's piped in can't be recognized. One that's
  only named much like them isn't refused either, though the runtime logs a line about it.
- A heading alone gives no block and isn't blocks, and nor does text before the first script count,
  when recovery decides whether blocks need `--flatten`. A line of only spaces does count as blocks.
- FILE's folder has to exist and be writable, and a FILE that the user may not write isn't replaced. A
  link that leads nowhere gets its file created. Other hard links to FILE keep the old contents.
- A FILE that's a pipe, a device or an open stream such as /dev/stdout is written to, and not replaced.
  Recovery may leave part of a result there, as it may on standard output. A link to a device can't
  be written. If the reports go to the same place, one may come before its script.
- With a descriptor such as /dev/fd/3, the result goes at the end of its file, and the descriptor's own
  position doesn't move. So open it with `3>>` to write more afterwards. If the file isn't empty, it's
  refused with exit code 3 if it's standard input's too, or if it's only open to read and isn't named
  through a link.
- A link straight to an open stream counts as that stream. A longer chain of links can't be told from one
  to the stream's own file, so if that file is regular, the chain is refused wherever that file would be.
  A chain to another descriptor is only written if the file is empty.
