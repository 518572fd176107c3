# Reviews

## 2027-01-09, after `--output` (b10ca8b)

### Bugs
There are two small ones, both about a FILE that's an open stream. I found no wrong blocks or steps, and
no half-written FILE. In both, `steps` holds `script Cat` and `1 stop`.

1. **`--output /dev/stdout` does nothing, without a word, when both streams go to one log.**
   - Input: `unflatten steps --output /dev/stdout > log 2>&1`, as a batch job might run it. `>> log`
     does the same, and so does `--output /dev/stderr 2> log`.
   - Right answer: the blocks in log, and exit 0. NOTES.md says that "an open stream such as /dev/stdout
     is written to, and not replaced". README.md's silent refusal is for a regular FILE, and here nothing
     would be replaced. It works with `--output -`, without the `2>&1`, or with a pipe in place of log.
   - What it did: exit 2, with no blocks and no message.
2. **Another open stream is refused if its file has anything in it.**
   - Input: `echo hi > log; unflatten steps --output /dev/fd/3 3>> log`.
   - Right answer: the blocks after `hi`, and exit 0, by the same line of NOTES.md. That's what
     `--output /dev/stdout >> log` does.
   - What it did: exit 3, with `"/dev/fd/3" can't be written: access is denied`, though the user may
     write it. log is unchanged.

### For the owner to decide
The ticket, README.md or NOTES.md allows each of these, but they could hurt a user. The worst is first.

1. **Empty input wipes a working save, with exit 0.** With a mistyped name,
   `unflatten absent.save | unflatten --flatten --output game.save` left game.save with 0 bytes. Should
   `--flatten` refuse to replace a FILE with no scripts?
2. **Forgetting `--flatten` replaces a working save with one that the old loader refuses.**
   `unflatten game.blocks --output game.save` reports the script as damaged, exits 1, and writes the blocks
   over game.save. That's the harm that the ticket set out to stop. Should recovery leave FILE alone when
   no script at all could be loaded?
3. **The input can be deleted, in spite of rule 7, if it's a killed run's hidden file.** Ctrl-C during
   `unflatten big.save --output k` leaves `.k.….saving~`. Giving that as the input, with `--output k`
   again, writes k and removes the input.
4. **`--flatten --output` can fail for memory where printing works, and then blames good scripts.** With
   `STET_MEMORY=64M`, 300 scripts of 2,000 repeats each (12 MB) print with exit 0. With `--output`, 36 of
   them were kept, since "there isn't enough memory to recover it", and FILE wasn't written.
5. **A script that was built 2 deep can be kept as too deep.** It takes one `forever` around 1,000 of
   `if c`, `else`, `next turn`, `end`, so a child is unlikely to meet it.
6. **Some FILEs don't go as the ticket says.** A link to /dev/null exits 3, as NOTES.md says. It doesn't
   say that a FILE with a second hard link, in a folder like /tmp, exits 3 too, or that a replaced FILE
   loses its set-user-ID and set-group-ID bits.

### What I tried
- The 24 given cases, and README.md's whole round.
- 20,000 random scripts with odd slots (NUL, U+2028, `end`, `script A`), recovered and flattened through
  `--output`, and again with mixed indents and line endings. All matched the old module.
- 3,000 short inputs with up to two bytes or line endings changed, through `--flatten --output`. The old
  loader loaded every file that was written, and FILE was untouched otherwise.
- Each kind of block 1,000 and 1,001 deep, a 200 MB slot, a million steps and 200,000 elses in a row. None
  took over 6 s. Printing 40,000 scripts was as fast as `--output`, at about 1 s.
- FILE as a 255-byte name, a name that isn't UTF-8, a folder, a chain of 30 links, a loop of links, a pipe
  with a slow reader, and the input by other spellings. Also closed streams and a full standard error.
- SIGINT, SIGTERM, SIGHUP and SIGKILL during a run, a limit on file size, and six runs at once on one
  FILE. It was always whole or as it had been.
- Not tried: a FILE or folder that the user may not write, since I ran as root.

## 2027-01-09, a second look at the same code (b8339f4)

### Bugs
I found no new ones. The code hasn't changed, so the two above are still open.

### For the owner to decide
These are in addition to the six above. The worst is first.

1. **Input that's cut short replaces a working save, with exit 0 and no report.** Refusing empty input
   (1 above) wouldn't stop this.
   - Take `script Cat`, `do move 100`, `do hide`, `script Dog`, `do bark`, cut off after `do move 1`.
     `--flatten --output game.save` writes a cat that moves 1, and no dog. Recovery takes a save that's
     cut in the same place, as the old loader does.
   - In `timeout 0.5 unflatten big.save | unflatten --flatten --output game.save`, game.save was left
     with 23,240 of its 150,000 scripts, and the second command exited 0.
   - A cut between lines can't be seen, but the old module and recovery end every line that they write.
     Should a last line with no ending get a notice?
2. **A teacher who saves a child's game can lock her out of it.** game.save belongs to the child, with
   the teachers' group and mode 660. A teacher who may write it, but may not give files away, runs
   `--flatten edited.blocks --output game.save`. It exits 0 in silence, and the mode and group are kept,
   but the teacher is now the owner. Unless the child is in that group, she can't read it. Does "keeps
   its permissions" cover the owner? Root does keep it.
3. **A `chmod` during recovery is undone.** FILE was 644 when `unflatten big.save --output FILE` began,
   was made 600 while it ran, and ended as 644, with exit 0. It takes a save that's large enough to run
   for a moment.
4. **A named pipe's reader waits for ever when `--flatten` exits 1,** since FILE is never opened. With
   `> pipe` it would end.
5. **Two more FILEs that the user may write exit 3,** which NOTES.md doesn't say. One is her own, with
   mode 640 and a group that she isn't in. The other is someone else's, with mode 666, in a folder like
   /tmp. Both are left as they were, and the message says why.

### What I tried
- 2.3 million scripts: all with up to six blocks, counting an `else` as one, and all with six inside a
  `forever`. `repeat` and `stop` were left out. Each was recovered, and its blocks flattened to the old
  module's steps. The notice came just when it opened as other blocks. Only ones with an `else` that ends
  in `next turn` came back deeper, as NOTES.md says.
- Permissions, as root without its power to override them: a read-only or write-only FILE, and folders
  that are read-only, write-only or search-only. Also umasks, access lists, and others' files and links.
- A save and its blocks cut at every byte. Damage was reported just when the old loader refused the save,
  and it loaded every FILE that was flattened. Also saves joined together, UTF-16, and CR line endings.
- Changes during a run: FILE replaced, its link pointed elsewhere, its folder moved or removed, the hidden
  file removed, the input emptied, and a 15 s pause. No FILE was half written.
- The real Python killed 33 times in a run of 150,000 scripts. 16 were kept and reported, and none was
  lost. Under many limits on the command's memory or on Python's, a script that didn't fit was kept.
- Terminals, sockets, non-blocking pipes, a stalled reader of standard error, and the command piped into
  itself. Also odd arguments and file names, no environment, a small stack, few descriptors and busy cores.
