# Reviews

## 2027-01-09, after `--output` (b10ca8b)

### Bugs
There are two small ones, both about a FILE that's an open stream. I found no wrong blocks or steps, and
no half-written FILE. In both, `steps` holds `script Cat` and `1 stop`.

1. **`--output /dev/stdout` does nothing, without a word, when both streams go to one log.**
   - Input: `unflatten steps --output /dev/stdout > log 2>&1`, as a batch job might run it. `>> log`
     does the same, and so does `--output /dev/stderr 2> log`.
   - Right answer: the blocks in log, and exit 0. NOTES.md says that "an open stream such as /dev/stdout
     is written to, and not replaced". README.md's silent refusal is for a regular FILE, and here nothing
     would be replaced. It works with `--output -`, without the `2>&1`, or with a pipe in place of log.
   - What it did: exit 2, with no blocks and no message.
2. **Another open stream is refused if its file has anything in it.**
   - Input: `echo hi > log; unflatten steps --output /dev/fd/3 3>> log`.
   - Right answer: the blocks after `hi`, and exit 0, by the same line of NOTES.md. That's what
     `--output /dev/stdout >> log` does.
   - What it did: exit 3, with `"/dev/fd/3" can't be written: access is denied`, though the user may
     write it. log is unchanged.

### For the owner to decide
The ticket, README.md or NOTES.md allows each of these, but they could hurt a user. The worst is first.

1. **Empty input wipes a working save, with exit 0.** With a mistyped name,
   `unflatten absent.save | unflatten --flatten --output game.save` left game.save with 0 bytes. Should
   `--flatten` refuse to replace a FILE with no scripts?
2. **Forgetting `--flatten` replaces a working save with one that the old loader refuses.**
   `unflatten game.blocks --output game.save` reports the script as damaged, exits 1, and writes the blocks
   over game.save. That's the harm that the ticket set out to stop. Should recovery leave FILE alone when
   no script at all could be loaded?
3. **The input can be deleted, in spite of rule 7, if it's a killed run's hidden file.** Ctrl-C during
   `unflatten big.save --output k` leaves `.k.….saving~`. Giving that as the input, with `--output k`
   again, writes k and removes the input.
4. **`--flatten --output` can fail for memory where printing works, and then blames good scripts.** With
   `STET_MEMORY=64M`, 300 scripts of 2,000 repeats each (12 MB) print with exit 0. With `--output`, 36 of
   them were kept, since "there isn't enough memory to recover it", and FILE wasn't written.
5. **A script that was built 2 deep can be kept as too deep.** It takes one `forever` around 1,000 of
   `if c`, `else`, `next turn`, `end`, so a child is unlikely to meet it.
6. **Some FILEs don't go as the ticket says.** A link to /dev/null exits 3, as NOTES.md says. It doesn't
   say that a FILE with a second hard link, in a folder like /tmp, exits 3 too, or that a replaced FILE
   loses its set-user-ID and set-group-ID bits.

### What I tried
- The 24 given cases, and README.md's whole round.
- 20,000 random scripts with odd slots (NUL, U+2028, `end`, `script A`), recovered and flattened through
  `--output`, and again with mixed indents and line endings. All matched the old module.
- 3,000 short inputs with up to two bytes or line endings changed, through `--flatten --output`. The old
  loader loaded every file that was written, and FILE was untouched otherwise.
- Each kind of block 1,000 and 1,001 deep, a 200 MB slot, a million steps and 200,000 elses in a row. None
  took over 6 s. Printing 40,000 scripts was as fast as `--output`, at about 1 s.
- FILE as a 255-byte name, a name that isn't UTF-8, a folder, a chain of 30 links, a loop of links, a pipe
  with a slow reader, and the input by other spellings. Also closed streams and a full standard error.
- SIGINT, SIGTERM, SIGHUP and SIGKILL during a run, a limit on file size, and six runs at once on one
  FILE. It was always whole or as it had been.
- Not tried: a FILE or folder that the user may not write, since I ran as root.
