# Notes

## Open questions
- SPEC.md gives no format for saves and no list of blocks, and no real save came with it. Both are
  made up here, and legacy/flat_saves.py defines them. Do they match the platform's?
- Different blocks can flatten to the same steps, so a save doesn't always say which the child built.
  The command picks one that plays the same. Is that enough, or should it say when there was a choice?
- That choice can be deeper than what the child built. In one `forever`, each `else` that ends in
  `next turn` can come back as one more inner loop, so 1,000 of them in a row are kept and reported as
  too deep. Should the command prefer the `else`? Then some real inner loops would come back as elses.

## Rules that must always hold
1. A recovered script flattens back to exactly the steps that were saved.
2. No blocks are printed until the old module has flattened them and got the saved steps.
3. A script that isn't recovered is printed just as it was saved, and is reported.
4. No block is lost or moved, even one that can never run.
5. A script that was built from blocks is never reported as one whose jumps can't be nested.
6. Every script in a save comes out once, in its place, whatever is wrong with the others.
7. The save itself is never changed.

## Other rules
- Of the readings that give the same steps, a jump back to the start of a `forever` is a `next turn`,
  unless it can close an inner `forever` that has a `leave loop`. So an `else` that ends in
  `next turn` may come back as such an inner loop.
- An empty `else` is kept, since it has a step of its own.
- A damaged script is kept and reported as a tangled one is, and the others are still recovered. The
  old loader refused the whole save. Damage is a name or step that can't be read, a step out of
  order, a jump past the end, or text that isn't UTF-8.
- A script whose recovered blocks would nest more than 1,000 deep is kept and reported. Python's
  recursion limit kept the old module from saving blocks that deep.
- If the old module fails on a script, Python dies, or there isn't enough memory to recover it, that
  script is kept and reported, and the others are still recovered. The runtime may print a trace
  before the report. The save itself has to fit in memory.
- Lines may end in LF or CR LF, and empty lines are ignored. Blocks are printed with LF.
- An empty save has no scripts, and isn't an error. Any text before the first `script` line is.
- Names, actions, conditions and counts are any non-empty text without CR or LF. They're never
  interpreted, and are printed as saved, control characters included. Reports escape those.
- If standard error leads to the save, the command refuses without a message, which would change it.
- Two scripts may have the same name.
