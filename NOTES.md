# Notes

## Open questions
- SPEC.md gives no format for saves and no list of blocks, and no real save came with it. Both are
  made up here, and legacy/flat_saves.py defines them. Do they match the platform's?
- Different blocks can flatten to the same steps, so a save doesn't always say which the child built.
  The command picks one that plays the same. Is that enough, or should it say when there was a choice?

## Rules that must always hold
1. A recovered script flattens back to exactly the steps that were saved.
2. No blocks are printed until the old module has flattened them and got the saved steps.
3. A script that isn't recovered is printed just as it was saved, and is reported.
4. No block is lost or moved, even one that can never run.
5. A script that was built from blocks is never reported as one whose jumps can't be nested.
6. Every script in a save comes out once, in its place, whatever is wrong with the others.
7. The save itself is never changed.
