// The way to the old Python module in legacy/. old_module.py answers the port.
import glue
import ./inputs { Script }

pub port OldModule {
  // Flattens one script's blocks, and returns the text that a save would hold for it. It takes the
  // blocks as they're printed, so that a mistake in printing them can't get past a check.
  flatten(outline: Str) readonly -> Text fails glue.LibraryError

  // The loader that this command replaces. Only tests call it, to compare the two.
  load(save: Str) readonly -> List<Script> fails glue.LibraryError
}
