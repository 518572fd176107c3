// The way to the old Python module in legacy/. old_module.py answers the port.
import glue
import ./saves { Script }

pub port OldModule {
  // The loader that this command replaces. Only tests call it, to compare the two.
  load(save: Str) readonly -> List<Script> fails glue.LibraryError
}
