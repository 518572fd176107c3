// Finds out, before anything is read or written, whether a run would harm its input or FILE.
import cli
import file_details
import file_trees
import io
import system
import ./failures { Failure }
import ./output_file { standard_error, standard_output }

// A hidden name has room for at least this much of FILE's own.
const never_cut_bytes = 200

spec fn is_apart(written: Path, file: Path) -> Bool {
  any leads_to(first, second) returned false {
    identical(first, written) and identical(second, file)
  }
}

spec fn is_never_replaced(file: Path) -> Bool {
  any output_file.kind_of(asked) returned kind { identical(asked, file) and kind is not :regular }
}

spec fn spares(written: Path, input: Path) -> Bool {
  any would_remove(first, second) returned false {
    identical(first, written) and identical(second, input)
  }
}

// Says whether FILE has been compared with the input. If it would be replaced, so have its hidden
// files, and it's been compared with standard error too.
pub spec fn is_cleared(file: Path, input: Path) -> Bool {
  is_apart(file, input)
    and (is_never_replaced(file) or (spares(file, input) and is_apart(standard_error, file)))
}

pub spec fn is_any_found() -> Bool { leads_to returned true or would_remove returned true }

// Fails if the command's output would change or remove its input, or its reports would change FILE.
pub fn check(input: Path, output: cli.File?) {
  // It's the command's own outputs that are compared with the input, and standard error with FILE.
  claim before leads_to(written, file) {
    if identical(file, input) {
      identical(written, standard_output)
        or identical(written, standard_error)
        or identical(output?.path(), written)
    } else {
      identical(written, standard_error) and identical(output?.path(), file)
    }
  }

  claim fails == is_any_found()
  claim if succeeds and output is some(file) { is_cleared(file.path(), input) }

  if leads_to(standard_error, input) { fail Failure.reports_would_harm }

  // Only a FILE that's replaced has hidden files. Any other may also be where the reports go.
  replaced = if output is some(file) and output_file.kind_of(file.path()).is_replaced {
    output
  } else {
    none
  }

  if replaced is some(file) and leads_to(standard_error, file.path()) {
    fail Failure.reports_would_harm
  }

  if leads_to(standard_output, input) or (output is some(file) and leads_to(file.path(), input)) {
    fail Failure.output_is_input
  }

  if replaced is some(file) and would_remove(file.path(), input) {
    fail Failure.withheld(file.text(), :input_is_leftover)
  }
}

// Says whether what's written to one path would go to the file at the other, as in
// `unflatten x >> x`. A terminal may be both input and output, so only a regular file counts.
fn leads_to(written: Path, file: Path) -> Bool {
  claim if result {
    any io.is_same_file(first, second) returned true {
      identical(first, written) and identical(second, file)
    }
  }

  // If the system won't say, the command goes on. A file that can't be used is reported later.
  is_file = (io.stat(written)?.kind == :file) catch _ { false }
  is_file and (io.is_same_file(written, file) catch _ { false })
}

// Says whether the input is one of the hidden files that FILE is gathered in. Replacing FILE takes
// such a file for a killed run's leftover, and removes it.
fn would_remove(file: Path, input: Path) -> Bool {
  real_input = io.real_path(input) catch _ { input.display() }
  name = system.raw_name_bytes(real_input.cut_last('/').1 else real_input)
  if not file_trees.is_unfinished(name) { return false }

  // A link that can't be resolved isn't replaced.
  target = file_details.resolve_link(file) catch _ { return false }
  own_name = target.name() else return false
  if not is_named_after(name, own_name.bytes) { return false }

  // This handle only lets FILE's own hidden names be looked up, so the library has the last word.
  // If the folder can't be opened, FILE can't be written either.
  :ok(folder) = FileInfo.open_parent(target, :read) else return false
  :ok(hidden) = FileInfo.stat(folder.entry(name), false) else return false
  given = (io.stat(input) catch _ { none }) else return false
  given.device == hidden.device and given.inode == hidden.inode
}

// The runtime logs each lookup of any other name, so this sifts those out first. A hidden name is
// like .game.blocks.827b58246f6ada35.saving~, with FILE's name cut short if it's very long.
fn is_named_after(name: [u8], file_name: [u8]) -> Bool {
  shown = name.strip_prefix(".")?.cut_last('.').0.cut_last('.').0 else return false
  shown == file_name or (shown.size > never_cut_bytes and file_name.starts_with(shown))
}
