// Finds out what writing the FILE that --output names would do.
import file_details
import file_trees
import io
import system

// A hidden name has room for at least this much of FILE's own.
const never_cut_bytes = 200

// Returns the regular or absent file that would be replaced, which is where any link leads. It's
// none for a pipe, a device or an open stream, even one whose own file is regular.
fn replaced_by(file: Path) -> Path? {
  // A link that a save wouldn't follow, such as one to a stream, is still a link after this.
  target = file_details.resolve_link(file) catch _ { file }

  // If the system won't say, the file gets the care that a regular one does.
  kind = io.stat_no_follow(target)?.kind catch _ { none }
  if kind is none | some(:file) { target } else { none }
}

pub fn is_replaced(file: Path) -> Bool { replaced_by(file) is not none }

// Says whether the input is one of the hidden files that FILE is gathered in. Writing FILE takes
// such a file for a killed run's leftover, and removes it.
pub fn would_remove(file: Path, input: Path) -> Bool {
  target = replaced_by(file) else return false
  real_input = io.real_path(input) catch _ { input.display() }
  name = system.raw_name_bytes(real_input.cut_last('/').1 else real_input)
  own_name = target.name() else return false
  if not may_be_hidden_name(name, own_name.bytes) { return false }

  // This handle only lets FILE's own hidden names be looked up, so the library has the last word.
  // If the folder can't be opened, FILE can't be written either.
  :ok(folder) = FileInfo.open_parent(target, :read) else return false
  :ok(hidden) = FileInfo.stat(folder.entry(name), false) else return false
  given = (io.stat(input) catch _ { none }) else return false
  given.device == hidden.device and given.inode == hidden.inode
}

// The runtime logs each lookup of any other name, so this sifts those out first. A hidden name is
// like .game.blocks.827b58246f6ada35.saving~, with FILE's name cut short if it's very long.
fn may_be_hidden_name(name: [u8], file_name: [u8]) -> Bool {
  shown = name.strip_prefix(".")?.cut_last('.').0.cut_last('.').0 else return false
  is_cut_short = shown.size > never_cut_bytes and file_name.starts_with(shown)
  file_trees.is_unfinished(name) and (shown == file_name or is_cut_short)
}
