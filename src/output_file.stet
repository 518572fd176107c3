// Writes the FILE that --output names, and finds out beforehand what that would do.
import file_details
import file_trees
import io
import system

// A hidden name has room for at least this much of FILE's own.
const never_cut_bytes = 200

// Appending opens the file each time, so short scripts are gathered up to this size first.
const max_batch_bytes = 65_536

pub const standard_input: Path = "/dev/stdin"
pub const standard_output: Path = "/dev/stdout"
pub const standard_error: Path = "/dev/stderr"

// Writes what `fill` adds. A FILE that's replaced is left as it was if `fill` fails.
pub fn write<E>(file: Path, fill: fn(fn([u8]) fails io.Error) fails E | io.Error) {
  claim never uses files except [files.read, io.save_or_print, file_details.append]
  claim before io.save_or_print(written) { identical(written, file) }

  // Unless it's appended to, it's written just when the library says so.
  claim needs_appending returned true or succeeds == (io.save_or_print returned _)

  if not needs_appending(file) { return io.save_or_print(file, fill) }

  var batch = List<u8>()
  fill(part => if batch.size + part.size <= max_batch_bytes {
    batch.extend(part)
  } else {
    append(file, batch)
    append(file, part)
    batch.clear()
  })

  append(file, batch)
}

fn append(file: Path, bytes: [u8]) { file_details.append(file, bytes, 0o666) }

// Says whether FILE is a stream that's open to write to a regular file, which `io.save_or_print`
// refuses unless that's empty, or is a standard stream's too.
fn needs_appending(file: Path) -> Bool {
  {
    // A descriptor's link has the permissions that it was opened with.
    is_open_stream(file)
      and io.stat(file)?.kind == :file
      and file_details.metadata(file, follow: false) is some(link)
      and (link.mode & 0o200) != 0
      and not io.is_same_file(file, standard_input)
      and not io.is_same_file(file, standard_output)
      and not io.is_same_file(file, standard_error)
  } catch _ {
    false
  }
}

// Says whether FILE is regular or absent, and so is replaced. A pipe, a device or an open stream is
// only written to.
pub fn is_replaced(file: Path) -> Bool {
  // If the system won't say, the file gets the care that a regular one does.
  kind = io.stat(file)?.kind catch _ { none }
  kind is none | some(:file) and not is_open_stream(file)
}

// Says whether FILE is a descriptor, as /dev/fd/3 is, or a link straight to one or to /dev/stdout
// or /dev/stderr. The limits don't let a longer chain of links be read.
fn is_open_stream(file: Path) -> Bool {
  is_link = (io.stat_no_follow(file)?.kind == :link) catch _ { false }
  if not is_link { return false }

  // A descriptor is the one kind of link that the runtime won't read.
  target = file_details.link_target(file).utf8_lossy() catch e { return e.reason is :denied }
  target is "/dev/stdout" | "/dev/stderr" or target.cut_last('/').0 is "/dev/fd" | "/proc/self/fd"
}

// Says whether the input is one of the hidden files that FILE is gathered in. Writing FILE takes
// such a file for a killed run's leftover, and removes it.
pub fn would_remove(file: Path, input: Path) -> Bool {
  real_input = io.real_path(input) catch _ { input.display() }
  name = system.raw_name_bytes(real_input.cut_last('/').1 else real_input)
  if not file_trees.is_unfinished(name) or not is_replaced(file) { return false }

  // A link that can't be resolved isn't replaced.
  target = file_details.resolve_link(file) catch _ { return false }
  own_name = target.name() else return false
  if not is_named_after(name, own_name.bytes) { return false }

  // This handle only lets FILE's own hidden names be looked up, so the library has the last word.
  // If the folder can't be opened, FILE can't be written either.
  :ok(folder) = FileInfo.open_parent(target, :read) else return false
  :ok(hidden) = FileInfo.stat(folder.entry(name), false) else return false
  given = (io.stat(input) catch _ { none }) else return false
  given.device == hidden.device and given.inode == hidden.inode
}

// The runtime logs each lookup of any other name, so this sifts those out first. A hidden name is
// like .game.blocks.827b58246f6ada35.saving~, with FILE's name cut short if it's very long.
fn is_named_after(name: [u8], file_name: [u8]) -> Bool {
  shown = name.strip_prefix(".")?.cut_last('.').0.cut_last('.').0 else return false
  shown == file_name or (shown.size > never_cut_bytes and file_name.starts_with(shown))
}
