// Writes the FILE that --output names, and finds out beforehand what that would do.
import file_details
import file_trees
import io
import system

// A hidden name has room for at least this much of FILE's own.
const never_cut_bytes = 200

// Appending opens the file each time, so short scripts are gathered up to this size first.
const max_batch_bytes = 65_536

// Appending asks for the mode to create a missing file with. A descriptor's file is already there,
// so this is just the usual one, which a shell's `>>` would give.
const new_file_mode = 0o666

const owner_may_write = 0o200

pub const standard_input: Path = "/dev/stdin"
pub const standard_output: Path = "/dev/stdout"
pub const standard_error: Path = "/dev/stderr"

// What FILE can be, and what writing does to each.
pub table Kind     | is_replaced: Bool {
  // A regular file, or one that's absent. It's replaced in one go.
  regular          | true
  // It's written to in order. A folder ends up here too, and can't be written.
  pipe_or_device   | false
  // A stream such as /dev/stdout. It's written to in order, if it's open to write.
  open_stream      | false
  // A stream such as /dev/fd/3, which is open to write to a regular file of its own. It's appended
  // to, since `io.save_or_print` would refuse it unless that file were empty.
  spare_descriptor | false
}

pub fn kind_of(file: Path) -> Kind {
  // If the system won't say what's there, the file gets the care that a regular one does.
  target = io.stat(file)?.kind catch _ { none }
  entry = file_details.metadata(file, follow: false) catch _ { none }

  if entry is some(link) and link.kind is :link and is_open_stream(file) {
    // A descriptor's link has the permissions that it was opened with.
    is_writable = (link.mode & owner_may_write) != 0
    is_spare = target == :file and is_writable and has_own_file(file)
    return if is_spare { :spare_descriptor } else { :open_stream }
  }

  if target is none | some(:file) { :regular } else { :pipe_or_device }
}

// Says whether a stream's file is known not to be a standard stream's too.
fn has_own_file(stream: Path) -> Bool {
  [standard_input, standard_output, standard_error].all(
    other => not io.is_same_file(stream, other)
  ) catch _ {
    false
  }
}

// Says whether a link is a descriptor, as /dev/fd/3 is, or leads straight to one or to /dev/stdout
// or /dev/stderr. The limits don't let a longer chain of links be read.
fn is_open_stream(link: Path) -> Bool {
  // A descriptor is the one kind of link that the runtime won't read.
  target = file_details.link_target(link).utf8_lossy() catch e { return e.reason is :denied }
  target is "/dev/stdout" | "/dev/stderr" or target.cut_last('/').0 is "/dev/fd" | "/proc/self/fd"
}

// Writes what `fill` adds. A FILE that's replaced is left as it was if `fill` fails.
pub fn write<E>(file: Path, kind: Kind, fill: fn(fn([u8]) fails io.Error) fails E | io.Error) {
  claim never uses files except [files.read, io.save_or_print, file_details.append]
  claim before io.save_or_print(written) { identical(written, file) }

  // Unless it's appended to, it's written just when the library says so.
  claim kind is :spare_descriptor or succeeds == (io.save_or_print returned _)

  match kind {
    :regular | :pipe_or_device | :open_stream => io.save_or_print(file, fill)
    :spare_descriptor => append_in_batches(file, fill)
  }
}

fn append_in_batches<E>(file: Path, fill: fn(fn([u8]) fails io.Error) fails E | io.Error) {
  var batch = List<u8>()
  fill(part => if batch.size + part.size <= max_batch_bytes {
    batch.extend(part)
  } else {
    append(file, batch)
    append(file, part)
    batch.clear()
  })

  append(file, batch)
}

fn append(file: Path, bytes: [u8]) { file_details.append(file, bytes, new_file_mode) }

// Says whether the input is one of the hidden files that FILE is gathered in. Replacing FILE takes
// such a file for a killed run's leftover, and removes it.
pub fn would_remove(file: Path, input: Path) -> Bool {
  real_input = io.real_path(input) catch _ { input.display() }
  name = system.raw_name_bytes(real_input.cut_last('/').1 else real_input)
  if not file_trees.is_unfinished(name) { return false }

  // A link that can't be resolved isn't replaced.
  target = file_details.resolve_link(file) catch _ { return false }
  own_name = target.name() else return false
  if not is_named_after(name, own_name.bytes) { return false }

  // This handle only lets FILE's own hidden names be looked up, so the library has the last word.
  // If the folder can't be opened, FILE can't be written either.
  :ok(folder) = FileInfo.open_parent(target, :read) else return false
  :ok(hidden) = FileInfo.stat(folder.entry(name), false) else return false
  given = (io.stat(input) catch _ { none }) else return false
  given.device == hidden.device and given.inode == hidden.inode
}

// The runtime logs each lookup of any other name, so this sifts those out first. A hidden name is
// like .game.blocks.827b58246f6ada35.saving~, with FILE's name cut short if it's very long.
fn is_named_after(name: [u8], file_name: [u8]) -> Bool {
  shown = name.strip_prefix(".")?.cut_last('.').0.cut_last('.').0 else return false
  shown == file_name or (shown.size > never_cut_bytes and file_name.starts_with(shown))
}
