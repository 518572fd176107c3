// Finds out what kind of file the FILE that --output names is, and writes it in the way that suits.
import file_details
import io

// Appending opens the file each time, so short scripts are gathered up to this size first.
const max_batch_bytes = 65_536

// Appending asks for the mode to create a missing file with. A descriptor's file is already there,
// so this is just the usual one, which a shell's `>>` would give.
const new_file_mode = 0o666

const owner_may_write = 0o200

pub const standard_input: Path = "/dev/stdin"
pub const standard_output: Path = "/dev/stdout"
pub const standard_error: Path = "/dev/stderr"

// What FILE can be, and what writing does to each.
pub table Kind     | is_replaced: Bool {
  // A regular file, or one that's absent. It's replaced in one go.
  regular          | true
  // A named pipe or a device. It's written to in order. A folder counts too, but can't be written.
  pipe_or_device   | false
  // A stream such as /dev/stdout. It's written to in order, if it's open to write.
  open_stream      | false
  // A stream such as /dev/fd/3, which is open to write to a regular file of its own. It's appended
  // to, since `io.save_or_print` would refuse it unless that file were empty.
  spare_descriptor | false
}

pub fn kind_of(file: Path) -> Kind {
  // If the system won't say what's there, the file gets the care that a regular one does.
  target = io.stat(file)?.kind catch _ { none }
  entry = file_details.metadata(file, follow: false) catch _ { none }

  if entry is some(link) and link.kind is :link and is_open_stream(file) {
    // A descriptor's link has the permissions that it was opened with.
    is_writable = (link.mode & owner_may_write) != 0
    is_spare = target == :file and is_writable and has_own_file(file)
    return if is_spare { :spare_descriptor } else { :open_stream }
  }

  if target is none | some(:file) { :regular } else { :pipe_or_device }
}

// Says whether a stream's file is known not to be a standard stream's too.
fn has_own_file(stream: Path) -> Bool {
  others = [standard_input, standard_output, standard_error]
  others.all(other => not io.is_same_file(stream, other)) catch _ { false }
}

// Says whether a link is a descriptor, as /dev/fd/3 is, or leads straight to one or to /dev/stdout
// or /dev/stderr. The limits don't let a longer chain of links be read.
fn is_open_stream(link: Path) -> Bool {
  // A descriptor is the one kind of link that the runtime won't read.
  target = file_details.link_target(link).utf8_lossy() catch e { return e.reason is :denied }
  target is "/dev/stdout" | "/dev/stderr" or target.cut_last('/').0 is "/dev/fd" | "/proc/self/fd"
}

// Writes what `fill` adds. A FILE that's replaced is left as it was if `fill` fails.
pub fn write<E>(file: Path, kind: Kind, fill: fn(fn([u8]) fails io.Error) fails E | io.Error) {
  claim never uses files except [files.read, io.save_or_print, file_details.append]
  claim before io.save_or_print(written) { identical(written, file) }

  // Unless it's appended to, it's written just when the library says so.
  claim kind is :spare_descriptor or succeeds == (io.save_or_print returned _)

  match kind {
    :regular | :pipe_or_device | :open_stream => io.save_or_print(file, fill)
    :spare_descriptor => append_in_batches(file, fill)
  }
}

fn append_in_batches<E>(file: Path, fill: fn(fn([u8]) fails io.Error) fails E | io.Error) {
  var batch = List<u8>()
  fill(part => if batch.size + part.size <= max_batch_bytes {
    batch.extend(part)
  } else {
    append(file, batch)
    append(file, part)
    batch.clear()
  })

  append(file, batch)
}

fn append(file: Path, bytes: [u8]) { file_details.append(file, bytes, new_file_mode) }
