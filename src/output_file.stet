// Finds out what writing the FILE that --output names would do.
import file_details
import io

// Returns the regular or absent file that would be replaced, which is where any link leads. It's
// none for a pipe, a device or an open stream, even one whose own file is regular.
fn replaced_by(file: Path) -> Path? {
  // A link that a save wouldn't follow, such as one to a stream, is still a link after this.
  target = file_details.resolve_link(file) catch _ { file }

  // If the system won't say, the file gets the care that a regular one does.
  kind = io.stat_no_follow(target)?.kind catch _ { none }
  if kind is none | some(:file) { target } else { none }
}

pub fn is_replaced(file: Path) -> Bool { replaced_by(file) is not none }
