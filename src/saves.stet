// Reads a save, in place of the old module's `load`. Each script is loaded by itself, so that a
// damaged one doesn't take the others with it.
import ./steps { Label, Step }

const heading = "script "

// One script's part of a save, byte for byte, from its heading up to the next one.
pub data Saved { line_number: Int, bytes: List<u8> }

pub data Script { name: Label, steps: List<Step> }

// This line comes before the first heading.
pub data NotASave { line_number: Int }

pub table Damage | message: Str {
  not_utf8       | "its text isn't UTF-8"
  bad_name       | "its name can't be read"
  bad_number     | "a step is missing or out of order"
  bad_step       | "a step can't be read"
  jump_past_end  | "a step jumps past its end"
}

pub data Damaged { line_number: Int, damage: Damage }

fn without_line_end(line: [u8]) -> [u8] {
  content = line.strip_suffix("\n") else line
  content.strip_suffix("\r") else content
}

pub fn split(save: [u8]) -> List<Saved> {
  // The scripts add up to the whole save, apart from any empty lines before the first.
  claim if succeeds and save.starts_with(heading) {
    result.flat_map(script => script.bytes) == save
  }

  var scripts = List<Saved>()
  lines = save.split_inclusive('\n')
  prove lines.flat_map(line => line) == save
  prove if save.starts_with(heading) { lines.size > 0 and lines[0].starts_with(heading) }
  for index, line in lines {
    invariant if save.starts_with(heading) {
      scripts.flat_map(script => script.bytes) == lines[..index].flat_map(each_line => each_line)
        and (index == 0 or scripts.size > 0)
    }

    if line.starts_with(heading) {
      scripts.push(Saved { line_number: index + 1, bytes: line })
    } else if edit scripts.last() is some(script) {
      script.bytes.extend(line)
    } else if not without_line_end(line).is_empty() {
      fail NotASave { line_number: index + 1 }
    }
  }

  scripts
}

// Returns the lines that aren't empty, each with its number in the save.
fn Saved.lines(self) -> List<(Int, Str)> {
  var lines = List<(Int, Str)>()
  for index, line in @bytes.split_inclusive('\n') {
    line_number = @line_number + index
    text = without_line_end(line).utf8() else fail Damaged { line_number, damage: :not_utf8 }
    if not text.is_empty() { lines.push((line_number, text)) }
  }

  lines
}

// Returns the script as the old module writes it, which is with no CR and no empty lines.
pub fn Saved.as_written(self) -> Text { @lines().map(((_, line)) => "{line}\n").join("") }

// Returns the name for a message, even if the script is damaged.
pub fn Saved.name(self) -> Text {
  without_line_end(@bytes.cut('\n').0).utf8_lossy().trim_prefix(heading)
}

pub fn Saved.load(self) -> Script {
  lines = @lines()
  name = Label.of(@name()) else fail Damaged { line_number: @line_number, damage: :bad_name }
  step_lines = lines[1..]
  var loaded = List<Step>()
  for index, (line_number, line) in step_lines {
    text = line.strip_prefix("{index + 1} ") else fail Damaged { line_number, damage: :bad_number }
    step = steps.parse(text) else fail Damaged { line_number, damage: :bad_step }
    if step.target() is some(to) and to > step_lines.size {
      fail Damaged { line_number, damage: :jump_past_end }
    }

    loaded.push(step)
  }

  Script { name, steps: loaded }
}
