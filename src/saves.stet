// Reads a save, in place of the old module's `load`. Each script is loaded by itself, so that a
// damaged one doesn't take the others with it.
import ./steps { Label, Step }

const heading = "script "

// One script's part of a save, byte for byte, from its heading up to the next one.
pub data Saved { line_number: Int, text: Text }

pub data Script { name: Label, steps: List<Step> }

// This line comes before the first heading.
pub data NotASave { line_number: Int }

pub table Damage | message: Str {
  bad_name       | "its name can't be read"
  bad_number     | "a step is missing or out of order"
  bad_step       | "a step can't be read"
  jump_past_end  | "a step jumps past its end"
}

pub data Damaged { line_number: Int, damage: Damage }

fn without_line_end(line: Str) -> Str { line.trim_suffix("\n").trim_suffix("\r") }

pub fn split(save: Str) -> List<Saved> {
  var scripts = List<Saved>()
  for index, line in save.split_inclusive('\n') {
    if line.starts_with(heading) {
      scripts.push(Saved { line_number: index + 1, text: line })
    } else if edit scripts.last() is some(script) {
      script.text.add(line)
    } else if not without_line_end(line).is_empty() {
      fail NotASave { line_number: index + 1 }
    }
  }

  scripts
}

// Returns the lines that aren't empty, each with its number in the save.
fn Saved.lines(self) -> List<(Int, Str)> {
  var lines = List<(Int, Str)>()
  for index, line in @text.split_inclusive('\n') {
    content = without_line_end(line)
    if not content.is_empty() { lines.push((@line_number + index, content)) }
  }

  lines
}

// Returns the script as the old module writes it, which is with no CR and no empty lines.
pub fn Saved.as_written(self) -> Text { @lines().map(((_, line)) => "{line}\n").join("") }

pub fn Saved.name(self) -> Str { without_line_end(@text.cut('\n').0).trim_prefix(heading) }

pub fn Saved.load(self) -> Script {
  name = Label.of(@name()) else fail Damaged { line_number: @line_number, damage: :bad_name }
  lines = @lines()
  step_lines = lines[1..]
  var loaded = List<Step>()
  for index, (line_number, line) in step_lines {
    text = line.strip_prefix("{index + 1} ") else fail Damaged { line_number, damage: :bad_number }
    step = steps.parse(text) else fail Damaged { line_number, damage: :bad_step }
    if step.target() is some(to) and to > step_lines.size {
      fail Damaged { line_number, damage: :jump_past_end }
    }

    loaded.push(step)
  }

  Script { name, steps: loaded }
}
