// Reads a save, in place of the old module's `load`. Each script is loaded by itself, so that a
// damaged one doesn't take the others with it.
part proofs/saves

import ./save_text {
  content, contents, spell_out, spelled, heading_indexes, is_empty_line, is_heading, joined,
  stray_line, tidied,
}
import ./steps { Label, Step }

const heading = "script "

// One script's part of a save, byte for byte, from its heading up to the next one.
pub data Saved { line_number: Size, bytes: List<u8> } where bytes.starts_with(heading)

pub data Script { name: Label, steps: List<Step> }

// This line comes before the first heading.
pub data NotASave { line_number: Int }

pub table Damage | message: Str {
  not_utf8       | "its text isn't UTF-8"
  bad_name       | "its name can't be read"
  bad_number     | "a step is missing or out of order"
  bad_step       | "a step can't be read"
  jump_past_end  | "a step jumps past its end"
}

pub data Damaged { line_number: Int, damage: Damage }

fn without_line_end(line: [u8]) -> [u8] {
  claim result == content(line)
  claim result.is_empty() == is_empty_line(line)

  content = line.strip_suffix("\n") else line
  content.strip_suffix("\r") else content
}

// Says whether each script has the lines from its own line number up to the next script's, or to
// the end.
spec fn are_cut_from(scripts: [Saved], lines: [[u8]]) -> Bool {
  every at, script in scripts {
    start = script.line_number - 1
    end = if at + 1 < scripts.size { scripts[at + 1].line_number - 1 } else { lines.size }
    0 <= start < end <= lines.size and script.bytes == joined(lines[start..end])
  }
}

pub fn split(save: [u8]) -> List<Saved> {
  spec save_lines = save.split_inclusive('\n')
  spec skipped = save_lines.find_where(line => not is_empty_line(line)) else save_lines.size

  // A save is refused only if there's text before its first heading, and that line is named.
  claim match stray_line(save_lines) {
    some(index) => fails NotASave { line_number: index + 1 }
    none => succeeds
  }

  // There's a script for each heading, which has that line and all that follow up to the next one.
  claim if succeeds {
    result.map(script => script.line_number - 1) == heading_indexes(save_lines)
      and are_cut_from(result, save_lines)
  }

  // The scripts add up to the whole save, apart from any empty lines before the first.
  claim if succeeds {
    joined(save_lines[..skipped]) + result.flat_map(script => script.bytes) == save
  }

  var scripts = List<Saved>()
  lines = save.split_inclusive('\n')
  prove lines.flat_map(line => line) == save
  for index, line in lines {
    invariant if scripts.is_empty() {
      index <= skipped
    } else {
      skipped < index and is_heading(lines[skipped])
    }

    invariant scripts.map(script => script.line_number - 1)
      == range_list(0, index).filter(at => is_heading(lines[at]))
    invariant are_cut_from(scripts, lines[..index])
    invariant joined(lines[..min(skipped, index)]) + scripts.flat_map(script => script.bytes)
      == joined(lines[..index])

    if line.starts_with(heading) {
      scripts.push(Saved { line_number: index + 1, bytes: line })
    } else if edit scripts.last() is some(script) {
      script.bytes.extend(line)
    } else if not without_line_end(line).is_empty() {
      fail NotASave { line_number: index + 1 }
    }
  }

  scripts
}

// Returns the lines that aren't empty, each with its number in the save.
fn Saved.lines(self) -> List<(Int, Str)> {
  spec saved_lines = @bytes.split_inclusive('\n')
  claim succeeds == contents(saved_lines).all(text => is_utf8(text))
  claim if succeeds { result.map(line => line.1.bytes) == contents(saved_lines) }

  var lines = List<(Int, Str)>()
  for index, line in @bytes.split_inclusive('\n') {
    line_number = @line_number + index
    text = without_line_end(line).utf8() else fail Damaged { line_number, damage: :not_utf8 }
    if not text.is_empty() { lines.push((line_number, text)) }
  }

  lines
}

// Returns the script as the old module writes it, which is with no CR and no empty lines.
pub fn Saved.as_written(self) -> Text {
  spec texts = contents(@bytes.split_inclusive('\n'))
  claim succeeds == texts.all(text => is_utf8(text))
  claim if succeeds { result == tidied(@bytes.split_inclusive('\n')) }

  var text = ""
  for index, (_, line) in @lines() {
    invariant text == texts[..index].flat_map(each => each + "\n")

    text.add("{line}\n")
  }

  text
}

// Returns the name for a message, even if the script is damaged.
pub fn Saved.name(self) -> Text {
  // It's the rest of the heading, if that's UTF-8.
  claim if @bytes.split_inclusive('\n').first() is some(line)
      and is_heading(line)
      and is_utf8(content(line)) {
    "script " + result == content(line)
  }

  without_line_end(@bytes.cut('\n').0).utf8_lossy().trim_prefix(heading)
}

// Says whether the bytes are this script as the old module writes it, apart from line endings and
// empty lines.
pub spec fn Saved.holds(self, script: Script) -> Bool {
  spell_out(contents(@bytes.split_inclusive('\n')), script.name, script.steps)
}

pub fn Saved.load(self) -> Script {
  // What's loaded is what the bytes spell out, and whatever they spell out is loaded.
  claim if succeeds { @holds(result) }
  claim every script: Script {
    if @holds(script) { succeeds and result == script }
  }

  spec saved_lines = @bytes.split_inclusive('\n')
  spec texts = contents(saved_lines)
  prove saved_lines.size > 0 and is_heading(saved_lines[0])
  prove texts.size > 0 and texts[0] == content(saved_lines[0])
  prove every script: Script {
    if @holds(script) { texts.all(text => is_utf8(text)) }
  } by {
    script_is_utf8(texts, script)
  }

  lines = @lines()
  written_name = @name()
  prove every script: Script {
    if @holds(script) { script.name == written_name }
  }

  name = Label.of(written_name) else fail Damaged { line_number: @line_number, damage: :bad_name }
  step_lines = lines[1..]
  var loaded = List<Step>()
  for index, (line_number, line) in step_lines {
    invariant loaded.size == index
    invariant every script: Script {
      if @holds(script) { loaded == script.steps[..index] }
    }

    text = line.strip_prefix("{index + 1} ") else fail Damaged { line_number, damage: :bad_number }
    step = steps.parse(text) else fail Damaged { line_number, damage: :bad_step }
    if step.target() is some(to) and to > step_lines.size {
      fail Damaged { line_number, damage: :jump_past_end }
    }

    loaded.push(step)
  }

  Script { name, steps: loaded }
}
