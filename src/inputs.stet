// Cuts the command's input into scripts, whether it's a save or blocks, and loads a script's steps
// in place of the old module's `load`. Each script is loaded by itself, so that a damaged one
// doesn't take the others with it.
part proofs/inputs

import ./save_text {
  begins_as_steps, begins_with_number, has_more_than_heading, has_text, content, contents,
  spell_out, spelled, heading_indexes, is_empty_line, is_heading, joined, stray_line, tidied,
  unmarked,
}
import ./steps { Label, Step }

pub const heading_prefix = "script "
const byte_order_mark = "\u{feff}"

// All that was read. Its scripts may be steps, blocks or some of each.
pub data Input { preamble: Preamble?, scripts: List<ScriptText> }

// The text before the first heading, byte for byte, from its first line that isn't empty.
pub data Preamble { line_number: Size, bytes: List<u8> }

// One script's part of the input, byte for byte, from its heading up to the next one. It may hold
// steps or blocks, and `form` says which.
pub data ScriptText { line_number: Size, bytes: List<u8> } where bytes.starts_with(heading_prefix)

// What a script is written as, going by its first line after the heading that isn't empty.
pub type Form = heading_only | steps | blocks

// A script whose steps have been loaded.
pub data Script { name: Label, steps: List<Step> }

// There's text on this line, and no heading anywhere.
pub data NotASave { line_number: Int }

pub table Damage | message: Str {
  not_utf8       | "its text isn't UTF-8"
  bad_name       | "its name can't be read"
  bad_number     | "a step is missing or out of order"
  bad_step       | "a step can't be read"
  jump_past_end  | "a step jumps past its end"
}

pub data Damaged { line_number: Int, damage: Damage }

pub fn without_line_end(line: [u8]) -> [u8] {
  claim result == content(line)
  claim result.is_empty() == is_empty_line(line)

  content = line.strip_suffix("\n") else line
  content.strip_suffix("\r") else content
}

// Says whether each script has the lines from its own line number up to the next script's, or to
// the end.
spec fn are_cut_from(scripts: [ScriptText], lines: [[u8]]) -> Bool {
  every at, script in scripts {
    start = script.line_number - 1
    end = if at + 1 < scripts.size { scripts[at + 1].line_number - 1 } else { lines.size }
    0 <= start < end <= lines.size and script.bytes == joined(lines[start..end])
  }
}

pub fn split(input: [u8]) -> Input {
  spec input_lines = unmarked(input).split_inclusive('\n')
  spec skipped = input_lines.find_where(line => not is_empty_line(line)) else input_lines.size
  spec first_heading = input_lines.find_where(line => is_heading(line))

  // An input is refused only if it has text but no heading, and its first text is named.
  claim if first_heading is none and stray_line(input_lines) is some(index) {
    fails NotASave { line_number: index + 1 }
  } else {
    succeeds
  }

  // There's a preamble just when there's text before the first heading, and it runs up to that.
  claim if succeeds {
    match stray_line(input_lines) {
      some(index) => {
        result.preamble is some(text)
          and text.line_number == index + 1
          and first_heading is some(end)
          and text.bytes == joined(input_lines[index..end])
      }
      none => result.preamble is none
    }
  }

  // There's a script for each heading, which has that line and all that follow up to the next one.
  claim if succeeds {
    result.scripts.map(script => script.line_number - 1) == heading_indexes(input_lines)
      and are_cut_from(result.scripts, input_lines)
  }

  // The parts add up to the whole input, apart from a mark and any empty lines at its start.
  claim if succeeds {
    joined(input_lines[..skipped])
        + (result.preamble?.bytes else [])
        + result.scripts.flat_map(script => script.bytes)
      == unmarked(input)
  }

  rest = input.strip_prefix(byte_order_mark) else input
  prove rest == unmarked(input)
  lines = rest.split_inclusive('\n')
  prove lines.flat_map(line => line) == rest
  preamble = preamble_in(lines)
  Input { preamble, scripts: scripts_in(lines) }
}

fn preamble_in(lines: [[u8]]) -> Preamble? {
  start = try lines.find_where(line => not without_line_end(line).is_empty())
  end = lines.find_where(line => line.starts_with(heading_prefix))
    else fail NotASave { line_number: start + 1 }
  if start == end { return none }

  Preamble { line_number: start + 1, bytes: lines[start..end].flat_map(line => copy line) }
}

fn scripts_in(lines: [[u8]]) -> List<ScriptText> {
  spec first = lines.find_where(line => is_heading(line)) else lines.size
  claim result.map(script => script.line_number - 1) == heading_indexes(lines)
  claim are_cut_from(result, lines)
  claim joined(lines[..first]) + result.flat_map(script => script.bytes) == joined(lines)

  var scripts = List<ScriptText>()
  for index, line in lines {
    invariant scripts.is_empty() == (index <= first)
    invariant scripts.map(script => script.line_number - 1)
      == range_list(0, index).filter(at => is_heading(lines[at]))
    invariant are_cut_from(scripts, lines[..index])
    invariant joined(lines[..min(first, index)]) + scripts.flat_map(script => script.bytes)
      == joined(lines[..index])

    if line.starts_with(heading_prefix) {
      scripts.push(ScriptText { line_number: index + 1, bytes: line })
    } else if edit scripts.last() is some(script) {
      script.bytes.extend(line)
    }
  }

  scripts
}

// Returns the lines that aren't empty, each with its number in the input.
fn ScriptText.lines(self) -> List<(Int, Str)> {
  spec own_lines = @bytes.split_inclusive('\n')
  claim succeeds == contents(own_lines).all(text => is_utf8(text))
  claim if succeeds { result.map(line => line.1.bytes) == contents(own_lines) }

  var lines = List<(Int, Str)>()
  for index, line in @bytes.split_inclusive('\n') {
    line_number = @line_number + index
    text = without_line_end(line).utf8() else fail Damaged { line_number, damage: :not_utf8 }
    if not text.is_empty() { lines.push((line_number, text)) }
  }

  lines
}

// Returns the script as the old module writes it, which is with no CR and no empty lines.
pub fn ScriptText.as_written(self) -> Text {
  spec texts = contents(@bytes.split_inclusive('\n'))
  claim succeeds == texts.all(text => is_utf8(text))
  claim if succeeds { result == tidied(@bytes.split_inclusive('\n')) }

  var text = ""
  for index, (_, line) in @lines() {
    invariant text == texts[..index].flat_map(each => each + "\n")

    text.add("{line}\n")
  }

  text
}

// Returns the name for a message, even if the script is damaged.
pub fn ScriptText.name(self) -> Text {
  // It's the rest of the heading, if that's UTF-8.
  claim if @bytes.split_inclusive('\n').first() is some(line)
      and is_heading(line)
      and is_utf8(content(line)) {
    "script " + result == content(line)
  }

  without_line_end(@bytes.cut('\n').0).utf8_lossy().trim_prefix(heading_prefix)
}

// This runs outside the script's own task, so it mustn't need memory for a list of the lines.
pub fn ScriptText.form(self) -> Form {
  claim (result is :steps) == begins_as_steps(@bytes)
  claim (result is :heading_only) == not has_more_than_heading(@bytes)

  var rest = @bytes.cut('\n').1 else return :heading_only
  while (rest.strip_prefix("\n") else rest.strip_prefix("\r\n")) is some(later) {
    invariant begins_with_number(rest) == begins_as_steps(@bytes)
    invariant has_text(rest) == has_more_than_heading(@bytes)

    rest = later
  }

  match rest {
    [] | ['\r'] => :heading_only
    ['0'..='9', ..] => :steps
    else => :blocks
  }
}

// Says whether the bytes are this script as the old module writes it, apart from line endings and
// empty lines.
pub spec fn ScriptText.holds(self, script: Script) -> Bool {
  spell_out(contents(@bytes.split_inclusive('\n')), script.name, script.steps)
}

pub fn ScriptText.load(self) -> Script {
  // What's loaded is what the bytes spell out, and whatever they spell out is loaded.
  claim if succeeds { @holds(result) }
  claim every script: Script {
    if @holds(script) { succeeds and result == script }
  }

  spec own_lines = @bytes.split_inclusive('\n')
  spec texts = contents(own_lines)
  prove own_lines.size > 0 and is_heading(own_lines[0])
  prove texts.size > 0 and texts[0] == content(own_lines[0])
  prove every script: Script {
    if @holds(script) { texts.all(text => is_utf8(text)) }
  } by {
    script_is_utf8(texts, script)
  }

  lines = @lines()
  written_name = @name()
  prove every script: Script {
    if @holds(script) { script.name == written_name }
  }

  name = Label.of(written_name) else fail Damaged { line_number: @line_number, damage: :bad_name }
  step_lines = lines[1..]
  var loaded = List<Step>()
  for index, (line_number, line) in step_lines {
    invariant loaded.size == index
    invariant every script: Script {
      if @holds(script) { loaded == script.steps[..index] }
    }

    text = line.strip_prefix("{index + 1} ") else fail Damaged { line_number, damage: :bad_number }
    step = steps.parse(text) else fail Damaged { line_number, damage: :bad_step }
    if step.target() is some(to) and to > step_lines.size {
      fail Damaged { line_number, damage: :jump_past_end }
    }

    loaded.push(step)
  }

  Script { name, steps: loaded }
}
