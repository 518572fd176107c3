// What the bytes of a save mean. Only claims use this, and it shares no code with the loader in
// inputs.stet. A line here includes its line ending.
import ./steps { Step }

// The input without the one UTF-8 byte order mark that it may begin with.
pub spec fn unmarked(input: [u8]) -> [u8] {
  if input.size >= 3 and input[..3] == [0xef, 0xbb, 0xbf] { input[3..] } else { input }
}

pub spec fn is_heading(line: [u8]) -> Bool { line.starts_with("script ") }

// Only a save's last line can lack its LF.
pub spec fn is_empty_line(line: [u8]) -> Bool {
  line == "\n" or line == "\r\n" or line == "\r" or line == ""
}

// The index of the first line that isn't empty, if that line isn't a heading.
pub spec fn stray_line(lines: [[u8]]) -> Int? {
  first = lines.find_where(line => not is_empty_line(line)) else return none
  if is_heading(lines[first]) { none } else { first }
}

pub spec fn heading_indexes(lines: [[u8]]) -> [Int] {
  range_list(0, lines.size).filter(index => is_heading(lines[index]))
}

pub spec fn joined(lines: [[u8]]) -> [u8] { lines.flat_map(line => line) }

pub spec fn content(line: [u8]) -> [u8] {
  if line.ends_with("\r\n") { return line[..line.size - 2] }
  if line.ends_with("\n") or line.ends_with("\r") { line[..line.size - 1] } else { line }
}

// The lines that aren't empty, without their endings.
pub spec fn contents(lines: [[u8]]) -> [[u8]] {
  lines.filter(line => not is_empty_line(line)).map(line => content(line))
}

// The same lines, with every ending made an LF and the empty ones left out.
pub spec fn tidied(lines: [[u8]]) -> [u8] { contents(lines).flat_map(text => text + "\n") }

// What the old module's loader takes as a name, an action, a condition or a count.
pub spec fn is_field(text: [u8]) -> Bool {
  text.size > 0 and every byte in text { byte != '\r' and byte != '\n' }
}

// How the old module writes a step, after its number.
pub spec fn spelled(step: Step) -> [u8] {
  match step {
    :action(action) => "do ".bytes + action.bytes
    :stop => "stop".bytes
    :count(times) => "count ".bytes + times.bytes
    :jump(to) => jump_to(to)
    :jump_if(condition, to) => jump_to(to) + " if " + condition.bytes
    :jump_unless(condition, to) => jump_to(to) + " unless " + condition.bytes
    :jump_when_counted(to) => jump_to(to) + " when counted"
  }
}

spec fn jump_to(index: Int) -> [u8] { "jump ".bytes + signed_decimal(index + 1) }

spec fn jumps_past(step: Step, end: Int) -> Bool {
  match step {
    :jump(to) | :jump_if(_, to) | :jump_unless(_, to) | :jump_when_counted(to) => to > end
    :action(_) | :stop | :count(_) => false
  }
}

// Says whether these are the lines that the old module writes for a script that it can load.
pub spec fn spell_out(texts: [[u8]], name: [u8], steps: [Step]) -> Bool {
  texts.size == 1 + steps.size
    and texts[0] == "script ".bytes + name
    and every index, step in steps {
      texts[index + 1] == signed_decimal(index + 1) + " " + spelled(step)
        and not jumps_past(step, steps.size)
    }
}

// Says whether a script's first line after its heading that isn't empty begins with a digit.
pub spec fn begins_as_steps(script: [u8]) -> Bool {
  script.cut('\n').1 is some(rest) and begins_with_number(rest)
}

pub spec fn begins_with_number(text: [u8]) -> Bool {
  if text.starts_with("\n") { return begins_with_number(text[1..]) }
  if text.starts_with("\r\n") { return begins_with_number(text[2..]) }
  text.size > 0 and '0' <= text[0] <= '9'
}

// Says whether a script has any line after its heading that isn't empty.
pub spec fn has_more_than_heading(script: [u8]) -> Bool {
  script.cut('\n').1 is some(rest) and has_text(rest)
}

pub spec fn has_text(text: [u8]) -> Bool {
  if text.starts_with("\n") { return has_text(text[1..]) }
  if text.starts_with("\r\n") { return has_text(text[2..]) }
  not is_empty_line(text)
}
