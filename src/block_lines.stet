// Reads one line of the blocks that a child may have edited by hand.
import ./block_text { is_spacing, spells, without_indent }
import ./steps { Label }

const spacing = ascii_set(" \t")

pub type Line =
  | action(Label)
  | stop
  | leave_loop
  | next_turn
  | if_then(Label)
  | repeat(Label)
  | until(Label)
  | forever
  | otherwise
  | end
  | unreadable

// Takes a line without its ending. Returns none if it's only spaces and tabs, which is skipped.
pub fn parse(content: [u8]) -> Line? {
  claim (result is none) == is_spacing(content)

  // Nothing is guessed, and every way to write a line is read as that line.
  claim if result is some(line) { line is :unreadable or spells(without_indent(content), line) }
  claim every line: Line {
    if spells(without_indent(content), line) { result == line }
  }

  unindented = content.trim_start_chars(spacing)
  if unindented.is_empty() { return none }

  text = unindented.utf8() else return :unreadable
  without_slot(text) else with_slot(text) else :unreadable
}

fn without_slot(text: Str) -> Line? {
  match text.trim_end_chars(spacing) {
    "stop" => :stop
    "leave loop" => :leave_loop
    "next turn" => :next_turn
    "forever" => :forever
    "else" => :otherwise
    "end" => :end
    else => none
  }
}

fn with_slot(text: Str) -> Line? {
  (word, rest) = text.cut(' ')
  slot = try Label.of(try rest)
  match word {
    "do" => :action(slot)
    "if" => :if_then(slot)
    "repeat" => :repeat(slot)
    "until" => :until(slot)
    else => none
  }
}
