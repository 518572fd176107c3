// What the text of edited blocks means. Only claims use this, and it shares no code with the
// readers in block_lines.stet and edits.stet.
import ./block_lines { Line }

pub spec fn is_spacing(text: [u8]) -> Bool {
  every byte in text { byte == ' ' or byte == '\t' }
}

pub spec fn without_indent(text: [u8]) -> [u8] {
  text[(text.find_where(byte => byte != ' ' and byte != '\t') else text.size)..]
}

pub spec fn is_padded(text: [u8], words: [u8]) -> Bool {
  text.starts_with(words) and is_spacing(text[words.size..])
}

// Says whether this text, which has no indent or line ending, is a way to write this line.
pub spec fn spells(text: [u8], line: Line) -> Bool {
  match line {
    :action(slot) => text == "do ".bytes + slot.bytes
    :if_then(slot) => text == "if ".bytes + slot.bytes
    :repeat(slot) => text == "repeat ".bytes + slot.bytes
    :until(slot) => text == "until ".bytes + slot.bytes
    :stop => is_padded(text, "stop")
    :leave_loop => is_padded(text, "leave loop")
    :next_turn => is_padded(text, "next turn")
    :forever => is_padded(text, "forever")
    :otherwise => is_padded(text, "else")
    :end => is_padded(text, "end")
    :unreadable => false
  }
}
