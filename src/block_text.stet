// What the text of edited blocks means. Only claims use this, and it shares no code with the
// readers in block_lines.stet and edits.stet.
import ./block_lines { Line }
import ./blocks { Block }

pub spec fn is_spacing(text: [u8]) -> Bool {
  every byte in text { byte == ' ' or byte == '\t' }
}

pub spec fn without_indent(text: [u8]) -> [u8] {
  text[(text.find_where(byte => byte != ' ' and byte != '\t') else text.size)..]
}

pub spec fn is_padded(text: [u8], words: [u8]) -> Bool {
  text.starts_with(words) and is_spacing(text[words.size..])
}

// Says whether this text, which has no indent or line ending, is a way to write this line.
pub spec fn spells(text: [u8], line: Line) -> Bool {
  match line {
    :action(slot) => text == "do ".bytes + slot.bytes
    :if_then(slot) => text == "if ".bytes + slot.bytes
    :repeat(slot) => text == "repeat ".bytes + slot.bytes
    :until(slot) => text == "until ".bytes + slot.bytes
    :stop => is_padded(text, "stop")
    :leave_loop => is_padded(text, "leave loop")
    :next_turn => is_padded(text, "next turn")
    :forever => is_padded(text, "forever")
    :otherwise => is_padded(text, "else")
    :end => is_padded(text, "end")
    :unreadable => false
  }
}

// Says whether these lines are those blocks and no more, with no mistake.
pub spec fn write_out(lines: [Line], blocks: [Block]) -> Bool {
  line_count(blocks) == lines.size and are_written(blocks, lines, 0, 0, false)
}

pub spec fn line_count(blocks: [Block]) -> Int {
  claim result >= 0

  last = blocks.last() else return 0
  line_count(blocks[..blocks.size - 1]) + block_height(last)
}

pub spec fn block_height(block: Block) -> Int {
  claim result >= 1

  match block {
    :action(_) | :stop | :leave_loop | :next_turn => 1
    :if_then(_, body) | :repeat(_, body) | :until(_, body) | :forever(body) => 2 + line_count(body)
    :if_else(_, body, otherwise) => 3 + line_count(body) + line_count(otherwise)
  }
}

// Says whether the lines from `start` on are these blocks, one after another. `depth` is the number
// of blocks around them, and `in_loop` says whether any of those is a loop.
pub spec fn are_written(
  blocks: [Block],
  lines: [Line],
  start: Int,
  depth: Int,
  in_loop: Bool,
) -> Bool {
  last = blocks.last() else return true
  earlier = blocks[..blocks.size - 1]
  are_written(earlier, lines, start, depth, in_loop)
    and is_written(last, lines, start + line_count(earlier), depth, in_loop)
}

pub spec fn is_written(block: Block, lines: [Line], start: Int, depth: Int, in_loop: Bool) -> Bool {
  end = start + block_height(block)
  if start < 0 or end > lines.size { return false }

  first = lines[start]
  encloses = depth < 1000 and lines[end - 1] == :end
  match block {
    :action(action) => first == :action(action)
    :stop => first == :stop
    :leave_loop => first == :leave_loop and in_loop
    :next_turn => first == :next_turn and in_loop
    :if_then(condition, body) => {
      first == :if_then(condition)
        and encloses
        and are_written(body, lines, start + 1, depth + 1, in_loop)
    }
    :if_else(condition, body, otherwise) => {
      middle = start + 1 + line_count(body)
      first == :if_then(condition)
        and encloses
        and are_written(body, lines, start + 1, depth + 1, in_loop)
        and lines[middle] == :otherwise
        and are_written(otherwise, lines, middle + 1, depth + 1, in_loop)
    }
    :repeat(times, body) =>
      first == :repeat(times) and encloses and are_written(body, lines, start + 1, depth + 1, true)
    :until(test, body) =>
      first == :until(test) and encloses and are_written(body, lines, start + 1, depth + 1, true)
    :forever(body) =>
      first == :forever and encloses and are_written(body, lines, start + 1, depth + 1, true)
  }
}
