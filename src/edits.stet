// Reads a script's blocks from text that a child may have edited, or finds her first mistake.
part proofs/edits

import ./block_lines { Line }
import ./block_text { are_written, block_height, is_written, line_count, write_out }
import ./blocks { Block }
import ./inputs { ScriptText }
import ./nesting { max_nesting }
import ./save_text { content }
import ./steps { Label }

pub data Edited { name: Label, blocks: List<Block> }

pub type Mistake = unreadable | stray_else | stray_end | no_end | no_loop | too_deep

pub data Mistaken { line_number: Int, mistake: Mistake }

pub fn Mistake.message(self) -> Text {
  match self {
    :unreadable => "a line can't be read"
    :stray_else => "an else has no if"
    :stray_end => "an end has no block"
    :no_end => "a block has no end"
    :no_loop => "a block needs a loop around it"
    :too_deep => "its blocks are nested more than {max_nesting.with_commas()} deep"
  }
}

// The lines after a heading that aren't skipped, and the number of each in the whole input.
type Listing { lines: List<Line>, numbers: List<Int> } where lines.size == numbers.size

pub fn read(given: ScriptText) -> Edited {
  spec texts = given.bytes.split_inclusive('\n')
  spec listed = texts[1..].filter_map(text => block_lines.parse(inputs.without_line_end(text)))

  // What's read is what the lines write out, and whatever they write out is read.
  claim if succeeds {
    content(texts[0]) == "script " + result.name and write_out(listed, result.blocks)
  }

  claim every edited: Edited {
    if content(texts[0]) == "script " + edited.name and write_out(listed, edited.blocks) {
      succeeds and result == edited
    }
  }

  lines = given.bytes.split_inclusive('\n')
  name = name_in(lines[0])
    else fail Mistaken { line_number: given.line_number, mistake: :unreadable }
  Edited { name, blocks: Listing(lines[1..], given.line_number).all_blocks() }
}

fn name_in(heading: [u8]) -> Label? {
  name = try inputs.without_line_end(heading).strip_prefix(inputs.heading_prefix)
  Label.of(try name.utf8())
}

fn Listing.new(texts: [[u8]], heading_number: Size) -> Listing {
  claim result.lines == texts.filter_map(text => block_lines.parse(inputs.without_line_end(text)))

  var lines = List<Line>(), numbers = List<Int>()
  for index, text in texts {
    lines.push(block_lines.parse(inputs.without_line_end(text)) else continue)
    numbers.push(heading_number + 1 + index)
  }

  Listing { lines, numbers }
}

fn Listing.mistaken(self, at: Size, mistake: Mistake) -> Mistaken {
  require at < @lines.size

  Mistaken { line_number: @numbers[at], mistake }
}

fn Listing.all_blocks(self) -> List<Block> {
  claim if succeeds { write_out(@lines, result) }
  claim every built: List<Block> {
    if write_out(@lines, built) { succeeds and result == built }
  }

  (blocks, after) = @blocks_from(0, 0, false)
  match @lines.get(after) {
    none => blocks
    some(:end) => fail @mistaken(after, :stray_end)
    some(_) => fail @mistaken(after, :stray_else)
  }
}

// Returns the blocks from `start` on, and the index where they stop: that of an `else` or an `end`
// that isn't theirs, or else the one after the last line. `depth` is the number of blocks around
// them.
fn Listing.blocks_from(self, start: Size, depth: Size, in_loop: Bool) -> (List<Block>, Size) {
  require start <= @lines.size
  claim if succeeds {
    result.1 == start + line_count(result.0)
      and result.1 <= @lines.size
      and is_body(result.0, @lines, start, depth, in_loop)
  }

  claim every built: List<Block> {
    if is_body(built, @lines, start, depth, in_loop) { succeeds and result.0 == built }
  }

  var blocks = List<Block>(), at = start
  while at < @lines.size and @lines[at] is not :otherwise | :end {
    invariant at == start + line_count(blocks) and at <= @lines.size
    invariant are_written(blocks, @lines, start, depth, in_loop)
    invariant every built: List<Block> {
      if is_body(built, @lines, start, depth, in_loop) {
        blocks.size <= built.size and blocks == built[..blocks.size]
      }
    }

    // If the lines are any blocks at all, the next of those starts here, so it's the one that's
    // read.
    prove every built: List<Block> {
      if is_body(built, @lines, start, depth, in_loop) {
        blocks.size < built.size and is_written(built[blocks.size], @lines, at, depth, in_loop)
      }
    } by {
      each_is_written(built, blocks.size, @lines, start, depth, in_loop)
    }

    (block, after) = @block_at(at, depth, in_loop)
    blocks.push(block)
    at = after
  }

  // No block starts with an `else` or an `end`, so none of them can be left.
  prove every built: List<Block> {
    if is_body(built, @lines, start, depth, in_loop) { blocks == built }
  } by {
    each_is_written(built, blocks.size, @lines, start, depth, in_loop)
  }

  (blocks, at)
}

// Returns the block that starts at `at`, and the index after its last line.
fn Listing.block_at(self, at: Size, depth: Size, in_loop: Bool) -> (Block, Size) {
  require at < @lines.size and @lines[at] is not :otherwise | :end
  claim if succeeds {
    result.1 == at + block_height(result.0) and is_written(result.0, @lines, at, depth, in_loop)
  }

  claim every built: Block {
    if is_written(built, @lines, at, depth, in_loop) { succeeds and result.0 == built }
  }

  match @lines[at] {
    :unreadable => fail @mistaken(at, :unreadable)
    :leave_loop | :next_turn if not in_loop => fail @mistaken(at, :no_loop)
    :leave_loop => (:leave_loop, at + 1)
    :next_turn => (:next_turn, at + 1)
    :action(action) => (:action(action), at + 1)
    :stop => (:stop, at + 1)
    else => @enclosing_block_at(at, depth, in_loop)
  }
}

// The same, for a block that has an `end`.
fn Listing.enclosing_block_at(self, at: Size, depth: Size, in_loop: Bool) -> (Block, Size) {
  require at < @lines.size
  require @lines[at] is :if_then(_) | :repeat(_) | :until(_) | :forever
  claim if succeeds {
    result.1 == at + block_height(result.0) and is_written(result.0, @lines, at, depth, in_loop)
  }

  claim every built: Block {
    if is_written(built, @lines, at, depth, in_loop) { succeeds and result.0 == built }
  }

  if depth >= max_nesting { fail @mistaken(at, :too_deep) }

  opening = @lines[at]
  (body, after_body) = @blocks_from(at + 1, depth + 1, in_loop or opening is not :if_then(_))
  var end = after_body
  block: Block = match opening {
    :if_then(condition) if @lines.get(after_body) == :otherwise => {
      (otherwise, after_else) = @blocks_from(after_body + 1, depth + 1, in_loop)
      end = after_else
      :if_else(condition, body, otherwise)
    }
    :if_then(condition) => :if_then(condition, body)
    :repeat(times) => :repeat(times, body)
    :until(condition) => :until(condition, body)
    else => :forever(body)
  }

  match @lines.get(end) {
    some(:end) => (block, end + 1)
    some(_) => fail @mistaken(end, :stray_else)
    none => fail @mistaken(at, :no_end)
  }
}
