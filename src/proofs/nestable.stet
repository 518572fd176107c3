// Which ranges of steps can be read as blocks, in any way at all. The search may choose other
// blocks than the child did, so its proof can't follow theirs. It keeps this true of what's left.
import ../blocks { Block }
import ../block_steps { Loop, are_laid_out, block_size, is_laid_out, step_count }
import ../steps { Step }

pub spec fn are_blocks(steps: [Step], start: Int, end: Int, inside: Loop?) -> Bool {
  decreases (max(end - start, 0), 2)
  claim if result { 0 <= start <= end <= steps.size }

  if not 0 <= start <= end <= steps.size { return false }
  start == end or any after in start + 1..=end {
    is_block(steps, start, after, inside) and are_blocks(steps, after, end, inside)
  }
}

pub spec fn is_block(steps: [Step], start: Int, end: Int, inside: Loop?) -> Bool {
  decreases (max(end - start, 0), 1)
  claim if result { 0 <= start < end <= steps.size and end <= 1 << 56 }

  is_forever(steps, start, end) or is_marked_block(steps, start, end, inside)
}

pub spec fn is_forever(steps: [Step], start: Int, end: Int) -> Bool {
  decreases (max(end - start, 0), 0)

  if not (0 <= start < end <= steps.size and end <= 1 << 56) { return false }
  steps[end - 1] == :jump(start)
    and are_blocks(steps, start, end - 1, Loop { top: start, exit: end })
}

// Every block but a forever loop is marked by a first step of its own.
pub spec fn is_marked_block(steps: [Step], start: Int, end: Int, inside: Loop?) -> Bool {
  decreases (max(end - start, 0), 0)

  if not (0 <= start < end <= steps.size and end <= 1 << 56) { return false }
  match steps[start] {
    :action(_) | :stop => end == start + 1
    :jump(to) => end == start + 1 and (inside?.top == to or inside?.exit == to)
    :jump_unless(_, to) if to == end and are_blocks(steps, start + 1, end, inside) => true
    :jump_unless(_, to) => {
      start + 1 < to <= end
        and steps[to - 1] == :jump(end)
        and are_blocks(steps, start + 1, to - 1, inside)
        and are_blocks(steps, to, end, inside)
    }
    :jump_if(_, exit) => {
      start + 1 < exit == end
        and steps[end - 1] == :jump(start)
        and are_blocks(steps, start + 1, end - 1, Loop { top: start, exit })
    }
    :count(_) => {
      start + 2 < end
        and steps[start + 1] == :jump_when_counted(end)
        and steps[end - 1] == :jump(start + 1)
        and are_blocks(steps, start + 2, end - 1, Loop { top: start + 1, exit: end })
    }
    :jump_when_counted(_) => false
  }
}

// Where the first block ends, in one of the ways to read a range.
pub spec fn first_end(steps: [Step], start: Int, end: Int, inside: Loop?) -> Int {
  opaque

  claim if start < end and are_blocks(steps, start, end, inside) {
    is_block(steps, start, result, inside) and are_blocks(steps, result, end, inside)
  }

  for after in start + 1..=end {
    if is_block(steps, start, after, inside) and are_blocks(steps, after, end, inside) {
      return after
    }
  }

  end
}

pub proof fn one_block(steps: [Step], start: Int, end: Int, inside: Loop?) {
  require is_block(steps, start, end, inside)
  claim are_blocks(steps, start, end, inside)
}

pub proof fn ranges_join(steps: [Step], start: Int, middle: Int, end: Int, inside: Loop?) {
  require are_blocks(steps, start, middle, inside), are_blocks(steps, middle, end, inside)
  decreases middle - start
  claim are_blocks(steps, start, end, inside)

  if start < middle {
    ranges_join(steps, first_end(steps, start, middle, inside), middle, end, inside)
  }
}

// The steps of any blocks can be read as blocks.
pub proof fn blocks_are_nestable(blocks: [Block], steps: [Step], start: Int, inside: Loop?) {
  require 0 <= start <= steps.size, are_laid_out(blocks, steps, start, inside)
  decreases (step_count(blocks), 1)
  claim are_blocks(steps, start, start + step_count(blocks), inside)

  if blocks.last() is some(last) {
    earlier = blocks[..blocks.size - 1]
    middle = start + step_count(earlier)
    end = middle + block_size(last)
    blocks_are_nestable(earlier, steps, start, inside)
    block_is_nestable(last, steps, middle, inside)
    ranges_join(steps, start, middle, end, inside)
  }
}

proof fn block_is_nestable(block: Block, steps: [Step], start: Int, inside: Loop?) {
  require is_laid_out(block, steps, start, inside)
  decreases (block_size(block), 0)
  claim is_block(steps, start, start + block_size(block), inside)

  exit = start + block_size(block)
  match block {
    :action(_) | :stop | :leave_loop | :next_turn => {}
    :if_then(_, body) => blocks_are_nestable(body, steps, start + 1, inside)
    :if_else(_, body, otherwise) => {
      // Each branch is a range of its own, with the jump over the else between them.
      blocks_are_nestable(body, steps, start + 1, inside)
      blocks_are_nestable(otherwise, steps, start + 2 + step_count(body), inside)
    }
    :repeat(_, body) => blocks_are_nestable(body, steps, start + 2, Loop { top: start + 1, exit })
    :until(_, body) => blocks_are_nestable(body, steps, start + 1, Loop { top: start, exit })
    :forever(body) => blocks_are_nestable(body, steps, start, Loop { top: start, exit })
  }
}
