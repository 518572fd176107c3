// What it means for blocks to flatten to steps. Only claims use this. It describes the old module's
// `flatten`, and shares no code with the search in nesting.stet.
import ./blocks { Block }
import ./steps { Label, Step }

// Where a loop's turns begin, and the index after its last step.
pub data Loop { top: Size, exit: Size }

pub spec fn flattens_to(blocks: [Block], steps: [Step]) -> Bool {
  step_count(blocks) == steps.size and are_laid_out(blocks, steps, 0, none)
}

pub spec fn step_count(blocks: [Block]) -> Int {
  claim result >= 0

  last = blocks.last() else return 0
  step_count(blocks[..blocks.size - 1]) + block_size(last)
}

pub spec fn block_size(block: Block) -> Int {
  claim result >= 1

  match block {
    :action(_) | :stop | :leave_loop | :next_turn => 1
    :if_then(_, body) | :forever(body) => 1 + step_count(body)
    :if_else(_, body, otherwise) => 2 + step_count(body) + step_count(otherwise)
    :until(_, body) => 2 + step_count(body)
    :repeat(_, body) => 3 + step_count(body)
  }
}

// Says whether the steps from `start` on are those of these blocks, one after another. `inside` is
// the innermost loop around them.
pub spec fn are_laid_out(blocks: [Block], steps: [Step], start: Int, inside: Loop?) -> Bool {
  last = blocks.last() else return true
  earlier = blocks[..blocks.size - 1]
  are_laid_out(earlier, steps, start, inside)
    and is_laid_out(last, steps, start + step_count(earlier), inside)
}

pub spec fn is_laid_out(block: Block, steps: [Step], start: Int, inside: Loop?) -> Bool {
  end = start + block_size(block)
  if start < 0 or end > steps.size or end > 1 << 56 { return false }

  first = steps[start]
  match block {
    :action(action) => first == :action(action)
    :stop => first == :stop
    :leave_loop => inside is some(around) and first == :jump(around.exit)
    :next_turn => inside is some(around) and first == :jump(around.top)
    :if_then(condition, body) => {
      first == :jump_unless(condition, end) and are_laid_out(body, steps, start + 1, inside)
    }
    :if_else(condition, body, otherwise) => {
      middle = start + 2 + step_count(body)
      first == :jump_unless(condition, middle)
        and are_laid_out(body, steps, start + 1, inside)
        and steps[middle - 1] == :jump(end)
        and are_laid_out(otherwise, steps, middle, inside)
    }
    :repeat(times, body) => {
      first == :count(times)
        and steps[start + 1] == :jump_when_counted(end)
        and are_laid_out(body, steps, start + 2, Loop { top: start + 1, exit: end })
        and steps[end - 1] == :jump(start + 1)
    }
    :until(condition, body) => {
      first == :jump_if(condition, end)
        and are_laid_out(body, steps, start + 1, Loop { top: start, exit: end })
        and steps[end - 1] == :jump(start)
    }
    :forever(body) => {
      are_laid_out(body, steps, start, Loop { top: start, exit: end })
        and steps[end - 1] == :jump(start)
    }
  }
}

// A child's actions in reading order, whether or not they can ever run.
pub spec fn actions_in_blocks(blocks: [Block]) -> [Label] {
  blocks.flat_map(block => actions_in_block(block))
}

pub spec fn actions_in_block(block: Block) -> [Label] {
  match block {
    :action(action) => [action]
    :stop | :leave_loop | :next_turn => []
    :if_then(_, body) | :repeat(_, body) | :until(_, body) | :forever(body) =>
      actions_in_blocks(body)
    :if_else(_, body, otherwise) => actions_in_blocks(body) + actions_in_blocks(otherwise)
  }
}

pub spec fn actions_in_steps(steps: [Step]) -> [Label] {
  steps.flat_map(step => if step is :action(action) { [action] } else { [] })
}
