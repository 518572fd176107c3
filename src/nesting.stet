// Recovers nested blocks from steps and jumps, by recursive descent over ranges of steps.
//
// The old module lays each block out like this:
//
//   if c A              jump_unless(c, END)  A                       END:
//   if c A else B       jump_unless(c, ELSE) A  jump(END)  ELSE: B   END:
//   repeat n A          count(n)  TOP: jump_when_counted(EXIT)  A  jump(TOP)  EXIT:
//   until c A           TOP: jump_if(c, EXIT)  A  jump(TOP)  EXIT:
//   forever A           TOP: A  jump(TOP)  EXIT:
//   leave loop          jump(EXIT), of the innermost loop
//   next turn           jump(TOP), of the innermost loop
import ./blocks { Block }
import ./flattening {
  Loop, actions_in_block, actions_in_blocks, actions_in_steps, are_laid_out, block_size,
  flattens_to, is_laid_out, step_count,
}
import ./steps { Step }

// The old module recurses once for each level, and Python stops it short of 1,000, so it never
// saved a deeper script. The limit keeps a made-up save from overflowing the stack here.
pub const max_nesting = 1000

// The step at this index is no part of any block.
pub data Tangled { at: Size }

// A script's steps, with an index of where their jumps land.
type Flat {
  steps: [Step],
  last_unless_to: Map<Size, Size>,  // For each target, the last `jump_unless` that goes there.
  last_jump_back_to: Map<Size, Size>,
}
  claim every to, at in @last_jump_back_to { to <= at < @steps.size and @steps[at] == :jump(to) }

fn Flat.new(steps: [Step]) -> Flat {
  claim result.steps == steps

  var last_unless_to = Map<Size, Size>(), last_jump_back_to = Map<Size, Size>()
  for at, step in steps {
    if step is :jump_unless(_, to) { last_unless_to[to] = at }
    if step is :jump(to) and to <= at { last_jump_back_to[to] = at }
  }

  Flat { steps, last_unless_to, last_jump_back_to }
}

pub fn nest(steps: [Step]) -> List<Block> {
  // What's recovered flattens back to exactly the same steps.
  claim if succeeds { flattens_to(result, steps) }

  // No action is lost, repeated or moved, even one that can never run.
  claim if succeeds { actions_in_blocks(result) == actions_in_steps(steps) }

  Flat(steps).blocks_in(0, steps.size, none)
}

fn Flat.blocks_in(self, start: Size, end: Size, inside: Loop?) -> List<Block> {
  max_depth max_nesting + 1
  require start <= end <= @steps.size
  claim if succeeds {
    step_count(result) == end - start and are_laid_out(result, @steps, start, inside)
  }

  claim if succeeds {
    actions_in_blocks(result) == actions_in_steps(@steps[start..end])
  }

  var blocks = List<Block>(), at = start
  while at < end {
    invariant at <= end and step_count(blocks) == at - start

    (block, after) = @block_at(at, end, inside)
    blocks.push(block)
    at = after
  }

  blocks
}

// Returns the block that starts at `at` and fits before `end`, and the index after it.
fn Flat.block_at(self, at: Size, end: Size, inside: Loop?) -> (Block, Size) {
  require at < end <= @steps.size
  claim if succeeds { result.1 == at + block_size(result.0) and result.1 <= end }
  claim if succeeds { is_laid_out(result.0, @steps, at, inside) }
  claim if succeeds {
    actions_in_block(result.0) == actions_in_steps(@steps[at..result.1])
  }

  if @forever_exit(at, end, inside) is some(exit) {
    if exit > end { fail Tangled { at: exit - 1 } }  // It jumps back into a block that has ended.
    return (:forever(@blocks_in(at, exit - 1, Loop { top: at, exit })), exit)
  }

  match @steps[at] {
    :action(action) => (:action(action), at + 1)
    :stop => (:stop, at + 1)
    :jump_unless(condition, to) if at < to <= end => {
      if @else_end(at, to, end) is some(after) {
        body = @blocks_in(at + 1, to - 1, inside)
        (:if_else(condition, body, @blocks_in(to, after, inside)), after)
      } else {
        (:if_then(condition, @blocks_in(at + 1, to, inside)), to)
      }
    }
    :jump_if(condition, exit) if @is_loop(at, exit, end) => {
      (:until(condition, @blocks_in(at + 1, exit - 1, Loop { top: at, exit })), exit)
    }
    :count(times) => {
      top = at + 1
      some(:jump_when_counted(exit)) = @steps.get(top) else fail Tangled { at }
      if not @is_loop(top, exit, end) { fail Tangled { at: top } }
      (:repeat(times, @blocks_in(top + 1, exit - 1, Loop { top, exit })), exit)
    }
    :jump(to) if inside?.exit == to => (:leave_loop, at + 1)
    :jump(to) if inside?.top == to => (:next_turn, at + 1)
    else => fail Tangled { at }
  }
}

// Says whether the test at `top` has a loop that jumps back to it, and that fits before `end`.
fn Flat.is_loop(self, top: Size, exit: Size, end: Size) -> Bool {
  top + 1 < exit <= end and @steps[exit - 1] == :jump(top)
}

// Returns where the else ends, if the `jump_unless` at `at`, which goes to `to`, has one.
fn Flat.else_end(self, at: Size, to: Size, end: Size) -> Size? {
  // If an inner choice ends at `to` as well, the step before `to` belongs to that one.
  if @last_unless_to.get(to) != at { return none }
  if @steps[to - 1] is :jump(after) and to <= after <= end { after } else { none }
}

// Returns the exit of the forever loop that starts at `at`, if one does. No step marks such a
// loop's start, so it shows only in the jumps back to it.
fn Flat.forever_exit(self, at: Size, end: Size, inside: Loop?) -> Size? {
  if inside?.top == at { return @inner_forever_exit(at, end) }

  exit = (try @last_jump_back_to.get(at)) + 1
  is_until = @steps[at] is :jump_if(_, to) and to == exit
  if is_until { none } else { exit }
}

// At the very start of a forever loop, a jump back to `top` may be a `next turn`, or may close an
// inner forever loop that starts there too. It's read as closing one if a jump leaves that loop and
// nothing else reaches past it. Those steps then stand by themselves, so the choice can't spoil the
// rest of the script, and there's no need to backtrack. Returns the outermost such loop's exit.
fn Flat.inner_forever_exit(self, top: Size, end: Size) -> Size? {
  claim if result is some(exit) { top < exit <= end and @steps[exit - 1] == :jump(top) }

  var exit: Size? = none, furthest_jump = top, furthest_test = top
  for at in top..end {
    step = @steps[at]
    to = step.target() else continue
    if step is not :jump(_) {
      furthest_test = max(furthest_test, to)
    } else if to != top {
      furthest_jump = max(furthest_jump, to)
    } else if furthest_jump == at + 1 and furthest_test <= at {
      exit = at + 1
    }
  }

  exit
}
