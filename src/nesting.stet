// Recovers nested blocks from steps and jumps, by recursive descent over ranges of steps.
//
// The old module lays each block out like this:
//
//   if c A              jump_unless(c, END)  A                       END:
//   if c A else B       jump_unless(c, ELSE) A  jump(END)  ELSE: B   END:
//   repeat n A          count(n)  TOP: jump_when_counted(EXIT)  A  jump(TOP)  EXIT:
//   until c A           TOP: jump_if(c, EXIT)  A  jump(TOP)  EXIT:
//   forever A           TOP: A  jump(TOP)  EXIT:
//   leave loop          jump(EXIT), of the innermost loop
//   next turn           jump(TOP), of the innermost loop
import ./block_steps {
  Loop, actions_in_block, actions_in_blocks, actions_in_steps, are_laid_out, block_size,
  flattens_to, is_laid_out, step_count,
}
import ./blocks { Block }
import ./proofs/choices {
  can_end_else, closes_loop, is_nestable, is_safe_start, is_sealed, seems_to_have_else,
  starts_with_marked_block,
}
import ./proofs/nestable { are_blocks, first_end, is_marked_block }
import ./steps { Step }

// The old module recurses once for each level, and Python stops it short of 1,000, so it never
// saved a deeper script. The limit keeps a made-up save from overflowing the stack here.
pub const max_nesting = 1000

// The step at this index is no part of any block.
pub data Tangled { at: Size }

// A script's steps, with an index of where their jumps land.
type Flat {
  steps: [Step],
  last_unless_to: Map<Size, Size>,  // For each target, the last `jump_unless` that goes there.
  last_jump_back_to: Map<Size, Size>,
}
  claim every to, at in @last_jump_back_to { to <= at < @steps.size and @steps[at] == :jump(to) }
  claim every to, at in @last_unless_to {
    @steps.get(at) is some(:jump_unless(_, target)) and target == to
  }
  claim every at, step in @steps {
    match step {
      :jump(to) if to <= at => @last_jump_back_to.get(to) is some(last) and at <= last
      :jump_unless(_, to) => @last_unless_to.get(to) is some(last) and at <= last
      else => true
    }
  }

fn Flat.new(steps: [Step]) -> Flat {
  claim result.steps == steps

  var last_unless_to = Map<Size, Size>(), last_jump_back_to = Map<Size, Size>()
  for at, step in steps {
    if step is :jump_unless(_, to) { last_unless_to[to] = at }
    if step is :jump(to) and to <= at { last_jump_back_to[to] = at }
  }

  Flat { steps, last_unless_to, last_jump_back_to }
}

pub fn nest(steps: [Step]) -> List<Block> fails Tangled | TooDeep {
  // What's recovered flattens back to exactly the same steps.
  claim if succeeds { flattens_to(result, steps) }

  // No action is lost, repeated or moved, even one that can never run.
  claim if succeeds { actions_in_blocks(result) == actions_in_steps(steps) }

  // Steps that any blocks flatten to are never tangled.
  claim every built: List<Block> {
    if flattens_to(built, steps) { never fails Tangled { .. } }
  }

  // The only other failure takes a long script, and the search always ends.
  claim if steps.size <= 1000 { never fails TooDeep {} }
  claim terminates

  prove every built: List<Block> {
    if flattens_to(built, steps) { is_nestable(steps, 0, steps.size, none) }
  } by {
    nestable.blocks_are_nestable(built, steps, 0, none)
  }

  Flat(steps).blocks_in(0, steps.size, none, 0)
}

// `depth` is the number of blocks around the range. It's counted here, and not by `max_depth`, so
// that a proof can tell when the limit is reached.
fn Flat.blocks_in(self, start: Size, end: Size, inside: Loop?, depth: Size) -> List<Block> {
  require start <= end <= @steps.size
  decreases (end - start, 1)
  claim if succeeds {
    step_count(result) == end - start and are_laid_out(result, @steps, start, inside)
  }

  claim if succeeds {
    actions_in_blocks(result) == actions_in_steps(@steps[start..end])
  }

  claim if is_nestable(@steps, start, end, inside) { never fails Tangled { .. } }
  claim if depth + end - start <= max_nesting { never fails TooDeep {} }

  if depth > max_nesting { fail TooDeep {} }
  var blocks = List<Block>(), at = start
  while at < end {
    decreases end - at
    invariant at <= end and step_count(blocks) == at - start
    invariant if is_nestable(@steps, start, end, inside) { is_nestable(@steps, at, end, inside) }

    (block, after) = @block_at(at, end, inside, depth)
    blocks.push(block)
    at = after
  }

  blocks
}

// Returns the block that starts at `at` and fits before `end`, and the index after it.
fn Flat.block_at(self, at: Size, end: Size, inside: Loop?, depth: Size) -> (Block, Size) {
  require at < end <= @steps.size and depth <= max_nesting
  decreases (end - at, 0)
  claim if succeeds { result.1 == at + block_size(result.0) and result.1 <= end }
  claim if succeeds { is_laid_out(result.0, @steps, at, inside) }
  claim if succeeds {
    actions_in_block(result.0) == actions_in_steps(@steps[at..result.1])
  }

  claim if depth + end - at <= max_nesting { never fails TooDeep {} }

  // If the range can be nested at all, so can what's left of it after the block that's chosen.
  spec can_nest = is_nestable(@steps, at, end, inside)
  claim if can_nest { never fails Tangled { .. } }
  claim if can_nest and succeeds { are_blocks(@steps, result.1, end, inside) }

  if @forever_exit(at, end, inside) is some(exit) {
    prove if can_nest { is_nestable(@steps, at, exit - 1, Loop { top: at, exit }) } by {
      choices.stays_sealed(@steps, at, exit, end, inside)
    }

    if exit > end { fail Tangled { at: exit - 1 } }  // It jumps back into a block that has ended.
    return (:forever(@blocks_in(at, exit - 1, Loop { top: at, exit }, depth + 1)), exit)
  }

  spec marked_end = choices.marked_end(@steps, at, end, inside)
  proof if can_nest { choices.stays_sealed(@steps, at, marked_end, end, inside) }
  match @steps[at] {
    :action(action) => (:action(action), at + 1)
    :stop => (:stop, at + 1)
    :jump_unless(condition, to) if at < to <= end => {
      proof if can_nest {
        choices.else_is_certain(@steps, at, to, marked_end, end, inside)
      }

      if @else_end(at, to, end) is some(after) {
        body = @blocks_in(at + 1, to - 1, inside, depth + 1)
        (:if_else(condition, body, @blocks_in(to, after, inside, depth + 1)), after)
      } else {
        (:if_then(condition, @blocks_in(at + 1, to, inside, depth + 1)), to)
      }
    }
    :jump_if(condition, exit) if @is_loop(at, exit, end) => {
      (:until(condition, @blocks_in(at + 1, exit - 1, Loop { top: at, exit }, depth + 1)), exit)
    }
    :count(times) => {
      top = at + 1
      some(:jump_when_counted(exit)) = @steps.get(top) else fail Tangled { at }
      if not @is_loop(top, exit, end) { fail Tangled { at: top } }
      (:repeat(times, @blocks_in(top + 1, exit - 1, Loop { top, exit }, depth + 1)), exit)
    }
    :jump(to) if inside?.exit == to => (:leave_loop, at + 1)
    :jump(to) if inside?.top == to => (:next_turn, at + 1)
    else => fail Tangled { at }
  }
}

// Says whether the test at `top` has a loop that jumps back to it, and that fits before `end`.
fn Flat.is_loop(self, top: Size, exit: Size, end: Size) -> Bool {
  require end <= @steps.size

  top + 1 < exit <= end and @steps[exit - 1] == :jump(top)
}

// Returns where the else ends, if the `jump_unless` at `at`, which goes to `to`, has one.
fn Flat.else_end(self, at: Size, to: Size, end: Size) -> Size? {
  require at < to <= end <= @steps.size
  claim if @steps[at] is :jump_unless(_, target) and target == to {
    (result is not none) == seems_to_have_else(@steps, at, to, end)
  }

  claim if result is some(after) { @steps[to - 1] == :jump(after) and to <= after <= end }

  // If an inner choice ends at `to` as well, the step before `to` belongs to that one.
  if @last_unless_to.get(to) != at { return none }
  if @steps[to - 1] is :jump(after) and to <= after <= end { after } else { none }
}

// Returns the exit of the forever loop that starts at `at`, if one does. No step marks such a
// loop's start, so it shows only in the jumps back to it.
fn Flat.forever_exit(self, at: Size, end: Size, inside: Loop?) -> Size? {
  spec can_nest = is_nestable(@steps, at, end, inside)
  require at < end <= @steps.size
  claim if can_nest { is_safe_start(@steps, at, end, inside, result) }

  if inside is some(around) and around.top == at {
    found = @inner_forever_exit(at, end)
    proof if can_nest { choices.inner_forever_is_safe(@steps, end, around, found) }
    return found
  }

  proof if can_nest {
    choices.last_jump_back_ends_loop(@steps, at, first_end(@steps, at, end, inside), end, inside)
  }

  exit = (try @last_jump_back_to.get(at)) + 1
  is_until = @steps[at] is :jump_if(_, to) and to == exit
  if is_until { none } else { exit }
}

// At the very start of a forever loop, a jump back to `top` may be a `next turn`, or may close an
// inner forever loop that starts there too. It's read as closing one if a jump leaves that loop and
// nothing else reaches past it. Those steps then stand by themselves, so the choice can't spoil the
// rest of the script, and there's no need to backtrack. Returns the exit of the outermost such loop
// that isn't read as an else instead. The elses cost no recursion, however many are in a row.
fn Flat.inner_forever_exit(self, top: Size, end: Size) -> Size? {
  require end <= @steps.size
  claim if result is some(exit) { top < exit <= end and @steps[exit - 1] == :jump(top) }
  claim if result is some(exit) { closes_loop(@steps, top, exit) }
  claim every exit in (result else top) + 1..=end {
    if closes_loop(@steps, top, exit) { can_end_else(@steps, top, exit) }
  }

  var exit: Size? = none, last_closed = top, furthest_jump = top, furthest_test = top
  for at in top..end {
    invariant furthest_jump >= top and furthest_test >= top
    invariant every i in top..at {
      if @steps[i] is :jump(to) {
        to <= furthest_jump
      } else {
        (@steps[i].target() else 0) <= furthest_test
      }
    }

    invariant furthest_jump == top or any i in top..at { @steps[i] == :jump(furthest_jump) }
    invariant furthest_test == top or any i in top..at {
      @steps[i] is not :jump(_) and @steps[i].target() == furthest_test
    }

    invariant if exit is some(found) { found <= at and closes_loop(@steps, top, found) }
    invariant last_closed == top or last_closed <= at and closes_loop(@steps, top, last_closed)

    // No loop has been passed over, unless an else can take its place.
    invariant every later in (exit else top) + 1..=at {
      if closes_loop(@steps, top, later) { can_end_else(@steps, top, later) }
    }

    step = @steps[at]
    to = step.target() else continue
    if step is not :jump(_) {
      furthest_test = max(furthest_test, to)
    } else if to != top {
      furthest_jump = max(furthest_jump, to)
    } else if furthest_jump == at + 1 and furthest_test <= at {
      if not @is_read_as_else(top, last_closed, at + 1) { exit = at + 1 }
      last_closed = at + 1
    }
  }

  exit
}

// Says whether the inner loop from `top` to `exit` gives way to an else, as the first of these does
// to the second, which has the same steps:
//
//   forever { A  if c { B  leave loop }  C }
//   A  if c { B } else { C  next turn }
//
// That has to be the loop's only `leave loop`, and B mustn't be empty. The steps before `start` are
// already known to stand by themselves, so a row of elses is only looked through once.
fn Flat.is_read_as_else(self, top: Size, start: Size, exit: Size) -> Bool {
  require top <= start < exit <= @steps.size and @steps[exit - 1] == :jump(top)
  claim if result and (start == top or closes_loop(@steps, top, start)) {
    can_end_else(@steps, top, exit)
  }

  leave = start + (@steps[start..exit].find(:jump(exit)) else return false)
  if @steps[leave + 1..exit].has(:jump(exit)) { return false }

  // The `if` ends with that `leave loop`. No block in A holds the `if`, and none in B the leave.
  test = @last_unless_to.get(leave + 1) else return false
  if test < start or test + 1 >= leave { return false }
  if not (@jumps_stop_at(start, test) and @jumps_stop_at(test + 1, leave)) { return false }

  // A jump back over the `leave loop`, or into the loop from after it, tangles the script. Read as
  // an else, it would be reported at a step that isn't at fault.
  for at in max(start, top + 1)..exit {
    back = @last_jump_back_to.get(at) else continue
    if at <= leave < back or back >= exit { return false }
  }

  true
}

// Says whether no step in the range goes past its end.
fn Flat.jumps_stop_at(self, start: Size, end: Size) -> Bool {
  require start <= end <= @steps.size
  claim result == choices.stops_at(@steps, start, end)

  @steps[start..end].all(step => (step.target() else 0) <= end)
}
