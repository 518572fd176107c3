// Why the search never has to backtrack: if a range can be read as blocks at all, it can be read in
// the way that the search chooses.
import ../block_steps { Loop }
import ../steps { Step }
import ./nestable {
  are_blocks, first_end, is_block, is_forever, is_marked_block, one_block, ranges_join,
}

// Says whether the range is in its loop's body, and no later step goes into it, except to that
// loop's top. So what the search looks up about the whole script is also true of the range.
pub spec fn is_sealed(steps: [Step], start: Int, end: Int, inside: Loop?) -> Bool {
  0 <= start <= end <= steps.size
    and (if inside is some(around) { around.top <= start and end < around.exit } else { true })
    and every at in end..steps.size {
      match steps[at] {
        :jump(to) => not start <= to < end or inside?.top == to
        :jump_unless(_, to) => to > at
        else => true
      }
    }
}

pub spec fn is_nestable(steps: [Step], start: Int, end: Int, inside: Loop?) -> Bool {
  are_blocks(steps, start, end, inside) and is_sealed(steps, start, end, inside)
}

pub spec fn starts_with_marked_block(steps: [Step], start: Int, end: Int, inside: Loop?) -> Bool {
  any after in start + 1..=end {
    is_marked_block(steps, start, after, inside) and are_blocks(steps, after, end, inside)
  }
}

// Where such a block ends.
pub spec fn marked_end(steps: [Step], start: Int, end: Int, inside: Loop?) -> Int {
  opaque

  claim if starts_with_marked_block(steps, start, end, inside) {
    is_marked_block(steps, start, result, inside) and are_blocks(steps, result, end, inside)
  }

  for after in start + 1..=end {
    if is_marked_block(steps, start, after, inside) and are_blocks(steps, after, end, inside) {
      return after
    }
  }

  end
}

// Says whether a jump leaves the loop from `top` to `exit`, and nothing reaches past it.
pub spec fn closes_loop(steps: [Step], top: Int, exit: Int) -> Bool {
  0 <= top < exit <= steps.size
    and steps[exit - 1] is :jump(back)
    and back == top
    and (any at in top..exit - 1 { steps[at] is :jump(to) and to == exit })
    and stays_before(steps, top, exit)
}

spec fn stays_before(steps: [Step], start: Int, exit: Int) -> Bool {
  0 <= start and exit <= steps.size and every at in start..exit - 1 {
    if steps[at] is :jump(to) { to <= exit } else { (steps[at].target() else 0) < exit }
  }
}

// Says whether the only jump to `exit` could skip the else of the choice at `test`. Nothing before
// the choice goes past it, and nothing in its first branch goes past that jump.
spec fn is_else(steps: [Step], top: Int, test: Int, exit: Int) -> Bool {
  0 <= top <= test < exit <= steps.size
    and steps[test] is :jump_unless(_, to)
    and test + 1 < to < exit
    and (every at in top..exit {
      (steps[at] is :jump(after) and after == exit) == (at == to - 1)
    })
    and stops_at(steps, top, test)
    and stops_at(steps, test + 1, to - 1)
}

pub spec fn can_end_else(steps: [Step], top: Int, exit: Int) -> Bool {
  any test in top..exit { is_else(steps, top, test, exit) }
}

// Where such a choice starts.
spec fn else_test(steps: [Step], top: Int, exit: Int) -> Int {
  opaque

  claim if can_end_else(steps, top, exit) { is_else(steps, top, result, exit) }

  for test in top..exit {
    if is_else(steps, top, test, exit) { return test }
  }

  top
}

pub spec fn stops_at(steps: [Step], start: Int, end: Int) -> Bool {
  0 <= start and end <= steps.size and every at in start..end { (steps[at].target() else 0) <= end }
}

// Tests go forward. Nothing leaves the range, but for jumps to its loop's top or exit.
spec fn stays_within(steps: [Step], start: Int, end: Int, inside: Loop?) -> Bool {
  0 <= start and end <= steps.size and every at in start..end {
    match steps[at] {
      :jump(to) => start <= to <= end or inside?.top == to or inside?.exit == to
      :jump_if(_, to) | :jump_unless(_, to) | :jump_when_counted(to) => at < to <= end
      else => true
    }
  }
}

pub proof fn blocks_stay_within(steps: [Step], start: Int, end: Int, inside: Loop?) {
  require are_blocks(steps, start, end, inside)
  decreases (end - start, 1)
  claim stays_within(steps, start, end, inside)

  if start < end {
    after = first_end(steps, start, end, inside)
    block_stays_within(steps, start, after, inside)
    blocks_stay_within(steps, after, end, inside)
  }
}

proof fn block_stays_within(steps: [Step], start: Int, end: Int, inside: Loop?) {
  require is_block(steps, start, end, inside)
  decreases (end - start, 0)
  claim stays_within(steps, start, end, inside)

  // Only a loop can have a jump back to its own first step.
  claim if inside?.top != start
      and inside?.exit != start
      and not is_forever(steps, start, end)
      and steps[start] is not :jump_if(_, _) {
    every at in start..end { steps[at] != :jump(start) }
  }

  if is_forever(steps, start, end) {
    // A loop's own top and exit are within its range.
    blocks_stay_within(steps, start, end - 1, Loop { top: start, exit: end })
    return
  }

  match steps[start] {
    :jump_unless(_, to) => if to == end and are_blocks(steps, start + 1, end, inside) {
      blocks_stay_within(steps, start + 1, end, inside)
    } else {
      blocks_stay_within(steps, start + 1, to - 1, inside)
      blocks_stay_within(steps, to, end, inside)
    }
    // The same goes for the other loops.
    :jump_if(_, _) => blocks_stay_within(steps, start + 1, end - 1, Loop { top: start, exit: end })
    :count(_) => blocks_stay_within(steps, start + 2, end - 1, Loop { top: start + 1, exit: end })
    else => {}
  }
}

// A range is still sealed without the blocks at its end.
pub proof fn stays_sealed(steps: [Step], start: Int, middle: Int, end: Int, inside: Loop?) {
  require is_sealed(steps, start, end, inside),
    start <= middle,
    are_blocks(steps, middle, end, inside)
  claim is_sealed(steps, start, middle, inside), is_sealed(steps, middle, end, inside)

  blocks_stay_within(steps, middle, end, inside)
}

// Blocks that never leave their loop can be put in any other that has the same top.
proof fn move_to_loop(steps: [Step], start: Int, end: Int, from: Loop, into: Loop) {
  require are_blocks(steps, start, end, from), from.top == into.top
  require every at in start..end { steps[at] != :jump(from.exit) }
  decreases end - start
  claim are_blocks(steps, start, end, into)

  if start == end { return }
  after = first_end(steps, start, end, from)
  move_to_loop(steps, after, end, from, into)
  if not is_forever(steps, start, after) and steps[start] is :jump_unless(_, to) {
    if to == after and are_blocks(steps, start + 1, after, from) {
      move_to_loop(steps, start + 1, after, from, into)
    } else {
      move_to_loop(steps, start + 1, to - 1, from, into)
      move_to_loop(steps, to, after, from, into)
    }
  }
}

// A jump forward that nothing else goes past is a block by itself, so the rest are blocks too.
proof fn drop_last_jump(steps: [Step], start: Int, last: Int, inside: Loop?) {
  require start <= last, are_blocks(steps, start, last + 1, inside), stops_at(steps, start, last)
  require steps[last] is :jump(to) and to > last + 1
  decreases last - start
  claim are_blocks(steps, start, last, inside)

  if start == last { return }
  after = first_end(steps, start, last + 1, inside)
  drop_last_jump(steps, after, last, inside)
}

// The rest of an inner loop can be read as blocks of the loop around it, which end in an else.
proof fn read_as_else(steps: [Step], start: Int, test: Int, inner: Loop, around: Loop) {
  require inner.top == around.top <= start <= test, is_else(steps, inner.top, test, inner.exit)
  require are_blocks(steps, start, inner.exit - 1, inner), steps[inner.exit - 1] == :jump(inner.top)
  decreases test - start
  claim are_blocks(steps, start, test, around), is_marked_block(steps, test, inner.exit, around)

  exit = inner.exit
  to = steps[test].target() else 0
  prove steps[to - 1] == :jump(exit)
  after = first_end(steps, start, exit - 1, inner)
  if is_forever(steps, start, after) {
    // It can't hold the choice, whose last step would then leave two loops.
    blocks_stay_within(steps, start, after - 1, Loop { top: start, exit: after })
  }

  if start < test {
    // A block before the choice never leaves the inner loop, so it can move out of it.
    move_to_loop(steps, start, after, inner, around)
    read_as_else(steps, after, test, inner, around)
    ranges_join(steps, start, after, test, around)
  } else {
    // The `leave loop` now skips the else, and the loop's last step is the else's `next turn`.
    drop_last_jump(steps, test + 1, to - 1, inner)
    move_to_loop(steps, test + 1, to - 1, inner, around)
    move_to_loop(steps, to, exit - 1, inner, around)
    one_block(steps, exit - 1, exit, around)
    ranges_join(steps, to, exit - 1, exit, around)
  }
}

// An inner forever loop that's never left can be read as its body and a `next turn`, and some that
// are left can be read as an else. So the first block needn't be a forever loop that ends after
// `last`, the last one that's neither.
proof fn unwrap_forevers(steps: [Step], after: Int, end: Int, around: Loop, last: Int) {
  require is_block(steps, around.top, after, around), are_blocks(steps, after, end, around)
  require every exit in last + 1..=end {
    if closes_loop(steps, around.top, exit) { can_end_else(steps, around.top, exit) }
  }

  decreases after
  claim any first in around.top + 1..=end {
    (is_marked_block(steps, around.top, first, around)
        or first <= last and is_forever(steps, around.top, first))
      and are_blocks(steps, first, end, around)
  }

  top = around.top
  if is_marked_block(steps, top, after, around) or after <= last { return }
  inner = Loop { top, exit: after }
  blocks_stay_within(steps, top, after - 1, inner)

  // The blocks up to `middle` are the same in either loop, and one more block ends at `after`.
  middle = if closes_loop(steps, top, after) { else_test(steps, top, after) } else { after - 1 }
  if closes_loop(steps, top, after) {
    read_as_else(steps, top, middle, inner, around)
  } else {
    move_to_loop(steps, top, after - 1, inner, around)
  }

  if middle == top { return }
  ranges_join(steps, middle, after, end, around)
  first = first_end(steps, top, middle, around)
  unwrap_forevers(steps, first, end, around, last)
}

// If nothing reaches past a `next turn`, it can be read as the end of an inner forever loop. An
// else that ends there is read as a `leave loop`, with the else's blocks after it.
proof fn cut_at_next_turn(
  steps: [Step],
  start: Int,
  after: Int,
  end: Int,
  around: Loop,
  inner: Loop,
) {
  require around.top == inner.top <= start < inner.exit <= end < around.exit
  require is_block(steps, start, after, around), are_blocks(steps, after, end, around)
  require around.top < start or after <= inner.exit or is_marked_block(steps, start, after, around)
  require steps[inner.exit - 1] == :jump(inner.top), stays_before(steps, start, inner.exit)
  decreases inner.exit - start
  claim are_blocks(steps, start, inner.exit - 1, inner), are_blocks(steps, inner.exit, end, around)

  exit = inner.exit
  if after < exit {
    // The first block ends before the cut, so it moves into the inner loop whole.
    move_to_loop(steps, start, after, around, inner)
    cut_at_next_turn(steps, after, first_end(steps, after, end, around), end, around, inner)
    ranges_join(steps, start, after, exit - 1, inner)
  } else if not is_marked_block(steps, start, after, around) {
    blocks_stay_within(steps, start, after - 1, Loop { top: start, exit: after })
  } else if steps[start] is :jump_unless(_, to) {
    // No test reaches the cut, so the `next turn` is the end of this choice's else.
    prove to < exit and after == exit
    cut_at_next_turn(steps, to, first_end(steps, to, exit, around), exit, around, inner)
    move_to_loop(steps, start + 1, to - 1, around, inner)
    one_block(steps, to - 1, to, inner)
  }
}

// At the top of a loop, it's safe to choose an inner loop that's left, or none, so long as each
// later one can be read as an else.
pub proof fn inner_forever_is_safe(steps: [Step], end: Int, around: Loop, found: Size?) {
  require around.top < end < around.exit, are_blocks(steps, around.top, end, around)
  require found is none
    or found is some(exit) and exit <= end and closes_loop(steps, around.top, exit)
  require every exit in (found else around.top) + 1..=end {
    if closes_loop(steps, around.top, exit) { can_end_else(steps, around.top, exit) }
  }

  claim is_safe_start(steps, around.top, end, around, found)

  top = around.top
  unwrap_forevers(steps, first_end(steps, top, end, around), end, around, found else top)
  if found is some(exit) {
    prove every first in top + 1..=end {
      if (is_marked_block(steps, top, first, around)
            or first <= exit and is_forever(steps, top, first))
          and are_blocks(steps, first, end, around) {
        is_safe_start(steps, top, end, around, found)
      }
    } by {
      cut_at_next_turn(steps, top, first, end, around, Loop { top, exit })
    }
  }
}

// Says whether the range can be read with a forever loop up to this exit, or with none, as its
// first block.
pub spec fn is_safe_start(
  steps: [Step],
  start: Int,
  end: Int,
  inside: Loop?,
  forever_exit: Size?,
) -> Bool {
  exit = forever_exit else return starts_with_marked_block(steps, start, end, inside)
  is_forever(steps, start, exit) and are_blocks(steps, exit, end, inside)
}

// Anywhere else, the last jump back to a block's first step is the end of that block's loop.
pub proof fn last_jump_back_ends_loop(
  steps: [Step],
  start: Int,
  after: Int,
  end: Int,
  inside: Loop?,
) {
  require is_sealed(steps, start, end, inside), inside?.top != start
  require is_block(steps, start, after, inside), are_blocks(steps, after, end, inside)
  claim every at in after..steps.size { steps[at] != :jump(start) }
  claim if is_forever(steps, start, after) {
    not (steps[start] is :jump_if(_, to) and to == after)
  } else if steps[start] is :jump_if(_, to) {
    to == after and steps[after - 1] == :jump(start)
  } else {
    every at in start..after { steps[at] != :jump(start) }
  }

  block_stays_within(steps, start, after, inside)
  blocks_stay_within(steps, after, end, inside)
  if is_forever(steps, start, after) {
    blocks_stay_within(steps, start, after - 1, Loop { top: start, exit: after })
  }
}

// Blocks can only end in a jump forward if it leaves their loop, or skips an empty else.
proof fn last_jump_skips_else(steps: [Step], start: Int, end: Int, inside: Loop?) {
  require start < end, are_blocks(steps, start, end, inside)
  require steps[end - 1] is :jump(to) and to >= end and inside?.top != to and inside?.exit != to
  decreases end - start
  claim any at in start..end { steps[at] is :jump_unless(_, to) and to == end }

  after = first_end(steps, start, end, inside)
  if after < end {
    last_jump_skips_else(steps, after, end, inside)
  } else if not is_forever(steps, start, end) and steps[start] is :jump_unless(_, to) and to < end {
    last_jump_skips_else(steps, to, end, inside)
  }
}

// Says whether no later `jump_unless` goes to `to`, and the step before `to` could skip an else.
pub spec fn seems_to_have_else(steps: [Step], start: Int, to: Int, end: Int) -> Bool {
  0 <= start < to <= end <= steps.size
    and steps[to - 1] is :jump(after)
    and to <= after <= end
    and every at in start + 1..steps.size {
      not (steps[at] is :jump_unless(_, other) and other == to)
    }
}

// A choice has an else just when it seems to.
pub proof fn else_is_certain(
  steps: [Step],
  start: Int,
  to: Int,
  after: Int,
  end: Int,
  inside: Loop?,
) {
  require is_sealed(steps, start, end, inside)
  require is_marked_block(steps, start, after, inside), are_blocks(steps, after, end, inside)
  require steps[start] is :jump_unless(_, target) and target == to
  claim if seems_to_have_else(steps, start, to, end) {
    steps[to - 1] == :jump(after)
      and is_nestable(steps, start + 1, to - 1, inside)
      and is_nestable(steps, to, after, inside)
  } else {
    to == after and is_nestable(steps, start + 1, to, inside)
  }

  stays_sealed(steps, start, after, end, inside)
  if to == after and are_blocks(steps, start + 1, to, inside) {
    if seems_to_have_else(steps, start, to, end) {
      last_jump_skips_else(steps, start + 1, to, inside)
    }

    // That jump would skip the else of an inner choice, which also goes to `to`.
    prove not seems_to_have_else(steps, start, to, end)
  } else {
    blocks_stay_within(steps, start + 1, to - 1, inside)
  }
}
