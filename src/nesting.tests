import ./blocks { outline }
import ./inputs
import ./old_module { OldModule }

fn old_flatten(blocks: [Block]) -> List<Step> {
  inputs.split(OldModule.flatten(outline("Cat", blocks))).scripts[0].load().steps
}

fn expect_recovered(blocks: [Block]) { expect nest(old_flatten(blocks)) == blocks }

const a: Block = :action("a")
const b: Block = :action("b")

test "choices are recovered, however they nest" {
  expect_recovered([])
  expect_recovered([a, :if_then("x", [b]), :if_else("y", [a], [:if_else("z", [b], [a])]), b])
  expect_recovered([:if_else("x", [:if_then("y", [a])], [b])])
  expect_recovered([:if_then("x", [:if_else("y", [a], [b])])])
}

test "empty branches are kept, and an empty else stays with its own if" {
  expect_recovered([:if_then("x", []), :if_else("y", [], [])])
  expect_recovered([:if_then("x", [:if_else("y", [a], [])])])
  expect_recovered([:if_else("x", [:if_then("y", [a])], [])])
}

test "blocks after a stop are kept" { expect_recovered([:stop, a, :if_then("x", [:stop, b])]) }

test "choices that overlap are tangled" {
  expect nest([:jump_unless("x", 2), :jump_unless("y", 3), :stop]) fails Tangled { at: 1 }
  expect nest([:jump(2), :stop, :stop]) fails Tangled { at: 0 }
  expect nest([:stop, :jump_unless("x", each(0, 1, 3))]) fails Tangled { at: 1 }
}

test "repeats are recovered, with their early exits" {
  expect_recovered([:repeat("3", []), :until("x", [])])
  expect_recovered([:repeat("3", [:until("x", [a, :leave_loop]), :if_then("y", [:next_turn]), b])])
  expect_recovered([:until("x", [:if_then("y", [a, :leave_loop]), b])])
  expect_recovered([:until("x", [:if_else("y", [:leave_loop], [:next_turn])])])
}

test "blocks after an early exit are kept" {
  expect_recovered([:repeat("3", [each(Block.leave_loop, Block.next_turn), a, :until("x", [b])])])
}

test "a jump out of two loops at once is tangled" {
  expect nest([:jump_if("x", 5), :jump_if("y", 4), :jump(5), :jump(1), :jump(0)]) fails Tangled {
    at: 2,
  }
}

test "half of a repeat is tangled" {
  expect nest([:count("3")]) fails Tangled { at: 0 }
  expect nest([:jump_when_counted(2), :jump(0)]) fails Tangled { at: 0 }
  expect nest([:count("3"), :jump_when_counted(3), :stop]) fails Tangled { at: 1 }
  expect nest([:jump_if("x", 2), :stop]) fails Tangled { at: 0 }
}

test "forever loops are recovered, with the blocks after them that can never run" {
  expect_recovered([:forever([]), a, :forever([b, :forever([a]), b])])
  expect_recovered([:forever([a, :if_then("x", [:leave_loop]), :if_then("y", [:next_turn]), b])])
}

test "loops that start at the same step are told apart" {
  expect_recovered([:forever([:until("x", [:next_turn]), :next_turn, a])])
  expect_recovered([:forever([:repeat("3", [a])])])

  inner: Block = :forever([a, :if_then("x", [:leave_loop])])
  expect_recovered([:forever([:forever([inner, :if_then("y", [:leave_loop]), b]), a])])
}

test "a jump back to the top is a next turn unless it closes a loop that's left" {
  expect_recovered([:forever([:if_then("x", [:leave_loop]), :if_else("y", [a], [:next_turn]), b])])
  expect nest(old_flatten([:forever([:forever([a]), b])])) == [:forever([a, :next_turn, b])]
}

test "a jump into a loop, and loops that overlap, are tangled" {
  expect nest([:jump(2), :stop, :stop, :jump(1)]) fails Tangled { at: 0 }
  expect nest([:stop, :stop, :jump(0), :jump(1)]) fails Tangled { at: 3 }
  expect nest([:jump_unless("x", 2), :stop, :jump(1)]) fails Tangled { at: 2 }
}

// Each kind of block counts as one level. A forever loop is told from the one around it by its
// exit.
fn wrapped(kind: Int, depth: Int) -> List<Block> {
  var blocks: List<Block> = [a]
  for _ in 0..depth {
    blocks = [
      match kind {
        0 => :if_then("x", blocks)
        1 => :if_else("x", blocks, [])
        2 => :if_else("x", [], blocks)
        3 => :repeat("3", blocks)
        4 => :until("x", blocks)
        else => :forever(blocks + [:leave_loop])
      },
    ]
  }

  blocks
}

test "every kind of block can be nested 1,000 deep, and no deeper" {
  kind = each(0..6)
  expect_recovered(wrapped(kind, 1000))
  expect nest(old_flatten(wrapped(kind, 1001))) fails TooDeep {}
}

const z: Block = :action("z")
const plain_else: Block = :if_else("c", [a], [b, :next_turn])
const bare_way_out: Block = :if_then("c", [:leave_loop])
const way_out: Block = :if_then("c", [a, :leave_loop])

test "an else that ends in a next turn comes back as it was built" {
  expect_recovered([:forever([plain_else, z])])

  star: Block = :if_else("star", [a, :if_then("won", [:stop])], [:next_turn])
  expect_recovered([:forever([a, plain_else, star, z])])
}

test "any number of such elses come back side by side" {
  expect_recovered([:forever(List.filled(each(2, 999, 1000, 1001), plain_else))])
}

test "an inner loop that has the same steps comes back as that else" {
  expect nest(old_flatten([:forever([:forever([way_out, b]), z])])) == [:forever([plain_else, z])]
}

test "any other inner loop stays a loop" {
  body: List<Block> = each(
    [a, bare_way_out],
    [way_out, way_out],
    [:if_then("x", [way_out])],
    [:if_then("x", [a, :leave_loop, b])],
    [:if_else("x", [a, :leave_loop], [])],
    [:if_else("x", [], [way_out])],
    [:if_then("x", [:if_else("y", [a], [:leave_loop])])],
    [a, :leave_loop],
  )
  expect_recovered([:forever([:forever(body), z])])
}

test "a loop that isn't the first block of a forever stays a loop" {
  inner: Block = :forever([way_out, b])
  expect_recovered([inner, z])
  expect_recovered([:forever([a, inner, z])])
  expect_recovered([:until("x", [inner, z])])
}

test "each loop that starts at the same step is judged by itself" {
  expect_recovered([:forever([:forever([a, bare_way_out]), plain_else, z])])
  expect_recovered([:forever([:forever([plain_else, bare_way_out]), z])])
  expect_recovered([:forever([:forever([plain_else, bare_way_out]), plain_else, z])])
}

test "a stray jump into such an else is the step that's blamed" {
  steps = old_flatten([:forever([a, a, plain_else, z, z])])
  to = each(1..=6)
  stray: Step = each(:jump(to), :jump_unless("x", to))
  expect nest(steps[..8] + [stray] + steps[9..]) fails Tangled { at: 8 }
}

test "a stray jump isn't taken for a loop around the ends of such an else" {
  choice: List<Step> = [:jump_unless("c", 3), :stop, :jump(6)]
  expect nest(choice + [:count("3"), :jump(2), :jump(0), :jump(0)]) fails Tangled { at: 4 }
  expect nest(choice + [:stop, :stop, :jump(0), :count("3"), :jump(5), :jump(0)]) fails Tangled {
    at: 6,
  }
}

// The forever and the choice add two levels to those in its branches.
fn choice_around(body_depth: Int, else_depth: Int) -> List<Block> {
  choice: Block = :if_else("c", wrapped(0, body_depth), wrapped(0, else_depth) + [:next_turn])
  [:forever([choice, plain_else])]
}

test "the limit on depth is on the blocks that have the else" {
  expect_recovered(choice_around(998, 998))
  expect nest(old_flatten(each(choice_around(999, 0), choice_around(0, 999)))) fails TooDeep {}
}

// Read as elses, these would be inside one another, and too deep.
test "a thousand ways to leave an inner loop stay side by side" {
  expect_recovered([:forever([:forever(List.filled(1000, each(bare_way_out, way_out))), b])])
}
