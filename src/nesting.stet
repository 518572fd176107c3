// Recovers nested blocks from steps and jumps, by recursive descent over ranges of steps.
//
// The old module lays each block out like this:
//
//   if c A              jump_unless(c, END)  A                       END:
//   if c A else B       jump_unless(c, ELSE) A  jump(END)  ELSE: B   END:
import ./blocks { Block }
import ./steps { Label, Step }

// The step at this index is no part of any block.
pub data Tangled { at: Size }

// A script's steps, with an index of where their jumps land.
type Flat {
  steps: [Step],
  last_unless_to: Map<Size, Size>,  // For each target, the last `jump_unless` that goes there.
}

fn Flat.new(steps: [Step]) -> Flat {
  var last_unless_to = Map<Size, Size>()
  for at, step in steps {
    if step is :jump_unless(_, to) { last_unless_to[to] = at }
  }

  Flat { steps, last_unless_to }
}

pub fn nest(steps: [Step]) -> List<Block> { Flat(steps).blocks_in(0, steps.size) }

fn Flat.blocks_in(self, start: Size, end: Size) -> List<Block> {
  var blocks = List<Block>(), at = start
  while at < end {
    (block, after) = @block_at(at, end)
    blocks.push(block)
    at = after
  }

  blocks
}

// Returns the block that starts at `at` and fits before `end`, and the index after it.
fn Flat.block_at(self, at: Size, end: Size) -> (Block, Size) {
  match @steps[at] {
    :action(action) => (:action(action), at + 1)
    :stop => (:stop, at + 1)
    :jump_unless(condition, to) if at < to <= end => {
      if @else_end(at, to, end) is some(after) {
        body = @blocks_in(at + 1, to - 1)
        (:if_else(condition, body, @blocks_in(to, after)), after)
      } else {
        (:if_then(condition, @blocks_in(at + 1, to)), to)
      }
    }
    else => fail Tangled { at }
  }
}

// Returns where the else ends, if the `jump_unless` at `at`, which goes to `to`, has one.
fn Flat.else_end(self, at: Size, to: Size, end: Size) -> Size? {
  // If an inner choice ends at `to` as well, the step before `to` belongs to that one.
  if @last_unless_to.get(to) != at { return none }
  if @steps[to - 1] is :jump(after) and to <= after <= end { after } else { none }
}
