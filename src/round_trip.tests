// Whatever was built from blocks has to be recovered. These tests try every small script and many
// large ones, against plain models of the old module's `flatten` and of which blocks are chosen.
import random
import ./blocks { Block, outline }
import ./edits
import ./inputs
import ./nesting { nest }
import ./old_module { OldModule }
import ./steps { Step }

fn step_count(blocks: [Block]) -> Int {
  blocks.sum(block => match block {
    :action(_) | :stop | :leave_loop | :next_turn => 1
    :if_then(_, body) | :forever(body) => 1 + step_count(body)
    :if_else(_, body, otherwise) => 2 + step_count(body) + step_count(otherwise)
    :until(_, body) => 2 + step_count(body)
    :repeat(_, body) => 3 + step_count(body)
  })
}

fn add_steps(edit steps: List<Step>, blocks: [Block], top: Size, exit: Size) {
  for block in blocks {
    start = steps.size
    end = start + step_count([block])
    match block {
      :action(action) => steps.push(:action(action))
      :stop => steps.push(:stop)
      :leave_loop => steps.push(:jump(exit))
      :next_turn => steps.push(:jump(top))
      :if_then(condition, body) => {
        steps.push(:jump_unless(condition, end))
        add_steps(edit steps, body, top, exit)
      }
      :if_else(condition, body, otherwise) => {
        steps.push(:jump_unless(condition, end - step_count(otherwise)))
        add_steps(edit steps, body, top, exit)
        steps.push(:jump(end))
        add_steps(edit steps, otherwise, top, exit)
      }
      :repeat(times, body) => {
        steps.append([:count(times), :jump_when_counted(end)])
        add_steps(edit steps, body, start + 1, end)
        steps.push(:jump(start + 1))
      }
      :until(condition, body) => {
        steps.push(:jump_if(condition, end))
        add_steps(edit steps, body, start, end)
        steps.push(:jump(start))
      }
      :forever(body) => {
        add_steps(edit steps, body, start, end)
        steps.push(:jump(start))
      }
    }
  }
}

fn flatten(blocks: [Block]) -> List<Step> {
  var steps = List<Step>()
  add_steps(edit steps, blocks, 0, 0)
  steps
}

fn bodies(block: Block) -> List<List<Block>> {
  match block {
    :action(_) | :stop | :leave_loop | :next_turn => []
    :if_then(_, body) | :repeat(_, body) | :until(_, body) | :forever(body) => [body]
    :if_else(_, body, otherwise) => [body, otherwise]
  }
}

fn depth_of(blocks: [Block]) -> Int {
  blocks.flat_map(block => bodies(block)).map(body => 1 + depth_of(body)).max() else 0
}

fn elses_that_end_in_next_turn(blocks: [Block]) -> Int {
  blocks.count(block => block is :if_else(_, _, otherwise) and otherwise.last() == :next_turn)
    + blocks.flat_map(block => bodies(block)).sum(body => elses_that_end_in_next_turn(body))
}

// Says whether a jump leaves the steps from `top` to `exit`, and nothing else reaches their end.
fn is_left(steps: [Step], top: Size, exit: Size) -> Bool {
  body = steps[top..exit - 1]
  body.has(:jump(exit)) and body.all(step => step == :jump(exit) or (step.target() else 0) < exit)
}

// Reads steps that were built from blocks, with an inner loop wherever one is left. `top` is that
// of the loop around them.
fn read_with_loops(steps: [Step], start: Size, end: Size, top: Size?) -> List<Block> {
  if start == end { return [] }
  (block, after) = first_block(steps, start, end, top)
  [block] + read_with_loops(steps, after, end, top)
}

fn first_block(steps: [Step], at: Size, end: Size, top: Size?) -> (Block, Size) {
  for exit in reverse at + 1..=end {
    if steps[exit - 1] != :jump(at) { continue }
    if steps[at] is :jump_if(_, to) and to == exit { break }
    if top != at or is_left(steps, at, exit) {
      return (:forever(read_with_loops(steps, at, exit - 1, at)), exit)
    }
  }

  match steps[at] {
    :action(action) => (:action(action), at + 1)
    :stop => (:stop, at + 1)
    :jump(to) => (if top == to { :next_turn } else { :leave_loop }, at + 1)
    :jump_unless(condition, to) => {
      is_shared = steps[at + 1..to].any(step => step is :jump_unless(_, other) and other == to)
      if not is_shared and steps[to - 1] is :jump(after) and to <= after <= end {
        body = read_with_loops(steps, at + 1, to - 1, top)
        (:if_else(condition, body, read_with_loops(steps, to, after, top)), after)
      } else {
        (:if_then(condition, read_with_loops(steps, at + 1, to, top)), to)
      }
    }
    :jump_if(condition, exit) =>
      (:until(condition, read_with_loops(steps, at + 1, exit - 1, at)), exit)
    :count(times) => {
      exit = steps[at + 1].target() else panic("a test follows each count")
      (:repeat(times, read_with_loops(steps, at + 2, exit - 1, at + 1)), exit)
    }
    :jump_when_counted(_) => panic("it's read with its count")
  }
}

fn own_leaves(body: [Block]) -> Int {
  body.sum(block => match block {
    :leave_loop => 1
    :if_then(_, _) | :if_else(_, _, _) => bodies(block).sum(branch => own_leaves(branch))
    else => 0
  })
}

// The rule in README.md. Returns the blocks that take the place of an inner loop with this body.
fn in_place_of_loop(body: [Block]) -> List<Block> {
  for at, block in body {
    :if_then(condition, branch) = block else continue
    if own_leaves(body) == 1 and branch.last() == :leave_loop and branch.size > 1 {
      choice: Block = :if_else(condition, branch[..branch.size - 1], body[at + 1..] + [:next_turn])
      return body[..at] + [choice]
    }
  }

  [:forever(body)]
}

fn with_elses(blocks: [Block]) -> List<Block> {
  blocks.map(block => match block {
    :action(_) | :stop | :leave_loop | :next_turn => block
    :if_then(condition, body) => :if_then(condition, with_elses(body))
    :if_else(condition, body, otherwise) =>
      :if_else(condition, with_elses(body), with_elses(otherwise))
    :repeat(times, body) => :repeat(times, with_elses(body))
    :until(condition, body) => :until(condition, with_elses(body))
    :forever(body) => {
      done = with_elses(body)
      :forever(
        if done is [:forever(inner), ..] { in_place_of_loop(inner) + done[1..] } else { done }
      )
    }
  })
}

// The blocks that come back have the same steps, and are those that the rule gives. The rule never
// adds a level. They're no deeper than the child's, apart from the exception in NOTES.md.
fn expect_round_trip(built: [Block]) {
  steps = flatten(built)
  recovered = nest(steps)
  expect flatten(recovered) == steps

  with_loops = read_with_loops(steps, 0, steps.size, none)
  expect recovered == with_elses(with_loops)
  expect depth_of(recovered) <= depth_of(with_loops)
  expect depth_of(recovered) <= depth_of(built) + elses_that_end_in_next_turn(built)
}

// Returns every block that flattens to `size` steps. A stop nests as an action does, so it's left
// out.
fn every_block(size: Int, in_loop: Bool) -> List<Block> {
  var found = List<Block>()
  if size == 1 { found.push(:action("a")) }
  if size == 1 and in_loop { found.append([:leave_loop, :next_turn]) }
  for body in every_script(size - 1, in_loop) { found.push(:if_then("x", body)) }
  for body in every_script(size - 1, true) { found.push(:forever(body)) }
  for body in every_script(size - 2, true) { found.push(:until("x", body)) }
  for body in every_script(size - 3, true) { found.push(:repeat("3", body)) }
  for body_size in 0..size - 1 {
    endings = every_script(size - 2 - body_size, in_loop)
    for body in every_script(body_size, in_loop) {
      for otherwise in endings { found.push(:if_else("x", body, otherwise)) }
    }
  }

  found
}

fn every_script(size: Int, in_loop: Bool) -> List<List<Block>> {
  var found = List<List<Block>>()
  if size == 0 { found.push([]) }
  for last_size in 1..=size {
    starts = every_script(size - last_size, in_loop)
    for last in every_block(last_size, in_loop) {
      for start in starts { found.push(start + [last]) }
    }
  }

  found
}

test "every script of up to seven steps is recovered" {
  set_time_limit(120s)
  for size in 0..=7 {
    for blocks in every_script(size, false) { expect_round_trip(blocks) }
  }
}

// Most of these blocks are jumps, since that's where a script can be misread.
fn random_blocks(edit rng: random.Rng, depth: Int, in_loop: Bool) -> List<Block> {
  var found = List<Block>()
  for _ in 0..rng.below(4) {
    found.push(match rng.below(if depth > 0 { 12 } else { 4 }) {
      0 => :action("say {rng.below(100)}")
      1 | 2 if in_loop => :leave_loop
      3 if in_loop => :next_turn
      1..=3 => :stop
      4 | 5 => :if_then("x", random_blocks(edit rng, depth - 1, in_loop))
      6 => {
        body = random_blocks(edit rng, depth - 1, in_loop)
        :if_else("y", body, random_blocks(edit rng, depth - 1, in_loop))
      }
      7 => :repeat("3", random_blocks(edit rng, depth - 1, true))
      8 => :until("z", random_blocks(edit rng, depth - 1, true))
      else => :forever(random_blocks(edit rng, depth - 1, true))
    })
  }

  found
}

test "larger scripts are recovered" {
  set_time_limit(120s)
  var rng = random.new(1)
  for round in 0..100_000 {
    expect_round_trip(random_blocks(edit rng, 2 + round % 6, false))
  }
}

fn random_filling(edit rng: random.Rng) -> List<Block> {
  depth = rng.below(3)
  may_jump = rng.below(3) == 0
  random_blocks(edit rng, depth, may_jump)
}

// Returns a forever loop's body that has a row of inner loops at its start, or of elses that could
// be read as such loops. Each has one way out, unless its random blocks add more.
fn random_row(edit rng: random.Rng) -> List<Block> {
  var body = List<Block>()
  for _ in 0..=rng.below(4) {
    before = random_filling(edit rng)
    inside = random_filling(edit rng)
    after = random_filling(edit rng)
    body = if rng.below(2) == 0 {
      [:forever(body + before + [:if_then("x", inside + [:leave_loop])] + after)]
    } else {
      body + before + [:if_else("x", inside, after + [:next_turn])]
    }
  }

  body
}

test "rows of elses and inner loops are recovered as the rule says" {
  set_time_limit(120s)
  var rng = random.new(1)
  for _ in 0..20_000 { expect_round_trip([:forever(random_row(edit rng))]) }
}

test "what the old module saves is recovered, and the model agrees with it" (seed: u64) {
  var rng = random.new(seed)
  blocks = random_blocks(edit rng, 6, false)
  save = OldModule.flatten(outline("Cat", blocks))
  steps = inputs.split(save).scripts[0].load().steps
  expect steps == flatten(blocks)
  expect OldModule.flatten(outline("Cat", nest(steps))) == save
}

test "the blocks that are printed are read back as they were" (seed: u64) {
  var rng = random.new(seed)
  blocks = random_blocks(edit rng, 6, false)
  expect edits.read(inputs.split(outline("Cat", blocks)).scripts[0]).blocks == blocks
}

test "a script with one jump moved is recovered exactly, or not at all" (seed: u64) {
  var rng = random.new(seed)
  original = flatten(random_blocks(edit rng, 3, false))
  for at in 0..original.size {
    for to in 0..=original.size + 1 {
      var steps = copy original
      steps[at] = match steps[at] {
        :jump_if(condition, _) => :jump_if(condition, to)
        :jump_unless(condition, _) => :jump_unless(condition, to)
        :jump_when_counted(_) => :jump_when_counted(to)
        else => :jump(to)
      }

      recovered = nest(steps) catch nesting.Tangled { .. } { continue }
      expect flatten(recovered) == steps
    }
  }
}
