// Decides what --flatten prints for each script: the old module's steps, once they've been
// recovered again, or the script as it was given.
import ./blocks
import ./edits
import ./old_module { OldModule }
import ./outcomes { Outcome, Problem }
import ./recovery
import ./saves { Saved }

pub fn flatten(given: Saved) -> Outcome {
  if is_steps(given) { copy_steps(given) } else { flatten_blocks(given) }
}

// This runs outside the script's own task, so it mustn't need memory for a list of the lines.
fn is_steps(given: Saved) -> Bool {
  var rest = given.bytes.cut('\n').1 else return false
  while (rest.strip_prefix("\n") else rest.strip_prefix("\r\n")) is some(later) { rest = later }
  rest.first() is some('0'..='9')
}

fn copy_steps(given: Saved) -> Outcome {
  _ = recovery.attempt(() => check_loads(given)) catch problem {
    return Outcome { output: given.bytes, notice: :kept_as_steps(problem) }
  }

  Outcome { output: given.bytes, notice: none }
}

fn check_loads(given: Saved) {
  _ = given.load() catch damaged { fail Problem.damaged(damaged) }
}

fn flatten_blocks(given: Saved) -> Outcome {
  recovery.attempt(() => checked_steps(given)) catch problem {
    Outcome { output: given.bytes, notice: :kept_as_blocks(problem) }
  }
}

fn checked_steps(given: Saved) -> Outcome {
  outline = tidy_outline(given)
  steps = OldModule.flatten(outline) catch e { fail Problem.old_module_failed(e) }
  is_same = reopen(steps) == outline.bytes
  Outcome { output: steps.bytes, notice: if is_same { none } else { :opens_differently } }
}

// Returns the child's blocks as recovery would print them, which is how the old module takes them.
fn tidy_outline(given: Saved) -> Text {
  edited = edits.read(given) catch mistaken { fail Problem.mistaken(mistaken) }
  blocks.outline(edited.name, edited.blocks)
}

// Returns what recovery prints for one script's new steps, and fails if it would keep them.
fn reopen(steps: Str) -> List<u8> {
  if not steps.starts_with("script ") { fail Problem.not_reopened }

  reopened = recovery.recover(Saved { line_number: 1, bytes: steps.bytes })
  problem = reopened.problem() else return reopened.output
  is_mishap = problem is :old_module_failed(_) | :old_module_crashed | :out_of_memory
  fail if is_mishap { problem } else { Problem.not_reopened }
}
