// Decides what --flatten prints for each script: the old module's steps, once they've been
// recovered again, or the script as it was given.
import tasks
import ./blocks
import ./edits
import ./old_module { OldModule }
import ./outcomes { Outcome, Problem }
import ./recovery
import ./save_text { begins_as_steps }
import ./inputs { ScriptText }

spec fn is_outline_of(given: ScriptText, text: [u8]) -> Bool {
  any blocks.outline(name, nested) returned outline {
    outline.bytes == text
      and edits.read(given) returns edited
      and name == edited.name
      and nested == edited.blocks
  }
}

spec fn is_unrecoverable(steps: [u8]) -> Bool {
  not steps.starts_with("script ") or any recovery.recover(saved) returned reopened {
    saved.bytes == steps
      and reopened.problem() is some(:damaged(_) | :tangled(_) | :too_deep | :different_steps)
  }
}

spec fn was_stopped(problem: Problem) -> Bool {
  if problem is :out_of_memory {
    recovery.in_own_task failed tasks.StopReport { reason: :memory, .. }
  } else {
    problem is :old_module_crashed and recovery.in_own_task failed tasks.StopReport { .. }
  }
}

pub fn flatten(given: ScriptText) -> Outcome {
  claim if begins_as_steps(given.bytes) {
    copy_steps(given) returned result
  } else {
    flatten_blocks(given) returned result
  }

  if given.form() is :steps { copy_steps(given) } else { flatten_blocks(given) }
}

fn copy_steps(given: ScriptText) -> Outcome {
  claim result.output == given.bytes

  // Steps pass in silence only if they load. Otherwise they're damaged, or the task was stopped.
  claim match result.notice {
    none => given.load() succeeds
    some(:kept_as_steps(:damaged(damaged))) => given.load() fails damaged
    some(:kept_as_steps(problem)) => was_stopped(problem)
    else => false
  }

  _ = recovery.attempt(() => check_loads(given)) catch problem {
    return Outcome { output: given.bytes, notice: :kept_as_steps(problem) }
  }

  Outcome { output: given.bytes, notice: none }
}

fn check_loads(given: ScriptText) {
  _ = given.load() catch damaged { fail Problem.damaged(damaged) }
}

fn flatten_blocks(given: ScriptText) -> Outcome {
  // A script that isn't flattened is kept as blocks, byte for byte.
  claim if result.problem() is not none {
    result.notice is some(:kept_as_blocks(_)) and result.output == given.bytes
  }

  // Otherwise it has no mistake, and the output is the old module's answer for its blocks.
  claim if result.problem() is none {
    any OldModule.flatten(outline) returned steps {
      steps.bytes == result.output and is_outline_of(given, outline)
    }
  }

  // That very output was recovered. She's told just when it didn't come back as her own blocks.
  claim if result.problem() is none {
    any recovery.recover(saved) returned reopened {
      saved.bytes == result.output
        and reopened.notice is none
        and any tidy_outline returned outline {
          is_outline_of(given, outline)
            and (result.notice is none) == (reopened.output == outline.bytes)
        }
    }
  }

  // The reason that's given for keeping a script is what really went wrong with it.
  claim match result.problem() {
    none => true
    some(:mistaken(mistaken)) => edits.read(given) fails mistaken
    some(:old_module_failed(error)) => OldModule.flatten failed error
    some(:not_reopened) => any OldModule.flatten(outline) returned steps {
      is_outline_of(given, outline) and is_unrecoverable(steps)
    }
    some(problem) => was_stopped(problem)
  }

  recovery.attempt(() => checked_steps(given)) catch problem {
    Outcome { output: given.bytes, notice: :kept_as_blocks(problem) }
  }
}

fn checked_steps(given: ScriptText) -> Outcome {
  outline = tidy_outline(given)
  steps = OldModule.flatten(outline) catch e { fail Problem.old_module_failed(e) }
  is_same = reopen(steps) == outline.bytes
  Outcome { output: steps.bytes, notice: if is_same { none } else { :opens_differently } }
}

// Returns the child's blocks as recovery would print them, which is how the old module takes them.
fn tidy_outline(given: ScriptText) -> Text {
  edited = edits.read(given) catch mistaken { fail Problem.mistaken(mistaken) }
  blocks.outline(edited.name, edited.blocks)
}

// Returns what recovery prints for one script's new steps, and fails if it would keep them.
fn reopen(steps: Str) -> List<u8> {
  if not steps.starts_with(inputs.heading_prefix) { fail Problem.not_reopened }

  reopened = recovery.recover(ScriptText { line_number: 1, bytes: steps.bytes })
  problem = reopened.problem() else return reopened.output
  is_mishap = problem is :old_module_failed(_) | :old_module_crashed | :out_of_memory
  fail if is_mishap { problem } else { Problem.not_reopened }
}
