// Decides what --flatten prints for each script: the old module's steps, once they've been
// recovered again, or the script as it was given.
import ./blocks
import ./edits
import ./inputs { ScriptText }
import ./isolation { was_stopped }
import ./old_module { OldModule }
import ./outcomes { Mishap, Notice, Outcome }
import ./recovery
import ./save_text { begins_as_steps }

spec fn is_outline_of(given: ScriptText, text: [u8]) -> Bool {
  any blocks.outline(name, nested) returned outline {
    outline.bytes == text
      and edits.read(given) returns edited
      and name == edited.name
      and nested == edited.blocks
  }
}

spec fn is_unrecoverable(steps: [u8]) -> Bool {
  not steps.starts_with("script ") or any recovery.recover(saved) returned reopened {
    saved.bytes == steps
      and reopened.steps_problem()
        is some(:damaged(_) | :tangled(_) | :recovered_too_deep | :different_steps)
  }
}

pub fn flatten(given: ScriptText) -> Outcome {
  claim if begins_as_steps(given.bytes) {
    copy_steps(given) returned result
  } else {
    flatten_blocks(given) returned result
  }

  if given.form() is :steps { copy_steps(given) } else { flatten_blocks(given) }
}

fn copy_steps(given: ScriptText) -> Outcome {
  claim result.output == given.bytes

  // Steps pass in silence only if they load. Otherwise they're damaged, or the task was stopped.
  claim match result.notice {
    none => given.load() succeeds
    some(:kept_as_steps(:damaged(damaged))) => given.load() fails damaged
    some(:kept_as_steps(:mishap(mishap))) => was_stopped(mishap)
    else => false
  }

  _ = isolation.attempt(() => check_loads(given), Mishap.steps_notice) catch notice {
    return Outcome { output: given.bytes, notice }
  }

  Outcome { output: given.bytes, notice: none }
}

fn check_loads(given: ScriptText) {
  _ = given.load() catch damaged { fail Notice.kept_as_steps(:damaged(damaged)) }
}

fn flatten_blocks(given: ScriptText) -> Outcome {
  // A script that isn't flattened is kept as blocks, byte for byte.
  claim if result.is_kept() {
    result.notice is some(:kept_as_blocks(_)) and result.output == given.bytes
  }

  // Otherwise it has no mistake, and the output is the old module's answer for its blocks.
  claim if not result.is_kept() {
    any OldModule.flatten(outline) returned steps {
      steps.bytes == result.output and is_outline_of(given, outline)
    }
  }

  // That very output was recovered. She's told just when it didn't come back as her own blocks.
  claim if not result.is_kept() {
    any recovery.recover(saved) returned reopened {
      saved.bytes == result.output
        and reopened.notice is none
        and any tidy_outline returned outline {
          is_outline_of(given, outline)
            and (result.notice is none) == (reopened.output == outline.bytes)
        }
    }
  }

  // The reason that's given for keeping a script is what really went wrong with it.
  claim if result.notice is some(:kept_as_blocks(why)) {
    match why {
      :mistaken(mistaken) => edits.read(given) fails mistaken
      :not_reopened => any OldModule.flatten(outline) returned steps {
        is_outline_of(given, outline) and is_unrecoverable(steps)
      }
      :mishap(:old_module_failed(error)) => OldModule.flatten failed error
      :mishap(mishap) => was_stopped(mishap)
    }
  }

  isolation.attempt(() => checked_steps(given), Mishap.blocks_notice) catch notice {
    Outcome { output: given.bytes, notice }
  }
}

fn checked_steps(given: ScriptText) -> Outcome {
  outline = tidy_outline(given)
  steps = OldModule.flatten(outline) catch e { fail Mishap.old_module_failed(e) }
  is_same = reopen(steps) == outline.bytes
  Outcome { output: steps.bytes, notice: if is_same { none } else { :opens_differently } }
}

// Returns the child's blocks as recovery would print them, which is how the old module takes them.
fn tidy_outline(given: ScriptText) -> Text {
  edited = edits.read(given) catch mistaken { fail Notice.kept_as_blocks(:mistaken(mistaken)) }
  blocks.outline(edited.name, edited.blocks)
}

// Returns what recovery prints for one script's new steps, and fails if it would keep them.
fn reopen(steps: Str) -> List<u8> {
  if not steps.starts_with(inputs.heading_prefix) { fail Notice.kept_as_blocks(:not_reopened) }

  reopened = recovery.recover(ScriptText { line_number: 1, bytes: steps.bytes })
  match reopened.steps_problem() {
    none => reopened.output
    some(:mishap(mishap)) => fail mishap
    some(_) => fail Notice.kept_as_blocks(:not_reopened)
  }
}
