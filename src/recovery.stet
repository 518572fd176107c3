// Decides what's printed for each script: blocks that the old module has checked, or the script
// as it was saved.
import ./block_steps { actions_in_blocks, actions_in_steps, flattens_to }
import ./blocks { Block }
import ./inputs { Damaged, Script, ScriptText }
import ./isolation { was_stopped }
import ./nesting { Tangled }
import ./old_module { OldModule }
import ./outcomes { Mishap, Notice, Outcome }
import ./save_text { tidied }

pub fn recover(saved: ScriptText) -> Outcome {
  // A script that isn't recovered is kept as steps, byte for byte.
  claim if result.notice is some(notice) {
    notice is :kept_as_steps(_) and result.output == saved.bytes
  }

  // Otherwise the old module was given this very output, and gave back the saved script.
  claim if result.notice is none {
    any OldModule.flatten(outline) returned flattened {
      outline.bytes == result.output and flattened == tidied(saved.bytes.split_inclusive('\n'))
    }
  }

  // That output is the outline of blocks that have the very steps and actions that were saved.
  claim if result.notice is none {
    any blocks.outline(name, nested) returned outline {
      outline.bytes == result.output
        and saved.load() returns script
        and name == script.name
        and flattens_to(nested, script.steps)
        and actions_in_blocks(nested) == actions_in_steps(script.steps)
    }
  }

  // The reason that's given for keeping a script is what really went wrong with it.
  claim if result.steps_problem() is some(:damaged(damaged)) { saved.load() fails damaged }
  claim if result.steps_problem() is some(:tangled(tangled)) {
    nesting.nest(saved.load().steps) fails Tangled { at: tangled.at }
  }

  claim if result.steps_problem() is some(:recovered_too_deep) {
    nesting.nest(saved.load().steps) fails TooDeep {}
  }

  claim if result.steps_problem() is some(:different_steps) {
    any OldModule.flatten(_) returned flattened {
      flattened != tidied(saved.bytes.split_inclusive('\n'))
    }
  }

  claim match result.steps_problem() {
    some(:mishap(:old_module_failed(error))) => OldModule.flatten failed error
    some(:mishap(mishap)) => was_stopped(mishap)
    else => true
  }

  // The old module is only asked about this script's own blocks, so its answer is about those.
  claim before OldModule.flatten(text) {
    any blocks.outline(name, nested) returned outline {
      outline == text
        and saved.load() returns script
        and name == script.name
        and flattens_to(nested, script.steps)
    }
  }

  // A script that was built from blocks is never called damaged or tangled, nor too deep if it has
  // at most 1,000 steps.
  claim every script: Script {
    every built: List<Block> {
      if saved.holds(script) and flattens_to(built, script.steps) {
        result.steps_problem() is not some(:damaged(_) | :tangled(_))
          and (script.steps.size > 1000 or result.steps_problem() is not some(:recovered_too_deep))
      }
    }
  }

  outline = isolation.attempt(() => checked_outline(saved), Mishap.steps_notice) catch notice {
    return Outcome { output: saved.bytes, notice }
  }

  Outcome { output: outline.bytes, notice: none }
}

fn checked_outline(saved: ScriptText) -> Text {
  script = saved.load() catch damaged { fail Notice.kept_as_steps(:damaged(damaged)) }
  nested = nesting.nest(script.steps) catch e {
    fail match e {
      Tangled(tangled) => Notice.kept_as_steps(:tangled(tangled))
      TooDeep(_) => Notice.kept_as_steps(:recovered_too_deep)
    }
  }

  // This compares the text that's printed with the text that was saved, so it also checks the
  // loading and the printing.
  outline = blocks.outline(script.name, nested)
  original = saved.as_written() catch damaged { fail Notice.kept_as_steps(:damaged(damaged)) }
  flattened = OldModule.flatten(outline) catch e { fail Mishap.old_module_failed(e) }
  if flattened != original { fail Notice.kept_as_steps(:different_steps) }

  outline
}
