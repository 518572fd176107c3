// Decides what's printed for each script: blocks that the old module has checked, or the script
// as it was saved.
import glue
import tasks
import ./blocks { Block }
import ./block_steps { actions_in_blocks, actions_in_steps, flattens_to }
import ./nesting { Tangled }
import ./old_module { OldModule }
import ./outcomes { Outcome, Problem }
import ./save_text { tidied }
import ./inputs { Damaged, ScriptText, Script }

pub fn recover(saved: ScriptText) -> Outcome {
  // A script that isn't recovered is kept as steps, byte for byte.
  claim if result.notice is some(notice) {
    notice is :kept_as_steps(_) and result.output == saved.bytes
  }

  // Otherwise the old module was given this very output, and gave back the saved script.
  claim if result.notice is none {
    any OldModule.flatten(outline) returned flattened {
      outline.bytes == result.output and flattened == tidied(saved.bytes.split_inclusive('\n'))
    }
  }

  // That output is the outline of blocks that have the very steps and actions that were saved.
  claim if result.notice is none {
    any blocks.outline(name, nested) returned outline {
      outline.bytes == result.output
        and saved.load() returns script
        and name == script.name
        and flattens_to(nested, script.steps)
        and actions_in_blocks(nested) == actions_in_steps(script.steps)
    }
  }

  // The reason that's given for keeping a script is what really went wrong with it.
  claim result.problem() is not some(:mistaken(_) | :not_reopened)
  claim if result.problem() is some(:damaged(damaged)) { saved.load() fails damaged }
  claim if result.problem() is some(:tangled(tangled)) {
    nesting.nest(saved.load().steps) fails Tangled { at: tangled.at }
  }

  claim if result.problem() is some(:too_deep) { nesting.nest(saved.load().steps) fails TooDeep {} }
  claim if result.problem() is some(:different_steps) {
    any OldModule.flatten(_) returned flattened {
      flattened != tidied(saved.bytes.split_inclusive('\n'))
    }
  }

  claim if result.problem() is some(:old_module_failed(error)) { OldModule.flatten failed error }
  claim if result.problem() is some(:out_of_memory) {
    in_own_task failed tasks.StopReport { reason: :memory, .. }
  }

  claim if result.problem() is some(:old_module_crashed) {
    in_own_task failed tasks.StopReport { .. }
  }

  // The old module is only asked about this script's own blocks, so its answer is about those.
  claim before OldModule.flatten(text) {
    any blocks.outline(name, nested) returned outline {
      outline == text
        and saved.load() returns script
        and name == script.name
        and flattens_to(nested, script.steps)
    }
  }

  // A script that was built from blocks is never called damaged or tangled, nor too deep if it has
  // at most 1,000 steps.
  claim every script: Script {
    every built: List<Block> {
      if saved.holds(script) and flattens_to(built, script.steps) {
        result.problem() is not some(:damaged(_) | :tangled(_))
          and (script.steps.size > 1000 or result.problem() is not some(:too_deep))
      }
    }
  }

  outline = attempt(() => checked_outline(saved)) catch problem {
    return Outcome { output: saved.bytes, notice: :kept_as_steps(problem) }
  }

  Outcome { output: outline.bytes, notice: none }
}

// Does some work on one script. If that's stopped, it fails with the reason to report.
pub fn attempt<R: Copy + Owned>(work: concurrent fn() -> R fails Problem) -> R {
  in_own_task(work) catch tasks.StopReport(stop) {
    // No call but the old module's can panic.
    fail if stop.reason is :memory { Problem.out_of_memory } else { Problem.old_module_crashed }
  }
}

// A script's blocks can take far more memory than its steps, and if Python dies, the call panics.
// Either one stops only this task, and the next call starts a new Python if it has to. Claims name
// this function, since they can't name `tasks.isolated`.
fn in_own_task<R: Copy + Owned>(work: concurrent fn() -> R fails Problem) -> R {
  tasks.isolated(work)
}

fn checked_outline(saved: ScriptText) -> Text {
  script = saved.load() catch damaged { fail Problem.damaged(damaged) }
  nested = nesting.nest(script.steps) catch e {
    fail match e {
      Tangled(tangled) => Problem.tangled(tangled)
      TooDeep(_) => Problem.too_deep
    }
  }

  // This compares the text that's printed with the text that was saved, so it also checks the
  // loading and the printing.
  outline = blocks.outline(script.name, nested)
  original = saved.as_written() catch damaged { fail Problem.damaged(damaged) }
  flattened = OldModule.flatten(outline) catch e { fail Problem.old_module_failed(e) }
  if flattened != original { fail Problem.different_steps }

  outline
}
