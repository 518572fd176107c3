// What becomes of a script: what's printed for it, and what the child is told.
import glue
import ./edits
import ./inputs
import ./nesting

// Why a script's steps were kept.
pub type StepsProblem =
  | damaged(inputs.Damaged)
  | tangled(nesting.Tangled)
  | recovered_too_deep
  | different_steps
  | mishap(Mishap)

// Why a script's blocks were kept.
pub type BlocksProblem = mistaken(edits.Mistaken) | not_reopened | mishap(Mishap)

// What can go wrong with the work itself, in either direction.
pub type Mishap = old_module_failed(glue.LibraryError) | old_module_crashed | out_of_memory

pub type Notice = kept_as_steps(StepsProblem) | kept_as_blocks(BlocksProblem) | opens_differently

// What to print for a script, and what to report of it, if anything.
pub data Outcome { output: List<u8>, notice: Notice? }

pub fn Outcome.is_kept(self) -> Bool { @notice is some(:kept_as_steps(_) | :kept_as_blocks(_)) }

// Returns why the script was kept as steps, or none if it wasn't.
pub fn Outcome.steps_problem(self) -> StepsProblem? {
  // The claims about why a script is kept as steps rest on this.
  claim every why: StepsProblem { (result == why) == (@notice == :kept_as_steps(why)) }

  if @notice is some(:kept_as_steps(problem)) { problem } else { none }
}

pub fn Mishap.steps_notice(self) -> Notice { :kept_as_steps(:mishap(self)) }
pub fn Mishap.blocks_notice(self) -> Notice { :kept_as_blocks(:mishap(self)) }

// Returns what follows the script's name in a report.
pub fn Notice.wording(self) -> Text {
  claim if self is :kept_as_steps(why) { result == "is kept as steps: " + why.explanation() }
  claim if self is :kept_as_blocks(why) { result == "is kept as blocks: " + why.explanation() }

  match self {
    :kept_as_steps(problem) => "is kept as steps: {problem.explanation()}"
    :kept_as_blocks(problem) => "is kept as blocks: {problem.explanation()}"
    :opens_differently => "will open again as other blocks that play the same"
  }
}

pub fn StepsProblem.explanation(self) -> Text {
  match self {
    :damaged(damaged) => "{damaged.damage.message}, on line {damaged.line_number}"
    :tangled(tangled) => "its jumps can't be nested, at step {tangled.at + 1}"
    :recovered_too_deep => {
      limit = nesting.max_nesting.with_commas()
      "the blocks that were found for it are nested more than {limit} deep"
    }
    :different_steps => "the old module flattened its blocks to different steps"
    :mishap(mishap) => mishap.explanation()
  }
}

fn BlocksProblem.explanation(self) -> Text {
  match self {
    :mistaken(mistaken) => "{mistaken.mistake.message()}, on line {mistaken.line_number}"
    :not_reopened => "its steps couldn't be opened again"
    :mishap(mishap) => mishap.explanation()
  }
}

fn Mishap.explanation(self) -> Text {
  match self {
    :old_module_failed(e) => "the old module couldn't flatten its blocks: {e.message}"
    :old_module_crashed => "the old module crashed while it flattened its blocks"
    :out_of_memory => "there isn't enough memory to recover it"
  }
}
