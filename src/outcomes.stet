// What becomes of a script: what's printed for it, and what the child is told.
import glue
import ./edits
import ./nesting
import ./inputs

// Why a script was kept. Only flattening gives the last two.
pub type Problem =
  | damaged(inputs.Damaged)
  | tangled(nesting.Tangled)
  | too_deep
  | different_steps
  | old_module_failed(glue.LibraryError)
  | old_module_crashed
  | out_of_memory
  | mistaken(edits.Mistaken)
  | not_reopened

pub type Notice = kept_as_steps(Problem) | kept_as_blocks(Problem) | opens_differently

// What to print for a script, and what to report of it, if anything.
pub data Outcome { output: List<u8>, notice: Notice? }

// Returns why the script was kept, or none if it wasn't.
pub fn Outcome.problem(self) -> Problem? {
  // The claims about why a script is kept rest on this.
  claim every why: Problem {
    (result == why) == (@notice == :kept_as_steps(why) or @notice == :kept_as_blocks(why))
  }

  match try @notice {
    :kept_as_steps(problem) | :kept_as_blocks(problem) => problem
    :opens_differently => none
  }
}

// Returns what follows the script's name in a report.
pub fn Notice.wording(self) -> Text {
  claim if self is :kept_as_steps(why) { result == "is kept as steps: " + why.explanation() }
  claim if self is :kept_as_blocks(why) { result == "is kept as blocks: " + why.explanation() }

  match self {
    :kept_as_steps(problem) => "is kept as steps: {problem.explanation()}"
    :kept_as_blocks(problem) => "is kept as blocks: {problem.explanation()}"
    :opens_differently => "will open again as other blocks that play the same"
  }
}

pub fn Problem.explanation(self) -> Text {
  match self {
    :damaged(damaged) => "{damaged.damage.message}, on line {damaged.line_number}"
    :tangled(tangled) => "its jumps can't be nested, at step {tangled.at + 1}"
    :too_deep => {
      limit = nesting.max_nesting.with_commas()
      "the blocks that were found for it are nested more than {limit} deep"
    }
    :different_steps => "the old module flattened its blocks to different steps"
    :old_module_failed(e) => "the old module couldn't flatten its blocks: {e.message}"
    :old_module_crashed => "the old module crashed while it flattened its blocks"
    :out_of_memory => "there isn't enough memory to recover it"
    :mistaken(mistaken) => "{mistaken.mistake.message()}, on line {mistaken.line_number}"
    :not_reopened => "its steps couldn't be opened again"
  }
}
