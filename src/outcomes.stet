// What becomes of a script: what's printed for it, and what the child is told.
import glue
import ./nesting
import ./saves

// Why a script was kept as steps.
pub type Problem =
  | damaged(saves.Damaged)
  | tangled(nesting.Tangled)
  | too_deep
  | different_steps
  | old_module_failed(glue.LibraryError)
  | old_module_crashed
  | out_of_memory

pub type Notice = kept_as_steps(Problem)

// What to print for a script, and what to report of it, if anything.
pub data Outcome { output: List<u8>, notice: Notice? }

// Returns why the script was kept, or none if it wasn't.
pub fn Outcome.problem(self) -> Problem? {
  match try @notice {
    :kept_as_steps(problem) => problem
  }
}

// Returns what follows the script's name in a report.
pub fn Notice.wording(self) -> Text {
  claim if self is :kept_as_steps(why) { result == "is kept as steps: " + why.explanation() }

  match self {
    :kept_as_steps(problem) => "is kept as steps: {problem.explanation()}"
  }
}

pub fn Problem.explanation(self) -> Text {
  match self {
    :damaged(damaged) => "{damaged.damage.message}, on line {damaged.line_number}"
    :tangled(tangled) => "its jumps can't be nested, at step {tangled.at + 1}"
    :too_deep => {
      limit = nesting.max_nesting.with_commas()
      "the blocks that were found for it are nested more than {limit} deep"
    }
    :different_steps => "the old module flattened its blocks to different steps"
    :old_module_failed(e) => "the old module couldn't flatten its blocks: {e.message}"
    :old_module_crashed => "the old module crashed while it flattened its blocks"
    :out_of_memory => "there isn't enough memory to recover it"
  }
}
