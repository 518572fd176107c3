// Converts a whole input, a script at a time. Each part of the result is passed to the caller's
// `add`, which decides where it goes, and is then reported if it has a notice.
import io
import ./flattening
import ./inputs { Input, Preamble, ScriptText }
import ./outcomes { Notice, Outcome }
import ./recovery
import ./reports { Exit, report }
import ./save_text { has_more_than_heading }

pub type Direction = to_blocks | to_steps

// What became of the parts of an input, taken together.
pub data Summary {
  has_kept_part: Bool = false,      // a script was kept, or text before the first
  has_passed_script: Bool = false,  // a script with more than a heading wasn't kept
}

pub fn Summary.exit(self) -> Exit {
  if @has_kept_part { :some_kept } else { :none_kept }
}

fn convert(script: ScriptText, direction: Direction) -> Outcome {
  claim match direction {
    :to_blocks => recovery.recover(script) returned result
    :to_steps => flattening.flatten(script) returned result
  }

  match direction {
    :to_blocks => recovery.recover(script)
    :to_steps => flattening.flatten(script)
  }
}

spec fn notice_count() -> Int { convert.calls.count(call => call.result?.notice is not none) }

// The claims say this for themselves, so that they also check `Outcome.is_kept`.
spec fn says_kept(notice: Notice?) -> Bool {
  notice is some(:kept_as_steps(_) | :kept_as_blocks(_))
}

pub spec fn is_any_kept() -> Bool {
  any convert returned outcome { says_kept(outcome.notice) }
}

pub spec fn did_any_pass() -> Bool {
  any convert(script) returned outcome {
    not says_kept(outcome.notice) and has_more_than_heading(script.bytes)
  }
}

// Passes on the next part of the result. Claims name this function, since they can't name `add`.
fn pass_on(output: [u8], add: fn([u8]) fails io.Error) { add(output) }

fn convert_scripts(
  scripts: [ScriptText],
  direction: Direction,
  add: fn([u8]) fails io.Error,
) -> Summary {
  claim before convert(_, chosen) { chosen == direction }

  // Each part is the outcome of the next script in order, and no script is left out.
  claim before pass_on(output) {
    last convert(script) returned outcome
      and scripts.get(pass_on.calls.size) == script
      and output == outcome.output
  }

  claim if succeeds { pass_on.calls.size == scripts.size }

  // It fails if any output is lost, and for no other reason.
  claim fails == (pass_on failed _)

  // A report has the line, name and notice of the latest script, and isn't repeated.
  claim before report(message) {
    last convert(script) returned outcome
      and outcome.notice is some(notice)
      and report.calls.size + 1 == notice_count()
      and message == "line {script.line_number}: \"{script.name()}\" " + notice.wording()
  }

  // There's a report for each notice, and the summary is true to the outcomes.
  claim if succeeds { report.calls.size == notice_count() }
  claim if succeeds { result.has_kept_part == is_any_kept() }
  claim if succeeds { result.has_passed_script == did_any_pass() }

  var summary = Summary {}
  for index, script in scripts {
    invariant pass_on.calls.size == index
    invariant report.calls.size == notice_count()
    invariant summary.has_kept_part == is_any_kept()
    invariant summary.has_passed_script == did_any_pass()

    outcome = convert(script, direction)
    pass_on(outcome.output, add)
    if outcome.notice is some(notice) {
      place = "line {script.line_number}: \"{script.name()}\""
      report("{place} {notice.wording()}")
    }

    if outcome.is_kept() {
      summary.has_kept_part = true
    } else if script.form() is not :heading_only {
      summary.has_passed_script = true
    }
  }

  summary
}

fn keep_preamble(preamble: Preamble, add: fn([u8]) fails io.Error) {
  // It's passed on once, byte for byte, and then reported once with its line, unless that fails.
  claim pass_on.calls.size == 1
  claim before pass_on(output) { output == preamble.bytes }
  claim fails == (pass_on failed _)
  claim report.calls.size == if succeeds { 1 } else { 0 }
  claim before report(message) {
    message == "line {preamble.line_number}: the text before the first script is kept as it is"
  }

  pass_on(preamble.bytes, add)
  report("line {preamble.line_number}: the text before the first script is kept as it is")
}

pub fn convert_input(input: Input, direction: Direction, add: fn([u8]) fails io.Error) -> Summary {
  claim never uses pass_on except [keep_preamble, convert_scripts]
  claim never uses Log except [keep_preamble, convert_scripts]

  // Each is dealt with once, and the preamble comes first.
  claim keep_preamble.calls.size == if input.preamble is none { 0 } else { 1 }
  claim before keep_preamble(preamble) {
    input.preamble == preamble and convert_scripts never called
  }

  claim before convert_scripts(scripts, chosen) { scripts == input.scripts and chosen == direction }
  claim if succeeds { convert_scripts.calls.size == 1 }
  claim convert_scripts.calls.size <= 1

  // It fails if any output is lost, and for no other reason. A preamble counts as something kept.
  claim fails == (keep_preamble failed _ or convert_scripts failed _)
  claim every convert_scripts returned scripts {
    succeeds
      and result.has_kept_part == (scripts.has_kept_part or input.preamble is not none)
      and result.has_passed_script == scripts.has_passed_script
  }

  if input.preamble is some(preamble) { keep_preamble(preamble, add) }
  summary = convert_scripts(input.scripts, direction, add)
  Summary { ..summary, has_kept_part: summary.has_kept_part or input.preamble is not none }
}
