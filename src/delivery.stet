// Sends the result to standard output or to FILE, and holds back one that isn't fit for FILE.
import cli
import file_details
import io
import ./conversion { Direction, Summary, convert_input, did_any_pass, is_any_kept }
import ./failures { Failure, Withheld }
import ./inputs { Input }
import ./output_file
import ./reports { Exit }
import ./save_text { begins_as_steps, has_more_than_heading }

spec fn has_all_passed() -> Bool { convert_input returned Summary { has_kept_part: false, .. } }

pub spec fn needs_flatten() -> Bool { recover_to_file failed Withheld.needs_flatten }

pub fn to_stdout(input: Input, direction: Direction) -> Exit {
  // Each part is written once and unchanged, and it's lost just when that write fails.
  claim conversion.pass_on.calls.size == io.write_stdout.calls.size
  claim before io.write_stdout(output) {
    (last conversion.convert returned outcome and output == outcome.output)
      or (conversion.convert never called and input.preamble?.bytes == output)
  }

  claim (conversion.pass_on failed _) == (io.write_stdout failed _)

  convert_input(input, direction, output => io.write_stdout(output)).exit() catch e {
    fail Failure.incomplete(e)
  }
}

pub fn to_file(input: Input, direction: Direction, file: cli.File) -> Exit {
  claim never uses output_file.write except [recover_to_file, flatten_to_file]

  // FILE is never written from an input that has no scripts, which would wipe it.
  claim before output_file.write(_) { input.scripts.size > 0 }

  // With --flatten, it's only written if nothing was kept.
  claim before output_file.write(_) { direction is :to_blocks or has_all_passed() }

  // It's only added to if it's an open stream, since that could leave a regular FILE half written.
  claim before file_details.append(added, _, _) {
    identical(added, file.path())
      and any output_file.is_open_stream(asked) returned true { identical(asked, added) }
  }

  if input.scripts.is_empty() { fail Failure.withheld(file.text(), :no_scripts) }

  match direction {
    :to_blocks => recover_to_file(input, file.path())
    :to_steps => flatten_to_file(input, file.path())
  } catch e {
    fail match e {
      Withheld(withheld) => Failure.withheld(file.text(), withheld)
      io.Error(error) => Failure.unwritable(file.text(), error)
    }
  }
}

spec fn has_blocks(input: Input) -> Bool {
  any script in input.scripts {
    has_more_than_heading(script.bytes) and not begins_as_steps(script.bytes)
  }
}

// Blocks can be far larger than their save, so they aren't gathered in memory. The file is still
// only replaced once they've all been added.
fn recover_to_file(input: Input, file: Path) -> Exit {
  // The file is replaced whatever was kept, but not if any of the result was lost.
  claim output_file.write.calls.size == 1
  claim fails == (output_file.write failed _)
  claim if succeeds {
    any convert_input returned summary { result == summary.exit() }
  }

  // Nor is it if no block came back and some script is already blocks. Nothing else holds it back.
  claim (fails Withheld.needs_flatten)
    == (convert_input returned _
      and output_file.kind_of returned :regular
      and has_blocks(input)
      and not did_any_pass())

  claim output_file.kind_of.calls.size == 1
  claim before output_file.kind_of(asked) { identical(asked, file) }

  kind = output_file.kind_of(file)
  would_replace_with_blocks =
    kind.is_replaced and input.scripts.any(script => script.form() is :blocks)
  var summary = Summary {}
  output_file.write(file, kind, add => {
    summary = convert_input(input, :to_blocks, add)
    if would_replace_with_blocks and not summary.has_passed_script { fail Withheld.needs_flatten }
  })

  summary.exit()
}

// The steps are held back until every script has passed, since a pipe couldn't give them back.
fn flatten_to_file(input: Input, file: Path) -> Exit {
  // The file isn't touched until every script has passed, and then it is.
  claim before output_file.write(_) { has_all_passed() }
  claim output_file.write.calls.size == if has_all_passed() { 1 } else { 0 }
  claim fails == (output_file.write failed _ or not has_all_passed())

  // No file is ever written that has a kept script in it, or text before the first.
  claim before output_file.write(_) {
    input.preamble is none
      and conversion.convert.calls.size == input.scripts.size
      and not is_any_kept()
  }

  var steps = List<u8>()
  summary = convert_input(input, :to_steps, output => steps.extend(output))
  if summary.has_kept_part { fail Withheld.not_all_flattened }

  output_file.write(file, output_file.kind_of(file), add => add(steps))
  :none_kept
}
